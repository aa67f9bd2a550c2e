// Works out a check field: a CRC over any run of bits, taken in the order that they were sent.
part check_index, check_mended, proofs/check, proofs/check_mended

import ./capture { Capture, Position, Width }
import ./damage { Damage, agree, differ_only_at, fields_agree, fields_differ_by_a_bit }

// A CRC as the catalogs give it. The polynomial leaves out its highest term.
pub data Crc { width: Width, polynomial: u32, initial: u32 = 0, final_xor: u32 = 0 }
  where is_within_width(polynomial, width),
    is_within_width(initial, width),
    is_within_width(final_xor, width)

pub fn is_within_width(value: u32, width: Width) -> Bool { u64(value) >> width == 0 }

// The register is kept in the top bits of a u32, so that every width is shifted in the same way.
inline fn Crc.at_top(self, value: u32) -> u32 { value <<% (32 - @width) }

inline fn Crc.finish(self, register: u32) -> u32 { (register >> (32 - @width)) ^ @final_xor }

inline fn shift_in(register: u32, bit: u8, polynomial: u32) -> u32 {
  if register >> 31 == bit { register <<% 1 } else { (register <<% 1) ^ polynomial }
}

// The definition: the CRC of the capture's bits from `start` up to `end`.
pub fn Crc.bit_by_bit(self, capture: Capture, start: Size, end: Size) -> u32 {
  claim result == @finish(after_bits(@at_top(@initial), capture, start, end, @at_top(@polynomial)))

  var register = @at_top(@initial)
  for at in start..end {
    invariant register == after_bits(@at_top(@initial), capture, start, at, @at_top(@polynomial))

    register = shift_in(register, capture.bit(at), @at_top(@polynomial))
  }

  @finish(register)
}

// A CRC, with a table of what shifting out each top byte leaves in the register.
pub type Checker {
  pub readonly crc: Crc,
  table: [u32; 256],
  block_power: u32,  // What one of an Index's blocks of zeros leaves of a 1.
}
  claim @block_power == after_zeros(1, block_bits, @crc.at_top(@crc.polynomial))
  claim every top in 0..256 {
    @table[top] == table_entry(u8(top), @crc.at_top(@crc.polynomial))
  }

pub fn Checker.new(crc: Crc) -> Checker {
  claim result.crc == crc

  var table = [u32(0); 256]
  for top in 0..256 {
    table[top] = table_entry(u8(top), crc.at_top(crc.polynomial))
  }

  var block_power = u32(1)
  for count in 0..block_bits {
    invariant block_power == after_zeros(1, count, crc.at_top(crc.polynomial))

    block_power = shift_in(block_power, 0, crc.at_top(crc.polynomial))
  }

  Checker { crc, table, block_power }
}

fn table_entry(top: u8, polynomial: u32) -> u32 {
  var register = u32(top) << 24
  for _ in 0..8 { register = shift_in(register, 0, polynomial) }
  register
}

inline fn Checker.polynomial(self) -> u32 { @crc.at_top(@crc.polynomial) }

// Takes the capture's whole bytes through the table, and the bits on either side one at a time.
fn Checker.advance(self, from_register: u32, capture: Capture, start: Size, end: Size) -> u32 {
  require start <= end <= capture.size

  // Reading a long run for each damaged length would make a scan drag on. An Index skips those.
  proved require end - start < 2 * block_bits
  claim result == after_bits(from_register, capture, start, end, @polynomial())

  polynomial = @polynomial()
  var register = from_register, at = start
  while at < end {
    invariant register == after_bits(from_register, capture, start, at, polynomial)

    if at % 8 == 0 and at + 8 <= end {
      spec byte = capture.bytes[at / 8]
      prove every k in 0..8 { capture.bit(at + k) == (byte >> (7 - k)) & 1 }
      prove every k in 0..9 {
        after_bits(from_register, capture, start, at + k, polynomial)
          == shifted_in(register, byte, k, polynomial)
      }

      proof table_takes_a_byte(register, byte, polynomial)
      register = (register <<% 8) ^ @table[u8(register >> 24) ^ capture.bytes[at / 8]]
      at += 8
    } else {
      register = shift_in(register, capture.bit(at), polynomial)
      at += 1
    }
  }

  register
}
