// Works out a check field: a CRC over any run of bits, taken in the order that they were sent.
import ./capture { Capture, Width }

// A CRC as the catalogs give it. The polynomial leaves out its highest term.
pub data Crc { width: Width, polynomial: u32, initial: u32 = 0, final_xor: u32 = 0 }
  where fits(polynomial, width), fits(initial, width), fits(final_xor, width)

pub fn fits(value: u32, width: Width) -> Bool { u64(value) >> width == 0 }

// The register is kept in the top bits of a u32, so that every width is shifted in the same way.
inline fn Crc.at_top(self, value: u32) -> u32 { value <<% (32 - @width) }

inline fn Crc.finish(self, register: u32) -> u32 { (register >> (32 - @width)) ^ @final_xor }

inline fn shift_in(register: u32, bit: u8, polynomial: u32) -> u32 {
  if register >> 31 == bit { register <<% 1 } else { (register <<% 1) ^ polynomial }
}

// The definition: the CRC of the capture's bits from `start` up to `end`.
pub fn Crc.bit_by_bit(self, capture: Capture, start: Size, end: Size) -> u32 {
  var register = @at_top(@initial)
  for at in start..end {
    register = shift_in(register, capture.bit(at), @at_top(@polynomial))
  }

  @finish(register)
}

// A CRC, with a table of what shifting out each top byte leaves in the register.
pub type Checker { pub readonly crc: Crc, table: [u32; 256] }
  claim every top in 0..256 {
    @table[top] == table_entry(u8(top), @crc.at_top(@crc.polynomial))
  }

pub fn Checker.new(crc: Crc) -> Checker {
  claim result.crc == crc

  var table = [u32(0); 256]
  for top in 0..256 {
    table[top] = table_entry(u8(top), crc.at_top(crc.polynomial))
  }

  Checker { crc, table }
}

fn table_entry(top: u8, polynomial: u32) -> u32 {
  var register = u32(top) << 24
  for _ in 0..8 { register = shift_in(register, 0, polynomial) }
  register
}

// Takes the capture's whole bytes through the table, and the bits on either side one at a time.
pub fn Checker.compute(self, capture: Capture, start: Size, end: Size) -> u32 {
  require start <= end <= capture.size
  claim result == @crc.bit_by_bit(capture, start, end)

  polynomial = @crc.at_top(@crc.polynomial)
  var register = @crc.at_top(@crc.initial), at = start
  while at < end {
    invariant start <= at <= end
    invariant register == Crc.bit_by_bit.given(@crc, capture, start, end).after(at - start).register

    if at % 8 == 0 and at + 8 <= end {
      spec byte = capture.bytes[at / 8]
      prove every k in 0..8 { capture.bit(at + k) == (byte >> (7 - k)) & 1 }
      prove every k in 0..9 {
        Crc.bit_by_bit.given(@crc, capture, start, end).after(at - start + k).register
          == shifted_in(register, byte, k, polynomial)
      }

      proof table_takes_a_byte(register, byte, polynomial)
      register = (register <<% 8) ^ @table[u8(register >> 24) ^ capture.bytes[at / 8]]
      at += 8
    } else {
      register = shift_in(register, capture.bit(at), polynomial)
      at += 1
    }
  }

  @crc.finish(register)
}

// The register after the first `count` bits of a byte.
spec fn shifted_in(register: u32, byte: u8, count: Int, polynomial: u32) -> u32 {
  require 0 <= count <= 8

  if count == 0 { return register }
  shift_in(shifted_in(register, byte, count - 1, polynomial), (byte >> (8 - count)) & 1, polynomial)
}

proof fn table_takes_a_byte(register: u32, byte: u8, polynomial: u32) {
  claim shifted_in(register, byte, 8, polynomial)
    == (register <<% 8) ^ table_entry(u8(register >> 24) ^ byte, polynomial)
}
