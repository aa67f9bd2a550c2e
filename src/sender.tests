// Builds frames as text, for the other tests. It shares no code with the decoder, and works out a
// CRC by long division.
import ./bus { Bus }
import ./check { Crc }

const demo_file: [u8] = embed "../examples/demo.bus"

pub fn demo_bus() -> Bus { bus.parse(demo_file) }

pub fn digits(value: u32, width: Int) -> Text { u64(value).to_radix(2, width) }

pub fn number(text: Str) -> u32 { u32(text.parse_digits(2) else panic("not binary")) }

pub fn flipped(text: Str, at: Int) -> Text {
  "{text[..at]}{if text[at] == '0' { "1" } else { "0" }}{text[at + 1..]}"
}

pub fn flipped_each(text: Str, places: [Int]) -> Text {
  var damaged = copy text
  for at in places { damaged = flipped(damaged, at) }
  damaged
}

pub fn dropped(text: Str, at: Int) -> Text { "{text[..at]}{text[at + 1..]}" }

pub fn check_digits(crc: Crc, message: Str) -> Text {
  var rest = "{message}{"0".repeat(crc.width)}".bytes.map(digit => digit == '1')
  xor_into(edit rest, 0, digits(crc.initial, crc.width))
  divisor = "1" + digits(crc.polynomial, crc.width)
  for at in 0..message.size {
    if rest[at] { xor_into(edit rest, at, divisor) }
  }

  xor_into(edit rest, message.size, digits(crc.final_xor, crc.width))
  rest[message.size..].map(bit => if bit { "1" } else { "0" }).join("")
}

fn xor_into(edit bits: [Bool], at: Int, text: Str) {
  for i, digit in text.bytes { bits[at + i] = bits[at + i] != (digit == '1') }
}

pub fn frame_digits(on: Bus, address: u32, payload: [u8]) -> Text {
  message = digits(address, on.address_bits)
    + digits(u32(payload.size), on.length_bits)
    + payload.map(byte => digits(byte, 8)).join("")

  digits(on.sync_word, 32) + message + check_digits(on.checker.crc, message)
}

// The digits as bytes, with zeros to fill the last.
pub fn packed(text: Str) -> List<u8> {
  List.filled_by(text.size.ceil_div(8), index => {
    u8(number(text[8 * index..].first_bytes(8).pad_end(8, '0')))
  })
}
