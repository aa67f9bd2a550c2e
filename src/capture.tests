fn digits_of(bits: [Bool]) -> Text {
  bits.map(bit => if bit { "1" } else { "0" }).join("")
}

test "a byte's highest bit comes first" {
  capture = from_bytes([0x80, 0x01])
  expect capture.size == 16
  expect digits_of(List.filled_by(16, at => capture.bit(at) == 1)) == "1000000000000001"
}

test "a text capture may have spaces, comments and a part of a byte" {
  capture = from_text("# probe 2\r\n1010 0101\t11 # 0000\n\n1")
  expect capture.size == 11 and capture.bytes == [0xa5, 0xe0]
  expect from_text("").size == 0
}

test "a text capture is refused at the first thing that isn't a bit" {
  expect from_text("01\n0 12x") fails NotABit { line: 2, column: 4 }
  expect from_text([0xff]) fails NotABit { line: 1, column: 1 }
}

test "a text capture has the bits that were written" (bits: List<Bool>) {
  capture = from_text(digits_of(bits))
  expect capture.size == bits.size
  for at, bit in bits { expect (capture.bit(at) == 1) == bit }
}

test "a field of any width at any offset is the number that its digits make" {
  digits = "1101001000011110101101110000100111000101"
  at = each(0..9)
  width = each(1..=32)
  expect Int(from_text(digits).field(at, width)) == digits[at..at + width].parse_digits(2)
}

test "a window has 128 bits, and zeros past the end" {
  capture = from_bytes(List.filled_by(17, i => u8(0x11 * (i % 16))))
  expect capture.window(4).hex(32) == "0112233445566778899aabbccddeeff0"
  expect capture.window(112).hex(32) == "eeff0000000000000000000000000000"
}
