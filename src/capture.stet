// The bits that a logic probe recorded, in the order that they crossed the wire.
import u128 { U128 }

// How many bits a field has.
pub type Width = Int where 1 <= it <= 32

// The first bit is the highest bit of the first byte. `size` counts bits.
pub type Capture { pub readonly bytes: List<u8>, pub readonly size: Size }
  where bytes.size == (size + 7) / 8

// A text capture has something in it that isn't a bit. Lines and columns count from 1.
pub data NotABit { line: Int, column: Int }

NotABit is Shown {
  fn text(self) -> LogLine { "line {@line}, column {@column}: expected 0 or 1" }
}

pub fn from_bytes(take bytes: List<u8>) -> Capture {
  size = 8 * bytes.size
  Capture { bytes, size }
}

// Reads the digits 0 and 1. It ignores white space, and all from a # to the end of its line.
pub fn from_text(text: [u8]) -> Capture {
  var bytes = List<u8>(), size: Size = 0, line_number = 0
  for line in text.split('\n') {
    line_number += 1
    (digits, _) = line.cut('#')
    for index, digit in digits {
      if digit.is_space() { continue }
      if digit is not '0' | '1' { fail NotABit { line: line_number, column: index + 1 } }

      if size % 8 == 0 { bytes.push(0) }
      bytes[size / 8] |= (digit - '0') << (7 - size % 8)
      size += 1
    }
  }

  Capture { bytes, size }
}

// The window reaches past the end of the capture before its sync word does, and reads zeros there.
pub inline fn Capture.byte(self, index: Int) -> u8 { @bytes.get(index) else 0 }

// Returns 0 or 1.
pub inline fn Capture.bit(self, at: Int) -> u8 {
  require at >= 0

  (@byte(at / 8) >> (7 - at % 8)) & 1
}

// Returns the 32 bits that start at any bit offset, with the first as the highest.
pub inline fn Capture.word(self, at: Int) -> u32 {
  require at >= 0

  index = at / 8
  five_bytes = u64(@byte(index)) << 32
    | u64(@byte(index + 1)) << 24
    | u64(@byte(index + 2)) << 16
    | u64(@byte(index + 3)) << 8
    | u64(@byte(index + 4))

  u32.wrap(five_bytes >> (8 - at % 8))
}

// Returns the number that `width` bits make, with the first as the highest.
pub inline fn Capture.field(self, at: Int, width: Width) -> u32 {
  require at >= 0

  @word(at) >> (32 - width)
}

// Returns the 128 bits that start at a bit offset, with the first as the highest.
pub fn Capture.window(self, at: Size) -> U128 {
  U128 {
    high: u64(@word(at)) << 32 | u64(@word(at + 32)),
    low: u64(@word(at + 64)) << 32 | u64(@word(at + 96)),
  }
}
