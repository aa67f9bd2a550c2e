// The bits that a logic probe recorded, in the order that they crossed the wire.
import u128 { U128 }
import ./line_ends { with_line_feeds }

// How many bits a field has.
pub type Width = Int where 1 <= it <= 32

// A bit's offset, which may be past the end of the capture.
pub type Position = Int where 0 <= it <= 1 << 60

// The first bit is the highest bit of the first byte. `size` counts bits.
pub type Capture { pub readonly bytes: List<u8>, pub readonly size: Size }
  where bytes.size == (size + 7) / 8

// A text capture has something in it that isn't a bit. Lines and columns count from 1.
pub data NotABit { line: Int, column: Int }

NotABit is Shown {
  fn text(self) -> LogLine { "line {@line}, column {@column}: expected 0 or 1" }
}

pub spec fn Capture.has_bytes(self, bytes: [u8]) -> Bool {
  @size == 8 * bytes.size and every index, byte in bytes { @field(8 * index, 8) == byte }
}

pub fn from_bytes(take bytes: List<u8>) -> Capture {
  claim result.has_bytes(old bytes)

  size = 8 * bytes.size
  Capture { bytes, size }
}

// What's left of a text capture without its comments and white space.
pub spec fn symbols_in(text: [u8]) -> [u8] {
  text.parts('\n').flat_map(line => symbols_of(line.cut('#').0))
}

spec fn symbols_of(content: [u8]) -> [u8] { content.filter(byte => not byte.is_space()) }

pub spec fn Capture.has_digits(self, digits: [u8]) -> Bool {
  @size == digits.size and every at, digit in digits { '0' + @bit(at) == digit }
}

// The bytes begin with these digits, and have zeros after them.
spec fn spell(bytes: [u8], digits: [u8]) -> Bool {
  bytes.size == (digits.size + 7) / 8 and every at in 0..8 * bytes.size {
    '0' + ((bytes[at / 8] >> (7 - at % 8)) & 1) == if at < digits.size { digits[at] } else { '0' }
  }
}

// Reads the digits 0 and 1. It ignores white space, and all from a # to the end of its line.
pub fn from_text(text: [u8]) -> Capture {
  claim succeeds == every symbol in symbols_in(text) { symbol is '0' | '1' }
  claim if succeeds { result.has_digits(symbols_in(text)) }

  var bytes = List<u8>(), size: Size = 0, line_number = 0
  spec var seen: [u8] = []
  for line in text.split('\n') {
    // The bytes hold the digits seen so far, and the lines that are left have the rest.
    invariant size == seen.size and spell(bytes, seen)
    invariant seen + _rest.remaining().flat_map(each => symbols_of(each.cut('#').0))
      == symbols_in(text)

    line_number += 1
    (digits, _) = line.cut('#')
    spec before = seen
    for index, digit in digits {
      invariant size == seen.size and spell(bytes, seen)
      invariant seen == before + symbols_of(digits[..index])

      if digit.is_space() { continue }
      if digit is not '0' | '1' { fail NotABit { line: line_number, column: index + 1 } }

      if size % 8 == 0 { bytes.push(0) }
      bytes[size / 8] |= (digit - '0') << (7 - size % 8)
      size += 1
      spec seen = seen + [digit]
    }
  }

  Capture { bytes, size }
}

pub spec fn are_some_bits(symbols: [u8]) -> Bool {
  symbols.size > 0 and every symbol in symbols { symbol is '0' | '1' }
}

const line_breaks = ascii_set("\r\n")

// Whether `from_text` would find at least one bit, once the line ends were unified. Every raw
// capture comes through here, so this copies nothing, and stops at the first byte that rules it
// out.
pub fn looks_like_text(file: [u8]) -> Bool {
  claim result == are_some_bits(symbols_in(with_line_feeds(file)))

  var at = 0, has_bit = false
  spec text = with_line_feeds(file)
  spec var seen: [u8] = []
  while at < file.size {
    // The symbols seen so far are bits, and the text from `at` on has the rest.
    invariant 0 <= at <= file.size and seen + symbols_in(text[at..]) == symbols_in(text)
    invariant has_bit == (seen.size > 0) and every symbol in seen { symbol is '0' | '1' }

    proof first_byte(text[at..])
    if file[at] is '0' | '1' {
      has_bit = true
      spec seen = seen + [file[at]]
    } else if file[at] == '#' {
      comment_size = file[at + 1..].find_in_or_end(line_breaks)
      proof comment_has_no_symbols(text[at..], 1 + comment_size)
      at += comment_size
    } else if not file[at].is_space() {
      return false
    }

    at += 1
  }

  has_bit
}

proof fn first_line(text: [u8]) {
  claim symbols_in(text)
    == symbols_of(text.cut('\n').0.cut('#').0)
      + if text.cut('\n').1 is some(rest) { symbols_in(rest) } else { [] }
}

proof fn first_byte(text: [u8]) {
  require text.size > 0
  claim if text[0] != '#' {
    symbols_in(text) == (if text[0].is_space() { [] } else { [text[0]] }) + symbols_in(text[1..])
  }

  first_line(text)
  first_line(text[1..])
  if text[0] != '#' and text[0] != '\n' {
    prove text.cut('\n').0 == [text[0]] + text[1..].cut('\n').0
    prove text.cut('\n').1 == text[1..].cut('\n').1
  }
}

// A comment may be taken to end at the CR of a CR LF, since that's white space.
proof fn comment_has_no_symbols(text: [u8], end: Int) {
  require 0 < end <= text.size, text[0] == '#', every at in 0..end { text[at] != '\n' }
  require end == text.size or text[end] == '\n' or text[end..].starts_with("\r\n")
  claim symbols_in(text) == symbols_in(text[end..])

  prove symbols_of(text[end..].cut('\n').0.cut('#').0) == []
}

// The window reaches past the end of the capture before its sync word does, and reads zeros there.
pub inline fn Capture.byte(self, index: Int) -> u8 { @bytes.get(index) else 0 }

// Returns 0 or 1.
pub inline fn Capture.bit(self, at: Int) -> u8 {
  require at >= 0

  (@byte(at / 8) >> (7 - at % 8)) & 1
}

// Returns the 32 bits that start at any bit offset, with the first as the highest.
pub inline fn Capture.word(self, at: Position) -> u32 {
  claim every k in 0..32 { (result >> (31 - k)) & 1 == @bit(at + k) }

  index = at / 8
  five_bytes = u64(@byte(index)) << 32
    | u64(@byte(index + 1)) << 24
    | u64(@byte(index + 2)) << 16
    | u64(@byte(index + 3)) << 8
    | u64(@byte(index + 4))

  u32.wrap(five_bytes >> (8 - at % 8))
}

// Returns the number that `width` bits make, with the first as the highest.
pub inline fn Capture.field(self, at: Position, width: Width) -> u32 {
  claim u64(result) >> width == 0
  claim every k in 0..width { (result >> (width - 1 - k)) & 1 == @bit(at + k) }

  @word(at) >> (32 - width)
}

// Returns the 128 bits that start at a bit offset, with the first as the highest.
pub fn Capture.window(self, at: Size) -> U128 {
  U128 {
    high: u64(@word(at)) << 32 | u64(@word(at + 32)),
    low: u64(@word(at + 64)) << 32 | u64(@word(at + 96)),
  }
}

// The 32 bits that start `offset` bits into a pair of words.
pub spec fn across(first: u32, second: u32, offset: Int) -> u32 {
  require 0 <= offset <= 32

  u32.wrap((u64(first) << 32 | u64(second)) >> (32 - offset))
}

// A word at any offset is made of the two words that it lies across.
pub proof fn word_across(capture: Capture, at: Int, offset: Int) {
  require 0 <= at <= 1 << 59, 0 <= offset <= 32
  claim capture.word(at + offset) == across(capture.word(at), capture.word(at + 32), offset)

  (first, second) = (capture.word(at), capture.word(at + 32))
  prove every k in 0..32 {
    (across(first, second, offset) >> (31 - k)) & 1 == capture.bit(at + offset + k)
  } by {
    bit_across(first, second, offset, k)
  }

  same_bits(capture.word(at + offset), across(first, second, offset))
}

proof fn bit_across(first: u32, second: u32, offset: Int, k: Int) {
  require 0 <= offset <= 32, 0 <= k < 32
  claim (across(first, second, offset) >> (31 - k)) & 1
    == if offset + k < 32 {
      (first >> (31 - (offset + k))) & 1
    } else {
      (second >> (31 - (offset + k - 32))) & 1
    }
}

// Two fields are equal if their bits are.
pub proof fn same_field_bits(a: u32, b: u32, width: Width) {
  require u64(a) >> width == 0, u64(b) >> width == 0
  require every k in 0..width { (a >> (width - 1 - k)) & 1 == (b >> (width - 1 - k)) & 1 }
  claim a == b

  prove every k in 0..32 { (a >> (31 - k)) & 1 == (b >> (31 - k)) & 1 }
}

proof fn same_bits(a: u32, b: u32) {
  require every k in 0..32 { (a >> (31 - k)) & 1 == (b >> (31 - k)) & 1 }
  claim a == b
}
