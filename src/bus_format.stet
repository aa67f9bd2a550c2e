// What a bus file means. Only claims use this, and it shares nothing with the parser.
part of bus

// A line's comment doesn't count, and nor does the white space around its key or its value.
spec fn is_blank(line: [u8]) -> Bool { line.cut('#').0.trim().is_empty() }

spec fn names(line: [u8], key: Key) -> Bool { line.cut('#').0.cut('=').0.trim() == key.name }

spec fn number_on(line: [u8]) -> Int? {
  digits = (try line.cut('#').0.cut('=').1).trim()
  if digits.starts_with("0x") { return digits[2..].parse_digits(16) }
  if digits.starts_with("0b") { return digits[2..].parse_digits(2) }
  digits.parse_digits(10)
}

spec fn Bus.value_of(self, key: Key) -> Int {
  match key {
    :sync => @sync_word
    :address_bits => @address_bits
    :length_bits => @length_bits
    :max_length => @max_length
    :check_bits => @checker.crc.width
    :check_polynomial => @checker.crc.polynomial
    :check_initial => @checker.crc.initial
    :check_final_xor => @checker.crc.final_xor
  }
}

spec fn Bus.default_of(self, key: Key) -> Int? {
  match key {
    :max_length => (1 << @length_bits) - 1
    :check_initial | :check_final_xor => 0
    :sync | :address_bits | :length_bits | :check_bits | :check_polynomial => none
  }
}

// Each line that isn't blank names a key, and no two name the same one.
spec fn has_distinct_keys(lines: [List<u8>]) -> Bool {
  (every line in lines {
    is_blank(line) or any key: Key { names(line, key) }
  })
    and every key: Key {
      lines.count(line => not is_blank(line) and names(line, key)) <= 1
    }
}

spec fn line_for(lines: [List<u8>], key: Key) -> Int? {
  lines.find_where(line => not is_blank(line) and names(line, key))
}

// Each key has the value on its line, or else its default.
pub spec fn Bus.is_given_by(self, text: [u8]) -> Bool {
  lines = text.parts('\n')
  has_distinct_keys(lines) and every key: Key {
    @value_of(key)
      == if line_for(lines, key) is some(at) { number_on(lines[at]) } else { @default_of(key) }
  }
}

// The limits are written out here, so that they don't come from the parser's types.
spec fn is_valid(text: [u8]) -> Bool {
  lines = text.parts('\n')
  has_distinct_keys(lines)
    and has_number(lines, :sync, 0, 0xffff_ffff)
    and has_number(lines, :address_bits, 1, 32)
    and number_for(lines, :length_bits) is some(length_bits)
    and 1 <= length_bits <= 32
    and may_have_number(lines, :max_length, (1 << length_bits) - 1)
    and number_for(lines, :check_bits) is some(check_bits)
    and 1 <= check_bits <= 32
    and has_number(lines, :check_polynomial, 1, (1 << check_bits) - 1)
    and may_have_number(lines, :check_initial, (1 << check_bits) - 1)
    and may_have_number(lines, :check_final_xor, (1 << check_bits) - 1)
}

spec fn number_for(lines: [List<u8>], key: Key) -> Int? {
  number_on(lines[try line_for(lines, key)])
}

spec fn has_number(lines: [List<u8>], key: Key, low: Int, high: Int) -> Bool {
  number_for(lines, key) is some(number) and low <= number <= high
}

spec fn may_have_number(lines: [List<u8>], key: Key, high: Int) -> Bool {
  line_for(lines, key) is none or has_number(lines, key, 0, high)
}
