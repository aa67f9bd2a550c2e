// A bus specification, and the file that gives one in lines of `key = value`.
part bus_format

import ./capture { Width }
import ./check { Checker, Crc }

pub data Bus {
  sync_word: u32,
  address_bits: Width,
  length_bits: Width,
  max_length: u32,  // The most bytes that a payload may have.
  checker: Checker,
}

pub type Key =
  | sync
  | address_bits
  | length_bits
  | max_length
  | check_bits
  | check_polynomial
  | check_initial
  | check_final_xor

pub type Invalid =
  | not_a_setting(line: Int)
  | unknown_key(line: Int)
  | repeated(line: Int, key: Key)
  | bad_value(line: Int, key: Key, low: u32, high: u32)
  | missing(key: Key)

Invalid is Shown {
  fn text(self) -> Text {
    match self {
      :not_a_setting(line) => "line {line}: expected key = value"
      :unknown_key(line) =>
        "line {line}: the key must be one of {Key.all.map(key => key.name).join(", ")}"
      :repeated(line, key) => "line {line}: {key.name} is given twice"
      :bad_value(line, key, low, high) =>
        "line {line}: {key.name} must be a number from {low} to {high}"
      :missing(key) => "{key.name} is missing"
    }
  }
}

pub fn parse(text: [u8]) -> Bus {
  claim succeeds == is_valid(text)
  claim if succeeds { result.is_given_by(text) }
  claim if succeeds {
    result.max_length < 1 << result.length_bits and result.checker.crc.polynomial != 0
  }

  settings = read_settings(text)
  spec lines = text.parts('\n')
  prove every key: Key {
    settings.by_key.has(key) == (line_for(lines, key) is not none)
  }

  prove every key: Key {
    if settings.by_key.get(key) is some(setting) and setting.value is some(value) {
      number_for(lines, key) == Int(value)
    } else {
      not has_number(lines, key, 0, 0xffff_ffff)
    }
  }

  sync_word = settings.required(:sync, 0, u32.max_value())
  address_bits = settings.width(:address_bits)
  length_bits = settings.width(:length_bits)
  longest = largest(length_bits)
  max_length = settings.optional(:max_length, 0, longest) else longest

  // A polynomial of 0 would give the same check field for any frame.
  width = settings.width(:check_bits)
  crc = Crc {
    width,
    polynomial: settings.required(:check_polynomial, 1, largest(width)),
    initial: settings.optional(:check_initial, 0, largest(width)) else 0,
    final_xor: settings.optional(:check_final_xor, 0, largest(width)) else 0,
  }

  bus = Bus { sync_word, address_bits, length_bits, max_length, checker: Checker(crc) }
  prove every key: Key {
    bus.value_of(key)
      == if settings.by_key.get(key) is some(setting) {
        setting.value.map(v => Int(v))
      } else {
        bus.default_of(key)
      }
  } by {
    cases key
  }

  bus
}

fn largest(width: Width) -> u32 {
  claim result == (1 << width) - 1

  u32.max_value() >> (32 - width)
}

// The value is none if it isn't a number that fits in 32 bits.
type Setting { line: Int, value: u32? }
type Settings { by_key: Map<Key, Setting> }

// The map has just the keys on these lines, each with its line's number if that fits.
spec fn are_settings_of(by_key: Map<Key, Setting>, lines: [List<u8>]) -> Bool {
  has_distinct_keys(lines) and every key: Key {
    if line_for(lines, key) is some(at) {
      by_key.get(key) is some(setting)
        and if setting.value is some(value) {
          number_on(lines[at]) == Int(value)
        } else {
          not (number_on(lines[at]) is some(number) and 0 <= number <= u32.max_value())
        }
    } else {
      not by_key.has(key)
    }
  }
}

fn read_settings(text: [u8]) -> Settings {
  claim if succeeds { are_settings_of(result.by_key, text.parts('\n')) }
  claim if fails { not is_valid(text) }

  spec lines = text.parts('\n')
  var by_key = Map<Key, Setting>(), line = 0
  for whole_line in text.split('\n') {
    invariant 0 <= line <= lines.size and _rest.remaining() == lines[line..]
    invariant are_settings_of(by_key, lines[..line])

    line += 1
    (content, _) = whole_line.cut('#')
    if content.trim().is_empty() { continue }

    prove lines[line - 1] == whole_line and not is_blank(whole_line)
    prove if content.cut('=').1 is none { not is_valid(text) } by {
      line_needs_a_number(text, line - 1)
    }

    (name, some(value)) = content.cut('=') else fail Invalid.not_a_setting(line)
    prove if has_distinct_keys(lines) {
      any other: Key { names(lines[line - 1], other) }
    }

    prove every other: Key { names(lines[line - 1], other) == (name.trim() == other.name) }
    key = Key.all.first_where(known => name.trim() == known.name)
      else fail Invalid.unknown_key(line)
    prove every other: Key { names(whole_line, other) == (other == key) }
    prove if by_key.has(key) { not has_distinct_keys(lines) } by {
      prove lines[..line - 1].count(each => not is_blank(each) and names(each, key)) >= 1
      prove lines[..line].count(each => not is_blank(each) and names(each, key)) >= 2
      prove lines.count(each => not is_blank(each) and names(each, key)) >= 2
    }

    if by_key.has(key) { fail Invalid.repeated(line, key) }
    by_key[key] = Setting { line, value: parse_number(value.trim()) }
  }

  Settings { by_key }
}

// A line that isn't blank is the only one for its key, so that key would have no number.
proof fn line_needs_a_number(text: [u8], at: Int) {
  require 0 <= at < text.parts('\n').size and not is_blank(text.parts('\n')[at])
  claim if is_valid(text) { number_on(text.parts('\n')[at]) is not none }

  lines = text.parts('\n')
  prove every key: Key {
    if has_distinct_keys(lines) and names(lines[at], key) { line_for(lines, key) == at }
  } by {
    prove lines[..at + 1].count(line => not is_blank(line) and names(line, key))
      <= lines.count(line => not is_blank(line) and names(line, key))
  }
}

fn parse_number(text: [u8]) -> u32? {
  if text.strip_prefix("0x") is some(digits) { return u32.of(try digits.parse_digits(16)) }
  if text.strip_prefix("0b") is some(digits) { return u32.of(try digits.parse_digits(2)) }
  u32.of(try text.parse_digits(10))
}

fn Settings.optional(self, key: Key, low: u32, high: u32) -> u32? {
  setting = try @by_key.get(key)
  if setting.value is some(value) and low <= value <= high { return value }
  fail Invalid.bad_value(setting.line, key, low, high)
}

fn Settings.required(self, key: Key, low: u32, high: u32) -> u32 {
  @optional(key, low, high) else fail Invalid.missing(key)
}

fn Settings.width(self, key: Key) -> Width { @required(key, 1, 32) }
