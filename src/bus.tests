const demo: [u8] = embed "../examples/demo.bus"

const shortest = """
  sync = 1
  address_bits = 2
  length_bits = 3
  check_bits = 4
  check_polynomial = 5

  """

test "the demo's bus" {
  bus = parse(demo)
  expect (bus.sync_word, bus.address_bits, bus.length_bits) == (0x1acf_fc1d, 7, 6)
  expect bus.checker.crc == Crc { width: 16, polynomial: 0x1021, initial: 0xffff }
}

test "optional keys have defaults" {
  bus = parse(shortest)
  expect bus.max_length == 7
  expect bus.checker.crc == Crc { width: 4, polynomial: 5, initial: 0, final_xor: 0 }
}

test "numbers may be binary or hex, among comments and Windows line ends" {
  bus = parse(shortest + "max_length=0b110 # bytes\r\n\r\n\tcheck_final_xor = 0xF\r\n")
  expect bus.max_length == 6 and bus.checker.crc.final_xor == 15
}

test "a line that isn't a new setting is refused" {
  expect parse(shortest + "sync") fails :not_a_setting(6)
  expect parse(shortest + "speed = 9600") fails :unknown_key(6)
  expect parse(shortest + "sync = 1") fails :repeated(6, :sync)
}

test "each key without a default is required" {
  key = each(Key.sync, :address_bits, :length_bits, :check_bits, :check_polynomial)
  without_key = shortest.lines().filter(line => not line.starts_with(key.name)).join("\n")
  expect parse(without_key) fails :missing(missing) and missing == key
}

test "a value has to be a number that fits its field" {
  sync = each("", "0x", "-1", "1 2", "0x100000000", "99999999999999999999")
  expect parse(shortest.replace("= 1", "= {sync}")) fails :bad_value(1, :sync, 0, 0xffff_ffff)
  expect parse(shortest.replace("= 2", "= 0")) fails :bad_value(2, :address_bits, 1, 32)
  expect parse(shortest.replace("= 3", "= 33")) fails :bad_value(3, :length_bits, 1, 32)
  expect parse(shortest.replace("= 5", "= 0")) fails :bad_value(5, :check_polynomial, 1, 15)
  expect parse(shortest.replace("= 5", "= 16")) fails :bad_value(5, :check_polynomial, 1, 15)
  expect parse(shortest + "check_initial = 16") fails :bad_value(6, :check_initial, 0, 15)
  expect parse(shortest + "check_final_xor = 16") fails :bad_value(6, :check_final_xor, 0, 15)
  expect parse(shortest + "max_length = 8") fails :bad_value(6, :max_length, 0, 7)
}

test "a damaged file is read or refused, without a panic" (position: u16, new_byte: u8?) {
  var text = copy demo
  index = Int(position) % text.size
  if new_byte is some(byte) { text[index] = byte } else { text.truncate(index) }
  _ = parse(text) catch _ {}
}
