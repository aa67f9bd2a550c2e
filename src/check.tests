import sim
import ./capture { from_bytes, from_text }
import ./sender { check_digits, number }
import ./traffic { any_bus }

// From the catalog of parametrised CRC algorithms. `check` is the CRC of the text "123456789".
table Known   | width: Width | polynomial: u32 | initial: u32 | final_xor: u32 | check: u32 {
  parity      | 1            | 0x1             | 0            | 0              | 0x1
  gsm_3       | 3            | 0x3             | 0            | 0x7            | 0x4
  smbus_8     | 8            | 0x07            | 0            | 0              | 0xf4
  flexray_11  | 11           | 0x385           | 0x01a        | 0              | 0x5a3
  can_15      | 15           | 0x4599          | 0            | 0              | 0x059e
  ibm_3740_16 | 16           | 0x1021          | 0xffff       | 0              | 0x29b1
  openpgp_24  | 24           | 0x86_4cfb       | 0xb7_04ce    | 0              | 0x21_cf02
  bzip2_32    | 32           | 0x04c1_1db7     | 0xffff_ffff  | 0xffff_ffff    | 0xfc89_1918
}

fn Known.crc(self) -> Crc {
  Crc { width: @width, polynomial: @polynomial, initial: @initial, final_xor: @final_xor }
}

test "known CRCs have their check values, at every bit offset" {
  known = each(Known.all)
  start = each(0..8)
  digits = "123456789".bytes.map(byte => u64(byte).to_radix(2, 8)).join("")
  capture = from_text("1".repeat(start) + digits + "1011")
  expect known.crc().bit_by_bit(capture, start, start + 72) == known.check
  checker = Checker(known.crc())
  var index = Index(checker, capture)
  expect index.compute(start, start + 72) == known.check
}

test "the table gives the definition's answer for any run of bits" (
  known: Known,
  bytes: List<u8>,
  first: u16,
  second: u16,
) {
  capture = from_bytes(bytes)
  (a, b) = (Int(first) % (capture.size + 1), Int(second) % (capture.size + 1))
  (start, end) = (min(a, b), max(a, b))
  checker = Checker(known.crc())
  var index = Index(checker, capture)
  expect index.compute(start, end) == known.crc().bit_by_bit(capture, start, end)
}

// One index answers all the runs, in any order, and they start and end on each side of its blocks.
test "a long run has the CRC that long division gives" (runs: [(u8, u8); 4]) {
  checker = any_bus().checker
  text = List.filled_by(5 * block_bits + Sim.below(3), _ => "{Sim.below(2)}").join("")
  capture = from_text(text)
  var index = Index(checker, capture)
  for (first, second) in runs {
    (a, b) = (near_a_block(first, text.size), near_a_block(second, text.size))
    (start, end) = (min(a, b), max(a, b))
    expect index.compute(start, end) == number(check_digits(checker.crc, text[start..end]))
  }
}

fn near_a_block(choice: u8, size: Size) -> Size {
  (Int(choice % 6) * block_bits + sim.one_of([-9, -1, 0, 1, Sim.below(block_bits)])).clamp(0, size)
}
