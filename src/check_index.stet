// Works out the CRC of any run of a capture's bits without reading all of it. A damaged length can
// claim most of the capture, and a capture can have any number of those.
//
// A CRC is linear. What a run leaves in the register is what it would leave in an empty one, XORed
// with what as many zeros would leave of the value that was there. Both come from tables.
part of check

const block_bits = 1024

// Each list has an entry for 0 blocks, 1 block and so on. They only grow when a long run needs them
// to, so a capture without one doesn't pay for them.
pub type Index {
  pub readonly checker: read Checker,
  pub readonly capture: read Capture,
  prefixes: List<u32>,  // What the capture's first blocks leave in an empty register.
  powers: List<u32>,    // What that many blocks of zeros leave of a 1.
}
  claim @prefixes.size == @powers.size and 1 <= @prefixes.size <= @capture.size / block_bits + 1
  claim every blocks, prefix in @prefixes {
    prefix == after_bits(0, @capture, 0, blocks * block_bits, @checker.polynomial())
  }

  claim every blocks, power in @powers {
    power == after_zeros(1, blocks * block_bits, @checker.polynomial())
  }

pub fn Index.new(checker: Checker, capture: Capture) -> Index {
  claim result.checker == checker and result.capture == capture

  Index { checker, capture, prefixes: [0], powers: [1] }
}

fn Index.add_block(edit self) {
  proved require @prefixes.size * block_bits <= @capture.size
  claim @checker == old @checker and @capture == old @capture
  claim @prefixes.size == old @prefixes.size + 1

  polynomial = @checker.polynomial()
  blocks = @prefixes.size - 1
  start = blocks * block_bits
  proof runs_join(0, @capture, 0, start, start + block_bits, polynomial)
  prefix = @checker.advance(@prefixes[blocks], @capture, start, start + block_bits)

  proof zeros_join(1, start, block_bits, polynomial)
  power = skip_zeros(@powers[blocks], @checker.block_power, proof_only(block_bits), polynomial)
  @prefixes.push(prefix)
  @powers.push(power)
}

// Reads the bits before the run's first whole block and after its last, and skips those between.
pub fn Index.compute(edit self, start: Size, end: Size) -> u32 {
  require start <= end <= @capture.size
  claim result == @checker.crc.bit_by_bit(@capture, start, end)
  claim @checker == old @checker and @capture == old @capture

  crc = @checker.crc
  polynomial = @checker.polynomial()
  initial = crc.at_top(crc.initial)
  (first, last) = (start.ceil_div(block_bits), end / block_bits)
  if first >= last {
    return crc.finish(@checker.advance(initial, @capture, start, end))
  }

  while @prefixes.size <= last { @add_block() }

  (skip_start, skip_end) = (first * block_bits, last * block_bits)
  before = @checker.advance(initial, @capture, start, skip_start)

  // The last prefix has the first one's effect in it too, so that's XORed in again to cancel it.
  carried = skip_zeros(
    before ^ @prefixes[first],
    @powers[last - first],
    proof_only(skip_end - skip_start),
    polynomial,
  )

  after = carried ^ @prefixes[last]
  proof runs_join(0, @capture, 0, skip_start, skip_end, polynomial)
  proof runs_differ_by_zeros(before, @prefixes[first], @capture, skip_start, skip_end, polynomial)

  // So the register is just what reading the skipped blocks would have left.
  prove after == after_bits(before, @capture, skip_start, skip_end, polynomial)
  proof runs_join(initial, @capture, start, skip_start, skip_end, polynomial)
  proof runs_join(initial, @capture, start, skip_end, end, polynomial)
  crc.finish(@checker.advance(after, @capture, skip_end, end))
}

// Returns what `count` zeros leave of the register, given what they leave of a 1. That's the
// product of the two as polynomials, modulo the CRC's.
fn skip_zeros(register: u32, power: u32, count: ProofOnly<Int>, polynomial: u32) -> u32 {
  proved require power == after_zeros(1, count, polynomial)
  claim result == after_zeros(register, count, polynomial)

  var product = u32(0)
  proof zeros_are_linear(0, 0, count, polynomial)
  for done in 0..32 {
    invariant product == after_zeros(top_bits(register, done), count, polynomial)

    proof one_more_bit(register, done, count, polynomial)
    product = shift_in(product, 0, polynomial)
    if (register >> (31 - done)) & 1 == 1 { product ^= power }
  }

  product
}
