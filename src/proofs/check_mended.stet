// Why a frame can be checked with a damage undone, and what one more flipped bit does to that
// check.
part of check

// The register after the mended bits from `start` up to `end`.
spec fn after_mended(
  register: u32,
  capture: Capture,
  damage: Damage,
  start: Position,
  end: Int,
  polynomial: u32,
) -> u32 {
  if end <= start { return register }
  shift_in(
    after_mended(register, capture, damage, start, end - 1, polynomial),
    damage.mended_bit(capture, end - 1),
    polynomial,
  )
}

proof fn run_is_restored(
  register: u32,
  damage: Damage,
  sent: Capture,
  capture: Capture,
  start: Size,
  end: Int,
  polynomial: u32,
) {
  require damage.turns(sent, capture), damage.at < sent.size, end <= sent.size
  claim after_mended(register, capture, damage, start, end, polynomial)
    == after_bits(register, sent, start, end, polynomial)

  if start < end {
    run_is_restored(register, damage, sent, capture, start, end - 1, polynomial)
  }
}

pub proof fn crc_is_restored(
  crc: Crc,
  damage: Damage,
  sent: Capture,
  capture: Capture,
  start: Size,
  end: Size,
) {
  require damage.turns(sent, capture), damage.at < sent.size, end <= sent.size
  claim crc.of_mended(capture, damage, start, end) == crc.bit_by_bit(sent, start, end)

  run_is_restored(
    crc.at_top(crc.initial),
    damage,
    sent,
    capture,
    start,
    end,
    crc.at_top(crc.polynomial),
  )
}

proof fn runs_agree(
  register: u32,
  capture: Capture,
  a: Damage,
  b: Damage,
  start: Position,
  end: Position,
  polynomial: u32,
  distance: Int,
) {
  require start <= end, end + distance <= 1 << 60, agree(capture, a, b, start, end, distance)
  claim after_mended(register, capture, a, start, end, polynomial)
    == after_mended(register, capture, b, start + distance, end + distance, polynomial)

  if start < end {
    runs_agree(register, capture, a, b, start, end - 1, polynomial, distance)
  }
}

proof fn bits_differ_by_the_polynomial(register: u32, polynomial: u32) {
  claim shift_in(register, 0, polynomial) ^ shift_in(register, 1, polynomial) == polynomial
  claim shift_in(register, 1, polynomial) ^ shift_in(register, 0, polynomial) == polynomial
}

// The odd bit puts the polynomial between the two registers, and each later bit shifts that on.
proof fn runs_differ_by_a_flip(
  register: u32,
  capture: Capture,
  a: Damage,
  b: Damage,
  start: Position,
  end: Position,
  odd: Int,
  polynomial: u32,
) {
  require start <= odd < end, differ_only_at(capture, a, b, start, end, odd)
  claim after_mended(register, capture, a, start, end, polynomial)
      ^ after_mended(register, capture, b, start, end, polynomial)
    == after_zeros(polynomial, end - 1 - odd, polynomial)

  first = after_mended(register, capture, a, start, end - 1, polynomial)
  second = after_mended(register, capture, b, start, end - 1, polynomial)
  if odd == end - 1 {
    runs_agree(register, capture, a, b, start, end - 1, polynomial, distance: 0)
    bits_differ_by_the_polynomial(first, polynomial)
  } else {
    runs_differ_by_a_flip(register, capture, a, b, start, end - 1, odd, polynomial)
    shifts_differ_by_a_zero(first, second, a.mended_bit(capture, end - 1), polynomial)
  }
}

pub proof fn crcs_agree(
  crc: Crc,
  capture: Capture,
  a: Damage,
  b: Damage,
  start: Position,
  end: Position,
  distance: Int,
) {
  require start <= end, end + distance <= 1 << 60, agree(capture, a, b, start, end, distance)
  claim crc.of_mended(capture, a, start, end)
    == crc.of_mended(capture, b, start + distance, end + distance)

  (initial, polynomial) = (crc.at_top(crc.initial), crc.at_top(crc.polynomial))
  runs_agree(initial, capture, a, b, start, end, polynomial, distance)
}

pub proof fn mismatches_agree(
  crc: Crc,
  capture: Capture,
  a: Damage,
  b: Damage,
  start: Position,
  end: Position,
) {
  require start <= end, agree(capture, a, b, start, end + crc.width, distance: 0)
  claim crc.mismatch_of(capture, a, start, end) == crc.mismatch_of(capture, b, start, end)

  crcs_agree(crc, capture, a, b, start, end, distance: 0)
  fields_agree(capture, a, b, end, crc.width, distance: 0)
}

proof fn differences_add_up(crc: Crc, a: u32, b: u32, a_field: u32, b_field: u32) {
  claim if a == b {
    crc.finish(b) ^ b_field == (crc.finish(a) ^ a_field) ^ (a_field ^ b_field)
  }

  claim if a_field == b_field {
    crc.finish(b) ^ b_field == (crc.finish(a) ^ a_field) ^ ((a ^ b) >> (32 - crc.width))
  }
}

pub proof fn mismatches_differ_by_a_flip(
  crc: Crc,
  capture: Capture,
  a: Damage,
  b: Damage,
  start: Position,
  end: Position,
  odd: Int,
) {
  require start <= end, start <= odd < end + crc.width
  require differ_only_at(capture, a, b, start, end + crc.width, odd)
  claim crc.mismatch_of(capture, b, start, end)
    == crc.mismatch_of(capture, a, start, end) ^ crc.flip_effect(end + crc.width - 1 - odd)

  (initial, polynomial) = (crc.at_top(crc.initial), crc.at_top(crc.polynomial))
  differences_add_up(
    crc,
    after_mended(initial, capture, a, start, end, polynomial),
    after_mended(initial, capture, b, start, end, polynomial),
    a.mended_field(capture, end, crc.width),
    b.mended_field(capture, end, crc.width),
  )

  if odd < end {
    runs_differ_by_a_flip(initial, capture, a, b, start, end, odd, polynomial)
    fields_agree(capture, a, b, end, crc.width, distance: 0)
  } else {
    runs_agree(initial, capture, a, b, start, end, polynomial, distance: 0)
    fields_differ_by_a_bit(capture, a, b, end, crc.width, odd)
  }
}

pub proof fn only_itself_cancels(a: u32, b: u32) { claim (a ^ b == 0) == (a == b) }
