// Why a frame can be checked with a damage undone, and what one more flipped bit does to that
// check.
part of check

// The register after the mended bits from `start` up to `end`.
spec fn after_mended(
  register: u32,
  capture: Capture,
  damage: Damage,
  start: Position,
  end: Int,
  polynomial: u32,
) -> u32 {
  if end <= start { return register }
  shift_in(
    after_mended(register, capture, damage, start, end - 1, polynomial),
    damage.mended_bit(capture, end - 1),
    polynomial,
  )
}

proof fn run_is_restored(
  register: u32,
  damage: Damage,
  sent: Capture,
  capture: Capture,
  start: Size,
  end: Int,
  polynomial: u32,
) {
  require damage.turns(sent, capture), damage.at < sent.size, end <= sent.size
  claim after_mended(register, capture, damage, start, end, polynomial)
    == after_bits(register, sent, start, end, polynomial)

  if start < end {
    run_is_restored(register, damage, sent, capture, start, end - 1, polynomial)
    bit_is_restored(damage, sent, capture, end - 1)
  }
}

pub proof fn crc_is_restored(
  crc: Crc,
  damage: Damage,
  sent: Capture,
  capture: Capture,
  start: Size,
  end: Size,
) {
  require damage.turns(sent, capture), damage.at < sent.size, end <= sent.size
  claim crc.of_mended(capture, damage, start, end) == crc.bit_by_bit(sent, start, end)

  run_is_restored(
    crc.at_top(crc.initial),
    damage,
    sent,
    capture,
    start,
    end,
    crc.at_top(crc.polynomial),
  )
}
