// Why no offset and no damage that fits is passed over.
part of suspects

proof fn no_errors_is_exact(word: u32, sync_word: u32) {
  claim ((word ^ sync_word).count_ones() == 0) == (word == sync_word)
}

proof fn a_mendable_word_is_near(word: u32, offset: Int, kind: Kind, max_errors: Errors) {
  require 0 <= offset < 32
  claim is_near(word, mend(word, offset, kind), max_errors)
}

pub proof fn a_fit_is_near(site: Site, damage: Damage) {
  require site.fits(damage)
  claim is_near(site.capture.word(site.start), site.bus.sync_word, site.max_errors)

  if damage.at < site.header_start() {
    no_errors_is_exact(damage.mended_word(site.capture, site.start), site.bus.sync_word)
    a_mendable_word_is_near(
      site.capture.word(site.start),
      damage.at - site.start,
      damage.kind,
      site.max_errors,
    )
  }
}

spec fn mismatch_of(site: Site, damage: Damage, check_start: Position) -> u32 {
  site.bus.checker.crc.mismatch_of(site.capture, damage, site.header_start(), check_start)
}

spec fn effect_at(site: Site, at: Position, check_start: Position) -> u32 {
  site.bus.checker.crc.flip_effect(check_start + site.bus.checker.crc.width - 1 - at)
}

spec fn is_fitting_in_sync_word(site: Site, damage: Damage) -> Bool {
  site.fits(damage) and damage.at < site.header_start() and not site.continues_a_run(damage)
}

// The flip fits, and it's in neither the sync word nor the length.
spec fn is_fitting_flip(site: Site, at: Position) -> Bool {
  site.fits(flip_at(at))
    and (site.header_start() <= at < site.length_start() or at >= site.payload_start())
}

spec fn flip_cancels(site: Site, at: Position, check_start: Position) -> Bool {
  at < check_start + site.bus.checker.crc.width
    and effect_at(site, at, check_start) == mismatch_of(site, flip_at(site.start), check_start)
}

proof fn a_fitting_flip_cancels(site: Site, at: Position) {
  require is_fitting_flip(site, at)
  claim site.check_start(flip_at(site.start)) is some(start) and flip_cancels(site, at, start)

  (crc, harmless, flip) = (site.bus.checker.crc, flip_at(site.start), flip_at(at))
  check_start = site.byte_start(site.length_after(flip))
  fields_agree(site.capture, harmless, flip, site.length_start(), site.bus.length_bits, distance: 0)
  mismatches_differ_by_a_flip(
    crc,
    site.capture,
    harmless,
    flip,
    site.header_start(),
    check_start,
    at,
  )
  only_itself_cancels(
    crc.of_mended(site.capture, flip, site.header_start(), check_start),
    flip.mended_field(site.capture, check_start, crc.width),
  )
  only_itself_cancels(mismatch_of(site, harmless, check_start), effect_at(site, at, check_start))
}

spec fn drop_verifies(site: Site, at: Position, check_start: Position) -> Bool {
  0 < at < check_start + site.bus.checker.crc.width
    and mismatch_of(site, drop_starting_run(site.capture, at), check_start) == 0
}

proof fn a_fitting_drop_verifies(site: Site, from: Position, at: Position) {
  require site.header_start() <= from <= at, site.fits(drop_starting_run(site.capture, at))
  require at < site.length_start() or from >= site.payload_start()
  claim site.check_start(drop_within_run(site.capture, from)) is some(start)
    and drop_verifies(site, at, start)

  (crc, drop) = (site.bus.checker.crc, drop_starting_run(site.capture, at))
  check_start = site.byte_start(site.length_after(drop))
  fields_agree(
    site.capture,
    drop_within_run(site.capture, from),
    drop,
    site.length_start(),
    site.bus.length_bits,
    distance: 0,
  )
  only_itself_cancels(
    crc.of_mended(site.capture, drop, site.header_start(), check_start),
    drop.mended_field(site.capture, check_start, crc.width),
  )
}

// The two drops at an offset differ by a flip, and one of them is the next offset's within its run.
proof fn a_drop_moves_on(site: Site, at: Position, check_start: Position) {
  require site.header_start() <= check_start <= 1 << 59
  require site.header_start() <= at < check_start + site.bus.checker.crc.width

  spec within = mismatch_of(site, drop_within_run(site.capture, at), check_start)
  spec effect = effect_at(site, at, check_start)
  claim (mismatch_of(site, drop_starting_run(site.capture, at), check_start) == 0)
    == (effect == within)
  claim mismatch_of(site, drop_within_run(site.capture, at + 1), check_start)
    == within ^ if site.capture.bit(at) == site.capture.bit(at - 1) { 0 } else { effect }

  (crc, capture, start) = (site.bus.checker.crc, site.capture, site.header_start())
  (same, other) = (drop_within_run(capture, at), drop_starting_run(capture, at))
  mismatches_differ_by_a_flip(crc, capture, same, other, start, check_start, at)
  only_itself_cancels(within, effect)
  if capture.bit(at) == capture.bit(at - 1) {
    mismatches_agree(crc, capture, same, drop_within_run(capture, at + 1), start, check_start)
  } else {
    mismatches_agree(crc, capture, other, drop_within_run(capture, at + 1), start, check_start)
  }
}

proof fn that_is_all(site: Site, suspects: [Damage]) {
  require every damage: Damage {
    if is_fitting_in_sync_word(site, damage) { suspects.has(damage) }
  }

  require suspects.has(drop_within_run(site.capture, site.header_start()))
  require every at in site.length_start()..site.payload_start() { suspects.has(flip_at(at)) }
  require every at: Position {
    if is_fitting_flip(site, at) { suspects.has(flip_at(at)) }
  }

  require every at in site.header_start()..site.gap_end + 1 {
    if site.fits(drop_starting_run(site.capture, at)) {
      suspects.has(drop_starting_run(site.capture, at))
    }
  }

  claim every damage: Damage {
    if site.fits(damage) and not site.continues_a_run(damage) { suspects.has(damage) }
  }
}
