// Why trying just the suspects is as good as trying every damage at every offset.
part of repair

// The findings are the earlier ones, and then some that are right for their offsets in the gap.
spec fn are_added_in(
  gap: Span,
  earlier: [Finding],
  findings: [Finding],
  capture: Capture,
  bus: Bus,
  max_errors: Errors,
) -> Bool {
  earlier.size <= findings.size
    and (every at, finding in earlier { findings[at] == finding })
    and every at in earlier.size..findings.size {
      findings[at].is_right_in(gap, capture, bus, max_errors)
    }
}

proof fn nothing_fits_unless_near(site: Site) {
  require not suspects.is_near(site.capture.word(site.start), site.bus.sync_word, site.max_errors)
  claim every damage: Damage { not site.fits(damage) } by {
    if site.fits(damage) { suspects.a_fit_is_near(site, damage) }
  }
}

// The search has skipped from `from` to the site.
proof fn nothing_fits_in_the_skip(from: Size, site: Site) {
  require every start in from..site.start {
    not suspects.is_near(site.capture.word(start), site.bus.sync_word, site.max_errors)
  }

  claim every start in from..site.start {
    every damage: Damage { not (Site { ..site, start }).fits(damage) }
  } by {
    nothing_fits_unless_near(Site { ..site, start })
  }
}

// If the damage fits, the best repair shows its frame, and doesn't come after it.
spec fn accounts_for(best: Repair?, site: Site, damage: Damage) -> Bool {
  if site.fits(damage) {
    best is some(repair) and repair.shows(site, damage) and not comes_before(damage, repair.damage)
  }
}

proof fn a_drop_moves_back(site: Site, drop: Damage, earlier: Damage) {
  require site.fits(drop),
    site.continues_a_run(drop),
    earlier.at == drop.at - 1,
    earlier.kind == drop.kind
  claim site.fits(earlier) and site.give_one_frame(drop, earlier)

  (capture, bus) = (site.capture, site.bus)
  check_start = site.byte_start(site.length_after(drop))

  fields_agree(capture, drop, earlier, site.start, 32, distance: 0)
  fields_agree(capture, drop, earlier, site.header_start(), bus.address_bits, distance: 0)
  fields_agree(capture, drop, earlier, site.length_start(), bus.length_bits, distance: 0)
  fields_agree(capture, drop, earlier, check_start, bus.checker.crc.width, distance: 0)
  check.crcs_agree(
    bus.checker.crc,
    capture,
    drop,
    earlier,
    site.header_start(),
    check_start,
    distance: 0,
  )
  prove every index in 0..site.length_after(drop) {
    drop.mended_field(capture, site.byte_start(index), 8)
      == earlier.mended_field(capture, site.byte_start(index), 8)
  } by {
    fields_agree(capture, drop, earlier, site.byte_start(index), 8, distance: 0)
  }
}

proof fn a_run_goes_with_its_start(best: Repair?, site: Site, damages: [Damage], damage: Damage) {
  require every each: Damage {
    if site.fits(each) and not site.continues_a_run(each) { damages.has(each) }
  }

  require every each in damages { accounts_for(best, site, each) }
  decreases damage.at
  claim accounts_for(best, site, damage)

  if site.fits(damage) and site.continues_a_run(damage) {
    earlier = Damage { ..damage, at: damage.at - 1 }
    a_drop_moves_back(site, damage, earlier)
    a_run_goes_with_its_start(best, site, damages, earlier)
  }
}
