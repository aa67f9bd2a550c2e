// Why choosing among the suspects is as good as choosing among all damages.
part of repair

proof fn nothing_fits_unless_near(site: Site) {
  require not suspects.is_near(site.capture.word(site.start), site.bus.sync_word, site.max_errors)
  claim every damage: Damage { not site.fits(damage) } by {
    if site.fits(damage) { suspects.a_fit_is_near(site, damage) }
  }
}

// If the damage fits, the best repair shows its frame, and doesn't come after it.
spec fn accounts_for(best: Repair?, site: Site, damage: Damage) -> Bool {
  if site.fits(damage) {
    best is some(repair) and repair.shows(site, damage) and not comes_before(damage, repair.damage)
  }
}

proof fn a_drop_moves_back(site: Site, drop: Damage, earlier: Damage) {
  require site.fits(drop),
    site.continues_a_run(drop),
    earlier.at == drop.at - 1,
    earlier.kind == drop.kind
  claim site.fits(earlier) and site.give_one_frame(drop, earlier)

  (capture, bus) = (site.capture, site.bus)
  check_start = site.byte_start(site.length_after(drop))

  fields_agree(capture, drop, earlier, site.start, 32, distance: 0)
  fields_agree(capture, drop, earlier, site.header_start(), bus.address_bits, distance: 0)
  fields_agree(capture, drop, earlier, site.length_start(), bus.length_bits, distance: 0)
  fields_agree(capture, drop, earlier, check_start, bus.checker.crc.width, distance: 0)
  check.crcs_agree(
    bus.checker.crc,
    capture,
    drop,
    earlier,
    site.header_start(),
    check_start,
    distance: 0,
  )
  prove every index in 0..site.length_after(drop) {
    drop.mended_field(capture, site.byte_start(index), 8)
      == earlier.mended_field(capture, site.byte_start(index), 8)
  } by {
    fields_agree(capture, drop, earlier, site.byte_start(index), 8, distance: 0)
  }
}

proof fn a_run_goes_with_its_start(best: Repair?, site: Site, damages: [Damage], damage: Damage) {
  require every each: Damage {
    if site.fits(each) and not site.continues_a_run(each) { damages.has(each) }
  }

  require every each in damages { accounts_for(best, site, each) }
  decreases damage.at
  claim accounts_for(best, site, damage)

  if site.fits(damage) and site.continues_a_run(damage) {
    earlier = Damage { ..damage, at: damage.at - 1 }
    a_drop_moves_back(site, damage, earlier)
    a_run_goes_with_its_start(best, site, damages, earlier)
  }
}

proof fn an_outcome_is_echoed(site: Site, echo: Site) {
  require idle.is_echoed(site, echo), idle.is_echoed(echo, site)
  claim if is_outcome_at(none, site) { is_outcome_at(none, echo) } by {
    prove every damage: Damage { not echo.fits(damage) } by {
      if echo.fits(damage) { idle.a_fit_is_echoed(echo, site, damage) }
    }
  }

  claim if is_outcome_at(Finding.ambiguous(site.start), site) {
    is_outcome_at(Finding.ambiguous(echo.start), echo)
  } by {
    prove every a: Damage {
      every b: Damage {
        if site.fits(a) and site.fits(b) and not site.give_one_frame(a, b) {
          Finding.ambiguous(echo.start).is_right_for(echo)
        }
      }
    } by {
      if site.fits(a) and site.fits(b) {
        idle.a_fit_is_echoed(site, echo, a)
        idle.a_fit_is_echoed(site, echo, b)
      }
    }
  }
}
