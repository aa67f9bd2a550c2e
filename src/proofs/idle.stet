// Why the same frames fit at two offsets that have the same bits.
part of idle

// The sites have the same bits as far as a frame can reach, and the second's gap has room for them.
spec fn is_echoed(site: Site, echo: Site) -> Bool {
  echo.capture == site.capture
    and echo.bus == site.bus
    and echo.max_errors == site.max_errors
    and echo.start + reach(site.bus) <= echo.gap_end
    and every at in site.start..site.start + reach(site.bus) {
      site.capture.bit(at) == site.capture.bit(at + echo.start - site.start)
    }
}

spec fn moved(damage: Damage, site: Site, echo: Site) -> Damage {
  require site.fits(damage)

  Damage { ..damage, at: damage.at + echo.start - site.start }
}

proof fn a_fit_is_echoed(site: Site, echo: Site, damage: Damage) {
  require is_echoed(site, echo), site.fits(damage)

  spec other = moved(damage, site, echo)
  claim echo.fits(other)
  claim echo.address_after(other) == site.address_after(damage)
  claim echo.length_after(other) == site.length_after(damage)
  claim every index in 0..site.length_after(damage) {
    other.mended_field(site.capture, echo.byte_start(index), 8)
      == damage.mended_field(site.capture, site.byte_start(index), 8)
  } by {
    fields_agree(site.capture, damage, other, site.byte_start(index), 8, echo.start - site.start)
  }

  (capture, bus, distance) = (site.capture, site.bus, echo.start - site.start)
  check_start = site.byte_start(site.length_after(damage))
  fields_agree(capture, damage, other, site.start, 32, distance)
  fields_agree(capture, damage, other, site.header_start(), bus.address_bits, distance)
  fields_agree(capture, damage, other, site.length_start(), bus.length_bits, distance)
  fields_agree(capture, damage, other, check_start, bus.checker.crc.width, distance)
  check.crcs_agree(
    bus.checker.crc,
    capture,
    damage,
    other,
    site.header_start(),
    check_start,
    distance,
  )
}

proof fn an_outcome_is_echoed(site: Site, echo: Site) {
  require is_echoed(site, echo), is_echoed(echo, site)
  claim if is_outcome_at(none, site) { is_outcome_at(none, echo) } by {
    prove every damage: Damage { not echo.fits(damage) } by {
      if echo.fits(damage) { a_fit_is_echoed(echo, site, damage) }
    }
  }

  claim if is_outcome_at(Finding.ambiguous(site.start), site) {
    is_outcome_at(Finding.ambiguous(echo.start), echo)
  } by {
    prove every a: Damage {
      every b: Damage {
        if site.fits(a) and site.fits(b) and not site.give_one_frame(a, b) {
          Finding.ambiguous(echo.start).is_right_for(echo)
        }
      }
    } by {
      if site.fits(a) and site.fits(b) {
        a_fit_is_echoed(site, echo, a)
        a_fit_is_echoed(site, echo, b)
      }
    }
  }
}
