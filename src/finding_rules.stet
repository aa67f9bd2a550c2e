// What it means for findings to be right, and to miss nothing. Only claims use this. Keep it apart
// from the code that searches, so that a slip in one isn't made in the other.
part of finding

// Each finding ends before the next begins.
pub spec fn are_apart(findings: [Finding]) -> Bool {
  (every finding in findings { finding.start() < finding.end() }) and every j in 0..findings.size {
    every i in 0..j { findings[i].end() <= findings[j].start() }
  }
}

pub spec fn comes_before(a: Damage, b: Damage) -> Bool {
  if (a.kind is :flipped) == (b.kind is :flipped) { a.at < b.at } else { a.kind is :flipped }
}

// A repair shows the only frame that fits, by the first damage that explains it.
pub spec fn Finding.is_right_for(self, site: Site) -> Bool {
  match self {
    :repaired(repair) => site.fits(repair.damage)
      and repair.is_read_from(site)
      and every other: Damage {
        if site.fits(other) {
          repair.shows(site, other) and not comes_before(other, repair.damage)
        }
      }
    :ambiguous(start) => start == site.start and any a: Damage {
      any b: Damage {
        site.fits(a) and site.fits(b) and not site.give_one_frame(a, b)
      }
    }
  }
}

// The finding lies inside the span, which is a gap, and it's right for its offset there.
pub spec fn Finding.is_right_in(
  self,
  span: Span,
  capture: Capture,
  bus: Bus,
  max_errors: Errors,
) -> Bool {
  span is :gap(gap_start, gap_end)
    and gap_start <= @start() < @end() <= gap_end
    and @is_right_for(Site { capture, bus, max_errors, start: @start(), gap_end })
}

// The finding accounts for the frame that the damage gives at the site. This doesn't use `end`, so
// that a search that went on from too far wouldn't excuse itself.
pub spec fn Finding.answers_for(self, site: Site, damage: Damage) -> Bool {
  match self {
    :repaired(repair) => repair.start == site.start and repair.shows(site, damage)
      or repair.start < site.start < repair.end
    :ambiguous(start) => start == site.start
  }
}

pub spec fn show_every_fit(findings: [Finding], site: Site) -> Bool {
  every damage: Damage {
    if site.fits(damage) {
      any finding in findings { finding.answers_for(site, damage) }
    }
  }
}

// No frame that fits in the span before `end` is passed over.
pub spec fn miss_nothing(
  findings: [Finding],
  span: Span,
  end: Int,
  capture: Capture,
  bus: Bus,
  max_errors: Errors,
) -> Bool {
  if span is :gap(gap_start, gap_end) {
    every start in gap_start..min(end, gap_end) {
      show_every_fit(findings, Site { capture, bus, max_errors, start, gap_end })
    }
  }
}

// What a search of the site should give.
pub spec fn is_outcome_at(found: Finding?, site: Site) -> Bool {
  if found is some(finding) {
    finding.is_right_for(site)
  } else {
    every damage: Damage { not site.fits(damage) }
  }
}

// The findings say what fits at a site that the search has passed: they account for every frame
// that does, and call it ambiguous only if it is.
pub spec fn tell_what_fits(findings: [Finding], site: Site) -> Bool {
  show_every_fit(findings, site) and every finding in findings {
    if finding is :ambiguous(start) and start == site.start { finding.is_right_for(site) }
  }
}
