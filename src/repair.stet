// Goes through a timeline's gaps, and finds the frames in them that have one flipped or dropped
// bit.
part proofs/repair

import ./bus { Bus }
import ./capture { Capture }
import ./check
import ./damage { Damage, fields_agree }
import ./fit { Repair, Site }
import ./idle
import ./suspects
import ./sync { Errors }
import ./timeline { Span, tile }

// `ambiguous` means that two different frames fit at that offset.
pub type Finding = repaired(Repair) | ambiguous(start: Size)

pub fn Finding.start(self) -> Size {
  match self {
    :repaired(repair) => repair.start
    :ambiguous(start) => start
  }
}

// The offset that the search goes on from.
pub fn Finding.end(self) -> Int {
  match self {
    :repaired(repair) => repair.end
    :ambiguous(start) => start + 1
  }
}

// Each finding ends before the next begins.
pub spec fn are_apart(findings: [Finding]) -> Bool {
  (every finding in findings { finding.start() < finding.end() }) and every j in 0..findings.size {
    every i in 0..j { findings[i].end() <= findings[j].start() }
  }
}

spec fn comes_before(a: Damage, b: Damage) -> Bool {
  if (a.kind is :flipped) == (b.kind is :flipped) { a.at < b.at } else { a.kind is :flipped }
}

// A repair shows the only frame that fits, by the first damage that explains it.
pub spec fn Finding.is_right_for(self, site: Site) -> Bool {
  match self {
    :repaired(repair) => site.fits(repair.damage)
      and repair.is_read_from(site)
      and every other: Damage {
        if site.fits(other) {
          repair.shows(site, other) and not comes_before(other, repair.damage)
        }
      }
    :ambiguous(start) => start == site.start and any a: Damage {
      any b: Damage {
        site.fits(a) and site.fits(b) and not site.give_one_frame(a, b)
      }
    }
  }
}

// The finding lies inside the span, which is a gap, and it's right for its offset there.
pub spec fn Finding.is_right_in(
  self,
  span: Span,
  capture: Capture,
  bus: Bus,
  max_errors: Errors,
) -> Bool {
  span is :gap(gap_start, gap_end)
    and gap_start <= @start() < @end() <= gap_end
    and @is_right_for(Site { capture, bus, max_errors, start: @start(), gap_end })
}

// The finding accounts for the frame that the damage gives at the site. This doesn't use `end`, so
// that a search that went on from too far wouldn't excuse itself.
pub spec fn Finding.answers_for(self, site: Site, damage: Damage) -> Bool {
  match self {
    :repaired(repair) => repair.start == site.start and repair.shows(site, damage)
      or repair.start < site.start < repair.end
    :ambiguous(start) => start == site.start
  }
}

pub spec fn show_every_fit(findings: [Finding], site: Site) -> Bool {
  every damage: Damage {
    if site.fits(damage) {
      any finding in findings { finding.answers_for(site, damage) }
    }
  }
}

// No frame that fits in the span before `end` is passed over.
pub spec fn miss_nothing(
  findings: [Finding],
  span: Span,
  end: Int,
  capture: Capture,
  bus: Bus,
  max_errors: Errors,
) -> Bool {
  if span is :gap(gap_start, gap_end) {
    every start in gap_start..min(end, gap_end) {
      show_every_fit(findings, Site { capture, bus, max_errors, start, gap_end })
    }
  }
}

pub fn find(spans: [Span], capture: Capture, bus: Bus, max_errors: Errors) -> List<Finding> {
  proved require tile(spans, capture.size)
  claim are_apart(result)
  claim every finding in result {
    any span in spans { finding.is_right_in(span, capture, bus, max_errors) }
  }

  // The harm: a frame that fits is never passed over in silence.
  claim every span in spans {
    miss_nothing(result, span, span.end(), capture, bus, max_errors)
  }

  // The harm: no bit is taken by two repairs. Unlike `are_apart`, this shares nothing with the
  // search.
  claim every j in 0..result.size {
    every i in 0..j {
      if result[i] is :repaired(first) and result[j] is :repaired(second) {
        first.end <= second.start
      }
    }
  }

  effects = suspects.effects_on(bus)
  var findings = List<Finding>()
  for index, span in spans {
    invariant every finding in findings { index > 0 and finding.end() <= spans[index - 1].end() }

    :gap(gap_start, gap_end) = span else continue
    var start = gap_start, repeats_end = gap_start
    loop {
      invariant gap_start <= start <= gap_end and are_apart(findings)
      invariant every finding in findings { finding.end() <= start }
      invariant every done in spans[..index] {
        miss_nothing(findings, done, done.end(), capture, bus, max_errors)
      }

      invariant miss_nothing(findings, span, start, capture, bus, max_errors)
      invariant every finding in findings {
        if finding.start() >= gap_start { finding.is_right_in(span, capture, bus, max_errors) }
      }

      invariant if start < repeats_end {
        start >= gap_start + idle.period and idle.repeats(capture, start, repeats_end)
      }

      spec from = start
      start = suspects.next_start(capture, bus.sync_word, max_errors, start, gap_end)
      prove every skipped in from..start {
        every damage: Damage {
          not (Site { capture, bus, max_errors, start: skipped, gap_end }).fits(damage)
        }
      } by {
        nothing_fits_unless_near(Site { capture, bus, max_errors, start: skipped, gap_end })
      }

      if start == gap_end { break }

      // This goes on from where it last stopped, so a long idle line is only read once.
      if start >= gap_start + idle.period {
        repeats_end = idle.end_of_repeats(capture, max(start, repeats_end), gap_end)
      }

      site = Site { capture, bus, max_errors, start, gap_end }
      found = if start + idle.reach(bus) <= repeats_end {
        search_again(site, findings, effects)
      } else {
        search(site, effects)
      }

      if found is some(finding) {
        start = finding.end()
        findings.push(finding)
      } else {
        start += 1
      }
    }
  }

  findings
}

spec fn is_outcome_at(found: Finding?, site: Site) -> Bool {
  if found is some(finding) {
    finding.is_right_for(site)
  } else {
    every damage: Damage { not site.fits(damage) }
  }
}

// The findings say what fits at a site that the search has passed.
spec fn settle(findings: [Finding], site: Site) -> Bool {
  show_every_fit(findings, site) and every finding in findings {
    if finding is :ambiguous(start) and start == site.start { finding.is_right_for(site) }
  }
}

// The site has the same bits as the one a period before it, and so the same outcome.
fn search_again(site: Site, findings: [Finding], effects: [u32]) -> Finding? {
  proved require suspects.are_effects_on(effects, site.bus) and are_apart(findings)
  proved require site.start + idle.reach(site.bus) <= site.gap_end
  proved require idle.repeats(site.capture, site.start, site.start + idle.reach(site.bus))
  proved require settle(findings, Site { ..site, start: site.start - idle.period })
  claim is_outcome_at(result, site)

  earlier = site.start - idle.period
  proof an_outcome_is_echoed(Site { ..site, start: earlier }, site)
  last = findings.last_where(finding => finding.start() <= earlier) else return none
  if last.end() <= earlier { return none }

  // An offset inside a repair wasn't searched. A repair's own is searched again too, which costs
  // little, since the search then skips a whole frame.
  if last is :ambiguous(_) { :ambiguous(site.start) } else { search(site, effects) }
}

fn search(site: Site, effects: [u32]) -> Finding? {
  proved require suspects.are_effects_on(effects, site.bus)
  claim is_outcome_at(result, site)

  damages = suspects.at(site, effects)
  var best: Repair? = none
  for index, damage in damages {
    invariant if best is some(one) { site.fits(one.damage) and one.is_read_from(site) }

    // Each damage so far that fits gives the best one's frame.
    invariant every done in damages[..index] { accounts_for(best, site, done) }

    repair = site.repair(damage) else continue
    if best is some(other) {
      if repair.address != other.address or repair.payload != other.payload {
        return :ambiguous(site.start)
      }

      if not is_shown_rather_than(damage, other.damage) { continue }
    }

    best = repair
  }

  prove every damage: Damage { accounts_for(best, site, damage) } by {
    a_run_goes_with_its_start(best, site, damages, damage)
  }

  :repaired(try best)
}

// A flip is shown rather than a drop, and then the lowest offset.
fn is_shown_rather_than(damage: Damage, other: Damage) -> Bool {
  (damage.lost_bits(), damage.at) < (other.lost_bits(), other.at)
}
