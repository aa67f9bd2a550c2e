// Goes through a timeline's gaps, and finds the frames in them that have one flipped or dropped
// bit.
part proofs/repair

import ./bus { Bus }
import ./capture { Capture }
import ./check
import ./damage { Damage, fields_agree }
import ./finding { Finding, are_apart, comes_before, is_outcome_at, miss_nothing, tell_what_fits }
import ./fit { Repair, Site }
import ./idle
import ./suspects
import ./sync { Errors }
import ./timeline { Span, tile }

pub fn find(spans: [Span], capture: Capture, bus: Bus, max_errors: Errors) -> List<Finding> {
  proved require tile(spans, capture.size)
  claim are_apart(result)
  claim every finding in result {
    any span in spans { finding.is_right_in(span, capture, bus, max_errors) }
  }

  // The harm: a frame that fits is never passed over in silence.
  claim every span in spans {
    miss_nothing(result, span, span.end(), capture, bus, max_errors)
  }

  // The harm: no bit is taken by two repairs. Unlike `are_apart`, this shares nothing with the
  // search.
  claim every j in 0..result.size {
    every i in 0..j {
      if result[i] is :repaired(first) and result[j] is :repaired(second) {
        first.end <= second.start
      }
    }
  }

  effects = suspects.effects_on(bus)
  var findings = List<Finding>()
  for index, span in spans {
    invariant every finding in findings { index > 0 and finding.end() <= spans[index - 1].end() }

    :gap(gap_start, gap_end) = span else continue
    var start = gap_start, repeats_end = gap_start
    loop {
      invariant gap_start <= start <= gap_end and are_apart(findings)
      invariant every finding in findings { finding.end() <= start }
      invariant every done in spans[..index] {
        miss_nothing(findings, done, done.end(), capture, bus, max_errors)
      }

      invariant miss_nothing(findings, span, start, capture, bus, max_errors)
      invariant every finding in findings {
        if finding.start() >= gap_start { finding.is_right_in(span, capture, bus, max_errors) }
      }

      invariant if start < repeats_end {
        start >= gap_start + idle.period and idle.repeats(capture, start, repeats_end)
      }

      spec from = start
      start = suspects.next_start(capture, bus.sync_word, max_errors, start, gap_end)
      prove every skipped in from..start {
        every damage: Damage {
          not (Site { capture, bus, max_errors, start: skipped, gap_end }).fits(damage)
        }
      } by {
        nothing_fits_unless_near(Site { capture, bus, max_errors, start: skipped, gap_end })
      }

      if start == gap_end { break }

      // This goes on from where it last stopped, so a long idle line is only read once.
      if start >= gap_start + idle.period {
        repeats_end = idle.end_of_repeats(capture, max(start, repeats_end), gap_end)
      }

      site = Site { capture, bus, max_errors, start, gap_end }
      found = if start + idle.reach(bus) <= repeats_end {
        search_again(site, findings, effects)
      } else {
        search(site, effects)
      }

      if found is some(finding) {
        start = finding.end()
        findings.push(finding)
      } else {
        start += 1
      }
    }
  }

  findings
}

// The site has the same bits as the one a period before it, and so the same outcome.
fn search_again(site: Site, findings: [Finding], effects: [u32]) -> Finding? {
  proved require suspects.are_effects_on(effects, site.bus) and are_apart(findings)
  proved require site.start + idle.reach(site.bus) <= site.gap_end
  proved require idle.repeats(site.capture, site.start, site.start + idle.reach(site.bus))
  proved require tell_what_fits(findings, Site { ..site, start: site.start - idle.period })
  claim is_outcome_at(result, site)

  earlier = site.start - idle.period
  proof an_outcome_is_echoed(Site { ..site, start: earlier }, site)
  last = findings.last_where(finding => finding.start() <= earlier) else return none
  if last.end() <= earlier { return none }

  // An offset inside a repair wasn't searched. A repair's own is searched again too, which costs
  // little, since the search then skips a whole frame.
  if last is :ambiguous(_) { :ambiguous(site.start) } else { search(site, effects) }
}

fn search(site: Site, effects: [u32]) -> Finding? {
  proved require suspects.are_effects_on(effects, site.bus)
  claim is_outcome_at(result, site)

  damages = suspects.at(site, effects)
  var best: Repair? = none
  for index, damage in damages {
    invariant if best is some(one) { site.fits(one.damage) and one.is_read_from(site) }

    // Each damage so far that fits gives the best one's frame.
    invariant every done in damages[..index] { accounts_for(best, site, done) }

    repair = site.repair(damage) else continue
    if best is some(other) {
      if repair.address != other.address or repair.payload != other.payload {
        return :ambiguous(site.start)
      }

      if not is_shown_rather_than(damage, other.damage) { continue }
    }

    best = repair
  }

  prove every damage: Damage { accounts_for(best, site, damage) } by {
    a_run_goes_with_its_start(best, site, damages, damage)
  }

  :repaired(try best)
}

// A flip is shown rather than a drop, and then the lowest offset.
fn is_shown_rather_than(damage: Damage, other: Damage) -> Bool {
  (damage.lost_bits(), damage.at) < (other.lost_bits(), other.at)
}
