// Goes through a timeline's gaps, and finds the frames in them that have one flipped or dropped
// bit.
part proofs/repair

import ./bus { Bus }
import ./capture { Capture }
import ./check
import ./damage { Damage, fields_agree }
import ./finding { Finding, are_apart, comes_before, is_outcome_at, miss_nothing }
import ./fit { Repair, Site }
import ./idle
import ./suspects
import ./sync { Errors }
import ./timeline { Span, tile }

pub fn find(spans: [Span], capture: Capture, bus: Bus, max_errors: Errors) -> List<Finding> {
  proved require tile(spans, capture.size)
  claim are_apart(result)
  claim every finding in result {
    any span in spans { finding.is_right_in(span, capture, bus, max_errors) }
  }

  // The harm: a frame that fits is never passed over in silence.
  claim every span in spans {
    miss_nothing(result, span, span.end(), capture, bus, max_errors)
  }

  // The harm: no bit is taken by two repairs. Unlike `are_apart`, this shares nothing with the
  // search.
  claim every j in 0..result.size {
    every i in 0..j {
      if result[i] is :repaired(first) and result[j] is :repaired(second) {
        first.end <= second.start
      }
    }
  }

  effects = suspects.effects_on(bus)
  var findings = List<Finding>()
  for index, span in spans {
    invariant every finding in findings { index > 0 and finding.end() <= spans[index - 1].end() }

    if span is :gap(gap_start, gap_end) {
      search_gap(edit findings, gap_start, gap_end, capture, bus, max_errors, effects)
    }
  }

  findings
}

// Adds one gap's findings to those of the gaps before it.
inline fn search_gap(
  edit findings: List<Finding>,
  gap_start: Size,
  gap_end: Size,
  capture: Capture,
  bus: Bus,
  max_errors: Errors,
  effects: [u32],
) {
  proved require gap_start <= gap_end and suspects.are_effects_on(effects, bus)
  proved require are_apart(findings) and every finding in findings { finding.end() <= gap_start }

  spec gap = Span.gap(gap_start, gap_end)
  claim are_apart(findings) and every finding in findings { finding.end() <= gap_end }
  claim are_added_in(gap, old findings, findings, capture, bus, max_errors)
  claim miss_nothing(findings, gap, gap_end, capture, bus, max_errors)

  var shortcut = idle.Shortcut(capture, gap_start, gap_end), start = gap_start
  loop {
    invariant gap_start <= start <= gap_end
    invariant are_apart(findings) and every finding in findings { finding.end() <= start }
    invariant are_added_in(gap, old findings, findings, capture, bus, max_errors)
    invariant miss_nothing(findings, gap, start, capture, bus, max_errors)

    spec from = start
    start = suspects.next_start(capture, bus.sync_word, max_errors, start, gap_end)
    site = Site { capture, bus, max_errors, start, gap_end }
    proof nothing_fits_in_the_skip(from, site)
    if start == gap_end { break }

    found: Finding? = match shortcut.recall(site, findings) {
      :nothing_fits => none
      :ambiguous => Finding.ambiguous(start)
      :unknown => search(site, effects)
    }

    if found is some(finding) {
      start = finding.end()
      findings.push(finding)
    } else {
      start += 1
    }
  }
}

fn search(site: Site, effects: [u32]) -> Finding? {
  proved require suspects.are_effects_on(effects, site.bus)
  claim is_outcome_at(result, site)

  damages = suspects.at(site, effects)
  var best: Repair? = none
  for index, damage in damages {
    invariant if best is some(one) { site.fits(one.damage) and one.is_read_from(site) }

    // Each damage so far that fits gives the best one's frame.
    invariant every done in damages[..index] { accounts_for(best, site, done) }

    repair = site.repair(damage) else continue
    if best is some(other) {
      if repair.address != other.address or repair.payload != other.payload {
        return :ambiguous(site.start)
      }

      if not is_shown_rather_than(damage, other.damage) { continue }
    }

    best = repair
  }

  prove every damage: Damage { accounts_for(best, site, damage) } by {
    a_run_goes_with_its_start(best, site, damages, damage)
  }

  :repaired(try best)
}

// A flip is shown rather than a drop, and then the lowest offset.
fn is_shown_rather_than(damage: Damage, other: Damage) -> Bool {
  (damage.lost_bits(), damage.at) < (other.lost_bits(), other.at)
}
