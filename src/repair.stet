// Goes through a timeline's gaps, and finds the frames in them that have one flipped or dropped
// bit.
import ./bus { Bus }
import ./capture { Capture }
import ./damage { Damage }
import ./fit { Repair, Site }
import ./suspects
import ./sync { Errors }
import ./timeline { Span, tile }

// `ambiguous` means that two different frames fit at that offset.
pub type Finding = repaired(Repair) | ambiguous(start: Size)

pub fn Finding.start(self) -> Size {
  match self {
    :repaired(repair) => repair.start
    :ambiguous(start) => start
  }
}

// The offset that the search goes on from.
pub fn Finding.end(self) -> Int {
  match self {
    :repaired(repair) => repair.end
    :ambiguous(start) => start + 1
  }
}

// Each finding ends before the next begins.
pub spec fn are_apart(findings: [Finding]) -> Bool {
  (every finding in findings { finding.start() < finding.end() }) and every j in 0..findings.size {
    every i in 0..j { findings[i].end() <= findings[j].start() }
  }
}

// The finding is what the ticket's rules give for this site.
pub spec fn Finding.is_right_for(self, site: Site) -> Bool {
  match self {
    :repaired(repair) => site.fits(repair.damage) and repair.is_read_from(site)
    :ambiguous(start) => start == site.start
  }
}

// The finding lies inside the span, which is a gap, and it's right for its offset there.
pub spec fn Finding.is_right_in(
  self,
  span: Span,
  capture: Capture,
  bus: Bus,
  max_errors: Errors,
) -> Bool {
  span is :gap(gap_start, gap_end)
    and gap_start <= @start() < @end() <= gap_end
    and @is_right_for(Site { capture, bus, max_errors, start: @start(), gap_end })
}

pub fn find(spans: [Span], capture: Capture, bus: Bus, max_errors: Errors) -> List<Finding> {
  proved require tile(spans, capture.size)
  claim are_apart(result)
  claim every finding in result {
    any span in spans { finding.is_right_in(span, capture, bus, max_errors) }
  }

  effects = suspects.effects_on(bus)
  var findings = List<Finding>()
  for index, span in spans {
    invariant are_apart(findings)
    invariant every finding in findings { index > 0 and finding.end() <= spans[index - 1].end() }

    :gap(gap_start, gap_end) = span else continue
    var start = gap_start
    loop {
      invariant gap_start <= start <= gap_end and are_apart(findings)
      invariant every finding in findings { finding.end() <= start }

      start = suspects.next_start(capture, bus.sync_word, max_errors, start, gap_end)
      if start == gap_end { break }

      site = Site { capture, bus, max_errors, start, gap_end }
      if choose(site, suspects.at(site, effects)) is some(finding) {
        start = finding.end()
        findings.push(finding)
      } else {
        start += 1
      }
    }
  }

  findings
}

fn choose(site: Site, damages: [Damage]) -> Finding? {
  claim if result is some(finding) { finding.is_right_for(site) }

  var best: Repair? = none
  for damage in damages {
    repair = site.repair(damage) else continue
    if best is some(other) {
      if repair.address != other.address or repair.payload != other.payload {
        return :ambiguous(site.start)
      }

      if not is_shown_rather_than(damage, other.damage) { continue }
    }

    best = repair
  }

  :repaired(try best)
}

// A flip is shown rather than a drop, and then the lowest offset.
fn is_shown_rather_than(damage: Damage, other: Damage) -> Bool {
  (damage.lost_bits(), damage.at) < (other.lost_bits(), other.at)
}
