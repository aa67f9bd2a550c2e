// Goes through a timeline's gaps, and finds the frames in them that have one flipped or dropped
// bit.
import ./bus { Bus }
import ./capture { Capture }
import ./damage { Damage }
import ./fit { Repair, Site }
import ./suspects
import ./sync { Errors }
import ./timeline { Span }

// `ambiguous` means that two different frames fit at that offset.
pub type Finding = repaired(Repair) | ambiguous(start: Size)

pub fn Finding.start(self) -> Size {
  match self {
    :repaired(repair) => repair.start
    :ambiguous(start) => start
  }
}

// The offset that the search goes on from.
pub fn Finding.end(self) -> Int {
  match self {
    :repaired(repair) => repair.end
    :ambiguous(start) => start + 1
  }
}

// The findings are in order of offset.
pub fn find(spans: [Span], capture: Capture, bus: Bus, max_errors: Errors) -> List<Finding> {
  effects = suspects.effects_on(bus)
  var findings = List<Finding>()
  for span in spans {
    :gap(gap_start, gap_end) = span else continue
    var start = gap_start
    loop {
      start = suspects.next_start(capture, bus.sync_word, max_errors, start, gap_end)
      if start == gap_end { break }

      site = Site { capture, bus, max_errors, start, gap_end }
      if choose(site, suspects.at(site, effects)) is some(finding) {
        start = finding.end()
        findings.push(finding)
      } else {
        start += 1
      }
    }
  }

  findings
}

fn choose(site: Site, damages: [Damage]) -> Finding? {
  var best: Repair? = none
  for damage in damages {
    repair = site.repair(damage) else continue
    if best is some(other) {
      if repair.address != other.address or repair.payload != other.payload {
        return :ambiguous(site.start)
      }

      if not is_shown_rather_than(damage, other.damage) { continue }
    }

    best = repair
  }

  :repaired(try best)
}

// A flip is shown rather than a drop, and then the lowest offset.
fn is_shown_rather_than(damage: Damage, other: Damage) -> Bool {
  (damage.lost_bits(), damage.at) < (other.lost_bits(), other.at)
}
