// What --repair finds at an offset in a gap.
part finding_rules

import ./bus { Bus }
import ./capture { Capture }
import ./damage { Damage }
import ./fit { Repair, Site }
import ./sync { Errors }
import ./timeline { Span }

// `ambiguous` means that two different frames fit at that offset.
pub type Finding = repaired(Repair) | ambiguous(start: Size)

pub fn Finding.start(self) -> Size {
  match self {
    :repaired(repair) => repair.start
    :ambiguous(start) => start
  }
}

// The offset that the search goes on from.
pub fn Finding.end(self) -> Int {
  match self {
    :repaired(repair) => repair.end
    :ambiguous(start) => start + 1
  }
}
