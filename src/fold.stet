// Sums up the false syncs under one frame or gap, for the row that they share with --fold.
import ./sync { Errors }
import ./timeline { FalseSync }

// `first` and `last` are offsets.
pub data Fold { count: Size, first: Size, last: Size, fewest_errors: Errors }

// A displaced frame is never folded, since its own row is the only one that shows what it says.
pub fn takes(rejected: FalseSync) -> Bool { rejected.reason is :faulty(_) }

// The false syncs that don't verify. Claims use this and not `takes`, so that they share no slip.
pub spec fn foldable(false_syncs: [FalseSync]) -> [FalseSync] {
  false_syncs.filter(rejected => rejected.reason is not :overlaps(_, _))
}

pub spec fn Fold.sums_up(self, members: [FalseSync]) -> Bool {
  @count == members.size > 0
    and @first == members[0].start
    and @last == members[members.size - 1].start
    and (every member in members { @fewest_errors <= member.errors })
    and any member in members { @fewest_errors == member.errors }
}

// `inside` has the false syncs that start in one frame or gap. It takes two to make a fold.
pub fn of(inside: [FalseSync]) -> Fold? {
  claim (result is not none) == (foldable(inside).size >= 2)
  claim if result is some(fold) { fold.sums_up(foldable(inside)) }

  var fold = Fold { count: 0, first: 0, last: 0, fewest_errors: 0 }
  for index, rejected in inside {
    invariant fold.count == foldable(inside[..index]).size
    invariant fold.count == 0 or fold.sums_up(foldable(inside[..index]))

    if not takes(rejected) { continue }
    if fold.count == 0 {
      fold.first = rejected.start
      fold.fewest_errors = rejected.errors
    }

    fold.count += 1
    fold.last = rejected.start
    fold.fewest_errors = min(fold.fewest_errors, rejected.errors)
  }

  if fold.count >= 2 { fold } else { none }
}
