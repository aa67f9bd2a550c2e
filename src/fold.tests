fn faulty(start: Size, errors: Errors) -> FalseSync {
  FalseSync { start, errors, reason: :faulty(:header_cut_short) }
}

fn displaced(start: Size, errors: Errors) -> FalseSync {
  FalseSync { start, errors, reason: :overlaps(0x12, 0) }
}

test "it takes two false syncs to make a fold" {
  expect of([]) is none
  expect of([faulty(0, 0)]) is none
  expect of([faulty(0, 32), faulty(1, 32)])
    == Fold { count: 2, first: 0, last: 1, fewest_errors: 32 }
}

test "the fewest errors may be those of the first, the last or another" {
  (a, b, c) = each((1, 2, 3), (3, 1, 2), (2, 3, 1), (1, 1, 1))
  expect of([faulty(5, a), faulty(40, b), faulty(900, c)])
    == Fold { count: 3, first: 5, last: 900, fewest_errors: 1 }
}

test "a displaced frame counts for none of a fold's numbers" {
  expect of([displaced(1, 0), displaced(2, 0)]) is none
  expect of([displaced(1, 0), faulty(2, 0)]) is none
  expect of([displaced(1, 0), faulty(2, 3), displaced(3, 0), faulty(4, 2), displaced(5, 0)])
    == Fold { count: 2, first: 2, last: 4, fewest_errors: 2 }
}
