// Why printing a row at a time gives the text that listing_format.stet describes, and what folding
// does to the rows under a frame or a gap.
part of listing

// The first `count` items start before the offset, and the rest don't.
spec fn splits_at<T: Exact>(items: [T], start_of: fn(T) -> Size, count: Int, offset: Int) -> Bool {
  0 <= count <= items.size and every at, item in items { (at < count) == (start_of(item) < offset) }
}

// A filter that keeps one run of items gives that slice.
proof fn filter_is_a_slice<T: Exact>(items: [T], keeps: fn(T) -> Bool, first: Int, end: Int) {
  require 0 <= first <= end <= items.size
  require every at, item in items { keeps(item) == (first <= at < end) }
  claim identical(items.filter(keeps), items[first..end])

  last = items.size - 1
  if last >= 0 {
    filter_is_a_slice(items[..last], keeps, min(first, last), min(end, last))
  }
}

// With this many of each printed, neither list has got ahead of the other.
spec fn are_in_step(inside: [FalseSync], listed: Int, found: [Finding], shown: Int) -> Bool {
  0 <= listed <= inside.size
    and 0 <= shown <= found.size
    and (if listed > 0 and shown < found.size { inside[listed - 1].start <= found[shown].start() })
    and if shown > 0 and listed < inside.size { found[shown - 1].start() < inside[listed].start }
}

// What's printed when a false sync's turn comes.
spec fn printed_for(
  rejected: FalseSync,
  members: [FalseSync],
  width: Int,
  capture: Capture,
  bus: Bus,
) -> [u8] {
  if not members.has(rejected) { return false_sync_line(rejected, width, capture, bus) }
  if rejected.start == members[0].start { folded_line(members, width) } else { [] }
}

proof fn a_false_sync_adds_its_row(
  inside: [FalseSync],
  next: Size,
  found: [Finding],
  members: [FalseSync],
) {
  require next < inside.size
  require found.is_empty() or found[found.size - 1].start() < inside[next].start
  claim with_fold(merged(inside[..next + 1], found), members)
    == with_fold(merged(inside[..next], found), members)
      + in_place_of(:false_sync(inside[next]), members)
}

proof fn a_finding_adds_its_row(
  inside: [FalseSync],
  found: [Finding],
  next: Size,
  members: [FalseSync],
) {
  require next < found.size
  require inside.is_empty() or inside[inside.size - 1].start <= found[next].start()
  claim with_fold(merged(inside, found[..next + 1]), members)
    == with_fold(merged(inside, found[..next]), members) + [Entry.finding(found[next])]
}

// The rows under a span, as `section` lists them.
spec fn rows_under(inside: [FalseSync], found: [Finding], is_folding: Bool) -> [Entry] {
  with_fold(merged(inside, found), folded_together(inside, is_folding))
}

// A repair, an ambiguous offset or a displaced frame.
spec fn must_be_shown(entry: Entry) -> Bool {
  entry is :finding(_) or entry is :false_sync(rejected) and rejected.reason is :overlaps(_, _)
}

spec fn stands_for(entry: Entry, rejected: FalseSync) -> Bool {
  match entry {
    :false_sync(own) => own == rejected
    :finding(_) => false
    :folded(members) => members.has(rejected)
  }
}

// What a reader would add to the total of false syncs for this row.
spec fn tally(entry: Entry) -> Int {
  match entry {
    :false_sync(_) => 1
    :finding(_) => 0
    :folded(members) => members.size
  }
}

// The harm: folding never changes, hides or reorders a row that has something to show.
pub proof fn folding_hides_nothing(inside: [FalseSync], found: [Finding]) {
  claim rows_under(inside, found, false) == merged(inside, found)
  claim rows_under(inside, found, true).filter(entry => must_be_shown(entry))
    == merged(inside, found).filter(entry => must_be_shown(entry))

  no_members_change_nothing(merged(inside, found))
  shown_rows_stay(merged(inside, found), folded_together(inside, true))
}

proof fn no_members_change_nothing(entries: [Entry]) {
  claim with_fold(entries, []) == entries

  if entries.size > 0 { no_members_change_nothing(entries[..entries.size - 1]) }
}

proof fn shown_rows_stay(entries: [Entry], members: [FalseSync]) {
  require every member in members { member.reason is :faulty(_) }
  claim with_fold(entries, members).filter(entry => must_be_shown(entry))
    == entries.filter(entry => must_be_shown(entry))

  if entries.size > 0 { shown_rows_stay(entries[..entries.size - 1], members) }
}

// The harm: no false sync is left out of its span's rows, and none is counted twice.
pub proof fn each_has_one_row(
  inside: [FalseSync],
  found: [Finding],
  is_folding: Bool,
  rejected: FalseSync,
) {
  require in_order(inside)
  claim rows_under(inside, found, is_folding).count(entry => stands_for(entry, rejected))
    == Int(inside.has(rejected))

  rows_for_one(inside, found, folded_together(inside, is_folding), rejected)
}

// The folded row is there once the first member has been listed.
spec fn has_first(inside: [FalseSync], members: [FalseSync]) -> Bool {
  members.size > 0
    and any rejected in inside { members.has(rejected) and rejected.start == members[0].start }
}

proof fn rows_for_one(
  inside: [FalseSync],
  found: [Finding],
  members: [FalseSync],
  rejected: FalseSync,
) {
  require in_order(inside)
  decreases inside.size + found.size

  claim with_fold(merged(inside, found), members).count(entry => stands_for(entry, rejected))
    == Int(if members.has(rejected) { has_first(inside, members) } else { inside.has(rejected) })

  if inside.size > 0 {
    rows_for_one(inside[..inside.size - 1], found, members, rejected)
  }

  if found.size > 0 {
    rows_for_one(inside, found[..found.size - 1], members, rejected)
  }
}

// The harm: the rows of the whole listing add up to the total in its last line.
pub proof fn rows_add_up(timeline: Timeline, findings: [Finding], is_folding: Bool) {
  require in_order(timeline.false_syncs)
  require every rejected in timeline.false_syncs {
    timeline.spans.count(span => span.covers(rejected.start)) == 1
  }

  claim tally_under(timeline.spans, timeline.false_syncs, findings, is_folding)
    == timeline.false_syncs.size

  sections_add_up(timeline.spans, timeline.false_syncs, findings, is_folding)
  spans_share_out(timeline.spans, timeline.false_syncs)
}

spec fn tally_under(
  spans: [Span],
  false_syncs: [FalseSync],
  findings: [Finding],
  is_folding: Bool,
) -> Int {
  spans.sum(span => {
    rows_under(starting_in(span, false_syncs), found_in(span, findings), is_folding)
      .sum(entry => tally(entry))
  })
}

proof fn sections_add_up(
  spans: [Span],
  false_syncs: [FalseSync],
  findings: [Finding],
  is_folding: Bool,
) {
  require in_order(false_syncs)
  claim tally_under(spans, false_syncs, findings, is_folding)
    == spans.sum(span => starting_in(span, false_syncs).size)

  if spans.last() is some(span) {
    inside = starting_in(span, false_syncs)
    section_adds_up(inside, found_in(span, findings), is_folding)
    sections_add_up(spans[..spans.size - 1], false_syncs, findings, is_folding)
  }
}

proof fn section_adds_up(inside: [FalseSync], found: [Finding], is_folding: Bool) {
  require in_order(inside)
  claim rows_under(inside, found, is_folding).sum(entry => tally(entry)) == inside.size

  tally_so_far(inside, found, folded_together(inside, is_folding))
}

proof fn tally_so_far(inside: [FalseSync], found: [Finding], members: [FalseSync]) {
  require in_order(inside)
  require members.is_empty()
    or every rejected in inside { members.has(rejected) == (rejected.reason is :faulty(_)) }
  decreases inside.size + found.size

  claim with_fold(merged(inside, found), members).sum(entry => tally(entry))
    == inside.size
      - (if members.is_empty() { 0 } else { foldable(inside).size })
      + if has_first(inside, members) { members.size } else { 0 }

  if inside.size > 0 { tally_so_far(inside[..inside.size - 1], found, members) }
  if found.size > 0 { tally_so_far(inside, found[..found.size - 1], members) }
}

proof fn spans_share_out(spans: [Span], false_syncs: [FalseSync]) {
  require every rejected in false_syncs { spans.count(span => span.covers(rejected.start)) == 1 }
  claim spans.sum(span => starting_in(span, false_syncs).size) == false_syncs.size

  if false_syncs.size > 0 {
    last_is_shared_out(spans, false_syncs)
    spans_share_out(spans, false_syncs[..false_syncs.size - 1])
  }
}

proof fn last_is_shared_out(spans: [Span], false_syncs: [FalseSync]) {
  require false_syncs.size > 0

  spec last = false_syncs.size - 1
  claim spans.sum(span => starting_in(span, false_syncs).size)
    == spans.sum(span => starting_in(span, false_syncs[..last]).size)
      + spans.count(span => span.covers(false_syncs[last].start))

  if spans.size > 0 { last_is_shared_out(spans[..spans.size - 1], false_syncs) }
}
