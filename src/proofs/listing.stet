// What folding does to the rows under a frame or a gap, as listing_format.stet describes them.
part of listing

// The rows under a span, as `section` lists them.
spec fn rows_under(inside: [FalseSync], found: [Finding], is_folding: Bool) -> [Entry] {
  with_fold(merged(inside, found), folded_together(inside, is_folding))
}

// A repair, an ambiguous offset or a displaced frame.
spec fn must_be_shown(entry: Entry) -> Bool {
  entry is :finding(_) or entry is :false_sync(rejected) and rejected.reason is :overlaps(_, _)
}

spec fn stands_for(entry: Entry, rejected: FalseSync) -> Bool {
  match entry {
    :false_sync(own) => own == rejected
    :finding(_) => false
    :folded(members) => members.has(rejected)
  }
}

// What a reader would add to the total of false syncs for this row.
spec fn tally(entry: Entry) -> Int {
  match entry {
    :false_sync(_) => 1
    :finding(_) => 0
    :folded(members) => members.size
  }
}

// The harm: folding never changes, hides or reorders a row that has something to show.
pub proof fn folding_hides_nothing(inside: [FalseSync], found: [Finding]) {
  claim rows_under(inside, found, false) == merged(inside, found)
  claim rows_under(inside, found, true).filter(entry => must_be_shown(entry))
    == merged(inside, found).filter(entry => must_be_shown(entry))

  no_members_change_nothing(merged(inside, found))
  shown_rows_stay(merged(inside, found), folded_together(inside, true))
}

proof fn no_members_change_nothing(entries: [Entry]) {
  claim with_fold(entries, []) == entries

  if entries.size > 0 { no_members_change_nothing(entries[..entries.size - 1]) }
}

proof fn shown_rows_stay(entries: [Entry], members: [FalseSync]) {
  require every member in members { member.reason is :faulty(_) }
  claim with_fold(entries, members).filter(entry => must_be_shown(entry))
    == entries.filter(entry => must_be_shown(entry))

  if entries.size > 0 { shown_rows_stay(entries[..entries.size - 1], members) }
}

// The harm: no false sync is left out of its span's rows, and none is counted twice.
pub proof fn each_has_one_row(
  inside: [FalseSync],
  found: [Finding],
  is_folding: Bool,
  rejected: FalseSync,
) {
  require in_order(inside)
  claim rows_under(inside, found, is_folding).count(entry => stands_for(entry, rejected))
    == Int(inside.has(rejected))

  rows_for_one(inside, found, folded_together(inside, is_folding), rejected)
}

// The folded row is there once the first member has been listed.
spec fn has_first(inside: [FalseSync], members: [FalseSync]) -> Bool {
  members.size > 0
    and any rejected in inside { members.has(rejected) and rejected.start == members[0].start }
}

proof fn rows_for_one(
  inside: [FalseSync],
  found: [Finding],
  members: [FalseSync],
  rejected: FalseSync,
) {
  require in_order(inside)
  decreases inside.size + found.size

  claim with_fold(merged(inside, found), members).count(entry => stands_for(entry, rejected))
    == Int(if members.has(rejected) { has_first(inside, members) } else { inside.has(rejected) })

  if inside.size > 0 {
    rows_for_one(inside[..inside.size - 1], found, members, rejected)
  }

  if found.size > 0 {
    rows_for_one(inside, found[..found.size - 1], members, rejected)
  }
}

// The harm: the rows of the whole listing add up to the total in its last line.
pub proof fn rows_add_up(timeline: Timeline, findings: [Finding], is_folding: Bool) {
  require in_order(timeline.false_syncs)
  require every rejected in timeline.false_syncs {
    timeline.spans.count(span => span.covers(rejected.start)) == 1
  }

  claim tally_under(timeline.spans, timeline.false_syncs, findings, is_folding)
    == timeline.false_syncs.size

  sections_add_up(timeline.spans, timeline.false_syncs, findings, is_folding)
  spans_share_out(timeline.spans, timeline.false_syncs)
}

spec fn tally_under(
  spans: [Span],
  false_syncs: [FalseSync],
  findings: [Finding],
  is_folding: Bool,
) -> Int {
  spans.sum(span => {
    rows_under(starting_in(span, false_syncs), found_in(span, findings), is_folding)
      .sum(entry => tally(entry))
  })
}

proof fn sections_add_up(
  spans: [Span],
  false_syncs: [FalseSync],
  findings: [Finding],
  is_folding: Bool,
) {
  require in_order(false_syncs)
  claim tally_under(spans, false_syncs, findings, is_folding)
    == spans.sum(span => starting_in(span, false_syncs).size)

  if spans.last() is some(span) {
    inside = starting_in(span, false_syncs)
    section_adds_up(inside, found_in(span, findings), is_folding)
    sections_add_up(spans[..spans.size - 1], false_syncs, findings, is_folding)
  }
}

proof fn section_adds_up(inside: [FalseSync], found: [Finding], is_folding: Bool) {
  require in_order(inside)
  claim rows_under(inside, found, is_folding).sum(entry => tally(entry)) == inside.size

  tally_so_far(inside, found, folded_together(inside, is_folding))
}

proof fn tally_so_far(inside: [FalseSync], found: [Finding], members: [FalseSync]) {
  require in_order(inside)
  require members.is_empty()
    or every rejected in inside { members.has(rejected) == (rejected.reason is :faulty(_)) }
  decreases inside.size + found.size

  claim with_fold(merged(inside, found), members).sum(entry => tally(entry))
    == inside.size
      - (if members.is_empty() { 0 } else { foldable(inside).size })
      + if has_first(inside, members) { members.size } else { 0 }

  if inside.size > 0 { tally_so_far(inside[..inside.size - 1], found, members) }
  if found.size > 0 { tally_so_far(inside, found[..found.size - 1], members) }
}

proof fn spans_share_out(spans: [Span], false_syncs: [FalseSync]) {
  require every rejected in false_syncs { spans.count(span => span.covers(rejected.start)) == 1 }
  claim spans.sum(span => starting_in(span, false_syncs).size) == false_syncs.size

  if false_syncs.size > 0 {
    last_is_shared_out(spans, false_syncs)
    spans_share_out(spans, false_syncs[..false_syncs.size - 1])
  }
}

proof fn last_is_shared_out(spans: [Span], false_syncs: [FalseSync]) {
  require false_syncs.size > 0

  spec last = false_syncs.size - 1
  claim spans.sum(span => starting_in(span, false_syncs).size)
    == spans.sum(span => starting_in(span, false_syncs[..last]).size)
      + spans.count(span => span.covers(false_syncs[last].start))

  if spans.size > 0 { last_is_shared_out(spans[..spans.size - 1], false_syncs) }
}
