// What the listing should say, byte for byte. Only claims use this. Keep it apart from the code
// that writes the listing, so that a slip in one isn't made in the other.
part of listing

pub spec fn text_of(
  timeline: Timeline,
  repairs: [Finding]?,
  is_folding: Bool,
  capture: Capture,
  bus: Bus,
) -> [u8] {
  heading(capture)
    + sections(timeline.spans, timeline.false_syncs, repairs else [], is_folding, capture, bus)
    + totals_line(timeline, capture)
    + if repairs is some(findings) {
      repair_totals_line(timeline.spans, findings, capture)
    } else {
      ""
    }
}

spec fn heading(capture: Capture) -> [u8] { columns(width_for(capture), "offset", "bits", "what") }

spec fn sections(
  spans: [Span],
  false_syncs: [FalseSync],
  findings: [Finding],
  is_folding: Bool,
  capture: Capture,
  bus: Bus,
) -> [u8] {
  spans.flat_map(span => {
    inside = starting_in(span, false_syncs)
    members = folded_together(inside, is_folding)
    section(span, inside, found_in(span, findings), members, capture, bus)
  })
}

spec fn starting_in(span: Span, false_syncs: [FalseSync]) -> [FalseSync] {
  false_syncs.filter(rejected => span.covers(rejected.start))
}

spec fn found_in(span: Span, findings: [Finding]) -> [Finding] {
  findings.filter(finding => span.covers(finding.start()))
}

// Those of a span's false syncs that share a row.
spec fn folded_together(inside: [FalseSync], is_folding: Bool) -> [FalseSync] {
  if is_folding and foldable(inside).size >= 2 { foldable(inside) } else { [] }
}

spec fn section(
  span: Span,
  inside: [FalseSync],
  found: [Finding],
  members: [FalseSync],
  capture: Capture,
  bus: Bus,
) -> [u8] {
  span_line(span, width_for(capture), capture, bus)
    + with_fold(merged(inside, found), members)
      .flat_map(entry => entry_line(entry, width_for(capture), capture, bus))
}

// A row that's listed under a span.
spec type Entry = false_sync(FalseSync) | finding(Finding) | folded(members: [FalseSync])

// Puts two lists in one order of offset. At the same offset, the false sync comes first.
spec fn merged(false_syncs: [FalseSync], findings: [Finding]) -> [Entry] {
  decreases false_syncs.size + findings.size

  if false_syncs.last() is some(rejected)
      and (findings.is_empty() or rejected.start > findings[findings.size - 1].start()) {
    return merged(false_syncs[..false_syncs.size - 1], findings) + [Entry.false_sync(rejected)]
  }

  finding = findings.last() else return []
  merged(false_syncs, findings[..findings.size - 1]) + [Entry.finding(finding)]
}

// The harm: the findings neither hide nor move a false sync's row, and each has one row of its own.
pub proof fn findings_only_add_rows(false_syncs: [FalseSync], findings: [Finding]) {
  decreases false_syncs.size + findings.size

  spec entries = merged(false_syncs, findings)
  claim entries.filter(entry => entry is :false_sync(_))
    == false_syncs.map(rejected => Entry.false_sync(rejected))
  claim entries.filter(entry => entry is :finding(_))
    == findings.map(finding => Entry.finding(finding))

  if false_syncs.size > 0 {
    findings_only_add_rows(false_syncs[..false_syncs.size - 1], findings)
  }

  if findings.size > 0 {
    findings_only_add_rows(false_syncs, findings[..findings.size - 1])
  }
}

// The members' rows go, and the one that they share stands where the first of them was.
spec fn with_fold(entries: [Entry], members: [FalseSync]) -> [Entry] {
  entries.flat_map(entry => in_place_of(entry, members))
}

spec fn in_place_of(entry: Entry, members: [FalseSync]) -> [Entry] {
  if entry is :false_sync(rejected) and members.has(rejected) {
    if rejected.start == members[0].start { [Entry.folded(members)] } else { [] }
  } else {
    [entry]
  }
}

spec fn entry_line(entry: Entry, width: Int, capture: Capture, bus: Bus) -> [u8] {
  match entry {
    :false_sync(rejected) => false_sync_line(rejected, width, capture, bus)
    :finding(finding) => finding_line(finding, width, bus)
    :folded(members) => folded_line(members, width)
  }
}

spec fn width_for(capture: Capture) -> Int { max(signed_decimal(capture.size).size, 6) }

spec fn columns(width: Int, offset: [u8], bits: [u8], what: [u8]) -> [u8] {
  offset.pad_start(width, ' ') + "  " + bits.pad_start(width, ' ') + "  " + what + "\n"
}

spec fn span_line(span: Span, width: Int, capture: Capture, bus: Bus) -> [u8] {
  match span {
    :frame(found) => columns(
      width,
      signed_decimal(found.start),
      signed_decimal(found.end - found.start),
      "frame       " + frame_words(found, capture, bus),
    )
    :gap(start, end) => columns(width, signed_decimal(start), signed_decimal(end - start), "gap")
  }
}

spec fn false_sync_line(rejected: FalseSync, width: Int, capture: Capture, bus: Bus) -> [u8] {
  what = "false sync  sync errors "
    + signed_decimal(rejected.errors)
    + ", "
    + reason_words(rejected, capture, bus)
  columns(width, signed_decimal(rejected.start), "-", what)
}

spec fn folded_line(members: [FalseSync], width: Int) -> [u8] {
  first = members.first() else return []
  what = "folded      "
    + decimal_with_commas(members.size)
    + " false syncs, the last at bit "
    + signed_decimal(members[members.size - 1].start)
    + ", fewest sync errors "
    + signed_decimal(fewest_errors(members))
  columns(width, signed_decimal(first.start), "-", what)
}

spec fn fewest_errors(members: [FalseSync]) -> Int {
  claim every member in members { result <= member.errors }
  claim members.is_empty() or any member in members { result == member.errors }

  last = members.last() else return 32
  min(fewest_errors(members[..members.size - 1]), last.errors)
}

spec fn finding_line(finding: Finding, width: Int, bus: Bus) -> [u8] {
  match finding {
    :repaired(repair) => columns(
      width,
      signed_decimal(repair.start),
      signed_decimal(repair.end - repair.start),
      "repair      " + repair_words(repair, bus),
    )
    :ambiguous(start) =>
      columns(width, signed_decimal(start), "-", "ambiguous   more than one frame fits")
  }
}

spec fn repair_words(repair: Repair, bus: Bus) -> [u8] {
  "sync errors "
    + signed_decimal(repair.sync_errors)
    + ", "
    + damage_words(repair.damage)
    + ": address "
    + hex_field(repair.address, bus.address_bits)
    + ", length "
    + signed_decimal(repair.payload.size)
    + if repair.payload.size == 0 { "" } else { ", payload " + codec.hex_of(repair.payload) }
}

spec fn damage_words(damage: Damage) -> [u8] {
  match damage.kind {
    :flipped => "bit " + signed_decimal(damage.at) + " flipped"
    :dropped(bit) => "a " + signed_decimal(bit) + " dropped before bit " + signed_decimal(damage.at)
  }
}

spec fn frame_words(found: Frame, capture: Capture, bus: Bus) -> [u8] {
  "sync errors "
    + signed_decimal(found.sync_errors)
    + ", address "
    + hex_field(found.address, bus.address_bits)
    + ", length "
    + signed_decimal(found.length)
    + if found.length == 0 {
      ""
    } else {
      ", payload " + payload_digits(found.start, found.length, capture, bus)
    }
}

// The first `count` bytes of the payload of a frame at `start`, in hex.
spec fn payload_digits(start: Size, count: u32, capture: Capture, bus: Bus) -> [u8] {
  payload = range_list(0, count)
    .map(index => u8(capture.field(payload_start_at(bus, start) + 8 * index, 8)))
  codec.hex_of(payload)
}

spec fn reason_words(rejected: FalseSync, capture: Capture, bus: Bus) -> [u8] {
  match rejected.reason {
    :faulty(:header_cut_short) => "header runs past the end of the capture"
    :faulty(:too_long(length)) => "length "
      + signed_decimal(length)
      + " is over the bus's limit of "
      + signed_decimal(bus.max_length)
    :faulty(:body_cut_short(length)) =>
      "length " + signed_decimal(length) + " runs past the end of the capture"
    :faulty(:bad_check(recorded, computed)) => "check field is "
      + hex_field(recorded, bus.checker.crc.width)
      + " but should be "
      + hex_field(computed, bus.checker.crc.width)
    :overlaps(address, length) => "verifies but overlaps the frame above: address "
      + hex_field(address, bus.address_bits)
      + ", length "
      + signed_decimal(length)
      + if length == 0 {
        ""
      } else if length <= 256 {
        ", payload " + payload_digits(rejected.start, length, capture, bus)
      } else {
        ", payload " + payload_digits(rejected.start, 256, capture, bus) + "..."
      }
  }
}

// A field has a digit for every four bits of its width, or as many as its value needs.
spec fn hex_field(value: u32, width: Width) -> [u8] { "0x" + u64(value).hex((width + 3) / 4) }

spec fn counted(count: Int, noun: [u8]) -> [u8] {
  decimal_with_commas(count) + " " + noun + if count == 1 { "" } else { "s" }
}

spec fn bits_in_frames(spans: [Span]) -> Int {
  spans.sum(span => if span is :frame(found) { found.end - found.start } else { 0 })
}

// The code adds up the gaps, so this counts the unexplained bits the other way.
spec fn totals_line(timeline: Timeline, capture: Capture) -> [u8] {
  counted(timeline.spans.count(span => span is :frame(_)), "frame")
    + ", "
    + counted(timeline.spans.count(span => span is :gap(_, _)), "gap")
    + ", "
    + counted(timeline.false_syncs.size, "false sync")
    + "; unexplained bits: "
    + decimal_with_commas(capture.size - bits_in_frames(timeline.spans))
    + " of "
    + decimal_with_commas(capture.size)
    + "\n"
}

spec fn bits_in_repairs(findings: [Finding]) -> Int {
  findings.sum(finding => if finding is :repaired(repair) { repair.end - repair.start } else { 0 })
}

spec fn count_flipped(findings: [Finding]) -> Int {
  findings.count(each => each is :repaired(repair) and repair.damage.kind is :flipped)
}

spec fn count_dropped(findings: [Finding]) -> Int {
  findings.count(each => each is :repaired(repair) and repair.damage.kind is :dropped(_))
}

spec fn repair_totals_line(spans: [Span], findings: [Finding], capture: Capture) -> [u8] {
  "repairs: "
    + decimal_with_commas(count_flipped(findings))
    + " flipped, "
    + decimal_with_commas(count_dropped(findings))
    + " dropped, "
    + decimal_with_commas(findings.count(each => each is :ambiguous(_)))
    + " ambiguous; bits still unexplained: "
    + decimal_with_commas(capture.size - bits_in_frames(spans) - bits_in_repairs(findings))
    + "\n"
}
