// Writes a timeline for a person to read: a line for each frame, gap and false sync, and totals.
// With --repair, there's also a line for each finding, and one more of totals. With --fold, the
// false syncs under a frame or a gap can share a line.
part listing_format, proofs/listing

import codec
import io
import system { Stdout }
import ./bus { Bus }
import ./capture { Capture, Width }
import ./damage { Damage }
import ./finding { Finding, are_apart }
import ./fit { Repair }
import ./fold { Fold, foldable }
import ./frame { Frame, payload_at, payload_start_at }
import ./timeline { FalseSync, Span, Timeline, in_order, tile }

// Displaced frames can be many and can share bits, so whole payloads could dwarf the capture.
const max_displaced_bytes = 256

// Each false sync and each finding comes after the frame or the gap that it starts in. `repairs` is
// none unless they were asked for. The caller has to flush the output, to learn whether any was
// lost.
pub fn print(
  timeline: Timeline,
  repairs: [Finding]?,
  is_folding: Bool,
  capture: Capture,
  bus: Bus,
) {
  proved require tile(timeline.spans, capture.size) and in_order(timeline.false_syncs)
  proved require every rejected in timeline.false_syncs { rejected.has_room_in(capture) }
  proved require if repairs is some(findings) { are_apart(findings) }
  claim io.printed() == text_of(timeline, repairs, is_folding, capture, bus)

  width = max("{capture.size}".size, "offset".size)
  Stdout.write(row(width, "offset", "bits", "what"))

  findings = repairs else []
  var listed: Size = 0, shown: Size = 0
  for index, span in timeline.spans {
    // What has been printed of each list is just what starts in the spans before this one.
    spec covered = if index == 0 { 0 } else { timeline.spans[index - 1].end() }

    invariant splits_at(timeline.false_syncs, rejected => rejected.start, listed, covered)
    invariant splits_at(findings, finding => finding.start(), shown, covered)
    invariant io.printed()
      == heading(capture) + sections(
        timeline.spans[..index],
        timeline.false_syncs,
        findings,
        is_folding,
        capture,
        bus,
      )

    inside = run_in(span, timeline.false_syncs, listed, rejected => rejected.start)
    found = run_in(span, findings, shown, finding => finding.start())
    print_section(span, inside, found, is_folding, width, capture, bus)
    listed += inside.size
    shown += found.size
  }

  counts = count_spans(timeline.spans, capture)
  Stdout.write(totals(counts, timeline, capture))
  if repairs is not none {
    Stdout.write(repair_totals(counts.gap_bits, timeline, findings, capture))
  }
}

// Returns the items that start in the span. The list is in order of offset, so they're one run of
// it, which begins at the index `first`.
inline fn run_in<T>(span: Span, items: [T], first: Size, start_of: fn(T) -> Size) -> [T] {
  require first <= items.size
  proved require span.start() < span.end() and splits_at(items, start_of, first, span.start())
  proved require every j in 0..items.size {
    every i in 0..j { start_of(items[i]) < start_of(items[j]) }
  }

  claim result == items.filter(item => span.covers(start_of(item)))
  claim splits_at(items, start_of, first + result.size, span.end())
  claim result == items[first..first + result.size]

  rest = items[first..]
  count = rest.find_where(item => start_of(item) >= span.end()) else rest.size
  proof filter_is_a_slice(items, item => span.covers(start_of(item)), first, first + count)
  rest[..count]
}

// Prints the span's own row, and then its false syncs and its findings in one order of offset.
inline fn print_section(
  span: Span,
  inside: [FalseSync],
  found: [Finding],
  is_folding: Bool,
  width: Size,
  capture: Capture,
  bus: Bus,
) {
  proved require span.end() <= capture.size and width == width_for(capture)
  proved require in_order(inside) and are_apart(found)
  proved require every rejected in inside { rejected.has_room_in(capture) }

  spec members = folded_together(inside, is_folding)
  claim io.printed() == section(span, inside, found, members, capture, bus)

  Stdout.write(span_row(span, width, capture, bus))
  folded = if is_folding { fold.of(inside) } else { none }
  var listed: Size = 0, shown: Size = 0
  while listed < inside.size or shown < found.size {
    invariant are_in_step(inside, listed, found, shown)
    invariant io.printed() == section(span, inside[..listed], found[..shown], members, capture, bus)

    if is_false_sync_next(inside[listed..], found[shown..]) {
      proof a_false_sync_adds_its_row(inside, listed, found[..shown], members)
      print_false_sync(inside[listed], folded, proof_only(members), width, capture, bus)
      listed += 1
    } else {
      proof a_finding_adds_its_row(inside[..listed], found, shown, members)
      Stdout.write(finding_row(found[shown], width, bus))
      shown += 1
    }
  }
}

// At the same offset, a false sync comes before a finding.
inline fn is_false_sync_next(false_syncs: [FalseSync], findings: [Finding]) -> Bool {
  rejected = false_syncs.first() else return false
  findings.is_empty() or rejected.start <= findings[0].start()
}

// A false sync that's folded has no row, unless it's the first, which has the one that they share.
fn print_false_sync(
  rejected: FalseSync,
  folded: Fold?,
  members: ProofOnly<[FalseSync]>,
  width: Size,
  capture: Capture,
  bus: Bus,
) {
  proved require rejected.has_room_in(capture)
  proved require if folded is some(shared) { shared.sums_up(members) }
  proved require members.has(rejected) == (folded is not none and fold.takes(rejected))
  claim io.printed() == printed_for(rejected, members, width, capture, bus)

  if folded is some(shared) and fold.takes(rejected) {
    if rejected.start == shared.first { Stdout.write(folded_row(shared, width)) }
  } else {
    Stdout.write(false_sync_row(rejected, width, capture, bus))
  }
}

fn row(width: Size, offset: Str, bits: Str, what: Str) -> Text {
  claim result == columns(width, offset, bits, what)

  "{offset.pad_start(width)}  {bits.pad_start(width)}  {what}\n"
}

fn span_row(span: Span, width: Size, capture: Capture, bus: Bus) -> Text {
  require span.end() <= capture.size
  claim result == span_line(span, width, capture, bus)

  what = match span {
    :frame(found) => "frame       {describe_frame(found, capture, bus)}"
    :gap(_, _) => "gap"
  }

  row(width, "{span.start()}", "{span.end() - span.start()}", what)
}

fn false_sync_row(rejected: FalseSync, width: Size, capture: Capture, bus: Bus) -> Text {
  proved require rejected.has_room_in(capture)
  claim result == false_sync_line(rejected, width, capture, bus)

  why = describe_reason(rejected, capture, bus)
  row(width, "{rejected.start}", "-", "false sync  sync errors {rejected.errors}, {why}")
}

fn folded_row(folded: Fold, width: Size) -> Text {
  claim every members: [FalseSync] {
    if folded.sums_up(members) { result == folded_line(members, width) }
  }

  count = "{folded.count.with_commas()} false syncs"
  rest = "the last at bit {folded.last}, fewest sync errors {folded.fewest_errors}"
  row(width, "{folded.first}", "-", "folded      {count}, {rest}")
}

fn finding_row(finding: Finding, width: Size, bus: Bus) -> Text {
  claim result == finding_line(finding, width, bus)

  match finding {
    :repaired(repair) => {
      what = "repair      {describe_repair(repair, bus)}"
      row(width, "{repair.start}", "{repair.end - repair.start}", what)
    }
    :ambiguous(start) => row(width, "{start}", "-", "ambiguous   more than one frame fits")
  }
}

fn describe_repair(repair: Repair, bus: Bus) -> Text {
  claim result == repair_words(repair, bus)

  damage = match repair.damage.kind {
    :flipped => "bit {repair.damage.at} flipped"
    :dropped(bit) => "a {bit} dropped before bit {repair.damage.at}"
  }

  header = describe_header(repair.address, u32(repair.payload.size), bus)
  with_payload("sync errors {repair.sync_errors}, {damage}: {header}", repair.payload)
}

fn describe_frame(found: Frame, capture: Capture, bus: Bus) -> Text {
  require found.end <= capture.size
  claim result == frame_words(found, capture, bus)

  header = "sync errors {found.sync_errors}, {describe_header(found.address, found.length, bus)}"
  with_payload(header, payload_at(capture, bus, found.start, found.length))
}

fn describe_header(address: u32, length: u32, bus: Bus) -> Text {
  "address {hex(address, bus.address_bits)}, length {length}"
}

fn with_payload(take words: Text, payload: [u8]) -> Text {
  if not payload.is_empty() { words.add(", payload {codec.hex(payload)}") }
  words
}

fn describe_reason(rejected: FalseSync, capture: Capture, bus: Bus) -> Text {
  proved require rejected.has_room_in(capture)
  claim result == reason_words(rejected, capture, bus)

  check_bits = bus.checker.crc.width
  match rejected.reason {
    :faulty(:header_cut_short) => "header runs past the end of the capture"
    :faulty(:too_long(length)) => "length {length} is over the bus's limit of {bus.max_length}"
    :faulty(:body_cut_short(length)) => "length {length} runs past the end of the capture"
    :faulty(:bad_check(recorded, computed)) =>
      "check field is {hex(recorded, check_bits)} but should be {hex(computed, check_bits)}"
    :overlaps(address, length) => {
      header = "verifies but overlaps the frame above: {describe_header(address, length, bus)}"
      shown = payload_at(capture, bus, rejected.start, min(length, max_displaced_bytes))
      words = with_payload(header, shown)
      if length > max_displaced_bytes { words + "..." } else { words }
    }
  }
}

fn hex(value: u32, width: Width) -> Text {
  claim result == hex_field(value, width)

  // The harm: no digit of a value is cut off.
  claim result.size > 2 and value_of_digits(result[2..], 16) == value

  "0x{u64(value).hex(width.ceil_div(4))}"
}

data SpanCounts { frames: Size, gaps: Size, gap_bits: Size }

spec fn SpanCounts.are_of(self, spans: [Span], size: Int) -> Bool {
  @frames == spans.count(span => span is :frame(_))
    and @gaps == spans.count(span => span is :gap(_, _))
    and @gap_bits + bits_in_frames(spans) == size
}

fn count_spans(spans: [Span], capture: Capture) -> SpanCounts {
  proved require tile(spans, capture.size)
  claim result.are_of(spans, capture.size)

  var counts = SpanCounts { frames: 0, gaps: 0, gap_bits: 0 }
  for index, span in spans {
    spec covered = if index == 0 { 0 } else { spans[index - 1].end() }

    invariant counts.gap_bits <= covered and counts.are_of(spans[..index], covered)

    match span {
      :frame(_) => counts.frames += 1
      :gap(start, end) => {
        counts.gaps += 1
        counts.gap_bits += end - start
      }
    }
  }

  counts
}

fn totals(counts: SpanCounts, timeline: Timeline, capture: Capture) -> Text {
  proved require counts.are_of(timeline.spans, capture.size)
  claim result == totals_line(timeline, capture)

  frames = counts.frames.with_noun("frame", "frames")
  gaps = counts.gaps.with_noun("gap", "gaps")
  false_syncs = timeline.false_syncs.size.with_noun("false sync", "false syncs")
  unexplained = "{counts.gap_bits.with_commas()} of {capture.size.with_commas()}"
  "{frames}, {gaps}, {false_syncs}; unexplained bits: {unexplained}\n"
}

fn repair_totals(
  gap_bits: Size,
  timeline: Timeline,
  findings: [Finding],
  capture: Capture,
) -> Text {
  proved require gap_bits + bits_in_frames(timeline.spans) == capture.size and are_apart(findings)
  claim result == repair_totals_line(timeline.spans, findings, capture)

  var flipped = 0, dropped = 0, ambiguous = 0, bits_left = Int(gap_bits)
  for index, finding in findings {
    spec taken = if index == 0 { 0 } else { findings[index - 1].end() }

    invariant gap_bits - taken <= bits_left <= gap_bits

    // The totals so far are those of the findings so far.
    invariant bits_left == gap_bits - bits_in_repairs(findings[..index])
    invariant flipped == count_flipped(findings[..index])
    invariant dropped == count_dropped(findings[..index])
    invariant ambiguous == findings[..index].count(each => each is :ambiguous(_))

    match finding {
      :repaired(repair) => {
        if repair.damage.kind is :flipped { flipped += 1 } else { dropped += 1 }
        bits_left -= repair.end - repair.start
      }
      :ambiguous(_) => ambiguous += 1
    }
  }

  counts = "{flipped.with_commas()} flipped, {dropped.with_commas()} dropped"
  rest = "{ambiguous.with_commas()} ambiguous; bits still unexplained: {bits_left.with_commas()}"
  "repairs: {counts}, {rest}\n"
}
