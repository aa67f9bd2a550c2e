// Writes a timeline for a person to read: a line for each frame, gap and false sync, and totals.
// With --repair, there's also a line for each finding, and one more of totals. With --fold, the
// false syncs under a frame or a gap can share a line.
part listing_format, proofs/listing

import codec
import io
import system { Stdout }
import ./bus { Bus }
import ./capture { Capture, Width }
import ./damage { Damage }
import ./fit { Repair }
import ./fold { Fold, foldable }
import ./frame { Frame, payload_at, payload_start_at }
import ./repair { Finding, are_apart }
import ./timeline { FalseSync, Span, Timeline, in_order, tile }

// Displaced frames can be many and can share bits, so whole payloads could dwarf the capture.
const max_displaced_bytes = 256

// Each false sync and each finding comes after the frame or the gap that it starts in. `repairs` is
// none unless they were asked for. The caller has to flush the output, to learn whether any was
// lost.
pub fn print(
  timeline: Timeline,
  repairs: [Finding]?,
  is_folding: Bool,
  capture: Capture,
  bus: Bus,
) {
  proved require tile(timeline.spans, capture.size) and in_order(timeline.false_syncs)
  proved require every rejected in timeline.false_syncs { rejected.has_room_in(capture) }
  proved require if repairs is some(findings) { are_apart(findings) }
  claim io.printed() == text_of(timeline, repairs, is_folding, capture, bus)

  width = max("{capture.size}".size, "offset".size)
  Stdout.write(row(width, "offset", "bits", "what"))

  findings = repairs else []
  var listed: Size = 0, shown: Size = 0
  for index, span in timeline.spans {
    // The false syncs that have been listed are just those in the spans before this one.
    invariant listed <= timeline.false_syncs.size
    invariant every at, rejected in timeline.false_syncs {
      (at < listed) == (index > 0 and rejected.start < timeline.spans[index - 1].end())
    }

    // So are the findings.
    invariant shown <= findings.size
    invariant every at, finding in findings {
      (at < shown) == (index > 0 and finding.start() < timeline.spans[index - 1].end())
    }

    invariant io.printed()
      == heading(capture) + sections(
        timeline.spans[..index],
        timeline.false_syncs,
        findings,
        is_folding,
        capture,
        bus,
      )

    Stdout.write(span_row(span, width, capture, bus))
    folded = if is_folding { fold_under(span, timeline.false_syncs, listed) } else { none }
    spec members = folded_together(starting_in(span, timeline.false_syncs), is_folding)
    prove if folded is some(shared) { shared.sums_up(members) } else { members.is_empty() }
    spec first = listed
    spec first_shown = shown

    // So far, the section is just the span's own row.
    prove section(
      span,
      timeline.false_syncs[first..listed],
      findings[first_shown..shown],
      members,
      capture,
      bus,
    ) == span_line(span, width, capture, bus)

    loop {
      invariant first <= listed <= timeline.false_syncs.size
      invariant every at in first..listed { span.covers(timeline.false_syncs[at].start) }
      invariant first_shown <= shown <= findings.size
      invariant every at in first_shown..shown { span.covers(findings[at].start()) }

      // Neither list has got ahead of the other.
      invariant if first < listed and shown < findings.size {
        timeline.false_syncs[listed - 1].start <= findings[shown].start()
      }

      invariant if first_shown < shown and listed < timeline.false_syncs.size {
        findings[shown - 1].start() < timeline.false_syncs[listed].start
      }

      invariant io.printed()
        == heading(capture)
          + sections(
            timeline.spans[..index],
            timeline.false_syncs,
            findings,
            is_folding,
            capture,
            bus,
          )
          + section(
            span,
            timeline.false_syncs[first..listed],
            findings[first_shown..shown],
            members,
            capture,
            bus,
          )

      spec inside = timeline.false_syncs[first..listed]
      spec found = findings[first_shown..shown]
      next_finding = findings.get(shown)?.start() else capture.size
      if timeline.false_syncs.get(listed) is some(rejected)
          and rejected.start < span.end()
          and rejected.start <= next_finding {
        prove starting_in(span, timeline.false_syncs).has(rejected)
        prove members.has(rejected) == (folded is not none and fold.takes(rejected))

        // The span's rows grow by just what's printed here.
        prove timeline.false_syncs[first..listed + 1] == inside + [rejected]
        prove with_fold(merged(inside + [rejected], found), members)
          == with_fold(merged(inside, found), members) + in_place_of(:false_sync(rejected), members)
        print_false_sync(rejected, folded, proof_only(members), width, capture, bus)
        listed += 1
      } else if next_finding < span.end() {
        // The same goes for a finding.
        prove findings[first_shown..shown + 1] == found + [findings[shown]]
        prove with_fold(merged(inside, found + [findings[shown]]), members)
          == with_fold(merged(inside, found), members) + [Entry.finding(findings[shown])]
        Stdout.write(finding_row(findings[shown], width, bus))
        shown += 1
      } else {
        break
      }
    }

    proof filter_is_a_slice(timeline.false_syncs, span, first, listed)
    proof findings_are_a_slice(findings, span, first_shown, shown)
  }

  counts = count_spans(timeline.spans, capture)
  Stdout.write(totals(counts, timeline, capture))
  if repairs is not none {
    Stdout.write(repair_totals(counts.gap_bits, timeline, findings, capture))
  }
}

// The span's false syncs begin at the index `first`.
fn fold_under(span: Span, false_syncs: [FalseSync], first: Size) -> Fold? {
  require first <= false_syncs.size
  proved require in_order(false_syncs)
  proved require every at, rejected in false_syncs {
    (at < first) == (rejected.start < span.start())
  }

  spec members = foldable(starting_in(span, false_syncs))
  claim (result is not none) == (members.size >= 2)
  claim if result is some(folded) { folded.sums_up(members) }

  rest = false_syncs[first..]
  count = rest.find_where(rejected => rejected.start >= span.end()) else rest.size
  proof filter_is_a_slice(false_syncs, span, first, first + count)
  fold.of(rest[..count])
}

// A false sync that's folded has no row, unless it's the first, which has the one that they share.
fn print_false_sync(
  rejected: FalseSync,
  folded: Fold?,
  members: ProofOnly<[FalseSync]>,
  width: Size,
  capture: Capture,
  bus: Bus,
) {
  proved require rejected.has_room_in(capture)
  proved require if folded is some(shared) { shared.sums_up(members) }
  proved require members.has(rejected) == (folded is not none and fold.takes(rejected))
  claim io.printed() == printed_for(rejected, members, width, capture, bus)

  if folded is some(shared) and fold.takes(rejected) {
    if rejected.start == shared.first { Stdout.write(folded_row(shared, width)) }
  } else {
    Stdout.write(false_sync_row(rejected, width, capture, bus))
  }
}

// What's printed when a false sync's turn comes.
spec fn printed_for(
  rejected: FalseSync,
  members: [FalseSync],
  width: Int,
  capture: Capture,
  bus: Bus,
) -> [u8] {
  if not members.has(rejected) { return false_sync_line(rejected, width, capture, bus) }
  if rejected.start == members[0].start { folded_line(members, width) } else { [] }
}

// The run of false syncs that the loop takes for a span is all of those that start in it.
proof fn filter_is_a_slice(false_syncs: [FalseSync], span: Span, first: Int, end: Int) {
  require 0 <= first <= end <= false_syncs.size
  require every at, rejected in false_syncs { span.covers(rejected.start) == (first <= at < end) }
  claim starting_in(span, false_syncs) == false_syncs[first..end]

  last = false_syncs.size - 1
  if last >= 0 {
    filter_is_a_slice(false_syncs[..last], span, min(first, last), min(end, last))
  }
}

// The same goes for its findings.
proof fn findings_are_a_slice(findings: [Finding], span: Span, first: Int, end: Int) {
  require 0 <= first <= end <= findings.size
  require every at, finding in findings { span.covers(finding.start()) == (first <= at < end) }
  claim found_in(span, findings) == findings[first..end]

  last = findings.size - 1
  if last >= 0 {
    findings_are_a_slice(findings[..last], span, min(first, last), min(end, last))
  }
}

fn row(width: Size, offset: Str, bits: Str, what: Str) -> Text {
  claim result == columns(width, offset, bits, what)

  "{offset.pad_start(width)}  {bits.pad_start(width)}  {what}\n"
}

fn span_row(span: Span, width: Size, capture: Capture, bus: Bus) -> Text {
  require span.end() <= capture.size
  claim result == span_line(span, width, capture, bus)

  what = match span {
    :frame(found) => "frame       {describe_frame(found, capture, bus)}"
    :gap(_, _) => "gap"
  }

  row(width, "{span.start()}", "{span.end() - span.start()}", what)
}

fn false_sync_row(rejected: FalseSync, width: Size, capture: Capture, bus: Bus) -> Text {
  proved require rejected.has_room_in(capture)
  claim result == false_sync_line(rejected, width, capture, bus)

  why = describe_reason(rejected, capture, bus)
  row(width, "{rejected.start}", "-", "false sync  sync errors {rejected.errors}, {why}")
}

fn folded_row(folded: Fold, width: Size) -> Text {
  claim every members: [FalseSync] {
    if folded.sums_up(members) { result == folded_line(members, width) }
  }

  count = "{folded.count.with_commas()} false syncs"
  rest = "the last at bit {folded.last}, fewest sync errors {folded.fewest_errors}"
  row(width, "{folded.first}", "-", "folded      {count}, {rest}")
}

fn finding_row(finding: Finding, width: Size, bus: Bus) -> Text {
  claim result == finding_line(finding, width, bus)

  match finding {
    :repaired(repair) => {
      what = "repair      {describe_repair(repair, bus)}"
      row(width, "{repair.start}", "{repair.end - repair.start}", what)
    }
    :ambiguous(start) => row(width, "{start}", "-", "ambiguous   more than one frame fits")
  }
}

fn describe_repair(repair: Repair, bus: Bus) -> Text {
  claim result == repair_words(repair, bus)

  damage = match repair.damage.kind {
    :flipped => "bit {repair.damage.at} flipped"
    :dropped(bit) => "a {bit} dropped before bit {repair.damage.at}"
  }

  header = describe_header(repair.address, u32(repair.payload.size), bus)
  with_payload("sync errors {repair.sync_errors}, {damage}: {header}", repair.payload)
}

fn describe_frame(found: Frame, capture: Capture, bus: Bus) -> Text {
  require found.end <= capture.size
  claim result == frame_words(found, capture, bus)

  header = "sync errors {found.sync_errors}, {describe_header(found.address, found.length, bus)}"
  with_payload(header, payload_at(capture, bus, found.start, found.length))
}

fn describe_header(address: u32, length: u32, bus: Bus) -> Text {
  "address {hex(address, bus.address_bits)}, length {length}"
}

fn with_payload(take words: Text, payload: [u8]) -> Text {
  if not payload.is_empty() { words.add(", payload {codec.hex(payload)}") }
  words
}

fn describe_reason(rejected: FalseSync, capture: Capture, bus: Bus) -> Text {
  proved require rejected.has_room_in(capture)
  claim result == reason_words(rejected, capture, bus)

  check_bits = bus.checker.crc.width
  match rejected.reason {
    :faulty(:header_cut_short) => "header runs past the end of the capture"
    :faulty(:too_long(length)) => "length {length} is over the bus's limit of {bus.max_length}"
    :faulty(:body_cut_short(length)) => "length {length} runs past the end of the capture"
    :faulty(:bad_check(recorded, computed)) =>
      "check field is {hex(recorded, check_bits)} but should be {hex(computed, check_bits)}"
    :overlaps(address, length) => {
      header = "verifies but overlaps the frame above: {describe_header(address, length, bus)}"
      shown = payload_at(capture, bus, rejected.start, min(length, max_displaced_bytes))
      words = with_payload(header, shown)
      if length > max_displaced_bytes { words + "..." } else { words }
    }
  }
}

fn hex(value: u32, width: Width) -> Text {
  claim result == hex_field(value, width)

  // The harm: no digit of a value is cut off.
  claim result.size > 2 and value_of_digits(result[2..], 16) == value

  "0x{u64(value).hex(width.ceil_div(4))}"
}

data SpanCounts { frames: Size, gaps: Size, gap_bits: Size }

spec fn SpanCounts.are_of(self, spans: [Span], size: Int) -> Bool {
  @frames == spans.count(span => span is :frame(_))
    and @gaps == spans.count(span => span is :gap(_, _))
    and @gap_bits + bits_in_frames(spans) == size
}

fn count_spans(spans: [Span], capture: Capture) -> SpanCounts {
  proved require tile(spans, capture.size)
  claim result.are_of(spans, capture.size)

  var counts = SpanCounts { frames: 0, gaps: 0, gap_bits: 0 }
  for index, span in spans {
    spec covered = if index == 0 { 0 } else { spans[index - 1].end() }

    invariant counts.gap_bits <= covered and counts.are_of(spans[..index], covered)

    match span {
      :frame(_) => counts.frames += 1
      :gap(start, end) => {
        counts.gaps += 1
        counts.gap_bits += end - start
      }
    }
  }

  counts
}

fn totals(counts: SpanCounts, timeline: Timeline, capture: Capture) -> Text {
  proved require counts.are_of(timeline.spans, capture.size)
  claim result == totals_line(timeline, capture)

  frames = counts.frames.with_noun("frame", "frames")
  gaps = counts.gaps.with_noun("gap", "gaps")
  false_syncs = timeline.false_syncs.size.with_noun("false sync", "false syncs")
  unexplained = "{counts.gap_bits.with_commas()} of {capture.size.with_commas()}"
  "{frames}, {gaps}, {false_syncs}; unexplained bits: {unexplained}\n"
}

fn repair_totals(
  gap_bits: Size,
  timeline: Timeline,
  findings: [Finding],
  capture: Capture,
) -> Text {
  proved require gap_bits + bits_in_frames(timeline.spans) == capture.size and are_apart(findings)
  claim result == repair_totals_line(timeline.spans, findings, capture)

  var flipped = 0, dropped = 0, ambiguous = 0, bits_left = Int(gap_bits)
  for index, finding in findings {
    spec taken = if index == 0 { 0 } else { findings[index - 1].end() }

    invariant gap_bits - taken <= bits_left <= gap_bits

    // The totals so far are those of the findings so far.
    invariant bits_left == gap_bits - bits_in_repairs(findings[..index])
    invariant flipped == count_flipped(findings[..index])
    invariant dropped == count_dropped(findings[..index])
    invariant ambiguous == findings[..index].count(each => each is :ambiguous(_))

    match finding {
      :repaired(repair) => {
        if repair.damage.kind is :flipped { flipped += 1 } else { dropped += 1 }
        bits_left -= repair.end - repair.start
      }
      :ambiguous(_) => ambiguous += 1
    }
  }

  counts = "{flipped.with_commas()} flipped, {dropped.with_commas()} dropped"
  rest = "{ambiguous.with_commas()} ambiguous; bits still unexplained: {bits_left.with_commas()}"
  "repairs: {counts}, {rest}\n"
}
