// What the tool should print for a capture's digits. It shares no code with the real listing: it
// visits each offset in turn, reads fields from the digits, and writes its own numbers.
import ./bus { Bus }
import ./finding { Finding }
import ./model { model }
import ./model_repair { model_findings }
import ./sender { digits, number }
import ./timeline { FalseSync, Span, Timeline }

fn hex_digits(bits: Str) -> Text {
  padded = bits.pad_start(bits.size.round_up(4), '0')
  padded.bytes.chunks(4)
    .map(four => "{Char("0123456789abcdef"[number(four.utf8_lossy())])}")
    .join("")
}

fn grouped(count: Int) -> Text {
  if count < 1000 { "{count}" } else { "{grouped(count / 1000)},{(count % 1000).zero_pad(3)}" }
}

fn counted(count: Int, noun: Str) -> Text {
  "{grouped(count)} {noun}{if count == 1 { "" } else { "s" }}"
}

fn span_words(span: Span, text: Str, on: Bus) -> Text {
  :frame(found) = span else return "gap"
  message = text[found.start + 32..found.end - on.checker.crc.width]
  address = hex_digits(message[..on.address_bits])
  payload = hex_digits(message[on.address_bits + on.length_bits..])
  "frame       sync errors {found.sync_errors}, address 0x{address}, length {payload.size / 2}"
    + if payload.is_empty() { "" } else { ", payload {payload}" }
}

// `rest` is all that follows the sync word.
fn displaced_words(rest: Str, on: Bus) -> Text {
  header_bits = on.address_bits + on.length_bits
  address = hex_digits(rest[..on.address_bits])
  length = Int(number(rest[on.address_bits..header_bits]))
  "verifies but overlaps the frame above: address 0x{address}, length {length}"
    + (if length == 0 { "" } else { ", payload " })
    + hex_digits(rest[header_bits..header_bits + 8 * min(length, 256)])
    + if length > 256 { "..." } else { "" }
}

fn reason_words(rejected: FalseSync, text: Str, on: Bus) -> Text {
  :faulty(fault) = rejected.reason else return displaced_words(text[rejected.start + 32..], on)
  match fault {
    :header_cut_short => "header runs past the end of the capture"
    :too_long(length) => "length {length} is over the bus's limit of {on.max_length}"
    :body_cut_short(length) => "length {length} runs past the end of the capture"
    :bad_check(recorded, computed) =>
      "check field is 0x{hex_digits(digits(recorded, on.checker.crc.width))} but should be 0x"
        + hex_digits(digits(computed, on.checker.crc.width))
  }
}

fn finding_row(finding: Finding, on: Bus) -> (Text, Text, Text) {
  :repaired(found) =
    finding else return ("{finding.start()}", "-", "ambiguous   more than one frame fits")
  damage = match found.damage.kind {
    :flipped => "bit {found.damage.at} flipped"
    :dropped(bit) => "a {bit} dropped before bit {found.damage.at}"
  }

  address = hex_digits(digits(found.address, on.address_bits))
  payload = found.payload.map(byte => hex_digits(digits(byte, 8))).join("")
  words = "repair      sync errors {found.sync_errors}, {damage}: address 0x{address}, "
    + "length {payload.size / 2}"
    + if payload.is_empty() { "" } else { ", payload {payload}" }

  ("{found.start}", "{found.end - found.start}", words)
}

fn repair_totals(findings: [Finding], unexplained: Int) -> Text {
  repairs = findings.filter_map(finding => if finding is :repaired(found) { found } else { none })
  flips = repairs.count(found => found.damage.kind == :flipped)
  left = unexplained - repairs.sum(found => found.end - found.start)
  "repairs: {grouped(flips)} flipped, {grouped(repairs.size - flips)} dropped, "
    + "{grouped(findings.size - repairs.size)} ambiguous; bits still unexplained: {grouped(left)}\n"
}

// What each folded false sync has in place of its row, by offset: words for the first under its
// span, and none for the rest. One that verifies isn't folded, since it has to be shown.
fn model_folds(timeline: Timeline) -> Map<Int, Text?> {
  var folds = Map<Int, Text?>()
  for span in timeline.spans {
    members = timeline.false_syncs.filter(rejected => {
      span.start() <= rejected.start < span.end() and rejected.reason is :faulty(_)
    })

    if members.size < 2 { continue }
    offsets = members.map(member => Int(member.start)).sorted()
    errors = members.map(member => Int(member.errors)).sorted()
    for offset in offsets { folds[offset] = none }
    folds[offsets[0]] = "folded      {counted(members.size, "false sync")}, "
      + "the last at bit {offsets[offsets.size - 1]}, fewest sync errors {errors[0]}"
  }

  folds
}

// Whether a file that's given without `--text` should be warned about.
pub fn model_warns(file: [u8]) -> Bool {
  text = (file.strip_prefix("\u{feff}") else file).replace("\r", "\n")
  symbols =
    text.split('\n').map(line => line.cut('#').0.filter(byte => not byte.is_space())).join("")
  symbols.size > 0 and symbols.all(symbol => symbol is '0' | '1')
}

pub fn model_listing(
  text: Str,
  on: Bus,
  max_errors: Int,
  repairs: Bool = false,
  folding: Bool = false,
) -> Text {
  timeline = model(text, on, max_errors)
  spans = Map.of(timeline.spans, span => (Int(span.start()), span))
  false_syncs = Map.of(timeline.false_syncs, rejected => (Int(rejected.start), rejected))
  findings: List<Finding> = if repairs { model_findings(text, on, max_errors) } else { [] }
  folds = if folding { model_folds(timeline) } else { Map<Int, Text?>() }

  var rows: List<(Text, Text, Text)> = [("offset", "bits", "what")]
  for offset in 0..text.size {
    if spans.get(offset) is some(span) {
      rows.push(("{offset}", "{span.end() - offset}", span_words(span, text, on)))
    }

    if folds.get(offset) is some(in_its_place) {
      if in_its_place is some(words) { rows.push(("{offset}", "-", words)) }
    } else if false_syncs.get(offset) is some(rejected) {
      why = reason_words(rejected, text, on)
      rows.push(("{offset}", "-", "false sync  sync errors {rejected.errors}, {why}"))
    }

    if findings.first_where(each => each.start() == offset) is some(finding) {
      rows.push(finding_row(finding, on))
    }
  }

  var width = 6, listing = ""
  while text.size >= 10.pow(width) { width += 1 }
  for (offset, bits, what) in rows {
    listing.add("{" ".repeat(width - offset.size)}{offset}")
    listing.add("{" ".repeat(2 + width - bits.size)}{bits}  {what}\n")
  }

  frames = timeline.spans.filter(span => span is :frame(_))
  unexplained = text.size - frames.sum(span => span.end() - span.start())
  listing.add("{counted(frames.size, "frame")}, {counted(spans.size - frames.size, "gap")}, ")
  listing.add("{counted(false_syncs.size, "false sync")}; ")
  listing.add("unexplained bits: {grouped(unexplained)} of {grouped(text.size)}\n")
  if repairs { listing + repair_totals(findings, unexplained) } else { listing }
}
