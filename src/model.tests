// Damages generated traffic, and compares the whole timeline with that of a slow model, which works
// on digits and shares no code with the scan, the decoder or the CRC.
import sim
import ./bus { Bus }
import ./capture { from_text }
import ./check { Checker, Crc }
import ./frame { Frame, Verdict }
import ./sender { check_digits, digits, dropped, flipped, frame_digits }
import ./timeline { FalseSync, Timeline, resync }

fn number(text: Str) -> u32 { u32(text.parse_digits(2) else panic("not binary")) }

fn model_verdict(text: Str, on: Bus, start: Int, sync_errors: Int) -> Verdict {
  rest = text[start + 32..]
  header_bits = on.address_bits + on.length_bits
  header = rest.slice(0, header_bits) else return :faulty(:header_cut_short)
  (address, length) = (number(header[..on.address_bits]), number(header[on.address_bits..]))
  if length > on.max_length { return :faulty(:too_long(length)) }

  message_bits = header_bits + 8 * Int(length)
  body =
    rest.slice(0, message_bits + on.checker.crc.width) else return :faulty(:body_cut_short(length))

  (recorded, computed) = (body[message_bits..], check_digits(on.checker.crc, body[..message_bits]))
  if recorded != computed {
    return :faulty(:bad_check(number(recorded), number(computed)))
  }

  :verified(Frame { start, end: start + 32 + body.size, sync_errors, address, length })
}

fn model(text: Str, on: Bus, max_errors: Int) -> Timeline {
  sync_digits = digits(on.sync_word, 32)
  var expected = Timeline { spans: [], false_syncs: [] }, is_taken = List.filled(text.size, false)
  for start in 0..text.size {
    var errors = 0
    for i in 0..min(32, text.size - start) { errors += Int(text[start + i] != sync_digits[i]) }
    if start + 32 <= text.size and errors <= max_errors {
      match model_verdict(text, on, start, errors) {
        :faulty(fault) =>
          expected.false_syncs.push(FalseSync { start, errors, reason: :faulty(fault) })
        :verified(_) if is_taken[start] =>
          expected.false_syncs.push(FalseSync { start, errors, reason: :overlaps })
        :verified(found) => {
          expected.spans.push(:frame(found))
          is_taken[start..found.end].fill(true)
        }
      }
    }

    if is_taken[start] { continue }
    var gap_start = start
    if expected.spans.last() is some(:gap(earlier, _)) {
      gap_start = earlier
      _ = expected.spans.pop()
    }

    expected.spans.push(:gap(gap_start, start + 1))
  }

  expected
}

fn any_bits(width: Int) -> u32 { u32(Sim.below(1 << width)) }

// Narrow check fields and repetitive sync words make false frames and overlaps common.
fn any_bus() -> Bus {
  width = sim.one_of([1, 2, 5, 8, 16, 32])
  polynomial = any_bits(width) | 1
  Bus {
    sync_word: sim.one_of([0, 0xaaaa_aaaa, 0x1acf_fc1d, any_bits(32)]),
    address_bits: 1 + Sim.below(32),
    length_bits: sim.one_of([2, 3, 8, 32]),
    max_length: sim.one_of([2, 3]),
    checker: Checker(Crc {
      width,
      polynomial,
      initial: any_bits(width),
      final_xor: any_bits(width),
    }),
  }
}

type Piece = intact | flipped_bit | dropped_bit | cut_short | noise

fn any_digits(piece: Piece, on: Bus) -> Text {
  payload = List.filled_by(Sim.below(4), _ => u8(any_bits(8)))
  sent = frame_digits(on, any_bits(on.address_bits), payload)
  at = Sim.below(sent.size)
  match piece {
    :intact => sent
    :flipped_bit => flipped(sent, at)
    :dropped_bit => dropped(sent, at)
    :cut_short => sent[..at]
    :noise => digits(any_bits(12), 1)
  }
}

test "damaged traffic gives the model's timeline" (pieces: List<Piece>) {
  on = any_bus()
  text = pieces.map(piece => any_digits(piece, on)).join("")
  max_errors = sim.one_of([0, 1, 3, 10, 32])
  found = resync(from_text(text), on, max_errors)
  expect found == model(text, on, max_errors)

  for span in found.spans {
    :frame(one) = span else continue
    payload = one.payload(from_text(text), on)
    expect frame_digits(on, one.address, payload)[32..] == text[one.start + 32..one.end]
  }
}
