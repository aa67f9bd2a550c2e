// Damages generated traffic, and compares the whole timeline with that of a slow model, which works
// on digits and shares no code with the scan, the decoder or the CRC.
import ./bus { Bus }
import ./capture { from_text }
import ./frame { Frame, Verdict, payload_at }
import ./sender { check_digits, digits, frame_digits, number }
import ./timeline { FalseSync, Timeline, resync }
import ./traffic { Piece, Pieces, any_bus, any_max_errors, any_quick_bus, any_traffic }

fn model_verdict(text: Str, on: Bus, start: Int, sync_errors: Int) -> Verdict {
  rest = text[start + 32..]
  header_bits = on.address_bits + on.length_bits
  header = rest.slice(0, header_bits) else return :faulty(:header_cut_short)
  (address, length) = (number(header[..on.address_bits]), number(header[on.address_bits..]))
  if length > on.max_length { return :faulty(:too_long(length)) }

  message_bits = header_bits + 8 * Int(length)
  body =
    rest.slice(0, message_bits + on.checker.crc.width) else return :faulty(:body_cut_short(length))

  (recorded, computed) = (body[message_bits..], check_digits(on.checker.crc, body[..message_bits]))
  if recorded != computed {
    return :faulty(:bad_check(number(recorded), number(computed)))
  }

  :verified(Frame { start, end: start + 32 + body.size, sync_errors, address, length })
}

pub fn model(text: Str, on: Bus, max_errors: Int) -> Timeline {
  sync_digits = digits(on.sync_word, 32)
  var expected = Timeline { spans: [], false_syncs: [] }, is_taken = List.filled(text.size, false)
  for start in 0..text.size {
    var errors = 0
    for i in 0..min(32, text.size - start) { errors += Int(text[start + i] != sync_digits[i]) }
    if start + 32 <= text.size and errors <= max_errors {
      match model_verdict(text, on, start, errors) {
        :faulty(fault) =>
          expected.false_syncs.push(FalseSync { start, errors, reason: :faulty(fault) })
        :verified(found) if is_taken[start] => expected.false_syncs.push(FalseSync {
          start,
          errors,
          reason: :overlaps(found.address, found.length),
        })
        :verified(found) => {
          expected.spans.push(:frame(found))
          is_taken[start..found.end].fill(true)
        }
      }
    }

    if is_taken[start] { continue }
    var gap_start = start
    if expected.spans.last() is some(:gap(earlier, _)) {
      gap_start = earlier
      _ = expected.spans.pop()
    }

    expected.spans.push(:gap(gap_start, start + 1))
  }

  expected
}

fn compare_with_model(pieces: [Piece], on: Bus) {
  text = any_traffic(pieces, on)
  max_errors = any_max_errors()
  capture = from_text(text)
  found = resync(capture, on, max_errors)
  expect found == model(text, on, max_errors)

  for span in found.spans {
    :frame(one) = span else continue
    payload = payload_at(capture, on, one.start, one.length)
    expect frame_digits(on, one.address, payload)[32..] == text[one.start + 32..one.end]
  }
}

test "damaged traffic gives the model's timeline" (pieces: Pieces) {
  compare_with_model(pieces, any_bus())
}

test "300 pieces of damaged traffic give the model's timeline" (pieces: [Piece; 300]) {
  set_time_limit(120s)
  compare_with_model(pieces, any_quick_bus())
}
