import ./damage { Kind }
import ./capture { from_text }
import ./sender { demo_bus, dropped, flipped, frame_digits }

// The gap is the whole text, which has one bit before the frame.
fn repair_in(text: Str, damage: Damage, max_errors: Errors = 0, on: Bus = demo_bus()) -> Repair? {
  capture = from_text(text)
  Site { capture, bus: on, max_errors, start: 1, gap_end: text.size }.repair(damage)
}

// It ends at 78.
fn sent() -> Text { "1" + frame_digits(demo_bus(), 0x12, "Hi") }

fn flip(at: Int) -> Damage { Damage { at, kind: :flipped } }

test "any bit of a frame may have been flipped or dropped" {
  at = each(1..78)
  (text, kind, end) = each(
    (flipped(sent(), at), Kind.flipped, 78),
    (dropped(sent(), at), Kind.dropped(sent()[at] - '0'), 77),
  )

  damage = Damage { at, kind }
  expect repair_in(text, damage)
    == Repair { start: 1, end, damage, sync_errors: 0, address: 0x12, payload: "Hi".bytes }

  // The gap has to hold the whole frame.
  expect repair_in(text[..end - 1], damage) is none
}

test "undoing the wrong bit gives no frame, and nor does one outside the frame" {
  expect repair_in(flipped(sent(), 50), flip(each(49, 51))) is none
  expect repair_in(sent() + "0", flip(each(0, 78))) is none
}

test "sync errors are only allowed if the damage is after the sync word" {
  text = flipped(sent(), 5)
  expect repair_in(flipped(text, 33), flip(33), 1)?.sync_errors == 1
  expect repair_in(flipped(text, 33), flip(33), 0) is none
  expect repair_in(flipped(text, 32), flip(32), 32) is none
}

test "a length may be at most the bus's limit, and at most 256" {
  (max_length, longest) = each((3, 3), (256, 256), (511, 256))
  on = Bus { ..demo_bus(), length_bits: 9, max_length: u32(max_length) }
  length = each(longest, longest + 1)
  text = "1" + frame_digits(on, 1, List.filled(length, u8(7)))
  expect (repair_in(flipped(text, 50), flip(50), 0, on) is not none) == (length == longest)
}
