import ./capture { from_text }
import ./check { Checker, Crc }
import ./sender { demo_bus, dropped, flipped, frame_digits, packed }

fn findings_in(text: Str, on: Bus = demo_bus(), max_errors: Errors = 0) -> List<Finding> {
  capture = from_text(text)
  find(timeline.resync(capture, on, max_errors).spans, capture, on, max_errors)
}

fn damages_in(text: Str, on: Bus = demo_bus(), max_errors: Errors = 0) -> List<Damage> {
  findings_in(text, on, max_errors).map(finding => {
    :repaired(repair) = finding else panic("it's ambiguous")
    repair.damage
  })
}

// The demo's sync word ends in 01, and this address begins with 111.
fn sent() -> Text { frame_digits(demo_bus(), 0x70, "Hi") }

test "a drop is placed at the start of its run, even if that's in the sync word" {
  expect damages_in(dropped(sent(), each(31..35))) == [Damage { at: 31, kind: :dropped(1) }]
}

test "a drop isn't placed in a sync word that has errors" {
  text = flipped(dropped(sent(), each(31..35)), 5)
  expect damages_in(text, max_errors: 1) == [Damage { at: 32, kind: :dropped(1) }]
}

test "a drop isn't placed before its frame" {
  ends_in_zero = frame_digits(demo_bus(), 0x7f, [])
  expect ends_in_zero.ends_with("0")
  expect damages_in(ends_in_zero + dropped(sent(), 2)) == [Damage { at: 61, kind: :dropped(0) }]
}

test "a flip is shown rather than a drop" {
  expect damages_in(flipped(sent(), 76)) == [Damage { at: 76, kind: :flipped }]
}

test "a frame in a repair's payload isn't repaired too" {
  outer = frame_digits(demo_bus(), 2, packed(flipped(sent(), 50)))
  expect damages_in(flipped(outer, 33)) == [Damage { at: 33, kind: :flipped }]
  expect damages_in(flipped(flipped(outer, 33), 3)) == [Damage { at: 95, kind: :flipped }]
}

test "a parity bit can't tell which bit was flipped" {
  on = Bus { ..demo_bus(), checker: Checker(Crc { width: 1, polynomial: 1 }) }
  expect findings_in(flipped(frame_digits(on, 1, "a"), 50), on) == [:ambiguous(0)]
}
