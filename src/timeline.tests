import ./capture { from_text }
import ./sender { demo_bus, dropped, flipped, frame_digits }

fn resync_text(text: Str, max_errors: Errors = 0) -> Timeline {
  resync(from_text(text), demo_bus(), max_errors)
}

fn Timeline.outline(self) -> Text {
  @spans
    .map(span => "{if span is :frame(_) { "frame" } else { "gap" }} {span.start()}-{span.end()}")
    .join(", ")
}

fn Timeline.reasons(self) -> List<(Int, Reason)> {
  @false_syncs.map(rejected => (Int(rejected.start), rejected.reason))
}

// It has 69 bits.
fn short_frame(address: u32 = 1) -> Text { frame_digits(demo_bus(), address, "a") }

test "a capture without frames is one gap, unless it's empty" {
  expect resync_text("") == Timeline { spans: [], false_syncs: [] }
  expect resync_text("1").outline() == "gap 0-1"
}

test "there are gaps only where there are bits between frames" {
  expect resync_text(short_frame().repeat(2)).outline() == "frame 0-69, frame 69-138"
  expect resync_text("1{short_frame()}0{short_frame()}1").outline()
    == "gap 0-1, frame 1-70, gap 70-71, frame 71-140, gap 140-141"
}

test "errors in a sync word are forgiven up to the limit" {
  text = flipped(flipped(short_frame(), 0), 31)
  expect resync_text(text, 1) == Timeline { spans: [:gap(0, 69)], false_syncs: [] }
  expect resync_text(text, 2).spans
    == [:frame(Frame { start: 0, end: 69, sync_errors: 2, address: 1, length: 1 })]
}

test "a damaged length doesn't hide the frames that it reaches over" {
  timeline = resync_text(flipped(short_frame(), 40) + short_frame().repeat(2))
  expect timeline.outline() == "gap 0-69, frame 69-138, frame 138-207"
  expect timeline.reasons() is [(0, :faulty(:bad_check(_, _)))]
}

test "the scan gets back in step after a dropped bit" {
  timeline = resync_text(dropped(short_frame(), each(0..60)) + short_frame())
  expect timeline.spans.last()?.start() == 68 and timeline.spans.size == 2
}

test "a frame in another's payload is rejected, unless the outer one is damaged" {
  outer = frame_digits(demo_bus(), 2, from_text(short_frame()).bytes)
  expect resync_text(outer).outline() == "frame 0-133"
  expect resync_text(outer).reasons() == [(45, :overlaps(1, 1))]
  expect resync_text(flipped(outer, 132)).outline() == "gap 0-45, frame 45-114, gap 114-133"
}

test "of two frames that share one bit, the first is reported" {
  first =
    List.filled_by(128, address => short_frame(u32(address))).filter(text => text.ends_with("0"))[0]

  timeline = resync_text(dropped(first, 68) + short_frame())
  expect timeline.outline() == "frame 0-69, gap 69-137"
  expect timeline.reasons() == [(68, :overlaps(1, 1))]
}

test "a damaged frame in another's payload is rejected for its damage" {
  outer = frame_digits(demo_bus(), 2, from_text(flipped(short_frame(), 50)).bytes)
  expect resync_text(outer).outline() == "frame 0-133"
  expect resync_text(outer).reasons() is [(45, :faulty(:bad_check(_, _)))]
}
