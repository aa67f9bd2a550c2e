// Divides a whole capture into frames and gaps, and keeps the sync matches that it rejected.
import ./bus { Bus }
import ./capture { Capture }
import ./check
import ./frame { Fault, Frame, address_at, length_at, verifies }
import ./sync { Errors, errors_at, is_match }

pub type Span = frame(Frame) | gap(start: Size, end: Size)

pub fn Span.start(self) -> Size {
  match self {
    :frame(found) => found.start
    :gap(start, _) => start
  }
}

pub fn Span.end(self) -> Size {
  match self {
    :frame(found) => found.end
    :gap(_, end) => end
  }
}

// `overlaps` means that its check field verifies, but that it starts inside an earlier frame.
pub type Reason = faulty(Fault) | overlaps(address: u32, length: u32)
pub data FalseSync { start: Size, errors: Errors, reason: Reason }

// Both lists are in order of offset.
pub data Timeline { spans: List<Span>, false_syncs: List<FalseSync> }

pub spec fn Span.covers(self, bit: Int) -> Bool { @start() <= bit < @end() }

// The spans run from 0 to `end`, each starting where the one before it ended, and none is empty.
pub spec fn tile(spans: [Span], end: Int) -> Bool {
  (if spans.is_empty() {
    end == 0
  } else {
    spans[0].start() == 0 and spans[spans.size - 1].end() == end
  })
    and (every span in spans { span.start() < span.end() <= end })
    and every i in 1..spans.size { spans[i - 1].end() == spans[i].start() }
}

// No gap follows another.
pub spec fn gaps_are_whole(spans: [Span]) -> Bool {
  every i in 1..spans.size { spans[i - 1] is :frame(_) or spans[i] is :frame(_) }
}

pub spec fn frames_are_real(spans: [Span], capture: Capture, bus: Bus, max_errors: Errors) -> Bool {
  every span in spans {
    if span is :frame(found) {
      is_match(capture, bus.sync_word, max_errors, found.start)
        and verifies(capture, bus, found.start)
        and found.is_read_from(capture, bus)
    }
  }
}

pub spec fn has_frame_at(spans: [Span], start: Int) -> Bool {
  any span in spans { span is :frame(found) and found.start == start }
}

pub spec fn has_frame_around(spans: [Span], bit: Int) -> Bool {
  any span in spans { span is :frame(found) and found.start < bit < found.end }
}

pub spec fn FalseSync.is_justified(
  self,
  spans: [Span],
  capture: Capture,
  bus: Bus,
  max_errors: Errors,
) -> Bool {
  is_match(capture, bus.sync_word, max_errors, @start)
    and @errors == errors_at(capture, bus.sync_word, @start)
    and match @reason {
      :faulty(fault) =>
        fault.is_first_at(capture, bus, @start) and not verifies(capture, bus, @start)
      :overlaps(address, length) => verifies(capture, bus, @start)
        and has_frame_around(spans, @start)
        and address == address_at(capture, bus, @start)
        and length == length_at(capture, bus, @start)
    }
}

// A displaced frame's payload is no longer than what's left of the capture.
pub spec fn FalseSync.has_room_in(self, capture: Capture) -> Bool {
  if @reason is :overlaps(_, length) { @start + 8 * length <= capture.size }
}

// There's a frame or a displaced frame at `start`, and it has this address and this length.
spec fn Timeline.tells(self, start: Int, address: Int, length: Int) -> Bool {
  (any span in @spans {
    span is :frame(found)
      and found.start == start
      and found.address == address
      and found.length == length
  })
    or any rejected in @false_syncs {
      rejected.start == start
        and rejected.reason is :overlaps(its_address, its_length)
        and its_address == address
        and its_length == length
    }
}

pub spec fn in_order(false_syncs: [FalseSync]) -> Bool {
  every j in 0..false_syncs.size {
    every i in 0..j { false_syncs[i].start < false_syncs[j].start }
  }
}

pub spec fn is_listed(spans: [Span], false_syncs: [FalseSync], start: Int) -> Bool {
  has_frame_at(spans, start) or any rejected in false_syncs { rejected.start == start }
}

pub fn resync(capture: Capture, bus: Bus, max_errors: Errors) -> Timeline {
  claim frames_are_real(result.spans, capture, bus, max_errors)
  claim tile(result.spans, capture.size) and gaps_are_whole(result.spans)
  claim every bit in 0..capture.size { result.spans.count(span => span.covers(bit)) == 1 }

  // Every match is accounted for, and one that's rejected gets the first reason that applies.
  claim every start in 0..capture.size {
    if is_match(capture, bus.sync_word, max_errors, start) {
      is_listed(result.spans, result.false_syncs, start)
    }
  }

  claim every rejected in result.false_syncs {
    rejected.is_justified(result.spans, capture, bus, max_errors)
  }

  claim in_order(result.false_syncs)
  claim every rejected in result.false_syncs { rejected.has_room_in(capture) }

  // The harm: a match is never shown as both a frame and a false sync.
  claim every rejected in result.false_syncs { not has_frame_at(result.spans, rejected.start) }

  // A false sync has one span to be listed under, and that's a frame if it's said to overlap one.
  claim every rejected in result.false_syncs {
    result.spans.count(span => span.covers(rejected.start)) == 1
      and if rejected.reason is :overlaps(_, _) {
        any span in result.spans { span is :frame(_) and span.covers(rejected.start) }
      }
  }

  // The harm: an intact frame is only ever left out for another that it starts inside.
  claim every start in 0..capture.size {
    if is_match(capture, bus.sync_word, max_errors, start) and verifies(capture, bus, start) {
      has_frame_at(result.spans, start) or has_frame_around(result.spans, start)
    }
  }

  // The harm: what an intact frame says is never kept from the user, even if it's displaced.
  claim every start in 0..capture.size {
    if is_match(capture, bus.sync_word, max_errors, start) and verifies(capture, bus, start) {
      result.tells(start, address_at(capture, bus, start), length_at(capture, bus, start))
    }
  }

  matches = sync.scan(capture, bus.sync_word, max_errors)
  var checks = check.Index(bus.checker, capture)
  var spans = List<Span>(), false_syncs = List<FalseSync>(), covered: Size = 0
  for index, found in matches {
    invariant covered <= capture.size and tile(spans, covered) and gaps_are_whole(spans)

    // Whatever was listed last came from an earlier match.
    invariant spans.is_empty()
      or index > 0
        and spans[spans.size - 1] is :frame(last)
        and last.start <= matches[index - 1].start
    invariant every rejected in false_syncs {
      index > 0 and rejected.start <= matches[index - 1].start
    }

    invariant every i in 0..index { is_listed(spans, false_syncs, matches[i].start) }

    (start, errors) = (found.start, found.errors)
    match frame.decode(capture, bus, edit checks, found) {
      // Its length can't be trusted, so the bits that it lays claim to are still searched.
      :faulty(fault) => false_syncs.push(FalseSync { start, errors, reason: :faulty(fault) })
      :verified(displaced) if start < covered => {
        reason = Reason.overlaps(displaced.address, displaced.length)
        false_syncs.push(FalseSync { start, errors, reason })
      }
      :verified(verified) => {
        if covered < start { spans.push(:gap(covered, start)) }
        spans.push(:frame(verified))
        covered = verified.end
      }
    }
  }

  if covered < capture.size { spans.push(:gap(covered, capture.size)) }
  prove every bit in 0..capture.size { spans.count(span => span.covers(bit)) == 1 } by {
    tiles_cover_once(spans, capture.size, bit)
  }

  prove every rejected in false_syncs { spans.count(span => span.covers(rejected.start)) == 1 } by {
    tiles_cover_once(spans, capture.size, rejected.start)
  }

  Timeline { spans, false_syncs }
}

// The claims leave no choice: one offset can't be given two reasons, or two sets of numbers.
pub proof fn only_one_is_justified(
  first: FalseSync,
  second: FalseSync,
  spans: [Span],
  capture: Capture,
  bus: Bus,
  max_errors: Errors,
) {
  require first.start == second.start
  require first.is_justified(spans, capture, bus, max_errors)
  require second.is_justified(spans, capture, bus, max_errors)
  claim first == second
}

proof fn tiles_cover_once(spans: [Span], end: Int, bit: Int) {
  require spans.size > 0, spans[0].start() == 0, spans[spans.size - 1].end() == end
  require every span in spans { span.start() < span.end() }
  require every i in 1..spans.size { spans[i - 1].end() == spans[i].start() }
  claim spans.count(span => span.covers(bit)) == Int(0 <= bit < end)
  claim end > 0

  if spans.size > 1 {
    tiles_cover_once(spans[..spans.size - 1], spans[spans.size - 1].start(), bit)
  }
}
