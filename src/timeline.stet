// Divides a whole capture into frames and gaps, and keeps the sync matches that it rejected.
import ./bus { Bus }
import ./capture { Capture }
import ./frame { Fault, Frame }
import ./sync { Errors }

pub type Span = frame(Frame) | gap(start: Size, end: Size)

pub fn Span.start(self) -> Size {
  match self {
    :frame(found) => found.start
    :gap(start, _) => start
  }
}

pub fn Span.end(self) -> Size {
  match self {
    :frame(found) => found.end
    :gap(_, end) => end
  }
}

// `overlaps` means that its check field verifies, but that it starts inside an earlier frame.
pub type Reason = faulty(Fault) | overlaps
pub data FalseSync { start: Size, errors: Errors, reason: Reason }

// Both lists are in order of offset.
pub data Timeline { spans: List<Span>, false_syncs: List<FalseSync> }

pub fn resync(capture: Capture, bus: Bus, max_errors: Errors) -> Timeline {
  var spans = List<Span>(), false_syncs = List<FalseSync>(), covered: Size = 0
  for found in sync.scan(capture, bus.sync_word, max_errors) {
    (start, errors) = (found.start, found.errors)
    match frame.decode(capture, bus, found) {
      // Its length can't be trusted, so the bits that it lays claim to are still searched.
      :faulty(fault) => false_syncs.push(FalseSync { start, errors, reason: :faulty(fault) })
      :verified(_) if start < covered =>
        false_syncs.push(FalseSync { start, errors, reason: :overlaps })
      :verified(verified) => {
        if covered < start { spans.push(:gap(covered, start)) }
        spans.push(:frame(verified))
        covered = verified.end
      }
    }
  }

  if covered < capture.size { spans.push(:gap(covered, capture.size)) }
  Timeline { spans, false_syncs }
}
