// Decodes what follows a sync match, and decides whether it's a frame.
import ./bus { Bus }
import ./capture { Capture, Width }
import ./sync { Errors, Match, sync_bits }

// A frame has the capture's bits from `start` up to `end`.
pub data Frame {
  start: Size,
  end: Size,
  sync_errors: Errors,
  address: u32,
  length: u32,  // in bytes
}

// Why a sync match doesn't begin a frame.
pub type Fault =
  | header_cut_short
  | too_long(length: u32)
  | body_cut_short(length: u32)
  | bad_check(recorded: u32, computed: u32)

pub type Verdict = verified(Frame) | faulty(Fault)

pub fn decode(capture: Capture, bus: Bus, found: Match) -> Verdict {
  header_start = found.start + sync_bits
  payload_start = header_start + bus.address_bits + bus.length_bits
  if payload_start > capture.size { return :faulty(:header_cut_short) }

  address = header_field(found.header, 0, bus.address_bits)
  length = header_field(found.header, bus.address_bits, bus.length_bits)
  if length > bus.max_length { return :faulty(:too_long(length)) }

  check_start = payload_start + 8 * Int(length)
  end = check_start + bus.checker.crc.width
  if end > capture.size { return :faulty(:body_cut_short(length)) }

  recorded = capture.field(check_start, bus.checker.crc.width)
  computed = bus.checker.compute(capture, header_start, check_start)
  if recorded != computed { return :faulty(:bad_check(recorded, computed)) }

  :verified(Frame { start: found.start, end, sync_errors: found.errors, address, length })
}

inline fn header_field(header: u64, offset: Int, width: Width) -> u32 {
  require 0 <= offset <= 32

  u32.wrap(header >> (32 - offset)) >> (32 - width)
}

pub fn Frame.payload(self, capture: Capture, bus: Bus) -> List<u8> {
  payload_start = @start + sync_bits + bus.address_bits + bus.length_bits
  List.filled_by(@length, index => u8(capture.field(payload_start + 8 * index, 8)))
}
