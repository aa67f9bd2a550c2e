// Decodes what follows a sync match, and decides whether it's a frame.
import ./bus { Bus }
import ./capture { Capture, Width, word_across }
import ./check
import ./sync { Errors, Match, sync_bits }

// A frame has the capture's bits from `start` up to `end`.
pub data Frame {
  start: Size,
  end: Size,
  sync_errors: Errors,
  address: u32,
  length: u32,  // in bytes
} where start + 8 * Int(length) < end

// Why a sync match doesn't begin a frame. Of several that apply, the first is given.
pub type Fault =
  | header_cut_short
  | too_long(length: u32)
  | body_cut_short(length: u32)
  | bad_check(recorded: u32, computed: u32)

pub type Verdict = verified(Frame) | faulty(Fault)

// The bus's rules for a frame at `start`, in terms of the capture alone.
pub spec fn payload_start_at(bus: Bus, start: Size) -> Int {
  start + sync_bits + bus.address_bits + bus.length_bits
}

pub spec fn address_at(capture: Capture, bus: Bus, start: Size) -> Int {
  capture.field(start + sync_bits, bus.address_bits)
}

pub spec fn length_at(capture: Capture, bus: Bus, start: Size) -> Int {
  capture.field(start + sync_bits + bus.address_bits, bus.length_bits)
}

pub spec fn end_at(capture: Capture, bus: Bus, start: Size) -> Int {
  payload_start_at(bus, start) + 8 * length_at(capture, bus, start) + bus.checker.crc.width
}

// The frame is whole, and has these values for its check field and for its CRC.
pub spec fn has_checks(
  capture: Capture,
  bus: Bus,
  start: Size,
  recorded: u32,
  computed: u32,
) -> Bool {
  end = end_at(capture, bus, start)
  check_start = end - bus.checker.crc.width
  end <= capture.size
    and recorded == capture.field(check_start, bus.checker.crc.width)
    and computed == bus.checker.crc.bit_by_bit(capture, start + sync_bits, check_start)
}

pub spec fn verifies(capture: Capture, bus: Bus, start: Size) -> Bool {
  width = bus.checker.crc.width
  recorded = capture.field(end_at(capture, bus, start) - width, width)
  length_at(capture, bus, start) <= bus.max_length
    and has_checks(capture, bus, start, recorded, recorded)
}

pub spec fn Frame.is_read_from(self, capture: Capture, bus: Bus) -> Bool {
  @end == end_at(capture, bus, @start)
    and @sync_errors == sync.errors_at(capture, bus.sync_word, @start)
    and @address == address_at(capture, bus, @start)
    and @length == length_at(capture, bus, @start)
}

// A length is only known if the whole header is in the capture.
pub spec fn has_length(capture: Capture, bus: Bus, start: Size, length: u32) -> Bool {
  payload_start_at(bus, start) <= capture.size and length == length_at(capture, bus, start)
}

// The fault is true, and none that comes before it in Fault is.
pub spec fn Fault.is_first_at(self, capture: Capture, bus: Bus, start: Size) -> Bool {
  match self {
    :header_cut_short => payload_start_at(bus, start) > capture.size
    :too_long(length) => has_length(capture, bus, start, length) and length > bus.max_length
    :body_cut_short(length) => has_length(capture, bus, start, length)
      and length <= bus.max_length
      and end_at(capture, bus, start) > capture.size
    :bad_check(recorded, computed) => length_at(capture, bus, start) <= bus.max_length
      and has_checks(capture, bus, start, recorded, computed)
      and recorded != computed
  }
}

pub fn decode(capture: Capture, bus: Bus, edit checks: check.Index, found: Match) -> Verdict {
  proved require checks.capture == capture and checks.checker == bus.checker
  proved require found.start <= capture.size and found.is_read_from(capture, bus.sync_word)
  claim (result is :verified(_)) == verifies(capture, bus, found.start)
  claim if result is :verified(frame) {
    frame.start == found.start and frame.is_read_from(capture, bus)
  }

  claim if result is :faulty(fault) { fault.is_first_at(capture, bus, found.start) }
  claim checks.capture == capture and checks.checker == bus.checker

  header_start = found.start + sync_bits
  payload_start = header_start + bus.address_bits + bus.length_bits
  if payload_start > capture.size { return :faulty(:header_cut_short) }

  proof word_across(capture, header_start, bus.address_bits)
  address = header_field(found.header, 0, bus.address_bits)
  length = header_field(found.header, bus.address_bits, bus.length_bits)
  if length > bus.max_length { return :faulty(:too_long(length)) }

  check_start = payload_start + 8 * Int(length)
  end = check_start + bus.checker.crc.width
  if end > capture.size { return :faulty(:body_cut_short(length)) }

  recorded = capture.field(check_start, bus.checker.crc.width)
  computed = checks.compute(header_start, check_start)
  if recorded != computed { return :faulty(:bad_check(recorded, computed)) }

  :verified(Frame { start: found.start, end, sync_errors: found.errors, address, length })
}

inline fn header_field(header: u64, offset: Int, width: Width) -> u32 {
  require 0 <= offset <= 32

  u32.wrap(header >> (32 - offset)) >> (32 - width)
}

// Returns the first `count` bytes of the payload of a frame at `start`.
pub fn payload_at(capture: Capture, bus: Bus, start: Size, count: u32) -> List<u8> {
  require start + 8 * Int(count) <= capture.size
  claim result.size == count
  claim every index, byte in result {
    byte == capture.field(payload_start_at(bus, start) + 8 * index, 8)
  }

  payload_start = start + sync_bits + bus.address_bits + bus.length_bits
  List.filled_by(count, index => u8(capture.field(payload_start + 8 * index, 8)))
}
