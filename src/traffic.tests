// Generates buses, damaged traffic and their files, for the tests that compare with the model.
import sim
import ./bus { Bus }
import ./check { Checker, Crc }
import ./sender { digits, dropped, flipped, frame_digits, number, packed }

fn any_bits(width: Int) -> u32 { u32(Sim.below(1 << width)) }

// Narrow check fields and repetitive sync words make false frames and overlaps common.
pub fn any_bus() -> Bus {
  width = 1 + Sim.below(sim.one_of([3, 32]))
  length_bits = sim.one_of([1 + Sim.below(9), 1 + Sim.below(32), 32])
  longest = u32((1 << length_bits) - 1)
  Bus {
    sync_word: sim.one_of([0, 0xaaaa_aaaa, 0x1acf_fc1d, any_bits(32)]),
    address_bits: 1 + Sim.below(32),
    length_bits,
    max_length: min(longest, sim.one_of([0, 2, 3, 20, longest, longest])),
    checker: Checker(Crc {
      width,
      polynomial: max(any_bits(width), 1),
      initial: sim.one_of([0, any_bits(width)]),
      final_xor: sim.one_of([0, any_bits(width)]),
    }),
  }
}

// The model divides all the payload that each match claims, so a low limit keeps it quick.
pub fn any_quick_bus() -> Bus {
  on = any_bus()
  Bus { ..on, max_length: min(on.max_length, 20) }
}

pub type Piece = intact | flipped_bit | dropped_bit | cut_short | nested | noise

// On some buses, the model's time grows with the square of the traffic.
pub type Pieces = List<Piece> where it.size <= 60

// The model of --repair tries three damages for each bit of each frame that might be there.
pub type FewPieces = List<Piece> where it.size <= 8

pub fn any_short_bus() -> Bus {
  on = any_bus()
  Bus { ..on, max_length: min(on.max_length, 4) }
}

// Each payload is at most a byte too long for the bus, so that many frames can be repaired.
pub fn any_short_traffic(pieces: [Piece], on: Bus) -> Text {
  pieces.map(piece => any_piece(piece, Sim.below(on.max_length + 2), on)).join("")
}

// A frame with as much of the payload as its length field can count. That may be over max_length.
fn frame_with(payload: [u8], on: Bus) -> Text {
  frame_digits(on, any_bits(on.address_bits), payload.first_items((1 << on.length_bits) - 1))
}

fn any_size() -> Int {
  sim.one_of([Sim.below(4), Sim.below(4), Sim.below(24), Sim.below(300)])
}

fn any_piece(piece: Piece, size: Int, on: Bus) -> Text {
  sent = frame_with(List.filled_by(size, _ => u8(any_bits(8))), on)
  at = Sim.below(sent.size)
  match piece {
    :intact => sent
    :flipped_bit => flipped(sent, sim.one_of([at, at % 32]))
    :dropped_bit => dropped(sent, at)
    :cut_short => sent[..sim.one_of([at, min(at, 32 + Sim.below(64))])]
    :nested => frame_with(packed(sent), on)
    :noise => digits(any_bits(12), 1)
  }
}

pub fn any_traffic(pieces: [Piece], on: Bus) -> Text {
  pieces.map(piece => any_piece(piece, any_size(), on)).join("")
}

// Its frames are short, so that a little idling is longer than any of them. Its sync word may
// repeat a shorter pattern.
pub fn any_idling_bus() -> Bus {
  on = any_bus()
  pattern = digits(any_bits(32), 32)[..1 << Sim.below(6)]
  Bus {
    ..on,
    sync_word: number(pattern.repeat(32 / pattern.size)),
    address_bits: 1 + Sim.below(8),
    length_bits: 1 + Sim.below(2),
    max_length: u32(Sim.below(2)),
  }
}

pub type Interruptions = List<Piece> where it.size <= 2

// It may stop anywhere in a word, so the idling after a piece needn't be in step with that before.
fn any_idling(on: Bus) -> Text { digits(on.sync_word, 32).repeat(8)[..Sim.below(257)] }

pub fn any_idle_traffic(pieces: [Piece], on: Bus) -> Text {
  any_idling(on) + pieces.map(piece => any_short_traffic([piece], on) + any_idling(on)).join("")
}

pub fn any_max_errors() -> Int { sim.one_of([0, 1, 3, 10, 32]) }

fn any_mark() -> Text { sim.one_of(["", "\u{feff}"]) }

fn any_line_break() -> Text { sim.one_of(["\n", "\r\n", "\r"]) }

// A line break, perhaps after a comment or before a blank line and a line of comment.
fn any_line_end() -> Text {
  before = sim.one_of(["", "", " # sync = 1", "\t{any_line_break()}{any_line_break()}#01"])
  before + any_line_break()
}

fn any_setting(key: Str, value: Int) -> Text {
  spelling = sim.one_of(["{value}", "0x{value.hex(1)}", "0b{u64(value).to_radix(2, 1)}"])
  "{sim.one_of(["", "\t"])}{key}{sim.one_of([" = ", "="])}{spelling}{any_line_end()}"
}

// The keys come in any order, and one that has its default value may be left out.
pub fn any_bus_file(on: Bus) -> Text {
  crc = on.checker.crc
  settings: List<(Text, Int, Int?)> = [
    ("sync", on.sync_word, none),
    ("address_bits", on.address_bits, none),
    ("length_bits", on.length_bits, none),
    ("max_length", on.max_length, (1 << on.length_bits) - 1),
    ("check_bits", crc.width, none),
    ("check_polynomial", crc.polynomial, none),
    ("check_initial", crc.initial, 0),
    ("check_final_xor", crc.final_xor, 0),
  ]

  var lines = List<Text>()
  for (key, value, default) in settings {
    if value == default and Sim.below(4) < 3 { continue }
    lines.insert(Sim.below(lines.size + 1), any_setting(key, value))
  }

  file = any_mark() + lines.join("")
  sim.one_of([file, file.trim_end()])
}

pub fn any_text_file(text: Str) -> Text {
  lines = text.bytes.chunks(1 + Sim.below(80)).map(line => line.utf8_lossy())
  any_mark() + lines.join(any_line_end())
}
