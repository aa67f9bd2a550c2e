// One flipped or dropped bit, and how a capture reads once that's undone. Offsets here are those of
// the mended bits, so past a drop they're one more than the capture's.
import ./capture { Capture, Position, Width }

pub type Bit = u8 where it <= 1
pub type Kind = flipped | dropped(Bit)

// A dropped bit was sent just before the one that the capture has at `at`.
pub data Damage { at: Position, kind: Kind }

// How many fewer bits the capture has than were sent.
pub inline fn Damage.lost_bits(self) -> Int { Int(@kind is :dropped(_)) }

// The definition. Returns 0 or 1.
pub inline fn Damage.mended_bit(self, capture: Capture, at: Int) -> u8 {
  require at >= 0

  if at < @at { return capture.bit(at) }
  match @kind {
    :flipped => if at == @at { 1 - capture.bit(at) } else { capture.bit(at) }
    :dropped(bit) => if at == @at { bit } else { capture.bit(at - 1) }
  }
}

// Returns the 32 mended bits that start at any offset, with the first as the highest.
pub inline fn Damage.mended_word(self, capture: Capture, at: Position) -> u32 {
  if at > @at { return capture.word(at - @lost_bits()) }
  if at + 32 <= @at { return capture.word(at) }
  mend(capture.word(at), @at - at, @kind)
}

// Undoes damage that's `offset` bits into a word. A dropped bit pushes the word's last one out.
pub inline fn mend(word: u32, offset: Int, kind: Kind) -> u32 {
  require 0 <= offset < 32

  place = u32(1) << (31 - offset)
  after = place - 1
  match kind {
    :flipped => word ^ place
    :dropped(bit) =>
      word & ~(place | after) | (if bit == 1 { place } else { 0 }) | (word >> 1) & after
  }
}

// Returns the number that `width` mended bits make, with the first as the highest.
pub inline fn Damage.mended_field(self, capture: Capture, at: Position, width: Width) -> u32 {
  @mended_word(capture, at) >> (32 - width)
}
