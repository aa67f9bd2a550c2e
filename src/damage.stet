// One flipped or dropped bit, and how a capture reads once that's undone. Offsets here are those of
// the mended bits, so past a drop they're one more than the capture's.
part proofs/damage

import ./capture { Capture, Position, Width, same_field_bits }

pub type Bit = u8 where it <= 1
pub type Kind = flipped | dropped(Bit)

// A dropped bit was sent just before the one that the capture has at `at`.
pub data Damage { at: Position, kind: Kind }

// How many fewer bits the capture has than were sent.
pub inline fn Damage.lost_bits(self) -> Int { Int(@kind is :dropped(_)) }

// The definition. Returns 0 or 1.
pub inline fn Damage.mended_bit(self, capture: Capture, at: Int) -> u8 {
  require at >= 0

  if at < @at { return capture.bit(at) }
  match @kind {
    :flipped => if at == @at { 1 - capture.bit(at) } else { capture.bit(at) }
    :dropped(bit) => if at == @at { bit } else { capture.bit(at - 1) }
  }
}

// Returns the 32 mended bits that start at any offset, with the first as the highest.
pub inline fn Damage.mended_word(self, capture: Capture, at: Position) -> u32 {
  claim every k in 0..32 { (result >> (31 - k)) & 1 == @mended_bit(capture, at + k) }

  if at > @at { return capture.word(at - @lost_bits()) }
  if at + 32 <= @at { return capture.word(at) }
  mend(capture.word(at), @at - at, @kind)
}

// Undoes damage that's `offset` bits into a word. A dropped bit pushes the word's last one out.
pub inline fn mend(word: u32, offset: Int, kind: Kind) -> u32 {
  require 0 <= offset < 32
  claim every k in 0..32 {
    (result >> (31 - k)) & 1
      == if k < offset {
        (word >> (31 - k)) & 1
      } else if kind is :dropped(bit) {
        if k == offset { u32(bit) } else { (word >> (32 - k)) & 1 }
      } else {
        ((word >> (31 - k)) & 1) ^ u32(k == offset)
      }
  }

  place = u32(1) << (31 - offset)
  after = place - 1
  match kind {
    :flipped => word ^ place
    :dropped(bit) =>
      word & ~(place | after) | (if bit == 1 { place } else { 0 }) | (word >> 1) & after
  }
}

// Returns the number that `width` mended bits make, with the first as the highest.
pub inline fn Damage.mended_field(self, capture: Capture, at: Position, width: Width) -> u32 {
  claim u64(result) >> width == 0
  claim every k in 0..width {
    (result >> (width - 1 - k)) & 1 == @mended_bit(capture, at + k)
  }

  @mended_word(capture, at) >> (32 - width)
}

// The capture is what this damage leaves of the bits that were sent.
pub spec fn Damage.turns(self, sent: Capture, capture: Capture) -> Bool {
  match @kind {
    :flipped => sent.size == capture.size
      and every at in 0..capture.size { (capture.bit(at) != sent.bit(at)) == (at == @at) }
    :dropped(bit) => sent.size == capture.size + 1
      and sent.bit(@at) == bit
      and every at in 0..capture.size {
        capture.bit(at) == sent.bit(if at < @at { at } else { at + 1 })
      }
  }
}
