// One flipped or dropped bit, and how a capture reads once that's undone. Offsets here are those of
// the mended bits, so past a drop they're one more than the capture's.
import ./capture { Capture, Position, Width, same_field_bits }

pub type Bit = u8 where it <= 1
pub type Kind = flipped | dropped(Bit)

// A dropped bit was sent just before the one that the capture has at `at`.
pub data Damage { at: Position, kind: Kind }

// How many fewer bits the capture has than were sent.
pub inline fn Damage.lost_bits(self) -> Int { Int(@kind is :dropped(_)) }

// The definition. Returns 0 or 1.
pub inline fn Damage.mended_bit(self, capture: Capture, at: Int) -> u8 {
  require at >= 0

  if at < @at { return capture.bit(at) }
  match @kind {
    :flipped => if at == @at { 1 - capture.bit(at) } else { capture.bit(at) }
    :dropped(bit) => if at == @at { bit } else { capture.bit(at - 1) }
  }
}

// Returns the 32 mended bits that start at any offset, with the first as the highest.
pub inline fn Damage.mended_word(self, capture: Capture, at: Position) -> u32 {
  claim every k in 0..32 { (result >> (31 - k)) & 1 == @mended_bit(capture, at + k) }

  if at > @at { return capture.word(at - @lost_bits()) }
  if at + 32 <= @at { return capture.word(at) }
  mend(capture.word(at), @at - at, @kind)
}

// Undoes damage that's `offset` bits into a word. A dropped bit pushes the word's last one out.
pub inline fn mend(word: u32, offset: Int, kind: Kind) -> u32 {
  require 0 <= offset < 32
  claim every k in 0..32 {
    (result >> (31 - k)) & 1
      == if k < offset {
        (word >> (31 - k)) & 1
      } else if kind is :dropped(bit) {
        if k == offset { u32(bit) } else { (word >> (32 - k)) & 1 }
      } else {
        ((word >> (31 - k)) & 1) ^ u32(k == offset)
      }
  }

  place = u32(1) << (31 - offset)
  after = place - 1
  match kind {
    :flipped => word ^ place
    :dropped(bit) =>
      word & ~(place | after) | (if bit == 1 { place } else { 0 }) | (word >> 1) & after
  }
}

// Returns the number that `width` mended bits make, with the first as the highest.
pub inline fn Damage.mended_field(self, capture: Capture, at: Position, width: Width) -> u32 {
  claim u64(result) >> width == 0
  claim every k in 0..width {
    (result >> (width - 1 - k)) & 1 == @mended_bit(capture, at + k)
  }

  @mended_word(capture, at) >> (32 - width)
}

// The capture is what this damage leaves of the bits that were sent.
pub spec fn Damage.turns(self, sent: Capture, capture: Capture) -> Bool {
  match @kind {
    :flipped => sent.size == capture.size
      and every at in 0..capture.size { (capture.bit(at) != sent.bit(at)) == (at == @at) }
    :dropped(bit) => sent.size == capture.size + 1
      and sent.bit(@at) == bit
      and every at in 0..capture.size {
        capture.bit(at) == sent.bit(if at < @at { at } else { at + 1 })
      }
  }
}

pub proof fn bit_is_restored(damage: Damage, sent: Capture, capture: Capture, at: Int) {
  require damage.turns(sent, capture), damage.at < sent.size, 0 <= at < sent.size
  claim damage.mended_bit(capture, at) == sent.bit(at)

  prove if at > damage.at and damage.kind is :dropped(_) { capture.bit(at - 1) == sent.bit(at) }
}

pub proof fn field_is_restored(
  damage: Damage,
  sent: Capture,
  capture: Capture,
  at: Position,
  width: Width,
) {
  require damage.turns(sent, capture), damage.at < sent.size, at + width <= sent.size
  claim damage.mended_field(capture, at, width) == sent.field(at, width)

  prove every k in 0..width { damage.mended_bit(capture, at + k) == sent.bit(at + k) } by {
    bit_is_restored(damage, sent, capture, at + k)
  }

  same_field_bits(damage.mended_field(capture, at, width), sent.field(at, width), width)
}

// Undoing either damage gives the same bits from `start` up to `end`.
pub spec fn agree(capture: Capture, a: Damage, b: Damage, start: Int, end: Int) -> Bool {
  every at in max(start, 0)..end { a.mended_bit(capture, at) == b.mended_bit(capture, at) }
}

// They give the same bits there, apart from the one at `odd`.
pub spec fn differ_only_at(
  capture: Capture,
  a: Damage,
  b: Damage,
  start: Int,
  end: Int,
  odd: Int,
) -> Bool {
  every at in max(start, 0)..end {
    (a.mended_bit(capture, at) != b.mended_bit(capture, at)) == (at == odd)
  }
}

pub proof fn fields_agree(capture: Capture, a: Damage, b: Damage, at: Position, width: Width) {
  require agree(capture, a, b, at, at + width)
  claim a.mended_field(capture, at, width) == b.mended_field(capture, at, width)

  same_field_bits(a.mended_field(capture, at, width), b.mended_field(capture, at, width), width)
}

pub proof fn fields_differ_by_a_bit(
  capture: Capture,
  a: Damage,
  b: Damage,
  at: Position,
  width: Width,
  odd: Int,
) {
  require at <= odd < at + width, differ_only_at(capture, a, b, at, at + width, odd)
  claim a.mended_field(capture, at, width) ^ b.mended_field(capture, at, width)
    == u32(1) << (at + width - 1 - odd)

  one_field_bit(
    a.mended_field(capture, at, width),
    b.mended_field(capture, at, width),
    width,
    odd - at,
  )
}

proof fn one_field_bit(a: u32, b: u32, width: Width, odd: Int) {
  require u64(a) >> width == 0, u64(b) >> width == 0, 0 <= odd < width
  require every k in 0..width {
    ((a >> (width - 1 - k)) & 1 != (b >> (width - 1 - k)) & 1) == (k == odd)
  }

  claim a ^ b == u32(1) << (width - 1 - odd)

  place = u32(1) << (width - 1 - odd)
  prove every k in 0..width {
    ((a ^ b) >> (width - 1 - k)) & 1 == (place >> (width - 1 - k)) & 1
  } by {
    xor_bit(a, b, width - 1 - k, width - 1 - odd)
  }

  same_field_bits(a ^ b, place, width)
}

proof fn xor_bit(a: u32, b: u32, shift: Int, odd: Int) {
  require 0 <= shift < 32, 0 <= odd < 32
  claim ((a ^ b) >> shift) & 1 == u32((a >> shift) & 1 != (b >> shift) & 1)
  claim ((u32(1) << odd) >> shift) & 1 == u32(shift == odd)
}
