// How mended fields compare with what was sent, and with those that another damage gives.
part of damage

pub proof fn field_is_restored(
  damage: Damage,
  sent: Capture,
  capture: Capture,
  at: Position,
  width: Width,
) {
  require damage.turns(sent, capture), damage.at < sent.size, at + width <= sent.size
  claim damage.mended_field(capture, at, width) == sent.field(at, width)

  same_field_bits(damage.mended_field(capture, at, width), sent.field(at, width), width)
}

// Undoing `b` gives, `distance` bits on, the bits that undoing `a` gives from `start` up to `end`.
pub spec fn agree(
  capture: Capture,
  a: Damage,
  b: Damage,
  start: Int,
  end: Int,
  distance: Int,
) -> Bool {
  start >= 0 and start + distance >= 0 and every at in start..end {
    a.mended_bit(capture, at) == b.mended_bit(capture, at + distance)
  }
}

// Undoing either damage gives the same bits from `start` up to `end`, apart from the one at `odd`.
pub spec fn differ_only_at(
  capture: Capture,
  a: Damage,
  b: Damage,
  start: Int,
  end: Int,
  odd: Int,
) -> Bool {
  every at in max(start, 0)..end {
    (a.mended_bit(capture, at) != b.mended_bit(capture, at)) == (at == odd)
  }
}

pub proof fn fields_agree(
  capture: Capture,
  a: Damage,
  b: Damage,
  at: Position,
  width: Width,
  distance: Int,
) {
  require at + distance <= 1 << 60, agree(capture, a, b, at, at + width, distance)
  claim a.mended_field(capture, at, width) == b.mended_field(capture, at + distance, width)

  same_field_bits(
    a.mended_field(capture, at, width),
    b.mended_field(capture, at + distance, width),
    width,
  )
}

pub proof fn fields_differ_by_a_bit(
  capture: Capture,
  a: Damage,
  b: Damage,
  at: Position,
  width: Width,
  odd: Int,
) {
  require at <= odd < at + width, differ_only_at(capture, a, b, at, at + width, odd)
  claim a.mended_field(capture, at, width) ^ b.mended_field(capture, at, width)
    == u32(1) << (at + width - 1 - odd)

  one_field_bit(
    a.mended_field(capture, at, width),
    b.mended_field(capture, at, width),
    width,
    odd - at,
  )
}

proof fn one_field_bit(a: u32, b: u32, width: Width, odd: Int) {
  require u64(a) >> width == 0, u64(b) >> width == 0, 0 <= odd < width
  require every k in 0..width {
    ((a >> (width - 1 - k)) & 1 != (b >> (width - 1 - k)) & 1) == (k == odd)
  }

  claim a ^ b == u32(1) << (width - 1 - odd)

  same_field_bits(a ^ b, u32(1) << (width - 1 - odd), width)
}
