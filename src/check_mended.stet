// Checks a frame as it would be with one damaged bit undone.
part of check

// The CRC of the mended bits from `start` up to `end`, worked out a bit at a time.
pub spec fn Crc.of_mended(
  self,
  capture: Capture,
  damage: Damage,
  start: Position,
  end: Int,
) -> u32 {
  @finish(after_mended(@at_top(@initial), capture, damage, start, end, @at_top(@polynomial)))
}

pub spec fn Crc.mismatch_of(
  self,
  capture: Capture,
  damage: Damage,
  start: Position,
  end: Position,
) -> u32 {
  @of_mended(capture, damage, start, end) ^ damage.mended_field(capture, end, @width)
}

// Returns the bits in which the check field at `end` differs from the CRC of the run from `start`
// up to it, once the damage is undone. So it's 0 if the field verifies.
pub fn Checker.mismatch(
  self,
  capture: Capture,
  damage: Damage,
  start: Position,
  end: Position,
) -> u32 {
  require start <= end
  claim result == @crc.mismatch_of(capture, damage, start, end)

  polynomial = @polynomial()
  var register = @crc.at_top(@crc.initial), at = start
  spec initial = register
  while at < end {
    invariant register == after_mended(initial, capture, damage, start, at, polynomial)

    if at + 8 <= end {
      byte = u8(damage.mended_field(capture, at, 8))
      prove every k in 0..9 {
        after_mended(initial, capture, damage, start, at + k, polynomial)
          == shifted_in(register, byte, k, polynomial)
      }

      proof table_takes_a_byte(register, byte, polynomial)
      register = (register <<% 8) ^ @table[u8(register >> 24) ^ byte]
      at += 8
    } else {
      register = shift_in(register, damage.mended_bit(capture, at), polynomial)
      at += 1
    }
  }

  @crc.finish(register) ^ damage.mended_field(capture, end, @crc.width)
}

// The bit is in the check field if fewer than its width come after it, and else in the CRC's run.
pub spec fn Crc.flip_effect(self, distance: Int) -> u32 {
  if distance < @width { return u32(1) << max(distance, 0) }
  after_zeros(@at_top(@polynomial), distance - @width, @at_top(@polynomial)) >> (32 - @width)
}

// What flipping one bit does to a mismatch. A CRC is linear, so that depends only on how many of
// the frame's bits come after it, which is the index here.
pub fn Checker.flip_effects(self, count: Size) -> List<u32> {
  claim result.size == count
  claim every distance, effect in result { effect == @crc.flip_effect(distance) }

  var effects = List<u32>(), register = @polynomial()
  for distance in 0..count {
    invariant register == after_zeros(@polynomial(), distance - @crc.width, @polynomial())

    if distance < @crc.width {
      effects.push(u32(1) << distance)
    } else {
      effects.push(register >> (32 - @crc.width))
      register = shift_in(register, 0, @polynomial())
    }
  }

  effects
}
