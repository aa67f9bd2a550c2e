// Checks a frame as it would be with one damaged bit undone.
part of check

// Returns the bits in which the check field at `end` differs from the CRC of the run from `start`
// up to it, once the damage is undone. So it's 0 if the field verifies.
pub fn Checker.mismatch(
  self,
  capture: Capture,
  damage: Damage,
  start: Position,
  end: Position,
) -> u32 {
  require start <= end

  polynomial = @polynomial()
  var register = @crc.at_top(@crc.initial), at = start
  while at < end {
    if at + 8 <= end {
      byte = u8(damage.mended_field(capture, at, 8))
      register = (register <<% 8) ^ @table[u8(register >> 24) ^ byte]
      at += 8
    } else {
      register = shift_in(register, damage.mended_bit(capture, at), polynomial)
      at += 1
    }
  }

  @crc.finish(register) ^ damage.mended_field(capture, end, @crc.width)
}

// What flipping one bit does to a mismatch. A CRC is linear, so that depends only on how many of
// the frame's bits come after it, which is the index here.
pub fn Checker.flip_effects(self, count: Size) -> List<u32> {
  var effects = List<u32>(), register = @polynomial()
  for distance in 0..count {
    if distance < @crc.width {
      effects.push(u32(1) << distance)
    } else {
      effects.push(register >> (32 - @crc.width))
      register = shift_in(register, 0, @polynomial())
    }
  }

  effects
}
