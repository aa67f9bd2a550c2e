// Decides whether undoing one damage gives a frame, and reads what that frame says.
part fit_rules

import ./bus { Bus }
import ./capture { Capture, Position }
import ./check { crc_is_restored, only_itself_cancels }
import ./damage { Damage, field_is_restored }
import ./frame { address_at, end_at, length_at, payload_start_at, verifies }
import ./sync { Errors, sync_bits }

// The longest payload that's repaired, in bytes.
pub const max_repair_length = 256

// A repair takes the capture's bits from `start` up to `end`.
pub data Repair {
  start: Size,
  end: Size,
  damage: Damage,
  sync_errors: Errors,  // Those that are left after the repair.
  address: u32,
  payload: List<u8>,
} where payload.size <= max_repair_length

// An offset where a frame might start, and the end of the gap that it's in.
pub data Site {
  capture: read Capture,
  bus: read Bus,
  max_errors: Errors,
  start: Size,
  gap_end: Size,
}

pub inline fn Site.header_start(self) -> Position { @start + sync_bits }
pub inline fn Site.length_start(self) -> Position { @header_start() + @bus.address_bits }
pub inline fn Site.payload_start(self) -> Position { @length_start() + @bus.length_bits }

pub inline fn Site.mended_length(self, damage: Damage) -> u32 {
  damage.mended_field(@capture, @length_start(), @bus.length_bits)
}

// Where the check field would start, if the length is allowed and the frame would be in the gap.
pub fn Site.check_start(self, damage: Damage) -> Position? {
  length = @mended_length(damage)
  if length > @bus.max_length or length > max_repair_length { return none }

  check_start = @payload_start() + 8 * Int(length)
  if check_start + @bus.checker.crc.width - damage.lost_bits() > @gap_end { return none }
  check_start
}

// Returns the frame that undoing the damage gives, if that fits here.
pub fn Site.repair(self, damage: Damage) -> Repair? {
  claim (result is not none) == @fits(damage)
  claim if result is some(repair) { repair.damage == damage and repair.is_read_from(self) }

  sync_errors = (damage.mended_word(@capture, @start) ^ @bus.sync_word).count_ones()
  allowed_errors = if damage.at < @header_start() { 0 } else { @max_errors }
  if sync_errors > allowed_errors { return none }

  check_start = try @check_start(damage)
  mended_end = check_start + @bus.checker.crc.width
  if damage.at < @start or damage.at >= mended_end { return none }

  // The mismatch is 0 just if the check field is the CRC.
  proof only_itself_cancels(
    @bus.checker.crc.of_mended(@capture, damage, @header_start(), check_start),
    damage.mended_field(@capture, check_start, @bus.checker.crc.width),
  )

  if @bus.checker.mismatch(@capture, damage, @header_start(), check_start) != 0 { return none }

  Repair {
    start: @start,
    end: mended_end - damage.lost_bits(),
    damage,
    sync_errors,
    address: damage.mended_field(@capture, @header_start(), @bus.address_bits),
    payload: List.filled_by(@mended_length(damage), index => {
      u8(damage.mended_field(@capture, @payload_start() + 8 * index, 8))
    }),
  }
}
