// Narrows the search for repairs to the offsets and the damages that are worth trying.
import ./bus { Bus }
import ./capture { Capture, Position }
import ./damage { Damage, Kind, mend }
import ./fit { Site, max_repair_length }
import ./sync { Errors, sync_bits }

const kinds: [Kind; 3] = [:flipped, :dropped(0), :dropped(1)]

// Returns the first offset in the gap, from `from` on, whose bits are a sync match or one damage
// away from the sync word. That's the gap's end if there's none.
pub fn next_start(
  capture: Capture,
  sync_word: u32,
  max_errors: Errors,
  from: Size,
  gap_end: Size,
) -> Size {
  require from <= gap_end
  claim from <= result <= gap_end

  for first in from..gap_end by 32 {
    bits = u64(capture.word(first)) << 32 | u64(capture.word(first + 32))
    for offset in 0..32 {
      if is_near(u32.wrap(bits >> (32 - offset)), sync_word, max_errors) {
        return min(first + offset, gap_end)
      }
    }
  }

  gap_end
}

// A drop leaves the bits before it in step with the sync word, and those after it one bit early. So
// no bit that's wrong in step comes before the last one that's wrong a bit early.
inline fn is_near(word: u32, sync_word: u32, max_errors: Errors) -> Bool {
  in_step = word ^ sync_word
  early = ((word >> 1) ^ sync_word) | 1 << 31
  (in_step.count_ones() <= max(max_errors, 1)) | (in_step >> 1 < early & (0 -% early))
}

pub spec fn are_effects_on(effects: [u32], bus: Bus) -> Bool {
  effects.size == bus.address_bits + bus.length_bits + 8 * 256 + bus.checker.crc.width
}

// The effect of flipping each bit of the longest frame that's repaired, counting back from its end.
pub fn effects_on(bus: Bus) -> List<u32> {
  claim are_effects_on(result, bus)

  header_bits = bus.address_bits + bus.length_bits
  bus.checker.flip_effects(header_bits + 8 * max_repair_length + bus.checker.crc.width)
}

// Returns every damage that might fit, in no special order. Drops from one run of equal bits give
// the same frame, so only the first after the sync word is listed.
pub fn at(site: Site, effects: [u32]) -> List<Damage> {
  proved require are_effects_on(effects, site.bus)

  var suspects = List<Damage>()
  word = site.capture.word(site.start)
  for offset in 0..sync_bits {
    for kind in kinds {
      if mend(word, offset, kind) == site.bus.sync_word {
        suspects.push(Damage { at: site.start + offset, kind })
      }
    }
  }

  if (word ^ site.bus.sync_word).count_ones() > site.max_errors { return suspects }

  // This run begins in the sync word, which can't be mended if it has errors.
  header_start = site.header_start()
  suspects.push(Damage { at: header_start, kind: :dropped(site.capture.bit(header_start - 1)) })

  // Each of these gives a length of its own, and so has to be checked on its own.
  for at in site.length_start()..site.payload_start() {
    suspects.push(Damage { at, kind: :flipped })
    suspects.push(drop_starting_run(site.capture, at))
  }

  // A drop in the address puts the length out of step, and one after the length doesn't.
  add_flips(edit suspects, site, effects)
  add_drops(edit suspects, site, effects, header_start, site.length_start())
  add_drops(edit suspects, site, effects, site.payload_start(), site.gap_end + 1)
  suspects
}

// The drop at `at` of a bit that differs from the one before it.
inline fn drop_starting_run(capture: Capture, at: Position) -> Damage {
  require at > 0

  Damage { at, kind: :dropped(1 - capture.bit(at - 1)) }
}

// Adds the flips that would cancel the mismatch of the frame as it stands.
fn add_flips(edit suspects: List<Damage>, site: Site, effects: [u32]) {
  proved require are_effects_on(effects, site.bus)

  // Mending the sync word leaves the rest as it stands.
  in_sync_word = Damage { at: site.start, kind: :flipped }
  check_start = site.check_start(in_sync_word) else return
  end = check_start + site.bus.checker.crc.width
  mismatch = site.bus.checker.mismatch(site.capture, in_sync_word, site.header_start(), check_start)
  for at in site.header_start()..end {
    if effects[end - 1 - at] == mismatch { suspects.push(Damage { at, kind: :flipped }) }
  }
}

// Adds the drops from `from` up to `until` that would leave no mismatch. They must all give one
// length. Moving a drop on by a bit flips at most one mended bit, so only one CRC is worked out.
fn add_drops(
  edit suspects: List<Damage>,
  site: Site,
  effects: [u32],
  from: Position,
  until: Position,
) {
  proved require are_effects_on(effects, site.bus) and from >= site.header_start()

  var previous = site.capture.bit(from - 1)
  repeated = Damage { at: from, kind: :dropped(previous) }
  check_start = site.check_start(repeated) else return
  end = check_start + site.bus.checker.crc.width

  // The mismatch if the bit before `at` was sent twice.
  var mismatch = site.bus.checker.mismatch(site.capture, repeated, site.header_start(), check_start)
  for at in from..min(until, end) {
    effect = effects[end - 1 - at]
    if effect == mismatch { suspects.push(drop_starting_run(site.capture, at)) }

    bit = site.capture.bit(at)
    mismatch ^= effect * u32(bit ^ previous)
    previous = bit
  }
}
