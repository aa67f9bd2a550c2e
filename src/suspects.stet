// Narrows the search for repairs to the offsets and the damages that are worth trying.
part proofs/suspects

import ./bus { Bus }
import ./capture { Capture, Position, word_across }
import ./check { mismatches_agree, mismatches_differ_by_a_flip, only_itself_cancels }
import ./damage { Damage, Kind, fields_agree, mend }
import ./fit { Site, max_repair_length }
import ./sync { Errors, sync_bits }

const kinds: [Kind; 3] = [:flipped, :dropped(0), :dropped(1)]

// Returns the first offset in the gap, from `from` on, whose bits are a sync match or one damage
// away from the sync word. That's the gap's end if there's none.
pub fn next_start(
  capture: Capture,
  sync_word: u32,
  max_errors: Errors,
  from: Size,
  gap_end: Size,
) -> Size {
  require from <= gap_end
  claim from <= result <= gap_end
  claim every start in from..result { not is_near(capture.word(start), sync_word, max_errors) }

  for first in from..gap_end by 32 {
    bits = u64(capture.word(first)) << 32 | u64(capture.word(first + 32))
    for offset in 0..32 {
      invariant every start in from..first + offset {
        not is_near(capture.word(start), sync_word, max_errors)
      }

      proof word_across(capture, first, offset)
      if is_near(u32.wrap(bits >> (32 - offset)), sync_word, max_errors) {
        return min(first + offset, gap_end)
      }
    }
  }

  gap_end
}

// Whether the word is a sync match, or is one flip or one drop from the sync word.
//
// A drop leaves the sync word's bits before it in step, and those after it one place early. So a
// drop explains the word if no bit that's wrong in step comes before the last that's wrong a place
// early.
pub inline fn is_near(word: u32, sync_word: u32, max_errors: Errors) -> Bool {
  wrong_in_step = word ^ sync_word
  is_match_or_flip = wrong_in_step.count_ones() <= max(max_errors, 1)

  // The sync word's first bit, which is the highest, has no earlier place. So it counts as wrong,
  // and there's always a last wrong bit.
  wrong_early = ((word >> 1) ^ sync_word) | 1 << 31

  // A number and its negative have just one set bit in common, which is their lowest.
  last_wrong_early = wrong_early & (0 -% wrong_early)

  // If no higher bit is wrong in step, that mask is less than twice this bit. Doubling could
  // overflow, so the mask is halved.
  is_one_drop_away = wrong_in_step >> 1 < last_wrong_early

  // This runs at every offset of every gap, and `|` needs no branch, as `or` would.
  is_match_or_flip | is_one_drop_away
}

pub spec fn are_effects_on(effects: [u32], bus: Bus) -> Bool {
  effects.size == bus.address_bits + bus.length_bits + 8 * 256 + bus.checker.crc.width
    and every distance, effect in effects { effect == bus.checker.crc.flip_effect(distance) }
}

// The effect of flipping each bit of the longest frame that's repaired, counting back from its end.
pub fn effects_on(bus: Bus) -> List<u32> {
  claim are_effects_on(result, bus)

  header_bits = bus.address_bits + bus.length_bits
  bus.checker.flip_effects(header_bits + 8 * max_repair_length + bus.checker.crc.width)
}

// Returns every damage that might fit, in no special order. Drops from one run of equal bits give
// the same frame, so only the first in the sync word and the first after it are listed.
pub fn at(site: Site, effects: [u32]) -> List<Damage> {
  proved require are_effects_on(effects, site.bus)
  claim every damage: Damage {
    if site.fits(damage) and not site.continues_a_run(damage) { result.has(damage) }
  }

  var suspects = in_sync_word(site)
  if (site.capture.word(site.start) ^ site.bus.sync_word).count_ones() > site.max_errors {
    return suspects
  }

  // This run begins in the sync word, which can't be mended if it has errors.
  header_start = site.header_start()
  suspects.push(drop_within_run(site.capture, header_start))

  // Each of these gives a length of its own, and so has to be checked on its own.
  for at in site.length_start()..site.payload_start() {
    invariant every done in site.length_start()..at {
      suspects.has(flip_at(done)) and suspects.has(drop_starting_run(site.capture, done))
    }

    suspects.push(flip_at(at))
    suspects.push(drop_starting_run(site.capture, at))
  }

  // A drop in the address puts the length out of step, and one after the length doesn't.
  suspects.append(flips(site, effects))
  suspects.append(drops(site, effects, header_start, site.length_start()))
  suspects.append(drops(site, effects, site.payload_start(), site.gap_end + 1))
  proof that_is_all(site, suspects)
  suspects
}

// Returns the damages that would leave the sync word exact.
fn in_sync_word(site: Site) -> List<Damage> {
  claim every damage: Damage {
    if is_fitting_in_sync_word(site, damage) { result.has(damage) }
  }

  var found = List<Damage>()
  word = site.capture.word(site.start)
  prove every damage: Damage {
    if site.fits(damage) and damage.at < site.header_start() {
      mend(word, damage.at - site.start, damage.kind) == site.bus.sync_word
    }
  } by {
    no_errors_is_exact(damage.mended_word(site.capture, site.start), site.bus.sync_word)
  }

  for offset in 0..sync_bits {
    for index, kind in kinds {
      invariant every damage: Damage {
        if is_fitting_in_sync_word(site, damage)
            and (damage.at < site.start + offset
              or damage.at == site.start + offset and kinds[..index].has(damage.kind)) {
          found.has(damage)
        }
      }

      if mend(word, offset, kind) != site.bus.sync_word { continue }

      suspect = Damage { at: site.start + offset, kind }
      if offset == 0 or suspect != drop_within_run(site.capture, suspect.at) { found.push(suspect) }
    }
  }

  found
}

inline fn flip_at(at: Position) -> Damage { Damage { at, kind: :flipped } }

// The drop at `at` of a bit that's the same as the one before it.
inline fn drop_within_run(capture: Capture, at: Position) -> Damage {
  require at > 0

  Damage { at, kind: :dropped(capture.bit(at - 1)) }
}

// The drop at `at` of a bit that differs from the one before it.
inline fn drop_starting_run(capture: Capture, at: Position) -> Damage {
  require at > 0

  Damage { at, kind: :dropped(1 - capture.bit(at - 1)) }
}

// Returns the flips that would cancel the mismatch of the frame as it stands.
fn flips(site: Site, effects: [u32]) -> List<Damage> {
  proved require are_effects_on(effects, site.bus)
  claim every at: Position {
    if is_fitting_flip(site, at) { result.has(flip_at(at)) }
  }

  // Mending the sync word leaves the rest as it stands.
  harmless = flip_at(site.start)
  prove every at: Position {
    if is_fitting_flip(site, at) {
      site.check_start(harmless) is some(start) and flip_cancels(site, at, start)
    }
  } by {
    a_fitting_flip_cancels(site, at)
  }

  check_start = site.check_start(harmless) else return []
  end = check_start + site.bus.checker.crc.width
  mismatch = site.bus.checker.mismatch(site.capture, harmless, site.header_start(), check_start)
  var found = List<Damage>()
  for at in site.header_start()..end {
    invariant every done in site.header_start()..at {
      if is_fitting_flip(site, done) { found.has(flip_at(done)) }
    }

    if effects[end - 1 - at] == mismatch { found.push(flip_at(at)) }
  }

  found
}

// Returns the drops from `from` up to `until` that would leave no mismatch. Moving a drop on by a
// bit flips at most one mended bit, so only one CRC is worked out.
fn drops(site: Site, effects: [u32], from: Position, until: Position) -> List<Damage> {
  proved require are_effects_on(effects, site.bus) and from >= site.header_start()

  // They all give one length.
  proved require until <= site.length_start() or from >= site.payload_start()
  claim every at in from..until {
    if site.fits(drop_starting_run(site.capture, at)) {
      result.has(drop_starting_run(site.capture, at))
    }
  }

  repeated = drop_within_run(site.capture, from)
  prove every at in from..until {
    if site.fits(drop_starting_run(site.capture, at)) {
      site.check_start(repeated) is some(start) and drop_verifies(site, at, start)
    }
  } by {
    a_fitting_drop_verifies(site, from, at)
  }

  check_start = site.check_start(repeated) else return []
  end = check_start + site.bus.checker.crc.width
  var mismatch = site.bus.checker.mismatch(site.capture, repeated, site.header_start(), check_start)
  var found = List<Damage>(), previous = site.capture.bit(from - 1)
  for at in from..min(until, end) {
    invariant previous == site.capture.bit(at - 1)
    invariant mismatch == mismatch_of(site, drop_within_run(site.capture, at), check_start)
    invariant every done in from..at {
      if site.fits(drop_starting_run(site.capture, done)) {
        found.has(drop_starting_run(site.capture, done))
      }
    }

    proof a_drop_moves_on(site, at, check_start)
    effect = effects[end - 1 - at]
    if effect == mismatch { found.push(drop_starting_run(site.capture, at)) }

    bit = site.capture.bit(at)
    mismatch ^= if bit == previous { 0 } else { effect }
    previous = bit
  }

  found
}
