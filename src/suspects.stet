// Narrows the search for repairs to the offsets and the damages that are worth trying.
import ./capture { Capture }
import ./damage { Damage, Kind, mend }
import ./fit { Site, max_repair_length }
import ./sync { Errors, sync_bits }

const kinds: [Kind; 3] = [:flipped, :dropped(0), :dropped(1)]

// Returns the first offset in the gap, from `from` on, whose bits are a sync match or one damage
// away from the sync word. That's the gap's end if there's none.
pub fn next_start(
  capture: Capture,
  sync_word: u32,
  max_errors: Errors,
  from: Size,
  gap_end: Size,
) -> Size {
  for first in from..gap_end by 32 {
    bits = u64(capture.word(first)) << 32 | u64(capture.word(first + 32))
    for offset in 0..32 {
      if is_near(u32.wrap(bits >> (32 - offset)), sync_word, max_errors) {
        return min(first + offset, gap_end)
      }
    }
  }

  gap_end
}

// A drop leaves the bits before it in step with the sync word, and those after it one bit early. So
// no bit that's wrong in step comes before the last one that's wrong a bit early.
inline fn is_near(word: u32, sync_word: u32, max_errors: Errors) -> Bool {
  in_step = word ^ sync_word
  early = ((word >> 1) ^ sync_word) | 1 << 31
  (in_step.count_ones() <= max(max_errors, 1)) | (in_step >> 1 < early & (0 -% early))
}

pub fn at(site: Site) -> List<Damage> {
  var suspects = List<Damage>()
  word = site.capture.word(site.start)
  for offset in 0..sync_bits {
    for kind in kinds {
      if mend(word, offset, kind) == site.bus.sync_word {
        suspects.push(Damage { at: site.start + offset, kind })
      }
    }
  }

  if (word ^ site.bus.sync_word).count_ones() > site.max_errors { return suspects }

  end = site.payload_start() + 8 * max_repair_length + site.bus.checker.crc.width
  for at in site.header_start()..min(end, site.gap_end + 1) {
    for kind in kinds { suspects.push(Damage { at, kind }) }
  }

  suspects
}
