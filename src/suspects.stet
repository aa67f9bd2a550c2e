// Lists the damages that are worth trying at a site.
import ./damage { Damage, Kind, mend }
import ./fit { Site, max_repair_length }
import ./sync { sync_bits }

const kinds: [Kind; 3] = [:flipped, :dropped(0), :dropped(1)]

pub fn at(site: Site) -> List<Damage> {
  var suspects = List<Damage>()
  word = site.capture.word(site.start)
  for offset in 0..sync_bits {
    for kind in kinds {
      if mend(word, offset, kind) == site.bus.sync_word {
        suspects.push(Damage { at: site.start + offset, kind })
      }
    }
  }

  if (word ^ site.bus.sync_word).count_ones() > site.max_errors { return suspects }

  end = site.payload_start() + 8 * max_repair_length + site.bus.checker.crc.width
  for at in site.header_start()..min(end, site.gap_end + 1) {
    for kind in kinds { suspects.push(Damage { at, kind }) }
  }

  suspects
}
