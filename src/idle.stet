// A line that idles on its sync word repeats itself every 32 bits, and so does what fits there.
part proofs/idle

import ./bus { Bus }
import ./capture { Capture }
import ./check
import ./damage { Damage, fields_agree }
import ./fit { Site, max_repair_length }
import ./sync { sync_bits }

pub const period = sync_bits

// How many bits, from an offset on, decide what fits there.
pub fn reach(bus: Bus) -> Size {
  longest = Int(min(bus.max_length, max_repair_length))
  sync_bits + bus.address_bits + bus.length_bits + 8 * longest + bus.checker.crc.width
}

// Each bit from `start` up to `end` is the same as the one a period before it.
pub spec fn repeats(capture: Capture, start: Int, end: Int) -> Bool {
  start >= period and every at in start..end { capture.bit(at) == capture.bit(at - period) }
}

// Returns how far the capture goes on repeating itself from `start`, in whole words up to `limit`.
pub fn end_of_repeats(capture: Capture, start: Size, limit: Size) -> Size {
  require period <= start <= limit
  claim start <= result <= limit and repeats(capture, start, result)

  var end = start
  while end + 32 <= limit and capture.word(end) == capture.word(end - period) { end += 32 }

  end
}
