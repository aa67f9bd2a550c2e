// A line that idles on its sync word repeats itself every 32 bits, and so does what fits there. So
// the search for repairs needn't try an offset again if it had the same bits a period earlier.
part proofs/idle

import ./bus { Bus }
import ./capture { Capture }
import ./check
import ./damage { Damage, fields_agree }
import ./finding { Finding, are_apart, is_outcome_at, tell_what_fits }
import ./fit { Site, max_repair_length }
import ./sync { sync_bits }

const period = sync_bits

// What's known about a site without searching it.
pub type Recall = nothing_fits | ambiguous | unknown

// Follows the search through one gap, and keeps the stretch of it that was last seen to repeat.
pub type Shortcut {
  pub readonly capture: read Capture,
  pub readonly gap_start: Size,
  pub readonly gap_end: Size,
  repeats_start: Size,
  repeats_end: Size,
}
  claim @repeats_end <= @gap_end and repeats(@capture, @repeats_start, @repeats_end)

pub inline fn Shortcut.new(capture: Capture, gap_start: Size, gap_end: Size) -> Shortcut {
  claim result.capture == capture and result.gap_start == gap_start and result.gap_end == gap_end

  Shortcut { capture, gap_start, gap_end, repeats_start: period, repeats_end: 0 }
}

// `findings` are those of the search so far, which has passed every earlier offset in the gap.
pub inline fn Shortcut.recall(edit self, site: Site, findings: [Finding]) -> Recall {
  proved require site.capture == @capture and site.start <= site.gap_end == @gap_end
  proved require are_apart(findings)
    and if site.start >= @gap_start + period {
      tell_what_fits(findings, Site { ..site, start: site.start - period })
    }

  claim @capture == old @capture and @gap_start == old @gap_start and @gap_end == old @gap_end
  claim if result is :nothing_fits { is_outcome_at(none, site) }
  claim if result is :ambiguous { is_outcome_at(Finding.ambiguous(site.start), site) }

  if site.start < @gap_start + period { return :unknown }
  if site.start + reach(site.bus) > @end_of_repeats(site.start) { return :unknown }

  earlier = site.start - period
  proof an_outcome_is_echoed(Site { ..site, start: earlier }, site)
  last = findings.last_where(finding => finding.start() <= earlier) else return :nothing_fits
  if last.end() <= earlier { return :nothing_fits }

  // An offset inside a repair wasn't searched. A repair's own is searched again too, which costs
  // little, since the search then skips a whole frame.
  if last is :ambiguous(_) { :ambiguous } else { :unknown }
}

// Returns how far the gap goes on repeating itself from `start`, in whole words. This goes on from
// where it last stopped, so a long idle line is only read once.
inline fn Shortcut.end_of_repeats(edit self, start: Size) -> Size {
  proved require period <= start <= @gap_end
  claim @capture == old @capture and @gap_start == old @gap_start and @gap_end == old @gap_end
  claim result <= @gap_end and repeats(@capture, start, result)

  var end = if @repeats_start <= start { max(start, @repeats_end) } else { start }
  while end + 32 <= @gap_end and @capture.word(end) == @capture.word(end - period) { end += 32 }

  @repeats_start = start
  @repeats_end = end
  end
}

// How many bits, from an offset on, decide what fits there.
fn reach(bus: Bus) -> Size {
  longest = Int(min(bus.max_length, max_repair_length))
  sync_bits + bus.address_bits + bus.length_bits + 8 * longest + bus.checker.crc.width
}

// Each bit from `start` up to `end` is the same as the one a period before it.
spec fn repeats(capture: Capture, start: Int, end: Int) -> Bool {
  start >= period and every at in start..end { capture.bit(at) == capture.bit(at - period) }
}
