// A slow model of --repair, from the rules under Repairs in README.md. At each offset of each gap,
// it undoes every possible damage in the capture's digits, and asks whether a frame is then there.
import sim
import ./bus { Bus }
import ./capture { from_text }
import ./damage { Damage, Kind }
import ./finding { Finding }
import ./fit { Repair }
import ./model { model }
import ./repair
import ./sender { digits, dropped, flipped, frame_digits, number, packed }
import ./timeline { resync }
import ./traffic {
  FewPieces, Interruptions, any_bus, any_idle_traffic, any_idling_bus, any_max_errors,
  any_short_bus, any_short_traffic,
}

fn differences(a: Str, b: Str) -> Int {
  var count = 0
  for i in 0..a.size { count += Int(a[i] != b[i]) }
  count
}

// Long division on a number, since the sender's on digits is too slow for so many tries.
fn verifies(message: Str, recorded: Str, on: Bus) -> Bool {
  crc = on.checker.crc
  dividend = message + "0".repeat(crc.width)
  var rest = u64(number(dividend[..crc.width]) ^ crc.initial)
  for digit in dividend[crc.width..].bytes {
    rest = 2 * rest + (digit - '0')
    if rest >> crc.width == 1 { rest ^= u64(1) << crc.width | u64(crc.polynomial) }
  }

  u32(rest) ^ crc.final_xor == number(recorded)
}

// `mended` runs from the frame's start, and doesn't go past the gap.
fn model_repair(mended: Str, start: Int, damage: Damage, on: Bus, max_errors: Int) -> Repair? {
  sync_errors = differences(try mended.slice(0, 32), digits(on.sync_word, 32))
  if sync_errors > (if damage.at < start + 32 { 0 } else { max_errors }) { return none }

  (length_start, payload_start) = (32 + on.address_bits, 32 + on.address_bits + on.length_bits)
  length = Int(number(try mended.slice(length_start, payload_start)))
  check_start = payload_start + 8 * length
  size = check_start + on.checker.crc.width
  if length > on.max_length or length > 256 or damage.at >= start + size { return none }
  recorded = try mended.slice(check_start, size)
  if not verifies(mended[32..check_start], recorded, on) { return none }

  Repair {
    start,
    end: start + size - Int(damage.kind != :flipped),
    damage,
    sync_errors,
    address: number(mended[32..length_start]),
    payload: packed(mended[payload_start..check_start]),
  }
}

// Flips come before drops, and each kind is in order of offset. `rest` runs to the gap's end.
fn all_that_fit(rest: Str, start: Int, on: Bus, max_errors: Int) -> List<Repair> {
  longest =
    32 + on.address_bits + on.length_bits + 8 * min(on.max_length, 256) + on.checker.crc.width
  near = rest.first_bytes(longest)
  is_match = differences(near.first_bytes(32), digits(on.sync_word, 32)) <= max_errors
  reach = if is_match { longest } else { 32 }

  var undone = List<(Text, Int, Kind)>()
  for i in 0..min(reach, near.size) { undone.push((flipped(near, i), i, :flipped)) }
  for i in 0..min(reach, near.size + 1) {
    undone.push(("{near[..i]}0{near[i..]}", i, :dropped(0)))
    undone.push(("{near[..i]}1{near[i..]}", i, :dropped(1)))
  }

  undone.filter_map(((mended, i, kind)) => {
    model_repair(mended, start, Damage { at: start + i, kind }, on, max_errors)
  })
}

pub fn model_findings(text: Str, on: Bus, max_errors: Int) -> List<Finding> {
  var findings = List<Finding>(), taken = 0
  for span in model(text, on, max_errors).spans {
    :gap(gap_start, gap_end) = span else continue
    for start in gap_start..gap_end {
      if start < taken { continue }
      repairs = all_that_fit(text[start..gap_end], start, on, max_errors)
      first = repairs.first() else continue
      if repairs.all(other => other.address == first.address and other.payload == first.payload) {
        findings.push(:repaired(first))
        taken = first.end
      } else {
        findings.push(:ambiguous(start))
      }
    }
  }

  findings
}

fn compare_with_model(text: Str, on: Bus, max_errors: Int) {
  capture = from_text(text)
  expect repair.find(resync(capture, on, max_errors).spans, capture, on, max_errors)
    == model_findings(text, on, max_errors)
}

test "damaged traffic gives the model's repairs" (pieces: FewPieces) {
  on = any_short_bus()
  compare_with_model(any_short_traffic(pieces, on), on, any_max_errors())
}

test "a line that idles on its sync word gives the model's repairs" (pieces: Interruptions) {
  set_time_limit(120s)
  on = any_idling_bus()
  compare_with_model(any_idle_traffic(pieces, on), on, any_max_errors())
}

test "a long frame gives the model's repairs" (is_drop: Bool) {
  set_time_limit(120s)
  on = Bus { ..any_bus(), sync_word: 0x1acf_fc1d, length_bits: 9, max_length: 511 }
  size = sim.one_of([Sim.below(40), Sim.below(40), Sim.below(256), 256, 257])
  payload = List.filled_by(size, _ => u8(sim.one_of([0, 0, 0xff, Sim.below(256)])))
  sent = frame_digits(on, 1, payload)
  at = Sim.below(sim.one_of([sent.size, min(sent.size, 80)]))
  compare_with_model(if is_drop { dropped(sent, at) } else { flipped(sent, at) }, on, 0)
}
