// Finds sync words at any bit offset, by sliding a 128-bit window over a capture. A candidate's
// sync word is the window's first 32 bits, and its header is in the 64 that follow.
part proofs/sync

import u128 { U128 }
import ./capture { Capture, across, word_across }

pub const sync_bits = 32

// How many bits differ from the sync word.
pub type Errors = Int where 0 <= it <= sync_bits

pub data Match {
  start: Size,
  errors: Errors,
  header: u64,  // The 64 bits after the sync word, with the first as the highest.
}

// What a match is, in terms of the capture alone.
pub spec fn errors_at(capture: Capture, sync_word: u32, start: Size) -> Int {
  (capture.word(start) ^ sync_word).count_ones()
}

pub spec fn is_match(capture: Capture, sync_word: u32, max_errors: Errors, start: Size) -> Bool {
  start + sync_bits <= capture.size and errors_at(capture, sync_word, start) <= max_errors
}

pub spec fn Match.is_read_from(self, capture: Capture, sync_word: u32) -> Bool {
  @errors == errors_at(capture, sync_word, @start)
    and @header == u64(capture.word(@start + 32)) << 32 | u64(capture.word(@start + 64))
}

// The list has the matches that start before `end`, in order, and nothing else.
pub spec fn are_matches_before(
  matches: [Match],
  capture: Capture,
  sync_word: u32,
  max_errors: Errors,
  end: Int,
) -> Bool {
  (every found in matches {
    found.start < end
      and is_match(capture, sync_word, max_errors, found.start)
      and found.is_read_from(capture, sync_word)
  })
    and (every j in 0..matches.size {
      every i in 0..j { matches[i].start < matches[j].start }
    })
    and every start: Size {
      if start < end and is_match(capture, sync_word, max_errors, start) {
        any found in matches { found.start == start }
      }
    }
}

inline fn errors_in(window: U128, sync_word: u32) -> Errors {
  (u32(window.high >> 32) ^ sync_word).count_ones()
}

inline fn header_in(window: U128) -> u64 { window.shl(sync_bits).high }

// Returns each place where a whole sync word has at most `max_errors` wrong bits, in order.
pub fn scan_bit_by_bit(capture: Capture, sync_word: u32, max_errors: Errors) -> List<Match> {
  claim are_matches_before(result, capture, sync_word, max_errors, capture.size)

  var matches = List<Match>(), window = capture.window(0)
  for start in 0..capture.size - sync_bits + 1 {
    invariant window == capture.window(start)
    invariant are_matches_before(matches, capture, sync_word, max_errors, start)

    proof window_has_the_match(capture, sync_word, start)
    proof slides_a_bit(capture, start)
    errors = errors_in(window, sync_word)
    if errors <= max_errors {
      matches.push(Match { start, errors, header: header_in(window) })
    }

    window = window.shl(1).bit_or(U128 { low: capture.bit(start + 128) })
  }

  matches
}

// The same scan, a byte at a time. It only looks at single offsets where one of the eight matches.
pub fn scan(capture: Capture, sync_word: u32, max_errors: Errors) -> List<Match> {
  claim same as scan_bit_by_bit

  // Callers need this too, since `same as` leaves out a call whose list would grow too large.
  claim are_matches_before(result, capture, sync_word, max_errors, capture.size)

  table = error_table(sync_word)
  start_count = capture.size - sync_bits + 1

  // Both scans have the capture's own bits in their windows, and so the same ones.
  prove every start in 0..start_count + 1 {
    scan_bit_by_bit.after(start).window == capture.window(start)
  } by {
    if start > 0 { slides_a_bit(capture, start - 1) }
  }

  var matches = List<Match>(), window = capture.window(0), first: Size = 0
  while first < start_count {
    invariant first % 8 == 0 and window == capture.window(first)
    invariant are_matches_before(matches, capture, sync_word, max_errors, first)
    invariant matches == scan_bit_by_bit.after(min(first, max(start_count, 0))).matches

    spec end = min(first + 8, start_count)
    prove every start in first..end {
      errors_in(window.shl(start - first), sync_word) == errors_in(capture.window(start), sync_word)
        and header_in(window.shl(start - first)) == header_in(capture.window(start))
    } by {
      shifted_window_has_the_match(capture, sync_word, first, start - first)
    }

    if any_of_eight_matches(table, window, max_errors) {
      for start in first..min(first + 8, start_count) {
        invariant are_matches_before(matches, capture, sync_word, max_errors, start)
        invariant matches == scan_bit_by_bit.after(start).matches

        proof window_has_the_match(capture, sync_word, start)
        shifted = window.shl(start - first)
        errors = errors_in(shifted, sync_word)
        if errors <= max_errors {
          matches.push(Match { start, errors, header: header_in(shifted) })
        }
      }
    } else {
      prove every start in first..end { errors_at(capture, sync_word, start) > max_errors } by {
        window_has_the_match(capture, sync_word, start)
      }

      prove every start in first..end + 1 { scan_bit_by_bit.after(start).matches == matches }
    }

    proof slides_a_byte(capture, first)
    window = window.shl(8).bit_or(U128 { low: capture.byte(first / 8 + 16) })
    first += 8
  }

  matches
}

// Sync words at eight neighboring offsets all lie in the window's first five bytes.
type Place = Int where 0 <= it < 5
type Offset = Int where 0 <= it < 8

// For each place, and each byte that could be there, the errors that it causes at all eight
// offsets. Each offset has one byte of the u64, called its lane, with offset 0 in the lowest.
type ErrorTable { sync_word: u32, lanes: [[u64; 256]; 5] }
  claim every place in 0..5 {
    every byte in 0..256 {
      @lanes[place][byte] == error_lanes(@sync_word, place, u8(byte))
    }
  }

const each_lane: u64 = 0x0101_0101_0101_0101
const lane_tops: u64 = 0x8080_8080_8080_8080

fn error_table(sync_word: u32) -> ErrorTable {
  claim result.sync_word == sync_word

  var lanes = [[u64(0); 256]; 5]
  for place in 0..5 {
    for byte in 0..256 { lanes[place][byte] = error_lanes(sync_word, place, u8(byte)) }
  }

  ErrorTable { sync_word, lanes }
}

fn error_lanes(sync_word: u32, place: Place, byte: u8) -> u64 {
  claim every offset in 0..8 {
    lane(result, offset) == errors_in_byte(sync_word, offset, place, byte)
  }

  var lanes = u64(0)
  for offset in 0..8 {
    lanes |= u64(errors_in_byte(sync_word, offset, place, byte)) << (8 * offset)
  }

  lanes
}

// Counts a byte's wrong bits, among those that a sync word at this offset covers.
fn errors_in_byte(sync_word: u32, offset: Offset, place: Place, byte: u8) -> Int {
  expected = byte_at(u64(sync_word) << (32 - offset), place)
  covered = byte_at(u64(0xffff_ffff) << (32 - offset), place)
  ((byte ^ expected) & covered).count_ones()
}

inline fn byte_at(bits: u64, place: Place) -> u8 { u8.wrap(bits >> (56 - 8 * place)) }

// Each lane starts at 127 - max_errors, so its top bit is set by one error too many. It reaches 159
// at most, and so never carries into the next.
inline fn any_of_eight_matches(table: ErrorTable, window: U128, max_errors: Errors) -> Bool {
  claim result
    == any offset in 0..8 { errors_in(window.shl(offset), table.sync_word) <= max_errors }

  var lanes = u64(127 - max_errors) * each_lane
  for place in 0..5 {
    invariant every offset in 0..8 {
      lane(lanes, offset)
        == 127 - max_errors + errors_in_bytes(window, table.sync_word, offset, place)
    }

    errors = table.lanes[place][byte_at(window.high, place)]
    proof lanes_add(lanes, errors)
    lanes = lanes +% errors
  }

  prove every offset in 0..8 {
    lane(lanes, offset) == 127 - max_errors + errors_in(window.shl(offset), table.sync_word)
  } by {
    five_bytes_have_all_errors(window, table.sync_word, offset)
  }

  proof tops_are_set(lanes)
  lanes & lane_tops != lane_tops
}
