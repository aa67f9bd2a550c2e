// Finds sync words at any bit offset, by sliding a 128-bit window over a capture. A candidate's
// sync word is the window's first 32 bits, and its header is in the 64 that follow.
import u128 { U128 }
import ./capture { Capture }

pub const sync_bits = 32

// How many bits differ from the sync word.
pub type Errors = Int where 0 <= it <= sync_bits

pub data Match {
  start: Size,
  errors: Errors,
  header: u64,  // The 64 bits after the sync word, with the first as the highest.
}

inline fn errors_in(window: U128, sync_word: u32) -> Errors {
  (u32(window.high >> 32) ^ sync_word).count_ones()
}

inline fn header_in(window: U128) -> u64 { window.shl(sync_bits).high }

// Returns each place where a whole sync word has at most `max_errors` wrong bits, in order.
pub fn scan_bit_by_bit(capture: Capture, sync_word: u32, max_errors: Errors) -> List<Match> {
  var matches = List<Match>(), window = capture.window(0)
  for start in 0..capture.size - sync_bits + 1 {
    errors = errors_in(window, sync_word)
    if errors <= max_errors {
      matches.push(Match { start, errors, header: header_in(window) })
    }

    window = window.shl(1).bit_or(U128 { low: capture.bit(start + 128) })
  }

  matches
}
