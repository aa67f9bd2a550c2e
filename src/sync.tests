import ./capture { from_text }
import ./sender { digits }

const word: u32 = 0x1acf_fc1d

// Runs both scans, and expects them to agree.
fn scan_text(text: Str, sync_word: u32, max_errors: Errors) -> List<Match> {
  matches = scan_bit_by_bit(from_text(text), sync_word, max_errors)
  expect scan(from_text(text), sync_word, max_errors) == matches
  matches
}

test "a sync word is found at any offset, with the header that follows it" {
  start = each(0..140)
  header = digits(0xdead_beef, 32) + digits(0x0123_4567, 32)
  text = "0".repeat(start) + digits(word, 32) + header + "111"
  expect scan_text(text, word, 0) == [Match { start, errors: 0, header: 0xdead_beef_0123_4567 }]
}

test "a match may have as many errors as are allowed, and no more" {
  text = "101" + digits(word ^ 0x8001_0001, 32)
  expect scan_text(text, word, 2) == []
  expect scan_text(text, word, 3) == [Match { start: 3, errors: 3, header: 0 }]
}

// The window reads zeros past the end, which would complete this sync word.
test "a sync word has to lie wholly in the capture" {
  size = each(0..50)
  starts = scan_text("0".repeat(size), 0, 0).map(found => found.start)
  expect starts == List.filled_by(max(size - 31, 0), start => start)
}

test "both scans find what comparing digits finds" (
  words: List<u32>,
  tail: Offset,
  sync_word: u32,
  max_errors: Errors,
) {
  text = words.map(bits => digits(bits, 32)).join("1") + "1".repeat(tail)
  wanted = digits(sync_word, 32)
  var expected = List<(Int, Int)>()
  for start in 0..text.size - 31 {
    var errors = 0
    for i in 0..32 { errors += Int(text[start + i] != wanted[i]) }
    if errors <= max_errors { expected.push((start, errors)) }
  }

  found = scan_text(text, sync_word, max_errors)
  expect found.map(one => (Int(one.start), Int(one.errors))) == expected
}

// A test that always said yes would give the right matches too, but slowly.
test "eight offsets are passed over unless one of them matches" (
  high: u64,
  sync_word: u32,
  max_errors: Errors,
) {
  window = U128 { high }
  has_match = List
    .filled_by(8, offset => errors_in(window.shl(offset), sync_word))
    .any(errors => errors <= max_errors)

  expect any_of_eight_matches(error_table(sync_word), window, max_errors) == has_match
}
