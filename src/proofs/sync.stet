// Why the window holds the right bits as it slides, and why the lanes count each offset's errors.
part of sync

proof fn window_has_the_match(capture: Capture, sync_word: u32, start: Size) {
  claim errors_in(capture.window(start), sync_word) == errors_at(capture, sync_word, start)
  claim header_in(capture.window(start))
    == u64(capture.word(start + 32)) << 32 | u64(capture.word(start + 64))
}

spec fn window_of(a: u32, b: u32, c: u32, d: u32) -> U128 {
  U128 { high: u64(a) << 32 | u64(b), low: u64(c) << 32 | u64(d) }
}

proof fn words_slide(a: u32, b: u32, c: u32, d: u32, next: u32, count: Int) {
  require 0 <= count <= 8
  claim window_of(
    across(a, b, count),
    across(b, c, count),
    across(c, d, count),
    across(d, next, count),
  ) == window_of(a, b, c, d).shl(count).bit_or(U128 { low: u64(next) >> (32 - count) })
}

proof fn slides(capture: Capture, start: Size, count: Int) {
  require start <= capture.size, 0 <= count <= 8
  claim capture.window(start + count) == capture.window(start)
    .shl(count)
    .bit_or(U128 { low: u64(capture.word(start + 128)) >> (32 - count) })

  word_across(capture, start, count)
  word_across(capture, start + 32, count)
  word_across(capture, start + 64, count)
  word_across(capture, start + 96, count)
  words_slide(
    capture.word(start),
    capture.word(start + 32),
    capture.word(start + 64),
    capture.word(start + 96),
    capture.word(start + 128),
    count,
  )
}

proof fn slides_a_bit(capture: Capture, start: Size) {
  require start <= capture.size
  claim capture.window(start + 1)
    == capture.window(start).shl(1).bit_or(U128 { low: capture.bit(start + 128) })

  slides(capture, start, 1)
}

proof fn slides_a_byte(capture: Capture, start: Size) {
  require start <= capture.size, start % 8 == 0
  claim capture.window(start + 8)
    == capture.window(start).shl(8).bit_or(U128 { low: capture.byte(start / 8 + 16) })

  slides(capture, start, 8)
}

// A shifted window lacks its last few bits, but the sync word and the header are clear of those.
proof fn shifted_window_has_the_match(
  capture: Capture,
  sync_word: u32,
  first: Size,
  offset: Offset,
) {
  require first <= capture.size
  claim errors_in(capture.window(first).shl(offset), sync_word)
    == errors_in(capture.window(first + offset), sync_word)
  claim header_in(capture.window(first).shl(offset)) == header_in(capture.window(first + offset))

  slides(capture, first, offset)
}

spec fn lane(lanes: u64, offset: Offset) -> Int { Int((lanes >> (8 * offset)) & 0xff) }

// The errors at one offset that lie in the window's first `count` bytes.
spec fn errors_in_bytes(window: U128, sync_word: u32, offset: Offset, count: Int) -> Int {
  require 0 <= count <= 5
  claim 0 <= result <= 8 * count

  if count == 0 { return 0 }
  errors_in_bytes(window, sync_word, offset, count - 1)
    + errors_in_byte(sync_word, offset, count - 1, byte_at(window.high, count - 1))
}

proof fn five_bytes_have_all_errors(window: U128, sync_word: u32, offset: Offset) {
  claim errors_in_bytes(window, sync_word, offset, 5) == errors_in(window.shl(offset), sync_word)

  wrong = (window.high ^ (u64(sync_word) << (32 - offset))) & (u64(0xffff_ffff) << (32 - offset))
  prove every place in 0..5 {
    errors_in_byte(sync_word, offset, place, byte_at(window.high, place))
      == byte_at(wrong, place).count_ones()
  }

  prove u32(window.shl(offset).high >> 32) ^ sync_word == u32.wrap(wrong >> (32 - offset))

  ones_by_byte(wrong, offset)
}

proof fn ones_by_byte(bits: u64, offset: Offset) {
  require bits & (u64(0xffff_ffff) << (32 - offset)) == bits
  claim u32.wrap(bits >> (32 - offset)).count_ones()
      == byte_at(bits, 0).count_ones()
        + byte_at(bits, 1).count_ones()
        + byte_at(bits, 2).count_ones()
        + byte_at(bits, 3).count_ones()
        + byte_at(bits, 4).count_ones() by {
    cases offset
  }
}

proof fn lanes_add(a: u64, b: u64) {
  require every offset in 0..8 { lane(a, offset) + lane(b, offset) < 256 }
  claim every offset in 0..8 { lane(a +% b, offset) == lane(a, offset) + lane(b, offset) }
}

proof fn tops_are_set(lanes: u64) {
  claim (lanes & lane_tops == lane_tops) == every offset in 0..8 { lane(lanes, offset) >= 128 }
}
