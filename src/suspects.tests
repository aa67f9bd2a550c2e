import sim
import ./capture { from_text }
import ./sender { demo_bus, digits, dropped, flipped, number }

// Passing over too few offsets would give the right repairs too, but slowly.
test "a word is near the sync word just if it matches, or if one damage explains it" (
  sync_word: u32,
  other: u32,
) {
  sent = digits(sync_word, 32) + digits(other, 32)
  max_errors = Sim.below(3)
  for at in 0..32 {
    for text in [flipped(sent, at), dropped(sent, at), flipped(dropped(sent, at), Sim.below(32))] {
      word = number(text[..32])
      var expected = (word ^ sync_word).count_ones() <= max_errors
      for offset in 0..32 {
        if kinds.any(kind => mend(word, offset, kind) == sync_word) { expected = true }
      }

      expect is_near(word, sync_word, max_errors) == expected
    }
  }
}

// Each suspect costs a CRC, at every offset of a line that idles on this word.
test "a run in the sync word is one suspect" {
  on = Bus { ..demo_bus(), sync_word: 0xffff_ffff }
  capture = from_text("1".repeat(600))
  site = Site { capture, bus: on, max_errors: 0, start: 5, gap_end: 600 }
  expect in_sync_word(site) == [Damage { at: 5, kind: :dropped(1) }]
}
