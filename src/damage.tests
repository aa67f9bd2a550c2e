import ./capture { from_text }
import ./sender { digits, dropped, flipped, number }

test "undoing a flip or a drop gives back the bits that were sent" (
  words: [u32; 3],
  is_drop: Bool,
) {
  sent = words.map(word => digits(word, 32)).join("")
  for at in 0..sent.size {
    (text, kind) = if is_drop {
      (dropped(sent, at), Kind.dropped(sent[at] - '0'))
    } else {
      (flipped(sent, at), Kind.flipped)
    }

    (capture, damage) = (from_text(text), Damage { at, kind })
    for start in 0..sent.size {
      width = min(32, sent.size - start)
      expect damage.mended_bit(capture, start) == sent[start] - '0'
      expect damage.mended_field(capture, start, width) == number(sent[start..start + width])
    }
  }
}
