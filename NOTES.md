# Notes

## Rules that must always hold
1. Every frame that I'm shown begins at a sync match within the errors that I allowed.
2. Every frame that I'm shown has a check field that verifies, and says what the capture says.
3. Frames never overlap, and frames plus gaps cover every bit of my capture exactly once.
4. No sync match goes missing: it's a frame, or a false sync with a true reason. An intact frame
   is only ever rejected for starting inside another that verifies.
5. The fast scan finds the same sync positions as a bit-by-bit scan.
6. The listing shows each frame, gap and false sync once, and its totals agree with its rows.
7. Finding the frames takes time in proportion to my capture's size, however it's damaged.
8. Wherever a sync match within my allowed errors verifies, I'm shown its address, its length and
   its payload (or the first 256 bytes, if it was displaced), just as the capture has them.
9. A raw capture is scanned with every one of its bytes unchanged, whether or not I'm warned about
   it.
10. A byte-order mark at the start of a bus file or a text capture that had none makes no difference
    to what I get with `--text`.

## Other rules
- A sync word has to lie wholly in the capture to match.
- Sync errors are bits that differ from the sync word in place, so a dropped bit counts for every
  bit that it puts out of step.
- A sync match inside a frame is decoded like any other, and listed as a false sync. So of two
  overlapping frames that both verify, the one that starts first wins, even if it's the damaged one.
- A displaced frame's row goes on, after a colon, with its address, its true length and any payload.
  A payload of more than 256 bytes is shown there as its first 256 and `...`. A frame's own row is
  never shortened.
- A false sync gets the first of these reasons that applies: its header runs past the end, its
  length is over `max_length`, its body runs past the end, its check field is wrong, it overlaps.
- The offset and bits columns are as wide as the capture's size in bits, and at least six. An
  address or a check field has a hex digit for every four bits of its width, rounded up.
- No gap is empty, and no gap follows another. An empty capture has no gaps.
- A line of a bus file or a text capture, and so its comment, ends at LF, CR LF or CR.
- One UTF-8 byte-order mark at the very start of a bus file or a text capture is skipped, and isn't
  counted in a refusal's column. A second one, or one anywhere else, is ordinary bytes.
- Without `--text`, a capture gets one warning on standard error if `--text` would have accepted it
  and found at least one bit. It comes before the listing, and never if either file is refused.
- A bus file is refused if it has an unknown or repeated key, a value too large for its field, or a
  polynomial of 0. Nothing is listed if either file is refused.
