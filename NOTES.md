# Notes

## Open questions
None.

## Rules that must always hold
1. Every frame that I'm shown begins at a sync match within the errors that I allowed.
2. Every frame that I'm shown has a check field that verifies, and says what the capture says.
3. Frames never overlap, and frames plus gaps cover every bit of my capture exactly once.
4. No sync match goes missing: it's a frame, or a false sync with a true reason. An intact frame
   is only ever rejected for starting inside another that verifies.
5. The fast scan finds the same sync positions as a bit-by-bit scan.
6. The listing shows each frame and gap once. Each false sync has its own row or, with `--fold`, is
   counted in exactly one folded row. The totals agree with the rows.
7. Finding the frames, and any repairs, takes time in proportion to my capture's size, however it's
   damaged.
8. Wherever a sync match within my allowed errors verifies, I'm shown its address, its length and
   its payload (or the first 256 bytes, if it was displaced), just as the capture has them.
9. A raw capture is scanned with every one of its bytes unchanged, whether or not I'm warned about
   it.
10. A byte-order mark at the start of a bus file or a text capture that had none makes no difference
    to what I get with `--text`.
11. Every repair is true to the capture: undoing the one damage that it names gives a frame that
    verifies and says just what the row says.
12. Each repair lies inside one gap, and repairs never overlap. Without the rows and the last line
    that `--repair` adds, the listing is the one that I get without it, byte for byte.
13. Wherever a frame fits, I get a repair showing it or an ambiguous row at its offset, unless it
    starts inside an earlier repair.
14. A folded row's numbers are true of the false syncs that it stands for.
15. Folding never changes, hides or reorders the row of a frame, a gap, a repair or an ambiguous
    offset.

## Other rules
- A sync word has to lie wholly in the capture to match.
- Sync errors are bits that differ from the sync word in place, so a dropped bit counts for every
  bit that it puts out of step.
- A sync match inside a frame is decoded like any other, and listed as a false sync. So of two
  overlapping frames that both verify, the one that starts first wins, even if it's the damaged one.
- A displaced frame's row goes on, after a colon, with its address, its true length and any payload.
  A payload of more than 256 bytes is shown there as its first 256 and `...`. A frame's own row is
  never shortened.
- A false sync gets the first of these reasons that applies: its header runs past the end, its
  length is over `max_length`, its body runs past the end, its check field is wrong, it overlaps.
- The offset and bits columns are as wide as the capture's size in bits, and at least six. An
  address or a check field has a hex digit for every four bits of its width, rounded up.
- No gap is empty, and no gap follows another. An empty capture has no gaps.
- A line of a bus file or a text capture, and so its comment, ends at LF, CR LF or CR.
- One UTF-8 byte-order mark at the very start of a bus file or a text capture is skipped, and isn't
  counted in a refusal's column. A second one, or one anywhere else, is ordinary bytes.
- Without `--text`, a capture gets one warning on standard error if `--text` would have accepted it
  and found at least one bit. It comes before the listing, and never if either file is refused.
- A bus file is refused if it has an unknown or repeated key, a value too large for its field, or a
  polynomial of 0. Nothing is listed if either file is refused.
- With `--repair`, each gap's offsets are tried in order. The search goes on at the first bit after a
  repair, or at the next bit after an ambiguous row, which takes no bits.
- If several damages would explain a repair's frame, a flip is shown rather than a drop, and then the
  lowest offset. So a drop is placed at the start of its run of equal bits, but never before the
  frame's start.
- A dropped bit whose run begins inside a sync word that has errors is placed just after that word.
- A repair or an ambiguous row comes in order of offset among its gap's false syncs, and after a
  false sync's row or a folded row at the same offset. It doesn't split a fold.
- A repair's bits column counts the capture's bits that it takes, and its sync errors are those left
  after it. A drop names the offset of the bit that came next, which may be the capture's size.
- The line of repair totals is printed even if all of its numbers are 0. They have commas, and the
  bit numbers in rows don't.
- With `--fold`, a displaced frame doesn't split a fold, and counts for none of its numbers. So a
  false sync that shares its frame only with displaced frames keeps its own row.
- A folded row's count has commas, and the offset of its last false sync doesn't.
