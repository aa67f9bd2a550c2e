# Notes

## Open questions
None.

## Rules that must always hold
1. Every frame that I'm shown begins at a sync match within the errors that I allowed, and has a
   check field that verifies. Wherever such a match verifies, I'm shown its address, its length and
   its payload (or the first 256 bytes, if it was displaced), just as the capture has them.
2. Frames never overlap, and frames plus gaps cover every bit of my capture exactly once.
3. No sync match that a bit-by-bit scan would find goes missing, and none is made up: each is a
   frame, or a false sync with a true reason. An intact frame is only ever rejected for starting
   inside another that verifies.
4. The listing shows each frame, gap, repair and ambiguous offset once, and `--fold` never changes
   or reorders those rows. Each false sync has its own row or is counted in exactly one folded row,
   whose numbers are true of the false syncs that it stands for. The totals agree with the rows.
5. Every repair is true to the capture: undoing the one damage that it names gives a frame that
   verifies and says just what the row says. It lies inside one gap, and overlaps no other repair.
6. Wherever a frame fits, `--repair` gives me a repair showing it or an ambiguous row at its offset,
   unless it starts inside an earlier repair. Those rows and a last line are all that it adds, and
   it changes nothing else.
7. A raw capture is scanned with every one of its bytes unchanged. Adding a byte-order mark to a bus
   file or a text capture that had none makes no difference to what I get with `--text`.
8. Finding the frames, and any repairs, takes time in proportion to my capture's size, however it's
   damaged.

## Other rules
- A sync word has to lie wholly in the capture to match.
- Sync errors are bits that differ from the sync word in place, so a dropped bit counts for every
  bit that it puts out of step.
- A false sync gets the first of these reasons that applies: its header runs past the end, its
  length is over `max_length`, its body runs past the end, its check field is wrong, it overlaps.
- No gap is empty, and no gap follows another. An empty capture has no gaps.
- A line of a bus file or a text capture, and so its comment, ends at LF, CR LF or CR.
- The offset and bits columns are as wide as the capture's size in bits, and at least six. An
  address or a check field has a hex digit for every four bits of its width, rounded up.
- Totals and a folded row's count have commas. The other numbers in rows don't.
- A drop is placed at the start of its run of equal bits, but never before the frame's start. If the
  run begins inside a sync word that has errors, the drop is placed just after that word.
- A repair's bits column counts the capture's bits that it takes, and its sync errors are those left
  after it. A drop names the offset of the bit that came next, which may be the capture's size.
- A repair or an ambiguous row comes in order of offset among its gap's false syncs, and after a
  false sync's row or a folded row at the same offset.
- The line of repair totals is printed even if all of its numbers are 0.
