# Notes

## Open questions about the spec
- **Which check fields can a bus have?** The spec leaves it to the bus specification. Here it's any
  CRC of 1 to 32 bits, over the address, the length and the payload. It leaves out the sync word,
  or a sync word with an allowed error could never begin a frame.
- **Which bit of a field is sent first?** The highest. A bus that sends its lowest bit first can't be
  described.
- **Which of two overlapping frames is reported, if both verify?** The one that starts first. The
  other is listed as a false sync, without its address or payload. So a damaged frame that still
  verifies displaces intact ones. One that lost its last bit borrows the next sync word's first,
  about half the time if the frames are back to back. One whose length was damaged passes an 8-bit
  check once in 256 tries, and covers every frame that it reaches over. The alternative is to report
  as many frames as possible, but then a frame inside a payload could displace the real one.
- **Is a bit that was dropped from a sync word one bit error?** No. Errors are bits that differ
  from the sync word in place, so a dropped bit counts for every bit that it puts out of step.
- **Should a text capture be noticed without `--text`?** It isn't. Its characters are scanned as raw
  bytes, which lists one gap and exits with 0. The alternative is a warning.
- **May a bus file or a text capture begin with a byte-order mark?** No, it's refused at line 1. The
  alternative is to skip the mark.

## Rules that must always hold
1. Every frame that I'm shown begins at a sync match within the errors that I allowed.
2. Every frame that I'm shown has a check field that verifies, and says what the capture says.
3. Frames never overlap, and frames plus gaps cover every bit of my capture exactly once.
4. No sync match goes missing: it's a frame, or a false sync with a true reason. An intact frame
   is only ever rejected for starting inside another that verifies.
5. The fast scan finds the same sync positions as a bit-by-bit scan.
6. The listing shows each frame, gap and false sync once, and its totals agree with its rows.
7. Finding the frames takes time in proportion to my capture's size, however it's damaged.

## Other rules
- A sync word has to lie wholly in the capture to match.
- A sync match inside a frame is decoded like any other, and listed as a false sync.
- A false sync gets the first of these reasons that applies: its header runs past the end, its
  length is over `max_length`, its body runs past the end, its check field is wrong, it overlaps.
- The offset and bits columns are as wide as the capture's size in bits, and at least six. An
  address or a check field has a hex digit for every four bits of its width, rounded up.
- No gap is empty, and no gap follows another. An empty capture has no gaps.
- A line of a bus file or a text capture, and so its comment, ends at LF, CR LF or CR.
- A bus file is refused if it has an unknown or repeated key, a value too large for its field, or a
  polynomial of 0. Nothing is listed if either file is refused.
