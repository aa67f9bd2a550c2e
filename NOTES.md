# Notes

## Open questions about the spec
- **Which check fields can a bus have?** The spec leaves it to the bus specification. Here it's any
  CRC of 1 to 32 bits, over the address, the length and the payload. It leaves out the sync word,
  or a sync word with an allowed error could never begin a frame.
- **Which bit of a field is sent first?** The highest. A bus that sends its lowest bit first can't be
  described.
- **Which of two overlapping frames is reported, if both verify?** The one that starts first. The
  other is listed as a false sync, with that reason. So a frame that lost its last bit can borrow
  an equal bit from the next sync word, and displace that intact frame.
- **Is a bit that was dropped from a sync word one bit error?** No. Errors are bits that differ
  from the sync word in place, so a dropped bit counts for every bit that it puts out of step.

## Rules that must always hold
1. Every frame that I'm shown begins at a sync match within the errors that I allowed.
2. Every frame that I'm shown has a check field that verifies, and says what the capture says.
3. Frames never overlap, and frames plus gaps cover every bit of my capture exactly once.
4. No sync match goes missing: it's a frame, or a false sync with a true reason. So damage to one
   frame doesn't hide the intact frames after it.
5. The fast scan finds the same sync positions as a bit-by-bit scan.
6. The listing shows each frame, gap and false sync once, and its totals agree with its rows.
7. Finding the frames takes time in proportion to my capture's size, however it's damaged.

## Other rules
- A sync word has to lie wholly in the capture to match.
- A sync match inside a frame is decoded like any other, and listed as a false sync.
- A false sync gets the first of these reasons that applies: its header runs past the end, its
  length is over `max_length`, its body runs past the end, its check field is wrong, it overlaps.
- The offset and bits columns are as wide as the capture's size in bits, and at least six. An
  address or a check field has a hex digit for every four bits of its width, rounded up.
- No gap is empty, and no gap follows another. An empty capture has no gaps.
- A line of a bus file or a text capture, and so its comment, ends at LF, CR LF or CR.
- A bus file is refused if it has an unknown or repeated key, a value too large for its field, or a
  polynomial of 0. Nothing is listed if either file is refused.
