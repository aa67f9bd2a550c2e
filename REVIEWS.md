# Reviews

## 2027-01-07, at edc4ec6

One bug, of speed. No wrong listing, lost data or panic was found.

### What was tried
- 77,000 generated captures, each compared byte for byte with a model written from README.md and
  NOTES.md. They had fields of 1 to 32 bits, idle lines, nested and cut frames, damage at the ends of
  the sync word and the frame, `--errors` from 0 to 32, and every mix of `-t`, `-r` and `-f`.
- 190,000 known frames with one or two bad bits, to see how often a repair is wrong.
- A frame of 2.2 GB with another after it, 100 MB of noise, and idle lines of five patterns.
- Odd options and numbers, UTF-16, the same capture twice, links, pipes, folders, a full disk, closed
  input and output, a capture emptied during its scan, and the listing piped back in.

### Bug: `--repair` takes minutes on a small capture of a line that idles on its sync word

    printf '%s\n' sync=0x55555555 address_bits=8 length_bits=8 check_bits=16 \
      check_polynomial=0x1021 check_initial=0xffff > idle.bus
    head -c 3000000 /dev/zero | tr '\0' U > idle.bin
    tmp/main idle.bus idle.bin --fold --repair

| The sync word, which the capture repeats | Capture | `--fold` | `--fold --repair` |
|-|-|-|-|
| 0x55555555, as above | 3 MB | 4 s | 158 s |
| 0xffffffff | 250 KB | 1 s | 131 s |
| 0x1acffc1d | 10 MB | not timed | 60 s |

**The right answer** is the same four lines, in seconds. The ticket for `--fold` names this very
input, and says that it works with `--repair`. README.md lists it among the tests that damage doesn't
slow a scan down, and its only figure for repairing an idle line, one bit from the sync word, is 0.6 s
for each MB.

**What it did:** it printed the right listing, with no repairs, after 53 s for each MB in the first
case and over 500 s in the second. At that rate README.md's own 10 MB idle line would take 9 minutes.
README.md's 10 to 20 microseconds for each false sync holds for the first case, but the second costs
65. The time does grow in proportion to the size, so rule 7 holds. test/repair.sh passes because its
idle line is only 50 KB.

### For the owner to decide
Each of these follows README.md and NOTES.md, but could hurt a user. The first three use
examples/demo.bus and `--repair`.

1. **A frame that loses its last bit costs the next frame its repair.** Send address 1 with payload
   4869, less its last bit, and straight after it a frame with one flipped payload bit. The first is
   shown as `bit 76 flipped`, and so takes the second's first bit. The second then gets no repair,
   though a drop and a flip would explain every bit. With address 0, the first verifies by borrowing
   that bit, and the second is lost in the same way.
2. **One frame can be shown twice.** In that last case, if the second frame is intact, it's a
   displaced frame at bit 76, and also a repair at bit 77 with a dropped bit that it never lost.
3. **A frame that carries another in its payload is never repaired.** With one bit of the outer
   address flipped, the inner one is listed as a frame, and splits the gap that the outer would need.
4. **Wrong repairs are likelier than README.md's table says for short frames with a common CRC.** Of
   18,000 frames with a 2-byte payload and two bad bits, 1 in 120 got a wrong repair with the
   polynomial 0x8005, and 1 in 450 with 0x1021. The table says 1 in 700, and warns only of "a poor
   polynomial". For 32 and 256 bytes it's about right.
5. **`--fold` doesn't tame an idle line that verifies** (the open question in NOTES.md). With the bus
   above, but `sync` and `check_initial` 0, 1 MB of zeros prints 851 MB.
6. **`--fold` still holds every match.** An idle line of 0x55555555 took 190 MB of memory for each
   MB, so a capture of 100 MB would need about 19 GB to print three lines.

### A gap in the proofs
The claim that no fitting frame is passed over shares `Finding.end` with the search. In a scratch
copy where an ambiguous row skipped 32 offsets and not one, all 154 claims were still proved. The
program is right today, and its tests compare this with a slow model.
