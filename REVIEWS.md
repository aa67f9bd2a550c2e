# Reviews

## 2027-01-07, at edc4ec6

One bug, of speed. No wrong listing, lost data or panic was found.

### What was tried
- 77,000 generated captures, each compared byte for byte with a model written from README.md and
  NOTES.md. They had fields of 1 to 32 bits, idle lines, nested and cut frames, damage at the ends of
  the sync word and the frame, `--errors` from 0 to 32, and every mix of `-t`, `-r` and `-f`.
- 190,000 known frames with one or two bad bits, to see how often a repair is wrong.
- A frame of 2.2 GB with another after it, 100 MB of noise, and idle lines of five patterns.
- Odd options and numbers, UTF-16, the same capture twice, links, pipes, folders, a full disk, closed
  input and output, a capture emptied during its scan, and the listing piped back in.

### Bug: `--repair` takes minutes on a small capture of a line that idles on its sync word

    printf '%s\n' sync=0x55555555 address_bits=8 length_bits=8 check_bits=16 \
      check_polynomial=0x1021 check_initial=0xffff > idle.bus
    head -c 3000000 /dev/zero | tr '\0' U > idle.bin
    tmp/main idle.bus idle.bin --fold --repair

| The sync word, which the capture repeats | Capture | `--fold` | `--fold --repair` |
|-|-|-|-|
| 0x55555555, as above | 3 MB | 4 s | 158 s |
| 0xffffffff | 250 KB | 1 s | 131 s |
| 0x1acffc1d | 10 MB | not timed | 60 s |

**The right answer** is the same four lines, in seconds. The ticket for `--fold` names this very
input, and says that it works with `--repair`. README.md lists it among the tests that damage doesn't
slow a scan down, and its only figure for repairing an idle line, one bit from the sync word, is 0.6 s
for each MB.

**What it did:** it printed the right listing, with no repairs, after 53 s for each MB in the first
case and over 500 s in the second. At that rate README.md's own 10 MB idle line would take 9 minutes.
README.md's 10 to 20 microseconds for each false sync holds for the first case, but the second costs
65. The time does grow in proportion to the size, so rule 7 holds. test/repair.sh passes because its
idle line is only 50 KB.

### For the owner to decide
Each of these follows README.md and NOTES.md, but could hurt a user. The first three use
examples/demo.bus and `--repair`.

1. **A frame that loses its last bit costs the next frame its repair.** Send address 1 with payload
   4869, less its last bit, and straight after it a frame with one flipped payload bit. The first is
   shown as `bit 76 flipped`, and so takes the second's first bit. The second then gets no repair,
   though a drop and a flip would explain every bit. With address 0, the first verifies by borrowing
   that bit, and the second is lost in the same way.
2. **One frame can be shown twice.** In that last case, if the second frame is intact, it's a
   displaced frame at bit 76, and also a repair at bit 77 with a dropped bit that it never lost.
3. **A frame that carries another in its payload is never repaired.** With one bit of the outer
   address flipped, the inner one is listed as a frame, and splits the gap that the outer would need.
4. **Wrong repairs are likelier than README.md's table says for short frames with a common CRC.** Of
   18,000 frames with a 2-byte payload and two bad bits, 1 in 120 got a wrong repair with the
   polynomial 0x8005, and 1 in 450 with 0x1021. The table says 1 in 700, and warns only of "a poor
   polynomial". For 32 and 256 bytes it's about right.
5. **`--fold` doesn't tame an idle line that verifies** (the open question in NOTES.md). With the bus
   above, but `sync` and `check_initial` 0, 1 MB of zeros prints 851 MB.
6. **`--fold` still holds every match.** An idle line of 0x55555555 took 190 MB of memory for each
   MB, so a capture of 100 MB would need about 19 GB to print three lines.

### A gap in the proofs
The claim that no fitting frame is passed over shares `Finding.end` with the search. In a scratch
copy where an ambiguous row skipped 32 offsets and not one, all 154 claims were still proved. The
program is right today, and its tests compare this with a slow model.

## 2027-01-07, second review, at 2aa7552

One bug, in what README.md promises of a 32-bit check field. No listing broke a rule, and no panic or
lost data was found. The slow `--repair` above is still there.

### What was tried
The first review compared listings with the rules. This one compared them with **what was sent**.
- 430,000 frames with one flipped or dropped bit, at every place, between two intact frames. They
  covered eight buses, `--errors` of 0, 2 and 4, and frames back to back or parted by zeros, ones or
  noise. What an intact neighbor said was never lost.
- 10 million frames with one or two bad bits, or a doubled bit, mostly with 32-bit check fields.
- Non-blocking pipes, a reader that stalls for 70 s, terminals, sockets, a device that hangs up, input
  that's partly read, FIFOs, /proc, signals, a limit on file size, and odd file names.
- Repairs and a fold past 4 GiB, 100 MB of text in seven shapes, and 100 MB of damaged traffic on six
  buses. Without the new options, it's as fast as the builds from before `--repair` and `--fold`.

### Bug: a wrong repair can be 10,000 times likelier than README.md says
This is CRC-32/MPEG-2, as in test/repair.sh, on a line that idles low. The frame sent was
`1acffc1d 92 02 4869 6c3fa594`, which is address 0x92 and payload 4869. It lost its bits 32 and 64.

    printf '%s\n' sync=0x1acffc1d address_bits=8 length_bits=8 check_bits=32 \
      check_polynomial=0x04c11db7 check_initial=0xffffffff > mpeg.bus
    python3 -c "open('two.bin', 'wb').write(bytes.fromhex('1acffc1d240490d3b0fe9650000000'))"
    tmp/main mpeg.bus two.bin --repair

**The right answer,** by README.md's table, is that a frame with two bad bits, a 2-byte payload and a
32-bit check field gets a wrong repair about 1 time in 30 million. Its exceptions are a poor polynomial
and a `check_initial` of 0, and this bus has neither. The owner asked for those odds, and they tell a
user that such a repair can be trusted.

**What it did:** `a 1 dropped before bit 62: address 0x24, length 4, payload 90d3d87f`, with no
warning. The row obeys the rules for repairs, so it's the promise that's false. With random addresses,
payloads and places for the two flips or drops:

| Check field, with `check_initial` all ones | After each frame | Frames | Wrong repairs | Wrong `frame` rows |
|-|-|-|-|-|
| 0x04c11db7 | zeros | 1,000,000 | 345, or **1 in 2,900** | 75 |
| 0x1edc6f41 | zeros | 300,000 | 101, or 1 in 3,000 | 25 |
| 0x04c11db7 | ones | 1,000,000 | 1 | 0 |
| 0x04c11db7 | the next frame | 1,000,000 | 0 | 0 |
| 0x04c11db7, `check_final_xor` all ones | zeros | 1,000,000 | 0 | 0 |

With an empty payload, the bus above got 17 to 56 wrong repairs in 100,000, whatever came next.

### For the owner to decide
These follow the rules, and go on from the first review's six.

7. **With the default `check_initial`, one dropped bit can give a wrong `frame`,** however wide the
   check field. Leave `check_initial` out of the bus above, and send `1acffc1d 12 02 4869 0ddd45f2`
   and then zeros, less the address's first bit. That's `1acffc1d240490d21bba8be40000`, which is listed
   as `frame  sync errors 0, address 0x24, length 4, payload 90d21bba`, with no unexplained bits, even
   with `--repair`. On a line that idles low, this befell 1 in 190 of 200,000 such frames with one bad
   bit. README.md gives only "once in 2^n" for frames, and warns of an initial 0 only for repairs.
8. **One bad bit is enough for a wrong repair,** where README.md warns of two. With a 16-bit check
   field, the sync word 0x00000001, a line that idles low and `--errors 2`, 41 of 4,032 such frames got
   a wrong repair, and what they said was never shown. With 0xaaaaaaaa it was 7 of 4,240. Frames of 300
   bytes, too long to repair, were "repaired" as shorter ones 4 times in 40,000.
9. **A doubled bit can be repaired into a wrong frame.** SPEC.md has no such damage, but a probe whose
   clock drifts the other way gives it. On examples/demo.bus, 1 in 110 frames with an empty payload and
   one doubled bit got a wrong repair, and on the bus above 1 in 160.
10. **A frame is shown twice (item 2) after a drop early in its own sync word, too.** On
    examples/demo.bus, send address 2 with payload 4869, and then any frame less its first bit. That one
    is both a displaced frame and a repair. For frames back to back, 1 in 70 single bad bits got a frame
    shown twice, and 1 in 27 at `--errors 2`.
