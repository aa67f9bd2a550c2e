# resync

resync is for someone who has recorded a serial bus with a logic probe, and whose capture has
flipped and dropped bits in it. It looks for the bus's 32-bit sync word at every bit offset, and
confirms each match by its check field. Then it lists the frames, the unexplained gaps between them,
and the false syncs that it rejected. It can also repair a frame that has one bad bit.

**A row can be wrong.** A damaged frame can verify as another that was never sent, even with a
32-bit check field. Before you rely on a listing, read
[how often a row is wrong](#how-often-a-row-is-wrong).

## Try it

Build the command from the top of this project.

    stet build -o tmp/resync

Give it a file that describes your bus, and a capture. This capture is written as the digits 0 and
1, and the command allows two wrong bits in each sync word.

    tmp/resync examples/demo.bus examples/demo.txt --text --errors 2

```text
offset    bits  what
     0      13  gap
    13      77  frame       sync errors 0, address 0x12, length 2, payload 4869
    90      85  frame       sync errors 2, address 0x13, length 3, payload 616263
   175      77  gap
   175       -  false sync  sync errors 0, check field is 0x77d1 but should be 0x7137
   252      61  frame       sync errors 0, address 0x7f, length 0
   313      76  gap
   313       -  false sync  sync errors 0, check field is 0x62bc but should be 0x819c
   389      77  frame       sync errors 0, address 0x16, length 2, payload 6f6b
   466      53  gap
   466       -  false sync  sync errors 0, length 3 runs past the end of the capture
4 frames, 4 gaps, 3 false syncs; unexplained bits: 219 of 519
```

Offsets count bits from 0, and payloads are in hex. There are three kinds of row.

- A *frame* begins with the sync word, and its check field verifies.
- A *gap* is a run of bits that no frame explains.
- A *false sync* matches the sync word but isn't a frame, and its row says why. It's listed under
  the gap or the frame that it starts in.

A false sync that verifies but starts inside an earlier frame is a *displaced frame*, even if the
earlier frame is the damaged one. Its row says `verifies but overlaps the frame above`, and still
gives its address, its length and its payload. A payload of more than 256 bytes is shown there as
its first 256 and `...`.

## The bus file

On the wire, a frame is the sync word, an address, a length, that many bytes of payload, and a check
field. Each is sent with its highest bit first. The check field is a CRC of the address, the length
and the payload. A bus file gives the details in lines of `key = value`, as examples/demo.bus does.

```text
# A frame is a sync word, an address, a length, that many payload bytes, and a check field.
sync = 0x1acffc1d
address_bits = 7
length_bits = 6

# CRC-16/IBM-3740, over the address, the length and the payload.
check_bits = 16
check_polynomial = 0x1021
check_initial = 0xffff
```

A `#` begins a comment. Numbers are decimal, `0x` hex or `0b` binary. These are all the keys.

| Key | Value | Default |
|-|-|-|
| `sync` | The 32-bit sync word | required |
| `address_bits`, `length_bits`, `check_bits` | Each field's width, from 1 to 32 | required |
| `check_polynomial` | The CRC's polynomial, without its highest term | required |
| `check_initial`, `check_final_xor` | The CRC's first value, and what its last is XORed with | 0 |
| `max_length` | The most bytes that a payload may have | whatever the length field holds |

Set `max_length` if you know it, since that rules out many wrong rows. The file is refused if a key
is unknown or repeated, if a required one is missing, if a value is out of its range, or if the
polynomial is 0.

## The capture and the options

    resync BUS CAPTURE [--errors N] [--text] [--repair] [--fold]

`CAPTURE` is a file of raw bytes, with each byte's highest bit first. Give `-` to read standard
input.

- `--text` (`-t`) reads the capture as any number of the digits 0 and 1, and ignores white space and
  `#` comments. A capture like that without `--text` gets a warning on standard error before the
  listing, and is still scanned as raw bytes.
- `--errors` (`-e`) is how many bits of a sync word may be wrong, from 0 (the default) to 32.
- `--repair` (`-r`) also finds the frames that have one bad bit, as [Repairs](#repairs) describes.
- `--fold` (`-f`) shortens a listing that has many false syncs, as [Folding](#folding) describes.

A UTF-8 byte-order mark at the start of a bus file or a text capture is skipped, and isn't counted
in a refusal's column. A second one, or one anywhere else, is ordinary bytes.

The command exits with 0 after any scan, even one that finds no frames, with 2 for a wrong option or
a file that's unreadable or malformed, and with 3 if the listing couldn't be written. If its reader
goes away, as after `| head`, it ends quietly with 141.

## Repairs

With `--repair`, the command searches each gap for frames that have one flipped or dropped bit. The
demo has one of each.

    tmp/resync examples/demo.bus examples/demo.txt --text --errors 2 --repair

```text
offset    bits  what
     0      13  gap
    13      77  frame       sync errors 0, address 0x12, length 2, payload 4869
    90      85  frame       sync errors 2, address 0x13, length 3, payload 616263
   175      77  gap
   175       -  false sync  sync errors 0, check field is 0x77d1 but should be 0x7137
   175      77  repair      sync errors 0, bit 222 flipped: address 0x14, length 2, payload 6e6f
   252      61  frame       sync errors 0, address 0x7f, length 0
   313      76  gap
   313       -  false sync  sync errors 0, check field is 0x62bc but should be 0x819c
   313      76  repair      sync errors 0, a 0 dropped before bit 363: address 0x15, length 2, payload 7879
   389      77  frame       sync errors 0, address 0x16, length 2, payload 6f6b
   466      53  gap
   466       -  false sync  sync errors 0, length 3 runs past the end of the capture
4 frames, 4 gaps, 3 false syncs; unexplained bits: 219 of 519
repairs: 1 flipped, 1 dropped, 0 ambiguous; bits still unexplained: 66
```

A frame *fits* at an offset if the capture has it from there, wholly inside one gap, apart from one
flipped or dropped bit. Undamaged, its check field must verify, and its payload must be within the
bus's limit and **at most 256 bytes**. The bit may be anywhere. If it's in the sync word, the rest
of that word must be exact, whatever `--errors` is. If it's later, the sync word must match within
`--errors`.

An offset where just one frame fits gets a `repair` row. One where several do gets an `ambiguous`
row, which says only `more than one frame fits`. A repair isn't a frame, since the capture doesn't
verify there, so the other rows and totals stay as they are. The last number is the unexplained
bits, less those that repairs take. **A repair can be wrong,** so see
[the odds](#how-often-a-row-is-wrong).

Repairs have three limits where frames meet:

- **One frame can be shown twice,** as a displaced frame and, a bit later, as a repair with a
  dropped bit and the same address and payload. It was sent once. This happens if it lost a bit
  early in its sync word, or if the frame before lost its last bit and verifies by taking this one's
  first.
- **A frame that loses its last bit can cost the next its repair.** The first takes a bit of the
  second, whether it then verifies or is repaired as a flip. That uses up the second's one bad bit.
- **A damaged frame whose payload holds an intact frame is never repaired.** The inner one is listed
  as a frame, and splits the gap that the outer one would need.

## Folding

If you allow many errors, or the line idles on its sync word, false syncs can bury the other rows.
With `--fold`, two or more that are under the same frame or gap share one row, which has the first
one's offset and stands where its row would. At `--errors 10`, the demo has two such rows.

    tmp/resync examples/demo.bus examples/demo.txt --text --errors 10 --fold

```text
offset    bits  what
     0      13  gap
    13      77  frame       sync errors 0, address 0x12, length 2, payload 4869
    90      85  frame       sync errors 2, address 0x13, length 3, payload 616263
   175      77  gap
   175       -  folded      2 false syncs, the last at bit 226, fewest sync errors 0
   252      61  frame       sync errors 0, address 0x7f, length 0
   290       -  false sync  sync errors 9, length 63 runs past the end of the capture
   313      76  gap
   313       -  folded      2 false syncs, the last at bit 353, fewest sync errors 0
   389      77  frame       sync errors 0, address 0x16, length 2, payload 6f6b
   466      53  gap
   466       -  false sync  sync errors 0, length 3 runs past the end of the capture
4 frames, 4 gaps, 6 false syncs; unexplained bits: 219 of 519
```

A false sync that's alone keeps its row. **So does a displaced frame,** since no other row shows
what it says, and it counts for none of a folded row's numbers. Its row doesn't split a fold, and
nor does a `repair` or an `ambiguous` row. The totals still count every false sync.

So **the listing of an idle line that verifies stays long,** with a row for each match. Zeros verify
if `sync`, `check_initial` and `check_final_xor` are all 0, and 1 MB of them prints about 850 MB.

## What's proved

The compiler has proved that these hold for every capture, bus and number of errors. `stet prove`
checks them again.

**Frames and false syncs**

- Every frame begins at a sync match within the allowed errors, and its check field equals the CRC
  worked out a bit at a time.
- Frames never overlap, and frames plus gaps cover every bit of the capture exactly once.
- Every sync match is a frame or a false sync, and never both. A false sync's reason is true, and is
  the first that applies, in the order that NOTES.md gives.
- A match that verifies is only ever rejected for starting inside another frame. Either way, it's
  shown with the address, the length and the payload that the capture has, or the payload's first
  256 bytes if it's displaced.
- The fast scan, which tests eight offsets at a time, finds the same matches as the bit-by-bit scan,
  and those are all the matches that there are.

**Repairs**

- Every repair is true to the capture: undoing the one damage that it names gives a frame that
  verifies, with the sync errors, the address, the length and the payload that the row gives.
- Each repair lies inside one gap, and repairs never overlap.
- Wherever a frame fits, there's a repair that shows it or an ambiguous row at its offset, unless it
  starts inside an earlier repair. So an ambiguous row hides no frame that starts after it.
- An offset gets a repair only if just one frame fits there, and is ambiguous only if several do.
- If several damages explain a repair, it names a flip rather than a drop, and then the lowest
  offset.

**The listing**

- Without `--fold`, each frame, gap and false sync has one row, in order, with each false sync under
  the frame or gap that it starts in. The totals count them, and the unexplained bits are all those
  that aren't in a frame. The proof covers every byte of the listing.
- `--repair` adds a row under its gap for each repair and each ambiguous offset, and a last line
  that counts them. Nothing else changes.
- With `--fold`, a frame or a gap has a folded row if, and only if, it has two or more false syncs
  that aren't displaced frames. The row has their count, their first and last offsets and their
  fewest errors.
- Every false sync has its own row or is in exactly one folded row, so the rows add up to the total.
- Folding never changes, hides or reorders the row of a frame, a gap, a displaced frame, a repair or
  an ambiguous offset, and leaves the heading and the totals as they are.

**Files and exit codes**

- The listing is that of the two files that you named, and it's printed once.
- A capture has its file's bits, in order, and a raw one has every byte unchanged.
- A text capture is malformed if, and only if, it has something other than bits, white space and
  comments.
- A bus file is well formed if, and only if, each of its settings has a known key and a number that
  fits, no key is repeated, no required key is missing, and the polynomial isn't 0. The bus has the
  file's values, and defaults for the keys that it leaves out.
- Adding a byte-order mark to a bus file or a text capture that had none changes neither the bus nor
  the bits.
- Without `--text`, a capture gets one warning if `--text` would have accepted it and found at least
  one bit. There's none otherwise, and none if either file is refused.
- Nothing is printed on standard output if either file is refused. Once the options are accepted,
  the exit code is 0 only if the whole listing was printed.

No index or sum in the tool's own code goes out of range, though a count that goes up by one may be
left to a check at run time.

The proofs start after the command line has been parsed and the files' bytes have been read. They
end where the listing is handed to standard output. They're about runs that finish, and say nothing
of time or memory. Nor do they promise a listing for files that are well formed, since a file may be
unreadable.

## What's only tested

These aren't proved. `stet test --scripts` runs the tests in src/ and the scripts in test/.

- The bit-at-a-time CRC is the standard one. It's compared with published check values, and with
  long division for generated polynomials of 1 to 32 bits.
- A scan takes time in proportion to its capture, however that's damaged. Scripts put a time limit
  on captures with many long lengths, and on `--repair` for 100 MB of noise, 100 MB of damaged
  traffic, and lines that idle on their sync word, with and without frames. They do so for `--fold`
  too, on an idle line and on a million frames and gaps. The times under [Speed](#speed) were
  measured by hand.
- A warning that can't be written changes neither the listing nor the exit code.
- The command line is parsed as described, and each failure gets the right exit code. The warning
  has the right words, and a refusal the right words, line and column.
- The command accepts files that are readable and well formed.
- The examples on this page print what they're shown to print.

The tests also generate buses and damaged traffic, with payloads of up to 300 bytes, and write them
as bus files and as binary and text captures. They compare all that the command prints with a slow
model's listing. That traffic has up to 60 pieces, and the frames, gaps and false syncs are also
compared for 300 pieces, on buses whose `max_length` is at most 20. Scripts check every row that the
built program prints for 64 MiB of traffic, for damaged lengths of 8 MiB, for a frame of 16 MiB, and
at offsets past 2^32.

Repairs are compared with a slow model that tries every damage at every offset, for up to 8 pieces
of traffic on buses whose `max_length` is at most 4, for single frames of up to 257 bytes, and for
lines that idle on their sync word, on buses whose `max_length` is at most 1.

Folded listings are compared with the slow model's, for up to 60 pieces on buses whose `max_length`
is at most 20, and with `--repair` for the same traffic as repairs are.

No proof says that a frame or a repair was really sent. The odds of a wrong one are only measured,
and a script checks that the two tables below are what it counts. A damaged length that passes
displaces the frames that it reaches over, so set `max_length` if the check field is narrow.

## How often a row is wrong

A `frame` row says that the capture verifies there, and a `repair` row that it would with one bit
undone. Neither says that the frame was sent. Noise passes a check field of w bits about once in
2^w tries, but **a damaged frame can pass far more often, even with a 32-bit check field.**

These odds were counted by test/odds.stet, on frames with random addresses and payloads, each
damaged at random places. A *bad bit* is as likely to be flipped as dropped. Before and after each
frame, the *line* has 128 bytes of zeros (low), of ones (high) or of noise, or else an intact frame
(frames). The address and the length have 8 bits each, or the length 16 for payloads of 256 *bytes*
and more. The sync word is 0x1acffc1d, and `--errors` is 0, unless a row says otherwise. A check
field is given by its `check_polynomial`, with a hex digit for every four bits, from its
`check_initial`, and by any `check_final_xor`. The odds are for each damaged frame, and "none" means
none of those sent, not never.

### With one bad bit

| Check field | Line | Bytes | Damage | Sent | Wrong frames | Wrong repairs |
|-|-|-|-|-|-|-|
| 0x04c11db7 from 0 | low | 2 | 1 bad bit | 100,000 | 1 in 190 | none |
| 0x04c11db7 from 0 | low | 32 | 1 bad bit | 100,000 | 1 in 700 | none |
| 0x04c11db7 from 0 | low | 2 | 1 bad bit, `-e 2` | 100,000 | 1 in 94 | none |
| 0x04c11db7 from 0 | low | 2 | 1 bad bit, `max_length` 2 | 100,000 | none | none |
| 0x04c11db7 from 0 | high | 2 | 1 bad bit | 100,000 | none | none |
| 0x04c11db7 from 0 | frames | 2 | 1 bad bit | 100,000 | none | none |
| 0x04c11db7 from 0 | frames | 0 | 1 bad bit | 100,000 | 1 in 340 | none |
| 0x04c11db7 from 0, XOR 0xffffffff | low | 2 | 1 bad bit | 100,000 | none | none |
| 0x04c11db7 from 0x80000000 | low | 2 | 1 bad bit | 100,000 | 1 in 370 | none |
| 0x04c11db7 from 0xffffffff | low | 2 | 1 bad bit | 100,000 | none | none |
| 0x1021 from 0 | low | 2 | 1 bad bit | 100,000 | 1 in 160 | none |
| 0x1021 from 0xffff | low | 2 | 1 bad bit | 100,000 | none | none |
| 0x1021 from 0xffff, XOR 0xffff | high | 0 | 1 bad bit | 100,000 | 1 in 170 | none |
| 0x07 from 0xff | low | 2 | 1 bad bit | 100,000 | 1 in 1,100 | none |
| 0x1021 from 0xffff | low | 300 | 1 bad bit | 50,000 | none | 1 in 8,300 |
| 0x1021 from 0xffff | noise | 2 | 1 bad bit, `-e 8` | 10,000 | 1 in 10,000 | 1 in 17 |
| 0x1021 from 0xffff | low | 2 | 1 bad bit, sync 0x00000001 | 2,000 | none | 1 in 120 |
| 0x1021 from 0xffff | low | 2 | 1 bad bit, sync 0x00000001, `-e 2` | 2,000 | 1 in 120 | 1 in 14 |
| 0x04c11db7 from 0xffffffff | low | 2 | 1 bad bit, sync 0x00000001, `-e 2` | 2,000 | 1 in 290 | 1 in 110 |
| 0x1021 from 0xffff | low | 2 | 1 bad bit, sync 0xaaaaaaaa, `-e 2` | 10,000 | none | 1 in 51 |

**A bus is at risk of wrong frames if `check_initial` and `check_final_xor` are both 0, as they are
by default.** Such a CRC ignores zeros before and after a frame, however wide it is. So a frame that
drops a leading 0 of its address still verifies, with every field a bit to the left, if zeros come
after it. Address 0x12 with payload 4869 is then listed as address 0x24 with payload 90d21bba, and
nothing marks the row. A line that idles low supplies the zeros. An empty payload needs just one,
which noise or the next sync word can supply.

- If you can change the bus, start its CRC from all ones. Not every other value will do: 0x80000000
  is at risk too. Changing only the bus file doesn't help, since no frame would verify.
- Otherwise have the line idle high, keep `--errors` at 0, and set `max_length` to the longest
  payload that's really sent. That only protects payloads of more than half of it.
- Distrust a frame whose address and length are about twice those of one that you expected.

The same befalls empty payloads, with ones in place of zeros, if `check_initial` and
`check_final_xor` are both all ones and the address and the length together are just as wide as the
check field.

**One bad bit can also give a wrong repair,** in these cases:

- The sync word resembles the idle line, as 0x00000001 does zeros, or itself a few bits on, as
  0xaaaaaaaa does. Then offsets near the frame's are tried too, and more as `--errors` grows. With
  0x00000001, that gives wrong frames as well.
- `--errors` is so high that noise matches the sync word. The wrong repairs grow with the noise.
- The payload is over 256 bytes. The true frame can't fit, so a shorter one that does by chance is
  shown.

### With two bad bits, or a doubled one

No repair undoes these, so any that's shown is likely to be wrong. A probe whose clock runs fast
can double a bit.

| Check field | Line | Bytes | Damage | Sent | Wrong frames | Wrong repairs |
|-|-|-|-|-|-|-|
| 0x07 from 0xff | low | 2 | 2 bad bits | 100,000 | 1 in 1,300 | 1 in 15 |
| 0x07 from 0xff | low | 32 | 2 bad bits | 10,000 | 1 in 310 | 1 in 5 |
| 0x1021 from 0xffff | low | 2 | 2 bad bits | 100,000 | 1 in 7,700 | 1 in 790 |
| 0x1021 from 0xffff | low | 32 | 2 bad bits | 100,000 | none | 1 in 150 |
| 0x1021 from 0xffff | low | 256 | 2 bad bits | 10,000 | none | 1 in 21 |
| 0x8005 from 0xffff | low | 2 | 2 bad bits | 100,000 | 1 in 7,700 | 1 in 200 |
| 0x04c11db7 from 0 | low | 2 | 2 bad bits | 100,000 | 1 in 2,000 | 1 in 100 |
| 0x04c11db7 from 0xffffffff | low | 2 | 2 bad bits | 300,000 | 1 in 16,000 | 1 in 2,800 |
| 0x04c11db7 from 0xffffffff | low | 2 | 2 bad bits, `max_length` 2 | 100,000 | none | none |
| 0x04c11db7 from 0xffffffff | frames | 2 | 2 bad bits | 100,000 | none | none |
| 0x04c11db7 from 0xffffffff | frames | 0 | 2 bad bits | 100,000 | 1 in 10,000 | 1 in 10,000 |
| 0x04c11db7 from 0xffffffff, XOR 0xffffffff | low | 2 | 2 bad bits | 100,000 | none | none |
| 0x1021 from 0xffff | low | 2 | doubled bit | 100,000 | none | 1 in 65 |
| 0x1021 from 0xffff, XOR 0xffff | low | 0 | doubled bit | 100,000 | 1 in 140 | 1 in 89 |
| 0x04c11db7 from 0xffffffff | low | 2 | doubled bit | 100,000 | none | 1 in 98 |
| 0x04c11db7 from 0xffffffff | frames | 0 | doubled bit | 100,000 | none | 1 in 150 |
| 0x04c11db7 from 0xffffffff, XOR 0xffffffff | low | 2 | doubled bit | 100,000 | none | none |

A frame with n bits after its sync word can be mended in about 2n ways, so by chance alone about
2n / 2^w wrong frames fit a check field of w bits. A narrow check field and a long frame make that
worse. Where several fit, the row is `ambiguous`, as it can be for a frame with one bad bit. These
make wrong rows likelier, often by far:

- a `check_final_xor` of 0 on a line that idles low, and more so if `check_initial` is 0 too
- an empty payload, whatever comes after it
- a doubled bit, if `check_final_xor` is 0
- some polynomials, such as 0x8005, on short frames
- a `max_length` above the bus's longest payload, which lets wrong lengths fit

So set `max_length`, keep `--errors` low, and take a repair as a lead to confirm.

## Speed

100 MB of noise takes about half a second, and 64 MiB of traffic with a million frames about a
second and a half. A false sync costs about the same whatever length it claims.

With `--repair`, 100 MB of noise takes about 2 seconds. 100 MB of traffic with one bit in a thousand
damaged takes 3 to 5 seconds if its frames are short, and 7 to 9 if they're near 256 bytes. Each
false sync in a gap costs some 10 to 20 microseconds, so 100 MB of noise at `--errors 8` takes 30 to
40 seconds.

The exception is a line that repeats itself every 32 bits, as one does that idles low, high or on
any sync word. There `--repair` adds about 0.3 s for each MB, or more if it finds rows to print.
Only the longest frame's worth of it before each interruption is searched, so each frame or glitch
adds up to 0.05 s.

| The sync word | The line repeats | Capture | `--fold --repair` |
|-|-|-|-|
| 0x55555555 | the sync word | 500 KB | 0.7 s |
| 0xffffffff | the sync word | 50 KB | 0.3 s |
| 0x1acffc1d | the sync word | 1 MB | 0.2 s |
| 0x00000001 | zeros | 1 MB | 0.3 s |

**The slowest input that's left takes about 3 minutes for each MB** with `--repair`. It matches at
almost every bit, and never repeats itself for as long as a frame: the sync word 0xffffffff, on a
line that idles high with a glitch every 250 bytes, and a 32-bit check field. Noise at `--errors 32`
takes half as long. A line whose pattern doesn't divide 32 bits is slow too: 001 over and over, with
the sync word 0x24924924, takes 20 to 30 seconds for each MB.

The capture and its matches are held in memory, at about 50 bytes a match. That adds up if you allow
many errors: 1 MB of noise has 28,000 matches at `--errors 8`, and 8 million at `--errors 32`.
`--fold` shortens the listing, but still holds every match. With it, 10 MB of a line that idles on
the sync word 0x55555555 has 40 million matches, and takes 12 seconds and 2 GB.
