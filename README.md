# resync

Finds the frames in a damaged capture of a serial bus. It slides a 128-bit window over the bits,
looks for the bus's 32-bit sync word at every bit offset, and confirms each candidate by its check
field. It lists the frames, the unexplained gaps between them, and the false syncs that it rejected.
With `--repair`, it also finds the frames in those gaps that have one flipped or dropped bit.

    stet build -o tmp/resync
    tmp/resync examples/demo.bus examples/demo.txt --text --errors 2

```text
offset    bits  what
     0      13  gap
    13      77  frame       sync errors 0, address 0x12, length 2, payload 4869
    90      85  frame       sync errors 2, address 0x13, length 3, payload 616263
   175      77  gap
   175       -  false sync  sync errors 0, check field is 0x77d1 but should be 0x7137
   252      61  frame       sync errors 0, address 0x7f, length 0
   313      76  gap
   313       -  false sync  sync errors 0, check field is 0x62bc but should be 0x819c
   389      77  frame       sync errors 0, address 0x16, length 2, payload 6f6b
   466      53  gap
   466       -  false sync  sync errors 0, length 3 runs past the end of the capture
4 frames, 4 gaps, 3 false syncs; unexplained bits: 219 of 519
```

Offsets count bits from 0, and payloads are in hex. A false sync is listed under the gap or the
frame that it starts in. If it verifies but starts inside an earlier frame, it's *displaced*, and its
row still shows what it says. A payload of more than 256 bytes is shown there as its first 256 and
`...`.

```text
false sync  sync errors 0, verifies but overlaps the frame above: address 0x13, length 2, payload 6f6b
```

## Usage

    resync BUS CAPTURE [--errors N] [--text] [--repair] [--fold]

- `CAPTURE` is raw bytes, with each byte's highest bit first, or `-` for standard input.
- With `--text` (`-t`) it's the digits 0 and 1, of any number. White space and `#` comments are
  ignored. A capture like that without `--text` gets a warning, and is still scanned as raw bytes.
- `--errors` (`-e`) is how many bits of a sync word may be wrong, from 0 (the default) to 32.
- `--repair` (`-r`) adds the rows and the last line that are described under Repairs.
- `--fold` (`-f`) gives the false syncs under each frame or gap one row, as described under Folding.
- A UTF-8 byte-order mark at the start of a bus file or a text capture is skipped.

It exits with 0 after any scan, even one that finds no frames, with 2 for a wrong option or a file
that's unreadable or malformed, and with 3 if the listing couldn't be written. If its reader goes
away, as after `| head`, it ends quietly with 141.

## Folding

If you allow many errors, or the line idles on its sync word, false syncs can bury the other rows.
With `--fold`, two or more that are under the same frame or gap share one row, which has the first
one's offset and stands where its row would.

```text
    80     240  gap
    80       -  folded      3 false syncs, the last at bit 240, fewest sync errors 0
```

A false sync that's alone keeps its row. **So does a displaced frame,** since no other row shows what
it says, and it counts for none of a folded row's numbers. Its row doesn't split a fold, and nor does
a `repair` or an `ambiguous` row. The totals still count every false sync.

## Repairs

A frame *fits* at an offset if the capture has it from there, wholly inside one gap, apart from one
flipped or dropped bit. Undamaged, its check field must verify, and its payload must be within the
bus's limit and **at most 256 bytes**. The bit may be anywhere. If it's in the sync word, the rest of
that word must be exact, whatever `--errors` is. If it's later, the sync word must match within
`--errors`.

```text
   175      77  repair      sync errors 0, bit 222 flipped: address 0x14, length 2, payload 6e6f
   313      76  repair      sync errors 0, a 0 dropped before bit 363: address 0x15, length 2, payload 7879
   400       -  ambiguous   more than one frame fits
repairs: 1 flipped, 1 dropped, 1 ambiguous; bits still unexplained: 66
```

An offset where just one frame fits gets a `repair` row, and one where several do is `ambiguous`. A
repair isn't a frame, since the capture doesn't verify there, so the other rows and totals stay as
they are. The last number is the unexplained bits, less those that repairs take.

**A frame with two bad bits can by chance fit as a wrong one.** If it has n bits after its sync word,
there are about 2n ways to mend it, and each passes a check field of w bits about once in 2^w. So
about 2n / 2^w wrong frames fit. That doubles for each bit less of check field, and for a frame
that's twice as long.

| Check field | 2-byte payload | 32 bytes | 256 bytes |
|-|-|-|-|
| 8 bits | 1 in 3 | usually | nearly always |
| 16 bits | 1 in 700 | 1 in 110 | 1 in 16 |
| 32 bits | 1 in 30 million | 1 in 7 million | 1 in a million |

These are rough, and a poor polynomial or a `check_initial` of 0 can do worse. Where several wrong
frames fit, the row is `ambiguous`. The same chance makes a frame with one bad bit ambiguous, and
turns a sync match in noise into a repair, so keep `--errors` low.

## The bus file

A frame is the sync word, an address, a length, that many bytes of payload, and a check field. Each
is sent with its highest bit first. The check field is a CRC of the address, the length and the
payload. `BUS` has lines of `key = value` and `#` comments, as examples/demo.bus does. Numbers are
decimal, `0x` hex or `0b` binary.

| Key | Value | Default |
|-|-|-|
| `sync` | The 32-bit sync word | required |
| `address_bits`, `length_bits`, `check_bits` | Each field's width, from 1 to 32 | required |
| `check_polynomial` | The CRC's polynomial, without its highest term | required |
| `check_initial`, `check_final_xor` | The CRC's first value, and what its last is XORed with | 0 |
| `max_length` | The most bytes that a payload may have | whatever the length field holds |

## Speed

100 MB of noise takes about half a second, and 64 MiB of traffic with a million frames about a
second and a half. A false sync costs about the same whatever length it claims.

With `--repair`, 100 MB of noise takes about a second and a half. 100 MB of traffic with one bit in a
thousand damaged takes 3 seconds if its frames are short, and 7 if they're near 256 bytes. Each false
sync in a gap costs some 10 to 20 microseconds, so 100 MB of noise at `--errors 8` takes 25 seconds.
An idle line that's one bit from the sync word, as zeros are from 0x00000001, takes 0.6 s for each MB.

The capture and its matches are held in memory, at about 50 bytes a match. That adds up if you allow
many errors: 1 MB of noise has 28,000 matches at `--errors 8`, and 8 million at `--errors 32`.
`--fold` shortens the listing, but still holds every match. With it, 10 MB of a line that idles on
the sync word 0x55555555 has 40 million matches, and takes 12 seconds and 2 GB.

## What's proved

These hold for every capture, bus and number of errors.

**Frames and false syncs**

- Every frame begins at a sync match within the allowed errors, and its check field equals the CRC
  worked out a bit at a time.
- Frames never overlap, and frames plus gaps cover every bit of the capture exactly once.
- Every sync match is a frame or a false sync, and never both. A false sync's reason is true, and is
  the first that applies, in the order that NOTES.md gives.
- A match that verifies is only ever rejected for starting inside another frame. Either way, it's
  shown with the address, the length and the payload that the capture has, or the payload's first 256
  bytes if it's displaced.
- The fast scan, which tests eight offsets at a time, finds the same matches as the bit-by-bit scan,
  and those are all the matches that there are.

**Repairs**

- Every repair is true to the capture: undoing the one damage that it names gives a frame that
  verifies, with the sync errors, the address, the length and the payload that the row gives.
- Each repair lies inside one gap, and repairs never overlap.
- Wherever a frame fits, there's a repair that shows it or an ambiguous row, unless it starts inside
  an earlier repair. That an ambiguous row hides no frame that starts after it is only tested.
- An offset gets a repair only if just one frame fits there, and is ambiguous only if several do.
- If several damages explain a repair, it names a flip rather than a drop, and then the lowest offset.

**The listing**

- Without `--fold`, each frame, gap and false sync has one row, in order, with each false sync under
  the frame or gap that it starts in. The totals count them, and the unexplained bits are all those
  that aren't in a frame. The proof covers every byte of the listing.
- `--repair` adds a row under its gap for each repair and each ambiguous offset, and a last line that
  counts them. Nothing else changes.
- With `--fold`, a frame or a gap has a folded row if, and only if, it has two or more false syncs
  that aren't displaced frames. The row has their count, their first and last offsets and their
  fewest errors.
- Every false sync has its own row or is in exactly one folded row, so the rows add up to the total.
- Folding never changes, hides or reorders the row of a frame, a gap, a displaced frame, a repair or
  an ambiguous offset, and leaves the heading and the totals as they are.

**Files and exit codes**

- The listing is that of the two files that you named, and it's printed once.
- A capture has its file's bits, in order, and a raw one has every byte unchanged.
- A text capture is malformed if, and only if, it has something other than bits, white space and
  comments.
- A bus file is well formed if, and only if, each of its settings has a known key and a number that
  fits, no key is repeated, no required key is missing, and the polynomial isn't 0. The bus has the
  file's values, and defaults for the keys that it leaves out.
- Adding a byte-order mark to a bus file or a text capture that had none changes neither the bus nor
  the bits.
- Without `--text`, a capture gets one warning if `--text` would have accepted it and found at least
  one bit. There's none otherwise, and none if either file is refused.
- Nothing is printed on standard output if either file is refused. Once the options are accepted, the
  exit code is 0 only if the whole listing was printed.

No index or sum in the tool's own code goes out of range, though a count that goes up by one may be
left to a check at run time.

The proofs start after the command line has been parsed and the files' bytes have been read. They end
where the listing is handed to standard output. They're about runs that finish, and say nothing of
time or memory. Nor do they promise a listing for files that are well formed, since a file may be
unreadable.

## What's only tested

- That the bit-at-a-time CRC is the standard one. It's compared with published check values, and
  with long division for generated polynomials of 1 to 32 bits.
- That damage doesn't slow a scan down. Scripts put a time limit on captures with many long lengths,
  and on `--repair` for 100 MB of noise, 100 MB of damaged traffic and just 50 KB of a line that
  idles on its sync word. (A few MB of that take minutes: see REVIEWS.md.) Another does so for
  `--fold`, on an idle line and on a million frames and gaps.
- That a warning that can't be written changes neither the listing nor the exit code.
- Parsing the command line, the warning's words, the words, line and column in a refusal, and which
  exit code each failure gets.
- That the command accepts files that are readable and well formed.

The tests also generate buses and damaged traffic, with payloads of up to 300 bytes, and write them
as bus files and as binary and text captures. They compare all that the command prints with a slow
model's listing. That traffic has up to 60 pieces, and the frames, gaps and false syncs are also
compared for 300 pieces, on buses whose `max_length` is at most 20. Scripts check every row that the
built program prints for 64 MiB of traffic, for damaged lengths of 8 MiB, for a frame of 16 MiB, and
at offsets past 2^32.

Repairs are compared with a slow model that tries every damage at every offset, for up to 8 pieces
of traffic on buses whose `max_length` is at most 4, and for single frames of up to 257 bytes.

Folded listings are compared with the slow model's, for up to 60 pieces on buses whose `max_length`
is at most 20, and with `--repair` for the same traffic as repairs are.

No proof says that a frame or a repair was really sent: noise passes a check field of n bits about once in 2^n
tries. A damaged length that passes displaces the frames that it reaches over, so set `max_length`
if the check field is narrow.
