#!/bin/sh
# A scan takes time in proportion to its capture, whatever lengths its false syncs claim. Here the
# bus idles on its sync word, so every other bit begins a match that claims a long payload. Each scan
# takes about a second, and would take minutes if it read those payloads.
set -eu
. "$(dirname "$0")/helpers.sh"

head -c 400000 /dev/zero | tr '\000' '\252' > capture

for length_bits in 14 16 18; do
  write_bus sync=0xaaaaaaaa length_bits=$length_bits
  scan_within 30
  expect_last_line '0 frames, 1 gap, 1,599,985 false syncs; unexplained bits: 3,200,000 of 3,200,000'
done

# With a parity bit for a check field, each match verifies if its frame fits. All but four are
# displaced, and their whole payloads would come to 55 GB of hex.
head -c 200000 /dev/zero | tr '\000' '\252' > capture
write_bus sync=0xaaaaaaaa length_bits=16 \
  check_bits=1 check_polynomial=1 check_initial=0 check_final_xor=1

row=': address 0xaa, length 43690, payload '$(head -c 512 /dev/zero | tr '\000' a)'...'
count=$(timeout 30 "$PROGRAM" bus capture | grep -cF "overlaps the frame above$row")
[ "$count" = 625208 ] || fail "$count displaced frames"
