#!/bin/sh
# Times the built program, $PROGRAM, on lines that idle on their sync word, where every repeat is a
# match. Each function that's called at the end guards against one way of being slow there.
set -eu
. "$(dirname "$0")/helpers.sh"

# Prints a number of bytes, which repeat a word.
idle() {
  for shift in 24 16 8 0; do printf "\\$(printf %o $(($1 >> shift & 255)))"; done > words
  while [ "$(wc -c < words)" -lt "$2" ]; do double words 1; done
  head -c "$2" words
}

# Every other bit begins a match that claims a long payload. Each scan takes about a second, and
# would take minutes if it read those payloads.
long_lengths_are_not_read() {
  idle 0xaaaaaaaa 400000 > capture
  for length_bits in 14 16 18; do
    write_bus sync=0xaaaaaaaa length_bits=$length_bits
    scan_within 30
    expect_last_line \
      '0 frames, 1 gap, 1,599,985 false syncs; unexplained bits: 3,200,000 of 3,200,000'
  done
}

# With a parity bit for a check field, each match verifies if its frame fits. All but four are
# displaced, and their whole payloads would come to 55 GB of hex.
displaced_payloads_are_shortened() {
  write_bus sync=0xaaaaaaaa length_bits=16 \
    check_bits=1 check_polynomial=1 check_initial=0 check_final_xor=1
  idle 0xaaaaaaaa 200000 > capture
  row=': address 0xaa, length 43690, payload '$(head -c 512 /dev/zero | tr '\000' a)'...'
  count=$(timeout 30 "$PROGRAM" bus capture | grep -cF "overlaps the frame above$row")
  [ "$count" = 625208 ] || fail "$count displaced frames"
}

millions_of_false_syncs_are_folded() {
  write_bus sync=0x55555555
  idle 0x55555555 1000000 > capture
  scan_within 60 --fold
  expect_listing <<'END'
 offset     bits  what
      0  8000000  gap
      0        -  folded      3,999,985 false syncs, the last at bit 7999968, fewest sync errors 0
0 frames, 1 gap, 3,999,985 false syncs; unexplained bits: 8,000,000 of 8,000,000
END
}

# Every other bit begins a match that claims 170 bytes, and the rest are one drop from a match.
not_every_damage_is_tried() {
  write_bus sync=0xaaaaaaaa $crc32
  idle 0xaaaaaaaa 50000 > capture
  scan_within 90 --repair
  expect_last_line 'repairs: 0 flipped, 0 dropped, 0 ambiguous; bits still unexplained: 400,000'
}

# Adding --repair mustn't take much longer than the scan does without it. The limit grows with the
# plain scan's time, to allow for a slow or busy machine.
expect_quick_repairs() {
  started=$(date +%s)
  "$PROGRAM" bus capture --fold "$@" > plain
  scan_within $((10 + 4 * ($(date +%s) - started))) --fold --repair "$@"
  grep -v -e '  repair  ' -e '  ambiguous  ' -e '^repairs: ' out | cmp - plain
}

repeats_are_not_searched_again() {
  for line in '0x55555555 1000000' '0xffffffff 250000' '0x1acffc1d 10000000'; do
    set -- $line
    write_bus sync=$1
    idle "$1" "$2" > capture
    expect_quick_repairs
    tail -n 1 out | grep -q '^repairs: 0 flipped, 0 dropped, 0 ambiguous;' ||
      fail "with the sync word $1, the listing ends with: $(tail -n 1 out)"
  done
}

# Prints the sync word and the rest of a frame, which is intact on the 16-bit bus if `$2` is H.
frame() {
  idle "$1" 4
  printf '\022\002%si\145\205' "$2"
}

# The seed is fixed. Each word repeats a shorter pattern, and each capture has about 500,000 false
# syncs. With 8 bits of check field, many of these idle lines are ambiguous or are repaired.
repeats_between_frames_are_not_searched_again() {
  seed=1
  for pattern_bits in 1 2 4 8 16 32; do
    for check in check_bits=16 'check_bits=8 check_polynomial=0x07 check_initial=0xff'; do
      for errors in 0 2; do
        seed=$(((seed * 1664525 + 1013904223) & 0xffffffff))
        word=$(((seed >> (32 - pattern_bits)) * (0xffffffff / ((1 << pattern_bits) - 1))))
        write_bus sync=$word $check
        idle "$word" $((12500 * pattern_bits)) > stretch
        for letter in H I H J; do
          cat stretch
          frame "$word" "$letter"
        done | cat - stretch > capture

        expect_quick_repairs --errors "$errors"
      done
    done
  done
}

long_lengths_are_not_read
displaced_payloads_are_shortened
millions_of_false_syncs_are_folded
not_every_damage_is_tried
repeats_are_not_searched_again
repeats_between_frames_are_not_searched_again
