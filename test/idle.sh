#!/bin/sh
# Runs the built program, $PROGRAM, on lines that idle on their sync word, where every repeat is a
# false sync. Adding --repair mustn't take much longer than the scan does without it.
set -eu
. "$(dirname "$0")/helpers.sh"

# Prints a number of bytes, which repeat a word.
idle() {
  for shift in 24 16 8 0; do printf "\\$(printf %o $(($1 >> shift & 255)))"; done > words
  while [ "$(wc -c < words)" -lt "$2" ]; do double words 1; done
  head -c "$2" words
}

# The limit grows with the plain scan's time, to allow for a slow or busy machine.
expect_quick_repairs() {
  started=$(date +%s)
  "$PROGRAM" bus capture --fold "$@" > plain
  scan_within $((10 + 4 * ($(date +%s) - started))) --fold --repair "$@"
  grep -v -e '  repair  ' -e '  ambiguous  ' -e '^repairs: ' out | cmp - plain
}

for line in '0x55555555 1000000' '0xffffffff 250000' '0x1acffc1d 10000000'; do
  set -- $line
  write_bus sync=$1
  idle "$1" "$2" > capture
  expect_quick_repairs
  tail -n 1 out | grep -q '^repairs: 0 flipped, 0 dropped, 0 ambiguous;' ||
    fail "with the sync word $1, the listing ends with: $(tail -n 1 out)"
done

# Prints the sync word and the rest of a frame, which is intact on the 16-bit bus if `$2` is H.
frame() {
  idle "$1" 4
  printf '\022\002%si\145\205' "$2"
}

# The seed is fixed. Each word repeats a shorter pattern, and each capture has about 500,000 false
# syncs. With 8 bits of check field, many of these idle lines are ambiguous or are repaired.
seed=1
for pattern_bits in 1 2 4 8 16 32; do
  for check in check_bits=16 'check_bits=8 check_polynomial=0x07 check_initial=0xff'; do
    for errors in 0 2; do
      seed=$(((seed * 1664525 + 1013904223) & 0xffffffff))
      word=$(((seed >> (32 - pattern_bits)) * (0xffffffff / ((1 << pattern_bits) - 1))))
      write_bus sync=$word $check
      idle "$word" $((12500 * pattern_bits)) > stretch
      for letter in H I H J; do
        cat stretch
        frame "$word" "$letter"
      done | cat - stretch > capture

      expect_quick_repairs --errors "$errors"
    done
  done
done
