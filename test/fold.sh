#!/bin/sh
# Runs the built program, $PROGRAM, with --fold on one gap that has millions of false syncs, and on
# a million frames and gaps. The second would take hours if each fold read all the false syncs.
set -eu

# Compares the listing with standard input. No scan here needs more than a few seconds.
expect_listing() {
  timeout 60 "$PROGRAM" bus capture --fold "$@" > out || { echo "the scan ended with $?"; exit 1; }
  cmp - out || { echo "the listing ends with:"; tail -n 5 out | cut -c 1-200; exit 1; }
}

cat > bus <<'END'
sync = 0x1acffc1d
address_bits = 8
length_bits = 8
check_bits = 16
check_polynomial = 0x1021
check_initial = 0xffff
END

# Each block has an intact frame, and two with a wrong check field, one with a sync error too.
{
  printf '\032\317\374\035\022\002\110\151\145\205'
  printf '\012\317\374\035\022\002\110\151\145\204'
  printf '\032\317\374\035\022\002\110\151\145\204'
} > capture

for _ in $(seq 19); do
  cat capture capture > doubled
  mv doubled capture
done

awk 'BEGIN {
  row = "%9s  %9s  %s\n"
  printf row, "offset", "bits", "what"
  for (at = 0; at < 125829120; at += 240) {
    printf row, at, 80, "frame       sync errors 0, address 0x12, length 2, payload 4869"
    printf row, at + 80, 160, "gap"
    printf row, at + 80, "-", \
      "folded      2 false syncs, the last at bit " (at + 160) ", fewest sync errors 0"
  }

  printf "524,288 frames, 524,288 gaps, 1,048,576 false syncs; "
  print "unexplained bits: 83,886,080 of 125,829,120"
}' | expect_listing --errors 1

# A line that idles on its sync word matches at every other bit.
sed 's/0x1acffc1d/0x55555555/' bus > idle
mv idle bus
head -c 1000000 /dev/zero | tr '\000' U > capture

expect_listing <<'END'
 offset     bits  what
      0  8000000  gap
      0        -  folded      3,999,985 false syncs, the last at bit 7999968, fewest sync errors 0
0 frames, 1 gap, 3,999,985 false syncs; unexplained bits: 8,000,000 of 8,000,000
END
