#!/bin/sh
# Runs the built program, $PROGRAM, with --fold on a million frames and gaps. That would take hours
# if each fold read all the false syncs.
set -eu
. "$(dirname "$0")/helpers.sh"

write_bus

# Each block has an intact frame, and two with a wrong check field, one with a sync error too.
{
  printf '\032\317\374\035\022\002\110\151\145\205'
  printf '\012\317\374\035\022\002\110\151\145\204'
  printf '\032\317\374\035\022\002\110\151\145\204'
} > capture

double capture 19
scan_within 60 --fold --errors 1

awk 'BEGIN {
  row = "%9s  %9s  %s\n"
  printf row, "offset", "bits", "what"
  for (at = 0; at < 125829120; at += 240) {
    printf row, at, 80, "frame       sync errors 0, address 0x12, length 2, payload 4869"
    printf row, at + 80, 160, "gap"
    printf row, at + 80, "-", \
      "folded      2 false syncs, the last at bit " (at + 160) ", fewest sync errors 0"
  }

  printf "524,288 frames, 524,288 gaps, 1,048,576 false syncs; "
  print "unexplained bits: 83,886,080 of 125,829,120"
}' | expect_listing
