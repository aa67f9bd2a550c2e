#!/bin/sh
# Runs the built program, $PROGRAM, with --repair on 100 MB of damaged traffic and on 100 MB of
# noise. Each would take many minutes if every damage were tried.
set -eu
. "$(dirname "$0")/helpers.sh"

write_bus length_bits=16 $crc32

# Each block has an intact frame, one with a flip in its payload, one with a flip in its sync word,
# 256 bytes of zeros that have lost a bit, and a spare bit.
{
  printf '\032\317\374\035\022\000\002\110\151\020\013\072\002'
  printf '\032\317\374\035\022\000\002\100\151\020\013\072\002'
  printf '\012\317\374\035\022\000\002\110\151\020\013\072\002'
  printf '\032\317\374\035\023\001\000'
  head -c 255 /dev/zero
  printf '\000\250\234\270\234'
} > blocks

double blocks 16
cat blocks blocks blocks blocks blocks > capture
scan_within 90 --repair

awk 'BEGIN {
  row = "%9s  %9s  %s\n"
  hi = "address 0x12, length 2, payload 4869"
  silence = "address 0x13, length 256, payload "
  for (i = 0; i < 256; i++) silence = silence "00"

  printf row, "offset", "bits", "what"
  for (at = 0; at < 802160640; at += 2448) {
    printf row, at, 104, "frame       sync errors 0, " hi
    printf row, at + 104, 2344, "gap"
    printf row, at + 104, "-", \
      "false sync  sync errors 0, check field is 0x100b3a02 but should be 0x9a437950"
    printf row, at + 104, 104, "repair      sync errors 0, bit " (at + 164) " flipped: " hi
    printf row, at + 208, 104, "repair      sync errors 0, bit " (at + 211) " flipped: " hi
    printf row, at + 312, "-", \
      "false sync  sync errors 0, check field is 0xa89cb89c but should be 0x544e5c4e"
    printf row, at + 312, 2135, \
      "repair      sync errors 0, a 0 dropped before bit " (at + 360) ": " silence
  }

  printf "327,680 frames, 327,680 gaps, 655,360 false syncs; "
  print "unexplained bits: 768,081,920 of 802,160,640"
  print "repairs: 655,360 flipped, 327,680 dropped, 0 ambiguous; bits still unexplained: 327,680"
}' | expect_listing

# Noise this long has a dozen words near the sync word, and under one run in 10^7 gives a repair.
head -c 100000000 /dev/urandom > capture
scan_within 90 --repair
expect_last_line 'repairs: 0 flipped, 0 dropped, 0 ambiguous; bits still unexplained: 800,000,000'
