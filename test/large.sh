#!/bin/sh
# Runs the built program, $PROGRAM, on a capture of 64 MiB, on damaged lengths of 8 MiB, on a frame
# of 16 MiB, and at offsets that don't fit in 32 bits. It compares every row.
set -eu
. "$(dirname "$0")/helpers.sh"

intact_frame() { printf '\032\317\374\035\022\000\000\000\001\100\123'; }
damaged_frame() { printf '\032\317\374\035\022\000\000\000\001\101\123'; }
damaged_length() { printf '\032\317\374\035\022\000\200\000\001\100\123'; }

# This CRC is the exclusive or of the bytes.
write_bus length_bits=32 check_bits=8 check_polynomial=0x01 check_initial=0

# Each block of 256 bytes has an intact frame of 11, a damaged one, and silence.
{
  intact_frame
  damaged_frame
  head -c 234 /dev/zero
} > capture

double capture 18
scan_within 60 --errors 2

awk 'BEGIN {
  row = "%9s  %9s  %s\n"
  printf row, "offset", "bits", "what"
  for (at = 0; at < 536870912; at += 2048) {
    printf row, at, 88, "frame       sync errors 0, address 0x12, length 1, payload 40"
    printf row, at + 88, 1960, "gap"
    printf row, at + 88, "-", "false sync  sync errors 0, check field is 0x53 but should be 0x52"
  }

  printf "262,144 frames, 262,144 gaps, 262,144 false syncs; "
  print "unexplained bits: 513,802,240 of 536,870,912"
}' | expect_listing

# One flipped bit makes each second frame claim 8 MiB, which comes to 256 GiB of payloads to check.
{
  intact_frame
  damaged_length
  head -c 234 /dev/zero
} > capture

double capture 16
scan_within 60

awk 'BEGIN {
  row = "%9s  %9s  %s\n"
  printf row, "offset", "bits", "what"
  for (at = 0; at < 134217728; at += 2048) {
    why = "check field is 0x53 but should be 0xd3"
    if (at >= 67108864) why = "length 8388609 runs past the end of the capture"
    printf row, at, 88, "frame       sync errors 0, address 0x12, length 1, payload 40"
    printf row, at + 88, 1960, "gap"
    printf row, at + 88, "-", "false sync  sync errors 0, " why
  }

  printf "65,536 frames, 65,536 gaps, 65,536 false syncs; "
  print "unexplained bits: 128,450,560 of 134,217,728"
}' | expect_listing

{
  printf '\032\317\374\035\022\001\000\000\000'
  head -c 16777216 /dev/zero
  printf '\023'
} > capture

scan_within 60

{
  echo '   offset       bits  what'
  printf '        0  134217808  frame       sync errors 0, address 0x12, length 16777216, payload '
  head -c 33554432 /dev/zero | tr '\000' 0
  printf '\n1 frame, 0 gaps, 0 false syncs; unexplained bits: 0 of 134,217,808\n'
} | expect_listing

# The first 2^32 bits are a hole in the file, which takes no room on the disk.
rm capture
dd if=/dev/null of=capture bs=1048576 seek=512 2> /dev/null
{ intact_frame; damaged_frame; } >> capture

scan_within 60
expect_listing <<'END'
    offset        bits  what
         0  4294967296  gap
4294967296          88  frame       sync errors 0, address 0x12, length 1, payload 40
4294967384          88  gap
4294967384           -  false sync  sync errors 0, check field is 0x53 but should be 0x52
1 frame, 2 gaps, 1 false sync; unexplained bits: 4,294,967,384 of 4,294,967,472
END
