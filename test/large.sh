#!/bin/sh
# Runs the built program, $PROGRAM, on a capture of 64 MiB, and on a frame of 16 MiB.
set -eu

expect_totals() {
  expected=$1
  shift
  "$PROGRAM" "$@" > out
  [ "$(tail -n 1 out)" = "$expected" ] || { echo "expected '$expected', but got:"; tail -n 1 out; exit 1; }
}

cat > bus <<'END'
sync = 0x1acffc1d
address_bits = 8
length_bits = 32
check_bits = 8
check_polynomial = 0x01  # This CRC is the exclusive or of the bytes.
END

# Each block of 256 bytes has an intact frame of 11, a damaged one, and silence.
{
  printf '\032\317\374\035\022\000\000\000\001\100\123'
  printf '\032\317\374\035\022\000\000\000\001\101\123'
  head -c 234 /dev/zero
} > capture

for _ in $(seq 18); do
  cat capture capture > doubled
  mv doubled capture
done

expect_totals \
  '262,144 frames, 262,144 gaps, 262,144 false syncs; unexplained bits: 513,802,240 of 536,870,912' \
  bus capture --errors 2

{
  printf '\032\317\374\035\022\001\000\000\000'
  head -c 16777216 /dev/zero
  printf '\023'
} > capture

expect_totals '1 frame, 0 gaps, 0 false syncs; unexplained bits: 0 of 134,217,808' bus capture
