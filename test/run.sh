#!/bin/sh
# Tests the output and exit codes of the built program, $PROGRAM. It runs in an empty folder.
set -eu
. "$(dirname "$0")/helpers.sh"

# Runs a command, saves what it prints in the files out and err, and checks its exit code.
expect_exit() {
  expected_code=$1
  shift
  code=0
  "$@" > out 2> err || code=$?
  [ "$code" = "$expected_code" ] ||
    fail "$*: expected exit code $expected_code, but got $code: $(cat err)"
}

expect_text() {
  grep -qF -- "$2" "$1" || fail "expected '$2' in $1, but got: $(cat "$1")"
}

write_bus

# The bits 101, a frame for address 0x12 with the payload "Hi", and five zeros.
printf '\243\131\377\203\242\100\111\015\054\260\240' > capture
cat > expected <<'END'
offset    bits  what
     0       3  gap
     3      80  frame       sync errors 0, address 0x12, length 2, payload 4869
    83       5  gap
1 frame, 2 gaps, 0 false syncs; unexplained bits: 8 of 88
END

expect_exit 0 "$PROGRAM" bus capture
diff expected out

cat capture | expect_exit 0 "$PROGRAM" bus -
diff expected out
[ ! -s err ] || fail "a binary capture got: $(cat err)"

echo 0101 > text
expect_exit 0 "$PROGRAM" bus text
echo 'resync: warning: the capture looks like text; did you mean --text?' | diff - err

# A warning that can't be written changes neither the listing nor the exit code.
"$PROGRAM" bus text > unwarned 2>&-
diff out unwarned

expect_exit 2 "$PROGRAM" bus missing
expect_text err 'no such file or folder'

# At 32 errors every offset matches, so this listing is longer than any buffer or pipe.
head -c 4000 /dev/zero > silence
expect_exit 0 "$PROGRAM" bus silence --errors 32
"$PROGRAM" bus silence --errors 32 | { sleep 3; cmp - out; }

if [ -w /dev/full ]; then
  for arguments in capture 'silence --errors 32'; do
    expect_exit 3 sh -c "\"\$PROGRAM\" bus $arguments > /dev/full"
    expect_text err 'the output is incomplete: "standard output": the disk is full'
  done
fi
