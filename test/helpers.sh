# What the scripts here share. Each runs the built program, $PROGRAM, in an empty folder, on the
# files `bus` and `capture`.

fail() {
  echo "$@"
  exit 1
}

# Writes the usual bus, apart from the settings that are given, as in `write_bus length_bits=16`.
write_bus() {
  printf '%s\n' "$@" sync=0x1acffc1d address_bits=8 length_bits=8 \
    check_bits=16 check_polynomial=0x1021 check_initial=0xffff | awk -F = '!seen[$1]++' > bus
}

# The settings for a wider check field.
crc32='check_bits=32 check_polynomial=0x4c11db7 check_initial=0xffffffff'

# Takes a file, and how many times to double it.
double() {
  for _ in $(seq "$2"); do
    cat "$1" "$1" > doubled
    mv doubled "$1"
  done
}

# Takes a limit in seconds and then any options, and saves the listing in the file `out`.
scan_within() {
  seconds=$1
  shift
  timeout "$seconds" "$PROGRAM" bus capture "$@" > out ||
    fail "the scan ended with $? under a limit of $seconds s, with" $(cat bus) "$@"
}

# Compares the listing with standard input.
expect_listing() {
  cmp - out || fail "the listing ends with: $(tail -n 5 out | cut -c 1-200)"
}

expect_last_line() {
  [ "$(tail -n 1 out)" = "$1" ] || fail "the listing ends with '$(tail -n 1 out)', with" $(cat bus)
}
