// The rows and the last line that --repair adds.
import codec
import server/scenarios { CommandResult, run_command, write_file }
import ../main { with_tool }
import ../model_listing { model_listing }
import ../sender { dropped, flipped, flipped_each }
import ../traffic { FewPieces, any_bus_file, any_max_errors, any_short_bus, any_short_traffic }
import ./helpers { BusFile, byte_bus, crc32_bus, expect_listing }

test "a flip and a drop are repaired, but not two flips" with scenarios {
  sent = [
    flipped(byte_bus.frame(0x12, "Hi"), 50),
    byte_bus.frame(0x13, "ok"),
    dropped(byte_bus.frame(0x14, "~!"), 49),
    "111",
    flipped_each(byte_bus.frame(0x15, "no"), [50, 60]),
  ]

  expected = """
    offset    bits  what
         0      80  gap
         0       -  false sync  sync errors 0, check field is 0x6585 but should be 0x6363
         0      80  repair      sync errors 0, bit 50 flipped: address 0x12, length 2, payload 4869
        80      80  frame       sync errors 0, address 0x13, length 2, payload 6f6b
       160     162  gap
       160       -  false sync  sync errors 0, check field is 0x49c7 but should be 0x1e44
       160      79  repair      sync errors 0, a 1 dropped before bit 209: address 0x14, length 2, payload 7e21
       242       -  false sync  sync errors 0, check field is 0xf82e but should be 0x7fc0
    1 frame, 2 gaps, 3 false syncs; unexplained bits: 242 of 322
    repairs: 1 flipped, 1 dropped, 0 ambiguous; bits still unexplained: 83

    """

  expect_listing(byte_bus, sent, "--repair", expected)
}

test "a damaged sync word is repaired without a match, if it has one bad bit" with scenarios {
  sent = [
    flipped(byte_bus.frame(0x21, "a"), 10),
    dropped(byte_bus.frame(0x22, "b"), 12),
    flipped(byte_bus.frame(0x23, "c"), 0),
    flipped_each(byte_bus.frame(0x24, "d"), [10, 50]),
  ]

  expected = """
    offset    bits  what
         0     287  gap
         0      72  repair      sync errors 0, bit 10 flipped: address 0x21, length 1, payload 61
        72      71  repair      sync errors 0, a 1 dropped before bit 84: address 0x22, length 1, payload 62
       143      72  repair      sync errors 0, bit 143 flipped: address 0x23, length 1, payload 63
    0 frames, 1 gap, 0 false syncs; unexplained bits: 287 of 287
    repairs: 2 flipped, 1 dropped, 0 ambiguous; bits still unexplained: 72

    """

  expect_listing(byte_bus, sent, "-r", expected)
}

test "a damaged length is repaired, and so is a frame with sync errors" with scenarios {
  on = BusFile { max_length: 16 }
  sent = [
    flipped(on.frame(0x31, "a"), 40),
    dropped(on.frame(0x32, "bc"), 46),
    flipped_each(on.frame(0x33, "d"), [10, 50]),
    dropped(flipped(on.frame(0x34, "e"), 5), 12),  // Both are in the sync word.
    flipped(on.frame(0x35, "f"), 44),
  ]

  expected = """
    offset    bits  what
         0     366  gap
         0       -  false sync  sync errors 0, length 129 is over the bus's limit of 16
         0      72  repair      sync errors 0, bit 40 flipped: address 0x31, length 1, payload 61
        72       -  false sync  sync errors 0, check field is 0xc4c6 but should be 0x7ef8
        72      79  repair      sync errors 0, a 1 dropped before bit 118: address 0x32, length 2, payload 6263
       151       -  false sync  sync errors 1, check field is 0x4f7a but should be 0x6b18
       151      72  repair      sync errors 1, bit 201 flipped: address 0x33, length 1, payload 64
       294       -  false sync  sync errors 0, length 9 runs past the end of the capture
       294      72  repair      sync errors 0, bit 338 flipped: address 0x35, length 1, payload 66
    0 frames, 1 gap, 4 false syncs; unexplained bits: 366 of 366
    repairs: 3 flipped, 1 dropped, 0 ambiguous; bits still unexplained: 71

    """

  expect_listing(on, sent, "--repair --errors 1", expected)
}

test "a frame's last bit is repaired, up to the end of its gap" with scenarios {
  frame = byte_bus.frame(0x78, "x")
  sent = [
    dropped(frame, 71),
    byte_bus.frame(1, []),
    dropped(frame, 71),
    "0",  // This takes the dropped bit's place, so it looks like a flip.
    byte_bus.frame(2, []),
    flipped(frame, 71),
    dropped(byte_bus.frame(0x43, "yz"), 79),
  ]

  expected = """
    offset    bits  what
         0      71  gap
         0       -  false sync  sync errors 0, check field is 0x719a but should be 0x719b
         0      71  repair      sync errors 0, a 1 dropped before bit 70: address 0x78, length 1, payload 78
        71      64  frame       sync errors 0, address 0x01, length 0
       135      72  gap
       135       -  false sync  sync errors 0, check field is 0x719a but should be 0x719b
       135      72  repair      sync errors 0, bit 206 flipped: address 0x78, length 1, payload 78
       207      64  frame       sync errors 0, address 0x02, length 0
       271     151  gap
       271       -  false sync  sync errors 0, check field is 0x719a but should be 0x719b
       271      72  repair      sync errors 0, bit 342 flipped: address 0x78, length 1, payload 78
       343       -  false sync  sync errors 0, length 2 runs past the end of the capture
       343      79  repair      sync errors 0, a 0 dropped before bit 421: address 0x43, length 2, payload 797a
    2 frames, 3 gaps, 4 false syncs; unexplained bits: 294 of 422
    repairs: 2 flipped, 2 dropped, 0 ambiguous; bits still unexplained: 0

    """

  expect_listing(byte_bus, sent, "--repair", expected)
}

test "a drop whose run begins in a sync word with errors is placed after that word" with scenarios {
  // Bits 31 to 34 are a run of ones.
  sent = [dropped(flipped(byte_bus.frame(0xe1, "ok"), 4), 33)]

  expected = """
    offset    bits  what
         0      79  gap
         0       -  false sync  sync errors 1, length 4 runs past the end of the capture
         0      79  repair      sync errors 1, a 1 dropped before bit 32: address 0xe1, length 2, payload 6f6b
    0 frames, 1 gap, 1 false sync; unexplained bits: 79 of 79
    repairs: 0 flipped, 1 dropped, 0 ambiguous; bits still unexplained: 0

    """

  expect_listing(byte_bus, sent, "--repair --errors 1", expected)
}

test "a payload of 256 bytes is repaired and shown whole, but not one of 257" with scenarios {
  on = BusFile { ..crc32_bus, length_bits: 12 }
  bytes = List.filled_by(256, index => u8(index))
  sent = [flipped(on.frame(0x61, bytes), 1000), flipped(on.frame(0x62, bytes + [0x21]), 1000)]

  expected = """
    offset    bits  what
         0    4272  gap
         0       -  false sync  sync errors 0, check field is 0xe68d976d but should be 0xf8f78cd6
         0    2132  repair      sync errors 0, bit 1000 flipped: address 0x61, length 256, payload {codec.hex(bytes)}
      2132       -  false sync  sync errors 0, check field is 0xfc105e44 but should be 0xf6949e3e
    0 frames, 1 gap, 2 false syncs; unexplained bits: 4,272 of 4,272
    repairs: 1 flipped, 0 dropped, 0 ambiguous; bits still unexplained: 2,140

    """

  expect_listing(on, sent, "--repair", expected)
}

test "a frame is repaired if every field has 32 bits" with scenarios {
  on = BusFile { ..crc32_bus, address_bits: 32, length_bits: 32, check_final_xor: 0xffff_ffff }
  frame = on.frame(0xbeef, "ok")
  sent = [on.frame(0xffff_ffff, [1]), flipped(frame, 64), dropped(frame, 32), frame]

  expected = """
    offset    bits  what
         0     136  frame       sync errors 0, address 0xffffffff, length 1, payload 01
       136     287  gap
       136       -  false sync  sync errors 0, length 2147483650 runs past the end of the capture
       136     144  repair      sync errors 0, bit 200 flipped: address 0x0000beef, length 2, payload 6f6b
       280       -  false sync  sync errors 0, check field is 0xa628359f but should be 0x421dcb66
       280     143  repair      sync errors 0, a 0 dropped before bit 312: address 0x0000beef, length 2, payload 6f6b
       423     144  frame       sync errors 0, address 0x0000beef, length 2, payload 6f6b
    2 frames, 1 gap, 2 false syncs; unexplained bits: 287 of 567
    repairs: 1 flipped, 1 dropped, 0 ambiguous; bits still unexplained: 0

    """

  expect_listing(on, sent, "--repair", expected)
}

test "a narrow check field can leave two frames that fit" with scenarios {
  on = BusFile { check_bits: 8, check_polynomial: 0x07, check_initial: 0 }
  sent = [flipped(on.frame(0x51, "abc"), 50), flipped(on.frame(0x52, "d"), 50)]

  expected = """
    offset    bits  what
         0     144  gap
         0       -  false sync  sync errors 0, check field is 0xfd but should be 0xbe
         0       -  ambiguous   more than one frame fits
        80       -  false sync  sync errors 0, check field is 0xdc but should be 0x3c
        80      64  repair      sync errors 0, bit 130 flipped: address 0x52, length 1, payload 64
    0 frames, 1 gap, 2 false syncs; unexplained bits: 144 of 144
    repairs: 1 flipped, 0 dropped, 1 ambiguous; bits still unexplained: 80

    """

  expect_listing(on, sent, "--repair", expected)
}

test "an ambiguous row hides no repair that starts just after it" with scenarios {
  on = BusFile {
    sync: 0x5555_5555,
    address_bits: 4,
    length_bits: 2,
    check_bits: 8,
    check_polynomial: 0x07,
    check_initial: 0xff,
  }

  // The first two bits make the sync word match early too.
  sent = ["01", flipped(on.frame(2, [0xea, 0x1b]), 52)]

  expected = """
    offset    bits  what
         0      64  gap
         0       -  false sync  sync errors 0, check field is 0x53 but should be 0x69
         0       -  ambiguous   more than one frame fits
         2       -  false sync  sync errors 0, check field is 0x4c but should be 0x42
         2      62  repair      sync errors 0, bit 54 flipped: address 0x2, length 2, payload ea1b
    0 frames, 1 gap, 2 false syncs; unexplained bits: 64 of 64
    repairs: 1 flipped, 0 dropped, 1 ambiguous; bits still unexplained: 2

    """

  expect_listing(on, sent, "--repair", expected)
}

test "the repairs are totaled even if there are none" with scenarios {
  with_tool(() => {
    expect run_command("demo.bus - --repair", input: "").stdout.lines()[2..]
      == ["repairs: 0 flipped, 0 dropped, 0 ambiguous; bits still unexplained: 0"]
  })
}

test "--repair adds the model's rows and its last line, and changes no other" (pieces: FewPieces)
    with scenarios {
  on = any_short_bus()
  input = any_short_traffic(pieces, on)
  max_errors = any_max_errors()
  bus_file = any_bus_file(on)
  with_tool(() => {
    write_file("bus", bus_file)
    repaired = run_command("bus - --text --errors {max_errors} --repair", input: input)
    expect repaired == CommandResult { stdout: model_listing(input, on, max_errors, repairs: true) }

    lines = repaired.stdout.lines()
    expect run_command("bus - --text --errors {max_errors}", input: input).stdout.lines()
      == lines[..lines.size - 1].filter(
        line => not line.contains("  repair  ") and not line.contains("  ambiguous  ")
      )
  })
}
