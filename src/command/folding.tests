// The rows that --fold gives, and those that it leaves alone.
import codec
import server/scenarios { CommandResult, run_command, write_file }
import ../bus { Bus }
import ../main { with_tool }
import ../model_listing { model_listing }
import ../sender { dropped, flipped, flipped_each, packed }
import ../traffic {
  FewPieces, Pieces, any_bus_file, any_max_errors, any_quick_bus, any_short_bus, any_short_traffic,
  any_traffic,
}
import ./helpers { BusFile, byte_bus, displaced, expect_listing }

test "the false syncs under a gap are folded" with scenarios {
  sent = [
    byte_bus.frame(0x12, "Hi"),
    flipped_each(byte_bus.frame(0x13, "ab"), [50, 55]),
    flipped_each(byte_bus.frame(0x14, "no"), [52, 60]),
    flipped_each(byte_bus.frame(0x15, "xy"), [49, 70]),
    byte_bus.frame(0x16, "ok"),
  ]

  expected = """
    offset    bits  what
         0      80  frame       sync errors 0, address 0x12, length 2, payload 4869
        80     240  gap
        80       -  folded      3 false syncs, the last at bit 240, fewest sync errors 0
       320      80  frame       sync errors 0, address 0x16, length 2, payload 6f6b
    2 frames, 1 gap, 3 false syncs; unexplained bits: 240 of 400

    """

  expect_listing(byte_bus, sent, "--fold", expected)
}

test "a false sync that's alone under its frame or gap keeps its row" with scenarios {
  sync_word: List<u8> = [0x1a, 0xcf, 0xfc, 0x1d]
  sent = [
    flipped(byte_bus.frame(0x12, "Hi"), 50),
    byte_bus.frame(0x13, sync_word + [1, 0, 0, 0]),
    flipped(byte_bus.frame(0x14, "no"), 60),
    byte_bus.frame(0x16, "ok"),
  ]

  expected = """
    offset    bits  what
         0      80  gap
         0       -  false sync  sync errors 0, check field is 0x6585 but should be 0x6363
        80     128  frame       sync errors 0, address 0x13, length 8, payload 1acffc1d01000000
       128       -  false sync  sync errors 0, check field is 0x0000 but should be 0x2e3e
       208      80  gap
       208       -  false sync  sync errors 0, check field is 0x8e9a but should be 0x0f92
       288      80  frame       sync errors 0, address 0x16, length 2, payload 6f6b
    2 frames, 2 gaps, 3 false syncs; unexplained bits: 160 of 368

    """

  expect_listing(byte_bus, sent, "--fold", expected)
}

test "a frame and the gap after it each have their own fold" with scenarios {
  on = BusFile { max_length: 16 }

  // Each is a bit or two from the sync word, and then has a length that's over the limit.
  first: List<u8> = [0x1a, 0xcf, 0xfc, 0x1c, 1, 0xff]
  second: List<u8> = [0x1a, 0xcf, 0xfc, 0x1e, 2, 0xfe]
  sent = [
    on.frame(0x20, first + second),
    "101",
    flipped_each(on.frame(0x21, "a"), [3, 9, 20, 50]),
    flipped_each(on.frame(0x22, "b"), [7, 40]),
    flipped_each(on.frame(0x23, "c"), [1, 30])[..36],
  ]

  expected = """
    offset    bits  what
         0     160  frame       sync errors 0, address 0x20, length 12, payload 1acffc1c01ff1acffc1e02fe
        48       -  folded      2 false syncs, the last at bit 96, fewest sync errors 1
       160     183  gap
       163       -  folded      3 false syncs, the last at bit 307, fewest sync errors 1
    1 frame, 1 gap, 5 false syncs; unexplained bits: 183 of 343

    """

  expect_listing(on, sent, "-f -e 3", expected)
}

test "repairs don't split a fold, and come after one at their offset" with scenarios {
  sent = [
    byte_bus.frame(0x12, "Hi"),
    flipped(byte_bus.frame(0x13, "ab"), 5),
    flipped(byte_bus.frame(0x14, "no"), 52),
    dropped(byte_bus.frame(0x15, "xy"), 49),
    flipped_each(byte_bus.frame(0x17, "zz"), [49, 70]),
    byte_bus.frame(0x16, "ok"),
  ]

  expected = """
    offset    bits  what
         0      80  frame       sync errors 0, address 0x12, length 2, payload 4869
        80     319  gap
        80      80  repair      sync errors 0, bit 85 flipped: address 0x13, length 2, payload 6162
       160       -  folded      3 false syncs, the last at bit 319, fewest sync errors 0
       160      80  repair      sync errors 0, bit 212 flipped: address 0x14, length 2, payload 6e6f
       240      79  repair      sync errors 0, a 1 dropped before bit 289: address 0x15, length 2, payload 7879
       399      80  frame       sync errors 0, address 0x16, length 2, payload 6f6b
    2 frames, 1 gap, 3 false syncs; unexplained bits: 319 of 479
    repairs: 2 flipped, 1 dropped, 0 ambiguous; bits still unexplained: 80

    """

  expect_listing(byte_bus, sent, "--fold --repair", expected)
}

test "displaced frames keep their rows, and the other false syncs fold around them" with scenarios {
  intact = byte_bus.frame(5, "k")
  damaged = flipped_each(byte_bus.frame(6, []), [4, 63])
  outer = packed(intact + damaged + intact + damaged + intact)
  other = packed(intact + damaged)
  sent = [byte_bus.frame(1, outer), byte_bus.frame(2, other)]
  shown = "sync errors 0, {displaced}: address 0x05, length 1, payload 6b"

  expected = """
    offset    bits  what
         0     408  frame       sync errors 0, address 0x01, length 43, payload {codec.hex(outer)}
        48       -  false sync  {shown}
       120       -  folded      2 false syncs, the last at bit 256, fewest sync errors 1
       184       -  false sync  {shown}
       320       -  false sync  {shown}
       408     200  frame       sync errors 0, address 0x02, length 17, payload {codec.hex(other)}
       456       -  false sync  {shown}
       528       -  false sync  sync errors 1, check field is 0xb7a8 but should be 0xb7a9
    2 frames, 0 gaps, 7 false syncs; unexplained bits: 0 of 608

    """

  expect_listing(byte_bus, sent, "--fold --errors 1", expected)
}

test "a displaced frame keeps its row among a fold and a repair" with scenarios {
  damaged = flipped(byte_bus.frame(6, []), 63)
  sent = [
    byte_bus.frame(1, packed(damaged + byte_bus.frame(5, "k") + damaged + damaged)),
    flipped(byte_bus.frame(2, "Hi"), 50),
    flipped(byte_bus.frame(3, []), 7),
  ]

  expected = """
    offset    bits  what
         0     328  frame       sync errors 0, address 0x01, length 33, payload 1acffc1d0600b7a81acffc1d05016bc9901acffc1d0600b7a81acffc1d0600b7a8
        48       -  folded      3 false syncs, the last at bit 248, fewest sync errors 0
       112       -  false sync  sync errors 0, {displaced}: address 0x05, length 1, payload 6b
       328      80  gap
       328       -  false sync  sync errors 0, check field is 0x7e22 but should be 0x78c4
       328      80  repair      sync errors 0, bit 378 flipped: address 0x02, length 2, payload 4869
       408      64  frame       sync errors 1, address 0x03, length 0
    2 frames, 1 gap, 5 false syncs; unexplained bits: 80 of 472
    repairs: 1 flipped, 0 dropped, 0 ambiguous; bits still unexplained: 0

    """

  expect_listing(byte_bus, sent, "--fold --repair --errors 1", expected)
}

test "a fold's count has commas, and its last offset has none" with scenarios {
  with_tool(() => {
    write_file("bus", BusFile { sync: 0x5555_5555 }.text())
    write_file("capture", "U".repeat(300))
    expect run_command("bus capture --fold") == CommandResult {
      stdout: """
        offset    bits  what
             0    2400  gap
             0       -  folded      1,185 false syncs, the last at bit 2368, fewest sync errors 0
        0 frames, 1 gap, 1,185 false syncs; unexplained bits: 2,400 of 2,400

        """,
    }
  })
}

test "an empty capture has nothing to fold" with scenarios {
  expected = """
    offset    bits  what
    0 frames, 0 gaps, 0 false syncs; unexplained bits: 0 of 0

    """

  expect_listing(byte_bus, [], "--fold", expected)
}

// How many false syncs a line of the listing stands for.
fn false_syncs_in(line: Str) -> Int {
  (_, some(rest)) = line.cut_text("  folded      ") else return Int(line.contains("  false sync  "))
  rest.cut(' ').0.replace(",", "").to_int() else panic("a folded row begins with its count")
}

fn lines_that_stay(listing: Str) -> List<Str> {
  listing.lines().filter(line => false_syncs_in(line) == 0 or line.contains(displaced))
}

fn expect_folding(input: Str, on: Bus, repairs: Bool) {
  max_errors = any_max_errors()
  bus_file = any_bus_file(on)
  command = "bus - --text --errors {max_errors} {if repairs { "--repair" } else { "" }}"
  with_tool(() => {
    write_file("bus", bus_file)
    folded = run_command("{command} --fold", input: input)
    expect folded
      == CommandResult { stdout: model_listing(input, on, max_errors, repairs, folding: true) }

    plain = run_command(command, input: input).stdout
    expect lines_that_stay(folded.stdout) == lines_that_stay(plain)
    expect folded.stdout.lines().sum(false_syncs_in) == plain.count("  false sync  ")
  })
}

test "--fold gives the model's rows, which add up, and changes no other" (pieces: Pieces)
    with scenarios {
  on = any_quick_bus()
  expect_folding(any_traffic(pieces, on), on, repairs: false)
}

test "--fold does the same with --repair" (pieces: FewPieces) with scenarios {
  on = any_short_bus()
  expect_folding(any_short_traffic(pieces, on), on, repairs: true)
}
