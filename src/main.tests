// Runs the real main on a simulated machine. The demo is tested here, and each other subject has a
// file in command/.
import codec
import sim
import server/scenarios { CommandResult, run_command, start_command, write_file }
import ./bus { Bus }
import ./command/helpers { byte_bus, displaced }
import ./model_listing { model_listing, model_warns }
import ./sender { demo_bus, digits, flipped, frame_digits, packed }
import ./traffic {
  FewPieces, Pieces, any_short_bus, any_short_traffic, any_bus, any_bus_file, any_max_errors,
  any_quick_bus, any_text_file, any_traffic,
}

pub const demo_bus_file: [u8] = embed "../examples/demo.bus"
pub const demo_capture: [u8] = embed "../examples/demo.txt"

// The machine starts with the files demo.bus, demo.txt and byte.bus.
pub fn with_tool(scene: fn()) {
  scenarios.run(main, autostart: false, () => {
    write_file("demo.bus", demo_bus_file)
    write_file("demo.txt", demo_capture)
    write_file("byte.bus", byte_bus.text())
    scene()
  })
}

fn expect_listing(bus_file: [u8], input: Str, options: Str, expected: Str) {
  with_tool(() => {
    write_file("bus", bus_file)
    write_file("capture", input)
    expect run_command("bus capture --text {options}") == CommandResult { stdout: expected }
  })
}

const byte_bus_file = """
  sync = 0x1acffc1d
  address_bits = 8
  length_bits = 8
  check_bits = 16
  check_polynomial = 0x1021
  check_initial = 0xffff

  """

pub const demo_listing = """
  offset    bits  what
       0      13  gap
      13      77  frame       sync errors 0, address 0x12, length 2, payload 4869
      90      85  frame       sync errors 2, address 0x13, length 3, payload 616263
     175      77  gap
     175       -  false sync  sync errors 0, check field is 0x77d1 but should be 0x7137
     252      61  frame       sync errors 0, address 0x7f, length 0
     313      76  gap
     313       -  false sync  sync errors 0, check field is 0x62bc but should be 0x819c
     389      77  frame       sync errors 0, address 0x16, length 2, payload 6f6b
     466      53  gap
     466       -  false sync  sync errors 0, length 3 runs past the end of the capture
  4 frames, 4 gaps, 3 false syncs; unexplained bits: 219 of 519

  """

test "the demo, with errors allowed and without" with scenarios {
  with_tool(() => {
    expect run_command("demo.bus demo.txt --text --errors 2")
      == CommandResult { stdout: demo_listing }
    expect run_command("demo.bus demo.txt -t").stdout.contains("\n    90     162  gap\n")
  })
}

test "the demo's repairs" with scenarios {
  expected = demo_listing
      .replace(
        "0x7137\n",
        "0x7137\n   175      77  repair      sync errors 0, bit 222 flipped: "
          + "address 0x14, length 2, payload 6e6f\n",
      )
      .replace(
        "0x819c\n",
        "0x819c\n   313      76  repair      sync errors 0, a 0 dropped before bit 363: "
          + "address 0x15, length 2, payload 7879\n",
      )
    + "repairs: 1 flipped, 1 dropped, 0 ambiguous; bits still unexplained: 66\n"

  with_tool(() => {
    expect run_command("demo.bus demo.txt --text --errors 2 {each("--repair", "-r")}")
      == CommandResult { stdout: expected }
  })
}

test "the false syncs under a gap are folded" with scenarios {
  input = """
    00011010110011111111110000011101000100100000001001001000011010010110010110000101
    00011010110011111111110000011101000100110000001001000000011000100001111000100100
    00011010110011111111110000011101000101000000001001100110011001111000111010011010
    00011010110011111111110000011101000101010000001000111000011110010010000100001100
    00011010110011111111110000011101000101100000001001101111011010110001000001000111
    """

  expected = """
    offset    bits  what
         0      80  frame       sync errors 0, address 0x12, length 2, payload 4869
        80     240  gap
        80       -  folded      3 false syncs, the last at bit 240, fewest sync errors 0
       320      80  frame       sync errors 0, address 0x16, length 2, payload 6f6b
    2 frames, 1 gap, 3 false syncs; unexplained bits: 240 of 400

    """

  expect_listing(byte_bus_file, input, "--fold", expected)
}

test "a false sync that's alone under its frame or gap keeps its row" with scenarios {
  input = """
    00011010110011111111110000011101000100100000001001101000011010010110010110000101
    00011010110011111111110000011101000100110000100000011010110011111111110000011101
    000000010000000000000000000000000111010001100000
    00011010110011111111110000011101000101000000001001101110011001111000111010011010
    00011010110011111111110000011101000101100000001001101111011010110001000001000111
    """

  expected = """
    offset    bits  what
         0      80  gap
         0       -  false sync  sync errors 0, check field is 0x6585 but should be 0x6363
        80     128  frame       sync errors 0, address 0x13, length 8, payload 1acffc1d01000000
       128       -  false sync  sync errors 0, check field is 0x0000 but should be 0x2e3e
       208      80  gap
       208       -  false sync  sync errors 0, check field is 0x8e9a but should be 0x0f92
       288      80  frame       sync errors 0, address 0x16, length 2, payload 6f6b
    2 frames, 2 gaps, 3 false syncs; unexplained bits: 160 of 368

    """

  expect_listing(byte_bus_file, input, "--fold", expected)
}

test "a frame and the gap after it each have their own fold" with scenarios {
  input = """
    00011010110011111111110000011101001000000000110000011010110011111111110000011100
    00000001111111110001101011001111111111000001111000000010111111101010010011100010
    101
    000010101000111111110100000111010010000100000001010000010011001011011100
    000110111100111111111100000111010010001010000001011000100101101111101111
    010110101100111111111100000111110010
    """

  expected = """
    offset    bits  what
         0     160  frame       sync errors 0, address 0x20, length 12, payload 1acffc1c01ff1acffc1e02fe
        48       -  folded      2 false syncs, the last at bit 96, fewest sync errors 1
       160     183  gap
       163       -  folded      3 false syncs, the last at bit 307, fewest sync errors 1
    1 frame, 1 gap, 5 false syncs; unexplained bits: 183 of 343

    """

  expect_listing(byte_bus_file + "max_length = 16", input, "-f -e 3", expected)
}

test "repairs don't split a fold, and come after one at their offset" with scenarios {
  input = """
    00011010110011111111110000011101000100100000001001001000011010010110010110000101
    00011110110011111111110000011101000100110000001001100001011000100001111000100100
    00011010110011111111110000011101000101000000001001100110011011111000111010011010
    0001101011001111111111000001110100010101000000100111000011110010010001100001100
    00011010110011111111110000011101000101110000001000111010011110101001101001100101
    00011010110011111111110000011101000101100000001001101111011010110001000001000111
    """

  expected = """
    offset    bits  what
         0      80  frame       sync errors 0, address 0x12, length 2, payload 4869
        80     319  gap
        80      80  repair      sync errors 0, bit 85 flipped: address 0x13, length 2, payload 6162
       160       -  folded      3 false syncs, the last at bit 319, fewest sync errors 0
       160      80  repair      sync errors 0, bit 212 flipped: address 0x14, length 2, payload 6e6f
       240      79  repair      sync errors 0, a 1 dropped before bit 289: address 0x15, length 2, payload 7879
       399      80  frame       sync errors 0, address 0x16, length 2, payload 6f6b
    2 frames, 1 gap, 3 false syncs; unexplained bits: 319 of 479
    repairs: 2 flipped, 1 dropped, 0 ambiguous; bits still unexplained: 80

    """

  expect_listing(byte_bus_file, input, "--fold --repair", expected)
}

test "a fold's count has commas, and its last offset has none" with scenarios {
  with_tool(() => {
    write_file("bus", byte_bus_file.replace("0x1acffc1d", "0x55555555"))
    write_file("capture", "U".repeat(300))
    expect run_command("bus capture --fold") == CommandResult {
      stdout: """
        offset    bits  what
             0    2400  gap
             0       -  folded      1,185 false syncs, the last at bit 2368, fewest sync errors 0
        0 frames, 1 gap, 1,185 false syncs; unexplained bits: 2,400 of 2,400

        """,
    }
  })
}

test "an empty capture has nothing to fold" with scenarios {
  expected = """
    offset    bits  what
    0 frames, 0 gaps, 0 false syncs; unexplained bits: 0 of 0

    """

  expect_listing(byte_bus_file, "", "--fold", expected)
}

test "displaced frames keep their rows, and the other false syncs fold around them" with scenarios {
  on = bus.parse(byte_bus_file)
  intact = frame_digits(on, 5, "k")
  damaged = flipped(flipped(frame_digits(on, 6, []), 4), 63)
  outer = packed(intact + damaged + intact + damaged + intact)
  other = packed(intact + damaged)
  input = frame_digits(on, 1, outer) + frame_digits(on, 2, other)
  shown = "sync errors 0, {displaced}: address 0x05, length 1, payload 6b"
  expected = """
    offset    bits  what
         0     408  frame       sync errors 0, address 0x01, length 43, payload {codec.hex(outer)}
        48       -  false sync  {shown}
       120       -  folded      2 false syncs, the last at bit 256, fewest sync errors 1
       184       -  false sync  {shown}
       320       -  false sync  {shown}
       408     200  frame       sync errors 0, address 0x02, length 17, payload {codec.hex(other)}
       456       -  false sync  {shown}
       528       -  false sync  sync errors 1, check field is 0xb7a8 but should be 0xb7a9
    2 frames, 0 gaps, 7 false syncs; unexplained bits: 0 of 608

    """

  expect_listing(byte_bus_file, input, "--fold --errors 1", expected)
}

test "an idle line that verifies keeps a row for each match" with scenarios {
  bus_file = byte_bus_file.replace("0x1acffc1d", "0").replace("0xffff", "0")
  expected = """
    offset    bits  what
         0      64  frame       sync errors 0, address 0x00, length 0
         1       -  false sync  sync errors 0, {displaced}: address 0x00, length 0
         2       -  false sync  sync errors 0, {displaced}: address 0x00, length 0
         3       -  false sync  sync errors 0, {displaced}: address 0x00, length 0
         4       -  folded      32 false syncs, the last at bit 35, fewest sync errors 0
        64       3  gap
    1 frame, 1 gap, 35 false syncs; unexplained bits: 3 of 67

    """

  expect_listing(bus_file, "0".repeat(67), "--fold", expected)
}

test "a line that only idles on its sync word has no repairs" with scenarios {
  bus_file = byte_bus_file.replace("0x1acffc1d", "0x55555555")
  expected = """
    offset    bits  what
         0     960  gap
         0       -  folded      465 false syncs, the last at bit 928, fewest sync errors 0
    0 frames, 1 gap, 465 false syncs; unexplained bits: 960 of 960
    repairs: 0 flipped, 0 dropped, 0 ambiguous; bits still unexplained: 960

    """

  expect_listing(bus_file, "01".repeat(480), "--fold --repair", expected)
}

test "damaged frames are repaired on a line that idles on its sync word" with scenarios {
  bus_file =
    byte_bus_file.replace("0x1acffc1d", "0xffffffff").replace("length_bits = 8", "length_bits = 4")

  input = """
    111111111111111111111111111111111111111111111111111111111111111111111111111111111111111111111111
    111111111111111111111111111111111111111111111111111111111111111111111111111111111111111111111111
    111111111111111111111111111111111111111111111111111111111111111111111111111111111111111111111111
    111111111111111111111111111111111111111111111111111111111111111111111111111111111111111111111111
    111111111111111111111111111111111111111111111111000100100010010010100110100111101111101101001111
    111111111111111111111111111111111111111111111111111111111111111111111111111111111111111111111111
    111111111111111111111111111111111111111111111111111111111111111111111111111111111111111111111111
    111111111111111111111111111111111111111111111111111111111111111111111111111111111111111111111111
    111111111111111111111111111111111111111111111111111111111111111111111111111111111111111111111111
    111111111111111111111111111111111111111111110001001100100110111101110110001001111100100111111111
    111111111111111111111111111111111111111111111111111111111111111111111111111111111111111111111111
    111111111111111111111111111111111111111111111111111111111111111111111111111111111111111111111111
    111111111111111111111111111111111111111111111111111111111111111111111111111111111111111111111111
    111111111111111111111111111111111111111111111111111111111111111111111111111111111111111111111111
    1111111
    """

  expected = """
    offset    bits  what
         0    1351  gap
         0       -  folded      1,171 false syncs, the last at bit 1319, fewest sync errors 0
       400      76  repair      sync errors 0, bit 450 flipped: address 0x12, length 2, payload 4869
       876      75  repair      sync errors 0, a 0 dropped before bit 931: address 0x13, length 2, payload 6f6b
    0 frames, 1 gap, 1,171 false syncs; unexplained bits: 1,351 of 1,351
    repairs: 1 flipped, 1 dropped, 0 ambiguous; bits still unexplained: 1,200

    """

  expect_listing(bus_file, input, "--fold --repair", expected)
}

test "a damaged frame that's sent again and again is repaired each time that it's whole"
    with scenarios {
  input = """
    000110101100111111111100000111010010100000010010011100110111101110111110100010001101011001111111
    111000001110100101000000100100111001101111011101111101000100011010110011111111110000011101001010
    000001001001110011011110111011111010001000110101100111111111100000111010010100000010010011100110
    1111011101111101000100011010110011111111110000011101001010000001001001110011011110111011111010
    """

  expected = """
    offset    bits  what
         0     382  gap
         0       -  folded      5 false syncs, the last at bit 308, fewest sync errors 0
         0      77  repair      sync errors 0, bit 47 flipped: address 0x14, length 2, payload 6e6f
        77      77  repair      sync errors 0, bit 124 flipped: address 0x14, length 2, payload 6e6f
       154      77  repair      sync errors 0, bit 201 flipped: address 0x14, length 2, payload 6e6f
       231      77  repair      sync errors 0, bit 278 flipped: address 0x14, length 2, payload 6e6f
    0 frames, 1 gap, 5 false syncs; unexplained bits: 382 of 382
    repairs: 4 flipped, 0 dropped, 0 ambiguous; bits still unexplained: 74

    """

  expect_listing(demo_bus_file, input, "--fold --repair", expected)
}

// How many false syncs a line of the listing stands for.
fn false_syncs_in(line: Str) -> Int {
  (_, some(rest)) = line.cut_text("  folded      ") else return Int(line.contains("  false sync  "))
  rest.cut(' ').0.replace(",", "").to_int() else panic("a folded row begins with its count")
}

fn lines_that_stay(listing: Str) -> List<Str> {
  listing.lines().filter(line => false_syncs_in(line) == 0 or line.contains(displaced))
}

fn expect_folding(input: Str, on: Bus, repairs: Bool) {
  max_errors = any_max_errors()
  bus_file = any_bus_file(on)
  command = "bus - --text --errors {max_errors} {if repairs { "--repair" } else { "" }}"
  with_tool(() => {
    write_file("bus", bus_file)
    folded = run_command("{command} --fold", input: input)
    expect folded
      == CommandResult { stdout: model_listing(input, on, max_errors, repairs, folding: true) }

    plain = run_command(command, input: input).stdout
    expect lines_that_stay(folded.stdout) == lines_that_stay(plain)
    expect folded.stdout.lines().sum(false_syncs_in) == plain.count("  false sync  ")
  })
}

test "--fold gives the model's rows, which add up, and changes no other" (pieces: Pieces)
    with scenarios {
  on = any_quick_bus()
  expect_folding(any_traffic(pieces, on), on, repairs: false)
}

test "--fold does the same with --repair" (pieces: FewPieces) with scenarios {
  on = any_short_bus()
  expect_folding(any_short_traffic(pieces, on), on, repairs: true)
}
