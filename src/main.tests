// Runs the real main on a simulated machine. The demo is tested here, and each other subject has a
// file in command/.
import sim
import server/scenarios { CommandResult, run_command, start_command, write_file }
import ./command/helpers { byte_bus, displaced }

pub const demo_bus_file: [u8] = embed "../examples/demo.bus"
pub const demo_capture: [u8] = embed "../examples/demo.txt"

// The machine starts with the files demo.bus, demo.txt and byte.bus.
pub fn with_tool(scene: fn()) {
  scenarios.run(main, autostart: false, () => {
    write_file("demo.bus", demo_bus_file)
    write_file("demo.txt", demo_capture)
    write_file("byte.bus", byte_bus.text())
    scene()
  })
}

fn expect_listing(bus_file: [u8], input: Str, options: Str, expected: Str) {
  with_tool(() => {
    write_file("bus", bus_file)
    write_file("capture", input)
    expect run_command("bus capture --text {options}") == CommandResult { stdout: expected }
  })
}

const byte_bus_file = """
  sync = 0x1acffc1d
  address_bits = 8
  length_bits = 8
  check_bits = 16
  check_polynomial = 0x1021
  check_initial = 0xffff

  """

pub const demo_listing = """
  offset    bits  what
       0      13  gap
      13      77  frame       sync errors 0, address 0x12, length 2, payload 4869
      90      85  frame       sync errors 2, address 0x13, length 3, payload 616263
     175      77  gap
     175       -  false sync  sync errors 0, check field is 0x77d1 but should be 0x7137
     252      61  frame       sync errors 0, address 0x7f, length 0
     313      76  gap
     313       -  false sync  sync errors 0, check field is 0x62bc but should be 0x819c
     389      77  frame       sync errors 0, address 0x16, length 2, payload 6f6b
     466      53  gap
     466       -  false sync  sync errors 0, length 3 runs past the end of the capture
  4 frames, 4 gaps, 3 false syncs; unexplained bits: 219 of 519

  """

test "the demo, with errors allowed and without" with scenarios {
  with_tool(() => {
    expect run_command("demo.bus demo.txt --text --errors 2")
      == CommandResult { stdout: demo_listing }
    expect run_command("demo.bus demo.txt -t").stdout.contains("\n    90     162  gap\n")
  })
}

test "the demo's repairs" with scenarios {
  expected = demo_listing
      .replace(
        "0x7137\n",
        "0x7137\n   175      77  repair      sync errors 0, bit 222 flipped: "
          + "address 0x14, length 2, payload 6e6f\n",
      )
      .replace(
        "0x819c\n",
        "0x819c\n   313      76  repair      sync errors 0, a 0 dropped before bit 363: "
          + "address 0x15, length 2, payload 7879\n",
      )
    + "repairs: 1 flipped, 1 dropped, 0 ambiguous; bits still unexplained: 66\n"

  with_tool(() => {
    expect run_command("demo.bus demo.txt --text --errors 2 {each("--repair", "-r")}")
      == CommandResult { stdout: expected }
  })
}

test "an idle line that verifies keeps a row for each match" with scenarios {
  bus_file = byte_bus_file.replace("0x1acffc1d", "0").replace("0xffff", "0")
  expected = """
    offset    bits  what
         0      64  frame       sync errors 0, address 0x00, length 0
         1       -  false sync  sync errors 0, {displaced}: address 0x00, length 0
         2       -  false sync  sync errors 0, {displaced}: address 0x00, length 0
         3       -  false sync  sync errors 0, {displaced}: address 0x00, length 0
         4       -  folded      32 false syncs, the last at bit 35, fewest sync errors 0
        64       3  gap
    1 frame, 1 gap, 35 false syncs; unexplained bits: 3 of 67

    """

  expect_listing(bus_file, "0".repeat(67), "--fold", expected)
}

test "a line that only idles on its sync word has no repairs" with scenarios {
  bus_file = byte_bus_file.replace("0x1acffc1d", "0x55555555")
  expected = """
    offset    bits  what
         0     960  gap
         0       -  folded      465 false syncs, the last at bit 928, fewest sync errors 0
    0 frames, 1 gap, 465 false syncs; unexplained bits: 960 of 960
    repairs: 0 flipped, 0 dropped, 0 ambiguous; bits still unexplained: 960

    """

  expect_listing(bus_file, "01".repeat(480), "--fold --repair", expected)
}

test "damaged frames are repaired on a line that idles on its sync word" with scenarios {
  bus_file =
    byte_bus_file.replace("0x1acffc1d", "0xffffffff").replace("length_bits = 8", "length_bits = 4")

  input = """
    111111111111111111111111111111111111111111111111111111111111111111111111111111111111111111111111
    111111111111111111111111111111111111111111111111111111111111111111111111111111111111111111111111
    111111111111111111111111111111111111111111111111111111111111111111111111111111111111111111111111
    111111111111111111111111111111111111111111111111111111111111111111111111111111111111111111111111
    111111111111111111111111111111111111111111111111000100100010010010100110100111101111101101001111
    111111111111111111111111111111111111111111111111111111111111111111111111111111111111111111111111
    111111111111111111111111111111111111111111111111111111111111111111111111111111111111111111111111
    111111111111111111111111111111111111111111111111111111111111111111111111111111111111111111111111
    111111111111111111111111111111111111111111111111111111111111111111111111111111111111111111111111
    111111111111111111111111111111111111111111110001001100100110111101110110001001111100100111111111
    111111111111111111111111111111111111111111111111111111111111111111111111111111111111111111111111
    111111111111111111111111111111111111111111111111111111111111111111111111111111111111111111111111
    111111111111111111111111111111111111111111111111111111111111111111111111111111111111111111111111
    111111111111111111111111111111111111111111111111111111111111111111111111111111111111111111111111
    1111111
    """

  expected = """
    offset    bits  what
         0    1351  gap
         0       -  folded      1,171 false syncs, the last at bit 1319, fewest sync errors 0
       400      76  repair      sync errors 0, bit 450 flipped: address 0x12, length 2, payload 4869
       876      75  repair      sync errors 0, a 0 dropped before bit 931: address 0x13, length 2, payload 6f6b
    0 frames, 1 gap, 1,171 false syncs; unexplained bits: 1,351 of 1,351
    repairs: 1 flipped, 1 dropped, 0 ambiguous; bits still unexplained: 1,200

    """

  expect_listing(bus_file, input, "--fold --repair", expected)
}

test "a damaged frame that's sent again and again is repaired each time that it's whole"
    with scenarios {
  input = """
    000110101100111111111100000111010010100000010010011100110111101110111110100010001101011001111111
    111000001110100101000000100100111001101111011101111101000100011010110011111111110000011101001010
    000001001001110011011110111011111010001000110101100111111111100000111010010100000010010011100110
    1111011101111101000100011010110011111111110000011101001010000001001001110011011110111011111010
    """

  expected = """
    offset    bits  what
         0     382  gap
         0       -  folded      5 false syncs, the last at bit 308, fewest sync errors 0
         0      77  repair      sync errors 0, bit 47 flipped: address 0x14, length 2, payload 6e6f
        77      77  repair      sync errors 0, bit 124 flipped: address 0x14, length 2, payload 6e6f
       154      77  repair      sync errors 0, bit 201 flipped: address 0x14, length 2, payload 6e6f
       231      77  repair      sync errors 0, bit 278 flipped: address 0x14, length 2, payload 6e6f
    0 frames, 1 gap, 5 false syncs; unexplained bits: 382 of 382
    repairs: 4 flipped, 0 dropped, 0 ambiguous; bits still unexplained: 74

    """

  expect_listing(demo_bus_file, input, "--fold --repair", expected)
}
