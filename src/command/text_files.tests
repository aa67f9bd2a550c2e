// Line ends, byte-order marks, and the warning for a text capture that's given without --text.
import sim
import server/scenarios { CommandResult, run_command, write_file }
import ../main { demo_bus_file, demo_capture, demo_listing, with_tool }
import ../model_listing { model_listing }
import ../sender { demo_bus, digits, flipped, packed }
import ./helpers { BusFile, byte_bus, mark, refusal, warning }

test "a carriage return ends a comment" with scenarios {
  with_tool(() => {
    write_file("cr.txt", demo_capture.replace("\n", "\r"))
    write_file("mixed.bus", demo_bus_file.replace("0x1021\n", "0x1021 # CCITT\r"))
    files = each("demo.bus cr.txt", "mixed.bus demo.txt")
    expect run_command("{files} --text --errors 2") == CommandResult { stdout: demo_listing }
  })
}

test "an odd bus and its capture are read with carriage returns for line ends" with scenarios {
  bus_lines = [
    "# An odd bus",
    "check_final_xor=0b11111111111",
    "sync = 0xEB90146F # comment",
    "address_bits = 5",
    "",
    "length_bits = 3",
    "max_length = 4",
    "check_bits = 11",
    "check_polynomial = 901",
    "check_initial = 0x1a",
  ]

  on = BusFile {
    sync: 0xeb90_146f,
    address_bits: 5,
    length_bits: 3,
    check_bits: 11,
    check_polynomial: 901,
    check_initial: 0x1a,
    check_final_xor: 0x7ff,
  }

  sent = [
    "101",
    on.frame(3, [0, 0xff]),
    on.frame(0x1f, "12345"),
    on.frame(0, []),
    flipped(on.frame(9, "z"), 42),
    on.frame(1, "a")[..39],
  ]

  expected = """
    offset    bits  what
         0       3  gap
         3      67  frame       sync errors 0, address 0x03, length 2, payload 00ff
        70      91  gap
        70       -  false sync  sync errors 0, length 5 is over the bus's limit of 4
       161      51  frame       sync errors 0, address 0x00, length 0
       212      98  gap
       212       -  false sync  sync errors 0, check field is 0x5fc but should be 0x760
       271       -  false sync  sync errors 0, header runs past the end of the capture
    2 frames, 3 gaps, 3 false syncs; unexplained bits: 192 of 310

    """

  with_tool(() => {
    write_file("bus", bus_lines.join("\r") + "\r")
    expect run_command("bus - --text", input: "# probe 2\r{sent.join(" # 01\r")}\r\n")
      == CommandResult { stdout: expected }
  })
}

test "a byte-order mark is skipped in a bus file and in a text capture" with scenarios {
  text = "101\n" + byte_bus.frame(0x12, "Hi") + "\n"
  with_tool(() => {
    write_file("bus", each("", mark) + byte_bus.text())
    write_file("capture", each("", mark) + text)
    expect run_command("bus capture --text") == CommandResult {
      stdout: """
        offset    bits  what
             0       3  gap
             3      80  frame       sync errors 0, address 0x12, length 2, payload 4869
        1 frame, 1 gap, 0 false syncs; unexplained bits: 3 of 83

        """,
    }
  })
}

test "a byte-order mark is 24 bits of a raw capture" with scenarios {
  with_tool(() => {
    write_file("raw", concat([mark, packed(byte_bus.frame(1, []))]))
    expect run_command("byte.bus raw").stdout.lines()[1..3] == [
      "     0      24  gap",
      "    24      64  frame       sync errors 0, address 0x01, length 0",
    ]
  })
}

test "a text capture without --text gets a warning, and is scanned as raw bytes" with scenarios {
  with_tool(() => {
    write_file("capture", "# probe 1\r{byte_bus.frame(0x12, "Hi")}\n")
    expect run_command("byte.bus capture") == CommandResult {
      stdout: """
        offset    bits  what
             0     728  gap
        0 frames, 1 gap, 0 false syncs; unexplained bits: 728 of 728

        """,
      stderr: warning,
    }
  })
}

test "a capture that's warned about keeps its byte-order mark and its CR" with scenarios {
  with_tool(() => {
    write_file("bus", BusFile { sync: 0xefbb_bf0d }.text())
    expect run_command("bus -", input: "{mark}\r0101\n") == CommandResult {
      stdout: """
        offset    bits  what
             0      72  gap
             0       -  false sync  sync errors 0, length 49 runs past the end of the capture
        0 frames, 1 gap, 1 false sync; unexplained bits: 72 of 72

        """,
      stderr: warning,
    }
  })
}

fn bits_of(file: [u8]) -> Text { file.map(byte => digits(byte, 8)).join("") }

test "there's no warning without a bit, with anything but bits, or with a refusal" with scenarios {
  input =
    each("", " \t\r\n", "# 01\n#1", mark, "01\n2", "0#\rx", "0\u{b}", "{mark}{mark}0", "0{mark}")
  with_tool(() => {
    expect run_command("demo.bus -", input: input)
      == CommandResult { stdout: model_listing(bits_of(input), demo_bus(), 0) }
    expect run_command("x demo.txt") == refusal("x: no such file or folder")
  })
}

type Fragment = bit | space | line_break | comment | whole_mark | any_byte(u8)
type Fragments = List<Fragment> where it.size <= 12

fn any_spelling(fragment: Fragment) -> List<u8> {
  match fragment {
    :bit => concat([sim.one_of(["0", "1"])])
    :space => concat([sim.one_of([" ", "\t", "\u{c}"])])
    :line_break => concat([sim.one_of(["\n", "\r"])])
    :comment => concat(["#"])
    :whole_mark => concat([mark])
    :any_byte(byte) => [byte]
  }
}

test "a capture is warned about just if --text finds bits in it" (fragments: Fragments)
    with scenarios {
  input = fragments.flat_map(fragment => any_spelling(fragment))
  with_tool(() => {
    as_text = run_command("demo.bus - --text", input: input)
    has_bits = as_text.exit_code == 0 and not as_text.stdout.ends_with(" of 0\n")
    expect run_command("demo.bus - --errors 32", input: input) == CommandResult {
      stdout: model_listing(bits_of(input), demo_bus(), 32),
      stderr: if has_bits { warning } else { "" },
    }
  })
}
