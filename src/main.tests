// These tests run the real main on a simulated machine.
import codec
import sim
import server/scenarios { CommandResult, run_command, start_command, write_file }
import ./model_listing { model_listing, model_warns }
import ./sender { demo_bus, digits, flipped, frame_digits, packed }
import ./traffic {
  FewPieces, Pieces, any_short_bus, any_short_traffic, any_bus, any_bus_file, any_max_errors,
  any_text_file, any_traffic,
}

const demo_bus_file: [u8] = embed "../examples/demo.bus"
const demo_capture: [u8] = embed "../examples/demo.txt"

const byte_bus_file = """
  sync = 0x1acffc1d
  address_bits = 8
  length_bits = 8
  check_bits = 16
  check_polynomial = 0x1021
  check_initial = 0xffff

  """

fn with_tool(scene: fn()) {
  scenarios.run(main, autostart: false, () => {
    write_file("demo.bus", demo_bus_file)
    write_file("demo.txt", demo_capture)
    write_file("byte.bus", byte_bus_file)
    scene()
  })
}

const demo_listing = """
  offset    bits  what
       0      13  gap
      13      77  frame       sync errors 0, address 0x12, length 2, payload 4869
      90      85  frame       sync errors 2, address 0x13, length 3, payload 616263
     175      77  gap
     175       -  false sync  sync errors 0, check field is 0x77d1 but should be 0x7137
     252      61  frame       sync errors 0, address 0x7f, length 0
     313      76  gap
     313       -  false sync  sync errors 0, check field is 0x62bc but should be 0x819c
     389      77  frame       sync errors 0, address 0x16, length 2, payload 6f6b
     466      53  gap
     466       -  false sync  sync errors 0, length 3 runs past the end of the capture
  4 frames, 4 gaps, 3 false syncs; unexplained bits: 219 of 519

  """

test "the demo, with errors allowed and without" with scenarios {
  with_tool(() => {
    expect run_command("demo.bus demo.txt --text --errors 2")
      == CommandResult { stdout: demo_listing }
    expect run_command("demo.bus demo.txt -t").stdout.contains("\n    90     162  gap\n")
  })
}

test "a carriage return ends a comment" with scenarios {
  with_tool(() => {
    write_file("cr.txt", demo_capture.replace("\n", "\r"))
    write_file("mixed.bus", demo_bus_file.replace("0x1021\n", "0x1021 # CCITT\r"))
    files = each("demo.bus cr.txt", "mixed.bus demo.txt")
    expect run_command("{files} --text --errors 2") == CommandResult { stdout: demo_listing }
  })
}

test "a binary capture, and an empty one" with scenarios {
  with_tool(() => {
    write_file("raw", capture.from_text("111" + frame_digits(demo_bus(), 1, [0xff])).bytes)
    expect run_command("demo.bus raw").stdout.lines()[1..3] == [
      "     0       3  gap",
      "     3      69  frame       sync errors 0, address 0x01, length 1, payload ff",
    ]

    expect run_command("demo.bus -", input: "").stdout
      == "offset    bits  what\n0 frames, 0 gaps, 0 false syncs; unexplained bits: 0 of 0\n"
  })
}

test "the reasons that the demo doesn't show" with scenarios {
  with_tool(() => {
    write_file("short.bus", concat([demo_bus_file, "max_length = 8"]))
    inner = capture.from_text(frame_digits(demo_bus(), 1, [])).bytes
    too_long = frame_digits(demo_bus(), 3, "123456789")
    input = frame_digits(demo_bus(), 2, inner) + too_long + too_long[..44]
    expect run_command("short.bus - --text", input: input).stdout.lines()[2..6] == [
      "    45       -  false sync  sync errors 0, verifies but overlaps the frame above: "
        + "address 0x01, length 0",
      "   125     177  gap",
      "   125       -  false sync  sync errors 0, length 9 is over the bus's limit of 8",
      "   258       -  false sync  sync errors 0, header runs past the end of the capture",
    ]
  })
}

const displaced = "verifies but overlaps the frame above"

test "a frame that's displaced by one that lost its last bit is shown" with scenarios {
  input = """
    0001101011001111111111000001110100010100000000100100100001101001010000100001110
    00011010110011111111110000011101000100110000001001101111011010111010110000000010
    000110101100111111111100000111010001010000000001001000010101010001001101

    """

  with_tool(() => {
    expect run_command("byte.bus - --text", input: input) == CommandResult {
      stdout: """
        offset    bits  what
             0      80  frame       sync errors 0, address 0x14, length 2, payload 4869
            79       -  false sync  sync errors 0, {displaced}: address 0x13, length 2, payload 6f6b
            80      79  gap
           159      72  frame       sync errors 0, address 0x14, length 1, payload 21
        2 frames, 1 gap, 1 false sync; unexplained bits: 79 of 231

        """,
    }
  })
}

test "a displaced frame may have sync errors, and no payload" with scenarios {
  on = bus.parse(byte_bus_file)
  input = frame_digits(on, 0x20, packed(flipped(frame_digits(on, 5, []), 4)))
  with_tool(() => {
    expect run_command("byte.bus - --text --errors 1", input: input) == CommandResult {
      stdout: """
        offset    bits  what
             0     128  frame       sync errors 0, address 0x20, length 8, payload 12cffc1d0500e2fa
            48       -  false sync  sync errors 1, {displaced}: address 0x05, length 0
        1 frame, 0 gaps, 1 false sync; unexplained bits: 0 of 128

        """,
    }
  })
}

test "only a displaced frame's payload is shortened, and only past 256 bytes" with scenarios {
  bus_file = byte_bus_file.replace("length_bits = 8", "length_bits = 12")
  on = bus.parse(bus_file)
  bytes = List.filled_by(256, index => u8(index))
  lost_last_bit = frame_digits(on, 0x13, [])[..67]
  input = lost_last_bit
    + frame_digits(on, 1, bytes)
    + lost_last_bit
    + frame_digits(on, 2, bytes + [0xaa])
    + frame_digits(on, 3, bytes + [0xbb])

  payload = "payload {codec.hex(bytes)}"
  with_tool(() => {
    write_file("bus", bus_file)
    expect run_command("bus - --text", input: input) == CommandResult {
      stdout: """
        offset    bits  what
             0      68  frame       sync errors 0, address 0x13, length 0
            67       -  false sync  sync errors 0, {displaced}: address 0x01, length 256, {payload}
            68    2115  gap
          2183      68  frame       sync errors 0, address 0x13, length 0
          2250       -  false sync  sync errors 0, {displaced}: address 0x02, length 257, {payload}...
          2251    2123  gap
          4374    2124  frame       sync errors 0, address 0x03, length 257, {payload}bb
        3 frames, 2 gaps, 2 false syncs; unexplained bits: 4,238 of 6,498

        """,
    }
  })
}

const warning = "resync: warning: the capture looks like text; did you mean --text?\n"

fn bits_of(file: [u8]) -> Text { file.map(byte => digits(byte, 8)).join("") }

test "a text capture without --text gets a warning, and is scanned as raw bytes" with scenarios {
  with_tool(() => {
    write_file("capture", "# probe 1\r{frame_digits(bus.parse(byte_bus_file), 0x12, "Hi")}\n")
    expect run_command("byte.bus capture") == CommandResult {
      stdout: """
        offset    bits  what
             0     728  gap
        0 frames, 1 gap, 0 false syncs; unexplained bits: 728 of 728

        """,
      stderr: warning,
    }
  })
}

test "a capture that's warned about keeps its byte-order mark and its CR" with scenarios {
  with_tool(() => {
    write_file("bus", byte_bus_file.replace("0x1acffc1d", "0xefbbbf0d"))
    expect run_command("bus -", input: "{mark}\r0101\n") == CommandResult {
      stdout: """
        offset    bits  what
             0      72  gap
             0       -  false sync  sync errors 0, length 49 runs past the end of the capture
        0 frames, 1 gap, 1 false sync; unexplained bits: 72 of 72

        """,
      stderr: warning,
    }
  })
}

test "there's no warning without a bit, with anything but bits, or with a refusal" with scenarios {
  input =
    each("", " \t\r\n", "# 01\n#1", mark, "01\n2", "0#\rx", "0\u{b}", "{mark}{mark}0", "0{mark}")
  with_tool(() => {
    expect run_command("demo.bus -", input: input)
      == CommandResult { stdout: model_listing(bits_of(input), demo_bus(), 0) }
    expect run_command("x demo.txt") == refusal("x: no such file or folder")
  })
}

type Fragment = bit | space | line_break | comment | whole_mark | any_byte(u8)
type Fragments = List<Fragment> where it.size <= 12

fn any_spelling(fragment: Fragment) -> List<u8> {
  match fragment {
    :bit => concat([sim.one_of(["0", "1"])])
    :space => concat([sim.one_of([" ", "\t", "\u{c}"])])
    :line_break => concat([sim.one_of(["\n", "\r"])])
    :comment => concat(["#"])
    :whole_mark => concat([mark])
    :any_byte(byte) => [byte]
  }
}

test "a capture is warned about just if --text finds bits in it" (fragments: Fragments)
    with scenarios {
  input = fragments.flat_map(fragment => any_spelling(fragment))
  with_tool(() => {
    as_text = run_command("demo.bus - --text", input: input)
    has_bits = as_text.exit_code == 0 and not as_text.stdout.ends_with(" of 0\n")
    expect run_command("demo.bus - --errors 32", input: input) == CommandResult {
      stdout: model_listing(bits_of(input), demo_bus(), 32),
      stderr: if has_bits { warning } else { "" },
    }
  })
}

type Form = binary | text

test "damaged traffic, read from files, is listed as the model lists it" (
  pieces: Pieces,
  form: Form,
  is_piped: Bool,
) with scenarios {
  on = any_bus()
  sent = any_traffic(pieces, on)
  max_errors = any_max_errors()
  bus_file = any_bus_file(on)
  (file, recorded, flag) = match form {
    :binary => (packed(sent), sent.pad_end(sent.size.round_up(8), '0'), "")
    :text => (any_text_file(sent).into_bytes(), sent, "--text")
  }

  with_tool(() => {
    write_file("bus", bus_file)
    write_file("capture", file)
    listed = if is_piped {
      run_command("bus - --errors {max_errors} {flag}", input: file)
    } else {
      run_command("bus capture --errors {max_errors} {flag}")
    }

    expect listed == CommandResult {
      stdout: model_listing(recorded, on, max_errors),
      stderr: if form is :binary and model_warns(file) { warning } else { "" },
    }
  })
}

test "the demo's repairs" with scenarios {
  expected = demo_listing
      .replace(
        "0x7137\n",
        "0x7137\n   175      77  repair      sync errors 0, bit 222 flipped: "
          + "address 0x14, length 2, payload 6e6f\n",
      )
      .replace(
        "0x819c\n",
        "0x819c\n   313      76  repair      sync errors 0, a 0 dropped before bit 363: "
          + "address 0x15, length 2, payload 7879\n",
      )
    + "repairs: 1 flipped, 1 dropped, 0 ambiguous; bits still unexplained: 66\n"

  with_tool(() => {
    expect run_command("demo.bus demo.txt --text --errors 2 {each("--repair", "-r")}")
      == CommandResult { stdout: expected }
  })
}

test "the repairs are totaled even if there are none" with scenarios {
  with_tool(() => {
    expect run_command("demo.bus - --repair", input: "").stdout.lines()[2..]
      == ["repairs: 0 flipped, 0 dropped, 0 ambiguous; bits still unexplained: 0"]
  })
}

test "--repair adds the model's rows and its last line, and changes no other" (pieces: FewPieces)
    with scenarios {
  on = any_short_bus()
  input = any_short_traffic(pieces, on)
  max_errors = any_max_errors()
  bus_file = any_bus_file(on)
  with_tool(() => {
    write_file("bus", bus_file)
    repaired = run_command("bus - --text --errors {max_errors} --repair", input: input)
    expect repaired == CommandResult { stdout: model_listing(input, on, max_errors, repairs: true) }

    lines = repaired.stdout.lines()
    expect run_command("bus - --text --errors {max_errors}", input: input).stdout.lines()
      == lines[..lines.size - 1].filter(
        line => not line.contains("  repair  ") and not line.contains("  ambiguous  ")
      )
  })
}

fn refusal(message: Str) -> CommandResult {
  CommandResult { exit_code: 2, stderr: "resync: {message}\n" }
}

test "bad input is refused with 2, and nothing is listed" with scenarios {
  with_tool(() => {
    write_file("odd.bus", "sync = 0xfffffffff")
    expect run_command("x demo.txt") == refusal("x: no such file or folder")
    expect run_command("demo.bus x") == refusal("x: no such file or folder")
    expect run_command("demo.txt demo.bus") == refusal("demo.txt: line 4: expected key = value")
    expect run_command("odd.bus demo.txt")
      == refusal("odd.bus: line 1: sync must be a number from 0 to 4294967295")
    expect run_command("demo.bus demo.bus -t")
      == refusal("demo.bus: line 2, column 1: expected 0 or 1")
    expect run_command("demo.bus demo.txt -e 33")
      == refusal("--errors must be 0 to 32 (see --help)")
  })
}

test "a refusal's line is the same with any kind of line break" with scenarios {
  line_break = each("\n", "\r\n", "\r")
  with_tool(() => {
    write_file("odd", ["# odd", "", "01x"].join(line_break))
    expect run_command("odd demo.txt") == refusal("odd: line 3: expected key = value")
    expect run_command("demo.bus odd -t") == refusal("odd: line 3, column 3: expected 0 or 1")
  })
}

const mark = "\u{feff}"

test "a byte-order mark is skipped in a bus file and in a text capture" with scenarios {
  text = "101\n" + frame_digits(bus.parse(byte_bus_file), 0x12, "Hi") + "\n"
  with_tool(() => {
    write_file("bus", each("", mark) + byte_bus_file)
    write_file("capture", each("", mark) + text)
    expect run_command("bus capture --text") == CommandResult {
      stdout: """
        offset    bits  what
             0       3  gap
             3      80  frame       sync errors 0, address 0x12, length 2, payload 4869
        1 frame, 1 gap, 0 false syncs; unexplained bits: 3 of 83

        """,
    }
  })
}

test "a refusal's line and column don't count a byte-order mark" with scenarios {
  with_tool(() => {
    write_file("odd", "{mark}01x\n")
    write_file("odd.bus", "{mark}\rsync")
    expect run_command("byte.bus odd --text") == refusal("odd: line 1, column 3: expected 0 or 1")
    expect run_command("odd.bus demo.txt") == refusal("odd.bus: line 2: expected key = value")
  })
}

test "a second byte-order mark is refused, and so is a later one" with scenarios {
  (first, line) = each(("{mark}{mark}", 1), ("\n{mark}", 2))
  with_tool(() => {
    write_file("bus", first + byte_bus_file)
    write_file("odd", first + "01\n")
    expect run_command("bus demo.txt --text") == refusal("bus: line {line}: {unknown_key}")
    expect run_command("byte.bus odd --text")
      == refusal("odd: line {line}, column 1: expected 0 or 1")
  })
}

test "a byte-order mark is 24 bits of a raw capture" with scenarios {
  on = bus.parse(byte_bus_file)
  with_tool(() => {
    write_file("raw", concat([mark, packed(frame_digits(on, 1, []))]))
    expect run_command("byte.bus raw").stdout.lines()[1..3] == [
      "     0      24  gap",
      "    24      64  frame       sync errors 0, address 0x01, length 0",
    ]
  })
}

const unknown_key = "the key must be one of sync, address_bits, length_bits, max_length, "
  + "check_bits, check_polynomial, check_initial, check_final_xor"

test "a bus file's refusal says what's wrong with it" with scenarios {
  with_tool(() => {
    write_file("unknown", concat([demo_bus_file, "Sync = 1"]))
    write_file("repeated", concat([demo_bus_file, "length_bits = 6"]))
    write_file("empty", "")
    expect run_command("unknown demo.txt") == refusal("unknown: line 10: {unknown_key}")
    expect run_command("repeated demo.txt")
      == refusal("repeated: line 10: length_bits is given twice")
    expect run_command("empty demo.txt") == refusal("empty: sync is missing")
  })
}

test "a reader that goes away ends the tool with 141" with scenarios {
  with_tool(() => {
    process = start_command("demo.bus demo.txt")
    process.close_output()
    expect process.wait_for_exit(1m) == 141
  })
}
