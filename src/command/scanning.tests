// The frames, gaps and false syncs that the command lists without --repair or --fold.
import codec
import server/scenarios { CommandResult, run_command, write_file }
import ../main { with_tool }
import ../model_listing { model_listing, model_warns }
import ../sender { dropped, flipped, packed }
import ../traffic { Pieces, any_bus, any_bus_file, any_max_errors, any_text_file, any_traffic }
import ./helpers { BusFile, byte_bus, displaced, expect_listing, narrow_bus, warning }

test "a binary capture, and an empty one" with scenarios {
  with_tool(() => {
    write_file("raw", packed("111" + narrow_bus.frame(1, [0xff])))
    expect run_command("demo.bus raw").stdout.lines()[1..3] == [
      "     0       3  gap",
      "     3      69  frame       sync errors 0, address 0x01, length 1, payload ff",
    ]

    expect run_command("demo.bus -", input: "").stdout
      == "offset    bits  what\n0 frames, 0 gaps, 0 false syncs; unexplained bits: 0 of 0\n"
  })
}

test "the reasons that the demo doesn't show" with scenarios {
  on = BusFile { ..narrow_bus, max_length: 8 }
  too_long = on.frame(3, "123456789")
  sent = [on.frame(2, packed(on.frame(1, []))), too_long, too_long[..44]]
  expected = """
    offset    bits  what
         0     125  frame       sync errors 0, address 0x02, length 8, payload 1acffc1d02052bc8
        45       -  false sync  sync errors 0, {displaced}: address 0x01, length 0
       125     177  gap
       125       -  false sync  sync errors 0, length 9 is over the bus's limit of 8
       258       -  false sync  sync errors 0, header runs past the end of the capture
    1 frame, 1 gap, 3 false syncs; unexplained bits: 177 of 302

    """

  expect_listing(on, sent, "", expected)
}

test "a frame that's displaced by one that lost its last bit is shown" with scenarios {
  sent = [
    dropped(byte_bus.frame(0x14, "Hi"), 79),
    byte_bus.frame(0x13, "ok"),
    byte_bus.frame(0x14, "!"),
  ]

  expected = """
    offset    bits  what
         0      80  frame       sync errors 0, address 0x14, length 2, payload 4869
        79       -  false sync  sync errors 0, {displaced}: address 0x13, length 2, payload 6f6b
        80      79  gap
       159      72  frame       sync errors 0, address 0x14, length 1, payload 21
    2 frames, 1 gap, 1 false sync; unexplained bits: 79 of 231

    """

  expect_listing(byte_bus, sent, "", expected)
}

test "a displaced frame may have sync errors, and no payload" with scenarios {
  sent = [byte_bus.frame(0x20, packed(flipped(byte_bus.frame(5, []), 4)))]

  expected = """
    offset    bits  what
         0     128  frame       sync errors 0, address 0x20, length 8, payload 12cffc1d0500e2fa
        48       -  false sync  sync errors 1, {displaced}: address 0x05, length 0
    1 frame, 0 gaps, 1 false sync; unexplained bits: 0 of 128

    """

  expect_listing(byte_bus, sent, "--errors 1", expected)
}

test "only a displaced frame's payload is shortened, and only past 256 bytes" with scenarios {
  on = BusFile { length_bits: 12 }
  bytes = List.filled_by(256, index => u8(index))
  lost_last_bit = dropped(on.frame(0x13, []), 67)
  sent = [
    lost_last_bit,
    on.frame(1, bytes),
    lost_last_bit,
    on.frame(2, bytes + [0xaa]),
    on.frame(3, bytes + [0xbb]),
  ]

  payload = "payload {codec.hex(bytes)}"

  expected = """
    offset    bits  what
         0      68  frame       sync errors 0, address 0x13, length 0
        67       -  false sync  sync errors 0, {displaced}: address 0x01, length 256, {payload}
        68    2115  gap
      2183      68  frame       sync errors 0, address 0x13, length 0
      2250       -  false sync  sync errors 0, {displaced}: address 0x02, length 257, {payload}...
      2251    2123  gap
      4374    2124  frame       sync errors 0, address 0x03, length 257, {payload}bb
    3 frames, 2 gaps, 2 false syncs; unexplained bits: 4,238 of 6,498

    """

  expect_listing(on, sent, "", expected)
}

type Form = binary | text

test "damaged traffic, read from files, is listed as the model lists it" (
  pieces: Pieces,
  form: Form,
  is_piped: Bool,
) with scenarios {
  on = any_bus()
  sent = any_traffic(pieces, on)
  max_errors = any_max_errors()
  bus_file = any_bus_file(on)
  (file, recorded, flag) = match form {
    :binary => (packed(sent), sent.pad_end(sent.size.round_up(8), '0'), "")
    :text => (any_text_file(sent).into_bytes(), sent, "--text")
  }

  with_tool(() => {
    write_file("bus", bus_file)
    write_file("capture", file)
    listed = if is_piped {
      run_command("bus - --errors {max_errors} {flag}", input: file)
    } else {
      run_command("bus capture --errors {max_errors} {flag}")
    }

    expect listed == CommandResult {
      stdout: model_listing(recorded, on, max_errors),
      stderr: if form is :binary and model_warns(file) { warning } else { "" },
    }
  })
}
