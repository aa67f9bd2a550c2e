// What the tests of the whole command share.
import server/scenarios { CommandResult, run_command, write_file }
import ../bus
import ../main { with_tool }
import ../sender { frame_digits }

// A test gives the keys in which its bus differs from these. One that's none is left out of the
// file.
pub data BusFile {
  sync: u32 = 0x1acf_fc1d,
  address_bits: u32 = 8,
  length_bits: u32 = 8,
  check_bits: u32 = 16,
  check_polynomial: u32 = 0x1021,
  check_initial: u32? = 0xffff,
  check_final_xor: u32? = none,
  max_length: u32? = none,
}

// Its address and its length are a byte each, so a frame's payload starts at its bit 48.
pub const byte_bus = BusFile {}

// The bus of examples/demo.bus, whose payload starts at bit 45.
pub const narrow_bus = BusFile { address_bits: 7, length_bits: 6 }

pub const crc32_bus = BusFile {
  check_bits: 32,
  check_polynomial: 0x04c1_1db7,
  check_initial: 0xffff_ffff,
}

pub fn BusFile.text(self) -> Text {
  setting("sync", @sync)
    + setting("address_bits", @address_bits)
    + setting("length_bits", @length_bits)
    + setting("check_bits", @check_bits)
    + setting("check_polynomial", @check_polynomial)
    + setting("check_initial", @check_initial)
    + setting("check_final_xor", @check_final_xor)
    + setting("max_length", @max_length)
}

fn setting(key: Str, value: u32?) -> Text {
  if value is some(number) { "{key} = 0x{u64(number).hex(1)}\n" } else { "" }
}

// The digits of an intact frame.
pub fn BusFile.frame(self, address: u32, payload: [u8]) -> Text {
  frame_digits(bus.parse(@text()), address, payload)
}

// The capture is a text file with a line for each piece that was sent.
pub fn expect_listing(on: BusFile, sent: [Text], options: Str, expected: Str) {
  with_tool(() => {
    write_file("bus", on.text())
    write_file("capture", sent.join("\n"))
    expect run_command("bus capture --text {options}") == CommandResult { stdout: expected }
  })
}

pub const displaced = "verifies but overlaps the frame above"
pub const mark = "\u{feff}"
pub const warning = "resync: warning: the capture looks like text; did you mean --text?\n"

pub fn refusal(message: Str) -> CommandResult {
  CommandResult { exit_code: 2, stderr: "resync: {message}\n" }
}
