import system { FakeStdout }
import ./capture { from_bytes, from_text }
import ./check { Checker, Crc }
import ./sender { demo_bus, flipped, frame_digits, packed }

fn listed(capture: Capture, bus: Bus) -> List<Text> {
  var stdout = FakeStdout.new()
  with Stdout = edit stdout {
    print(timeline.resync(capture, bus, 0), none, false, capture, bus)
  }

  stdout.out.utf8_lossy().lines().map(line => copy line)
}

fn silence(size: Size) -> List<u8> { List.filled(size, u8(0)) }

test "the columns widen when the capture's size has a seventh digit" {
  expect listed(from_bytes(silence(124_999)), demo_bus())[..2]
    == ["offset    bits  what", "     0  999992  gap"]
  expect listed(from_bytes(silence(125_000)), demo_bus())[..2]
    == [" offset     bits  what", "      0  1000000  gap"]
}

test "each kind of row, at an offset of seven digits" {
  frame = frame_digits(demo_bus(), 0x12, "Hi")
  expect listed(from_bytes(silence(125_000) + packed("1" + frame + frame[..70])), demo_bus()) == [
    " offset     bits  what",
    "      0  1000001  gap",
    "1000001       77  frame       sync errors 0, address 0x12, length 2, payload 4869",
    "1000078       74  gap",
    "1000078        -  false sync  sync errors 0, length 2 runs past the end of the capture",
    "1 frame, 2 gaps, 1 false sync; unexplained bits: 1,000,075 of 1,000,152",
  ]
}

// The CRC of nothing but zeros is its final XOR.
test "an address and a check field have a hex digit for every four bits" {
  (width, zero, one) = each(
    (1, "0x0", "0x1"),
    (4, "0x0", "0x1"),
    (5, "0x00", "0x01"),
    (17, "0x00000", "0x00001"),
    (32, "0x00000000", "0x00000001"),
  )

  checker = Checker(Crc { width, polynomial: 1, final_xor: 1 })
  wide_check = Bus { ..demo_bus(), checker }
  frame = frame_digits(wide_check, 0, [])
  expect listed(from_text(flipped(frame, frame.size - 1)), wide_check)[2]
    == "     0       -  false sync  sync errors 0, check field is {zero} but should be {one}"

  wide_address = Bus { ..demo_bus(), address_bits: width }
  expect listed(from_text(frame_digits(wide_address, 1, [])), wide_address)[1]
    .ends_with("  frame       sync errors 0, address {one}, length 0")
}
