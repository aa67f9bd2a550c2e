import ./capture { from_text }
import ./check { Checker, Crc }
import ./sender { demo_bus, flipped, frame_digits }

fn decode_first(text: Str, bus: Bus) -> Verdict {
  capture = from_text(text)
  var checks = check.Index(bus.checker, capture)
  decode(capture, bus, edit checks, sync.scan(capture, bus.sync_word, 0)[0])
}

test "a frame is decoded at any offset" {
  start = each(0..9)
  text = "1".repeat(start) + frame_digits(demo_bus(), 0x55, "Hi")
  frame = Frame { start, end: start + 77, sync_errors: 0, address: 0x55, length: 2 }
  expect decode_first(text, demo_bus()) == :verified(frame)
  expect payload_at(from_text(text), demo_bus(), start, 2) == "Hi".bytes
}

test "the narrowest and the widest fields" {
  address_bits = each(1, 32)
  length_bits = each(1, 32)
  width = each(1, 32)
  checker = Checker(Crc { width, polynomial: 1, initial: 1, final_xor: 1 })
  bus = Bus { ..demo_bus(), address_bits, length_bits, checker }
  address = u32((1 << address_bits) - 1)
  text = frame_digits(bus, address, [0x81])
  expect decode_first(text, bus)
    == :verified(Frame { start: 0, end: text.size, sync_errors: 0, address, length: 1 })
}

test "a flipped bit anywhere after the sync word spoils a frame" {
  text = frame_digits(demo_bus(), 3, "abc") + "0".repeat(600)
  expect decode_first(flipped(text, each(32..85)), demo_bus()) is :faulty(:bad_check(_, _))
}

test "a frame that the capture cuts short" {
  size = each(32..69)
  expect decode_first(frame_digits(demo_bus(), 3, [0])[..size], demo_bus())
    == :faulty(if size < 45 { :header_cut_short } else { :body_cut_short(1) })
}

test "a length may be the bus's longest, and no more" {
  bus = Bus { ..demo_bus(), max_length: 2 }
  expect decode_first(frame_digits(bus, 3, "ab"), bus) is :verified(_)
  expect decode_first(frame_digits(bus, 3, "abc"), bus) == :faulty(:too_long(3))
}

// The length's first bit puts it over the limit, even while the rest of it is missing.
test "of several faults, the first is given" {
  bus = Bus { ..demo_bus(), max_length: 2 }
  text = frame_digits(bus, 3, List.filled(32, u8(0)))
  expect decode_first(text[..each(40..45)], bus) == :faulty(:header_cut_short)
  expect decode_first(text[..each(45, text.size - 1)], bus) == :faulty(:too_long(32))
  expect decode_first(flipped(text, 50), bus) == :faulty(:too_long(32))
}
