// What --repair can't do where frames meet, and rows that are true of the capture but were never
// sent. README.md warns of these.
import server/scenarios
import ../sender { dropped, flipped, packed }
import ./helpers { BusFile, byte_bus, crc32_bus, displaced, expect_listing, narrow_bus }

test "a repair can have a sync match inside it, but can't reach over a frame" with scenarios {
  intact = byte_bus.frame(5, [])
  damaged = flipped(intact, 36)
  sent = [
    flipped(byte_bus.frame(0x71, packed(damaged)), 33),
    byte_bus.frame(0x72, packed(damaged)),
    flipped(byte_bus.frame(0x73, packed(intact)), 33),
  ]

  expected = """
    offset    bits  what
         0     128  gap
         0       -  false sync  sync errors 0, check field is 0x964a but should be 0xe450
         0     128  repair      sync errors 0, bit 33 flipped: address 0x71, length 8, payload 1acffc1d0d00e2fa
        48       -  false sync  sync errors 0, check field is 0xe2fa but should be 0x6b53
       128     128  frame       sync errors 0, address 0x72, length 8, payload 1acffc1d0d00e2fa
       176       -  false sync  sync errors 0, check field is 0xe2fa but should be 0x6b53
       256      48  gap
       256       -  false sync  sync errors 0, check field is 0xcd03 but should be 0xbf19
       304      64  frame       sync errors 0, address 0x05, length 0
       368      16  gap
    2 frames, 3 gaps, 4 false syncs; unexplained bits: 192 of 384
    repairs: 1 flipped, 0 dropped, 0 ambiguous; bits still unexplained: 64

    """

  expect_listing(byte_bus, sent, "--repair", expected)
}

test "a damaged frame that holds an intact one isn't repaired" with scenarios {
  inner = narrow_bus.frame(1, [])
  sent = [flipped(narrow_bus.frame(2, packed(inner)), 33)]

  expected = """
    offset    bits  what
         0      45  gap
         0       -  false sync  sync errors 0, check field is 0xc3e5 but should be 0x89ae
        45      61  frame       sync errors 0, address 0x01, length 0
       106      19  gap
    1 frame, 2 gaps, 1 false sync; unexplained bits: 64 of 125
    repairs: 0 flipped, 0 dropped, 0 ambiguous; bits still unexplained: 64

    """

  expect_listing(narrow_bus, sent, "--repair", expected)
}

test "a displaced frame is repaired from the bits that its gap has" with scenarios {
  sent = [dropped(byte_bus.frame(0x14, "Hi"), 79), byte_bus.frame(0x13, "ok")]

  expected = """
    offset    bits  what
         0      80  frame       sync errors 0, address 0x14, length 2, payload 4869
        79       -  false sync  sync errors 0, {displaced}: address 0x13, length 2, payload 6f6b
        80      79  gap
        80      79  repair      sync errors 0, a 0 dropped before bit 80: address 0x13, length 2, payload 6f6b
    1 frame, 1 gap, 1 false sync; unexplained bits: 79 of 159
    repairs: 0 flipped, 1 dropped, 0 ambiguous; bits still unexplained: 0

    """

  expect_listing(byte_bus, sent, "--repair", expected)
}

test "one frame can be shown both as displaced and as a repair" with scenarios {
  sent = [narrow_bus.frame(2, "Hi"), dropped(narrow_bus.frame(9, "ok"), 0)]

  expected = """
    offset    bits  what
         0      77  frame       sync errors 0, address 0x02, length 2, payload 4869
        76       -  false sync  sync errors 0, {displaced}: address 0x09, length 2, payload 6f6b
        77      76  gap
        77      76  repair      sync errors 0, a 0 dropped before bit 77: address 0x09, length 2, payload 6f6b
    1 frame, 1 gap, 1 false sync; unexplained bits: 76 of 153
    repairs: 0 flipped, 1 dropped, 0 ambiguous; bits still unexplained: 0

    """

  expect_listing(narrow_bus, sent, "--repair", expected)
}

test "a frame that loses its last bit can cost the next its repair" with scenarios {
  sent = [dropped(narrow_bus.frame(1, "Hi"), 76), flipped(narrow_bus.frame(9, "ok"), 50)]

  expected = """
    offset    bits  what
         0     153  gap
         0       -  false sync  sync errors 0, check field is 0x1abe but should be 0x1abf
         0      77  repair      sync errors 0, bit 76 flipped: address 0x01, length 2, payload 4869
        76       -  false sync  sync errors 0, check field is 0x48e4 but should be 0x8420
    0 frames, 1 gap, 2 false syncs; unexplained bits: 153 of 153
    repairs: 1 flipped, 0 dropped, 0 ambiguous; bits still unexplained: 76

    """

  expect_listing(narrow_bus, sent, "--repair", expected)
}

test "a frame that verifies is listed, though a dropped bit made it from another" with scenarios {
  on = BusFile { ..crc32_bus, check_initial: none }
  sent = [dropped(on.frame(0x12, "Hi"), 32), "0".repeat(17)]

  expected = """
    offset    bits  what
         0     112  frame       sync errors 0, address 0x24, length 4, payload 90d21bba
    1 frame, 0 gaps, 0 false syncs; unexplained bits: 0 of 112
    repairs: 0 flipped, 0 dropped, 0 ambiguous; bits still unexplained: 0

    """

  expect_listing(on, sent, "--repair", expected)
}

test "a frame that fits is listed, though two dropped bits made it from another" with scenarios {
  sent = [dropped(dropped(crc32_bus.frame(0x92, "Hi"), 64), 32), "0".repeat(26)]

  expected = """
    offset    bits  what
         0     120  gap
         0       -  false sync  sync errors 0, check field is 0x96500000 but should be 0xcd48e461
         0     111  repair      sync errors 0, a 1 dropped before bit 62: address 0x24, length 4, payload 90d3d87f
    0 frames, 1 gap, 1 false sync; unexplained bits: 120 of 120
    repairs: 0 flipped, 1 dropped, 0 ambiguous; bits still unexplained: 9

    """

  expect_listing(crc32_bus, sent, "--repair", expected)
}
