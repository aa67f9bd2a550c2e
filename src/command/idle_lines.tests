// Captures that repeat themselves, as a line does that idles on its sync word. test/idle.sh times
// long ones.
import server/scenarios
import ../sender { digits, dropped, flipped }
import ./helpers { BusFile, displaced, expect_listing, narrow_bus }

// The first `count` bits of the sync word, sent over and over.
fn idling(on: BusFile, count: Size) -> Text {
  digits(on.sync, 32).repeat(count.ceil_div(32))[..count]
}

test "an idle line that verifies keeps a row for each match" with scenarios {
  on = BusFile { sync: 0, check_initial: 0 }
  sent = [idling(on, 67)]

  expected = """
    offset    bits  what
         0      64  frame       sync errors 0, address 0x00, length 0
         1       -  false sync  sync errors 0, {displaced}: address 0x00, length 0
         2       -  false sync  sync errors 0, {displaced}: address 0x00, length 0
         3       -  false sync  sync errors 0, {displaced}: address 0x00, length 0
         4       -  folded      32 false syncs, the last at bit 35, fewest sync errors 0
        64       3  gap
    1 frame, 1 gap, 35 false syncs; unexplained bits: 3 of 67

    """

  expect_listing(on, sent, "--fold", expected)
}

test "a line that only idles on its sync word has no repairs" with scenarios {
  on = BusFile { sync: 0x5555_5555 }
  sent = [idling(on, 960)]

  expected = """
    offset    bits  what
         0     960  gap
         0       -  folded      465 false syncs, the last at bit 928, fewest sync errors 0
    0 frames, 1 gap, 465 false syncs; unexplained bits: 960 of 960
    repairs: 0 flipped, 0 dropped, 0 ambiguous; bits still unexplained: 960

    """

  expect_listing(on, sent, "--fold --repair", expected)
}

test "damaged frames are repaired on a line that idles on its sync word" with scenarios {
  on = BusFile { sync: 0xffff_ffff, length_bits: 4 }
  sent = [
    idling(on, 400),
    flipped(on.frame(0x12, "Hi"), 50),
    idling(on, 400),
    dropped(on.frame(0x13, "ok"), 55),
    idling(on, 400),
  ]

  expected = """
    offset    bits  what
         0    1351  gap
         0       -  folded      1,171 false syncs, the last at bit 1319, fewest sync errors 0
       400      76  repair      sync errors 0, bit 450 flipped: address 0x12, length 2, payload 4869
       876      75  repair      sync errors 0, a 0 dropped before bit 931: address 0x13, length 2, payload 6f6b
    0 frames, 1 gap, 1,171 false syncs; unexplained bits: 1,351 of 1,351
    repairs: 1 flipped, 1 dropped, 0 ambiguous; bits still unexplained: 1,200

    """

  expect_listing(on, sent, "--fold --repair", expected)
}

test "a damaged frame that's sent again and again is repaired each time that it's whole"
    with scenarios {
  damaged = flipped(narrow_bus.frame(0x14, "no"), 47)
  sent = [damaged.repeat(4), damaged[..74]]

  expected = """
    offset    bits  what
         0     382  gap
         0       -  folded      5 false syncs, the last at bit 308, fewest sync errors 0
         0      77  repair      sync errors 0, bit 47 flipped: address 0x14, length 2, payload 6e6f
        77      77  repair      sync errors 0, bit 124 flipped: address 0x14, length 2, payload 6e6f
       154      77  repair      sync errors 0, bit 201 flipped: address 0x14, length 2, payload 6e6f
       231      77  repair      sync errors 0, bit 278 flipped: address 0x14, length 2, payload 6e6f
    0 frames, 1 gap, 5 false syncs; unexplained bits: 382 of 382
    repairs: 4 flipped, 0 dropped, 0 ambiguous; bits still unexplained: 74

    """

  expect_listing(narrow_bus, sent, "--fold --repair", expected)
}
