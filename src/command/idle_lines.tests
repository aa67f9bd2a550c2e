// Captures that repeat themselves, as a line does that idles on its sync word. test/idle.sh times
// long ones.
import server/scenarios
import ../sender { digits, dropped, flipped }
import ./helpers { BusFile, displaced, expect_listing, narrow_bus }

// The first `count` bits of the sync word, sent over and over.
fn idling(on: BusFile, count: Size) -> Text {
  digits(on.sync, 32).repeat(count.ceil_div(32))[..count]
}

test "an idle line that verifies keeps a row for each match" with scenarios {
  on = BusFile { sync: 0, check_initial: 0 }
  sent = [idling(on, 67)]

  expected = """
    offset    bits  what
         0      64  frame       sync errors 0, address 0x00, length 0
         1       -  false sync  sync errors 0, {displaced}: address 0x00, length 0
         2       -  false sync  sync errors 0, {displaced}: address 0x00, length 0
         3       -  false sync  sync errors 0, {displaced}: address 0x00, length 0
         4       -  folded      32 false syncs, the last at bit 35, fewest sync errors 0
        64       3  gap
    1 frame, 1 gap, 35 false syncs; unexplained bits: 3 of 67

    """

  expect_listing(on, sent, "--fold", expected)
}

test "a line that only idles on its sync word has no repairs" with scenarios {
  on = BusFile { sync: 0x5555_5555 }
  sent = [idling(on, 960)]

  expected = """
    offset    bits  what
         0     960  gap
         0       -  folded      465 false syncs, the last at bit 928, fewest sync errors 0
    0 frames, 1 gap, 465 false syncs; unexplained bits: 960 of 960
    repairs: 0 flipped, 0 dropped, 0 ambiguous; bits still unexplained: 960

    """

  expect_listing(on, sent, "--fold --repair", expected)
}

test "damaged frames are repaired on a line that idles on its sync word" with scenarios {
  on = BusFile { sync: 0xffff_ffff, length_bits: 4 }
  sent = [
    idling(on, 400),
    flipped(on.frame(0x12, "Hi"), 50),
    idling(on, 400),
    dropped(on.frame(0x13, "ok"), 55),
    idling(on, 400),
  ]

  expected = """
    offset    bits  what
         0    1351  gap
         0       -  folded      1,171 false syncs, the last at bit 1319, fewest sync errors 0
       400      76  repair      sync errors 0, bit 450 flipped: address 0x12, length 2, payload 4869
       876      75  repair      sync errors 0, a 0 dropped before bit 931: address 0x13, length 2, payload 6f6b
    0 frames, 1 gap, 1,171 false syncs; unexplained bits: 1,351 of 1,351
    repairs: 1 flipped, 1 dropped, 0 ambiguous; bits still unexplained: 1,200

    """

  expect_listing(on, sent, "--fold --repair", expected)
}

// Its frames are so short, and its check field so narrow, that a frame can fit the idling itself.
const tiny_bus = BusFile {
  address_bits: 4,
  length_bits: 2,
  check_bits: 6,
  check_polynomial: 0x2f,
  check_initial: 0x3f,
  check_final_xor: 0,
}

test "an idle line can be ambiguous at each repeat" with scenarios {
  on = BusFile { ..tiny_bus, sync: 0x3ceb_3ffd }
  sent = [idling(on, 224), on.frame(9, "A"), idling(on, 171)]

  expected = """
    offset    bits  what
         0     224  gap
         0       -  folded      7 false syncs, the last at bit 192, fewest sync errors 0
         0       -  ambiguous   more than one frame fits
        32       -  ambiguous   more than one frame fits
        64       -  ambiguous   more than one frame fits
        96       -  ambiguous   more than one frame fits
       128       -  ambiguous   more than one frame fits
       224      52  frame       sync errors 0, address 0x9, length 1, payload 41
       276     171  gap
       276       -  folded      5 false syncs, the last at bit 404, fewest sync errors 0
       276       -  ambiguous   more than one frame fits
       308       -  ambiguous   more than one frame fits
       340       -  ambiguous   more than one frame fits
       372       -  ambiguous   more than one frame fits
    1 frame, 2 gaps, 12 false syncs; unexplained bits: 395 of 447
    repairs: 0 flipped, 0 dropped, 9 ambiguous; bits still unexplained: 395

    """

  expect_listing(on, sent, "--fold --repair", expected)
}

test "an idle line can be repaired over and over" with scenarios {
  on = BusFile { ..tiny_bus, sync: 0x94b2_b8fd }
  sent = [idling(on, 224), on.frame(9, "A"), idling(on, 171)]

  expected = """
    offset    bits  what
         0     224  gap
         0       -  folded      7 false syncs, the last at bit 192, fewest sync errors 0
         0      51  repair      sync errors 0, a 1 dropped before bit 45: address 0x9, length 1, payload 2d
        64      51  repair      sync errors 0, a 1 dropped before bit 109: address 0x9, length 1, payload 2d
       128      51  repair      sync errors 0, a 1 dropped before bit 173: address 0x9, length 1, payload 2d
       224      52  frame       sync errors 0, address 0x9, length 1, payload 41
       276     171  gap
       276       -  folded      5 false syncs, the last at bit 404, fewest sync errors 0
       276      51  repair      sync errors 0, a 1 dropped before bit 321: address 0x9, length 1, payload 2d
       340      51  repair      sync errors 0, a 1 dropped before bit 385: address 0x9, length 1, payload 2d
    1 frame, 2 gaps, 12 false syncs; unexplained bits: 395 of 447
    repairs: 0 flipped, 5 dropped, 0 ambiguous; bits still unexplained: 140

    """

  expect_listing(on, sent, "--fold --repair", expected)
}

test "a damaged frame that's sent again and again is repaired each time that it's whole"
    with scenarios {
  damaged = flipped(narrow_bus.frame(0x14, "no"), 47)
  sent = [damaged.repeat(4), damaged[..74]]

  expected = """
    offset    bits  what
         0     382  gap
         0       -  folded      5 false syncs, the last at bit 308, fewest sync errors 0
         0      77  repair      sync errors 0, bit 47 flipped: address 0x14, length 2, payload 6e6f
        77      77  repair      sync errors 0, bit 124 flipped: address 0x14, length 2, payload 6e6f
       154      77  repair      sync errors 0, bit 201 flipped: address 0x14, length 2, payload 6e6f
       231      77  repair      sync errors 0, bit 278 flipped: address 0x14, length 2, payload 6e6f
    0 frames, 1 gap, 5 false syncs; unexplained bits: 382 of 382
    repairs: 4 flipped, 0 dropped, 0 ambiguous; bits still unexplained: 74

    """

  expect_listing(narrow_bus, sent, "--fold --repair", expected)
}
