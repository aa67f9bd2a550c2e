// What it means for a frame to fit. Only claims use this. Keep it apart from the code that decides,
// so that a slip in one isn't made in the other.
part of fit

// The parts of the frame that undoing the damage gives.
pub spec fn Site.sync_errors_after(self, damage: Damage) -> Int {
  (damage.mended_word(@capture, @start) ^ @bus.sync_word).count_ones()
}

pub spec fn Site.address_after(self, damage: Damage) -> Int {
  damage.mended_field(@capture, @start + 32, @bus.address_bits)
}

pub spec fn Site.length_after(self, damage: Damage) -> Int {
  damage.mended_field(@capture, @start + 32 + @bus.address_bits, @bus.length_bits)
}

// Where the payload's byte with this index starts. The check field comes after the last.
pub spec fn Site.byte_start(self, index: Int) -> Int {
  @start + 32 + @bus.address_bits + @bus.length_bits + 8 * index
}

// Where the frame ends in the capture, which doesn't have a dropped bit.
pub spec fn Site.end_after(self, damage: Damage) -> Int {
  end = @byte_start(@length_after(damage)) + @bus.checker.crc.width
  if damage.kind is :flipped { end } else { end - 1 }
}

pub spec fn Site.fits(self, damage: Damage) -> Bool {
  (crc, length) = (@bus.checker.crc, @length_after(damage))
  check_start = @byte_start(length)
  @start <= damage.at < check_start + crc.width
    and @end_after(damage) <= @gap_end
    and length <= @bus.max_length
    and length <= 256
    and @sync_errors_after(damage) <= (if damage.at < @start + 32 { 0 } else { @max_errors })
    and damage.mended_field(@capture, check_start, crc.width)
      == crc.of_mended(@capture, damage, @start + 32, check_start)
}

// The drop gives the same bits as one just before it, and both are in the sync word or neither is.
pub spec fn Site.continues_a_run(self, damage: Damage) -> Bool {
  damage.at > @start
    and damage.at != @start + 32
    and damage.kind is :dropped(bit)
    and bit == @capture.bit(damage.at - 1)
}

// Undoing the damage gives the repair's address, length and payload.
pub spec fn Repair.shows(self, site: Site, damage: Damage) -> Bool {
  @address == site.address_after(damage)
    and @payload.size == site.length_after(damage)
    and every index, byte in @payload {
      byte == damage.mended_field(site.capture, site.byte_start(index), 8)
    }
}

// Undoing either damage gives the same address, length and payload.
pub spec fn Site.give_one_frame(self, a: Damage, b: Damage) -> Bool {
  @address_after(a) == @address_after(b)
    and @length_after(a) == @length_after(b)
    and every index in 0..@length_after(a) {
      a.mended_field(@capture, @byte_start(index), 8)
        == b.mended_field(@capture, @byte_start(index), 8)
    }
}

pub spec fn Repair.is_read_from(self, site: Site) -> Bool {
  @start == site.start
    and @end == site.end_after(@damage)
    and @sync_errors == site.sync_errors_after(@damage)
    and @shows(site, @damage)
}

// The harm: a repair is never made up. Whatever bits its damage would have turned into the capture,
// they have a frame there that verifies by the scan's own rules, and says what the repair says.
pub proof fn a_repair_is_true(repair: Repair, site: Site, sent: Capture) {
  require site.gap_end <= site.capture.size, site.fits(repair.damage), repair.is_read_from(site)
  require repair.damage.turns(sent, site.capture)
  claim verifies(sent, site.bus, repair.start)
  claim repair.end + sent.size - site.capture.size == end_at(sent, site.bus, repair.start)
  claim repair.sync_errors == sync.errors_at(sent, site.bus.sync_word, repair.start)
  claim repair.address == address_at(sent, site.bus, repair.start)
  claim repair.payload.size == length_at(sent, site.bus, repair.start)
  claim every index, byte in repair.payload {
    byte == sent.field(payload_start_at(site.bus, repair.start) + 8 * index, 8)
  }

  (damage, capture, bus) = (repair.damage, site.capture, site.bus)
  check_start = site.byte_start(site.length_after(damage))

  // Each field, and the CRC, reads the same in the mended capture as in what was sent. The prover
  // needs these three spelled out, and finds the rest.
  field_is_restored(damage, sent, capture, site.start, 32)
  field_is_restored(damage, sent, capture, site.start + 32, bus.address_bits)
  crc_is_restored(bus.checker.crc, damage, sent, capture, site.start + 32, check_start)
}
