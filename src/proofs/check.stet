// Why a table can take a byte at a time, and why a run of bits can be skipped without reading it.
part of check

// The register after the capture's bits from `start` up to `end`.
spec fn after_bits(register: u32, capture: Capture, start: Size, end: Int, polynomial: u32) -> u32 {
  require end <= 1 << 56

  if end <= start { return register }
  shift_in(
    after_bits(register, capture, start, end - 1, polynomial),
    capture.bit(end - 1),
    polynomial,
  )
}

spec fn after_zeros(register: u32, count: Int, polynomial: u32) -> u32 {
  if count <= 0 { return register }
  shift_in(after_zeros(register, count - 1, polynomial), 0, polynomial)
}

// The register after the first `count` bits of a byte.
spec fn shifted_in(register: u32, byte: u8, count: Int, polynomial: u32) -> u32 {
  require 0 <= count <= 8

  if count == 0 { return register }
  shift_in(shifted_in(register, byte, count - 1, polynomial), (byte >> (8 - count)) & 1, polynomial)
}

proof fn table_takes_a_byte(register: u32, byte: u8, polynomial: u32) {
  claim shifted_in(register, byte, 8, polynomial)
    == (register <<% 8) ^ table_entry(u8(register >> 24) ^ byte, polynomial)
}

proof fn runs_join(
  register: u32,
  capture: Capture,
  start: Size,
  middle: Size,
  end: Size,
  polynomial: u32,
) {
  require start <= middle <= end
  claim after_bits(
    after_bits(register, capture, start, middle, polynomial),
    capture,
    middle,
    end,
    polynomial,
  ) == after_bits(register, capture, start, end, polynomial)
}

proof fn zeros_join(register: u32, first: Size, second: Size, polynomial: u32) {
  claim after_zeros(after_zeros(register, first, polynomial), second, polynomial)
    == after_zeros(register, first + second, polynomial)
}

proof fn shifts_differ_by_a_zero(a: u32, b: u32, bit: u8, polynomial: u32) {
  require bit <= 1
  claim shift_in(a, bit, polynomial) ^ shift_in(b, bit, polynomial)
    == shift_in(a ^ b, 0, polynomial)
}

// Two registers that take in the same bits differ afterward in a way that those bits don't affect.
proof fn runs_differ_by_zeros(
  a: u32,
  b: u32,
  capture: Capture,
  start: Size,
  end: Size,
  polynomial: u32,
) {
  require start <= end
  claim after_bits(a, capture, start, end, polynomial)
    == after_zeros(a ^ b, end - start, polynomial) ^ after_bits(b, capture, start, end, polynomial)

  if start < end {
    runs_differ_by_zeros(a, b, capture, start, end - 1, polynomial)
    shifts_differ_by_a_zero(
      after_bits(a, capture, start, end - 1, polynomial),
      after_bits(b, capture, start, end - 1, polynomial),
      capture.bit(end - 1),
      polynomial,
    )
  }
}

proof fn zeros_are_linear(a: u32, b: u32, count: Int, polynomial: u32) {
  claim after_zeros(a ^ b, count, polynomial)
    == after_zeros(a, count, polynomial) ^ after_zeros(b, count, polynomial)

  if count > 0 {
    zeros_are_linear(a, b, count - 1, polynomial)
    shifts_differ_by_a_zero(
      after_zeros(a, count - 1, polynomial),
      after_zeros(b, count - 1, polynomial),
      0,
      polynomial,
    )
  }
}

proof fn a_zero_can_come_first(register: u32, count: Int, polynomial: u32) {
  claim after_zeros(shift_in(register, 0, polynomial), count, polynomial)
    == shift_in(after_zeros(register, count, polynomial), 0, polynomial)
}

spec fn top_bits(register: u32, count: Int) -> u32 {
  require 0 <= count <= 32

  u32(u64(register) >> (32 - count))
}

proof fn one_more_bit(register: u32, done: Int, count: Int, polynomial: u32) {
  require 0 <= done < 32
  claim after_zeros(top_bits(register, done + 1), count, polynomial)
    == shift_in(after_zeros(top_bits(register, done), count, polynomial), 0, polynomial)
      ^ if (register >> (31 - done)) & 1 == 1 { after_zeros(1, count, polynomial) } else { 0 }

  shifted = shift_in(top_bits(register, done), 0, polynomial)
  prove top_bits(register, done + 1)
    == if (register >> (31 - done)) & 1 == 1 { shifted ^ 1 } else { shifted }
  a_zero_can_come_first(top_bits(register, done), count, polynomial)
  zeros_are_linear(shifted, 1, count, polynomial)
}
