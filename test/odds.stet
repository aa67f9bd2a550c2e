// Measures how often a damaged frame is listed as one that was never sent, and checks that
// README.md gives those very odds. The seed is fixed, so every run counts the same.
import random { Rng }
import /src/bus { Bus }
import /src/capture
import /src/check { Checker, Crc }
import /src/frame { payload_at }
import /src/repair
import /src/sync { Errors }
import /src/timeline

const readme: [u8] = embed "../README.md"

const usual_sync: u32 = 0x1acf_fc1d
const idle_bytes = 128
const frames_in_a_capture = 1000

// What comes before and after each damaged frame.
type Line = low | high | noise | frames

// A bad bit is as likely to be flipped as dropped.
table Harm | words: Str    | bad_bits: Int {
  one_bad  | "1 bad bit"   | 1
  two_bad  | "2 bad bits"  | 2
  doubled  | "doubled bit" | 0
}

data Trial {
  crc: Crc,
  harm: Harm,
  line: Line = :low,
  length: u32 = 2,
  sync_word: u32 = usual_sync,
  max_errors: Errors = 0,
  max_length: u32? = none,
  count: Size = 100_000,
}

const from_zero = Crc { width: 32, polynomial: 0x04c1_1db7 }
const mpeg = Crc { ..from_zero, initial: 0xffff_ffff }
const ccitt = Crc { width: 16, polynomial: 0x1021, initial: 0xffff }
const narrow = Crc { width: 8, polynomial: 0x07, initial: 0xff }

// These try each condition that README.md names, and the cures that it suggests.
fn one_bad_bit_trials() -> List<Trial> {
  at_risk = Trial { crc: from_zero, harm: :one_bad }
  like_the_line = Trial { crc: ccitt, harm: :one_bad, sync_word: 1, count: 2000 }
  [
    at_risk,
    Trial { ..at_risk, length: 32 },
    Trial { ..at_risk, max_errors: 2 },
    Trial { ..at_risk, max_length: 2 },
    Trial { ..at_risk, line: :high },
    Trial { ..at_risk, line: :frames },
    Trial { ..at_risk, line: :frames, length: 0 },
    Trial { ..at_risk, crc: Crc { ..from_zero, final_xor: 0xffff_ffff } },
    Trial { ..at_risk, crc: Crc { ..from_zero, initial: 0x8000_0000 } },
    Trial { ..at_risk, crc: mpeg },
    Trial { ..at_risk, crc: Crc { ..ccitt, initial: 0 } },
    Trial { ..at_risk, crc: ccitt },
    Trial { ..at_risk, crc: Crc { ..ccitt, final_xor: 0xffff }, line: :high, length: 0 },
    Trial { ..at_risk, crc: narrow },
    Trial { ..at_risk, crc: ccitt, length: 300, count: 50_000 },
    Trial { ..at_risk, crc: ccitt, line: :noise, max_errors: 8, count: 10_000 },
    like_the_line,
    Trial { ..like_the_line, max_errors: 2 },
    Trial { ..like_the_line, max_errors: 2, crc: mpeg },
    Trial { ..like_the_line, max_errors: 2, sync_word: 0xaaaa_aaaa, count: 10_000 },
  ]
}

fn worse_damage_trials() -> List<Trial> {
  two = Trial { crc: mpeg, harm: :two_bad }
  doubled = Trial { crc: mpeg, harm: :doubled }
  [
    Trial { ..two, crc: narrow },
    Trial { ..two, crc: narrow, length: 32, count: 10_000 },
    Trial { ..two, crc: ccitt },
    Trial { ..two, crc: ccitt, length: 32 },
    Trial { ..two, crc: ccitt, length: 256, count: 10_000 },
    Trial { ..two, crc: Crc { ..ccitt, polynomial: 0x8005 } },
    Trial { ..two, crc: from_zero },
    Trial { ..two, count: 300_000 },
    Trial { ..two, max_length: 2 },
    Trial { ..two, line: :frames },
    Trial { ..two, line: :frames, length: 0 },
    Trial { ..two, crc: Crc { ..mpeg, final_xor: 0xffff_ffff } },
    Trial { ..doubled, crc: ccitt },
    Trial { ..doubled, crc: Crc { ..ccitt, final_xor: 0xffff }, length: 0 },
    doubled,
    Trial { ..doubled, line: :frames, length: 0 },
    Trial { ..doubled, crc: Crc { ..mpeg, final_xor: 0xffff_ffff } },
  ]
}

fn Trial.bus(self) -> Bus {
  length_bits = if @length < 256 { 8 } else { 16 }
  Bus {
    sync_word: @sync_word,
    address_bits: 8,
    length_bits,
    max_length: @max_length else u32((1 << length_bits) - 1),
    checker: Checker(@crc),
  }
}

data Sent { start: Int, address: u32, payload: List<u8> }

// A capture as it's built up, with the frames that were sent in it.
type Wire { bytes: List<u8> = [], size: Int = 0, sent: List<Sent> = [] }

fn add_field(edit bits: List<u8>, value: u32, width: Int) {
  for place in reverse 0..width { bits.push(u8((value >> place) & 1)) }
}

fn crc_of(crc: Crc, bits: [u8]) -> u32 {
  var rest = u64(crc.initial)
  for bit in bits {
    rest = rest << 1 ^ u64(bit) << crc.width
    if rest >> crc.width == 1 { rest ^= u64(1) << crc.width | u64(crc.polynomial) }
  }

  u32(rest) ^ crc.final_xor
}

fn damage(edit bits: List<u8>, harm: Harm, edit rng: Rng) {
  for _ in 0..harm.bad_bits {
    at = rng.below(bits.size)
    if rng.below(2) == 0 { bits[at] ^= 1 } else { _ = bits.remove(at) }
  }

  if harm == :doubled {
    at = rng.below(bits.size)
    bits.insert(at, bits[at])
  }
}

fn Wire.add_frame(edit self, on: Bus, length: u32, harm: Harm?, edit rng: Rng) {
  address = u32(rng.below(256))
  payload = List.filled_by(length, _ => u8(rng.below(256)))
  var bits = List<u8>()
  add_field(edit bits, on.sync_word, 32)
  add_field(edit bits, address, on.address_bits)
  add_field(edit bits, length, on.length_bits)
  for byte in payload { add_field(edit bits, byte, 8) }
  add_field(edit bits, crc_of(on.checker.crc, bits[32..]), on.checker.crc.width)
  if harm is some(kind) { damage(edit bits, kind, edit rng) }

  @sent.push(Sent { start: @size, address, payload })
  for bit in bits { @add_bit(bit) }
}

fn Wire.add_bit(edit self, bit: u8) {
  if @size % 8 == 0 { @bytes.push(0) }
  @bytes[@size / 8] |= bit << (7 - @size % 8)
  @size += 1
}

fn Line.byte(self, edit rng: Rng) -> u8 {
  if self == :noise { u8(rng.below(256)) } else if self == :high { 0xff } else { 0 }
}

fn Wire.add_line(edit self, trial: Trial, on: Bus, edit rng: Rng) {
  if trial.line == :frames { return @add_frame(on, trial.length, none, edit rng) }

  while @size % 8 != 0 { @add_bit(trial.line.byte(edit rng) & 1) }
  for _ in 0..idle_bytes { @bytes.push(trial.line.byte(edit rng)) }
  @size += 8 * idle_bytes
}

// A row is right if it says what the frame did that was sent there. Damage can move it a little.
fn Wire.had(self, start: Int, address: u32, payload: [u8]) -> Bool {
  nearest = @sent.partition_point(one => one.start <= start + 32) - 1
  @sent.get(nearest) is some(one) and one.address == address and one.payload == payload
}

data Wrong { frames: Int = 0, repairs: Int = 0 }

fn Trial.measure(self) -> Wrong {
  on = @bus()
  var rng = random.new(1), wrong = Wrong {}
  for _ in 0..@count / frames_in_a_capture {
    var wire = Wire {}
    wire.add_line(self, on, edit rng)
    for _ in 0..frames_in_a_capture {
      wire.add_frame(on, @length, @harm, edit rng)
      wire.add_line(self, on, edit rng)
    }

    recorded = capture.from_bytes(wire.bytes)
    spans = timeline.resync(recorded, on, @max_errors).spans
    wrong.frames += spans.count(span => {
      span is :frame(one)
        and not wire.had(one.start, one.address, payload_at(recorded, on, one.start, one.length))
    })

    wrong.repairs += repair.find(spans, recorded, on, @max_errors).count(finding => {
      finding is :repaired(one) and not wire.had(one.start, one.address, one.payload)
    })
  }

  wrong
}

// It's rounded to two figures.
fn odds(wrong: Int, count: Int) -> Text {
  if wrong == 0 { return "none" }

  step = Int(10).pow(max("{count / wrong}".size - 2, 0))
  steps = count.mul_div(1, wrong * step, :half_even) else panic("it's at most the count")
  "1 in {(steps * step).with_commas()}"
}

fn Trial.row(self) -> Text {
  digits = @crc.width / 4
  var check = "0x{u64(@crc.polynomial).hex(digits)} from {value_words(@crc.initial)}"
  if @crc.final_xor != 0 { check += ", XOR {value_words(@crc.final_xor)}" }

  var harm = "{@harm.words}"
  if @sync_word != usual_sync { harm += ", sync 0x{u64(@sync_word).hex(8)}" }
  if @max_errors != 0 { harm += ", `-e {@max_errors}`" }
  if @max_length is some(most) { harm += ", `max_length` {most}" }

  wrong = @measure()
  cells: List<Text> = [
    check,
    @line.name,
    "{@length}",
    harm,
    @count.with_commas(),
    odds(wrong.frames, @count),
    odds(wrong.repairs, @count),
  ]

  "| {cells.join(" | ")} |\n"
}

fn value_words(value: u32) -> Text {
  if value == 0 { "0" } else { "0x{u64(value).hex(1)}" }
}

fn table_for(trials: [Trial]) -> Text {
  "| Check field | Line | Bytes | Damage | Sent | Wrong frames | Wrong repairs |\n"
    + "|-|-|-|-|-|-|-|\n"
    + trials.map(trial => trial.row()).join("")
}

fn main() -> u8 {
  missing = [table_for(one_bad_bit_trials()), table_for(worse_damage_trials())].filter(
    measured => not readme.contains("\n\n{measured}\n")
  )
  for measured in missing {
    Console.print("README.md doesn't have this table:\n\n{measured}")
  }

  u8(not missing.is_empty())
}
