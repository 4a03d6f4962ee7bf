// Finds packets in a stream of samples.
//
// It keeps the last burst's worth of bits, and asks of each new bit whether a packet ends there. So
// it never commits to a sync word, and a false one can't make it miss a real packet.
import ../radio { Block, block_size }
import ./packet { Packet, body_size, burst_bits, burst_size, deviation, sync_word }

// `offset` is the carrier's distance from the center of the filter.
pub data Frame { packet: Packet, starts_at: Duration, offset: i16 }

pub type Decoded = nothing | damaged | frame(Frame)

// The bits of the sync word and the body. The preamble isn't needed.
const framed_bits = 32 + body_size * 8

pub type Decoder {
  // One 256-bit number, with the highest word first. Its lowest bit is the newest.
  bits: [u64; 4] = [0; 4],

  // A ring of the blocks that those bits came from.
  blocks: [[i16; block_size]; 16] = [[0; block_size]; 16],
  newest: Slot = 0,

  // When the next block starts, unless samples have been lost.
  expected_at: Duration? = none,
}

type Slot = Int where 0 <= it < 16

pub fn Decoder.new() -> Decoder { Decoder {} }

// Whether samples were lost between the last block and this one. Less than half a sample is only
// the clock's error.
pub fn Decoder.has_gap_before(self, block: Block) -> Bool {
  @expected_at is some(time) and (block.starts_at - time).abs() >= radio.sample_time / 2
}

pub fn Decoder.push(edit self, block: Block) -> Decoded {
  claim never allocates
  claim if result is :frame(frame) {
    last packet.parse returned some(valid) and valid == frame.packet
  }

  var changes = tone_changes(@blocks[@newest][block_size - 1], block.samples)
  if @expected_at is none or @has_gap_before(block) {
    // The sync word begins with a one, so a frame can't reach back into these zeros.
    @bits = [0; 4]
    changes &= 0x7fff
  }

  for i in 0..3 { @bits[i] = (@bits[i] <<% 16) | (@bits[i + 1] >> 48) }
  @bits[3] = (@bits[3] <<% 16) | u64(changes)
  @newest = (@newest + 1) % 16
  @blocks[@newest] = block.samples
  ends_at = block.starts_at + radio.block_time
  @expected_at = ends_at

  var decoded = Decoded.nothing
  for age in 0..block_size {
    if u32.wrap(@bits[0] >> (16 + age)) != sync_word { continue }
    if packet.parse(@body(age)) is some(found) {
      starts_at = ends_at - radio.sample_time * (age + burst_bits)
      return :frame(Frame { packet: found, starts_at, offset: @carrier(age) })
    }

    decoded = :damaged
  }

  decoded
}

// Returns a bit for each sample, with the first one highest.
inline fn tone_changes(previous: i16, samples: [i16; block_size]) -> u16 {
  var before = [previous; block_size]
  before[1..].copy_from(samples[..block_size - 1])
  var changes: u16 = 0
  for i in 0..block_size {
    step = i32(samples[i]) - i32(before[i])
    changes |= if step.abs() > deviation { u16(0x8000) >> i } else { 0 }
  }

  changes
}

// Returns the body of a frame that ended `age` bits ago.
fn Decoder.body(self, age: Slot) -> [u8; body_size] {
  var burst = [u8(0); burst_size]
  for i in 0..4 {
    carried = if i > 0 and age > 0 { @bits[i - 1] <<% (64 - age) } else { 0 }
    burst.store_be64(8 * i, carried | (@bits[i] >> age))
  }

  var body = [u8(0); body_size]
  body.copy_from(burst[burst_size - body_size..])
  body
}

// Returns the carrier of a frame that ended `age` bits ago. It lies halfway between the samples on
// either side of each change of tone.
fn Decoder.carrier(self, age: Slot) -> i16 {
  var total = 0, count = 0
  for back in age..age + framed_bits {
    is_change = Int((@bits[3 - back / 64] >> (back % 64)) & 1)
    total += is_change * (Int(@sample(back)) + @sample(back + 1))
    count += 2 * is_change
  }

  if count == 0 { panic("the sync word has changes of tone") }
  i16.of(total / count) else panic("a mean of samples is in their range")
}

fn Decoder.sample(self, age: Int) -> i16 {
  require 0 <= age < burst_bits

  @blocks[(@newest + 16 - age / block_size) % 16][block_size - 1 - age % block_size]
}
