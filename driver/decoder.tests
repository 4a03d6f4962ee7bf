import random

const sample_packet = Packet { id: 7, sequence: 99, payload: ['p'; 16] }

type Offset = i16 where -7_000 <= it <= 7_000

fn tones(sent: Packet, carrier: Int, is_inverted: Bool = false) -> List<i16> {
  var samples = List<i16>(), is_high = is_inverted
  for byte in sent.to_burst() {
    for bit in reverse 0..8 {
      if ((byte >> bit) & 1) == 1 { is_high = not is_high }
      samples.push(i16(carrier + if is_high { 2_400 } else { -2_400 }))
    }
  }

  samples
}

fn silence(size: Size) -> List<i16> { List.filled(size, i16(0)) }

// Decodes the whole blocks of `samples`. Those from `gap_at` on come a second late.
fn decode(samples: [i16], gap_at: Int = Int.max_value()) -> List<Decoded> {
  var decoder = Decoder(), found = List<Decoded>()
  for at in 0..samples.size - 15 by 16 {
    var block = Block {
      starts_at: 200us * at + if at >= gap_at { 1s } else { 0s },
      samples: [0; 16],
    }

    block.samples.copy_from(samples[at..at + 16])
    decoded = decoder.push(block)
    if decoded is not :nothing { found.push(decoded) }
  }

  found
}

fn frames(samples: [i16]) -> List<Frame> {
  decode(samples).filter_map(decoded => if decoded is :frame(frame) { frame } else { none })
}

test "a packet is found with its time and carrier" (
  sent: Packet,
  offset: Offset,
  delay: u8,
  is_inverted: Bool,
) {
  samples = silence(delay) + tones(sent, offset, is_inverted) + silence(16)
  expect frames(samples) == [Frame { packet: sent, starts_at: 200us * Int(delay), offset }]
}

test "a flipped tone in the body is reported as damage" {
  var samples = tones(sample_packet, 0)
  at = each(48..256)
  samples[at] = -samples[at]
  expect decode(samples) == [:damaged]
}

test "a burst that's cut off doesn't hide the one behind it" {
  samples = tones(sample_packet, 0)[..60] + tones(sample_packet, 500) + silence(16)
  expect frames(samples) == [Frame { packet: sample_packet, starts_at: 12ms, offset: 500 }]
}

test "a frame isn't put together across a gap" {
  expect decode(tones(sample_packet, 0), gap_at: 16 * each(1..16)) == []
}

type ErrorMicros = Int where -49 <= it <= 49

test "a gap is seen just when a sample was lost, even by a rough clock" (
  errors: [ErrorMicros; 2],
  lost: u8,
) {
  var decoder = Decoder()
  _ = decoder.push(Block { starts_at: 1s + 1us * errors[0], samples: [0; 16] })
  samples_lost = each(0, 1, Int(lost))
  starts_at = 1s + 200us * (16 + samples_lost) + 1us * errors[1]
  expect decoder.has_gap_before(Block { starts_at, samples: [0; 16] }) == (samples_lost > 0)
}

// Tries every position, a bit at a time.
fn plain_packets(samples: [i16]) -> List<(Packet, Duration)> {
  var found = List<(Packet, Duration)>()
  for start in 1..=samples.size - 240 {
    var bytes = [u8(0); 30]
    for i in 0..240 {
      if (Int(samples[start + i]) - samples[start + i - 1]).abs() > 2_400 {
        bytes[i / 8] |= u8(0x80) >> (i % 8)
      }

      if i == 7 and bytes[0] != 0x9a { break }
    }

    var body = [u8(0); 26]
    body.copy_from(bytes[4..])
    if bytes.load_be32(0) == 0x9acf_fc1d and packet.parse(body) is some(parsed) {
      found.push((parsed, 200us * (start - 16)))
    }
  }

  found
}

type Piece = junk(List<i16>) | burst(Packet, Offset) | noisy_burst(Packet, u16) | stub(Packet, u8)

test "it finds what a plain decoder finds" (pieces: List<Piece>) {
  var samples = List<i16>()
  for piece in pieces.first_items(8) {
    samples.append(match piece {
      :junk(values) => values
      :burst(sent, offset) => tones(sent, offset)
      :stub(sent, size) => copy tones(sent, 0)[..size]
      :noisy_burst(sent, seed) => {
        var rng = random.new(seed)
        tones(sent, 0).map(tone => tone + i16(rng.between(-1_300, 1_300)))
      }
    })
  }

  samples.grow_to(samples.size.round_up(16), 0)
  expect frames(samples).map(frame => (frame.packet, frame.starts_at)) == plain_packets(samples)
}
