// What a balloon sends in one burst. Numbers are big-endian, and the highest bit goes first.
//
//    2 bytes  a preamble of ones, for the receiver to settle on
//    4 bytes  the sync word
//    2 bytes  the balloon's identity       \
//    4 bytes  the burst's sequence number   | the body
//   16 bytes  the payload                   |
//    4 bytes  a CRC-32 of those three      /
//
// There are two tones, one on each side of the carrier. A one changes the tone and a zero keeps it,
// so the bits read the same wherever the carrier has drifted to, and in a mirror too.
import crc
import ../radio

pub const payload_size = 16
pub const body_size = 26
pub const burst_size = 32
pub const sync_word: u32 = 0x9acf_fc1d
pub const burst_bits = burst_size * 8
pub const burst_time: Duration = radio.sample_time * burst_bits

// A burst can still be decoded if the receiver only turns to it within this long.
pub const preamble_time: Duration = radio.sample_time * 16

// How far each tone is from the carrier.
pub const deviation = 2_400

const checked_size = body_size - 4

pub type Identity = u16
pub type Payload = [u8; payload_size]

// A balloon numbers its bursts from 0.
pub data Packet { id: Identity, sequence: u32, payload: Payload }

pub fn Packet.to_burst(self) -> [u8; burst_size] {
  var burst = [u8(0xff); burst_size]
  burst.store_be32(2, sync_word)
  edit body = burst[burst_size - body_size..]
  body.store_be16(0, @id)
  body.store_be32(2, @sequence)
  body[6..checked_size].copy_from(@payload)
  body.store_be32(checked_size, crc.crc32(0, body[..checked_size]))
  burst
}

// Returns none if the body is damaged.
pub fn parse(body: [u8; body_size]) -> Packet? {
  claim (result is not none) == (body.load_be32(22) == crc.crc32(0, body[..22]))
  claim if result is some(packet) { packet.id == body.load_be16(0) }

  if body.load_be32(checked_size) != crc.crc32(0, body[..checked_size]) { return none }
  var payload = [u8(0); payload_size]
  payload.copy_from(body[6..checked_size])
  Packet { id: body.load_be16(0), sequence: body.load_be32(2), payload }
}
