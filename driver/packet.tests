import codec

fn body_of(packet: Packet) -> [u8; body_size] {
  var body = [u8(0); body_size]
  body.copy_from(packet.to_burst()[burst_size - body_size..])
  body
}

test "a burst has the documented layout" {
  packet = Packet { id: 0x0102, sequence: 0x0103, payload: ['a'; 16] }

  // The checksum was worked out with zlib.
  expect codec.hex(packet.to_burst()) == "ffff9acffc1d010200000103{"61".repeat(16)}c4601ab8"
}

test "a packet reads back as it was sent" (packet: Packet) {
  expect parse(body_of(packet)) == packet
}

test "a body with any bit flipped is refused" (packet: Packet) {
  for bit in 0..body_size * 8 {
    var body = body_of(packet)
    body[bit / 8] ^= u8(1) << (bit % 8)
    expect parse(body) is none
  }
}
