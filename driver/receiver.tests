import ../sky { Mishap, Scenario, Sky, Transmitter }

const balloon = Transmitter { id: 5, frequency: 402_500_000, on_at: 100ms }

fn sequences_heard(edit receiver: Receiver, until: Duration) -> List<u32> {
  var heard = List<u32>()
  while Radio.now() < until {
    if receiver.listen(Tuning(402_500_000, :above, :low))?.decoded is some(:frame(frame)) {
      heard.push(frame.packet.sequence)
    }
  }

  heard
}

test "a slip of any length, anywhere in a frame, costs that packet and no other" {
  from = 1103ms + 1ms * each(0..48)
  slip = Mishap { trouble: :unlock, from, until: from + each(1us, 500ms) }
  var sky = Sky(Scenario { transmitters: [balloon], mishaps: [slip] }), receiver = Receiver()
  with Radio = edit sky { expect sequences_heard(edit receiver, 2200ms) == [0, 2] }
}

test "the chip is left alone while it's locked"
    with Radio = Sky(Scenario { transmitters: [balloon] }) {
  var receiver = Receiver()
  expect sequences_heard(edit receiver, 1s) == [0]
  tunes = Radio.tunes
  expect sequences_heard(edit receiver, 3s) == [1, 2]
  expect Radio.tunes == tunes
}

test "a band that has moved away is found again" {
  var sky = Sky(Scenario { transmitters: [balloon], band_drift: 900_000 }), receiver = Receiver()
  with Radio = edit sky { expect sequences_heard(edit receiver, 1s) == [0] }
  sky.pass(1199s)
  tunes = sky.tunes
  with Radio = edit sky { expect sequences_heard(edit receiver, 1201s) == [1200] }
  expect sky.tunes > tunes + 1
}

test "an overflowed queue is noticed" with Radio = Sky(Scenario {}) {
  var receiver = Receiver()
  wanted = Tuning(402_500_000, :above, :low)
  expect receiver.listen(wanted)?.follows_gap == false
  Radio.pass(40ms)
  expect receiver.listen(wanted)?.follows_gap == false
  Radio.pass(40ms)
  expect receiver.listen(wanted)?.follows_gap == true
}
