import ./driver/decoder { Decoder, Frame }

const balloon = Transmitter { id: 5, frequency: 402_500_000, on_at: 100ms }

fn sky_with(mishaps: List<Mishap> = []) -> Sky {
  Sky(Scenario { transmitters: [balloon], mishaps })
}

// Tunes with the nominal band and the low filter, and returns what's heard until then.
fn hear(oscillator: OscillatorFrequency, until: Duration) -> List<Frame> {
  Radio.tune(oscillator, (oscillator - 399_000_000) / 125_000, :low)
  var decoder = Decoder(), frames = List<Frame>()
  while Radio.now() < until {
    if decoder.push(Radio.read()) is :frame(frame) { frames.push(frame) }
  }

  frames
}

test "a balloon is heard once a period, from either side" with Radio = sky_with() {
  (oscillator, offset) = each((402_197_000, 3_000), (402_797_000, -3_000))
  frames = hear(oscillator, 3s)
  expect frames.map(frame => frame.packet.sequence) == [0, 1, 2]
  expect frames.map(frame => frame.starts_at) == [100ms, 1100ms, 2100ms]
  expect frames.all(frame => (frame.offset - offset).abs() < 100)
  expect Truth.from_payload(frames[1].packet.payload)
    == Truth { sent_at: 1100ms, frequency: 402_500_000 }
}

test "a balloon outside the filter isn't heard" with Radio = sky_with() {
  expect hear(402_208_000, 1s) == []
}

test "a whistle drowns a balloon" {
  var sky = Sky(Scenario { transmitters: [Transmitter { ..balloon, frequency: 402_700_000 }] })
  with Radio = edit sky {
    expect hear(403_000_000, 1s) == []
    expect hear(402_400_000, 2s).size == 1
  }
}

test "two bursts destroy each other, even through a mirror" {
  other = Transmitter { id: 6, frequency: 403_100_000, on_at: 120ms }
  var sky = Sky(Scenario { transmitters: [balloon, other] })
  with Radio = edit sky {
    expect hear(402_800_000, 1s) == []
    expect hear(402_200_000, 2s).size == 1
  }
}

test "a mishap costs the bursts that it covers" {
  trouble = each(Trouble.fade(5), :crackle, :jam(401_900_000))
  var sky = sky_with([Mishap { trouble, from: 1s, until: 2s }])
  frames = with Radio = edit sky { hear(402_200_000, 3s) }
  expect frames.map(frame => frame.packet.sequence) == [0, 2]
}

test "the lock detector latches a slip, and says which way a band is wrong" {
  var sky = sky_with([Mishap { trouble: :unlock, from: 110ms, until: 111ms }])
  with Radio = edit sky {
    expect hear(402_200_000, 1s).size == 1
    expect Radio.lock() == :band_too_low
    expect Radio.lock() == :locked
    Radio.tune(402_200_000, 40, :low)
    expect Radio.lock() == :band_too_high
  }
}

test "a full queue drops its oldest samples" with Radio = sky_with() {
  Radio.pass(50ms)
  expect Radio.read().starts_at == 0s
  Radio.pass(950ms)
  expect Radio.read().starts_at == 948_800us
}

test "a transmitter drifts fastest at first" {
  cooling = Transmitter { ..balloon, on_at: 0s, drift: -10_000, cooling_time: 10m }
  expect [0m, 10m, 20m].map(time => cooling.frequency_at(time) - 402_500_000) == [0, -6_321, -8_646]
}

// The oscillator and the filter's center, for a spy that joins a flight.
pub fn tuning_of(sky: Sky) -> (Int, Int) { (sky.oscillator, sky.filter.center) }
