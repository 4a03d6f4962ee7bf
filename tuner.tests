import ./flight { fly, following, missed_by, senders, sequences }
import ./sky { Scenario, Sky, Transmitter }

const first = Transmitter { id: 1, frequency: 401_200_000, on_at: 100ms }
const second = Transmitter { id: 2, frequency: 402_700_000, on_at: 400ms }
const third = Transmitter { id: 3, frequency: 404_550_000, on_at: 700ms }

// Returns a tuner that has had time to find all of the balloons.
fn aloft(transmitters: List<Transmitter>, settled_at: Duration = 20s) -> (Tuner, Sky) {
  var tuner = following(transmitters), sky = Sky(Scenario { transmitters })
  _ = fly(edit tuner, edit sky, settled_at)
  expect transmitters.all(each => tuner.track(each.id)?.carrier is not none)
  (tuner, sky)
}

test "three balloons that don't conflict are heard in full, with one retune for each burst" {
  var (tuner, sky) = aloft([first, second, third])
  tunes = sky.tunes
  heard = fly(edit tuner, edit sky, 30s)
  expect senders(heard) == List.filled_by(30, i => u16(i % 3 + 1))
  expect heard.all(each => each.missed.total() == 0 and each.frequency is not none)
  expect sky.tunes - tunes <= 30
}

test "balloons whose bursts all conflict take turns" {
  var (tuner, sky) = aloft(
    [first, Transmitter { ..second, on_at: 120ms }, Transmitter { ..third, on_at: 90ms }],
    60s,
  )

  heard = fly(edit tuner, edit sky, 72s)
  expect heard.size == 12
  expect heard.all(each => each.missed == Missed { conflict: 2 })
}

test "a balloon is followed far outside the filter as it cools" {
  cooling = Transmitter { ..first, drift: -60_000, cooling_time: 1m }
  var (tuner, sky) = aloft([cooling], 5s)
  expect sequences(fly(edit tuner, edit sky, 60s), 1) == List.filled_by(55, i => i + 5)
  track = tuner.track(1) else panic("it was heard")
  expect track.carrier is some(carrier) and -30_000 < carrier.drift_per_minute < -22_000
  expect track.period is some(period) and (period - 1_000_090us).abs() < 60us
}

test "a mirror is unmasked" {
  var tuner = Tuner(), sky = Sky(Scenario { transmitters: [first] })
  tuner.follow(Balloon { id: 1, near: 400_600_000, longest_period: 1s })
  heard = fly(edit tuner, edit sky, 6s)
  expect sequences(heard, 1) == [0, 2, 3, 4, 5]
  expect heard.map(each => each.frequency is none) == [true, false, false, false, false]
}

test "a stranger's packets aren't returned, and change no track" {
  stranger = Transmitter { id: 9, frequency: first.frequency + 3_000, on_at: 10_100ms }
  transmitters = [Transmitter { ..first, off_at: 10s }, stranger]
  var tuner = following([first]), sky = Sky(Scenario { transmitters })
  _ = fly(edit tuner, edit sky, 10s)
  track = tuner.track(1)
  expect fly(edit tuner, edit sky, 25s) == []
  expect track is not none and tuner.track(1) == track and tuner.track(9) is none
}

test "a balloon can't be followed twice" {
  var tuner = following([first])
  expect tuner.follow(Balloon { id: 1, near: 405_000_000 }) fails AlreadyFollowed { id: 1 }
}

test "with nobody to follow, listening takes its time" with Radio = Sky(Scenario {}) {
  var tuner = Tuner()
  expect tuner.listen(1s) == :nothing
  expect 1s <= Radio.now() < 1004ms
}
