import ./flight { fly, following, missed_by, senders, sequences }
import ./sky { Mishap, Scenario, Sky, Transmitter, Trouble }

const first = Transmitter { id: 1, frequency: 401_200_000, on_at: 100ms }
const second = Transmitter { id: 2, frequency: 402_700_000, on_at: 400ms }
const third = Transmitter { id: 3, frequency: 404_550_000, on_at: 700ms }

// Returns a tuner that has had time to find all of the balloons.
fn aloft(
  transmitters: List<Transmitter>,
  settled_at: Duration = 20s,
  mishaps: List<Mishap> = [],
) -> (Tuner, Sky) {
  var tuner = following(transmitters), sky = Sky(Scenario { transmitters, mishaps })
  _ = fly(edit tuner, edit sky, settled_at)
  expect transmitters.all(each => tuner.track(each.id)?.carrier is not none)
  (tuner, sky)
}

test "three balloons that don't conflict are heard in full, with one retune for each burst" {
  var (tuner, sky) = aloft([first, second, third])
  tunes = sky.tunes
  heard = fly(edit tuner, edit sky, 30s)
  expect senders(heard) == List.filled_by(30, i => u16(i % 3 + 1))
  expect heard.all(each => each.missed.total() == 0 and each.frequency is not none)
  expect sky.tunes - tunes <= 30
}

test "balloons whose bursts all conflict take turns" {
  var (tuner, sky) = aloft(
    [first, Transmitter { ..second, on_at: 120ms }, Transmitter { ..third, on_at: 90ms }],
    60s,
  )

  heard = fly(edit tuner, edit sky, 72s)
  expect heard.size == 12
  expect heard.all(each => each.missed == Missed { conflict: 2 })
}

test "a balloon is followed far outside the filter as it cools" {
  cooling = Transmitter { ..first, drift: -60_000, cooling_time: 1m }
  var (tuner, sky) = aloft([cooling], 5s)
  expect sequences(fly(edit tuner, edit sky, 60s), 1) == List.filled_by(55, i => i + 5)
  track = tuner.track(1) else panic("it was heard")
  expect track.carrier is some(carrier) and -30_000 < carrier.drift_per_minute < -22_000
  expect track.period is some(period) and (period - 1_000_090us).abs() < 60us
}

test "a mirror is unmasked" {
  var tuner = Tuner(), sky = Sky(Scenario { transmitters: [first] })
  tuner.follow(Balloon { id: 1, near: 400_600_000, longest_period: 1s })
  heard = fly(edit tuner, edit sky, 6s)
  expect sequences(heard, 1) == [0, 2, 3, 4, 5]
  expect heard.map(each => each.frequency is none) == [true, false, false, false, false]
}

test "a stranger's packets aren't returned, and change no track" {
  stranger = Transmitter { id: 9, frequency: first.frequency + 3_000, on_at: 10_100ms }
  transmitters = [Transmitter { ..first, off_at: 10s }, stranger]
  var tuner = following([first]), sky = Sky(Scenario { transmitters })
  _ = fly(edit tuner, edit sky, 10s)
  track = tuner.track(1)
  expect fly(edit tuner, edit sky, 25s) == []
  expect track is not none and tuner.track(1) == track and tuner.track(9) is none
}

test "a balloon can't be followed twice" {
  var tuner = following([first])
  expect tuner.follow(Balloon { id: 1, near: 405_000_000 }) fails AlreadyFollowed { id: 1 }
}

test "with nobody to follow, listening takes its time" with Radio = Sky(Scenario {}) {
  var tuner = Tuner()
  expect tuner.listen(1s) == :nothing
  expect 1s <= Radio.now() < 1004ms
}

test "a missed burst is put down to what caused it" {
  (trouble, from, until, expected) = each(
    (Trouble.fade(1), 10s, 13s, Missed { silent: 3 }),
    (Trouble.crackle, 10_130ms, 10_140ms, Missed { damaged: 1 }),
    (Trouble.unlock, 10_130ms, 10_131ms, Missed { unlocked: 1 }),
    (Trouble.unlock, 10s, 12s, Missed { unlocked: 2 }),
    (Trouble.unlock, 10_200ms, 11s, Missed {}),
  )

  var (tuner, sky) = aloft([first], 5s, [Mishap { trouble, from, until }])
  heard = fly(edit tuner, edit sky, 15s)
  expect missed_by(heard, 1) == expected and heard.size == 10 - expected.total()
}

test "an oscillator that won't lock is reported" {
  var (tuner, sky) = aloft([first], 5s, [Mishap { trouble: :unlock, from: 5s, until: 7s }])
  with Radio = edit sky {
    expect tuner.listen(1s) == :unlocked
    expect tuner.listen(2s) is :packet(_)
  }
}

test "bursts that go by while the program is busy are unwatched" {
  (leaves_at, busy, unwatched) =
    each((5_050ms, 3s, 3), (5_120ms, 3s, 4), (5_120ms, 30ms, 0), (5_050ms, 10m, 600))
  var (tuner, sky) = aloft([first], leaves_at)
  sky.pass(busy)
  heard = fly(edit tuner, edit sky, sky.time + 2s)
  expect heard[0].missed == Missed { unwatched }
}

test "a program that polls, and works in between, loses nothing" {
  var (tuner, sky) = aloft([first, second, third])
  var packets = 0
  while sky.time < 30s {
    if (with Radio = edit sky { tuner.listen(0s) }) is :packet(_) { packets += 1 }
    sky.pass(4ms)
  }

  expect packets == 30
}

test "a jammed mirror costs one burst" {
  var costs = List<Int>()
  for jammed in [first.frequency - 600_000, first.frequency + 600_000] {
    var (tuner, sky) = aloft([first], 5s, [Mishap { trouble: :jam(jammed), from: 5s, until: 1h }])
    costs.push(10 - fly(edit tuner, edit sky, 15s).size)
  }

  expect costs.sorted() == [0, 1]
}

// The middle one needs a dwell that both insists and uses the high filter, which takes a while.
test "balloons that send together on each other's mirrors are all heard" {
  var (tuner, sky) = aloft(
    List.filled_by(3, i => Transmitter {
      ..first,
      id: u16(i),
      frequency: 401_200_000 + 600_000 * i,
    }),
    150s,
  )

  expect fly(edit tuner, edit sky, 162s).map(each => each.missed)
    == List.filled(12, Missed { conflict: 2 })
}

test "a balloon that drifts during a long fade is found again" {
  cooling = Transmitter { ..first, drift: -200_000 }
  var (tuner, sky) = aloft([cooling], 40s, [Mishap { trouble: :fade(1), from: 40s, until: 140s }])
  track = tuner.track(1)
  expect fly(edit tuner, edit sky, 140s) == []
  expect tuner.is_missing(1) and tuner.track(1) == track
  heard = fly(edit tuner, edit sky, 145s)
  expect heard[0].missed.silent == 5 and heard[0].frequency is not none and not tuner.is_missing(1)
}

test "a dead balloon costs the one it conflicted with an eighth, and nothing once it's forgotten" {
  var (tuner, sky) = aloft([first, Transmitter { ..second, on_at: 110ms, off_at: 30s }], 30s)
  expect sequences(fly(edit tuner, edit sky, 40s), 1).size >= 4
  expect 34 <= fly(edit tuner, edit sky, 80s).size <= 36
  expect tuner.forget(2) and not tuner.forget(2)
  expect tuner.track(2) is none and not tuner.is_missing(2)
  expect fly(edit tuner, edit sky, 100s).size == 20
}

test "a balloon that's launched in step with another is found" {
  hidden = Transmitter { ..second, on_at: 10_100ms }
  var tuner = following([first]), sky = Sky(Scenario { transmitters: [first, hidden] })
  _ = fly(edit tuner, edit sky, 10s)
  tuner.follow(Balloon { id: 2, near: hidden.frequency, longest_period: 1s })
  _ = fly(edit tuner, edit sky, 25s)
  expect senders(fly(edit tuner, edit sky, 29s)).sorted() == [1, 1, 2, 2]
}

test "a balloon that restarts is learned afresh" {
  again = Transmitter {
    ..first,
    frequency: first.frequency + 20_000,
    on_at: 62_600ms,
    period: 700ms,
  }

  transmitters = [Transmitter { ..first, off_at: 60s }, again]
  var tuner = following([first]), sky = Sky(Scenario { transmitters })
  _ = fly(edit tuner, edit sky, 60s)
  heard = fly(edit tuner, edit sky, 80s)
  expect heard[0].restarted and heard[0].missed == Missed { unwatched: heard[0].packet.sequence }
  expect heard.count(each => each.restarted) == 1
  expect tuner.track(1)?.period == 700ms
}
