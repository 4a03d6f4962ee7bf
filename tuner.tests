import ./flight {
  aloft, fly, fly_and_work, following_with_own_periods, missed_by, senders, sequences, sky_of,
  start_with_own_periods,
}
import ./radio { Frequency }
import ./sky { Mishap, Scenario, Sky, Transmitter, Trouble }
import ./tests/fixtures { Accident, fade, first, jam, mishaps_of, second, third }

test "three balloons that don't conflict are heard in full, with one retune for each burst" {
  var (tuner, sky) = aloft([first, second, third])
  tunes = sky.tunes
  heard = fly(edit tuner, edit sky, 30s)
  expect senders(heard) == List.filled_by(30, i => u16(i % 3 + 1))
  expect heard.all(each => each.missed.total() == 0 and each.frequency is not none)
  expect sky.tunes - tunes <= 30
}

test "balloons whose bursts all conflict take turns" {
  var (tuner, sky) = aloft(
    [first, Transmitter { ..second, on_at: 120ms }, Transmitter { ..third, on_at: 90ms }],
    60s,
  )

  heard = fly(edit tuner, edit sky, 72s)
  expect heard.size == 12
  expect heard.all(each => each.missed == Missed { conflict: 2 })
}

test "a balloon is followed far outside the filter as it cools" {
  cooling = Transmitter { ..first, drift: -60_000, cooling_time: 1m }
  var (tuner, sky) = aloft([cooling], 5s)
  expect sequences(fly(edit tuner, edit sky, 60s), 1) == List.filled_by(55, i => i + 5)
  track = tuner.track(1) else panic("it was heard")
  expect track.carrier is some(carrier) and -30_000 < carrier.drift_per_minute < -22_000
  expect track.period is some(period) and (period - 1_000_090us).abs() < 60us
}

test "a mirror is unmasked" {
  var tuner = Tuner(), sky = sky_of([first])
  tuner.follow(Balloon { id: 1, near: 400_600_000, longest_period: 1s })
  heard = fly(edit tuner, edit sky, 6s)
  expect sequences(heard, 1) == [0, 2, 3, 4, 5]
  expect heard.map(each => each.frequency is none) == [true, false, false, false, false]
}

type Channel = Frequency where it <= 405_100_000

fn expect_to_be_unmasked(near: Channel, miss: i8) {
  oscillator = Tuning(near, :above, :low).oscillator
  real = 2 * oscillator - near + 50 * Int(miss)
  var tuner = Tuner()
  var sky = sky_of([Transmitter { ..first, frequency: real }])
  tuner.follow(Balloon { id: 1, near, longest_period: 1s })
  heard = fly(edit tuner, edit sky, 4s)
  expect heard.map(each => each.frequency is none) == [true, false, false]
  expect tuner.track(1)?.carrier is some(carrier) and (carrier.frequency - real).abs() < 200
}

// The proof that it's never the mirror would hold of a driver that gave no frequency at all.
test "a balloon that's first heard in a mirror gets its real frequency" (near: Channel, miss: i8) {
  expect_to_be_unmasked(near, miss)
}

test "a mirror is unmasked even if it seems to be just outside the band" {
  expect_to_be_unmasked(radio.lowest_frequency, each(0, 100))
}

test "a balloon that has drifted just outside the band is still heard, without a frequency" {
  leaving = Transmitter { ..first, frequency: 406_100_000, drift: 4_000, cooling_time: 1s }
  var (tuner, sky) = start_with_own_periods([leaving])
  _ = fly(edit tuner, edit sky, 5s)
  expect fly(edit tuner, edit sky, 15s).map(each => each.frequency) == List.filled(10, none)
}

test "a stranger's packets aren't returned, and change no track" {
  stranger = Transmitter { id: 9, frequency: first.frequency + 3_000, on_at: 10_100ms }
  transmitters = [Transmitter { ..first, off_at: 10s }, stranger]
  var tuner = following_with_own_periods([first])
  var sky = sky_of(transmitters)
  _ = fly(edit tuner, edit sky, 10s)
  track = tuner.track(1)
  expect fly(edit tuner, edit sky, 25s) == []
  expect track is not none and tuner.track(1) == track and tuner.track(9) is none
}

test "a balloon can't be followed twice" {
  var tuner = following_with_own_periods([first])
  expect tuner.follow(Balloon { id: 1, near: 405_000_000 }) fails AlreadyFollowed { id: 1 }
}

test "with nobody to follow, listening takes its time" with Radio = Sky(Scenario {}) {
  var tuner = Tuner()
  expect tuner.listen(1s) == :nothing
  expect 1s <= Radio.now() < 1004ms
}

test "a missed burst is put down to what caused it" {
  (trouble, from, until, expected) = each(
    (Trouble.fade(1), 10s, 13s, Missed { silent: 3 }),
    (Trouble.crackle, 10_130ms, 10_140ms, Missed { damaged: 1 }),
    (Trouble.unlock, 10_130ms, 10_131ms, Missed { unlocked: 1 }),
    (Trouble.unlock, 10s, 12s, Missed { unlocked: 2 }),
    (Trouble.unlock, 10_200ms, 11s, Missed {}),
  )

  var (tuner, sky) = aloft([first], 5s, [Mishap { trouble, from, until }])
  heard = fly(edit tuner, edit sky, 15s)
  expect missed_by(heard, 1) == expected and heard.size == 10 - expected.total()
}

test "an oscillator that won't lock is reported" {
  var (tuner, sky) = aloft([first], 5s, [Mishap { trouble: :unlock, from: 5s, until: 7s }])
  with Radio = edit sky {
    expect tuner.listen(1s) == :unlocked
    expect tuner.listen(2s) is :packet(_)
  }
}

test "bursts that go by while the program is busy are unwatched" {
  (leaves_at, busy, unwatched) =
    each((5_050ms, 3s, 3), (5_120ms, 3s, 4), (5_120ms, 30ms, 0), (5_050ms, 10m, 600))
  var (tuner, sky) = aloft([first], leaves_at)
  sky.pass(busy)
  heard = fly(edit tuner, edit sky, sky.time + 2s)
  expect heard[0].missed == Missed { unwatched }
}

test "a program that polls, and works in between, loses nothing" {
  var (tuner, sky) = aloft([first, second, third])
  var packets = 0
  while sky.time < 30s {
    if (with Radio = edit sky { tuner.listen(0s) }) is :packet(_) { packets += 1 }
    sky.pass(4ms)
  }

  expect packets == 30
}

test "a jammed mirror costs one burst" {
  var costs = List<Int>()
  for jammed in [first.frequency - 600_000, first.frequency + 600_000] {
    var (tuner, sky) = aloft([first], 5s, [jam(jammed, 5s, 1h)])
    costs.push(10 - fly(edit tuner, edit sky, 15s).size)
  }

  expect costs.sorted() == [0, 1]
}

// The middle one needs a claim that uses the high filter, which takes a while.
test "balloons that send together on each other's mirrors are all heard" {
  var (tuner, sky) = aloft(
    List.filled_by(3, i => Transmitter {
      ..first,
      id: u16(i),
      frequency: 401_200_000 + 600_000 * i,
    }),
    150s,
  )

  expect fly(edit tuner, edit sky, 162s).map(each => each.missed)
    == List.filled(12, Missed { conflict: 2 })
}

test "a balloon that drifts during a long fade is found again" {
  cooling = Transmitter { ..first, drift: -200_000 }
  var (tuner, sky) = aloft([cooling], 40s, [fade(1, 40s, 140s)])
  track = tuner.track(1)
  expect fly(edit tuner, edit sky, 140s) == []
  expect tuner.is_missing(1) and tuner.track(1) == track
  heard = fly(edit tuner, edit sky, 145s)
  missed = heard[0].missed
  expect missed.silent >= 5 + 95 / 2 and missed.silent + missed.unwatched == missed.total()
  expect not tuner.is_missing(1)
  expect heard[0].frequency is none and heard[1].frequency is not none
}

test "a balloon that drifts onto its own mirror while it's unheard isn't taken to have stayed" {
  var (tuner, sky) = aloft([Transmitter { ..first, drift: each(600_000, -600_000) }], 5s)
  sky.pass(3h)

  // The search hears the upper mirror at once, and has to sweep for the lower. `fly` checks each
  // frequency that it's given.
  heard = fly(edit tuner, edit sky, sky.time + 5m)
  expect heard[0].frequency is none and heard[1].frequency is not none
}

test "a dead balloon goes missing even if another is heard in its place" {
  offset = each(2_000, 600_000, -600_000)
  heir = Transmitter { id: 2, frequency: first.frequency + offset, on_at: 30_090ms }
  transmitters = [Transmitter { ..first, off_at: 30s }, heir, third]
  var tuner = following_with_own_periods([first, third])
  var sky = sky_of(transmitters)
  _ = fly(edit tuner, edit sky, 30s)
  tuner.follow(Balloon { id: 2, near: heir.frequency, longest_period: 1s })
  _ = fly(edit tuner, edit sky, 50s)
  expect tuner.is_missing(1)
  heard = fly(edit tuner, edit sky, 90s)
  expect sequences(heard, 2).size >= 34 and sequences(heard, 3).size >= 34
}

// After the long pause, the dead balloon's window is so wide that the program is busy in every one.
test "a dead balloon goes missing even if the program keeps dropping samples" {
  var (tuner, sky) = aloft([Transmitter { ..first, off_at: 20s }, second])
  sky.pass(10m)
  _ = fly_and_work(edit tuner, edit sky, sky.time + 12s, timeout: 500ms, work: 60ms)
  expect tuner.is_missing(1)
  expect fly_and_work(edit tuner, edit sky, sky.time + 40s, timeout: 500ms, work: 60ms).size >= 34
}

test "a balloon that's forgotten during its dwell gives up the receiver at once" {
  var tuner = Tuner(), sky = sky_of([first])
  tuner.follow(Balloon { id: 2, near: second.frequency, longest_period: 1m })
  _ = fly(edit tuner, edit sky, 1s)
  tuner.follow(Balloon { id: 1, near: first.frequency })
  expect tuner.forget(2)
  expect sequences(fly(edit tuner, edit sky, 4s), 1) == [1, 2, 3]
}

// The two take turns, and it's about to be the first one's. Their bursts begin at 100 and 130 ms.
test "forgetting a balloon frees the burst that was giving way to it, unless that has begun" {
  (forgotten_at, next, missed) = each((50ms, 0s, 0), (110ms, 0s, 0), (140ms, 1s, 1))
  var (tuner, sky) = aloft([first, Transmitter { ..second, on_at: 130ms }])
  while senders(fly(edit tuner, edit sky, sky.time + 1s)) != [2] { expect sky.time < 30s }
  start = 1s * sky.time.seconds()
  expect fly(edit tuner, edit sky, start + forgotten_at) == []
  expect tuner.forget(1)
  heard = fly(edit tuner, edit sky, start + 2s)
  expect heard[0].sent_at == start + next + 130ms and heard[0].missed == Missed { conflict: missed }
}

test "forgetting a balloon doesn't disturb another's burst" {
  var (tuner, sky) = aloft([first, second], 20_120ms)
  (id, was_followed) = each((u16(2), true), (u16(9), false))
  expect tuner.forget(id) == was_followed
  expect sequences(fly(edit tuner, edit sky, 20_300ms), 1) == [20]
}

test "a balloon that's forgotten and followed again is looked for in the new place" {
  var tuner = Tuner(), sky = sky_of([first])
  tuner.follow(Balloon { id: 1, near: second.frequency, longest_period: 1m })
  _ = fly(edit tuner, edit sky, 1s)
  expect tuner.forget(1)
  tuner.follow(Balloon { id: 1, near: first.frequency })
  expect sequences(fly(edit tuner, edit sky, 4s), 1) == [1, 2, 3]
}

test "a balloon that restarts is learned afresh" {
  again = Transmitter {
    ..first,
    frequency: first.frequency + 20_000,
    on_at: 62_600ms,
    period: 700ms,
  }

  transmitters = [Transmitter { ..first, off_at: 60s }, again]
  var tuner = following_with_own_periods([first])
  var sky = sky_of(transmitters)
  _ = fly(edit tuner, edit sky, 60s)
  heard = fly(edit tuner, edit sky, 80s)
  expect heard[0].restarted and heard[0].missed == Missed { unwatched: heard[0].packet.sequence }
  expect heard.count(each => each.restarted) == 1
  expect tuner.track(1)?.period == 700ms
}

test "a balloon that's slower than it was said to be is learned, and leaves the others alone" {
  transmitters = [first, Transmitter { ..second, period: 3s }]
  var tuner = following_with_own_periods([first, second])
  var sky = sky_of(transmitters)
  _ = fly(edit tuner, edit sky, 60s)
  heard = fly(edit tuner, edit sky, 90s)
  expect tuner.track(2)?.period == 3s
  expect sequences(heard, 1).size == 30 and sequences(heard, 2).size == 10
}

type Millis = Int where 0 <= it <= 10_000
type PeriodMillis = Int where 400 <= it <= 1_200
type Misjudged = Int where -17_000 <= it <= 17_000
type Cooling = Int where -30_000 <= it <= 30_000
data Launch { channel: u8, misjudged: Misjudged, period: PeriodMillis, at: Millis, drift: Cooling }
type Launches = List<Launch> where 1 <= it.size <= 3

// Each balloon has a part of the band to itself, since two on one channel can jam each other.
fn launch(launches: Launches, mishaps: List<Mishap>) -> (Tuner, Sky) {
  var tuner = Tuner(), transmitters = List<Transmitter>()
  for i, each in launches {
    near: Frequency = 400_200_000 + 2_000_000 * i + 3_900 * Int(each.channel)
    period = 1ms * each.period
    tuner.follow(Balloon { id: u16(i), near, spread: 20_000, longest_period: period })
    transmitters.push(Transmitter {
      id: u16(i),
      frequency: near + each.misjudged,
      period,
      on_at: 1ms * each.at,
      drift: each.drift,
    })
  }

  (tuner, sky_of(transmitters, mishaps))
}

test "whatever goes wrong, each burst is accounted for and none is taken while unlocked" (
  launches: Launches,
  accidents: List<Accident>,
) {
  set_time_limit(120s)
  mishaps = mishaps_of(accidents.first_items(4), ids: [0, 1, 2])
  var (tuner, sky) = launch(launches, mishaps)
  heard = fly(edit tuner, edit sky, 30s)
  for id in 0..launches.size {
    numbers = sequences(heard, u16(id))
    expect numbers.size + missed_by(heard, u16(id)).total() == (numbers.last() else -1) + 1
  }

  // The preamble isn't used, and takes the first 3 ms of the burst.
  expect heard.all(each => not mishaps.any(mishap => {
    mishap.trouble is :unlock
      and mishap.from < each.sent_at + 51ms
      and each.sent_at + 3ms < mishap.until
  }))
}

test "in a clear sky every balloon is found, and then only misses bursts that conflict" (
  launches: Launches,
) {
  set_time_limit(120s)
  var (tuner, sky) = launch(launches, [])
  ids = List.filled_by(launches.size, i => u16(i))
  while ids.any(id => tuner.is_missing(id) or tuner.track(id)?.carrier is none) {
    expect sky.time < 10m
    _ = fly(edit tuner, edit sky, sky.time + 1s)
  }

  _ = fly(edit tuner, edit sky, sky.time + 5s)
  start = sky.time
  heard = fly(edit tuner, edit sky, start + 15s)
  for at, each in heard {
    expect each.missed == Missed { conflict: each.missed.conflict }

    // A balloon waits at most one turn for each of the others.
    expect each.missed.conflict < launches.size
    previous = heard[..at].last_where(other => other.packet.id == each.packet.id) else continue
    for skipped in 1..=each.missed.conflict {
      due = previous.sent_at + 1ms * launches[each.packet.id].period * skipped
      expect heard.any(other => (other.sent_at - due).abs() < 160ms)
    }
  }

  expect ids.all(id => senders(heard).has(id))
}

test "no answers from the chip can make the driver panic" (balloons: List<Balloon>, steps: u8) {
  var tuner = Tuner()
  for each in balloons {
    tuner.follow(each) catch _ {}
  }

  for _ in 0..steps { expect tuner.step().0 is not :packet(_) }
}

// A generated flight found this. The burst at 32.391 s begins just as another ends.
test "a burst that's caught after it gave way doesn't spoil the account" {
  var (tuner, sky) = launch(
    [
      Launch { channel: 0, misjudged: 0, period: 998, at: 0, drift: 0 },
      Launch { channel: 0, misjudged: 7_574, period: 1_115, at: 4, drift: 29_072 },
      Launch { channel: 0, misjudged: 0, period: 410, at: 1, drift: 0 },
    ],
    [],
  )

  caught = fly(edit tuner, edit sky, 33s).first_where(each => each.sent_at == 32_391ms)
  expect caught?.missed == Missed { conflict: 1 }
}
