// Whose turn it is at the search, and how soon it finds a balloon. What it costs the others is
// tested in shares.tests.
import ../flight {
  fly, following_with_own_periods, senders, sequences, sky_of, start_with_defaults,
}
import ../sky { Transmitter }
import ../tuner { Balloon }
import ./fixtures { dead_second, dead_third, first, second, third }

test "of balloons that have never been heard, the lower identity gets the receiver first" {
  together = [first, second, third].map(each => Transmitter { ..each, on_at: 500ms })
  order = each([0, 1, 2], [2, 1, 0], [1, 2, 0])
  var tuner = following_with_own_periods(order.map(at => together[at]))
  var sky = sky_of(together)
  sky.pass(each(0s, 10s))
  expect senders(fly(edit tuner, edit sky, sky.time + 3s)) == [1, 2, 3]
}

test "a balloon that isn't there has one dwell, and then it's the next one's turn" {
  var tuner = following_with_own_periods([first, second])
  var sky = sky_of([second])
  expect sequences(fly(edit tuner, edit sky, 2s), 2) == [1]
}

// At any time, one of these has been unheard for longer than eight dwells.
test "a search that has to wait for the others still gets its turn" {
  transmitters = List.filled_by(12, i => Transmitter {
    id: u16(i),
    frequency: 400_400_000 + 470_000 * i,
    period: 200ms,
  })

  var tuner = following_with_own_periods(transmitters[..10])
  var sky = sky_of(transmitters)
  _ = fly(edit tuner, edit sky, 1m)
  for each in transmitters[10..] {
    tuner.follow(Balloon { id: each.id, near: each.frequency, longest_period: each.period })
  }

  _ = fly(edit tuner, edit sky, 80s)
  expect transmitters.all(each => not tuner.is_missing(each.id))
}

test "a balloon is looked for as soon as it's followed" {
  slow = Transmitter { ..first, period: 1m }
  var tuner = following_with_own_periods([slow])
  var sky = sky_of([slow, second])
  _ = fly(edit tuner, edit sky, 125s)
  tuner.follow(Balloon { id: 2, near: second.frequency })
  expect sequences(fly(edit tuner, edit sky, 128s), 2) == [125, 126, 127]
}

test "a balloon that's launched in step with another is found" {
  hidden = Transmitter { ..second, on_at: 10_100ms }
  var tuner = following_with_own_periods([first])
  var sky = sky_of([first, hidden])
  _ = fly(edit tuner, edit sky, 10s)
  tuner.follow(Balloon { id: 2, near: hidden.frequency, longest_period: 1s })
  _ = fly(edit tuner, edit sky, 25s)
  expect senders(fly(edit tuner, edit sky, 29s)).sorted() == [1, 1, 2, 2]
}

test "a balloon that restarts while it's watched is found, on another channel or in step" {
  (on_at, frequency, heard_by) =
    each((130_400ms, 402_730_000, 190s), (130_110ms, 402_700_000, 310s))
  var (tuner, sky) =
    start_with_defaults([first, dead_second, Transmitter { id: 2, frequency, on_at }])
  _ = fly(edit tuner, edit sky, on_at)
  found = fly(edit tuner, edit sky, heard_by).first_where(each => each.packet.id == 2)
  expect found?.restarted == true
  totals = tuner.report(2)?.totals else panic("it's followed")
  expect totals.restarts == 1 and totals.first_at is some(time) and time < 100s
}

// Balloon 2 comes back in step with balloon 1, while balloon 3 stays dead if it flew at all.
fn minutes_to_find(back_at: Duration, moved: Int, with_third: Bool) -> Int {
  again = Transmitter { id: 2, frequency: second.frequency + moved, on_at: back_at + 110ms }
  var (tuner, sky) =
    start_with_defaults([first, dead_second, again] + [dead_third].first_items(Int(with_third)))
  _ = fly(edit tuner, edit sky, back_at)
  var minutes = 0
  while tuner.is_missing(2) and minutes < 300 {
    minutes += 1
    _ = fly(edit tuner, edit sky, back_at + 1m * minutes)
  }

  minutes
}

test "a balloon that comes back in step is found within minutes, however long it was gone" {
  set_time_limit(120s)
  with_third = each(false, true)
  expect minutes_to_find(each(5m, 40m, 3h), 0, with_third) <= if with_third { 11 } else { 6 }
}

test "one that also moves is found, even if the search has already passed its channel" {
  set_time_limit(120s)
  expect minutes_to_find(each(20m, 1h), each(-48_000, 30_000), false) <= 35
}

test "one that moves beyond its spread is found too" {
  set_time_limit(120s)
  (back_at, minutes) = each((20m, 60), (1h, 120))
  expect minutes_to_find(back_at, 70_000, false) <= minutes
}
