// A balloon that has just been found claims the receiver until its period is known, within limits.
import ../flight {
  fly, following_with_defaults, following_with_own_periods, missed_by, record, sequences, sky_of,
  start_with_own_periods, unheard,
}
import ../sky { Transmitter }
import ../tuner { Balloon, Period, Tuner }
import ./fixtures { first, second, spaced, third }

fn slow_pair(period: Duration) -> List<Transmitter> {
  [Transmitter { ..first, period }, Transmitter { ..second, period, on_at: period * 2 + 130ms }]
}

test "slow balloons that send in step take turns, with no notice" {
  set_time_limit(120s)
  period = each(5s, 10s, 30s)
  var (tuner, sky) = start_with_own_periods(slow_pair(period))
  expect record(edit tuner, edit sky, period * 60).notices == []
  log = record(edit tuner, edit sky, period * 120)
  expect log.notices == []
  expect sequences(log.packets, 1).size >= 29 and sequences(log.packets, 2).size >= 29
}

test "so they do if one is found by pointing, and its flight doesn't end" {
  transmitters = slow_pair(5s)
  var tuner = following_with_own_periods(transmitters[..1])
  var sky = sky_of(transmitters)
  tuner.follow(Balloon { id: 2, near: second.frequency, longest_period: 5s, give_up_after: 30s })
  _ = fly(edit tuner, edit sky, 20s)
  tuner.point(2, second.frequency)
  expect record(edit tuner, edit sky, 300s).notices == []
  log = record(edit tuner, edit sky, 600s)
  expect log.notices == []
  expect sequences(log.packets, 1).size >= 29 and sequences(log.packets, 2).size >= 29
}

type PeriodMillis = Int where 1_000 <= it <= 6_000
type Offset = Int where -50 <= it <= 50
type Offsets = List<Offset> where 1 <= it.size <= 2
type Percent = Int where 100 <= it <= 200

// They are followed one after another, and pointed only so that the search takes less time.
test "in a clear sky, balloons that send in step are never announced lost" (
  millis: PeriodMillis,
  longest: Percent,
  offsets: Offsets,
  delay: u8,
) {
  set_time_limit(120s)
  period = 1ms * millis
  transmitters = List.filled_by(offsets.size + 1, i => Transmitter {
    ..spaced(i),
    period,
    on_at: 100ms + 1ms * (offsets.get(i - 1) else 0),
  })

  var tuner = Tuner(), sky = sky_of(transmitters)
  for each in transmitters {
    _ = fly(edit tuner, edit sky, sky.time + period * Int(delay) / 256)
    tuner.follow(Balloon {
      id: each.id,
      near: each.frequency,
      longest_period: period * longest / 100,
    })

    tuner.point(each.id, each.frequency)
    expect record(edit tuner, edit sky, sky.time + period * 14).notices == []
    expect tuner.track(each.id)?.period is not none
  }
}

// Returns how many bursts balloon 1 loses to one that's heard once and dies. That one is heard
// last, so the first burst that its claims cover doesn't give way.
fn cost_of_dying(period: Duration, longest_period: Period) -> Int {
  live = Transmitter { ..first, period }
  dying = Transmitter { ..second, on_at: 60_400ms, off_at: 61s }
  var tuner = following_with_own_periods([live])
  var sky = sky_of([live, dying])
  _ = fly(edit tuner, edit sky, 60_300ms)
  tuner.follow(Balloon { id: 2, near: dying.frequency, longest_period })
  heard = fly(edit tuner, edit sky, 61s + longest_period * 6 + period)
  expect sequences(heard, 2) == [0] and tuner.is_missing(2)
  missed_by(heard, 1).total()
}

test cost_of_dying {
  // The first 10 s of claims are made whatever they cost.
  200ms, 5s    => 51

  // One claim takes nine bursts, so there's another. If it takes ten, there isn't.
  1s, 9_900ms  => 19
  1s, 10_900ms => 10

  // All five attempts are claims.
  10s, 10s     => 4
}

// The quick one would have stopped the claims that a balloon in step with the slow one needs.
test "what a claim took from a balloon that has been forgotten no longer counts" {
  slow = Transmitter { ..first, period: 10s }
  hidden = Transmitter { ..second, period: 10s, on_at: 130ms }
  quick = Transmitter { ..third, period: 500ms, on_at: 300ms }
  var tuner = following_with_own_periods([slow, quick])
  var sky = sky_of([slow, hidden, quick])
  _ = fly(edit tuner, edit sky, 59s)
  tuner.follow(Balloon { id: 2, near: hidden.frequency, longest_period: 10s })
  tuner.point(2, hidden.frequency)
  expect sequences(fly(edit tuner, edit sky, 69s), 2) == [6]
  is_forgotten = each(true, false)
  if is_forgotten { expect tuner.forget(3) }
  expect record(edit tuner, edit sky, 120s).notices.is_empty() == is_forgotten
}

test "the ten bursts are counted afresh from each packet" {
  once = [60_400ms, 200_400ms].map(on_at => Transmitter { ..second, on_at, off_at: on_at + 1ms })
  var tuner = following_with_defaults([first])
  var sky = sky_of([first] + once)
  var heard = fly(edit tuner, edit sky, 60_300ms)
  tuner.follow(Balloon { id: 2, near: second.frequency, longest_period: 9_900ms })
  heard.append(fly(edit tuner, edit sky, 200_300ms))
  tuner.point(2, second.frequency)
  heard.append(fly(edit tuner, edit sky, 250s))
  expect heard.filter(each => each.packet.id == 2).map(each => each.sent_at)
    == [60_400ms, 200_400ms]
  expect unheard(heard, 1, 60, 110) == List.filled_by(19, i => 62 + i)
  expect unheard(heard, 1, 200, 250) == List.filled_by(19, i => 202 + i)
}

test "a balloon that's heard just once holds the receiver for at most five dwells" {
  transmitters = [first, Transmitter { ..second, on_at: 5_400ms, off_at: 6s }]
  var tuner = following_with_own_periods([first])
  var sky = sky_of(transmitters)
  _ = fly(edit tuner, edit sky, 5s)
  tuner.follow(Balloon { id: 2, near: second.frequency, longest_period: 1s })
  heard = fly(edit tuner, edit sky, 15s)
  expect sequences(heard, 2) == [0] and sequences(heard, 1) == [5, 6, 11, 12, 13, 14]
}

test "a slow balloon that's heard once and dies silences another for one dwell" {
  dying = Transmitter { ..second, on_at: 30_500ms, off_at: 31s }
  var tuner = following_with_defaults([first])
  var sky = sky_of([first, dying])
  var heard = fly(edit tuner, edit sky, 30s)
  tuner.follow(Balloon { id: 2, near: dying.frequency, longest_period: 1m })
  heard.append(fly(edit tuner, edit sky, 600s))
  expect sequences(heard, 2) == [0] and sequences(heard, 1).last() == 599
  expect heard.all(each => each.missed.total() <= 63)
  expect sequences(heard, 1).count(number => 100 <= number < 400) == 300
}

type SlowMillis = Int where 1_000 <= it <= 20_000

test "a balloon that's heard once and dies costs another under 10 s and one more dwell" (
  longest: SlowMillis,
  phase: u8,
) {
  set_time_limit(120s)
  on_at = 5_200ms + 3ms * Int(phase)
  dying = Transmitter { ..second, on_at, off_at: 6s }
  var tuner = following_with_defaults([first])
  var sky = sky_of([first, dying])
  _ = fly(edit tuner, edit sky, 5s)
  tuner.follow(Balloon { id: 2, near: dying.frequency, longest_period: 1ms * longest })
  dwell = 1ms * longest * 65 / 64 + 60ms
  heard = fly(edit tuner, edit sky, 8s + dwell * 5)
  expect sequences(heard, 2) == [0] and tuner.is_missing(2)
  expect sequences(heard, 1).has(sky.time.seconds() - 1)
  expect 1s * missed_by(heard, 1).total() < 10s + dwell
}
