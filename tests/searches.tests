// What the search for one balloon costs the others, and how soon it starts.
import ../flight {
  fly, following_with_defaults, following_with_own_periods, missed_by, sequences, sky_of,
  start_with_own_periods,
}
import ../sky { Transmitter }
import ../tuner { Balloon }
import ./fixtures { first, second }

// Eight dwells of 2 s take 16.71 s.
test "a balloon that sends in step with the search isn't silenced by it" {
  live = Transmitter { ..first, period: 16_710ms }
  var (tuner, sky) = start_with_own_periods([live])
  _ = fly(edit tuner, edit sky, live.period * 3)
  tuner.follow(Balloon { id: 2, near: second.frequency })
  heard = fly(edit tuner, edit sky, live.period * 103)
  expect heard.size >= 80 and heard.all(each => each.missed.total() <= 1)
}

type LongestMillis = Int where 100 <= it <= 300
type Dwells = Int where 2 <= it <= 17
type Slip = Int where 0 <= it <= 4_000
data Beat { longest: LongestMillis, dwells: Dwells, slip_micros: Slip, phase: u8 }

// The live balloon's period is close to a whole number of dwells, so that it keeps in step with
// any pattern that they have.
test "the search never costs a slower balloon two bursts in a row" (beat: Beat) {
  set_time_limit(120s)
  longest_period = 1ms * beat.longest
  dwell = longest_period * 65 / 64 + 56ms + 1us * beat.slip_micros
  period = dwell * each(8, beat.dwells)
  live = Transmitter { ..first, period }
  var (tuner, sky) = start_with_own_periods([live])
  _ = fly(edit tuner, edit sky, period * 2 + period * Int(beat.phase) / 256)
  tuner.follow(Balloon { id: 2, near: second.frequency, longest_period })
  heard = fly(edit tuner, edit sky, sky.time + period * 12)
  expect heard.size >= 6 and heard.all(each => each.missed.total() <= 1)
}

// At any time, one of these has been unheard for longer than eight dwells.
test "a search that has to wait for the others still gets its turn" {
  transmitters = List.filled_by(12, i => Transmitter {
    id: u16(i),
    frequency: 400_400_000 + 470_000 * i,
    period: 200ms,
  })

  var tuner = following_with_own_periods(transmitters[..10])
  var sky = sky_of(transmitters)
  _ = fly(edit tuner, edit sky, 1m)
  for each in transmitters[10..] {
    tuner.follow(Balloon { id: each.id, near: each.frequency, longest_period: each.period })
  }

  _ = fly(edit tuner, edit sky, 80s)
  expect transmitters.all(each => not tuner.is_missing(each.id))
}

test "a balloon is looked for as soon as it's followed" {
  slow = Transmitter { ..first, period: 1m }
  var tuner = following_with_own_periods([slow])
  var sky = sky_of([slow, second])
  _ = fly(edit tuner, edit sky, 125s)
  tuner.follow(Balloon { id: 2, near: second.frequency })
  expect sequences(fly(edit tuner, edit sky, 128s), 2) == [125, 126, 127]
}

test "a slow balloon that's heard once and dies silences another for one dwell" {
  dying = Transmitter { ..second, on_at: 30_500ms, off_at: 31s }
  var tuner = following_with_defaults([first])
  var sky = sky_of([first, dying])
  var heard = fly(edit tuner, edit sky, 30s)
  tuner.follow(Balloon { id: 2, near: dying.frequency, longest_period: 1m })
  heard.append(fly(edit tuner, edit sky, 600s))
  expect sequences(heard, 2) == [0] and sequences(heard, 1).last() == 599
  expect heard.all(each => each.missed.total() <= 63)
  expect sequences(heard, 1).count(number => 100 <= number < 400) == 300
}

type SlowMillis = Int where 1_000 <= it <= 20_000

test "a balloon that's heard once and dies costs another under 10 s and one more dwell" (
  longest: SlowMillis,
  phase: u8,
) {
  set_time_limit(120s)
  on_at = 5_200ms + 3ms * Int(phase)
  dying = Transmitter { ..second, on_at, off_at: 6s }
  var tuner = following_with_defaults([first])
  var sky = sky_of([first, dying])
  _ = fly(edit tuner, edit sky, 5s)
  tuner.follow(Balloon { id: 2, near: dying.frequency, longest_period: 1ms * longest })
  dwell = 1ms * longest * 65 / 64 + 60ms
  heard = fly(edit tuner, edit sky, 8s + dwell * 5)
  expect sequences(heard, 2) == [0] and tuner.is_missing(2)
  expect sequences(heard, 1).has(sky.time.seconds() - 1)
  expect 1s * missed_by(heard, 1).total() < 10s + dwell
}
