// A tip within the balloon's spread of the one before, with no packet between, is a repeat.
import ../flight {
  fly, following_with_own_periods, record_and_point, senders, sky_of, start_with_defaults,
}
import ../sky { Transmitter }
import ../tuner { Balloon }
import ./fixtures { dead_second, first, jam, moved_second }

// Balloon 1 sends at the same time, on the mirror of the first look.
test "repeating a right tip finds a balloon whose mirror is busy" {
  var (tuner, sky) = start_with_defaults([
    first,
    dead_second,
    Transmitter { id: 2, frequency: 402_100_000, on_at: 130_110ms },
  ])
  _ = fly(edit tuner, edit sky, 150s)
  expect senders(record_and_point(edit tuner, edit sky, 280s, 1m, [(2, 402_100_000)]).packets)
    .has(2)
}

test "it does so for a balloon that was never heard too" {
  var (tuner, sky) =
    start_with_defaults([first, Transmitter { id: 2, frequency: 400_600_000, on_at: 20_100ms }])
  _ = fly(edit tuner, edit sky, 20s)
  expect senders(record_and_point(edit tuner, edit sky, 85s, 30s, [(2, 400_600_000)]).packets)
    .has(2)
}

test "the search goes on around tips that are a little out, and keep coming" {
  var (tuner, sky) = start_with_defaults([first, dead_second, moved_second])
  _ = fly(edit tuner, edit sky, 150s)
  for round in 0..9 {
    _ = record_and_point(edit tuner, edit sky, 160s + 10s * round, 10s, [
      (2, 403_030_000 + 1_000 * (round % 2)),
    ])
  }

  expect tuner.report(2)?.totals.restarts == 1
}

const spread = 20_000

type PaceMillis = Int where 50 <= it <= 25_000
type Error = Int where -spread <= it <= spread
type Wobble = Int where 0 <= it <= spread
type Wobbles = List<Wobble> where 1 <= it.size <= 3
type Way = Int where 0 <= it < 4

// Every tip is within the spread of the balloon, and of each other tip. The periods are short, so
// that a claim of the rationed search comes every 20 s.
test "however a tip is repeated, the search finds a balloon that's within its spread" (
  pace: PaceMillis,
  error: Error,
  wobbles: Wobbles,
  jammed: Way?,
  is_in_step: Bool,
  was_heard: Bool,
) {
  set_time_limit(120s)
  live = Transmitter { ..first, period: 200ms }
  before = Transmitter { ..dead_second, period: 200ms, off_at: if was_heard { 5s } else { 0s } }
  on_at = if is_in_step { 9_100ms } else { 9_200ms }
  sought = Transmitter { id: 2, frequency: 404_200_000, period: 200ms, on_at }
  mirrors: List<Int> = [-900_000, -600_000, 600_000, 900_000]
  mishaps = [jammed].filter_map(way => jam(sought.frequency + mirrors[try way], 0s, 1h))

  var tuner = following_with_own_periods([live])
  var sky = sky_of([live, before, sought], mishaps)
  tuner.follow(Balloon { id: 2, near: before.frequency, spread, longest_period: 200ms })
  _ = fly(edit tuner, edit sky, 10s)

  var round = 0
  while tuner.is_missing(2) {
    expect sky.time < if is_in_step and was_heard { 30m } else { 3m }
    wobble = wobbles[round % wobbles.size]
    tip = sought.frequency + error + if error > 0 { -wobble } else { wobble }
    _ = record_and_point(edit tuner, edit sky, sky.time + 1ms * pace, 1ms * pace, [(2, tip)])
    round += 1
  }
}
