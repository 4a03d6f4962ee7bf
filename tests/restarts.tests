// A restart doesn't show in the sequence numbers if the balloon has counted past its old number by
// the time it's found again.
import ../flight { fly, following_with_own_periods, listen, missed_by, sky_of, start_with_defaults }
import ../sky { Transmitter }
import ../tuner { Missed }
import ./fixtures { fade, first }

test "a restart is reported even if the balloon has counted past its old number" {
  before = Transmitter { ..first, off_at: 5s }
  after = Transmitter { ..first, on_at: 10_400ms }
  var (tuner, sky) = start_with_defaults([before, after], [fade(1, 10s, 30s)])
  expect fly(edit tuner, edit sky, 30s).last()?.packet.sequence == 4
  heard = fly(edit tuner, edit sky, 90s)
  expect heard[0].packet.sequence == 20 and heard[0].missed == Missed { unwatched: 20 }
  expect heard[0].restarted and heard[0].frequency is none
  expect not heard[1..].any(each => each.restarted)
}

test "a balloon that's restarted on its own mirror isn't taken to have stayed" {
  before = Transmitter { ..first, off_at: 5s }
  after = Transmitter { id: 1, frequency: 401_800_000, on_at: 20_400ms }
  var tuner = following_with_own_periods([before])
  var sky = sky_of([before, after])
  _ = fly(edit tuner, edit sky, 20s)
  sky.pass(10s)

  // `fly` checks each frequency that it's given.
  heard = fly(edit tuner, edit sky, 1m)
  expect heard[0].restarted and heard[0].frequency is none
  expect fly(edit tuner, edit sky, 70s).count(each => each.frequency is not none) == 10
}

type PeriodMillis = Int where 200 <= it <= 2_000
type Bursts = Int where 2 <= it <= 12
type Millis = Int where 0 <= it <= 30_000

// The balloon sends some bursts, is off for a while, and is then on for a while before the program
// listens again.
data Restart { period: PeriodMillis, bursts: Bursts, off_for: Millis, unwatched_for: Millis }

test "after any restart, a balloon is only ever given its real frequency" (
  restart: Restart,
  miss: i8,
) {
  set_time_limit(120s)
  period = 1ms * restart.period
  off_at = period * restart.bursts
  before = Transmitter { id: 1, frequency: 402_200_000, period, on_at: 100ms, off_at }

  // It comes back on its own channel, or on any of that channel's mirrors.
  moved = each(0, 600_000, -600_000, 900_000, -900_000) + 40 * Int(miss)
  on_at = off_at + 1ms * restart.off_for
  after = Transmitter { id: 1, frequency: before.frequency + moved, period, on_at }

  var tuner = following_with_own_periods([before])
  var sky = sky_of([before, after])
  expect fly(edit tuner, edit sky, off_at).last()?.frequency is not none
  sky.pass(1ms * (restart.off_for + restart.unwatched_for))
  while listen(edit tuner, edit sky, 1s)?.frequency is none { expect sky.time < 5m }
  expect fly(edit tuner, edit sky, sky.time + period * 3).count(each => each.frequency is not none)
    >= 2
}

test "a restart that keeps the period is reported once, and every burst since is accounted for" (
  restart: Restart,
) {
  set_time_limit(120s)
  period = 1ms * restart.period
  off_at = period * restart.bursts
  before = Transmitter { id: 1, frequency: 402_200_000, period, on_at: 100ms, off_at }
  after = Transmitter { ..before, on_at: off_at + 1ms * restart.off_for, off_at: none }
  var tuner = following_with_own_periods([before])
  var sky = sky_of([before, after])
  expect not fly(edit tuner, edit sky, off_at).any(each => each.restarted)
  sky.pass(1ms * (restart.off_for + restart.unwatched_for))
  heard = fly(edit tuner, edit sky, sky.time + period * 20)
  expect heard[0].restarted and not heard[1..].any(each => each.restarted)
  expect heard.size + missed_by(heard, 1).total() == heard[heard.size - 1].packet.sequence + 1
}
