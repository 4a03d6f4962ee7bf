// A balloon may be anywhere by the time it's found again, even on its own mirror. `fly` checks each
// frequency that it's given.
import ../flight { fly, sequences, start }
import ../sky { Mishap, Transmitter }
import ../tuner { Missed }

fn fade(from: Duration, until: Duration) -> Mishap { Mishap { trouble: :fade(1), from, until } }

test "a balloon that drifts onto its own mirror in a fade isn't taken to have stayed" {
  cooling = Transmitter {
    id: 1,
    frequency: 403_000_000,
    on_at: 100ms,
    drift: 600_000,
    cooling_time: 90s,
  }

  var (tuner, sky) = start([cooling], [fade(5s, 300s)])
  heard = fly(edit tuner, edit sky, 1_200s)
  expect heard.first_where(each => each.sent_at > 300s) is some(found) and found.frequency is none
  expect not heard.any(each => each.restarted)
  late = heard.filter(each => each.sent_at >= 600s)
  expect late.size >= 600
  expect late.all(each => each.missed.total() == 0 and each.frequency is not none)
}

test "a fade only costs a balloon its frequency if it goes missing" {
  steady = Transmitter { id: 1, frequency: 401_200_000, on_at: 100ms }
  var (tuner, sky) = start([steady], [fade(30s, 60s), fade(100s, 103s)])
  before = fly(edit tuner, edit sky, 59s)
  expect tuner.is_missing(1) and tuner.track(1)?.carrier?.frequency == before.last()?.frequency
  expect before.last()?.frequency is not none

  after = fly(edit tuner, edit sky, 104s)
  expect after[0].frequency is none and after[1..].all(each => each.frequency is not none)
  expect sequences(after, 1).last() == 103 and after.last()?.missed == Missed { silent: 3 }
  expect not (before + after).any(each => each.restarted)
}
