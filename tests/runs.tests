// Restarts that each come within a minute of the one before are a run, as on a failing battery.
import ../flight { fly, record, sequences, start, start_giving_up }
import ../sky { Mishap, Transmitter }

const first = Transmitter { id: 1, frequency: 401_200_000, on_at: 100ms }
const second = Transmitter { id: 2, frequency: 402_700_000, on_at: 400ms }
const fade = Mishap { trouble: :fade(2), from: 200s, until: 210s }

// The balloon is switched off at `from`, and then sends just one burst each time that it restarts.
// From the last of that many restarts, it counts on normally.
fn restarting(
  balloon: Transmitter,
  from: Duration,
  apart: Duration,
  count: Size,
) -> List<Transmitter> {
  [Transmitter { ..balloon, off_at: from }] + List.filled_by(count, i => {
    on_at = from + balloon.on_at + apart * i
    Transmitter { ..balloon, on_at, off_at: if i + 1 < count { on_at + 1ms } else { none } }
  })
}

fn failing_battery(apart: Duration) -> List<Transmitter> {
  restarting(first, 100s, apart, 900s / apart + 1)
}

test "a balloon that faded is found again while another keeps restarting" {
  set_time_limit(120s)
  twins: List<Transmitter> = [first, Transmitter { ..first, on_at: 100_600ms }]
  failing = each(failing_battery(1s), failing_battery(3s), failing_battery(10s), twins)
  var (tuner, sky) = start_giving_up(2, 2m, failing + [second], [fade])
  log = record(edit tuner, edit sky, 340s)
  expect sequences(log.packets, 2).any(number => 210 <= number < 216)
  expect not log.said().has(:ended(2))
}

test "a balloon that keeps restarting leaves another its packets, and is still heard" {
  set_time_limit(120s)
  apart = each(1s, 3s, 10s)
  var (tuner, sky) = start(failing_battery(apart) + [second])
  _ = fly(edit tuner, edit sky, 100s)
  heard = fly(edit tuner, edit sky, 1_000s)
  expect sequences(heard, 2).size >= 750
  expect apart > 1s or sequences(heard, 1).size >= 450
  later = fly(edit tuner, edit sky, 1_060s)
  expect later.any(each => each.packet.id == 1 and each.frequency is not none)
}
