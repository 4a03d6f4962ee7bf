// Restarts that each come within a minute of the one before are a run, as on a failing battery.
import ../flight {
  fly, following_with_defaults, following_with_own_periods, record, record_and_point, sequences,
  sky_of, start_giving_up, start_with_defaults,
}
import ../sky { Mishap, Sky, Transmitter }
import ../tuner { Balloon, Reception, Tuner }
import ./fixtures { fade, first, second }

// The balloon is switched off at `from`, and then sends just one burst each time that it restarts.
// From the last of that many restarts, it counts on normally.
fn restarting(
  balloon: Transmitter,
  from: Duration,
  apart: Duration,
  count: Size,
) -> List<Transmitter> {
  [Transmitter { ..balloon, off_at: from }] + List.filled_by(count, i => {
    on_at = from + balloon.on_at + apart * i
    Transmitter { ..balloon, on_at, off_at: if i + 1 < count { on_at + 1ms } else { none } }
  })
}

fn failing_battery(apart: Duration) -> List<Transmitter> {
  restarting(first, 100s, apart, 900s / apart + 1)
}

test "a balloon that faded is found again while another keeps restarting" {
  set_time_limit(120s)
  twins: List<Transmitter> = [first, Transmitter { ..first, on_at: 100_600ms }]
  failing = each(failing_battery(1s), failing_battery(3s), failing_battery(10s), twins)
  var (tuner, sky) = start_giving_up(2, 2m, failing + [second], [fade(2, 200s, 210s)])
  log = record(edit tuner, edit sky, 340s)
  expect sequences(log.packets, 2).any(number => 210 <= number < 216)
  expect not log.said().has(:ended(2))
}

test "a balloon that keeps restarting leaves another its packets, and is still heard" {
  set_time_limit(120s)
  apart = each(1s, 3s, 10s)
  var (tuner, sky) = start_with_defaults(failing_battery(apart) + [second])
  _ = fly(edit tuner, edit sky, 100s)
  heard = fly(edit tuner, edit sky, 1_000s)
  expect sequences(heard, 2).size >= 750
  expect apart > 1s or sequences(heard, 1).size >= 450
  later = fly(edit tuner, edit sky, 1_060s)
  expect later.any(each => each.packet.id == 1 and each.frequency is not none)
}

// Whether that time is 10 s or more into a run, going by the packets that had come by then.
fn is_well_into_a_run(heard: [Reception], time: Duration) -> Bool {
  var earliest = time, restarts = 0
  for each in reverse heard {
    if not each.restarted or each.sent_at + 60ms > time { continue }
    if earliest - each.sent_at > 1m { break }
    earliest = each.sent_at
    restarts += 1
  }

  restarts >= 2 and time - earliest >= 10s
}

type ApartMillis = Int where 1_000 <= it <= 20_000
type LongestMillis = Int where 1_000 <= it <= 30_000
data Failure { apart: ApartMillis, longest: LongestMillis }

const healthy = Transmitter { ..second, period: 250ms }

// Balloon 1 keeps restarting from 10 s until 80 s.
fn beside(failure: Failure, mishaps: List<Mishap> = []) -> (Tuner, Sky) {
  apart = 1ms * failure.apart
  transmitters = restarting(first, 10s, apart, 70s / apart + 2) + [healthy]
  var tuner = following_with_own_periods([healthy])
  var sky = sky_of(transmitters, mishaps)
  tuner.follow(Balloon {
    id: 1,
    near: first.frequency,
    longest_period: 1ms * failure.longest,
  }) catch e {
    panic("{e}")
  }

  (tuner, sky)
}

fn expect_at_most_an_eighth(failure: Failure) {
  var (tuner, sky) = beside(failure)
  heard = fly(edit tuner, edit sky, 80s)
  restarts = heard.filter(each => each.restarted)
  numbers = Set.of(sequences(heard, 2))
  var sent = 0, lost = 0
  for number in 0..318 {
    if not is_well_into_a_run(restarts, healthy.on_at + healthy.period * number - 20ms) { continue }
    sent += 1
    lost += Int(not numbers.has(number))
  }

  // A missing balloon's claim is one dwell in eight, and takes a burst that it only partly covers.
  claims = healthy.period * sent / (8ms * failure.longest)
  expect lost <= sent / 8 + claims
}

test "however a balloon keeps restarting, it takes at most an eighth from 10 s into the run" (
  failure: Failure,
) {
  set_time_limit(120s)
  expect_at_most_an_eighth(failure)
}

// A generated flight found this. The balloon goes missing, and then has five claims of five bursts.
test "one whose restarts go unheard takes a missing balloon's eighth" {
  expect_at_most_an_eighth(Failure { apart: 9_942, longest: 1_012 })
}

type FadeMillis = Int where 30_000 <= it <= 65_000

test "however a balloon keeps restarting, it doesn't hold up another's watch" (
  failure: Failure,
  fades_at: FadeMillis,
) {
  set_time_limit(120s)
  from = 1ms * fades_at
  until = from + 5s
  var (tuner, sky) = beside(failure, [fade(2, from, until)])
  heard = fly(edit tuner, edit sky, until + 1s)
  expect heard.any(each => each.packet.id == 2 and each.sent_at > from)
    or not is_well_into_a_run(heard, until)
}

test "a claim that began early in a run ends 10 s into it, and doesn't count as an attempt" {
  lives = restarting(first, 20s, 7s, 3).filter(each => each.off_at is not none)
  var tuner = following_with_defaults([second])
  var sky = sky_of(lives + [second])
  tuner.follow(Balloon { id: 1, near: first.frequency, longest_period: 1m })
  _ = fly(edit tuner, edit sky, 28s)
  expect tuner.report(1)?.totals.restarts == 2
  expect sequences(fly(edit tuner, edit sky, 80s), 2) == List.filled_by(50, i => 30 + i)
  expect record(edit tuner, edit sky, 330s).said() == []
  expect record(edit tuner, edit sky, 340s).said() == [:lost(1)]
}

test "a balloon that has moved is still searched for while another keeps restarting" {
  moved = Transmitter { id: 2, frequency: second.frequency + 30_000, on_at: 60_400ms }
  failing = restarting(first, 10s, each(1s, 3s, 10s), 150)
  var (tuner, sky) = start_with_defaults(failing + [Transmitter { ..second, off_at: 50s }, moved])
  _ = fly(edit tuner, edit sky, 150s)
  expect tuner.report(2)?.totals.restarts == 1
}

// It sends three quick bursts every 2 s, so it's missing again long before a look would be over.
test "looks for a balloon that keeps restarting don't hold up another's watch" {
  lives = List.filled_by(40, i => Transmitter {
    ..first,
    period: 100ms,
    on_at: 2s * i + 500ms,
    off_at: 2s * i + 750ms,
  })

  watched = Transmitter { ..second, period: 2s, on_at: 1_800ms }
  var (tuner, sky) = start_with_defaults(lives + [watched], [fade(2, 20s, 50s)])
  _ = fly(edit tuner, edit sky, 40s)
  log = record_and_point(edit tuner, edit sky, 60s, 10ms, [(1, first.frequency)])
  expect sequences(log.packets, 2) != []
}

test "in a run of restarts, even a claim of the search gives way to a watch" {
  set_time_limit(120s)
  lives = restarting(first, 100s, 1s, 31).filter(each => each.off_at is not none)
  until = 1s * each(150..=185)
  var (tuner, sky) = start_with_defaults(lives + [second], [fade(2, 120s, until)])
  expect fly(edit tuner, edit sky, until + 2s)
    .any(each => each.packet.id == 2 and each.sent_at > until)
}
