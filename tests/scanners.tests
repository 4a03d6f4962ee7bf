// A program that passes on a scanner's sweeps points a balloon again and again.
import ../flight {
  fly, following_with_defaults, record, record_and_point, senders, sequences, sky_of,
  start_giving_up, start_with_defaults, start_with_own_periods,
}
import ../radio { Frequency }
import ../sky { Transmitter }
import ../tuner { Balloon, Identity, Tuner }
import ./fixtures { dead_second, dead_third, fade, first, moved_second, nowhere, second }

test "a dead balloon that's pointed every second leaves a live one most of its packets" {
  var (tuner, sky) = start_with_defaults([first, dead_second])
  _ = fly(edit tuner, edit sky, 150s)
  log = record_and_point(edit tuner, edit sky, 450s, 1s, [(2, 403_000_000)])
  expect sequences(log.packets, 1).size >= 240
}

test "a balloon that faded is found again while another is pointed every second" {
  fading = fade(1, 140s, 165s)
  var (tuner, sky) = start_giving_up(1, 60s, [first, dead_second], [fading])
  _ = fly(edit tuner, edit sky, 150s)
  log = record_and_point(edit tuner, edit sky, 450s, 1s, [(2, 403_000_000)])
  expect log.packets[0].sent_at < 175s and not log.said().has(:ended(1))
}

test "wrong tips every second don't stop a balloon's own watch" {
  var (tuner, sky) = start_with_defaults([first, second], [fade(2, 100s, 200s)])
  _ = fly(edit tuner, edit sky, 150s)
  expect senders(record_and_point(edit tuner, edit sky, 206s, 1s, [(2, 403_000_000)]).packets)
    .has(2)
}

test "looks that keep in step with a slow balloon leave it every second packet" {
  slow = Transmitter { ..first, period: 20s }
  var tuner = following_with_defaults([dead_second])
  var sky = sky_of([slow, dead_second])
  tuner.follow(Balloon { id: 1, near: slow.frequency, longest_period: 20s })
  _ = fly(edit tuner, edit sky, 399s)
  log = record_and_point(edit tuner, edit sky, 999s, 1s, [(2, 403_000_000)])
  expect sequences(log.packets, 1).size >= 14
}

test "two balloons that are pointed every second each have their looks" {
  var (tuner, sky) = start_with_defaults([first, dead_second, moved_second, dead_third])
  _ = fly(edit tuner, edit sky, 150s)
  heard = record_and_point(edit tuner, edit sky, 750s, 1s, [(2, 403_000_000), (3, nowhere)]).packets
  expect heard.any(each => each.packet.id == 2 and each.sent_at < 160s)
  expect sequences(heard, 1).size >= 470
}

test "a wrong tip can be corrected, even while its look is under way" {
  (on_at, corrected_at, by) =
    each((130_110ms, 150s, 152s), (130_110ms, 151s, 175s), (130_400ms, 151s, 165s))
  var (tuner, sky) =
    start_with_defaults([first, dead_second, Transmitter { ..moved_second, on_at }])
  _ = fly(edit tuner, edit sky, 150s)
  tuner.point(2, nowhere)
  _ = fly(edit tuner, edit sky, corrected_at)
  tuner.point(2, 403_000_000)
  expect senders(record(edit tuner, edit sky, by).packets).has(2)
}

type PaceMillis = Int where 10 <= it <= 4_000
type LongestMillis = Int where 200 <= it <= 600
type Longests = List<LongestMillis> where 1 <= it.size <= 3
type PeriodMillis = Int where 200 <= it <= 4_000

// Follows balloons that never send, and returns a tip for each.
fn follow_silent(edit tuner: Tuner, longests: [Duration]) -> List<(Identity, Frequency)> {
  List.filled_by(longests.size, i => {
    id = u16(10 + i)
    tuner.follow(Balloon { id, near: nowhere, longest_period: longests[i] }) catch e {
      panic("{e}")
    }

    (id, nowhere)
  })
}

test "however silent balloons are pointed, each takes one look in ten of its longest periods" (
  longests: Longests,
  pace: PaceMillis,
  millis: PeriodMillis,
) {
  set_time_limit(120s)
  live = Transmitter { ..first, period: 1ms * millis }
  var (tuner, sky) = start_with_own_periods([live])
  _ = fly(edit tuner, edit sky, live.period * 3)
  tips = follow_silent(edit tuner, longests.map(each => 1ms * each))
  heard = record_and_point(edit tuner, edit sky, sky.time + 60s, 1ms * pace, tips).packets

  // A dwell costs the bursts that come within 150 ms more than a longest period.
  costs = longests.map(each => (each + 150).ceil_div(millis))
  worst = costs.max() else panic("there's at least one")
  looks = List.filled_by(longests.size, i => costs[i] * (6_000 / longests[i] + 1)).sum()
  claims = worst * (60_000 / (8 * (longests.min() else panic("there's at least one"))) + 1)
  expect heard.size >= max(60_000 / millis - looks - claims, 60_000 / millis / (2 * worst + 1))

  // A look can follow a claim of the search, but not another look.
  expect heard.all(each => each.missed.total() <= 2 * worst)
}

type Silent = Int where 1 <= it <= 12
type Tenths = Int where 2 <= it <= 40

// Ten silent balloons have looks enough to fill all the time, and a period of 2 s or 4 s keeps in
// step with the looks of one.
test "however silent balloons are pointed, another is found after its launch or a fade" (
  silent: Silent,
  pace: PaceMillis,
  tenths: Tenths,
  phase: u8,
  was_heard: Bool,
) {
  set_time_limit(120s)
  period = each(2s, 100ms * tenths)
  sought = Transmitter { ..first, period, on_at: period * Int(phase) / 256 }
  fading = fade(1, if was_heard { period * 3 } else { 0s }, period * 12)

  var (tuner, sky) = start_with_own_periods([sought], [fading])
  _ = fly(edit tuner, edit sky, period * 10)
  tips = follow_silent(edit tuner, List.filled(silent, 200ms))

  // It may need four turns at the search, and each turn may have to wait for a round of looks.
  while tuner.is_missing(1) {
    expect sky.time < fading.until + (3_500ms * (silent + 1) + period) * 4
    _ = record_and_point(edit tuner, edit sky, sky.time + 1ms * pace, 1ms * pace, tips)
  }
}
