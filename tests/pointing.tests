// Which balloons can be pointed, and where the search goes once one has been. The look that follows
// a pointing is tested in looks.tests.
import ../flight {
  fly, following_with_defaults, following_with_own_periods, record, record_and_point, senders,
  sequences, sky_of, start_giving_up, start_with_defaults,
}
import ../sky { Scenario, Sky, Transmitter }
import ../tuner { Balloon, Identity, PointingRefused, Reception, Tuner }
import ./fixtures { dead_second, fade, first, jam, moved_second, nowhere, second, third }

// Returns the balloon's first packet, which has to come by that time.
fn found_by(edit tuner: Tuner, edit sky: Sky, id: Identity, until: Duration) -> Reception {
  record(edit tuner, edit sky, until).packets.first_where(each => each.packet.id == id)
    else panic("balloon {id} wasn't heard by {until}")
}

fn expect_to_give(edit tuner: Tuner, edit sky: Sky, sender: Transmitter, by: Duration) {
  last = record(edit tuner, edit sky, by).packets.last_where(each => each.packet.id == sender.id)
  expect last?.frequency is some(hertz) and (hertz - sender.frequency).abs() <= 200
}

test "a balloon that restarted far away is heard where it's pointed, and keeps its report" {
  var (tuner, sky) = start_with_defaults([first, dead_second, moved_second])
  _ = record(edit tuner, edit sky, 150s)
  tuner.point(2, 403_000_000)
  expect found_by(edit tuner, edit sky, 2, 153s).restarted
  expect_to_give(edit tuner, edit sky, moved_second, 160s)
  totals = tuner.report(2)?.totals else panic("it's followed")
  expect totals.restarts == 1 and totals.first_at is some(time) and time < 100s
}

test "so is one that restarted in step with another" {
  var (tuner, sky) =
    start_with_defaults([first, dead_second, Transmitter { ..moved_second, on_at: 130_110ms }])
  _ = record(edit tuner, edit sky, 150s)
  tuner.point(2, 403_000_000)
  expect found_by(edit tuner, edit sky, 2, 155s).restarted
}

test "a balloon that was followed in the wrong place is heard where it's pointed" {
  var tuner = following_with_defaults([first, second])
  var sky = sky_of([first, second, third])
  tuner.follow(Balloon { id: 3, near: 404_400_000 })
  _ = record(edit tuner, edit sky, 60s)
  expect tuner.report(3)?.state == :never_heard
  tuner.point(3, 404_550_000)
  found = found_by(edit tuner, edit sky, 3, 65s)
  expect not found.restarted and found.missed.total() == found.packet.sequence
}

test "pointing doesn't put off giving up, and is refused once the flight has ended" {
  var (tuner, sky) = start_giving_up(2, 60s, [first, dead_second])
  expect record(edit tuner, edit sky, 150s).said() == [:lost(2)]
  (report, track) = (tuner.report(2), tuner.track(2))
  tuner.point(2, 403_000_000)
  expect tuner.report(2) == report
  log = record(edit tuner, edit sky, 170s)
  expect log.said() == [:ended(2)] and 164s < log.notices[0].at < 166s and tuner.track(2) == track
  expect tuner.point(2, 403_000_000) fails PointingRefused.ended(2)
}

test "pointing is refused for a balloon that's tracked or isn't followed, and costs nothing" {
  var (tuner, sky) = start_with_defaults([first, second])
  _ = record(edit tuner, edit sky, 50s)
  expect tuner.point(1, 403_000_000) fails PointingRefused.tracked(1)
  expect tuner.point(9, 403_000_000) fails PointingRefused.not_followed(9)
  expect tuner.report(9) is none
  heard = record(edit tuner, edit sky, 100s).packets
  expect sequences(heard, 1).size == 50 and sequences(heard, 2).size == 50
}

test "a flight whose ending is still to be announced can't be pointed" {
  var tuner = Tuner(), sky = Sky(Scenario {})
  for id in [first.id, second.id] {
    tuner.follow(Balloon { id, near: nowhere, give_up_after: 1s })
  }

  while tuner.is_missing(1) { _ = fly(edit tuner, edit sky, sky.time + 1us) }
  expect tuner.point(2, nowhere) fails PointingRefused.ended(2)
  expect record(edit tuner, edit sky, 2s).said() == [:ended(2)]
}

test "a refusal says why" {
  expect "{PointingRefused.tracked(1)}" == "balloon 1 can't be pointed, since it's being tracked"
  expect "{PointingRefused.ended(2)}" == "balloon 2 can't be pointed, since its flight has ended"
  expect "{PointingRefused.not_followed(9)}"
    == "balloon 9 can't be pointed, since it isn't being followed"
}

test "a pointing is forgotten with its balloon" {
  var (tuner, sky) = start_with_defaults([first, dead_second])
  _ = fly(edit tuner, edit sky, 110s)
  tuner.point(2, nowhere)
  expect tuner.forget(2)
  tuner.follow(Balloon { id: 2, near: second.frequency })
  expect sequences(fly(edit tuner, edit sky, 113s), 1) == [110, 111, 112]
}

// The look tunes from above with the low filter, unless another way has worked for this balloon.
test "a balloon that's pointed at its mirror is given its real frequency" {
  (off_at, mirror) = each((0s, -600_000), (100s, 900_000))
  var (tuner, sky) =
    start_with_defaults([first, Transmitter { ..dead_second, off_at }, moved_second])
  _ = fly(edit tuner, edit sky, 150s)
  tuner.point(2, moved_second.frequency + mirror)
  expect found_by(edit tuner, edit sky, 2, 151s).frequency is none
  expect_to_give(edit tuner, edit sky, moved_second, 160s)
}

test "the search goes on around a tip that's a little out" {
  var (tuner, sky) = start_with_defaults([first, dead_second, moved_second])
  _ = record(edit tuner, edit sky, 150s)
  tuner.point(2, 403_030_000)
  expect found_by(edit tuner, edit sky, 2, 240s).restarted
  expect_to_give(edit tuner, edit sky, moved_second, 250s)
}

test "a wrong tip doesn't stop the watch, and only lasts until the next packet" {
  again = Transmitter { id: 2, frequency: 402_730_000, on_at: 830_400ms }
  fading = fade(2, 100s, 690s)
  var (tuner, sky) =
    start_with_defaults([first, Transmitter { ..second, off_at: 800s }, again], [fading])
  expect record(edit tuner, edit sky, 150s).said() == [:lost(2)]
  tuner.point(2, nowhere)
  early = record(edit tuner, edit sky, 200s)
  expect sequences(early.packets, 1).size >= 44
  later = record(edit tuner, edit sky, 694s)
  expect early.notices == [] and later.notices == [] and senders(later.packets).has(2)
  _ = record(edit tuner, edit sky, 830s)
  expect found_by(edit tuner, edit sky, 2, 890s).restarted
}

test "a second tip replaces the first, for a balloon that was lost or was never heard" {
  var (tuner, sky) = start_with_defaults([
    first,
    Transmitter { ..dead_second, off_at: each(0s, 100s) },
    moved_second,
  ])
  _ = fly(edit tuner, edit sky, 150s)
  tuner.point(2, nowhere)
  expect not senders(fly(edit tuner, edit sky, 200s)).has(2)
  tuner.point(2, moved_second.frequency + each(-48_000, 48_000))
  expect senders(fly(edit tuner, edit sky, 235s)).has(2)
}

test "a wrong tip can be corrected, even while its look is under way" {
  (on_at, corrected_at, by) =
    each((130_110ms, 150s, 152s), (130_110ms, 151s, 175s), (130_400ms, 151s, 165s))
  var (tuner, sky) =
    start_with_defaults([first, dead_second, Transmitter { ..moved_second, on_at }])
  _ = fly(edit tuner, edit sky, 150s)
  tuner.point(2, nowhere)
  _ = fly(edit tuner, edit sky, corrected_at)
  tuner.point(2, 403_000_000)
  expect senders(record(edit tuner, edit sky, by).packets).has(2)
}

// A tip within the balloon's spread of the one before, with no packet between, is a repeat.

// Balloon 1 sends at the same time, on the mirror of the first look.
test "repeating a right tip finds a balloon whose mirror is busy" {
  var (tuner, sky) = start_with_defaults([
    first,
    dead_second,
    Transmitter { id: 2, frequency: 402_100_000, on_at: 130_110ms },
  ])
  _ = fly(edit tuner, edit sky, 150s)
  expect senders(record_and_point(edit tuner, edit sky, 280s, 1m, [(2, 402_100_000)]).packets)
    .has(2)
}

test "it does so for a balloon that was never heard too" {
  var (tuner, sky) =
    start_with_defaults([first, Transmitter { id: 2, frequency: 400_600_000, on_at: 20_100ms }])
  _ = fly(edit tuner, edit sky, 20s)
  expect senders(record_and_point(edit tuner, edit sky, 85s, 30s, [(2, 400_600_000)]).packets)
    .has(2)
}

test "the search goes on around tips that are a little out, and keep coming" {
  var (tuner, sky) = start_with_defaults([first, dead_second, moved_second])
  _ = fly(edit tuner, edit sky, 150s)
  for round in 0..9 {
    _ = record_and_point(edit tuner, edit sky, 160s + 10s * round, 10s, [
      (2, 403_030_000 + 1_000 * (round % 2)),
    ])
  }

  expect tuner.report(2)?.totals.restarts == 1
}

const spread = 20_000

type PaceMillis = Int where 50 <= it <= 25_000
type Error = Int where -spread <= it <= spread
type Wobble = Int where 0 <= it <= spread
type Wobbles = List<Wobble> where 1 <= it.size <= 3
type Way = Int where 0 <= it < 4

// Every tip is within the spread of the balloon, and of each other tip. The periods are short, so
// that a claim of the rationed search comes every 20 s.
test "however a tip is repeated, the search finds a balloon that's within its spread" (
  pace: PaceMillis,
  error: Error,
  wobbles: Wobbles,
  jammed: Way?,
  is_in_step: Bool,
  was_heard: Bool,
) {
  set_time_limit(120s)
  live = Transmitter { ..first, period: 200ms }
  before = Transmitter { ..dead_second, period: 200ms, off_at: if was_heard { 5s } else { 0s } }
  on_at = if is_in_step { 9_100ms } else { 9_200ms }
  sought = Transmitter { id: 2, frequency: 404_200_000, period: 200ms, on_at }
  mirrors: List<Int> = [-900_000, -600_000, 600_000, 900_000]
  mishaps = [jammed].filter_map(way => jam(sought.frequency + mirrors[try way], 0s, 1h))

  var tuner = following_with_own_periods([live])
  var sky = sky_of([live, before, sought], mishaps)
  tuner.follow(Balloon { id: 2, near: before.frequency, spread, longest_period: 200ms })
  _ = fly(edit tuner, edit sky, 10s)

  var round = 0
  while tuner.is_missing(2) {
    expect sky.time < if is_in_step and was_heard { 30m } else { 3m }
    wobble = wobbles[round % wobbles.size]
    tip = sought.frequency + error + if error > 0 { -wobble } else { wobble }
    _ = record_and_point(edit tuner, edit sky, sky.time + 1ms * pace, 1ms * pace, [(2, tip)])
    round += 1
  }
}
