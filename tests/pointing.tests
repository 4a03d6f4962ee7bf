// A program can point the search for a missing or never-heard balloon at a frequency.
import ../flight {
  fly, following_with_defaults, record, senders, sequences, sky_of, start_giving_up,
  start_with_defaults,
}
import ../sky { Scenario, Sky, Transmitter }
import ../tuner { Balloon, Identity, PointingRefused, Reception, Tuner }
import ./fixtures { dead_second, fade, first, moved_second, nowhere, second, third }

// Returns the balloon's first packet, which has to come by that time.
fn found_by(edit tuner: Tuner, edit sky: Sky, id: Identity, until: Duration) -> Reception {
  record(edit tuner, edit sky, until).packets.first_where(each => each.packet.id == id)
    else panic("balloon {id} wasn't heard by {until}")
}

fn expect_to_give(edit tuner: Tuner, edit sky: Sky, sender: Transmitter, by: Duration) {
  last = record(edit tuner, edit sky, by).packets.last_where(each => each.packet.id == sender.id)
  expect last?.frequency is some(hertz) and (hertz - sender.frequency).abs() <= 200
}

test "a balloon that restarted far away is heard where it's pointed, and keeps its report" {
  var (tuner, sky) = start_with_defaults([first, dead_second, moved_second])
  _ = record(edit tuner, edit sky, 150s)
  tuner.point(2, 403_000_000)
  expect found_by(edit tuner, edit sky, 2, 153s).restarted
  expect_to_give(edit tuner, edit sky, moved_second, 160s)
  totals = tuner.report(2)?.totals else panic("it's followed")
  expect totals.restarts == 1 and totals.first_at is some(time) and time < 100s
}

test "so is one that restarted in step with another" {
  var (tuner, sky) =
    start_with_defaults([first, dead_second, Transmitter { ..moved_second, on_at: 130_110ms }])
  _ = record(edit tuner, edit sky, 150s)
  tuner.point(2, 403_000_000)
  expect found_by(edit tuner, edit sky, 2, 155s).restarted
}

test "a balloon that was followed in the wrong place is heard where it's pointed" {
  var tuner = following_with_defaults([first, second])
  var sky = sky_of([first, second, third])
  tuner.follow(Balloon { id: 3, near: 404_400_000 })
  _ = record(edit tuner, edit sky, 60s)
  expect tuner.report(3)?.state == :never_heard
  tuner.point(3, 404_550_000)
  found = found_by(edit tuner, edit sky, 3, 65s)
  expect not found.restarted and found.missed.total() == found.packet.sequence
}

test "pointing doesn't put off giving up, and is refused once the flight has ended" {
  var (tuner, sky) = start_giving_up(2, 60s, [first, dead_second])
  expect record(edit tuner, edit sky, 150s).said() == [:lost(2)]
  (report, track) = (tuner.report(2), tuner.track(2))
  tuner.point(2, 403_000_000)
  expect tuner.report(2) == report
  log = record(edit tuner, edit sky, 170s)
  expect log.said() == [:ended(2)] and 164s < log.notices[0].at < 166s and tuner.track(2) == track
  expect tuner.point(2, 403_000_000) fails PointingRefused.ended(2)
}

test "pointing is refused for a balloon that's tracked or isn't followed, and costs nothing" {
  var (tuner, sky) = start_with_defaults([first, second])
  _ = record(edit tuner, edit sky, 50s)
  expect tuner.point(1, 403_000_000) fails PointingRefused.tracked(1)
  expect tuner.point(9, 403_000_000) fails PointingRefused.not_followed(9)
  expect tuner.report(9) is none
  heard = record(edit tuner, edit sky, 100s).packets
  expect sequences(heard, 1).size == 50 and sequences(heard, 2).size == 50
}

test "a flight whose ending is still to be announced can't be pointed" {
  var tuner = Tuner(), sky = Sky(Scenario {})
  for id in [first.id, second.id] {
    tuner.follow(Balloon { id, near: nowhere, give_up_after: 1s })
  }

  while tuner.is_missing(1) { _ = fly(edit tuner, edit sky, sky.time + 1us) }
  expect tuner.point(2, nowhere) fails PointingRefused.ended(2)
  expect record(edit tuner, edit sky, 2s).said() == [:ended(2)]
}

test "a refusal says why" {
  expect "{PointingRefused.tracked(1)}" == "balloon 1 can't be pointed, since it's being tracked"
  expect "{PointingRefused.ended(2)}" == "balloon 2 can't be pointed, since its flight has ended"
  expect "{PointingRefused.not_followed(9)}"
    == "balloon 9 can't be pointed, since it isn't being followed"
}

test "each pointing has a look of one longest period, and the bursts in it are conflicts" {
  var (tuner, sky) = start_with_defaults([first, dead_second])
  for at in [105, 126, 147] {
    _ = fly(edit tuner, edit sky, 1s * at + 500ms)
    tuner.point(2, nowhere)
    heard = fly(edit tuner, edit sky, 1s * at + 5_500ms)
    expect sequences(heard, 1) == [at + 3, at + 4, at + 5] and heard[0].missed.conflict == 2
  }
}

test "a look takes the receiver even from a balloon that has been unheard for longer" {
  slow = Transmitter { ..third, period: 30s, on_at: 410ms }
  var tuner = following_with_defaults([dead_second])
  var sky = sky_of([slow, dead_second, Transmitter { ..moved_second, on_at: 110_400ms }])

  tuner.follow(Balloon { id: 3, near: slow.frequency, longest_period: 30s })
  _ = fly(edit tuner, edit sky, 120s)
  expect tuner.track(3)?.period == 30s and tuner.track(3)?.heard_at == 90_410ms
  expect tuner.report(2)?.state == :missing and tuner.track(2)?.heard_at == 99_400ms
  tuner.point(2, moved_second.frequency)
  expect senders(fly(edit tuner, edit sky, 121s)) == [2]
}

// Both of the old times are in step with the new one.
test "a look takes the receiver from every watch" {
  also_dead = Transmitter { ..third, on_at: 400ms, off_at: 100s }
  var (tuner, sky) = start_with_defaults([dead_second, also_dead, moved_second])
  _ = fly(edit tuner, edit sky, 1s * each(150..154))
  tuner.point(2, moved_second.frequency)
  expect senders(fly(edit tuner, edit sky, sky.time + 1s)) == [2]
}

test "a look ends when its balloon is heard, is forgotten or has ended" {
  var tuner = following_with_defaults([first])
  var sky = sky_of([first, second])
  _ = fly(edit tuner, edit sky, 10_200ms)
  (id, give_up_after) = each((u16(2), 1h), (u16(3), 1h), (u16(4), 1s))
  tuner.follow(Balloon { id, near: nowhere, longest_period: 1m, give_up_after })
  tuner.point(id, if id == 2 { second.frequency } else { nowhere })
  _ = fly(edit tuner, edit sky, 11_500ms)
  if id == 3 { expect tuner.forget(3) }
  expect sequences(fly(edit tuner, edit sky, 15s), 1) == [12, 13, 14]
}

test "a pointing is forgotten with its balloon" {
  var (tuner, sky) = start_with_defaults([first, dead_second])
  _ = fly(edit tuner, edit sky, 110s)
  tuner.point(2, nowhere)
  expect tuner.forget(2)
  tuner.follow(Balloon { id: 2, near: second.frequency })
  expect sequences(fly(edit tuner, edit sky, 113s), 1) == [110, 111, 112]
}

// Follows balloons 2 and 3 in the wrong place. Both send in step with balloon 1.
fn hidden_pair() -> (Tuner, Sky) {
  hidden = [second, third].map(each => Transmitter { ..each, on_at: first.on_at })
  var tuner = following_with_defaults([first])
  var sky = sky_of([first] + hidden)
  _ = fly(edit tuner, edit sky, 10_500ms)
  for each in hidden {
    tuner.follow(Balloon { id: each.id, near: nowhere }) catch e { panic("{e}") }
  }

  (tuner, sky)
}

test "a look cuts short a search's dwell" {
  var (tuner, sky) = hidden_pair()
  expect fly(edit tuner, edit sky, 11s) == []
  tuner.point(2, nowhere)
  expect senders(fly(edit tuner, edit sky, 15s)) == [1, 1]
}

test "a pointing doesn't cut a look short, even its own balloon's" {
  var (tuner, sky) = hidden_pair()
  tuner.point(3, third.frequency)
  expect fly(edit tuner, edit sky, 11s) == []
  tuner.point(each(u16(2), u16(3)), nowhere)
  expect senders(fly(edit tuner, edit sky, 12s)) == [3]
}

// The second look waits until balloon 1, which lost a burst to the first, has been heard.
test "balloons that are pointed together each have one look, and the first keeps its place" {
  var (tuner, sky) = hidden_pair()
  tuner.point(2, nowhere)
  tuner.point(3, third.frequency)
  tuner.point(2, second.frequency)
  expect senders(fly(edit tuner, edit sky, 14s)) == [2, 1, 3]
}

// The look tunes from above with the low filter, unless another way has worked for this balloon.
test "a balloon that's pointed at its mirror is given its real frequency" {
  (off_at, mirror) = each((0s, -600_000), (100s, 900_000))
  var (tuner, sky) =
    start_with_defaults([first, Transmitter { ..dead_second, off_at }, moved_second])
  _ = fly(edit tuner, edit sky, 150s)
  tuner.point(2, moved_second.frequency + mirror)
  expect found_by(edit tuner, edit sky, 2, 151s).frequency is none
  expect_to_give(edit tuner, edit sky, moved_second, 160s)
}

test "the search goes on around a tip that's a little out" {
  var (tuner, sky) = start_with_defaults([first, dead_second, moved_second])
  _ = record(edit tuner, edit sky, 150s)
  tuner.point(2, 403_030_000)
  expect found_by(edit tuner, edit sky, 2, 240s).restarted
  expect_to_give(edit tuner, edit sky, moved_second, 250s)
}

test "a wrong tip doesn't stop the watch, and only lasts until the next packet" {
  again = Transmitter { id: 2, frequency: 402_730_000, on_at: 830_400ms }
  fading = fade(2, 100s, 690s)
  var (tuner, sky) =
    start_with_defaults([first, Transmitter { ..second, off_at: 800s }, again], [fading])
  expect record(edit tuner, edit sky, 150s).said() == [:lost(2)]
  tuner.point(2, nowhere)
  early = record(edit tuner, edit sky, 200s)
  expect sequences(early.packets, 1).size >= 44
  later = record(edit tuner, edit sky, 694s)
  expect early.notices == [] and later.notices == [] and senders(later.packets).has(2)
  _ = record(edit tuner, edit sky, 830s)
  expect found_by(edit tuner, edit sky, 2, 890s).restarted
}

test "a second tip replaces the first, for a balloon that was lost or was never heard" {
  var (tuner, sky) = start_with_defaults([
    first,
    Transmitter { ..dead_second, off_at: each(0s, 100s) },
    moved_second,
  ])
  _ = fly(edit tuner, edit sky, 150s)
  tuner.point(2, nowhere)
  expect not senders(fly(edit tuner, edit sky, 200s)).has(2)
  tuner.point(2, moved_second.frequency + each(-48_000, 48_000))
  expect senders(fly(edit tuner, edit sky, 235s)).has(2)
}

test "a look and the search after it are extra to the one packet in fifty" {
  set_time_limit(120s)
  var (tuner, sky) = start_with_defaults([first, dead_second])
  _ = fly(edit tuner, edit sky, 110_500ms)
  var heard = 0
  for _ in 0..50 {
    tuner.point(2, nowhere)
    heard += fly(edit tuner, edit sky, sky.time + 20s).size
  }

  // The looks take 100 of the thousand, and the search has its share of the rest.
  expect 900 - 900 / 50 <= heard <= 900 - 900 / 100
}
