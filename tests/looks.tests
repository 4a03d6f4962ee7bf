// The look that follows a pointing: when it begins, how long it lasts and what it costs the others.
import ../flight {
  fly, following_with_defaults, following_with_own_periods, record_and_point, senders, sequences,
  sky_of, start_giving_up, start_with_defaults, start_with_own_periods, unheard,
}
import ../radio { Frequency, Radio }
import ../sky { Sky, Transmitter }
import ../tuner { Balloon, Identity, Missed, Tuner }
import ./fixtures {
  dead_second, dead_third, fade, first, jam, moved_second, nowhere, second, spaced, third,
}
import ./spy { Spy }

const short_lived = Transmitter { ..second, off_at: 20s }

test "a look waits for a burst that's under way, and begins as soon as that ends" {
  var (tuner, sky) = start_with_defaults([
    first,
    short_lived,
    Transmitter { id: 2, frequency: nowhere, on_at: 30_160ms },
  ])
  _ = fly(edit tuner, edit sky, 30_100ms + 4ms * each(0..12))
  tuner.point(2, nowhere)
  expect senders(fly(edit tuner, edit sky, 30_220ms)) == [1, 2]
}

test "a look doesn't wait for a burst that's still to come" {
  var (tuner, sky) = start_with_defaults([
    first,
    short_lived,
    Transmitter { id: 2, frequency: nowhere, on_at: 30_090ms },
  ])
  _ = fly(edit tuner, edit sky, 30_084ms)
  tuner.point(2, nowhere)
  expect senders(fly(edit tuner, edit sky, 30_220ms)) == [2]
}

test "a look waits for a burst that began while the program was working on a notice" {
  var (tuner, sky) = start_with_defaults([first, Transmitter { ..short_lived, on_at: 20ms }])
  _ = fly(edit tuner, edit sky, 24s)
  expect (with Radio = edit sky { tuner.listen(5s) }) == :lost(2)
  sky.pass(45ms)
  tuner.point(2, nowhere)
  expect sequences(fly(edit tuner, edit sky, 28s), 1) == [24, 27]
}

// The third one's watch has the receiver decide again in the middle of the second one's burst.
test "a look waits for a watched burst, even its own balloon's" {
  behind = Transmitter { ..third, on_at: 470ms, off_at: 20s }
  fading = fade(2, 20s, 100s)
  var (tuner, sky) = start_with_defaults([second, behind], [fading])
  _ = fly(edit tuner, edit sky, 101_400ms + 3_200us * each(0..15))
  pause = each(0ms, 45ms)
  sky.pass(pause)
  var (pointed, same_sky) = (copy tuner, copy sky)
  pointed.point(each(second.id, behind.id), nowhere)

  // During a search, a pause can cost the burst even with no pointing.
  heard = fly(edit pointed, edit same_sky, 101_600ms)
  expect heard == fly(edit tuner, edit sky, 101_600ms)
  expect sequences(heard, 2) == [101] or pause > 0s
}

// The later one begins in the block that ends the earlier one's packet, so it's written off first.
test "a look waits for a burst that was only just caught" {
  behind = Transmitter { ..third, on_at: 152ms }
  var (tuner, sky) = start_with_defaults([first, short_lived, behind])
  _ = fly(edit tuner, edit sky, 30s)
  for at in 30..40 {
    _ = fly(edit tuner, edit sky, 1s * at + 170ms)
    var (pointed, same_sky) = (copy tuner, copy sky)
    pointed.point(2, nowhere)
    until = 1s * at + 300ms
    expect fly(edit pointed, edit same_sky, until) == fly(edit tuner, edit sky, until)
  }
}

// With its other side jammed, the first one is heard on the same tuning again and again.
test "a look waits for just one burst, even if the next one's window is open by then" {
  busy = Transmitter { ..first, period: 60ms }
  jams = [jam(first.frequency - 600_000, 0s, 1h), jam(first.frequency - 900_000, 0s, 1h)]
  var tuner = Tuner(), sky = sky_of([busy], jams)
  tuner.follow(Balloon { id: 1, near: busy.frequency, longest_period: busy.period })
  _ = fly(edit tuner, edit sky, 10s + 70ms * each(0..10))
  expect tuner.track(1)?.period is not none and tuner.track(1)?.carrier is none
  tuner.follow(Balloon { id: 2, near: second.frequency })
  tuner.point(2, nowhere)
  expect fly(edit tuner, edit sky, sky.time + 2s).size <= 1
}

// The new one is in step with the first, and one claim of 20 s uses up its allowance.
test "looks that cut short the learning of a period don't lose that balloon" {
  hidden = Transmitter { ..third, on_at: 30_100ms }
  var tuner = following_with_defaults([first, short_lived])
  var sky = sky_of([first, short_lived, hidden])
  _ = fly(edit tuner, edit sky, 30s)
  tuner.follow(Balloon { id: 3, near: hidden.frequency, longest_period: 20s })
  tuner.point(3, hidden.frequency)
  expect senders(fly(edit tuner, edit sky, 30_500ms)) == [3]
  for _ in 0..each(1, 8) {
    tuner.point(2, nowhere)
    _ = fly(edit tuner, edit sky, sky.time + 2_200ms)
  }

  _ = fly(edit tuner, edit sky, sky.time + 5s)
  expect tuner.report(3)?.state == :tracked and tuner.track(3)?.period == 1s
}

// The slow one loses its burst at 60.1 s to the first look, and fades before the next if at all.
test "a look waits until a balloon that lost a burst to the last is heard or goes missing" {
  (fades_at, found_at) = each((1h, 70_400ms), (65s, 110_400ms))
  slow = Transmitter { ..first, period: 10s }
  hidden = Transmitter { ..third, on_at: 400ms }
  fading = fade(1, fades_at, 2h)
  var tuner = following_with_own_periods([slow])
  var sky = sky_of([slow, hidden], [fading])
  _ = fly(edit tuner, edit sky, 59s)
  tuner.follow(Balloon { id: 2, near: second.frequency, longest_period: 2s })
  tuner.point(2, nowhere)
  _ = fly(edit tuner, edit sky, 60_500ms)

  // This one's dwell holds up the search, so only a look can find balloon 3.
  expect tuner.forget(2)
  tuner.follow(Balloon { id: 2, near: nowhere, longest_period: 2m })
  tuner.follow(Balloon { id: 3, near: nowhere })
  tuner.point(3, hidden.frequency)
  heard = fly(edit tuner, edit sky, 120s)
  expect heard.first_where(each => each.packet.id == 3)?.sent_at == found_at
}

// A look leaves the live one a gap of two bursts, and no claim of the search falls in this time.
test "an unheard balloon's next look begins as soon as ten of its longest periods are up" {
  var (tuner, sky) = start_with_defaults([first, short_lived])
  _ = fly(edit tuner, edit sky, 25_500ms)
  tuner.point(2, nowhere)
  _ = fly(edit tuner, edit sky, 1s * each(26, 30, 45))
  tuner.point(2, nowhere)
  heard =
    fly(edit tuner, edit sky, 70s).filter(each => each.sent_at > 29s and each.missed.total() > 0)
  expect heard.map(each => (each.sent_at, each.missed.total())) == [(48_100ms, 2)]
}

test "a look doesn't wait for the ten periods if its balloon has been heard since the last" {
  brief = Transmitter { id: 2, frequency: nowhere, on_at: 30_400ms, off_at: 33s }
  hidden = Transmitter { id: 2, frequency: 404_000_000, on_at: 39_100ms }
  var (tuner, sky) = start_with_defaults([first, short_lived, brief, hidden])
  _ = fly(edit tuner, edit sky, 30s)
  tuner.point(2, nowhere)
  _ = fly(edit tuner, edit sky, 39s)
  tuner.point(2, hidden.frequency)
  expect senders(fly(edit tuner, edit sky, 40s)) == [2]
}

type PeriodMillis = Int where 200 <= it <= 700
type Millis = Int where 0 <= it <= 3_000
data Neighbor { period: PeriodMillis, phase: u8, dies: Bool }
type Neighbors = List<Neighbor> where it.size <= 3

fn expect_a_whole_look(neighbors: Neighbors, tip: Frequency, at: Millis, was_heard: Bool) {
  others = List.filled_by(neighbors.size, i => Transmitter {
    ..spaced(i),
    id: u16(3 + i),
    period: 1ms * neighbors[i].period,
    on_at: 3ms * Int(neighbors[i].phase),
    off_at: if neighbors[i].dies { 12s } else { none },
  })

  sought = Transmitter { ..second, period: 500ms, off_at: if was_heard { 6s } else { 0s } }
  var (tuner, sky) = start_with_own_periods([sought] + others)
  while sky.time < 15s or not tuner.is_missing(2) {
    expect sky.time < 1m
    _ = fly(edit tuner, edit sky, sky.time + 1s)
  }

  _ = fly(edit tuner, edit sky, sky.time + 1ms * at)
  pointed_at = sky.time
  tuner.point(2, tip)
  var spy = Spy(sky)
  with Radio = edit spy {
    while Radio.now() < pointed_at + 1s { _ = tuner.listen(10ms) }
  }

  // A burst's window is about 70 ms long, and a little longer after some have been missed. A long
  // run can draw a look that waits for two bursts and so fails here, as README.md's limits say.
  starts = List.filled_by(90, i => pointed_at + 1ms * i)
  expect starts.any(
    from => List.filled_by(11, i => from + 50ms * i).all(time => spy.listened_for(tip, time))
  )
}

test "in any company, a look is heard from the end of one burst for a whole longest period" (
  neighbors: Neighbors,
  tip: Frequency,
  at: Millis,
  was_heard: Bool,
) {
  set_time_limit(120s)
  expect_a_whole_look(neighbors, tip, at, was_heard)
}

// A generated flight found this. The search is already tuned there, so the look needs no retune.
test "a look is heard on the tuning that the search was using" {
  expect_a_whole_look([], second.frequency, 266, false)
}

// A generated flight found this. The tip is near enough to be heard during the watched burst too.
test "a look is whole after a watched burst that hears its tip" {
  expect_a_whole_look([Neighbor { period: 647, phase: 0, dies: false }], 402_692_199, 2_363, true)
}

// Balloon 1's next burst would otherwise be lost to the search's eighth dwell.
test "a look is a claim, so the next claim waits" {
  slow = Transmitter { ..first, period: 5s }
  var (tuner, sky) = start_with_own_periods([slow])
  _ = fly(edit tuner, edit sky, 20s)
  tuner.follow(Balloon { id: 2, near: second.frequency })
  expect fly(edit tuner, edit sky, 34s).last()?.sent_at == 30_100ms
  tuner.point(2, nowhere)
  expect fly(edit tuner, edit sky, 41s).map(each => (each.sent_at, each.missed))
    == [(40_100ms, Missed { conflict: 1 })]
}

test "a dwell that a look cuts short is made again on the same channel" {
  (is_cut_short, heard_at) = each((false, 5_400ms), (true, 7_400ms))
  astray = Transmitter { ..second, frequency: 402_712_000, period: 2s, on_at: 1_400ms }
  var tuner = Tuner(), sky = sky_of([astray])
  tuner.follow(Balloon { id: 2, near: second.frequency })
  expect fly(edit tuner, edit sky, 4_500ms) == []
  if is_cut_short {
    tuner.follow(Balloon { id: 3, near: third.frequency })
    tuner.point(3, nowhere)
  }

  expect fly(edit tuner, edit sky, 10s).first()?.sent_at == heard_at
}

test "looks are spaced by the measured period, if that's above the longest period" {
  var (tuner, sky) =
    start_with_defaults([first, Transmitter { ..second, period: 3s, off_at: 100s }])
  var heard = fly(edit tuner, edit sky, 150_500ms)
  heard.append(record_and_point(edit tuner, edit sky, 250s, 1s, [(2, nowhere)]).packets)
  expect unheard(heard, 1, 150, 250) == [151, 152, 153, 181, 182, 183, 211, 212, 213, 241, 242, 243]
}

// The second look has to wait for balloon 1, so balloon 3 is found on its turn at the search.
test "a balloon with no period is taken to have lost a burst to a look" {
  slow = Transmitter { ..first, period: 10s }
  var tuner = following_with_own_periods([slow])
  var sky = sky_of([slow, third])
  _ = fly(edit tuner, edit sky, 1s)
  tuner.follow(Balloon { id: 2, near: second.frequency })
  tuner.follow(Balloon { id: 3, near: 404_000_000 })
  tuner.point(2, nowhere)
  tuner.point(3, third.frequency)
  expect fly(edit tuner, edit sky, 10s).first_where(each => each.packet.id == 3)?.sent_at == 5_700ms
}

// Only a claim can hear balloon 3. A look cuts short the first, and has to leave the second alone.
test "looks don't cut short the same claim twice" {
  set_time_limit(120s)
  hidden = Transmitter { ..third, period: 30s, on_at: 50_100ms }
  var tuner = following_with_defaults([first])
  var sky = sky_of([first, hidden])
  _ = fly(edit tuner, edit sky, 10s)
  tuner.follow(Balloon { id: 2, near: second.frequency })
  tuner.follow(Balloon { id: 3, near: hidden.frequency, longest_period: 30s })
  heard = record_and_point(edit tuner, edit sky, 780s, 1s, [(2, nowhere)]).packets
  expect heard.first_where(each => each.packet.id == 3)?.sent_at == 770_100ms
}

// How long a look lasts, what it takes the receiver from, and the order of looks.

test "each pointing has a look of one longest period, and the bursts in it are conflicts" {
  var (tuner, sky) = start_with_defaults([first, dead_second])
  for at in [105, 126, 147] {
    _ = fly(edit tuner, edit sky, 1s * at + 500ms)
    tuner.point(2, nowhere)
    heard = fly(edit tuner, edit sky, 1s * at + 5_500ms)
    expect sequences(heard, 1) == [at + 3, at + 4, at + 5] and heard[0].missed.conflict == 2
  }
}

test "a look takes the receiver even from a balloon that has been unheard for longer" {
  slow = Transmitter { ..third, period: 30s, on_at: 410ms }
  var tuner = following_with_defaults([dead_second])
  var sky = sky_of([slow, dead_second, Transmitter { ..moved_second, on_at: 110_400ms }])

  tuner.follow(Balloon { id: 3, near: slow.frequency, longest_period: 30s })
  _ = fly(edit tuner, edit sky, 120s)
  expect tuner.track(3)?.period == 30s and tuner.track(3)?.heard_at == 90_410ms
  expect tuner.report(2)?.state == :missing and tuner.track(2)?.heard_at == 99_400ms
  tuner.point(2, moved_second.frequency)
  expect senders(fly(edit tuner, edit sky, 121s)) == [2]
}

// Both of the old times are in step with the new one.
test "a look takes the receiver from every watch" {
  also_dead = Transmitter { ..third, on_at: 400ms, off_at: 100s }
  var (tuner, sky) = start_with_defaults([dead_second, also_dead, moved_second])
  _ = fly(edit tuner, edit sky, 1s * each(150..154))
  tuner.point(2, moved_second.frequency)
  expect senders(fly(edit tuner, edit sky, sky.time + 1s)) == [2]
}

test "a look ends when its balloon is heard, is forgotten or has ended" {
  var tuner = following_with_defaults([first])
  var sky = sky_of([first, second])
  _ = fly(edit tuner, edit sky, 10_200ms)
  (id, give_up_after) = each((u16(2), 1h), (u16(3), 1h), (u16(4), 1s))
  tuner.follow(Balloon { id, near: nowhere, longest_period: 1m, give_up_after })
  tuner.point(id, if id == 2 { second.frequency } else { nowhere })
  _ = fly(edit tuner, edit sky, 11_500ms)
  if id == 3 { expect tuner.forget(3) }
  expect sequences(fly(edit tuner, edit sky, 15s), 1) == [12, 13, 14]
}

test "a look and the search after it are extra to the one packet in fifty" {
  set_time_limit(120s)
  var (tuner, sky) = start_with_defaults([first, dead_second])
  _ = fly(edit tuner, edit sky, 110_500ms)
  var heard = 0
  for _ in 0..50 {
    tuner.point(2, nowhere)
    heard += fly(edit tuner, edit sky, sky.time + 20s).size
  }

  // The looks take 100 of the thousand, and the search has its share of the rest.
  expect 900 - 900 / 50 <= heard <= 900 - 900 / 100
}

// Follows balloons 2 and 3 in the wrong place. Both send in step with balloon 1.
fn hidden_pair() -> (Tuner, Sky) {
  hidden = [second, third].map(each => Transmitter { ..each, on_at: first.on_at })
  var tuner = following_with_defaults([first])
  var sky = sky_of([first] + hidden)
  _ = fly(edit tuner, edit sky, 10_500ms)
  for each in hidden {
    tuner.follow(Balloon { id: each.id, near: nowhere }) catch e { panic("{e}") }
  }

  (tuner, sky)
}

test "a look cuts short a search's dwell" {
  var (tuner, sky) = hidden_pair()
  expect fly(edit tuner, edit sky, 11s) == []
  tuner.point(2, nowhere)
  expect senders(fly(edit tuner, edit sky, 15s)) == [1, 1]
}

test "a pointing doesn't cut a look short, even its own balloon's" {
  var (tuner, sky) = hidden_pair()
  tuner.point(3, third.frequency)
  expect fly(edit tuner, edit sky, 11s) == []
  tuner.point(each(u16(2), u16(3)), nowhere)
  expect senders(fly(edit tuner, edit sky, 12s)) == [3]
}

// The second look waits until balloon 1, which lost a burst to the first, has been heard.
test "balloons that are pointed together each have one look, and the first keeps its place" {
  var (tuner, sky) = hidden_pair()
  tuner.point(2, nowhere)
  tuner.point(3, third.frequency)
  tuner.point(2, second.frequency)
  expect senders(fly(edit tuner, edit sky, 14s)) == [2, 1, 3]
}

// A program that passes on a scanner's sweeps points a balloon again and again.

test "a dead balloon that's pointed every second leaves a live one most of its packets" {
  var (tuner, sky) = start_with_defaults([first, dead_second])
  _ = fly(edit tuner, edit sky, 150s)
  log = record_and_point(edit tuner, edit sky, 450s, 1s, [(2, 403_000_000)])
  expect sequences(log.packets, 1).size >= 240
}

test "a balloon that faded is found again while another is pointed every second" {
  fading = fade(1, 140s, 165s)
  var (tuner, sky) = start_giving_up(1, 60s, [first, dead_second], [fading])
  _ = fly(edit tuner, edit sky, 150s)
  log = record_and_point(edit tuner, edit sky, 450s, 1s, [(2, 403_000_000)])
  expect log.packets[0].sent_at < 175s and not log.said().has(:ended(1))
}

test "wrong tips every second don't stop a balloon's own watch" {
  var (tuner, sky) = start_with_defaults([first, second], [fade(2, 100s, 200s)])
  _ = fly(edit tuner, edit sky, 150s)
  expect senders(record_and_point(edit tuner, edit sky, 206s, 1s, [(2, 403_000_000)]).packets)
    .has(2)
}

test "looks that keep in step with a slow balloon leave it every second packet" {
  slow = Transmitter { ..first, period: 20s }
  var tuner = following_with_defaults([dead_second])
  var sky = sky_of([slow, dead_second])
  tuner.follow(Balloon { id: 1, near: slow.frequency, longest_period: 20s })
  _ = fly(edit tuner, edit sky, 399s)
  log = record_and_point(edit tuner, edit sky, 999s, 1s, [(2, 403_000_000)])
  expect sequences(log.packets, 1).size >= 14
}

test "two balloons that are pointed every second each have their looks" {
  var (tuner, sky) = start_with_defaults([first, dead_second, moved_second, dead_third])
  _ = fly(edit tuner, edit sky, 150s)
  heard = record_and_point(edit tuner, edit sky, 750s, 1s, [(2, 403_000_000), (3, nowhere)]).packets
  expect heard.any(each => each.packet.id == 2 and each.sent_at < 160s)
  expect sequences(heard, 1).size >= 470
}

type PaceMillis = Int where 10 <= it <= 4_000
type LongestMillis = Int where 200 <= it <= 600
type Longests = List<LongestMillis> where 1 <= it.size <= 3
type LiveMillis = Int where 200 <= it <= 4_000

// Follows balloons that never send, and returns a tip for each.
fn follow_silent(edit tuner: Tuner, longests: [Duration]) -> List<(Identity, Frequency)> {
  List.filled_by(longests.size, i => {
    id = u16(10 + i)
    tuner.follow(Balloon { id, near: nowhere, longest_period: longests[i] }) catch e {
      panic("{e}")
    }

    (id, nowhere)
  })
}

test "however silent balloons are pointed, each takes one look in ten of its longest periods" (
  longests: Longests,
  pace: PaceMillis,
  millis: LiveMillis,
) {
  set_time_limit(120s)
  live = Transmitter { ..first, period: 1ms * millis }
  var (tuner, sky) = start_with_own_periods([live])
  _ = fly(edit tuner, edit sky, live.period * 3)
  tips = follow_silent(edit tuner, longests.map(each => 1ms * each))
  heard = record_and_point(edit tuner, edit sky, sky.time + 60s, 1ms * pace, tips).packets

  // A dwell costs the bursts that come within 150 ms more than a longest period.
  costs = longests.map(each => (each + 150).ceil_div(millis))
  worst = costs.max() else panic("there's at least one")
  looks = List.filled_by(longests.size, i => costs[i] * (6_000 / longests[i] + 1)).sum()
  claims = worst * (60_000 / (8 * (longests.min() else panic("there's at least one"))) + 1)
  expect heard.size >= max(60_000 / millis - looks - claims, 60_000 / millis / (2 * worst + 1))

  // A look can follow a claim of the search, but not another look.
  expect heard.all(each => each.missed.total() <= 2 * worst)
}

type Silent = Int where 1 <= it <= 12
type Tenths = Int where 2 <= it <= 40

// Ten silent balloons have looks enough to fill all the time, and a period of 2 s or 4 s keeps in
// step with the looks of one.
test "however silent balloons are pointed, another is found after its launch or a fade" (
  silent: Silent,
  pace: PaceMillis,
  tenths: Tenths,
  phase: u8,
  was_heard: Bool,
) {
  set_time_limit(120s)
  period = each(2s, 100ms * tenths)
  sought = Transmitter { ..first, period, on_at: period * Int(phase) / 256 }
  fading = fade(1, if was_heard { period * 3 } else { 0s }, period * 12)

  var (tuner, sky) = start_with_own_periods([sought], [fading])
  _ = fly(edit tuner, edit sky, period * 10)
  tips = follow_silent(edit tuner, List.filled(silent, 200ms))

  // It may need four turns at the search, and each turn may have to wait for a round of looks.
  while tuner.is_missing(1) {
    expect sky.time < fading.until + (3_500ms * (silent + 1) + period) * 4
    _ = record_and_point(edit tuner, edit sky, sky.time + 1ms * pace, 1ms * pace, tips)
  }
}
