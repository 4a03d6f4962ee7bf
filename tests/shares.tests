// What the search for missing balloons may cost the others. That's about an eighth of their
// packets, or one in fifty if it's rationed, as it is for a balloon that's watched or has long been
// unheard.
import ../flight {
  aloft, fly, following_with_own_periods, record, sequences, sky_of, start_with_defaults,
  start_with_own_periods,
}
import ../sky { Transmitter }
import ../tuner { Balloon, Heard }
import ./fixtures { dead_second, dead_third, fade, first, second, spaced, third }

test "a dead balloon costs the one it conflicted with an eighth, and nothing once it's forgotten" {
  var (tuner, sky) = aloft([first, Transmitter { ..second, on_at: 110ms, off_at: 30s }], 30s)
  expect sequences(fly(edit tuner, edit sky, 40s), 1).size >= 4
  expect 34 <= fly(edit tuner, edit sky, 80s).size <= 36
  expect tuner.forget(2) and not tuner.forget(2)
  expect tuner.track(2) is none and not tuner.is_missing(2)
  expect fly(edit tuner, edit sky, 100s).size == 20
}

// Eight dwells of 2 s take 16.71 s.
test "a balloon that sends in step with the search isn't silenced by it" {
  live = Transmitter { ..first, period: 16_710ms }
  var (tuner, sky) = start_with_own_periods([live])
  _ = fly(edit tuner, edit sky, live.period * 3)
  tuner.follow(Balloon { id: 2, near: second.frequency })
  heard = fly(edit tuner, edit sky, live.period * 103)
  expect heard.size >= 80 and heard.all(each => each.missed.total() <= 1)
}

type ShortMillis = Int where 100 <= it <= 300
type Dwells = Int where 2 <= it <= 17
type Slip = Int where 0 <= it <= 4_000
data Beat { longest: ShortMillis, dwells: Dwells, slip_micros: Slip, phase: u8 }

// The live balloon's period is close to a whole number of dwells, so that it keeps in step with
// any pattern that they have.
test "the search never costs a slower balloon two bursts in a row" (beat: Beat) {
  set_time_limit(120s)
  longest_period = 1ms * beat.longest
  dwell = longest_period * 65 / 64 + 56ms + 1us * beat.slip_micros
  period = dwell * each(8, beat.dwells)
  live = Transmitter { ..first, period }
  var (tuner, sky) = start_with_own_periods([live])
  _ = fly(edit tuner, edit sky, period * 2 + period * Int(beat.phase) / 256)
  tuner.follow(Balloon { id: 2, near: second.frequency, longest_period })
  heard = fly(edit tuner, edit sky, sky.time + period * 12)
  expect heard.size >= 6 and heard.all(each => each.missed.total() <= 1)
}

test "dead balloons together cost another one packet in fifty" {
  set_time_limit(120s)
  dead = [dead_second, dead_third].first_items(each(1, 2))
  var (tuner, sky) = start_with_defaults([first] + dead)
  log = record(edit tuner, edit sky, 3_710s)
  expect log.said() == dead.map(each => Heard.lost(each.id))
    and dead.all(each => tuner.is_missing(each.id))
  expect sequences(log.packets, 1).count(number => number >= 110) >= 3_525
}

type PeriodMillis = Int where 200 <= it <= 1_500
type LongestMillis = Int where 300 <= it <= 3_000
type Dead = Int where 1 <= it <= 3

// The dead balloons send between the live one's bursts, so their watches take nothing.
test "whatever the periods, a rationed search never has more than one packet in fifty" (
  millis: PeriodMillis,
  longest: LongestMillis,
  dead: Dead,
) {
  set_time_limit(120s)
  period = 1ms * millis
  live = Transmitter { ..first, period, on_at: 0s }
  others = List.filled_by(dead, i => Transmitter {
    ..spaced(i, from: second),
    period,
    on_at: period / 2,
    off_at: 60s,
  })

  var tuner = following_with_own_periods([live])
  var sky = sky_of([live] + others)
  for each in others {
    tuner.follow(Balloon {
      id: each.id,
      near: each.frequency,
      longest_period: max(period, 1ms * longest),
    })
  }

  while others.any(each => tuner.track(each.id)?.carrier is none) {
    expect sky.time < 60s
    _ = fly(edit tuner, edit sky, sky.time + 1s)
  }

  _ = fly(edit tuner, edit sky, 60s + period)
  var packets = tuner.report(1)?.totals.packets else panic("it's followed"), lost = 0
  for got in fly(edit tuner, edit sky, 60s + period * 400) {
    lost += got.missed.total()
    expect lost * 50 <= packets
    packets += 1
  }

  expect lost > 0 or period * 300 < 50ms * longest
}

test "dead balloons don't hold up the learning of a new one's period" {
  launched = Transmitter { ..first, on_at: 120_100ms }
  var (tuner, sky) = start_with_defaults([launched, dead_second, dead_third])
  expect tuner.forget(1)
  _ = fly(edit tuner, edit sky, 120s + 1s * each(0..5))
  tuner.follow(Balloon { id: 1, near: first.frequency })
  heard = fly(edit tuner, edit sky, 160s)
  expect heard.size >= 30 and heard[1..].all(each => each.missed.total() == 0)
}

// With nobody else to pay for it, the dead balloon's eighth dwell claims a long time.
test "a claim that's under way doesn't silence a balloon that's found" {
  var (tuner, sky) = start_with_defaults([first, dead_second], [fade(1, 100s, 10s * each(25..32))])
  expect tuner.forget(2)
  tuner.follow(Balloon { id: 2, near: second.frequency, longest_period: 20s })
  heard = fly(edit tuner, edit sky, 400s).filter(each => each.sent_at > 110s)
  expect heard.size >= 85 and heard[1..].all(each => each.missed.total() == 0)
}

// The later one begins in the block that ends the earlier one's packet, so it's only just caught.
test "a rationed search doesn't keep a balloon from being caught just after another" {
  behind = Transmitter { ..third, on_at: 100ms + 1ms * each(52, 53, 54) }
  var (tuner, sky) = start_with_defaults([first, dead_second, behind])
  _ = fly(edit tuner, edit sky, 110s)
  heard = fly(edit tuner, edit sky, 1_610s)
  expect sequences(heard, 1).size >= 1_470 and sequences(heard, 3).size >= 1_470
}

test "a silent balloon only takes its share from two that send close together" {
  set_time_limit(120s)
  (on_at, work, off_at, least) =
    each((180ms, 40ms, 100s, 970), (180ms, 40ms, 0s, 850), (153ms, 0ms, 0s, 850))
  var (tuner, sky) =
    start_with_defaults([first, Transmitter { ..second, on_at }, Transmitter { ..third, off_at }])
  _ = fly(edit tuner, edit sky, 800s)
  heard = record(edit tuner, edit sky, 1_800s, work).packets
  expect sequences(heard, 1).size >= least and sequences(heard, 2).size >= least
}

// Two bursts either plainly overlap, or don't at all. In between, one is only caught by luck.
type Gap = Int where 0 <= it <= 47_000 or 51_400 <= it <= 100_000
type Gaps = List<Gap> where 1 <= it.size <= 2
type Ease = Int where 0 <= it <= 45

// The silent one's bursts would overlap nobody's, so its watch takes nothing.
test "however close the live balloons send, and whatever the work, a search keeps to its share" (
  gaps: Gaps,
  is_back_to_back: Bool,
  ease: Ease,
  was_heard: Bool,
) {
  set_time_limit(120s)
  var live = List<Transmitter>(), on_at = 0ms
  for i, gap in [0] + gaps.map(each => if is_back_to_back { 51_400 + each % 4_000 } else { each }) {
    on_at += 1us * gap
    live.push(Transmitter { ..spaced(i), period: 500ms, on_at })
  }

  off_at = if was_heard { 40s } else { 0s }
  silent = Transmitter { ..third, period: 500ms, on_at: 350ms, off_at }
  var (tuner, sky) = start_with_defaults(live + [silent])
  while sky.time < 45s or live.any(each => tuner.track(each.id)?.carrier is none) {
    expect sky.time < 10m
    _ = fly(edit tuner, edit sky, sky.time + 5s)
  }

  var (alone, same_sky) = (copy tuner, copy sky)
  expect alone.forget(silent.id)
  (until, work) = (sky.time + 80s, 45ms - 1ms * ease)
  heard = record(edit tuner, edit sky, until, work).packets
  possible = record(edit alone, edit same_sky, until, work).packets

  // A claim that falls at either end takes five bursts more.
  for each in live {
    most = sequences(possible, each.id).size
    expect sequences(heard, each.id).size >= most - most / (if was_heard { 50 } else { 7 }) - 5
  }
}
