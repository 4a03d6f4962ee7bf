// The search keeps to its share beside balloons that send close together, and while the program
// works after each packet.
import ../flight { fly, record, sequences, start_with_defaults }
import ../sky { Transmitter }
import ./fixtures { first, second, spaced, third }

test "a silent balloon only takes its share from two that send close together" {
  set_time_limit(120s)
  (on_at, work, off_at, least) =
    each((180ms, 40ms, 100s, 970), (180ms, 40ms, 0s, 850), (153ms, 0ms, 0s, 850))
  var (tuner, sky) =
    start_with_defaults([first, Transmitter { ..second, on_at }, Transmitter { ..third, off_at }])
  _ = fly(edit tuner, edit sky, 800s)
  heard = record(edit tuner, edit sky, 1_800s, work).packets
  expect sequences(heard, 1).size >= least and sequences(heard, 2).size >= least
}

// Two bursts either plainly overlap, or don't at all. In between, one is only caught by luck.
type Gap = Int where 0 <= it <= 47_000 or 51_400 <= it <= 100_000
type Gaps = List<Gap> where 1 <= it.size <= 2
type Ease = Int where 0 <= it <= 45

// The silent one's bursts would overlap nobody's, so its watch takes nothing.
test "however close the live balloons send, and whatever the work, a search keeps to its share" (
  gaps: Gaps,
  is_back_to_back: Bool,
  ease: Ease,
  was_heard: Bool,
) {
  set_time_limit(120s)
  var live = List<Transmitter>(), on_at = 0ms
  for i, gap in [0] + gaps.map(each => if is_back_to_back { 51_400 + each % 4_000 } else { each }) {
    on_at += 1us * gap
    live.push(Transmitter { ..spaced(i), period: 500ms, on_at })
  }

  off_at = if was_heard { 40s } else { 0s }
  silent = Transmitter { ..third, period: 500ms, on_at: 350ms, off_at }
  var (tuner, sky) = start_with_defaults(live + [silent])
  while sky.time < 45s or live.any(each => tuner.track(each.id)?.carrier is none) {
    expect sky.time < 10m
    _ = fly(edit tuner, edit sky, sky.time + 5s)
  }

  var (alone, same_sky) = (copy tuner, copy sky)
  expect alone.forget(silent.id)
  (until, work) = (sky.time + 80s, 45ms - 1ms * ease)
  heard = record(edit tuner, edit sky, until, work).packets
  possible = record(edit alone, edit same_sky, until, work).packets

  // A claim that falls at either end takes five bursts more.
  for each in live {
    most = sequences(possible, each.id).size
    expect sequences(heard, each.id).size >= most - most / (if was_heard { 50 } else { 7 }) - 5
  }
}
