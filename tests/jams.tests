// A balloon that's jammed from its other side can be heard, but can't be told from its mirror.
import ../flight { fly, sequences, sky_of, start_with_defaults }
import ../radio { Frequency }
import ../sky { Mishap, Transmitter }
import ../tuner { Balloon, Tuner }
import ./fixtures { fade, first, jam }

test "a balloon that's jammed from its other side keeps most of its packets" {
  var (tuner, sky) =
    start_with_defaults([first], [jam(400_600_000, 0s, 600s), jam(400_300_000, 0s, 600s)])
  heard = fly(edit tuner, edit sky, 600s)
  expect heard.size >= 520 and heard.all(each => each.frequency is none)
}

test "a jammed balloon gets its frequency once the jams end" {
  var (tuner, sky) =
    start_with_defaults([first], [jam(400_600_000, 0s, 300s), jam(400_300_000, 0s, 300s)])
  expect fly(edit tuner, edit sky, 360s).last()?.frequency is not none
}

// Both of the mirrors below have to be in the band, to be jammed. The one above needn't be.
type Channel = Frequency where 400_800_000 <= it <= 406_099_000
type PeriodMillis = Int where 150 <= it <= 400

test "after one round of tries, a jam costs one burst in ten, until it ends" (
  channel: Channel,
  millis: PeriodMillis,
) {
  set_time_limit(120s)
  period = 1ms * millis
  jams = [jam(channel - 600_000, 0s, period * 140), jam(channel - 900_000, 0s, period * 140)]
  var (tuner, sky) =
    start_with_defaults([Transmitter { ..first, frequency: channel, period }], jams)
  heard = fly(edit tuner, edit sky, period * 140)
  expect heard.all(each => each.frequency is none)

  // The first round is four dwells of 2.1 s.
  lost =
    List.filled_by(139, i => i).filter(i => period * i > 8_500ms and not sequences(heard, 1).has(i))
  for i in 1..lost.size { expect lost[i] - lost[i - 1] >= 10 }
  expect fly(edit tuner, edit sky, period * 162).last()?.frequency is not none
}

test "whichever way comes clear first, it's tried within forty bursts" {
  // These are heard from above, from above at the top of the band, and from below in a mirror.
  (near, real, toward) = each(
    (401_200_000, 401_200_000, -1),
    (405_800_000, 405_800_000, -1),
    (400_600_000, 401_200_000, 1),
  )

  cleared_at = 1s * each(30, 40, 50, 60)
  (freed, kept) = each((600_000, 900_000), (900_000, 600_000))
  mishaps: List<Mishap> = [
    jam(real + toward * freed, 0s, cleared_at),
    jam(real + toward * kept, 0s, 1h),
  ]
  var tuner = Tuner()
  var sky = sky_of([Transmitter { ..first, frequency: real }], mishaps)
  tuner.follow(Balloon { id: 1, near })
  expect fly(edit tuner, edit sky, cleared_at).all(each => each.frequency is none)
  expect fly(edit tuner, edit sky, cleared_at + 40s).last()?.frequency is not none
}

test "a jammed balloon that goes missing doesn't pay for another round" {
  fading = fade(1, 30s, 50s)
  var (tuner, sky) =
    start_with_defaults([first], [jam(400_600_000, 0s, 1h), jam(400_300_000, 0s, 1h), fading])
  _ = fly(edit tuner, edit sky, 50s)
  expect tuner.is_missing(1)
  heard = fly(edit tuner, edit sky, 120s)
  expect heard.size >= 50 and heard[1..].all(each => each.missed.total() <= 1)
}

test "a round that failed in a long fade isn't taken for a jam" {
  var (tuner, sky) = start_with_defaults([first], [fade(1, 1s, 30s)])
  heard = fly(edit tuner, edit sky, 40s)
  expect heard[..3].map(each => each.frequency is none) == [true, true, false]
}
