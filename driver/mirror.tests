import ../radio { Filter }
import ./tuning { Side }

fn sighting(tuned: Tuning, real: Int) -> Sighting? {
  offset = (real - tuned.oscillator).abs() - tuned.filter.center
  if offset.abs() <= 7_600 { Sighting { tuning: tuned, offset: i16(offset) } } else { none }
}

type Miss = Int where -7_000 <= it <= 7_000

test "the first retune confirms a real signal, and the second unmasks a mirror" (
  channel: Frequency,
  side: Side,
  filter: Filter,
  miss: Miss,
  is_mirror: Bool,
) {
  tuned = Tuning(channel, side, filter)
  center = if is_mirror { 2 * tuned.oscillator - channel } else { channel }
  real = Frequency.of(center + miss) else return
  first = sighting(tuned, real) else panic("it's in the filter")
  answers = [0, 1].map(attempt => sighting(first.retune(attempt), real)?.unmask(first))
  expect answers == if is_mirror { [none, some(Int(real))] } else { [some(Int(real)), none] }
}

test "hearing it again from the same side settles nothing" {
  first = Sighting { tuning: Tuning(402_100_000, :above, :low), offset: 2_000 }
  expect first.retune(4) == first.tuning
  expect Sighting { ..first, offset: 2_100 }.unmask(first) is none
}

test "a known balloon is followed through the mirror of another channel" {
  heard = Sighting { tuning: Tuning(402_100_000, :above, :low), offset: 2_000 }
  expect heard.follow(402_100_000) == 402_098_000
  expect heard.follow(402_700_000) == 402_702_000
  expect heard.follow(402_400_000) is none
}
