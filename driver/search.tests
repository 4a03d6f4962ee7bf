import ./decoder { Frame }
import ./packet { Packet }

fn channel_of(tuned: Tuning) -> Int {
  tuned.oscillator + if tuned.side is :above { -tuned.filter.center } else { tuned.filter.center }
}

test "a sweep works outward, and then starts again from the other side" {
  var sweep = Sweep {}
  tunings = List.filled_by(7, _ => sweep.next_channel(402_100_000, 25_000))
  expect tunings.map(each => channel_of(each) - 402_100_000)
    == [0, 12_000, -12_000, 24_000, -24_000, 0, 12_000]
  expect tunings[4].side == :above and tunings[5].side == :below
}

test "every third dwell goes back to the likeliest channel, in another way" {
  var search = Search()
  target = Target { near: 402_100_000, spread: 500_000 }
  tunings = List.filled_by(7, _ => search.next(target, :full_claim, 0s).tuning)
  expect [0, 3, 6].map(at => tunings[at].oscillator) == [402_400_000, 401_800_000, 402_550_000]
}

test "both kinds of dwell come within 6 kHz of every frequency in the spread" (
  near: Frequency,
  spread: Size,
  real: Frequency,
) {
  reach = max(spread, (real - near).abs())
  var search = Search(), kinds = Set<Bool>()
  for _ in 0..12 * 520 {
    choice = search.next(Target { near, spread: reach }, :full_claim, 0s)
    if (channel_of(choice.tuning) - real).abs() <= 6_000 { kinds.add(choice.is_claim) }
    if kinds.size == 2 { break }
  }

  expect kinds.size == 2
}

test "the search for a lost balloon starts where it was, and widens with time" {
  frame = Frame {
    packet: Packet { id: 1, sequence: 0, payload: [0; 16] },
    starts_at: 1h,
    offset: 0,
  }

  lost = Track(frame, Tuning(403_100_000, :above, :low))
  (now, furthest) = each((1h + 1s, 0), (1h + 10m, 24_000))
  var search = Search()
  target = Target { near: 402_100_000, spread: 0, lost }
  channels = List.filled_by(100, _ => channel_of(search.next(target, :full_claim, now).tuning))
  expect channels[0] == 403_100_000
  expect channels.min() == 403_100_000 - furthest
}

test "a pass skips no channel if its center moves, and the next one begins at the new center" {
  var sweep = Sweep {}
  tunings = List.filled_by(
    8,
    i => sweep.next_channel(if i == 0 { 402_100_000 } else { 402_125_000 }, 25_000),
  )
  expect tunings.map(each => channel_of(each) - 402_100_000)
    == [0, 12_000, 24_000, 36_000, 48_000, 25_000, 37_000, 13_000]
}
