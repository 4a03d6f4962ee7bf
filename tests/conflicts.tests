import ../flight { fly, senders, start_with_own_periods }
import ../sky { Transmitter }
import ./fixtures { spaced }
import ./referee { Rhythm, Rhythms, balloons, take_off }

test "every burst of a flight is heard or missed as the conflict rule says" (rhythms: Rhythms) {
  set_time_limit(120s)
  var (flight, tuner, sky) = take_off(balloons(rhythms))
  flight.heard.append(fly(edit tuner, edit sky, sky.time + 12s))
  flight.expect_the_conflict_rule(sky.time)
}

test "a balloon that dies goes missing, and then no other is left unheard" (rhythms: Rhythms) {
  set_time_limit(120s)
  var transmitters = balloons(rhythms)
  transmitters[0].off_at = 1m
  var (_, tuner, sky) = take_off(transmitters)

  // It may take one round of turns to become the one that's unheard for longest, and then has five.
  _ = fly(edit tuner, edit sky, 65s)
  expect tuner.is_missing(0)
  for _ in 0..5 {
    heard = senders(fly(edit tuner, edit sky, sky.time + 3s))
    expect transmitters[1..].all(each => heard.has(each.id))
  }
}

// Balloons 1, 2 and 3 are last heard in that order, and then their bursts begin this many
// milliseconds from the 21st second. Returns which of those bursts are heard.
fn heard_of(one: Int, two: Int, three: Int) -> List<Int> {
  transmitters = [(1, one, 1_400ms), (2, two, 1_200ms), (3, three, 1s)].map(
    ((id, offset, period)) => Transmitter {
      ..spaced(id),
      period,
      on_at: 21s + 1ms * offset - period * 14,
    }
  )

  var (tuner, sky) = start_with_own_periods(transmitters)
  expect senders(fly(edit tuner, edit sky, 20_500ms)).last_items(3) == [1, 2, 3]
  senders(fly(edit tuner, edit sky, 21_500ms)).map(id => Int(id))
}

test heard_of {
  // The second has already been missed when the third begins, so it's no longer in the way.
  -68, -20, 0 => [1, 3]

  // The third gives way to the second, even though that then gives way to the first.
  68, 20, 0   => [1]

  // Windows that overlap only cost the later burst if it begins before the winner's packet ends.
  0, 50, 200  => [1, 3]
  0, 60, 200  => [1, 2, 3]
  60, 0, 200  => [1, 3]
  67, 0, 200  => [2, 1, 3]
}

// A generated flight found this. Balloons 0 and 1 both begin at 7.65 s, as balloon 2's packet ends.
test "of two bursts that are both just too late, either may be caught" {
  var (flight, tuner, sky) = take_off(balloons([
    Rhythm { period: 449, phase: 17 },
    Rhythm { period: 255, phase: 0 },
    Rhythm { period: 380, phase: 0 },
  ]))

  flight.heard.append(fly(edit tuner, edit sky, 10s))
  expect senders(flight.heard.filter(each => 7_600ms <= each.sent_at <= 7_650ms)) == [2, 1]
  flight.expect_the_conflict_rule(sky.time)
}
