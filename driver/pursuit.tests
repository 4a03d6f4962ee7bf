fn Pursuit.hear(edit self, sequence: u32, starts_at: Duration) -> Reception {
  frame = Frame {
    packet: Packet { id: @balloon.id, sequence, payload: [0; 16] },
    starts_at,
    offset: 0,
  }

  @receive(frame, Tuning(402_100_000, if sequence % 2 == 0 { :above } else { :below }, :low))
}

// A balloon that sends each second, and was last heard at 11 s.
fn tracked() -> Pursuit {
  var pursuit = Pursuit(Balloon { id: 1, near: 402_100_000 })
  expect pursuit.hear(10, 10s).missed == Missed { unwatched: 10 }
  expect pursuit.next_burst() is none
  expect pursuit.hear(11, 11s).frequency == 402_100_000
  pursuit
}

test "the receiver is asked for ahead of the next burst, and for longer after a miss" {
  var pursuit = tracked()
  expect pursuit.next_burst()?.request
    == Request { id: 1, heard_at: 11s, opens: 11_990ms, closes: 12_056_200us }
  pursuit.listened_in_vain(:silent)
  expect pursuit.next_burst()?.request
    == Request { id: 1, heard_at: 11s, opens: 12_989ms, closes: 13_057_200us }
}

test "a packet comes with the reason for each burst that was missed" {
  var pursuit = tracked()
  pursuit.write_off(11_999ms, :unlocked)
  pursuit.write_off(13s, :conflict)
  pursuit.listened_in_vain(:damaged)
  pursuit.listened_in_vain(:unlocked)
  expect pursuit.hear(19, 19s).missed
    == Missed { conflict: 2, damaged: 1, unlocked: 1, unwatched: 3 }
  expect pursuit.hear(20, 20s).missed == Missed {}
}

test "bursts that were predicted but never sent aren't counted" {
  var pursuit = tracked()
  pursuit.write_off(14s, :conflict)
  expect pursuit.hear(13, 15s).missed == Missed { unwatched: 1 }
}

test "a restart begins a new account" {
  var pursuit = tracked()
  pursuit.listened_in_vain(:silent)
  reception = pursuit.hear(2, 15s)
  expect reception.restarted and reception.missed == Missed { unwatched: 2 }
}

test "five failures lose a balloon, and leave its track alone" {
  var pursuit = tracked()
  pursuit.write_off(100s, :conflict)
  pursuit.listened_in_vain(:unwatched)
  for _ in 0..5 {
    expect not pursuit.is_missing()
    pursuit.listened_in_vain(:silent)
  }

  expect pursuit.is_missing() and pursuit.next_burst() is none
  expect pursuit.track == tracked().track
}

test "a dwell spans a period, and is a claim only once the balloon has been heard" {
  var pursuit = Pursuit(Balloon { id: 1, near: 402_100_000 })
  first = pursuit.start_search(5s, none)
  expect not first.is_claim and first.tuning.side == :above
  expect first.request == Request { id: 1, heard_at: none, opens: 5s, closes: 7_087_450us }
  _ = pursuit.hear(6, 6s)
  pursuit.record_taken(2, 10)
  second = pursuit.start_learning(7s)
  expect second.is_claim and second.tuning.side == :below
}

test "a burst that was written off and then heard leaves the other reasons standing" {
  var pursuit = tracked()
  pursuit.listened_in_vain(:silent)
  pursuit.write_off(14s, :conflict)
  expect pursuit.hear(14, 14s).missed == Missed { silent: 1, conflict: 1 }
}

test "five attempts that the program cut short are excused, and five more lose the balloon" {
  var pursuit = tracked()
  for _ in 0..10 {
    expect not pursuit.is_missing()
    pursuit.listened_in_vain(:unwatched)
  }

  expect pursuit.is_missing()
}

test "a dwell spans the longer of the period that was given and the one that was measured" {
  (period, closes) = each((1s, 102_087_450us), (3_200ms, 103_306_200us))
  var pursuit = Pursuit(Balloon { id: 1, near: 402_100_000 })
  for n in 0..3 { _ = pursuit.hear(u32(n), period * n) }
  for _ in 0..5 { pursuit.listened_in_vain(:silent) }
  expect pursuit.start_search(100s, none).request.closes == closes
}

// Whether a packet is a restart, if the last was number 11, at 11 s.
fn is_a_restart(sequence: u32, starts_at: Duration) -> Bool {
  var pursuit = tracked()
  pursuit.hear(sequence, starts_at).restarted
}

test is_a_restart {
  11, 12s           => true
  20, 20s           => false
  20, 30_999_999us  => false
  20, 31s           => true
  4_000_000_000, 1h => false
}

// How many of its five dwells are claims, for a balloon that was heard once and has already taken
// ten bursts from another.
fn claims(longest_period: Period) -> Int {
  var pursuit = Pursuit(Balloon { id: 1, near: 402_100_000, longest_period }), count = 0
  _ = pursuit.hear(0, 0s)
  pursuit.record_taken(2, 10)
  while not pursuit.is_missing() {
    count += Int(pursuit.start_learning(1s).is_claim)
    pursuit.listened_in_vain(:silent)
  }

  // Another packet gives it a new allowance, if that doesn't give its period.
  _ = pursuit.hear(0, 10m)
  pursuit.record_taken(2, 10)
  expect pursuit.start_learning(10m).is_claim
  count
}

test claims {
  2s          => 5
  3s          => 4
  9_790_818us => 2
  9_790_819us => 1  // With its margins, this dwell takes just 10 s.
  1m          => 1
}

type Dwells = Int where 0 <= it <= 200

// Returns where its next dwells are tuned, with no claims.
fn Pursuit.searches(edit self, from: Duration, count: Size) -> List<Tuning> {
  List.filled_by(count, i => @start_search(from + 2s * i, 0s).tuning)
}

test "a balloon that was never heard is searched for as if it had been followed at the tip" (
  balloon: Balloon,
  tip: Frequency,
  earlier: Dwells,
) {
  var pointed = Pursuit(balloon), fresh = Pursuit(Balloon { ..balloon, near: tip })
  _ = pointed.searches(0s, earlier)
  pointed.point(tip)
  expect pointed.start_look(1h).tuning.hears(tip)
  expect pointed.searches(1h, 200) == fresh.searches(1h, 200)
}

// A balloon whose last packet came on that frequency and at that time, after a drift of 1 kHz.
fn lost_on(frequency: Frequency, time: Duration) -> Pursuit {
  var pursuit = Pursuit(Balloon { id: 1, near: 402_100_000 })
  for n in 0..3 {
    packet = Packet { id: 1, sequence: u32(n), payload: [0; 16] }
    channel = if n < 2 { frequency - 1_000 } else { frequency }
    tuned = Tuning(channel, if n == 1 { :above } else { :below }, :high)
    _ = pursuit.receive(Frame { packet, starts_at: time + 1s * (n - 2), offset: 0 }, tuned)
  }

  for _ in 0..5 { pursuit.listened_in_vain(:silent) }
  pursuit
}

test "a lost balloon is searched for as if it had just been lost at the tip" (earlier: Dwells) {
  var pointed = lost_on(402_100_000, 10s), fresh = lost_on(404_200_000, 1h)
  _ = pointed.searches(20s, earlier)
  watched = pointed.next_watched_burst() else panic("it has a period and a frequency")
  tuned = pointed.aim_watched_burst(watched)
  pointed.point(404_200_000)
  expect pointed.start_look(1h).tuning == Tuning(404_200_000, :below, :high)
  expect pointed.searches(1h, 200) == fresh.searches(1h, 200)
  expect pointed.next_watched_burst() == watched and pointed.aim_watched_burst(watched) == tuned
}

test "a repeated tip changes nothing in the search, and each look tunes in the next way" (
  was_heard: Bool,
) {
  var once = if was_heard {
    lost_on(402_100_000, 10s)
  } else {
    Pursuit(Balloon { id: 1, near: 402_100_000 })
  }

  once.point(404_200_000)
  var repeated = copy once, ways = List<Tuning>()
  for round in 0..40 {
    repeated.point(404_200_000)
    from = 1h + 20s * round
    ways.push(repeated.start_look(from).tuning)

    // Every third dwell is a guess, which allows for the drift since the latest tip.
    expect repeated.searches(from, 9).chunks(3).map(each => copy each[1..])
      == once.searches(from, 9).chunks(3).map(each => copy each[1..])
  }

  expect Set.of(ways[..4].map(each => each.oscillator)).size == 4 and ways[4..] == ways[..36]
}

test "a tip is a repeat if it's within the spread of the one before, with no packet between" {
  (moved, is_heard, is_a_repeat) =
    each((50_000, false, true), (-50_000, false, true), (50_001, false, false), (0, true, false))

  var pursuit = Pursuit(Balloon { id: 1, near: 402_100_000 })
  pursuit.point(404_200_000)
  expect pursuit.start_look(1s).tuning.side == :above
  if is_heard { _ = pursuit.hear(0, 2s) }
  pursuit.point(404_200_000 + moved)
  look = pursuit.start_look(1m).tuning
  expect look.hears(404_200_000 + moved) and (look.side == :below) == is_a_repeat
}
