import ../flight {
  Log, fly, fly_and_work, following_with_defaults, record, sequences, sky_of, start_giving_up,
}
import ../sky { Mishap, Scenario, Sky, Transmitter }
import ../tuner { AlreadyFollowed, Balloon, GiveUpTime, Totals, Tuner }
import ./fixtures { dead_second, first, second }

test "a flight ends after its give-up time, and then costs the others nothing" {
  var (tuner, sky) = start_giving_up(2, 60s, [first, dead_second])
  expect record(edit tuner, edit sky, 100s).notices == []
  track = tuner.track(2)
  log = record(edit tuner, edit sky, 166s)
  expect log.said() == [:lost(2), :ended(2)]
  expect 104s < log.notices[0].at < 105s and 164s < log.notices[1].at < 166s

  report = tuner.report(2) else panic("it hasn't been forgotten")
  totals = report.totals
  expect report.state == :ended and not tuner.is_missing(2) and tuner.track(2) == track
  expect totals.latest_at == 99_400ms and totals.restarts == 0
  expect totals.packets + totals.missed.total() == 100

  later = record(edit tuner, edit sky, 466s, work: 45ms)
  expect later.notices == [] and sequences(later.packets, 1).size == 300
  expect tuner.report(2) == report
}

test "a pause doesn't count toward giving up" {
  var (tuner, sky) = start_giving_up(2, 60s, [first, dead_second])
  expect record(edit tuner, edit sky, 120s).said() == [:lost(2)]
  sky.pass(2h)

  // Balloon 1 may be lost for a while, since the error in its drift has had two hours to add up.
  notices = record(edit tuner, edit sky, 7_400s).notices.filter(each => each.says != :lost(1))
  expect notices.map(each => each.says) == [:ended(2)] and 7_364s < notices[0].at < 7_366s
}

test "time with the oscillator unlocked doesn't count toward giving up" {
  unlock = Mishap { trouble: :unlock, from: 120s, until: 420s }
  var (tuner, sky) = start_giving_up(2, 60s, [first, dead_second], [unlock])
  log = record(edit tuner, edit sky, 500s)
  expect log.said() == [:lost(2), :lost(1), :ended(2)] and 464s < log.notices[2].at < 466s
}

test "brief pauses count toward giving up, since the chip goes on listening" {
  var (tuner, sky) = start_giving_up(2, 10s, [Transmitter { ..dead_second, on_at: 1h }])
  _ = fly_and_work(edit tuner, edit sky, 10_100ms, timeout: 0s, work: 3ms)
  expect tuner.report(2)?.state == :ended
}

test "samples that were queued before a balloon was followed don't count toward giving it up" {
  var tuner = following_with_defaults([first])
  var sky = Sky(Scenario {})
  _ = fly(edit tuner, edit sky, 100ms)
  sky.pass(50ms)
  followed_at = sky.time
  tuner.follow(Balloon { id: 2, near: second.frequency, give_up_after: 1s })
  log = record(edit tuner, edit sky, 2s)
  expect log.said() == [:ended(2)] and 1s <= log.notices[0].at - followed_at < 1_004ms
  expect tuner.report(1)?.listened is some(time) and 1_990ms < time < 2_004ms
}

// Follows balloons 4 and 3, in that order and on the same frequency. Only 3 ever sends.
fn unlaunched(limit_for_4: Duration, limit_for_3: Duration) -> (Tuner, Sky) {
  var tuner = Tuner()
  tuner.follow(Balloon { id: 4, near: first.frequency, give_up_after: limit_for_4 })
  tuner.follow(Balloon { id: 3, near: first.frequency, give_up_after: limit_for_3 })
  (tuner, sky_of([Transmitter { ..first, id: 3, on_at: 40_600ms }]))
}

test "balloons that never send end without being lost, and can be followed again once forgotten" {
  var (tuner, sky) = unlaunched(30s, 30s)
  log = record(edit tuner, edit sky, 60s)
  expect log.said() == [:ended(3), :ended(4)] and log.packets == []
  expect log.notices.all(each => 30s <= each.at < 31s)
  expect tuner.report(3)?.totals == Totals {} and tuner.report(4)?.totals == Totals {}

  again = Balloon { id: 3, near: first.frequency }
  expect tuner.follow(again) fails AlreadyFollowed { id: 3 }
  expect tuner.forget(3) and tuner.report(3) is none
  tuner.follow(again)
  heard = fly(edit tuner, edit sky, 70s)
  totals = tuner.report(3)?.totals else panic("it's followed")
  expect totals.packets == heard.size and totals.first_at == heard[0].sent_at
  expect heard[0].sent_at > 60s and totals.restarts == 0
}

test "of endings in the same block, the older comes first" {
  var (tuner, sky) = unlaunched(1s, 1s + 1us)
  log = record(edit tuner, edit sky, 2s)
  expect log.said() == [:ended(4), :ended(3)] and log.notices[0].at == log.notices[1].at
}

test "a flight has ended before its notice is returned, and forgetting it drops the notice" {
  var (tuner, sky) = unlaunched(1s, 1s)
  while tuner.is_missing(3) { _ = fly(edit tuner, edit sky, sky.time + 1us) }
  expect tuner.report(4)?.state == :ended and not tuner.is_missing(4)
  expect tuner.follow(Balloon { id: 4, near: first.frequency }) fails AlreadyFollowed { id: 4 }
  expect tuner.forget(4)
  tuner.follow(Balloon { id: 4, near: first.frequency })
  expect record(edit tuner, edit sky, 5s).notices == []
}

// The ending falls on each block from before the first balloon's window opens until after its
// burst.
test "an ending costs no packet, even if the program works for 45 ms after it" {
  var (tuner, sky) = start_giving_up(1, 1m, [first])
  _ = fly(edit tuner, edit sky, 5_500ms)
  tuner.follow(Balloon { id: 2, near: second.frequency, give_up_after: 540ms + 3ms * each(0..42) })
  log = record(edit tuner, edit sky, 9s, work: each(0ms, 45ms))
  expect log.said() == [:ended(2)] and sequences(log.packets, 1) == [6, 7, 8]
}

test "an ending doesn't cut short a packet that the search for another balloon is hearing" {
  var tuner = following_with_defaults([first])
  var sky = sky_of([first, dead_second])
  _ = fly(edit tuner, edit sky, 5_200ms)
  tuner.follow(Balloon { id: 2, near: second.frequency })
  tuner.follow(Balloon { id: 3, near: 404_000_000, give_up_after: 225ms })
  log = record(edit tuner, edit sky, 5_500ms)
  expect log.said() == [:ended(3)] and sequences(log.packets, 2) == [5]
}

// Balloon 1 never sends, and its first dwell takes just over a minute.
fn behind_a_long_dwell(give_up_after: GiveUpTime?) -> Log {
  var tuner = Tuner()
  var sky = sky_of([second])
  tuner.follow(Balloon { id: 1, near: first.frequency, longest_period: 1m })
  tuner.follow(Balloon { id: 2, near: second.frequency, give_up_after })
  record(edit tuner, edit sky, 70s)
}

test "a flight can end before its first turn at the search" {
  log = behind_a_long_dwell(1m)
  expect log.said() == [:ended(2)] and 60s <= log.notices[0].at <= 61s and log.packets == []
  expect behind_a_long_dwell(none).packets.first()?.sent_at == 61_400ms
}
