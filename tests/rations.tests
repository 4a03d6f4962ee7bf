// The search is rationed for a balloon that's watched, or was last heard over ten minutes ago.
import ../flight { fly, following_with_own_periods, record, sequences, sky_of, start_with_defaults }
import ../sky { Transmitter }
import ../tuner { Balloon, Heard }
import ./fixtures { dead_second, dead_third, fade, first, second, spaced, third }

test "dead balloons together cost another one packet in fifty" {
  set_time_limit(120s)
  dead = [dead_second, dead_third].first_items(each(1, 2))
  var (tuner, sky) = start_with_defaults([first] + dead)
  log = record(edit tuner, edit sky, 3_710s)
  expect log.said() == dead.map(each => Heard.lost(each.id))
    and dead.all(each => tuner.is_missing(each.id))
  expect sequences(log.packets, 1).count(number => number >= 110) >= 3_525
}

test "a balloon that restarts while it's watched is found, on another channel or in step" {
  (on_at, frequency, heard_by) =
    each((130_400ms, 402_730_000, 190s), (130_110ms, 402_700_000, 310s))
  var (tuner, sky) =
    start_with_defaults([first, dead_second, Transmitter { id: 2, frequency, on_at }])
  _ = fly(edit tuner, edit sky, on_at)
  found = fly(edit tuner, edit sky, heard_by).first_where(each => each.packet.id == 2)
  expect found?.restarted == true
  totals = tuner.report(2)?.totals else panic("it's followed")
  expect totals.restarts == 1 and totals.first_at is some(time) and time < 100s
}

type PeriodMillis = Int where 200 <= it <= 1_500
type LongestMillis = Int where 300 <= it <= 3_000
type Dead = Int where 1 <= it <= 3

// The dead balloons send between the live one's bursts, so their watches take nothing.
test "whatever the periods, a rationed search never has more than one packet in fifty" (
  millis: PeriodMillis,
  longest: LongestMillis,
  dead: Dead,
) {
  set_time_limit(120s)
  period = 1ms * millis
  live = Transmitter { ..first, period, on_at: 0s }
  others = List.filled_by(dead, i => Transmitter {
    ..spaced(i, from: second),
    period,
    on_at: period / 2,
    off_at: 60s,
  })

  var tuner = following_with_own_periods([live])
  var sky = sky_of([live] + others)
  for each in others {
    tuner.follow(Balloon {
      id: each.id,
      near: each.frequency,
      longest_period: max(period, 1ms * longest),
    })
  }

  while others.any(each => tuner.track(each.id)?.carrier is none) {
    expect sky.time < 60s
    _ = fly(edit tuner, edit sky, sky.time + 1s)
  }

  _ = fly(edit tuner, edit sky, 60s + period)
  var packets = tuner.report(1)?.totals.packets else panic("it's followed"), lost = 0
  for got in fly(edit tuner, edit sky, 60s + period * 400) {
    lost += got.missed.total()
    expect lost * 50 <= packets
    packets += 1
  }

  expect lost > 0 or period * 300 < 50ms * longest
}

// Balloon 2 comes back in step with balloon 1, while balloon 3 stays dead if it flew at all.
fn minutes_to_find(back_at: Duration, moved: Int, with_third: Bool) -> Int {
  again = Transmitter { id: 2, frequency: second.frequency + moved, on_at: back_at + 110ms }
  var (tuner, sky) =
    start_with_defaults([first, dead_second, again] + [dead_third].first_items(Int(with_third)))
  _ = fly(edit tuner, edit sky, back_at)
  var minutes = 0
  while tuner.is_missing(2) and minutes < 300 {
    minutes += 1
    _ = fly(edit tuner, edit sky, back_at + 1m * minutes)
  }

  minutes
}

test "a balloon that comes back in step is found within minutes, however long it was gone" {
  set_time_limit(120s)
  with_third = each(false, true)
  expect minutes_to_find(each(5m, 40m, 3h), 0, with_third) <= if with_third { 11 } else { 6 }
}

test "one that also moves is found, even if the search has already passed its channel" {
  set_time_limit(120s)
  expect minutes_to_find(each(20m, 1h), each(-48_000, 30_000), false) <= 35
}

test "one that moves beyond its spread is found too" {
  set_time_limit(120s)
  (back_at, minutes) = each((20m, 60), (1h, 120))
  expect minutes_to_find(back_at, 70_000, false) <= minutes
}

test "dead balloons don't hold up the learning of a new one's period" {
  launched = Transmitter { ..first, on_at: 120_100ms }
  var (tuner, sky) = start_with_defaults([launched, dead_second, dead_third])
  expect tuner.forget(1)
  _ = fly(edit tuner, edit sky, 120s + 1s * each(0..5))
  tuner.follow(Balloon { id: 1, near: first.frequency })
  heard = fly(edit tuner, edit sky, 160s)
  expect heard.size >= 30 and heard[1..].all(each => each.missed.total() == 0)
}

// With nobody else to pay for it, the dead balloon's eighth dwell claims a long time.
test "a claim that's under way doesn't silence a balloon that's found" {
  var (tuner, sky) = start_with_defaults([first, dead_second], [fade(1, 100s, 10s * each(25..32))])
  expect tuner.forget(2)
  tuner.follow(Balloon { id: 2, near: second.frequency, longest_period: 20s })
  heard = fly(edit tuner, edit sky, 400s).filter(each => each.sent_at > 110s)
  expect heard.size >= 85 and heard[1..].all(each => each.missed.total() == 0)
}

// The later one begins in the block that ends the earlier one's packet, so it's only just caught.
test "a rationed search doesn't keep a balloon from being caught just after another" {
  behind = Transmitter { ..third, on_at: 100ms + 1ms * each(52, 53, 54) }
  var (tuner, sky) = start_with_defaults([first, dead_second, behind])
  _ = fly(edit tuner, edit sky, 110s)
  heard = fly(edit tuner, edit sky, 1_610s)
  expect sequences(heard, 1).size >= 1_470 and sequences(heard, 3).size >= 1_470
}
