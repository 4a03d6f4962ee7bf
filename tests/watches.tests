// A missing balloon is watched where its track says that it should be.
import ../flight {
  fly, following_with_defaults, missed_by, record, sequences, sky_of, start_giving_up,
  start_with_defaults,
}
import ../radio { Radio }
import ../sky { Mishap, Transmitter }
import ../tuner { Balloon, Identity, Missed, Reception }
import ./fixtures { fade, first, jam, second, spaced }
import ./spy { Spy }

fn first_after(heard: [Reception], id: Identity, time: Duration) -> Reception {
  heard.first_where(each => each.packet.id == id and each.sent_at >= time)
    else panic("balloon {id} wasn't heard after {time}")
}

test "a balloon is heard within two bursts of a fade's end, which clears its count" {
  fades = [fade(2, 100s, 150s), fade(2, 200s, 250s)]
  var (tuner, sky) = start_giving_up(2, 60s, [first, second], copy fades[..])
  log = record(edit tuner, edit sky, 300s)
  expect log.said() == [:lost(2), :lost(2)]
  for each in fades {
    found = first_after(log.packets, 2, each.until)
    expect found.sent_at < each.until + 2s and found.frequency is none and found.missed.silent >= 25
  }

  report = tuner.report(2) else panic("it's followed")
  expect report.state == :tracked and report.listened == 0s
  expect report.totals.longest_gap == 51s or report.totals.longest_gap == 52s
}

test "bursts that go by while the oscillator is unlocked are put down to that" {
  var (tuner, sky) =
    start_with_defaults([first, second], [Mishap { trouble: :unlock, from: 100s, until: 160s }])
  log = record(edit tuner, edit sky, 162s)
  expect log.said() == [:lost(1), :lost(2)]
  for id in [first.id, second.id] {
    expect first_after(log.packets, id, 100s).missed == Missed { unlocked: 60 }
  }
}

test "a watched balloon's damaged packets are counted" {
  crackles = List.filled_by(10, i => Mishap {
    trouble: :crackle,
    from: 20_430ms + 1s * i,
    until: 20_440ms + 1s * i,
  })

  var (tuner, sky) = start_with_defaults([second], crackles + [fade(2, 10s, 20s)])
  missed = first_after(fly(edit tuner, edit sky, 32s), 2, 10s).missed
  expect missed.damaged >= 5 and missed.silent >= 7
  expect missed.damaged + missed.silent + missed.unwatched == missed.total()
}

test "a watched balloon's bursts are unwatched during a pause, and the watch then goes on" {
  var (tuner, sky) = start_with_defaults([second], [fade(2, 10s, 60s)])
  _ = fly(edit tuner, edit sky, 15s)
  sky.pass(45s)
  expect fly(edit tuner, edit sky, 61s).map(each => each.missed)
    == [Missed { silent: 5, unwatched: 45 }]
}

test "the watch tunes each way in turn, so three jammed mirrors can't hide a balloon" {
  mirrors: List<Int> = [-900_000, -600_000, 600_000, 900_000]
  clear = each(0..4)
  balloon = Transmitter { ..second, frequency: 402_200_000 }
  jams = mirrors
    .filter(offset => offset != mirrors[clear])
    .map(offset => jam(balloon.frequency + offset, 20s, 1h))

  // With so long a dwell, the search is no help.
  var (tuner, sky) = start_with_defaults([balloon], jams + [fade(2, 10s, 40s)])
  _ = fly(edit tuner, edit sky, 10s)
  tuner.follow(Balloon { id: 3, near: 405_000_000, longest_period: 1m })
  expect first_after(fly(edit tuner, edit sky, 48s), 2, 40s).missed.silent >= 17
}

test "watched balloons whose bursts overlap take turns" {
  count = each(2, 3, 4)
  apart = each(0ms, 15ms)
  together = List.filled_by(count, i => Transmitter { ..spaced(i), on_at: 100ms + apart * i })

  // Only the last comes back.
  fades = together.map(each => fade(each.id, 60s, if each.id == count - 1 { 200s } else { 1h }))
  var (tuner, sky) = start_with_defaults(together, fades)
  found = first_after(fly(edit tuner, edit sky, 200s + 1s * count), u16(count - 1), 60s)
  expect (found.missed.silent - 5 - (140 - 5 * count) / count).abs() <= 1
  expect found.missed.silent + found.missed.conflict == found.missed.total()
}

test "the watch ends ten minutes after the latest packet" {
  var (tuner, sky) = start_with_defaults([second], [fade(2, 10s, 1_000s)])
  missed = first_after(fly(edit tuner, edit sky, 1_010s), 2, 10s).missed
  expect missed.silent >= 300 and missed.unwatched >= 390
}

type PeriodMicros = Int where 200_000 <= it <= 2_000_000
type Cooling = Int where -30_000 <= it <= 30_000
type Bursts = Int where 10 <= it <= 200

test "a drifting balloon is heard within two bursts of a fade's end" (
  micros: PeriodMicros,
  drift: Cooling,
  bursts: Bursts,
) {
  set_time_limit(120s)
  period = 1us * micros
  until = 30s + period * bursts
  var (tuner, sky) =
    start_with_defaults([Transmitter { ..second, period, drift }], [fade(2, 30s, until)])
  found = first_after(fly(edit tuner, edit sky, until + period * 2 + 60ms), 2, 31s)
  expect 2 * found.missed.silent >= found.missed.total()
}

test "a watch doesn't hide a balloon that's launched in step with it" {
  launched = Transmitter { ..first, on_at: 30_400ms }
  var tuner = following_with_defaults([second])
  var sky = sky_of([launched, Transmitter { ..second, off_at: 10s }])
  _ = fly(edit tuner, edit sky, 30s + 1s * each(0..4))
  tuner.follow(Balloon { id: 1, near: launched.frequency })
  expect sequences(fly(edit tuner, edit sky, sky.time + 10s), 1).size >= 5
}

test "a watch takes one in eight of the bursts that overlap another balloon's" {
  in_step = Transmitter { ..second, on_at: 1ms * each(120, 100, 80, 55, 145) }
  var (tuner, sky) = start_with_defaults([first, in_step], [fade(2, 100s, 400s)])
  heard = fly(edit tuner, edit sky, 412s)
  missed = first_after(heard, 2, 100s).missed
  expect missed.silent >= 30 and missed.conflict >= 200
  expect 245 <= sequences(heard, 1).count(number => 110 <= number < 400) <= 255
}

type PeriodMillis = Int where 200 <= it <= 700

test "beside any other balloon, the right bursts are watched and each gets its true reason" (
  watched: PeriodMillis,
  other: PeriodMillis,
  phase: u8,
) {
  set_time_limit(120s)
  faded = Transmitter { ..second, period: 1ms * watched }
  live = Transmitter { ..first, period: 1ms * other, on_at: 3ms * Int(phase) }
  var (tuner, sky) = start_with_defaults([live, faded], [fade(2, 20s, 60s)])
  last = fly(edit tuner, edit sky, 20_100ms).last_where(each => each.packet.id == 2)
    else panic("it has had time to be found")
  var spy = Spy(sky), heard = List<Reception>(), lost_at = 1h
  with Radio = edit spy {
    while heard.last()?.packet.id != 2 {
      expect Radio.now() < 60s + faded.period * 12
      match tuner.listen(5s) {
        :packet(got) => heard.push(got)
        :lost(_) => lost_at = Radio.now()
        else => {}
      }
    }
  }

  missed = heard[heard.size - 1].missed
  bursts = List.filled_by(missed.total(), i => last.sent_at + faded.period * (i + 1))
  watched_bursts = bursts.filter(time => time > lost_at)
  listened = watched_bursts.filter(time => spy.listened_for(faded.frequency, time))
  expect missed.silent + missed.damaged == 5 + listened.size and missed.unlocked == 0

  // One that wasn't listened for is surely in conflict if it overlaps a packet, and may be if it's
  // near the other's time.
  overlapping = watched_bursts.count(
    time => not listened.has(time) and heard.any(got => (got.sent_at - time).abs() < 51ms)
  )
  expect overlapping <= missed.conflict <= bursts.count(time => is_near(live, time))
  for time in watched_bursts[1..] {
    pair = [time - faded.period, time]
    expect pair.any(each => listened.has(each) or is_near(live, each))
  }

  // The rationed search claims at most one dwell in so short a time.
  taken = missed_by(heard.filter(got => got.sent_at > lost_at + live.period * 2), 1).total()
  expect taken <= watched_bursts.count(time => is_near(live, time)) / 8 + 2_200ms / live.period + 1
}

// Whether a burst at that time is near enough to one of this balloon's to touch its window.
fn is_near(other: Transmitter, time: Duration) -> Bool {
  (time - other.on_at + 80ms).micros() % other.period.micros() < 160_000
}
