// What a program can rely on if it works between calls of `listen`, as NOTES.md words it.
import ../flight { fly, fly_and_work, listen, record, sequences, start_with_defaults }
import ../sky { Sky, Transmitter }
import ../tuner { Missed, Reception, Tuner }
import ./fixtures { first, second, spaced }
import ./referee { Burst, Flight, Rhythms, balloons, take_off }

// The program calls `listen(timeout)`, and then works.
data Turn { timeout: Duration, work: Duration }
data Pause { from: Duration, until: Duration }

// Takes those turns over and over, and checks the promise for every burst.
fn take_turns(
  edit flight: Flight,
  edit tuner: Tuner,
  edit sky: Sky,
  turns: [Turn],
  until: Duration,
) {
  var pauses = List<Pause>()
  while sky.time < until {
    turn = turns[pauses.size % turns.size]
    if listen(edit tuner, edit sky, turn.timeout) is some(got) { flight.heard.push(got) }
    pauses.push(Pause { from: sky.time, until: sky.time + turn.work })
    sky.pass(turn.work)
    expect flight.transmitters.all(each => not tuner.is_missing(each.id))
  }

  long_pauses = pauses.filter(pause => pause.until - pause.from > 5ms)
  lost = lost_without_a_conflict(flight, until)
  for burst in lost {
    expect long_pauses.any(pause => pause.from <= burst.starts_at <= pause.until + 10ms)
  }

  for got in flight.heard.filter(each => each.sent_at > flight.found_at + 3s) {
    expect got.missed == Missed { conflict: got.missed.conflict, unwatched: got.missed.unwatched }
    previous = flight.heard.last_where(
      each => each.packet.id == got.packet.id and each.sent_at < got.sent_at
    ) else panic("it had been found")
    expect got.missed.unwatched
      >= lost.count(burst => burst.id == got.packet.id and burst.last_heard == previous.sent_at)
  }
}

fn lost_without_a_conflict(flight: Flight, ended_at: Duration) -> List<Burst> {
  all = flight.bursts(flight.found_at, ended_at)
  flight.bursts(flight.found_at + 1s, ended_at - 1s)
    .filter(burst => not flight.was_heard(burst) and not all.any(rival => rival.outranks(burst)))
}

type WorkMicros = Int where 0 <= it <= 50_000
data Habit { timeout_ms: u8, work: WorkMicros }
type Habits = List<Habit> where 1 <= it.size <= 4

test "a pause only costs a burst if it's over 5 ms, and comes just as the burst begins" (
  rhythms: Rhythms,
  habits: Habits,
  is_quick: Bool,
) {
  set_time_limit(120s)
  turns = habits.map(habit => Turn {
    timeout: 1ms * Int(habit.timeout_ms),
    work: 1us * if is_quick { 5_000 - habit.work / 10 } else { 50_000 - habit.work },
  })

  var (flight, tuner, sky) = take_off(balloons(rhythms))
  take_turns(edit flight, edit tuner, edit sky, turns, sky.time + 12s)
}

// Returns how many of each balloon's 300 packets are heard. They send each second, at these times.
fn packets_heard(phases: List<Int>, timeout: Duration, work: Duration) -> List<Int> {
  transmitters =
    List.filled_by(phases.size, i => Transmitter { ..spaced(i), on_at: 1ms * phases[i] })

  var (flight, tuner, sky) = take_off(transmitters)
  from = sky.time
  take_turns(edit flight, edit tuner, edit sky, [Turn { timeout, work }], from + 301s)
  heard = flight.heard.filter(each => from <= each.sent_at < from + 300s)
  transmitters.map(each => sequences(heard, each.id).size)
}

test packets_heard {
  [100, 400, 700], 0s, 5ms     => [300, 300, 300]
  [100, 400, 700], 100ms, 5ms  => [300, 300, 300]
  [100, 400, 700], 100ms, 10ms => [300, 300, 300]

  // With a long timeout, the program only pauses just after a packet.
  [100, 400, 700], 1s, 200ms   => [300, 300, 300]
  [100, 180], 1s, 5ms          => [300, 300]
  [100, 180], 1s, 40ms         => [300, 300]
}

// Two balloons that send each second, the first from 100 ms.
fn pair(second_on_at: Duration) -> List<Transmitter> {
  [first, Transmitter { ..second, on_at: second_on_at }]
}

test "work after one balloon's packet doesn't starve the next" {
  (on_at, timeout, work) = each((400ms, 5s, 250ms), (180ms, 5s, 40ms), (155ms, 1s, 5ms))
  var (tuner, sky) = start_with_defaults(pair(on_at))
  _ = fly(edit tuner, edit sky, 60s)
  heard =
    fly_and_work(edit tuner, edit sky, 360s, timeout, work).filter(each => each.sent_at < 360s)
  expect (sequences(heard, 1).size, sequences(heard, 2).size) == (300, 300)
}

fn next_packet(edit tuner: Tuner, edit sky: Sky) -> Reception {
  listen(edit tuner, edit sky, 1m) else panic("the sky is clear")
}

type BriefMicros = Int where 0 <= it <= 45_000
type BriefWork = List<BriefMicros> where 1 <= it.size <= 4

test "up to 45 ms of work after each packet changes nothing that's heard" (
  rhythms: Rhythms,
  work: BriefWork,
) {
  set_time_limit(120s)
  var (_, tuner, sky) = take_off(balloons(rhythms))
  var busy_tuner = copy tuner, busy_sky = copy sky
  for i in 0..100 {
    next = next_packet(edit tuner, edit sky)
    caught = next_packet(edit busy_tuner, edit busy_sky)
    expect (caught.packet, caught.missed) == (next.packet, next.missed)
    busy_sky.pass(45ms - 1us * work[i % work.size])
  }
}

type LongMillis = Int where 0 <= it <= 20_000
type LongWork = List<LongMillis> where 1 <= it.size <= 4

// Long work widens the windows by different amounts, so that the next burst to be heard may be one
// that's still giving way when the packet is returned.
test "the burst after a packet is heard if the next call is at most 45 ms into it" (
  rhythms: Rhythms,
  work: LongWork,
  early: BriefMicros,
) {
  set_time_limit(120s)
  var (_, tuner, sky) = take_off(balloons(rhythms))
  _ = next_packet(edit tuner, edit sky)
  for i in 0..60 {
    var busy_tuner = copy tuner, busy_sky = copy sky
    next = next_packet(edit tuner, edit sky)
    busy_sky.pass(max(next.sent_at + 45ms - 1us * early - busy_sky.time, 0s))
    caught = next_packet(edit busy_tuner, edit busy_sky)
    expect (caught.packet, caught.missed) == (next.packet, next.missed)

    // Whatever longer work costs, it isn't held against a balloon.
    if i % 3 == 0 {
      sky.pass(1ms * work[i % work.size])
      got = next_packet(edit tuner, edit sky)
      expect got.missed.total() == got.missed.conflict + got.missed.unwatched
    }
  }
}

test "a brief pause after a timeout only costs a burst if it holds up the packet before" (
  rhythms: Rhythms,
  timeout_ms: u8,
  work: BriefWork,
) {
  set_time_limit(120s)
  var (_, tuner, sky) = take_off(balloons(rhythms))
  for i in 0..60 {
    if listen(edit tuner, edit sky, 1ms * Int(timeout_ms)) is not none { continue }
    var busy_tuner = copy tuner, busy_sky = copy sky
    busy_sky.pass(45ms - 1us * work[i % work.size])
    called_at = busy_sky.time
    expect next_packet(edit busy_tuner, edit busy_sky).packet
      == next_packet(edit tuner, edit sky).packet
    next = next_packet(edit tuner, edit sky)
    if next.sent_at > called_at {
      expect next_packet(edit busy_tuner, edit busy_sky).packet == next.packet
    }
  }
}

// The dead balloon has been unheard for longer, so it has its five attempts first.
test "after a pause of hours, a dead balloon only keeps another waiting for five periods" {
  var transmitters = pair(400ms)
  transmitters[0].off_at = 60s
  var (tuner, sky) = start_with_defaults(transmitters)
  _ = fly(edit tuner, edit sky, 60s)
  sky.pass(2h)
  log = record(edit tuner, edit sky, sky.time + 7s)
  expect log.said() == [:lost(1)] and log.packets.first()?.packet.id == 2
}

test "45 ms of work costs nothing between balloons that overhear each other" {
  var transmitters = pair(1ms * each(152, 155, 160, 170, 195))
  transmitters[1].frequency = transmitters[0].frequency + each(0, 2_000, 600_000, -600_000)
  var (tuner, sky) = start_with_defaults(transmitters)
  _ = fly(edit tuner, edit sky, 60s)
  var busy_tuner = copy tuner, busy_sky = copy sky
  for _ in 0..20 {
    next = next_packet(edit tuner, edit sky)
    expect next_packet(edit busy_tuner, edit busy_sky).packet == next.packet
    busy_sky.pass(45ms)
  }
}
