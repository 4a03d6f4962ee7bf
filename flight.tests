// Helpers for tests that fly simulated balloons.
import ./radio { Frequency, Radio }
import ./sky { Mishap, Scenario, Sky, Transmitter, Truth }
import ./tuner { Balloon, GiveUpTime, Heard, Identity, Missed, Reception, Tuner }

// Follows each balloon on its own frequency with the defaults, so its longest period is 2 s.
pub fn following_with_defaults(transmitters: [Transmitter]) -> Tuner {
  var tuner = Tuner()
  for each in transmitters {
    // One that's restarted is listed twice.
    if not tuner.is_missing(each.id) {
      tuner.follow(Balloon { id: each.id, near: each.frequency }) catch e { panic("{e}") }
    }
  }

  tuner
}

// Follows each balloon on its own frequency, with its own period as its longest.
pub fn following_with_own_periods(transmitters: [Transmitter]) -> Tuner {
  var tuner = Tuner()
  for each in transmitters {
    balloon = Balloon { id: each.id, near: each.frequency, longest_period: each.period }
    tuner.follow(balloon) catch e { panic("{e}") }
  }

  tuner
}

pub fn sky_of(transmitters: List<Transmitter>, mishaps: List<Mishap> = []) -> Sky {
  Sky(Scenario { transmitters, mishaps })
}

// These start a flight in which every balloon is followed.
pub fn start_with_defaults(
  transmitters: List<Transmitter>,
  mishaps: List<Mishap> = [],
) -> (Tuner, Sky) {
  (following_with_defaults(transmitters), sky_of(transmitters, mishaps))
}

pub fn start_with_own_periods(
  transmitters: List<Transmitter>,
  mishaps: List<Mishap> = [],
) -> (Tuner, Sky) {
  (following_with_own_periods(transmitters), sky_of(transmitters, mishaps))
}

// Starts a flight with the defaults, except that the balloon `id` has a give-up time.
pub fn start_giving_up(
  id: Identity,
  give_up_after: GiveUpTime,
  transmitters: List<Transmitter>,
  mishaps: List<Mishap> = [],
) -> (Tuner, Sky) {
  var (tuner, sky) = start_with_defaults(transmitters, mishaps)
  near = transmitters.first_where(each => each.id == id)?.frequency else panic("it's listed")
  expect tuner.forget(id)
  tuner.follow(Balloon { id, near, give_up_after }) catch e { panic("{e}") }
  (tuner, sky)
}

// Starts a flight with the balloons' own periods, and flies until it has had time to find them all.
pub fn aloft(
  transmitters: List<Transmitter>,
  settled_at: Duration = 20s,
  mishaps: List<Mishap> = [],
) -> (Tuner, Sky) {
  var (tuner, sky) = start_with_own_periods(transmitters, mishaps)
  _ = fly(edit tuner, edit sky, settled_at)
  expect transmitters.all(each => tuner.track(each.id)?.carrier is not none)
  (tuner, sky)
}

// Returns the packets that arrive by that time.
pub fn fly(edit tuner: Tuner, edit sky: Sky, until: Duration) -> List<Reception> {
  var receptions = List<Reception>()
  while sky.time < until {
    if listen(edit tuner, edit sky, until - sky.time) is some(got) { receptions.push(got) }
  }

  receptions
}

// The same, for a program that calls `listen(timeout)` and then works for a while.
pub fn fly_and_work(
  edit tuner: Tuner,
  edit sky: Sky,
  until: Duration,
  timeout: Duration,
  work: Duration,
) -> List<Reception> {
  var receptions = List<Reception>()
  while sky.time < until {
    if listen(edit tuner, edit sky, timeout) is some(got) { receptions.push(got) }
    sky.pass(work)
  }

  receptions
}

// Returns the packet from one call, having checked it against the simulation's truth.
pub fn listen(edit tuner: Tuner, edit sky: Sky, timeout: Duration) -> Reception? {
  if hear(edit tuner, edit sky, timeout) is :packet(reception) { reception } else { none }
}

fn hear(edit tuner: Tuner, edit sky: Sky, timeout: Duration) -> Heard {
  heard = with Radio = edit sky { tuner.listen(timeout) }
  :packet(reception) = heard else return heard
  truth = Truth.from_payload(reception.packet.payload)
  expect (reception.sent_at - truth.sent_at).abs() < 200us
  expect reception.frequency is none or error_of(reception) < 200
  heard
}

// `at` is when it was returned.
pub data Notice { says: Heard, at: Duration }
pub data Log { packets: List<Reception> = [], notices: List<Notice> = [] }

// Returns the packets and notices that come by that time, to a program that listens with a timeout
// of 5 s. It works for a while after each of them.
pub fn record(edit tuner: Tuner, edit sky: Sky, until: Duration, work: Duration = 0s) -> Log {
  var log = Log {}
  while sky.time < until {
    match hear(edit tuner, edit sky, min(5s, until - sky.time)) {
      :nothing | :unlocked => continue
      :packet(reception) => log.packets.push(reception)
      says => log.notices.push(Notice { says, at: sky.time })
    }

    sky.pass(work)
  }

  log
}

// The same, for a program that passes on a scanner's tips at that pace, and ignores refusals.
pub fn record_and_point(
  edit tuner: Tuner,
  edit sky: Sky,
  until: Duration,
  apart: Duration,
  tips: [(Identity, Frequency)],
) -> Log {
  var log = Log {}, next_at = sky.time.round_down(10ms)
  while sky.time < until {
    for (id, frequency) in tips {
      tuner.point(id, frequency) catch _ {}
    }

    next_at += apart
    Log { packets, notices } = record(edit tuner, edit sky, min(next_at, until))
    log.packets.extend(packets)
    log.notices.extend(notices)
  }

  log
}

pub fn Log.said(self) -> List<Heard> { @notices.map(each => each.says) }

fn error_of(reception: Reception) -> Int {
  found = reception.frequency else panic("the caller has checked")
  (found - Truth.from_payload(reception.packet.payload).frequency).abs()
}

pub fn senders(receptions: [Reception]) -> List<Identity> { receptions.map(each => each.packet.id) }

pub fn sequences(receptions: [Reception], id: Identity) -> List<Int> {
  receptions.filter(each => each.packet.id == id).map(each => Int(each.packet.sequence))
}

// The numbers from `from` up to `until` that are missing from this balloon's packets.
pub fn unheard(receptions: [Reception], id: Identity, from: Int, until: Int) -> List<Int> {
  heard = sequences(receptions, id)
  List.filled_by(until - from, i => from + i).filter(number => not heard.has(number))
}

pub fn missed_by(receptions: [Reception], id: Identity) -> Missed {
  var missed = Missed {}
  for each in receptions {
    if each.packet.id == id { missed = missed.plus(each.missed) }
  }

  missed
}
