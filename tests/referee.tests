// Holds a whole flight to the conflict rule, as NOTES.md words it. It works from what the balloons
// really sent and what `listen` returned, and shares no code or constants with the driver.
import ../flight { fly, start_with_own_periods }
import ../sky { Sky, Transmitter }
import ../tuner { Identity, Reception, Tuner }
import ./fixtures { spaced }

const burst_time: Duration = 51_200us

// The driver only makes a decision between blocks of samples, so it may be this late.
const reaction_time = 3_400us

// These are short enough for bursts to conflict often, and in chains.
type PeriodMillis = Int where 150 <= it <= 450
pub data Rhythm { period: PeriodMillis, phase: u8 }
pub type Rhythms = List<Rhythm> where 2 <= it.size <= 4

// The balloons don't drift, so their bursts' times are exact. None is on another's mirror.
pub fn balloons(rhythms: Rhythms) -> List<Transmitter> {
  List.filled_by(rhythms.size, i => Transmitter {
    ..spaced(i),
    period: 1ms * rhythms[i].period,
    on_at: 1ms * Int(rhythms[i].phase),
  })
}

// Every balloon had been found by `found_at`, and `heard` is all the packets since power-on.
pub data Flight { transmitters: List<Transmitter>, found_at: Duration, heard: List<Reception> }

// Flies until every balloon has been found.
pub fn take_off(transmitters: List<Transmitter>) -> (Flight, Tuner, Sky) {
  var (tuner, sky) = start_with_own_periods(transmitters)
  var heard = List<Reception>()
  while transmitters.any(
    each => tuner.is_missing(each.id) or tuner.track(each.id)?.period is none
  ) {
    expect sky.time < 1m
    heard.append(fly(edit tuner, edit sky, sky.time + 1s))
  }

  (Flight { transmitters, found_at: sky.time, heard }, tuner, sky)
}

// `last_heard` is when its balloon's previous packet began.
pub data Burst { id: Identity, starts_at: Duration, last_heard: Duration, widening: Duration }

fn Burst.opens(self) -> Duration { @starts_at - 10ms - @widening }
fn Burst.closes(self) -> Duration { @starts_at + burst_time + 5ms + @widening }

// Whether the two conflict, and this one's balloon has been unheard for longer.
pub fn Burst.outranks(self, other: Burst) -> Bool {
  @id != other.id
    and @last_heard < other.last_heard
    and @opens() < other.closes()
    and other.opens() < @closes()
}

// A balloon's bursts that begin between two times, as they look to someone at the first.
fn Flight.bursts_of(self, sender: Transmitter, from: Duration, until: Duration) -> List<Burst> {
  previous = @heard.last_where(each => each.packet.id == sender.id and each.sent_at < from)
    else panic("it was found before then")
  var bursts = List<Burst>(), starts_at = previous.sent_at + sender.period, widening = 0ms
  while starts_at < until {
    if starts_at >= from {
      bursts.push(Burst { id: sender.id, starts_at, last_heard: previous.sent_at, widening })
    }

    starts_at += sender.period
    widening = min(widening + 1ms, sender.period / 2 - 5ms)
  }

  bursts
}

// All the bursts that begin between two times, each as it looks when it begins.
pub fn Flight.bursts(self, from: Duration, until: Duration) -> List<Burst> {
  var bursts = List<Burst>()
  for sender in @transmitters {
    for sent in @bursts_of(sender, from, until) {
      bursts.append(@bursts_of(sender, sent.starts_at, sent.starts_at + 1us))
    }
  }

  bursts
}

pub fn Flight.was_heard(self, burst: Burst) -> Bool {
  @heard.any(each => each.packet.id == burst.id and each.sent_at == burst.starts_at)
}

// Whether it's outranked by a burst that begins at `from` or later.
fn Flight.has_rival(self, burst: Burst, from: Duration) -> Bool {
  @transmitters.any(sender => {
    @bursts_of(sender, from, burst.closes() + 1s).any(rival => rival.outranks(burst))
  })
}

// Whether it begins while the receiver is taking in another balloon's packet.
fn Flight.is_too_late(self, burst: Burst) -> Bool {
  @heard.any(each => {
    each.packet.id != burst.id
      and each.sent_at <= burst.starts_at <= each.sent_at + burst_time + reaction_time
  })
}

pub fn Flight.expect_the_conflict_rule(self, ended_at: Duration) {
  bursts = @bursts(@found_at + 1s, ended_at - 1s)
  expect @transmitters.all(sender => bursts.any(each => each.id == sender.id and @was_heard(each)))
  for burst in bursts {
    if @was_heard(burst) {
      // One that's only just too late may be caught by luck, if its rival was too late as well.
      grace = if @is_too_late(burst) { reaction_time } else { 0s }
      expect not @has_rival(burst, from: burst.starts_at + grace)
    } else {
      expect @is_too_late(burst) or @has_rival(burst, from: burst.starts_at - reaction_time)
    }
  }
}
