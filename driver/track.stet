// What has been learned of one balloon's timing and frequency. It's made only from packets.
import ../radio { Frequency }
import ./decoder { Frame }
import ./mirror { Sighting }
import ./packet { Packet, burst_time }
import ./tuning { Side, Tuning, nearest_frequency }

pub type Period = Duration where it >= burst_time

// A measured period that's further than this from the old one replaces it, with no smoothing.
const period_tolerance = 2ms

// The drift is averaged over about this long, since each reading is off by some tens of hertz.
const drift_memory = 10s

// In a longer silence than this, a balloon may have drifted to where its mirror was.
const longest_silence = 10m

pub data Carrier { frequency: Frequency, drift_per_minute: Int }

pub type Track {
  // When the latest packet began, and its number.
  pub readonly heard_at: Duration,
  pub readonly sequence: u32,

  // This takes two packets.
  pub readonly period: Period?,

  // This takes a packet from each side, since until then the signal may be a mirror.
  pub readonly carrier: Carrier?,

  sighting: Sighting,

  // The period that the last two packets suggest, whether or not it's believed.
  spacing: Duration? = none,
}

pub Track is Equal

// Whether the latest packet could have been sent on `real`, and any carrier is that frequency and
// not its mirror.
pub spec fn Track.is_true_to(self, real: Int) -> Bool {
  @sighting.tuning.passes(real)
    and if @carrier is some(carrier) { mirror.is_a_reading_of(carrier.frequency, real) }
}

// Whether all that the track knows of the frequency is how this one packet was heard. That's too
// little to give one.
internal spec fn Track.rests_only_on(self, frame: Frame, tuned: Tuning) -> Bool {
  @carrier is none and @sighting.tuning == tuned and @sighting.offset == frame.offset
}

// After a packet on that tuning, the track is true to the balloon that sent it. That needs nothing
// more for a first packet, a possible restart or a long silence. Otherwise the track has to have
// been true before, and the balloon can have moved by up to 400 kHz since.
pub spec fn avoids_the_mirror(before: Track?, tuned: Tuning, after: Track) -> Bool {
  opaque

  every real: Int {
    every earlier: Int {
      is_covered = if before is some(known) {
        after.sequence <= known.sequence
          or known.had_time_to_restart(after.heard_at, after.sequence)
          or (after.sequence > Int(known.sequence) + 1 and after.heard_at - known.heard_at > 10m)
          or (known.is_true_to(earlier) and (real - earlier).abs() <= 400_000)
      }

      if tuned.passes(real) and is_covered { after.is_true_to(real) }
    }
  }
}

// Whether the balloon could have begun again from 0 since its latest packet, and counted up to that
// number by that time, at the same period.
internal spec fn Track.had_time_to_restart(self, time: Duration, sequence: Int) -> Bool {
  @period is some(period) and (time - @heard_at).micros() >= period.micros() * sequence
}

internal fn Track.new(frame: Frame, tuned: Tuning) -> Track {
  claim result.heard_at == frame.starts_at and result.sequence == frame.packet.sequence
  claim result.period is none and result.carrier is none

  Track {
    heard_at: frame.starts_at,
    sequence: frame.packet.sequence,
    period: none,
    carrier: none,
    sighting: Sighting { tuning: tuned, offset: frame.offset },
  }
}

// The balloon has been restarted if its count doesn't advance, or if it had time to count up
// from 0.
internal fn Track.is_continued_by(self, next: Frame) -> Bool {
  if next.packet.sequence <= @sequence { return false }
  period = @period else return true
  (next.starts_at - @heard_at) / period < next.packet.sequence
}

// Returns the track after another packet. A period above `longest` has to be measured twice. It may
// come from a restart that went unnoticed, and waiting that long would lose the balloon.
internal fn Track.after(self, frame: Frame, tuned: Tuning, longest: Duration) -> Track {
  claim result.heard_at == frame.starts_at and result.sequence == frame.packet.sequence
  claim avoids_the_mirror(self, tuned, result)

  fresh = Track(frame, tuned)
  if not @is_continued_by(frame) or frame.starts_at <= @heard_at { return fresh }
  elapsed = frame.starts_at - @heard_at
  bursts = frame.packet.sequence - @sequence
  is_stale = (bursts > 1 and elapsed > longest_silence) or not @is_on_time(elapsed, bursts)
  Track {
    ..fresh,
    spacing: elapsed / bursts,
    period: @period_after(elapsed, bursts, longest),
    carrier: if is_stale { none } else { @carrier_after(elapsed, fresh.sighting) },
  }
}

// The same track, with its frequency to be confirmed by the latest packet and one more.
internal fn Track.unconfirmed(self) -> Track { Track { ..self, carrier: none } }

// The track that the balloon would have if it had just been heard on that frequency, in the way
// that last worked. No packet is behind it, so it's only for aiming a search.
internal fn Track.as_if_heard_on(self, frequency: Frequency, now: Duration) -> Track {
  tuned = @sighting.tuning
  side: Side = if tuned.oscillator > @last_frequency() { :above } else { :below }
  Track {
    ..self,
    heard_at: now,
    carrier: Carrier { frequency, drift_per_minute: @carrier?.drift_per_minute else 0 },
    sighting: Sighting { tuning: Tuning(frequency, side, tuned.filter), offset: 0 },
  }
}

// A packet that's far from its time may follow a restart that went unnoticed. A restart costs at
// least a period, and cooling changes the time by much less than a 64th.
fn Track.is_on_time(self, elapsed: Duration, bursts: u32) -> Bool {
  period = @period else @spacing else return true
  (elapsed - period * bursts).abs() <= min(period / 2, elapsed / 64)
}

fn Track.period_after(self, elapsed: Duration, bursts: u32, longest: Duration) -> Period? {
  require bursts > 0

  measured = elapsed / bursts
  if @period is some(known) and agree(measured, known) {
    // The old period counts as three more bursts.
    return Period.of((known * 3 + elapsed) / (Int(bursts) + 3))
  }

  is_repeated = @spacing is some(before) and agree(measured, before)
  if measured <= longest or is_repeated { Period.of(measured) } else { none }
}

fn agree(a: Duration, b: Duration) -> Bool { (a - b).abs() <= period_tolerance }

fn Track.carrier_after(self, elapsed: Duration, sighting: Sighting) -> Carrier? {
  require elapsed > 0s

  known = @carrier else return Carrier {
    frequency: try Frequency.of(try sighting.unmask(@sighting)),
    drift_per_minute: 0,
  }

  frequency = try Frequency.of(try sighting.follow(known.frequency))
  moved = known.drift_per_minute * drift_memory.ms() + (frequency - known.frequency) * 60_000
  Carrier { frequency, drift_per_minute: moved / (drift_memory + elapsed).ms() }
}

internal fn Track.was_heard_on(self, tuned: Tuning) -> Bool { @sighting.tuning == tuned }

// Where the balloon was last heard, or the channel that it seemed to be on.
internal fn Track.last_frequency(self) -> Frequency {
  @carrier?.frequency else nearest_frequency(
    if @sighting.tuning.side is :above { @sighting.lower() } else { @sighting.upper() }
  )
}

// Returns the tuning on which to expect a burst at that time. Each failed attempt gives another.
internal fn Track.aim(self, time: Duration, attempt: Size) -> Tuning {
  carrier = @carrier else return @sighting.retune(attempt)
  tuned = @sighting.tuning
  side: Side = if tuned.oscillator > carrier.frequency { :above } else { :below }
  Tuning.for_attempt(carrier.after(time - @heard_at), side, tuned.filter, attempt)
}

// Whether that tuning hears the frequency where the balloon should be by then.
internal fn Track.would_be_heard_on(self, tuned: Tuning, time: Duration) -> Bool {
  @carrier is some(carrier) and tuned.hears(carrier.after(time - @heard_at))
}

fn Carrier.after(self, elapsed: Duration) -> Frequency {
  nearest_frequency(@frequency + @drift_per_minute * elapsed.ms() / 60_000)
}
