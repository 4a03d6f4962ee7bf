// Where to put the oscillator in order to hear a channel.
import ../radio { Filter, Frequency, OscillatorFrequency }
import ./packet

// Which side of the channel the oscillator is on.
pub type Side = above | below

pub fn Side.opposite(self) -> Side {
  if self is :above { :below } else { :above }
}

pub type Tuning {
  pub readonly oscillator: OscillatorFrequency,
  pub readonly filter: Filter,
  pub readonly side: Side,
}
  claim not is_near_a_harmonic(@oscillator)

// Uses the preferred filter unless that would whistle. The other one is then always quiet.
pub fn Tuning.new(channel: Frequency, side: Side, preferred: Filter) -> Tuning {
  claim result.side == side
  claim result.oscillator == match side {
    :above => channel + result.filter.center
    :below => channel - result.filter.center
  }

  filter = if whistles(oscillator_for(channel, side, preferred)) {
    other_filter(preferred)
  } else {
    preferred
  }

  Tuning { oscillator: oscillator_for(channel, side, filter), filter, side }
}

// Each of the four ways to hear a channel has a different mirror, so trying them in turn gets past
// whatever is jamming one. Attempt 0 is the given way, and the side changes with every attempt.
pub fn Tuning.for_attempt(channel: Frequency, side: Side, filter: Filter, attempt: Size) -> Tuning {
  Tuning.new(
    channel,
    if attempt % 2 == 0 { side } else { side.opposite() },
    if attempt % 4 < 2 { filter } else { other_filter(filter) },
  )
}

pub fn other_filter(filter: Filter) -> Filter {
  if filter is :low { :high } else { :low }
}

fn oscillator_for(channel: Frequency, side: Side, filter: Filter) -> OscillatorFrequency {
  if side is :above { channel + filter.center } else { channel - filter.center }
}

fn whistles(oscillator: OscillatorFrequency) -> Bool {
  (oscillator + radio.whistle_reach) % radio.reference_clock <= 2 * radio.whistle_reach
}

pub spec fn is_near_a_harmonic(oscillator: Int) -> Bool {
  past = oscillator % radio.reference_clock
  min(past, radio.reference_clock - past) <= radio.whistle_reach
}

// Whether both tones of a carrier on this frequency get through, on either side of the oscillator.
pub fn Tuning.hears(self, carrier: Frequency) -> Bool {
  ((carrier - @oscillator).abs() - @filter.center).abs() + packet.deviation <= radio.filter_reach
}

// Whether the chip lets a transmitter on this frequency through, on either side of the oscillator.
pub spec fn Tuning.passes(self, frequency: Int) -> Bool {
  ((frequency - @oscillator).abs() - @filter.center).abs() <= radio.filter_reach
}

// A signal just outside the chip's range can still be heard from its edge.
pub fn nearest_frequency(hertz: Int) -> Frequency {
  hertz.clamp(radio.lowest_frequency, radio.highest_frequency)
}
