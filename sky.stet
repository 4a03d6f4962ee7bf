// Simulated balloons, and a simulated chip that hears them. A Sky provides `Radio`.
//
// Its time only passes while the chip is in use, so a long flight takes moments. The same scenario
// always gives the same samples.

pub module

import random
import ./radio { Band, Block, Filter, Frequency, Lock, OscillatorFrequency, Radio, block_size }
import ./driver/packet { Identity, Packet, Payload, burst_bits, burst_time }

pub type Drift = Int where -1_000_000 <= it <= 1_000_000

// One crystal sets both the frequency and the period, so they drift together. To restart a balloon,
// switch it off and add another with the same identity.
pub data Transmitter {
  id: Identity,
  frequency: Frequency,
  period: Duration = 1s,
  on_at: Duration = 0s,
  off_at: Duration? = none,

  // How far the frequency has moved once it's fully cold. It moves 63% of that in `cooling_time`.
  drift: Drift = 0,
  cooling_time: Duration = 20m,
} where period > burst_time and cooling_time > 0s

pub type Trouble =
  | fade(Identity)  // This balloon can't be heard.
  | jam(Frequency)  // Something else is sending here.
  | crackle         // Every sample is noise.
  | unlock          // The samples still decode, so that only the lock detector gives them away.

pub data Mishap { trouble: Trouble, from: Duration, until: Duration }

pub data Scenario {
  transmitters: List<Transmitter> = [],
  mishaps: List<Mishap> = [],
  seed: Int = 0,

  // How far this chip's bands are from their nominal places, and how far they move in an hour.
  band_offset: Drift = 0,
  band_drift: Drift = 0,
}

// A simulated payload holds the truth about its burst, to compare with what the driver worked out.
pub data Truth { sent_at: Duration, frequency: Int }

pub fn Truth.from_payload(payload: Payload) -> Truth {
  Truth { sent_at: 1us * Int.wrap(payload.load_be64(0)), frequency: payload.load_be32(8) }
}

fn Truth.to_payload(self) -> Payload {
  var payload = [u8(0); packet.payload_size]
  payload.store_be64(0, u64.wrap(@sent_at.micros()))
  payload.store_be32(8, u32(@frequency))
  payload
}

pub fn Transmitter.frequency_at(self, time: Duration) -> Int {
  age = max(time - @on_at, 0s).float_seconds() / @cooling_time.float_seconds()
  moved = (F64(@drift) * (1.0 - (-age).exp())).to_int() else panic("it's at most the drift")
  @frequency + moved
}

// A transmitter, and the burst that it's sending or will send next.
type Sender { transmitter: Transmitter, sequence: u32, truth: Truth, tones: [i8; burst_bits] }

fn Sender.new(transmitter: Transmitter, sequence: u32, sent_at: Duration) -> Sender {
  truth = Truth { sent_at, frequency: transmitter.frequency_at(sent_at) }
  burst = Packet { id: transmitter.id, sequence, payload: truth.to_payload() }.to_burst()
  var tones = [i8(0); burst_bits], tone: i8 = 1
  for i in 0..burst_bits {
    if ((burst[i / 8] >> (7 - i % 8)) & 1) == 1 { tone = -tone }
    tones[i] = tone
  }

  Sender { transmitter, sequence, truth, tones }
}

fn Sender.catch_up(edit self, time: Duration) {
  while @truth.sent_at + burst_time <= time {
    period = @transmitter.period.micros()
        .mul_div(@transmitter.frequency, @truth.frequency, :half_even)
      else panic("drift only changes a period slightly")
    self = Sender(@transmitter, @sequence +% 1, @truth.sent_at + 1us * period)
  }
}

const band_spacing = 125_000
const band_reach = 100_000
const lowest_band_center = 399_060_000

pub type Sky {
  scenario: Scenario,
  senders: List<Sender>,
  rng: random.Rng,
  pub readonly time: Duration = 0s,
  pub readonly tunes: Int = 0,
  oscillator: OscillatorFrequency = radio.lowest_oscillator,
  band: Band = 63,
  filter: Filter = :low,
  lock_checked_at: Duration = 0s,
  next_sample_at: Duration = 0s,
}

pub fn Sky.new(take scenario: Scenario) -> Sky {
  Sky {
    senders: scenario.transmitters.map(each => Sender(each, 0, each.on_at)),
    rng: random.new(scenario.seed),
    scenario,
  }
}

// Lets time go by, as it does while a program is busy with something else.
pub fn Sky.pass(edit self, duration: Duration) {
  require duration >= 0s

  @time += duration
}

pub Sky is Radio {
  fn now(self) -> Duration { @time }

  fn tune(edit self, oscillator: OscillatorFrequency, band: Band, filter: Filter) {
    @oscillator = oscillator
    @band = band
    @filter = filter
    @tunes += 1
    @time += radio.settling_time
    @lock_checked_at = @time
    @next_sample_at = @time.round_up(radio.sample_time)
  }

  fn lock(edit self) -> Lock {
    since = replace(edit @lock_checked_at, @time)
    if @suffers(:unlock, since, @time + 1us) { :band_too_low } else { @band_fit() }
  }

  fn read(edit self) -> Block {
    starts_at = max(@next_sample_at, (@time - radio.queue_time).round_up(radio.sample_time))
    @next_sample_at = starts_at + radio.block_time
    @time = max(@time, @next_sample_at)
    Block { starts_at, samples: @samples(starts_at) }
  }
}

fn Sky.suffers(self, trouble: Trouble, from: Duration, until: Duration) -> Bool {
  @scenario.mishaps.any(each => each.from < until and from < each.until and each.trouble == trouble)
}

fn Sky.band_fit(self) -> Lock {
  moved = @scenario.band_offset + @scenario.band_drift * @time.seconds() / 3_600
  center = lowest_band_center + @band * band_spacing + moved
  if @oscillator > center + band_reach { return :band_too_low }
  if @oscillator < center - band_reach { return :band_too_high }
  :locked
}

// Where a signal falls in the filter, whichever side of the oscillator it's on.
fn Sky.offset_of(self, frequency: Int) -> Int { (frequency - @oscillator).abs() - @filter.center }

fn Sky.passes(self, frequency: Int) -> Bool {
  @offset_of(frequency).abs() + packet.deviation <= radio.filter_reach
}

fn Sky.is_drowned(self, from: Duration, until: Duration) -> Bool {
  harmonic = (@oscillator + radio.reference_clock / 2).floor_div(radio.reference_clock)
  (@oscillator - harmonic * radio.reference_clock).abs() <= radio.whistle_reach
    or @band_fit() is not :locked
    or @scenario.mishaps.any(
      each => each.from < until and from < each.until and match each.trouble {
        :crackle => true
        :jam(frequency) => @passes(frequency)
        :fade(_) | :unlock => false
      }
    )
}

// A sample is a tone with a little noise if just one balloon is heard, and otherwise it's all
// noise.
fn Sky.samples(edit self, from: Duration) -> [i16; block_size] {
  until = from + radio.block_time
  var heard = [0; block_size], tones = [0; block_size]
  for edit sender in @senders { sender.catch_up(from) }
  for sender in @senders {
    truth = sender.truth
    if truth.sent_at >= until or not @passes(truth.frequency) { continue }
    if sender.transmitter.off_at is some(off_at) and off_at <= truth.sent_at { continue }
    if @suffers(:fade(sender.transmitter.id), from, until) or @is_drowned(from, until) { continue }
    first_bit = (from - truth.sent_at).micros().floor_div(radio.sample_time.micros())
    for i in max(0, -first_bit)..min(block_size, burst_bits - first_bit) {
      heard[i] += 1
      tones[i] = @offset_of(truth.frequency + packet.deviation * sender.tones[first_bit + i])
    }
  }

  var samples = [i16(0); block_size]
  for word in 0..block_size / 4 {
    bits = @rng.next()
    for lane in 0..4 {
      i = 4 * word + lane
      noise = i16.wrap(bits >> (16 * lane))
      samples[i] = if heard[i] == 1 { i16(tones[i]) + noise / 64 } else { noise / 4 }
    }
  }

  samples
}
