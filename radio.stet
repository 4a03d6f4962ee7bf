// The receiver chip, as the driver sees it. A program provides `Radio` for its own hardware.
//
// The chip mixes the antenna's signal with an oscillator, and passes the result through a narrow
// filter. So it hears two channels at once: the filter's frequency above the oscillator, and the
// same distance below it. Frequencies are in hertz throughout, and times count from power-on.

pub module

// The meteorological band, with some room for a balloon to drift out of it.
pub const lowest_frequency = 399_900_000
pub const highest_frequency = 406_100_000

pub type Frequency = Int where lowest_frequency <= it <= highest_frequency

pub table Filter | center: Int {
  low            | 300_000
  high           | 450_000
}

// A filter passes what's at most this far from its center.
pub const filter_reach = 10_000

// The oscillator reaches far enough to hear any Frequency from either side, with either filter.
pub const lowest_oscillator = lowest_frequency - 450_000
pub const highest_oscillator = highest_frequency + 450_000

pub type OscillatorFrequency = Int where lowest_oscillator <= it <= highest_oscillator

// When the oscillator is this near to a multiple of its reference clock, the two beat together, and
// the whistle drowns everything else.
pub const reference_clock = 1_000_000
pub const whistle_reach = 40_000

// The oscillator can only lock within a narrow band, which a bank of capacitors selects. A higher
// number gives a higher band. Where each one lies depends on the chip and on its temperature.
pub const band_count = 64

pub type Band = Int where 0 <= it < band_count
pub type Lock = locked | band_too_low | band_too_high

// The longest that `Radio.tune` takes.
pub const settling_time = 200us

// The chip takes one sample for each bit. It's the signal's distance from the filter's center.
pub const sample_time = 200us
pub const block_size = 16
pub const block_time: Duration = sample_time * block_size

// The chip queues at least this much, which is a whole burst.
pub const queue_time: Duration = sample_time * 256

// Lost samples are noticed by their times, so `starts_at` has to be out by less than a quarter of a
// sample. If the clock is rougher than that, count samples instead.
pub data Block { starts_at: Duration, samples: [i16; block_size] }

pub port Radio {
  now() readonly -> Duration

  // Returns once the oscillator has had time to settle, and drops any samples that were queued.
  tune(oscillator: OscillatorFrequency, band: Band, filter: Filter)

  // The lock detector latches. It only says `locked` if the oscillator has been locked ever since
  // the last call of `lock` or `tune`.
  lock() -> Lock

  // Returns the oldest queued samples, as soon as there are enough. A full queue drops its oldest.
  read() -> Block
}
