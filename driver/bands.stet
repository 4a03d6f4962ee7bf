// Finds the band in which the oscillator locks, and remembers it.
import ../radio { Band, OscillatorFrequency, Radio, band_count }
import ./tuning { Tuning }

// The table has a byte for each stretch of this many hertz. That's less than neighboring bands
// overlap, so one band suits a whole stretch.
const stretch = 65_536
const stretch_count = (radio.highest_oscillator - radio.lowest_oscillator) / stretch + 1

type StoredBand = u8 where it < band_count

pub type Bands { best_guesses: [StoredBand; stretch_count] }

// With nothing remembered, a search starts in the middle.
pub fn Bands.new() -> Bands { Bands { best_guesses: [band_count / 2; stretch_count] } }

// Tunes the chip, and returns whether it locked.
pub fn Bands.lock_onto(edit self, wanted: Tuning) -> Bool {
  claim result == (last Radio.lock returned :locked)
  claim Radio.tune called
  claim terminates
  claim before Radio.tune(oscillator, _, filter) {
    oscillator == wanted.oscillator and filter == wanted.filter
  }

  // The first try leaves at most 63 bands, and each later one halves them.
  claim Radio.tune.calls.size <= 7
  claim before Radio.tune(_, _, _) { not Radio.lock returned :locked }

  edit remembered = @best_guesses[stretch_of(wanted.oscillator)]
  var low = 0, high = band_count - 1, band: Band = remembered
  loop {
    invariant 0 <= low <= band <= high < band_count
    invariant Radio.tune.calls.size <= 6
    invariant if Radio.tune.calls.size > 0 {
      band == (low + high) / 2 and high - low + 1 < 128 >> Radio.tune.calls.size
    }

    Radio.tune(wanted.oscillator, band, wanted.filter)
    match Radio.lock() {
      :locked => break
      :band_too_low => low = band + 1
      :band_too_high => high = band - 1
    }

    if low > high { return false }
    band = (low + high) / 2
  }

  remembered = u8(band)
  true
}

fn stretch_of(oscillator: OscillatorFrequency) -> Int {
  (oscillator - radio.lowest_oscillator) / stretch
}
