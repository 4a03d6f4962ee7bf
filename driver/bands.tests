import ../radio { Block, Filter, Frequency, Lock }
import ../sky { Scenario, Sky }

// A chip that locks in just one band. If that's -1 or 64, it never does.
type OneBand { good: Int, band: Int = 0, tries: Int = 0 }

OneBand is Radio {
  fn now(self) -> Duration { 0s }
  fn read(self) -> Block { panic("a calibration reads no samples") }

  fn tune(edit self, _oscillator: OscillatorFrequency, band: Band, _filter: Filter) {
    @band = band
    @tries += 1
  }

  fn lock(self) -> Lock {
    if @band < @good { :band_too_low } else if @band > @good { :band_too_high } else { :locked }
  }
}

// Returns how many tries it took to lock, or none if it didn't.
fn tries(edit bands: Bands, good: Int, channel: Frequency = 402_100_000) -> Int? {
  var chip = OneBand { good }
  is_locked = with Radio = edit chip { bands.lock_onto(Tuning(channel, :above, :low)) }
  if is_locked { chip.tries } else { none }
}

test "any band is found, whichever one was remembered" {
  for first in 0..64 {
    for second in 0..64 {
      var bands = Bands()
      expect tries(edit bands, first) is some(n) and n <= 7
      expect tries(edit bands, second) is some(m) and m <= 7
      expect tries(edit bands, second) == 1
    }
  }
}

test "each part of the range has its own band" {
  var bands = Bands()
  channels = [(3, 399_900_000), (20, 402_100_000), (21, 402_200_000), (60, 406_100_000)]
  for (band, channel) in channels { expect tries(edit bands, band, channel) is some(n) and n > 1 }
  for (band, channel) in channels { expect tries(edit bands, band, channel) == 1 }
}

test "a failed search forgets nothing" {
  var bands = Bands()
  _ = tries(edit bands, 9)
  expect tries(edit bands, each(-1, 64)) is none
  expect tries(edit bands, 9) == 1
}

test "the simulated chip locks at both ends of its range" {
  var sky = Sky(Scenario { band_offset: each(-400_000, 0, 400_000) }), bands = Bands()
  with Radio = edit sky {
    expect bands.lock_onto(Tuning(radio.lowest_frequency, :below, :high))
    expect bands.lock_onto(Tuning(radio.highest_frequency, :above, :high))
  }
}
