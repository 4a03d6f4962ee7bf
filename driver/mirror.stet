// Tells a balloon from its mirror.
//
// A packet only shows how far its sender is from the oscillator, so it fits two frequencies. With
// the oscillator on the other side, the real one stays put, and the mirror jumps by over a
// megahertz.
import ../radio { Frequency }
import ./tuning { Tuning }

// Two readings this close are taken for the same signal. A mirror is always over 500 kHz away.
const tolerance = 100_000

// How a packet was heard. `offset` is its distance from the center of the filter.
pub data Sighting { tuning: Tuning, offset: i16 }

pub fn Sighting.upper(self) -> Int { @tuning.oscillator + @tuning.filter.center + @offset }
pub fn Sighting.lower(self) -> Int { @tuning.oscillator - @tuning.filter.center - @offset }

// Whether a transmitter on this frequency would have been heard this way.
pub spec fn Sighting.fits(self, frequency: Int) -> Bool {
  (frequency - @tuning.oscillator).abs() == @tuning.filter.center + @offset
}

// Whether a frequency is a reading of a transmitter on `real`, however badly its offset was
// measured. Its mirror is more than ten times as far away.
pub spec fn is_a_reading_of(frequency: Int, real: Int) -> Bool {
  (frequency - real).abs() <= 43_000
}

// Returns the frequency of a balloon that was last on `known`, unless it has moved too far to tell.
pub fn Sighting.follow(self, known: Frequency) -> Int? {
  claim every real: Int {
    if @fits(real) and (real - known).abs() <= 400_000 { result is none or result == real }
  }

  claim every real: Int {
    if @fits(real) and (real - known).abs() <= 100_000 { result == real }
  }

  if is_close(@upper(), known) { return @upper() }
  if is_close(@lower(), known) { return @lower() }
  none
}

// Returns the frequency of a balloon that has now been heard from both sides.
pub fn Sighting.unmask(self, earlier: Sighting) -> Int? {
  claim every real: Int {
    every before: Int {
      if @fits(real) and earlier.fits(before) {
        changed_sides = (@tuning.oscillator > real) != (earlier.tuning.oscillator > before)
        (if (real - before).abs() <= 400_000 { result == real or (result is none) })
          and (if (real - before).abs() <= 100_000 { (result == real) == changed_sides })
      }
    }
  }

  if is_close(@upper(), earlier.lower()) { return @upper() }
  if is_close(@lower(), earlier.upper()) { return @lower() }
  none
}

// Returns a tuning that may unmask this sighting. Attempts take turns between the channel that was
// tuned and its mirror, with one filter and then the other. The fifth goes back to what worked, so
// that a balloon whose other side is jammed is still heard now and then.
pub fn Sighting.retune(self, attempt: Size) -> Tuning {
  turn = attempt % 5
  if turn == 4 { return @tuning }
  filter = if turn < 2 { @tuning.filter } else { tuning.other_filter(@tuning.filter) }
  side = if turn % 2 == 0 { @tuning.side.opposite() } else { @tuning.side }
  candidate = if side is :above { @upper() } else { @lower() }

  // The tuned channel has to be tried even if the signal seems to be just beyond the band's edge.
  // Staying put would hear the same packet from the same side, and never get to the next attempt.
  if turn % 2 == 1 and Frequency.of(candidate) is none { return @tuning }
  Tuning(tuning.nearest_frequency(candidate), side, filter)
}

fn is_close(a: Int, b: Int) -> Bool { (a - b).abs() <= tolerance }
