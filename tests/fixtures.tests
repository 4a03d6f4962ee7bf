// The balloons and mishaps that tests share.
import ../radio { Frequency }
import ../sky { Mishap, Transmitter, Trouble }
import ../tuner { Identity }

// These send every second, never conflict, and are never switched off.
pub const first = Transmitter { id: 1, frequency: 401_200_000, on_at: 100ms }
pub const second = Transmitter { id: 2, frequency: 402_700_000, on_at: 400ms }
pub const third = Transmitter { id: 3, frequency: 404_550_000, on_at: 700ms }

pub const dead_second = Transmitter { ..second, off_at: 100s }
pub const dead_third = Transmitter { ..third, off_at: 100s }

// The second balloon, restarted far beyond its spread.
pub const moved_second = Transmitter { ..second, frequency: 403_000_000, on_at: 130_400ms }

// None of those sends here.
pub const nowhere = 405_000_000

const lowest = Transmitter { id: 0, frequency: 400_500_000 }

// Returns one of a row of balloons that are 1.3 MHz apart, so that none is on another's mirror.
pub fn spaced(position: Size, from: Transmitter = lowest) -> Transmitter {
  Transmitter {
    ..from,
    id: from.id + u16(position),
    frequency: from.frequency + 1_300_000 * position,
  }
}

pub fn fade(id: Identity, from: Duration, until: Duration) -> Mishap {
  Mishap { trouble: :fade(id), from, until }
}

pub fn jam(frequency: Frequency, from: Duration, until: Duration) -> Mishap {
  Mishap { trouble: :jam(frequency), from, until }
}

const whole = 10_000

pub type Portion = Int where 0 <= it <= whole

// A mishap for a test to draw.
pub data Accident { trouble: Trouble, at: Portion, lasts: Portion }

// Each begins within that long of power-on, and a fade falls on one of the balloons in `ids`.
pub fn mishaps_of(
  accidents: [Accident],
  ids: [Identity],
  within: Duration = 20s,
  longest: Duration = 10s,
) -> List<Mishap> {
  accidents.map(each => {
    from = within * each.at / whole
    until = from + longest * each.lasts / whole
    match each.trouble {
      :fade(id) => fade(ids[Int(id) % ids.size], from, until)
      trouble => Mishap { trouble, from, until }
    }
  })
}
