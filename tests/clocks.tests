// On real hardware a block's time is read from a clock, so it's never quite exact.
import ../flight { following_with_own_periods, sky_of }
import ../radio { Band, Block, Filter, Lock, OscillatorFrequency, Radio }
import ../sky { Sky, Transmitter }
import ../tuner { Missed }
import ./fixtures { first }

// A sky whose blocks' times are off by each of these errors in turn.
type RoughClock { sky: Sky, errors: List<Duration>, blocks: Size = 0 }

RoughClock is Radio {
  fn now(self) -> Duration { @sky.time }

  fn lock(edit self) -> Lock {
    with Radio = edit @sky { Radio.lock() }
  }

  fn tune(edit self, oscillator: OscillatorFrequency, band: Band, filter: Filter) {
    with Radio = edit @sky { Radio.tune(oscillator, band, filter) }
  }

  fn read(edit self) -> Block {
    block = with Radio = edit @sky { Radio.read() }
    @blocks += 1
    Block { ..block, starts_at: block.starts_at + @errors[@blocks % @errors.size] }
  }
}

// Returns the number of each packet that's heard in five seconds, and the bursts missed before it.
fn heard_with(errors: List<Duration>) -> List<(u32, Missed)> {
  transmitters: List<Transmitter> = [first]
  var tuner = following_with_own_periods(transmitters), heard = List<(u32, Missed)>()
  with Radio = RoughClock { sky: sky_of(transmitters), errors } {
    while Radio.now() < 5s {
      if tuner.listen(50ms) is :packet(got) { heard.push((got.packet.sequence, got.missed)) }
    }
  }

  heard
}

test "a clock that's a microsecond out costs no packets" {
  expect heard_with([0us, 1us]) == List.filled_by(5, i => (u32(i), Missed {}))
}

type ErrorMicros = Int where -49 <= it <= 49
type Errors = List<ErrorMicros> where not it.is_empty()

test "a clock that's out by under a quarter of a sample costs no packets" (errors: Errors) {
  expect heard_with(errors.map(error => 1us * error)) == List.filled_by(5, i => (u32(i), Missed {}))
}
