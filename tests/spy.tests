// A sky that keeps its own record of when and where the chip listened.
import ../radio { Band, Block, Filter, Lock, OscillatorFrequency, Radio }
import ../sky { Sky, tuning_of }

// A stretch of samples that were read without a break, with the oscillator locked.
data Run { from: Duration, until: Duration, oscillator: Int, center: Int }

pub type Spy {
  pub sky: Sky,
  runs: List<Run> = [],
  tuned: (Int, Int),
  unchecked: Duration? = none,  // When the block began that has just been read.
}

pub fn Spy.new(take sky: Sky) -> Spy { Spy { tuned: tuning_of(sky), sky } }

pub Spy is Radio {
  fn now(self) -> Duration { @sky.time }

  fn tune(edit self, oscillator: OscillatorFrequency, band: Band, filter: Filter) {
    @tuned = (oscillator, filter.center)
    with Radio = edit @sky { Radio.tune(oscillator, band, filter) }
  }

  fn read(edit self) -> Block {
    block = with Radio = edit @sky { Radio.read() }
    @unchecked = block.starts_at
    block
  }

  fn lock(edit self) -> Lock {
    answer = with Radio = edit @sky { Radio.lock() }
    if @unchecked.take() is some(from) and answer is :locked { @add_block(from) }
    answer
  }
}

fn Spy.add_block(edit self, from: Duration) {
  until = from + 3_200us
  if @runs.last()?.until == from {
    @runs[@runs.size - 1].until = until
  } else {
    @runs.push(Run { from, until, oscillator: @tuned.0, center: @tuned.1 })
  }
}

pub fn Spy.listened_since(self, time: Duration) -> Duration {
  1us * @runs.sum(run => max(run.until - max(run.from, time), 0s).micros())
}

// Whether a whole burst on that frequency would have been heard.
pub fn Spy.listened_for(self, frequency: Int, starts_at: Duration) -> Bool {
  @runs.any(run => {
    run.from <= starts_at
      and starts_at + 51_200us <= run.until
      and ((frequency - run.oscillator).abs() - run.center).abs() <= 7_600
  })
}
