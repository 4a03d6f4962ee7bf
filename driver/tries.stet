// Paces the tries at confirming a frequency. Each one risks a burst, by leaving the tuning on which
// the balloon is known to be heard.

// Attempts 0 to 3 of `Sighting.retune` make a round, and attempt 4 stays put.
const ways = 4
const stay_put = 4

// Once a whole round has failed, this many packets are taken between tries.
const packets_per_rest = 9

pub type Tries {
  failed: Size = 0,
  rest: Size = 0,  // How many packets are still to come before the next try.

  // Whether the balloon was still there after a whole round, so that it hadn't just faded.
  pub readonly is_jammed: Bool = false,
}

pub fn Tries.new() -> Tries { Tries {} }

pub fn Tries.attempt(self) -> Size {
  if @rest > 0 { stay_put } else { @failed % ways }
}

// Records an attempt that got no nearer to a frequency.
pub fn Tries.record_failure(edit self) {
  if @rest > 0 { return }
  @failed += 1
  if @failed >= ways { @rest = packets_per_rest }
}

// Records a packet that didn't confirm the frequency. It's a new lead if it came on another tuning
// than the last, or found a missing balloon.
pub fn Tries.record_packet(edit self, is_new_lead: Bool) {
  if is_new_lead and not @is_jammed {
    self = Tries()
  } else if @rest > 0 {
    @rest -= 1
  } else if not is_new_lead {
    // A try stays put if its channel is outside the band.
    @record_failure()
  }

  @is_jammed = @failed >= ways
}
