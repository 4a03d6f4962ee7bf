// Tells when a balloon is in a run of restarts, as it is on a failing battery.

// Restarts that each come within this long of the one before are a run.
const longest_gap = 1m

// For this long, a run leaves the balloon its right to have its period learned.
const grace = 10s

// One restart alone isn't a run, but it's the beginning of one if another follows.
pub type Restarts { latest_at: Duration? = none, run_began_at: Duration? = none }

pub fn Restarts.new() -> Restarts { Restarts {} }

pub fn Restarts.record(edit self, time: Duration) {
  @run_began_at = if @would_continue(time) { @run_began_at else @latest_at } else { none }
  @latest_at = time
}

fn Restarts.would_continue(self, time: Duration) -> Bool {
  @latest_at is some(latest) and time - latest <= longest_gap
}

// Returns none unless a run is under way.
pub fn Restarts.grace_ends_at(self, now: Duration) -> Duration? {
  if @would_continue(now) { (try @run_began_at) + grace } else { none }
}
