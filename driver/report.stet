// What a program is told about one balloon's whole flight.
import ./account { Missed }

pub type State = never_heard | tracked | missing | ended

pub data Report {
  state: State,
  totals: Totals = Totals {},

  // How much listening has counted toward giving up, whether or not there's a give-up time.
  listened: Duration = 0s,
}

// These cover the packets that have been returned since the balloon was followed.
pub data Totals {
  packets: Size = 0,
  restarts: Size = 0,
  missed: Missed = Missed {},

  // When the first and the latest packet began, and the longest time between two in a row.
  first_at: Duration? = none,
  latest_at: Duration? = none,
  longest_gap: Duration? = none,
}

internal fn Totals.with_packet(self, sent_at: Duration, missed: Missed, restarted: Bool) -> Totals {
  gap = @latest_at.map(latest => sent_at - latest)
  Totals {
    packets: @packets + 1,
    restarts: @restarts + Int(restarted),
    missed: @missed.plus(missed),
    first_at: @first_at else sent_at,
    latest_at: sent_at,
    longest_gap: gap.map(latest => max(latest, @longest_gap else latest)),
  }
}
