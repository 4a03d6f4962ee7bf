// The account of a balloon's missed bursts.

pub type Reason = conflict | unlocked | damaged | silent | unwatched

pub data Missed {
  conflict: Size = 0,   // Another balloon had the receiver.
  unlocked: Size = 0,   // The oscillator lost its lock.
  damaged: Size = 0,    // A packet came, and failed its checksum.
  silent: Size = 0,     // The receiver listened, and heard nothing.
  unwatched: Size = 0,  // The balloon was still being looked for, or the program wasn't listening.
}

pub fn Missed.total(self) -> Int { @conflict + @unlocked + @damaged + @silent + @unwatched }

pub fn Missed.plus(self, other: Missed) -> Missed {
  Missed {
    conflict: @conflict + other.conflict,
    unlocked: @unlocked + other.unlocked,
    damaged: @damaged + other.damaged,
    silent: @silent + other.silent,
    unwatched: @unwatched + other.unwatched,
  }
}

pub fn record(edit missed: Missed, reason: Reason, count: Size) {
  claim missed.total() == (old missed).total() + count

  match reason {
    :conflict => missed.conflict += count
    :unlocked => missed.unlocked += count
    :damaged => missed.damaged += count
    :silent => missed.silent += count
    :unwatched => missed.unwatched += count
  }
}

// Squares the reasons that were recorded for predicted bursts with the number that the balloon
// really sent. If it sent fewer, the predictions were wrong, and so the reasons can't be trusted.
pub fn reconcile(recorded: Missed, sent: Size) -> Missed {
  claim result.total() == sent
  claim if recorded.total() <= sent { result == Missed { ..recorded, unwatched: result.unwatched } }

  if recorded.total() > sent { return Missed { unwatched: sent } }
  Missed { ..recorded, unwatched: recorded.unwatched + sent - recorded.total() }
}
