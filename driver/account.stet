// The account of a balloon's missed bursts.

pub type Reason = conflict | unlocked | damaged | silent | unwatched

pub data Missed {
  conflict: Size = 0,   // Another balloon had the receiver.
  unlocked: Size = 0,   // The oscillator lost its lock.
  damaged: Size = 0,    // A packet came, and failed its checksum.
  silent: Size = 0,     // The receiver listened, and heard nothing.
  unwatched: Size = 0,  // The search was elsewhere, or the program wasn't listening.
}

pub fn Missed.total(self) -> Int { @conflict + @unlocked + @damaged + @silent + @unwatched }

pub fn Missed.plus(self, other: Missed) -> Missed {
  Missed {
    conflict: @conflict + other.conflict,
    unlocked: @unlocked + other.unlocked,
    damaged: @damaged + other.damaged,
    silent: @silent + other.silent,
    unwatched: @unwatched + other.unwatched,
  }
}

// The predicted bursts that have gone by since a balloon's latest packet. The last of them is kept
// apart, since a burst is recorded as it begins, and its packet may still get through.
pub type Ledger { earlier: Missed = Missed {}, latest: Reason? = none }

pub fn Ledger.new() -> Ledger { Ledger {} }

pub fn Ledger.size(self) -> Int { @earlier.total() + Int(@latest is not none) }

pub fn Ledger.record(edit self, reason: Reason, count: Size) {
  require count > 0
  claim @size() == (old self).size() + count

  @earlier = @all().plus(missed_for(reason, count - 1))
  @latest = reason
}

// Squares the ledger with the number of bursts that the balloon really sent before this packet. If
// it sent too few, the predictions were wrong, and so the reasons can't be trusted.
pub fn Ledger.close(self, sent: Size) -> Missed {
  claim result.total() == sent

  if @earlier.total() == sent { return @earlier }
  if @size() > sent { return Missed { unwatched: sent } }
  @all().plus(Missed { unwatched: sent - @size() })
}

fn Ledger.all(self) -> Missed {
  if @latest is some(reason) { @earlier.plus(missed_for(reason, 1)) } else { @earlier }
}

fn missed_for(reason: Reason, count: Size) -> Missed {
  match reason {
    :conflict => Missed { conflict: count }
    :unlocked => Missed { unlocked: count }
    :damaged => Missed { damaged: count }
    :silent => Missed { silent: count }
    :unwatched => Missed { unwatched: count }
  }
}
