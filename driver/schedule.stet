// Decides which balloon gets the receiver.
import ../radio
import ./packet { Identity }

// The time to finish the block that's being read, and then to calibrate a band.
pub const lead_time: Duration = radio.block_time + radio.settling_time * 9

// A balloon needs the receiver from `opens` until `closes`. One that has never been heard has been
// unheard for longer than any other.
pub data Request { id: Identity, heard_at: Duration?, opens: Duration, closes: Duration }

// Returns the position of the first burst that doesn't have to give way. They may also have to give
// way to the current claim, of a dwell or a watch.
pub fn choose(bursts: [Request], current_claim: Request?) -> Int? {
  claim if result is some(at) {
    0 <= at < bursts.size and is_free(bursts[at], bursts, current_claim)
  }

  // No burst is passed over without a reason.
  claim every burst in bursts {
    if is_free(burst, bursts, current_claim) {
      result is some(at) and bursts[at].opens <= burst.opens
    }
  }

  var chosen: Int? = none
  for at, burst in bursts {
    if chosen is some(earlier) and bursts[earlier].opens <= burst.opens { continue }
    if current_claim is some(claimant) and claimant.beats(burst) { continue }
    if not bursts.any(other => other.beats(burst)) { chosen = at }
  }

  chosen
}

pub fn Request.beats(self, other: Request) -> Bool {
  claim result == must_give_way(other, self)

  @overlaps(other) and @outranks(other)
}

pub fn Request.overlaps(self, other: Request) -> Bool {
  @opens < other.closes and other.opens < @closes
}

fn Request.outranks(self, other: Request) -> Bool {
  if @heard_at == other.heard_at { return @id < other.id }
  mine = @heard_at else return true
  theirs = other.heard_at else return false
  mine < theirs
}

pub spec fn is_free(burst: Request, bursts: [Request], current_claim: Request?) -> Bool {
  (every rival in bursts { not must_give_way(burst, rival) })
    and not (current_claim is some(claimant) and must_give_way(burst, claimant))
}

// When bursts conflict, the balloon unheard for longest gets the receiver, with ties going to the
// lower identity.
pub spec fn must_give_way(burst: Request, rival: Request) -> Bool {
  are_apart = burst.closes <= rival.opens or rival.closes <= burst.opens
  not are_apart and match (burst.heard_at, rival.heard_at) {
    (some(mine), some(theirs)) => theirs < mine or (theirs == mine and rival.id < burst.id)
    (some(_), none) => true
    (none, some(_)) => false
    (none, none) => rival.id < burst.id
  }
}

// Two balloons never each wait for the other, and are never both promised the receiver.
pub proof fn just_one_gives_way(a: Request, b: Request) {
  require a.id != b.id, a.opens < b.closes, b.opens < a.closes

  claim must_give_way(a, b) != must_give_way(b, a)
}

// Nor can several wait for each other in a circle.
pub proof fn giving_way_leads_to_a_longer_wait(a: Request, b: Request) {
  require must_give_way(a, b)

  claim if a.heard_at is none { b.heard_at is none }
  claim if a.heard_at is some(mine) and b.heard_at is some(theirs) { theirs <= mine }
  claim if a.heard_at == b.heard_at { b.id < a.id }
}
