// Decides when a look may begin. A look is the one dwell that a balloon is owed once it has been
// pointed. It takes the receiver from everything else, so it has to wait:
//
// - for a look that's under way, or that has been owed longer and may begin too
// - for each balloon that lost a burst to the last look to be heard, or to go missing
// - if its balloon has stayed unheard since an earlier look, for what `allows` says
// - for a burst that the receiver is already on, unless `has_waited_for_a_burst`
//
// The tuner tells `Looks` what has happened, and asks it which look is `due`.
import ./packet { Identity }
import ./pursuit { Dwell, Pursuit }

// While a balloon stays unheard, its looks begin at least this many of its longest periods apart.
const periods_per_look = 10

pub type Looks {
  // The balloons that are owed a look, beginning with the one that has been owed it longest.
  pub readonly owed: List<Identity> = [],

  // When each balloon's latest look began, if it hasn't been heard since.
  pub readonly began_at: Map<Identity, Duration> = Map(),

  // The balloons that have lost a burst to a look, and haven't been heard since.
  pub readonly victims: Set<Identity> = Set(),

  // When the latest dwell began that ran its whole length, not counting looks.
  whole_dwell_at: Duration? = none,

  // True if a burst has been served since the look fell due, so that it won't wait for another.
  pub readonly has_waited_for_a_burst: Bool = false,
}
  // A balloon's latest look is remembered until its next, or until it's cleared.
  claim every pub method except [begin, clear] { identical(@began_at, old @began_at) }

pub fn Looks.new() -> Looks { Looks {} }

// Puts a balloon that has been pointed in line. Returns false if it already has a place, which it
// keeps.
pub fn Looks.owe(edit self, id: Identity) -> Bool {
  if @owed.has(id) { return false }
  @owed.push(id)
  @has_waited_for_a_burst = false
  true
}

// Drops all that's known of a balloon, because it has been heard or is no longer followed.
pub fn Looks.clear(edit self, id: Identity) {
  claim not @began_at.has(id) and not @victims.has(id)
  claim every other: Identity {
    other == id or @began_at.get(other) == (old @began_at).get(other)
  }

  @owed.retain(each => each != id)
  _ = @began_at.swap_remove(id)
  _ = @victims.swap_remove(id)
}

// Of the looks that may begin in place of `dwell`, returns the balloon whose look has been owed
// longest.
pub fn Looks.due(
  self,
  pursuits: Map<Identity, Pursuit>,
  dwell: Dwell?,
  now: Duration,
) -> Identity? {
  spec is_free = dwell?.purpose != :look
    and every id, each in pursuits { not @victims.has(id) or each.is_missing() }

  claim if result is some(id) {
    @owed.has(id)
      and is_free
      and pursuits.get(id) is some(sought)
      and if @began_at.get(id) is some(time) { now >= time + sought.balloon.longest_period * 10 }
  }

  // The first look since a balloon's packet only waits for a look that's under way, for the
  // balloons that lost a burst to the last, or for a look that has been owed longer.
  claim every at in 0..@owed.size {
    if pursuits.has(@owed[at]) and not @began_at.has(@owed[at]) and is_free {
      result is some(id) and any ahead in 0..=at { @owed[ahead] == id }
    }
  }

  if @owed.is_empty() or dwell?.purpose == :look { return none }
  if @victims.any(id => pursuits.get(id)?.is_missing() == false) { return none }
  @owed.first_where(id => pursuits.get(id) is some(sought) and @allows(id, sought, dwell, now))
}

// A balloon's first look since its packet is always allowed. Further ones are spaced out, and could
// otherwise still fill all the time, or keep cutting short the same dwell or claim.
fn Looks.allows(self, id: Identity, sought: Pursuit, dwell: Dwell?, now: Duration) -> Bool {
  claim if @began_at.get(id) is some(time) {
    if result { now >= time + sought.balloon.longest_period * 10 }
  } else {
    result
  }

  earlier = @began_at.get(id) else return true
  has_search_had_a_turn = @whole_dwell_at is some(time) and time > earlier
  was_cut_short_before = dwell is some(current) and current.is_claim and current.is_retry
  now >= rest_ends_at(sought, earlier) and has_search_had_a_turn and not was_cut_short_before
}

fn rest_ends_at(sought: Pursuit, began_at: Duration) -> Duration {
  began_at + sought.longest_period() * periods_per_look
}

// When to ask again which look is due, if nothing else has happened by then.
pub fn Looks.next_change(self, pursuits: Map<Identity, Pursuit>, now: Duration) -> Duration? {
  var soonest: Duration? = none
  for id in @owed {
    earlier = @began_at.get(id) else continue
    sought = pursuits.get(id) else panic("a look is dropped with its balloon")
    time = rest_ends_at(sought, earlier)
    if time > now { soonest = min(time, soonest else time) }
  }

  soonest
}

pub fn Looks.begin(edit self, id: Identity, pursuits: Map<Identity, Pursuit>, now: Duration) {
  claim @began_at.get(id) == now
  claim every other: Identity {
    other == id or @began_at.get(other) == (old @began_at).get(other)
  }

  @owed.retain(each => each != id)
  @began_at[id] = now
  @has_waited_for_a_burst = false
  @record_victims(pursuits, now)
}

// Records that a look has had the receiver until that time. A balloon that has no period is taken
// to have lost a burst.
pub fn Looks.record_victims(edit self, pursuits: Map<Identity, Pursuit>, until: Duration) {
  for id, each in pursuits {
    if each.is_missing() or (each.next_burst() is some(burst) and burst.starts_at > until) {
      continue
    }

    @victims.add(id)
  }
}

// Records that the receiver has finished with a tracked balloon's burst.
pub fn Looks.record_burst(
  edit self,
  pursuits: Map<Identity, Pursuit>,
  dwell: Dwell?,
  now: Duration,
) {
  @has_waited_for_a_burst = @due(pursuits, dwell, now) is not none
}

// Records that a dwell has run its whole length.
pub fn Looks.record_dwell(edit self, dwell: Dwell) {
  if dwell.purpose is not :look { @whole_dwell_at = dwell.request.opens }
}
