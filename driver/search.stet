// Chooses the tuning for each dwell of the search for a balloon that's missing.
import ../radio { Frequency, highest_frequency, lowest_frequency }
import ./track { Track }
import ./tuning { Tuning }

// A carrier is heard up to 7.6 kHz from the tuned channel, so neighboring channels overlap.
const channel_step = 12_000

// The search for a lost balloon widens by this many hertz a second.
const widening = 50

// A dwell usually gives way to every predicted burst, so it can't hear a balloon that sends in step
// with another. One in this many claims the receiver, or a later one if it may not.
const dwells_per_claim = 8

// A missing balloon has most likely faded, or is late, or its mirror is jammed. So one dwell in
// this many goes back to where it should be, and tunes in another way each time.
const dwells_per_guess = 3

// Rationed claims are too rare to keep up with the widening, so they would never come back to the
// likeliest channels. Once they're beyond the spread, only one in this many goes on outward.
const dwells_per_step_outward = 6

// A rationed claim is too dear to spend on a drift that was measured longer ago than this.
const longest_drift = 10m

// What the search goes by.
pub data Target {
  near: Frequency,
  spread: Size,
  lost: Track? = none,        // If the balloon has been heard, this takes the place of `near`.
  head_start: Duration = 0s,  // How long the search had been widening before `lost` was heard.
}

// The most that the next dwell may be, if it's time for a claim.
pub type Permit = spare_time | full_claim | rationed_claim

pub data Choice { tuning: Tuning, is_claim: Bool, is_retry: Bool = false }

// Dwells in spare time and claims sweep separately, so that each kind visits every channel.
pub type Search {
  pub readonly dwells_since_a_claim: Size = 0,
  spare: Sweep = Sweep {},
  claims: Sweep = Sweep {},
  nearby: Sweep = Sweep {},
}

type Sweep {
  dwells: Size = 0,
  step: Size = 0,
  passes: Size = 0,

  // Where the center was when this pass began. If the channels moved with it, some might be missed.
  origin: Frequency? = none,
  unfinished: Tuning? = none,  // Its latest dwell, if that was cut short.
}

pub fn Search.new() -> Search { Search {} }

// Begins every sweep again from its center. The count toward the next claim goes on.
pub fn Search.start_afresh(edit self) {
  self = Search { dwells_since_a_claim: @dwells_since_a_claim }
}

// Has the latest dwell made again, so that its channel isn't skipped.
pub fn Search.cut_short(edit self, tuned: Tuning, was_a_claim: Bool) {
  if not was_a_claim { @dwells_since_a_claim -= 1 }
  edit sweep = if was_a_claim { @claims } else { @spare }

  // A sweep that has just been started afresh has no use for it.
  if sweep.dwells > 0 { sweep.unfinished = tuned }
}

pub fn Search.next(edit self, target: Target, permit: Permit, now: Duration) -> Choice {
  claim result.is_claim == (permit != :spare_time and old @dwells_since_a_claim >= 7)
  claim @dwells_since_a_claim == if result.is_claim { 0 } else { old @dwells_since_a_claim + 1 }

  is_claim = permit != :spare_time and @dwells_since_a_claim + 1 >= dwells_per_claim
  @dwells_since_a_claim = if is_claim { 0 } else { @dwells_since_a_claim + 1 }
  edit sweep = if is_claim { @claims } else { @spare }
  if sweep.unfinished.take() is some(again) {
    return Choice { tuning: again, is_claim, is_retry: true }
  }

  Target { near, spread, lost, head_start } = target
  number = sweep.dwells
  sweep.dwells += 1
  is_rare = is_claim and permit is :rationed_claim
  if number % dwells_per_guess == 0 {
    attempt = number / dwells_per_guess
    guess = match lost {
      some(known) =>
        known.aim(if is_rare { min(now, known.heard_at + longest_drift) } else { now }, attempt)
      none => Tuning.for_attempt(near, :above, :low, attempt)
    }

    return Choice { tuning: guess, is_claim }
  }

  known = lost else return Choice { tuning: sweep.next_channel(near, spread), is_claim }
  if is_rare and sweep.nearest_heard() >= spread and (number + 1) % dwells_per_step_outward != 0 {
    return Choice { tuning: @nearby.next_channel(known.last_frequency(), spread), is_claim }
  }

  var reach = spread + widening * (head_start + (now - known.heard_at)).seconds()
  if is_rare { reach = min(reach, sweep.doubled(spread)) }
  Choice { tuning: sweep.next_channel(known.last_frequency(), reach), is_claim }
}

// How far the next channel is from the origin, and where the stretch that it covers begins.
fn Sweep.distance(self) -> Int { (@step + 1) / 2 * channel_step }
fn Sweep.nearest_heard(self) -> Int { @distance() - channel_step / 2 }

// How far a pass of rationed claims may go, so that it comes to an end. It's twice the spread at
// first, and doubles with each pass until it covers the band.
fn Sweep.doubled(self, spread: Size) -> Int {
  var reach = 2 * max(spread, channel_step)
  for _ in 0..@passes {
    if reach >= highest_frequency - lowest_frequency { break }
    reach *= 2
  }

  reach
}

// Works outward on both sides in turn, until it has covered all that's within reach of the center.
// Each pass tunes in another way.
fn Sweep.next_channel(edit self, center: Frequency, reach: Int) -> Tuning {
  loop {
    origin = @origin else center
    @origin = origin
    room_above = center - origin + min(reach, highest_frequency - center)
    room_below = origin - center + min(reach, center - lowest_frequency)
    distance = @distance()
    is_above = @step % 2 == 1
    nearest_heard = @nearest_heard()
    if @step == 0 or nearest_heard < if is_above { room_above } else { room_below } {
      @step += 1
      channel =
        tuning.nearest_frequency(if is_above { origin + distance } else { origin - distance })
      return Tuning.for_attempt(channel, :above, :low, @passes)
    }

    if nearest_heard < max(room_above, room_below) {
      @step += 1
    } else {
      @step = 0
      @passes += 1
      @origin = none
    }
  }
}
