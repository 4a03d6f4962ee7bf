// A driver that shares one radio receiver among several drifting weather balloons.
//
// Tell a Tuner which balloons to `follow`, provide `Radio`, and call `listen` in a loop.
//
// This file has the public calls, and README.md explains their terms. The tuner's other methods are
// in parts/, and the types that they're built from are in driver/. To follow a call of `listen`,
// read parts/listening.stet and then parts/planning.stet.

pub module

part parts/dwells
part parts/handover
part parts/listening
part parts/notices
part parts/planning
part parts/rationing
part parts/specs

import ./radio { Frequency, Radio }
import ./driver/account
import ./driver/decoder { Frame }
import ./driver/job { Job, Watching }
import ./driver/looks { Looks }
import ./driver/packet
import ./driver/pursuit { Burst, Dwell, Pursuit }
import ./driver/receiver { Accepted, Receiver }
import ./driver/report
import ./driver/schedule { Request, lead_time }
import ./driver/track
import ./driver/tuning { Tuning }
import ./driver/watch { WatchedBurst, Spell }

pub type Identity = packet.Identity
pub type Packet = packet.Packet
pub type Balloon = pursuit.Balloon
pub type GiveUpTime = pursuit.GiveUpTime
pub type Reception = pursuit.Reception
pub type Missed = account.Missed
pub type Report = report.Report
pub type State = report.State
pub type Totals = report.Totals
pub type Track = track.Track
pub type Carrier = track.Carrier
pub type Period = track.Period

// Both `nothing` and `unlocked` mean that the time ran out, the latter with the oscillator
// unlocked. `lost` is a notice that a balloon which had been heard has gone missing, and `ended`
// that its give-up time has run out.
pub type Heard = packet(Reception) | lost(Identity) | ended(Identity) | nothing | unlocked

pub data AlreadyFollowed { id: Identity }

AlreadyFollowed is Shown {
  fn text(self) -> Text { "balloon {@id} is already being followed" }
}

// Why a balloon can't be pointed.
pub type PointingRefused = tracked(Identity) | ended(Identity) | not_followed(Identity)

PointingRefused is Shown {
  fn text(self) -> Text {
    match self {
      :tracked(id) => "balloon {id} can't be pointed, since it's being tracked"
      :ended(id) => "balloon {id} can't be pointed, since its flight has ended"
      :not_followed(id) => "balloon {id} can't be pointed, since it isn't being followed"
    }
  }
}

pub type Tuner {
  pursuits: Map<Identity, Pursuit>,

  // A balloon moves here when its ending is announced, and then has no more to do with the
  // receiver.
  ended: Map<Identity, Pursuit> = Map(),
  receiver: Receiver,
  dwell: Dwell?,
  job: Job?,
  looks: Looks = Looks(),
  watch_claim: Request? = none,     // The burst for which a watch has claimed the receiver.
  last_claim_at: Duration? = none,  // When the latest claim was made, by a dwell or a watch.

  // While this is false, the balloons don't have to be gone through after every block.
  may_be_missing: Bool = false,
}
  claim every id, each in @pursuits { each.balloon.id == id }
  claim every id, each in @ended { each.state() is :ended and not @pursuits.has(id) }
  claim @may_be_missing or every _, each in @pursuits { not each.is_missing() }

  // The receiver is only ever held for a balloon that's followed.
  claim if @dwell is some(dwell) { @pursuits.has(dwell.request.id) }
  claim if @job?.served() is some(served) { @pursuits.has(served.id) }
  claim if @watch_claim is some(watched) { @pursuits.has(watched.id) }
  claim every id in @looks.owed { @pursuits.has(id) }

  // A look outranks every balloon that has been heard.
  claim if @dwell is some(look) and look.purpose is :look {
    look.is_claim and look.request.heard_at is none
  }

  // A balloon's look is remembered until it's heard, or is no longer followed.
  claim every pub method except [listen, forget] {
    remembers_looks(old @looks, @looks, cleared: none)
  }

  // The receiver never idles while there's a balloon to search for.
  claim every pub method {
    if not (old self).idles_needlessly() { not @idles_needlessly() }
  }

pub fn Tuner.new() -> Tuner {
  Tuner { pursuits: Map(), receiver: Receiver(), dwell: none, job: none }
}

pub fn Tuner.follow(edit self, balloon: Balloon) fails AlreadyFollowed {
  claim every id: Identity { @track(id) == (old self).track(id) }

  // Its report starts from nothing, and no other changes.
  claim fails == ((old self).report(balloon.id) is not none)
  claim every id: Identity {
    if succeeds and id == balloon.id {
      @report(id) == Report { state: :never_heard } and @told(id) == :never_heard
    } else {
      @report(id) == (old self).report(id) and @told(id) == (old self).told(id)
    }
  }

  // Another balloon's dwell or burst goes on.
  claim @dwell == old @dwell
  claim if @dwell is not none or (old @job)?.served() is not none { @job == old @job }

  if @followed(balloon.id) is not none { fail AlreadyFollowed { id: balloon.id } }

  // A job that only waits for a burst leaves time to search.
  if @job is some(job) and job.served() is none and @dwell is none { @end_job(job.reached) }
  @may_be_missing = true
  @pursuits[balloon.id] = Pursuit(balloon)
}

// Tells the search where a missing or never-heard balloon is. `listen` then looks there for one
// longest period, at once unless the look has to wait because there has just been another.
pub fn Tuner.point(edit self, id: Identity, frequency: Frequency) fails PointingRefused {
  claim match (old self).report(id)?.state {
    none => fails PointingRefused.not_followed(id)
    some(:tracked) => fails PointingRefused.tracked(id)
    some(:ended) => fails PointingRefused.ended(id)
    some(:never_heard | :missing) => succeeds
  }

  claim if fails { identical(self, old self) }
  claim every other: Identity {
    @report(other) == (old self).report(other)
      and @track(other) == (old self).track(other)
      and @told(other) == (old self).told(other)
  }

  // It's owed one look, at this tip, and keeps any place that it had in the line.
  claim if succeeds {
    @pursuits.get(id)?.expected_frequency() == frequency
      and @looks.owed
        == if (old @looks.owed).has(id) { old @looks.owed } else { old @looks.owed + [id] }
  }

  // No dwell is cut short yet, and only a burst puts off the decision on a new look.
  claim @dwell == old @dwell
  claim if succeeds and not (old @looks.owed).has(id) {
    @job == if old @job is some(job) and job.is_for_a_burst() { job } else { none }
  }

  match @report(id)?.state {
    none => fail PointingRefused.not_followed(id)
    some(:tracked) => fail PointingRefused.tracked(id)
    some(:ended) => fail PointingRefused.ended(id)
    some(:never_heard | :missing) => {}
  }

  edit sought = @pursuits.get(id) else panic("it's followed, and hasn't ended")
  sought.point(frequency)
  is_new = @looks.owe(id)
  if is_new and @job is some(job) and not job.is_for_a_burst() { @end_job(job.reached) }
}

// Stops listening for a balloon, so that the search for one that has landed no longer costs the
// others anything. Returns whether it was being followed.
pub fn Tuner.forget(edit self, id: Identity) -> Bool {
  claim every other: Identity { other == id or @track(other) == (old self).track(other) }
  claim every other: Identity {
    other == id
      or (@report(other) == (old self).report(other) and @told(other) == (old self).told(other))
  }

  claim remembers_looks(old @looks, @looks, cleared: id)
  claim result == ((old self).followed(id) is not none)
  claim @followed(id) is none and @track(id) is none and @report(id) is none

  // Another balloon's dwell or burst goes on, and nothing else that was planned does.
  claim @dwell == if (old @dwell)?.request.id == id { none } else { old @dwell }
  claim @job
    == if not (old @pursuits).has(id) or (old self).serves_other_than(id) { old @job } else { none }

  @ended.swap_remove(id) is not none or @release(id) is not none
}

// Takes a balloon out of the schedule.
fn Tuner.release(edit self, id: Identity) -> Pursuit? {
  claim result?.report() == (old @pursuits).get(id)?.report()
    and result?.track == (old @pursuits).get(id)?.track
  claim not @pursuits.has(id) and identical(@ended, old @ended)
  claim (old self).idles_needlessly() or not @idles_needlessly()
  claim remembers_looks(old @looks, @looks, cleared: id)
  claim every other: Identity {
    other == id
      or (@report(other) == (old self).report(other)
        and same_history((old @pursuits).get(other), @pursuits.get(other)))
  }

  if not @pursuits.has(id) { return none }
  @drop_plans_for(id)
  for _, edit each in @pursuits { each.forget_victim(id) }

  // A job that serves nobody may be carrying out this balloon's dwell, or waiting for its burst.
  if @job is some(job) and not @serves_other_than(id) { @end_job(job.reached) }
  @pursuits.swap_remove(id)
}

fn Tuner.drop_plans_for(edit self, id: Identity) {
  if @dwell?.request.id == id { @dwell = none }
  if @watch_claim?.id == id { @watch_claim = none }
  @looks.clear(id)
}

fn Tuner.followed(self, id: Identity) -> read Pursuit? { @pursuits.get(id) else @ended.get(id) }

fn Tuner.serves_other_than(self, id: Identity) -> Bool {
  @job?.served() is some(served) and served.id != id
}

// Whether the balloon is being searched for, because it has been lost or was never heard.
pub fn Tuner.is_missing(self, id: Identity) -> Bool {
  @pursuits.get(id) is some(followed) and followed.state() is :never_heard | :missing
}

// Returns none until the balloon has been heard. A track stays as it was while its balloon is lost,
// and after its flight has ended.
pub fn Tuner.track(self, id: Identity) -> Track? { @followed(id)?.track }

// Returns none if the balloon isn't followed.
pub fn Tuner.report(self, id: Identity) -> Report? {
  // A flight has ended just when its whole give-up time has been counted.
  claim (result?.state == :ended)
    == (result is some(found)
      and @followed(id)?.balloon.give_up_after is some(limit)
      and found.listened >= limit)

  @followed(id)?.report()
}

// Runs the receiver until a packet arrives from a balloon that's followed, a notice is due, or the
// time is up. The next call carries on from there. The chip is left tuned for a burst that's about
// to begin, so up to 45 ms of work after a packet costs the tracked balloons nothing.
pub fn Tuner.listen(edit self, timeout: Duration) -> Heard uses Radio {
  // A track and its totals change only on a packet that bears its identity, and that's returned.
  claim every id: Identity {
    if result is :packet(reception) and reception.packet.id == id {
      records(reception, (old self).followed(id), @followed(id))
    } else {
      @track(id) == (old self).track(id) and @report(id)?.totals == (old self).report(id)?.totals
    }
  }

  // Each result is news, and it's true. The program is told nothing in any other way.
  claim every id: Identity { is_news(result, id, (old self).told(id), @told(id)) }
  claim if result is :lost(id) { @followed(id) is some(lost) and lost.is_missing() }
  claim if result is :ended(id) { @report(id)?.state == :ended }

  // Every notice has been returned before any more is heard, or the time runs out.
  claim before Tuner.step(tuner) { tuner.has_told_all() }
  claim if result is :nothing | :unlocked { @has_told_all() }

  // The packet is one that the receiver has just accepted.
  claim if result is :packet(reception) {
    last Receiver.listen returned some(accepted)
      and accepted.decoded is :frame(frame)
      and frame.packet == reception.packet
  }

  // Neither the packet's frequency nor the track's is a mirror.
  claim if result is :packet(reception) {
    last Receiver.listen(_, tuned) returned _
      and @track(reception.packet.id) is some(now)
      and now.carrier?.frequency == reception.frequency
      and track.avoids_the_mirror((old self).track(reception.packet.id), tuned, now)
  }

  claim if result is :packet(reception) { has_no_frequency_if_it_was_missing(reception) }

  // Only a balloon's packet or its ending makes the tuner forget its latest look.
  claim remembers_looks(old @looks, @looks, cleared: heard_or_ended(result))

  claim never uses Radio.read except [Receiver.listen]
  claim never uses Radio.tune except [Receiver.tune]
  claim before Radio.tune(oscillator, _, _) { not tuning.is_near_a_harmonic(oscillator) }

  deadline = Radio.now() + timeout
  loop {
    invariant (old self).idles_needlessly() or not @idles_needlessly()
    invariant same_histories(old @pursuits, @pursuits) and identical(@ended, old @ended)
    invariant remembers_looks(old @looks, @looks, cleared: none)

    // A dwell's end may lose its balloon, which has to be announced before any more is heard.
    if @job is none { @end_dwell_if_due(Radio.now()) }

    // Without this step, Tuner's claim about its job takes the prover's longest search.
    prove if @job?.served() is some(served) { @pursuits.has(served.id) }
    if @next_notice() is some(id) { return @announce(id) }

    (heard, time) = @step()
    if heard is :packet(_) {
      @tune_ahead(after: :packet)
      return heard
    }

    if time >= deadline and @next_notice() is none { return heard }
  }
}
