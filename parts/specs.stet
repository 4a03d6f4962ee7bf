// The terms that the tuner's proofs are written in. None of this runs. Where one looks like a copy
// of the code that it checks, keep the two apart, or one slip would change both.
part of tuner

spec fn Tuner.idles_needlessly(self) -> Bool {
  @job is some(job)
    and not job.is_for_a_burst()
    and @dwell is none
    and any _, each in @pursuits { each.next_burst() is none }
}

spec fn Tuner.has_begun_look(self, id: Identity, now: Duration) -> Bool {
  @dwell is some(look)
    and @pursuits.get(id) is some(sought)
    and pursuit.is_a_look(look, sought.balloon, sought.expected_frequency(), now)
    and @looks.began_at.get(id) == now
}

// Whether a burst has to give way, to a search or to another balloon's next burst.
spec fn Tuner.is_outranked(self, request: Request) -> Bool {
  (@current_claim() is some(search) and schedule.must_give_way(request, search))
    or any _, rival in @pursuits {
      rival.next_burst() is some(other) and schedule.must_give_way(request, other.request)
    }
}

// A job lasts until its time is up or the packet that it's for has come, and no longer. One that
// serves no burst ends on any packet. If a burst was served in vain, that counts as an attempt.
spec fn is_seen_through(job: Job, stepped: (Heard, Duration), after: Job?) -> Bool {
  (heard, time) = stepped
  is_answered =
    heard is :packet(got) and (job.served() is none or job.served()?.id == got.packet.id)
  if is_answered {
    after is none
  } else if time >= job.until {
    after is none
      and if job.served() is some(served) {
        last Pursuit.listened_in_vain(owner, _) returned _ and owner.balloon.id == served.id
      }
  } else {
    after is some(same)
      and (same.tuning, same.until, same.served()) == (job.tuning, job.until, job.served())
  }
}

// Of the balloons that need a dwell, this one has waited longest for a turn, with ties going to the
// lower identity. Those that have never had a turn are all tied.
spec fn is_next_in_turn(id: Identity, pursuits: Map<Identity, Pursuit>, now: Duration) -> Bool {
  pursuits.get(id) is some(next)
    and wants_a_dwell(next, pursuits, now)
    and every other, rival in pursuits {
      not wants_a_dwell(rival, pursuits, now) or match (next.last_turn, rival.last_turn) {
        (some(mine), some(theirs)) => mine < theirs or (mine == theirs and id <= other)
        (some(_), none) => false
        (none, some(_)) => true
        (none, none) => id <= other
      }
    }
}

// A rationed search has no turn while another balloon's period is being learned, unless that one
// keeps restarting.
spec fn wants_a_dwell(sought: Pursuit, pursuits: Map<Identity, Pursuit>, now: Duration) -> Bool {
  is_learning = any _, each in pursuits {
    each.next_burst() is none and not each.is_missing() and not each.keeps_restarting(now)
  }

  sought.next_burst() is none and not (is_learning and sought.dwell_purpose(now) is :rationed)
}

spec fn has_no_frequency_if_it_was_missing(reception: Reception) -> Bool {
  last Pursuit.receive(sender, _, _) returned _
    and sender.balloon.id == reception.packet.id
    and if sender.is_missing() { reception.frequency is none }
}

// The state that the results of `listen` have given the program.
spec fn Tuner.told(self, id: Identity) -> State? {
  if @ended.has(id) { return :ended }
  each = try @pursuits.get(id)
  if each.track is none { :never_heard } else if each.is_announced { :missing } else { :tracked }
}

spec fn Tuner.has_told_all(self) -> Bool {
  every id, each in @pursuits { @told(id) == each.state() }
}

// A loss is only announced after a packet, and an ending after a loss or if there was no packet.
// Nothing comes after an ending.
spec fn is_news(heard: Heard, id: Identity, before: State?, after: State?) -> Bool {
  match heard {
    :packet(got) if got.packet.id == id =>
      before is some(:never_heard | :tracked | :missing) and after == :tracked
    :lost(named) if named == id => before == :tracked and after == :missing
    :ended(named) if named == id => before is some(:never_heard | :missing) and after == :ended
    else => after == before
  }
}

spec fn same_histories(before: Map<Identity, Pursuit>, after: Map<Identity, Pursuit>) -> Bool {
  every id: Identity { same_history(before.get(id), after.get(id)) }
}

// A balloon's history is what only a packet or a notice may change: its track, its totals, and
// whether its loss has been announced.
spec fn same_history(before: Pursuit?, after: Pursuit?) -> Bool {
  after?.track == before?.track
    and after?.totals == before?.totals
    and after?.is_announced == before?.is_announced
}

spec fn same_missing(before: Map<Identity, Pursuit>, after: Map<Identity, Pursuit>) -> Bool {
  every id: Identity { after.get(id)?.is_missing() == before.get(id)?.is_missing() }
}

// No balloon's count toward giving up has gained more than that.
spec fn counts_at_most(
  time: Duration,
  before: Map<Identity, Pursuit>,
  after: Map<Identity, Pursuit>,
) -> Bool {
  every id, each in after {
    before.get(id) is some(was) and each.listened <= was.listened + time
  }
}

// The sender has recorded this packet, and no other history has changed.
spec fn has_received(
  reception: Reception,
  before: Map<Identity, Pursuit>,
  after: Map<Identity, Pursuit>,
) -> Bool {
  sender = reception.packet.id
  records(reception, before.get(sender), after.get(sender))
    and every id: Identity { id == sender or same_history(before.get(id), after.get(id)) }
}

// The track has moved on to this packet, the bursts in between are accounted for, and the totals
// have gained it.
spec fn records(reception: Reception, before: Pursuit?, after: Pursuit?) -> Bool {
  before is some(was)
    and after is some(sender)
    and sender.track is some(now)
    and now.sequence == reception.packet.sequence
    and now.heard_at == reception.sent_at
    and now.carrier?.frequency == reception.frequency
    and pursuit.accounts_for_the_gap(reception, was.track)
    and pursuit.adds_up(was.totals, reception, sender.totals)
    and not sender.is_announced
}

// Each balloon that had a look on record still has, but for the one that's named.
spec fn remembers_looks(before: Looks, after: Looks, cleared: Identity?) -> Bool {
  every id: Identity {
    id == cleared or not before.began_at.has(id) or after.began_at.has(id)
  }
}

spec fn heard_or_ended(heard: Heard) -> Identity? {
  match heard {
    :packet(got) => got.packet.id
    :ended(id) => id
    :lost(_) | :nothing | :unlocked => none
  }
}
