// Gives turns at the receiver to the balloons whose bursts can't be predicted.
part of tuner

fn Tuner.end_dwell_if_due(edit self, now: Duration) {
  claim same_histories(old @pursuits, @pursuits)
  claim counts_at_most(0s, old @pursuits, @pursuits)
  claim @dwell
    == if old @dwell is some(dwell) and now < dwell.request.closes { dwell } else { none }

  dwell = @dwell else return
  if now < dwell.request.closes { return }
  if edit @pursuits.get(dwell.request.id) is some(sought) { sought.dwelt_in_vain(dwell) }
  @looks.record_dwell(dwell)
  @may_be_missing = true
  @dwell = none
}

// The balloons whose bursts can't be predicted take turns at a dwell.
fn Tuner.renew_dwell(edit self, now: Duration) {
  claim same_histories(old @pursuits, @pursuits) and same_missing(old @pursuits, @pursuits)
  claim counts_at_most(0s, old @pursuits, @pursuits)
  claim if old @dwell is not none {
    @dwell == old @dwell
  } else if @dwell is some(next) {
    is_next_in_turn(next.request.id, old @pursuits, now)
      and next.purpose is not :look
      and @pursuits.get(next.request.id)?.last_turn == now
  } else {
    every _, each in @pursuits { each.next_burst() is not none }
  }

  // A search never claims the burst of a balloon that hasn't been heard since the last claim.
  claim if old @dwell is none and @dwell is some(dwell) and dwell.is_claim {
    search = dwell.request
    @last_claim_at == now and every _, each in old @pursuits {
      if (old self).is_missing(search.id)
          and each.next_burst() is some(burst)
          and schedule.must_give_way(burst.request, search)
          and old @last_claim_at is some(last_time) {
        each.track is some(known) and known.heard_at >= last_time
      }
    }
  } else {
    @last_claim_at == old @last_claim_at
  }

  // A rationed search never claims the next burst of a balloon with under fifty packets of credit.
  claim if old @dwell is none
      and @dwell is some(dwell)
      and dwell.is_claim
      and dwell.purpose is :rationed {
    every _, each in old @pursuits {
      if each.next_burst() is some(burst) and max(now, burst.request.opens) < dwell.request.closes {
        each.credit >= 50
      }
    }
  }

  if @dwell is not none { return }
  id = @next_to_dwell(now) else return
  claim_deadline = @claim_deadline(id, now)
  edit next = @pursuits.get(id) else panic("it has just been listed")
  dwell = if next.is_missing() {
    next.start_search(now, claim_deadline)
  } else {
    next.start_learning(now)
  }

  if dwell.is_claim { @last_claim_at = now }
  @dwell = dwell
  if dwell.is_claim and dwell.purpose is :rationed { @spend_credit(dwell.request.closes) }
}

fn Tuner.next_to_dwell(self, now: Duration) -> Identity? {
  claim if result is some(id) {
    is_next_in_turn(id, @pursuits, now)
  } else {
    every _, each in @pursuits { each.next_burst() is not none }
  }

  waiting = @pursuits.filter_map((id, each) => {
    if each.next_burst() is not none { return none }

    // A balloon loses packets for as long as its period isn't known.
    if each.dwell_purpose(now) is :rationed and @is_learning(now) { return none }
    (each.last_turn is not none, each.last_turn else 0s, id)
  })

  (_, _, id) = try waiting.min()
  id
}

fn Tuner.is_learning(self, now: Duration) -> Bool {
  @pursuits.any((_, each) => each.needs_learning(now))
}

// Gives the balloon its look, in place of any other dwell.
fn Tuner.begin_look(edit self, id: Identity, now: Duration) {
  claim same_histories(old @pursuits, @pursuits)
  claim counts_at_most(0s, old @pursuits, @pursuits)
  claim same_missing(old @pursuits, @pursuits)
  claim @has_begun_look(id, now)
  claim remembers_looks(old @looks, @looks, cleared: none)

  if @dwell is some(dwell) and edit @pursuits.get(dwell.request.id) is some(owner) {
    owner.cut_short(dwell, now)
  }

  edit sought = @pursuits.get(id) else panic("a look is dropped with its balloon")
  @dwell = sought.start_look(now)
  @looks.begin(id, @pursuits, now)
  @last_claim_at = now
}
