// Limits what a search or a watch may take from the balloons that are tracked.
part of tuner

// A claim is a dwell or a watched burst that competes with the tracked balloons' bursts, instead of
// giving way to them all.
fn Tuner.current_claim(self) -> Request? {
  if @dwell is some(dwell) and dwell.is_claim { dwell.request } else { @watch_claim }
}

// If the search could take another burst before then, it would silence a balloon that sends in step
// with it.
fn Tuner.was_heard_since_a_claim(self, heard_at: Duration?) -> Bool {
  last_claim_at = @last_claim_at else return true
  heard_at is some(time) and time >= last_claim_at
}

// When a claim of this balloon's search would have to be over, if anything limits it.
fn Tuner.claim_deadline(self, id: Identity, now: Duration) -> Duration? {
  [@promised_at(), @rationed_until(id, now)].filter_map(time => time).min()
}

// When the receiver is next needed by a balloon that hasn't been heard since it was last claimed.
fn Tuner.promised_at(self) -> Duration? {
  @pursuits
    .filter_map((_, each) => {
      if @was_heard_since_a_claim(each.track?.heard_at) { return none }
      each.next_burst()?.request.opens
    })
    .min()
}

// How long a rationed search may claim the receiver for. Such searches take turns, or one that
// kept in step with the others' credit could have all of it.
fn Tuner.rationed_until(self, id: Identity, now: Duration) -> Duration? {
  claim if @pursuits.get(id)?.dwell_purpose(now) == :rationed {
    result == now or every _, each in @pursuits {
      if each.next_burst() is some(burst) and each.credit < 50 {
        result is some(time) and time <= burst.request.opens
      }
    }
  }

  sought = try @pursuits.get(id)
  if sought.dwell_purpose(now) is not :rationed { return none }
  is_behind = @pursuits.any((_, each) => {
    each.dwell_purpose(now) is :rationed
      and each.dwells_since_a_claim() > sought.dwells_since_a_claim()
  })

  if is_behind or @late_burst(now) is not none {
    now
  } else {
    @pursuits.filter_map((_, each) => each.credit_runs_out_at()).min()
  }
}

fn Tuner.spend_credit(edit self, until: Duration) {
  claim same_histories(old @pursuits, @pursuits)

  for _, edit each in @pursuits { each.spend_credit(until) }
}

// Lets a watched balloon claim its next burst, if it has given way often enough.
fn Tuner.renew_watch_claim(edit self, now: Duration) {
  claim same_histories(old @pursuits, @pursuits) and same_missing(old @pursuits, @pursuits)
  claim counts_at_most(0s, old @pursuits, @pursuits)

  // A watch only claims over balloons that it outranks, and that were heard since the last claim.
  claim if @watch_claim is some(watched) and @watch_claim != old @watch_claim {
    @last_claim_at == now and every _, each in old @pursuits {
      if each.next_burst() is some(burst) and burst.request.overlaps(watched) {
        schedule.must_give_way(burst.request, watched)
          and if old @last_claim_at is some(last_time) {
            each.track is some(known) and known.heard_at >= last_time
          }
      }
    }
  }

  if @watch_claim is some(watched) and now >= watched.closes { @watch_claim = none }
  if not @may_be_missing or @current_claim() is not none or @dwell?.purpose == :learning { return }

  claims = @pursuits.filter_map((_, each) => {
    watched = try each.next_watched_burst()
    request = Request { ..watched.request, heard_at: each.track?.heard_at }
    if not @should_claim(watched, request, now) { return none }
    (watched.request.heard_at, request)
  })

  (_, request) =
    claims.min_by(((turn, each)) => (turn is not none, turn else 0s, each.id)) else return
  edit claimant = @pursuits.get(request.id) else panic("it has just been listed")
  claimant.claim_watched_burst()
  @watch_claim = request
  @last_claim_at = now
}

// A claim is only made once the receiver is wanted, and if it would win over every burst in its
// way.
fn Tuner.should_claim(self, watched: WatchedBurst, request: Request, now: Duration) -> Bool {
  claim if result {
    every _, each in @pursuits {
      if each.next_burst() is some(burst) and burst.request.overlaps(request) {
        schedule.must_give_way(burst.request, request)
          and @was_heard_since_a_claim(burst.request.heard_at)
      }
    }
  }

  if not watched.may_claim or now > watched.starts_at { return false }
  rivals = @pursuits
    .filter_map((_, each) => each.next_burst()?.request)
    .filter(rival => rival.overlaps(request))
  rivals.any(rival => min(rival.opens, watched.opens) <= now)
    and rivals.all(rival => request.beats(rival))
    and rivals.all(rival => @was_heard_since_a_claim(rival.heard_at))
}
