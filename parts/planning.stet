// Decides what the receiver does next.
part of tuner

fn Tuner.plan(edit self, now: Duration) -> Job {
  spec due_look = (old @looks).due(old @pursuits, old @dwell, now)

  claim same_histories(old @pursuits, @pursuits)
  claim counts_at_most(0s, old @pursuits, @pursuits)
  claim same_missing(old @pursuits, @pursuits)
  claim remembers_looks(old @looks, @looks, cleared: none)
  claim result == @next_job(now)
  claim @dwell is not none
    or (due_look is not none and result.is_for_a_burst())
    or every _, each in @pursuits { each.next_burst() is not none }

  // A look that's due begins now, unless the chip is already tuned for a burst.
  claim if due_look is some(id) {
    @has_begun_look(id, now)
      or (result.is_for_a_burst() and @receiver.is_on(result.tuning) and @looks.owed.has(id))
  }

  // No other look begins, and none is cut short.
  claim if due_look is none and @dwell?.purpose == :look { @dwell == old @dwell }
  claim if (old @dwell)?.purpose == :look { @dwell == old @dwell }

  due = @looks.due(@pursuits, @dwell, now)
  @catch_up(now)
  if due is some(id) {
    // It waits for a burst that the chip is already tuned for, which may be in its queue.
    job = @next_job(now)
    is_on_a_burst = job.is_for_a_burst() and @receiver.is_on(job.tuning)
    if is_on_a_burst and not @looks.has_waited_for_a_burst { return job }
    @begin_look(id, now)
  }

  @renew_dwell(now)
  @renew_watch_claim(now)
  @next_job(now)
}

fn Tuner.next_job(self, now: Duration) -> Job {
  // A burst is never served while a balloon that has been unheard for longer has one due.
  claim if result.served() is some(served) {
    every _, rival in @pursuits {
      if rival.next_burst() is some(burst) { not schedule.must_give_way(served, burst.request) }
    }
  }

  // What's served is a balloon's own burst, on that balloon's tuning and to its end.
  claim if result.served() is some(served) {
    @pursuits.get(served.id) is some(owner)
      and owner.next_burst() is some(burst)
      and burst.request == served
      and owner.aim(burst.starts_at) == result.tuning
      and result.until == served.closes
  }

  // The receiver is only put to other use while every burst that's due has to give way.
  claim if result.served() is none {
    every _, each in @pursuits {
      if each.next_burst() is some(burst) and burst.request.opens <= now {
        @is_outranked(burst.request)
      }
    }
  }

  // The next decision is planned in time: by the start of every burst, and by the opening of any
  // that doesn't have to give way.
  claim if result.served() is none {
    every _, each in @pursuits {
      if each.next_burst() is some(burst) {
        result.until <= burst.starts_at
          and (result.until <= burst.request.opens or @is_outranked(burst.request))
      }
    }
  }

  // Nothing takes the receiver from a look.
  claim if @dwell is some(look) and look.purpose is :look {
    if result.served() is some(served) {
      not served.overlaps(look.request)
    } else {
      result.tuning == look.tuning
    }
  }

  bursts = @pursuits.filter_map((_, each) => each.next_burst())
  chosen =
    schedule.choose(bursts.map(burst => burst.request), @current_claim()).map(at => bursts[at])

  // This step makes both claims about waiting quick to prove.
  prove every burst in bursts {
    @is_outranked(burst.request)
      or (chosen is some(first) and first.request.opens <= burst.request.opens)
  }

  if chosen is some(burst) and burst.request.opens <= now {
    tuning = @pursuits.get(burst.request.id)?.aim(burst.starts_at) else panic("a burst has a track")
    return Job { task: :serve(burst.request), tuning, until: burst.request.closes }
  }

  until = @next_decision_at(bursts, chosen, now)
  if @dwell is not none and @current_claim() is none and @late_burst(now) is some(late) {
    return Job { task: :catch_late, tuning: late.tuning, until: min(until, late.closes) }
  }

  @job_between_bursts(bursts, until, now)
}

// When to plan again, if no burst is to be served yet. `chosen` is the next that will be.
fn Tuner.next_decision_at(self, bursts: [Burst], chosen: Burst?, now: Duration) -> Duration {
  claim every burst in bursts { result <= burst.starts_at }
  claim if chosen is some(burst) { result <= burst.request.opens }

  var time = chosen?.request.opens else @dwell?.request.closes else now
  if @dwell is some(dwell) { time = min(time, dwell.request.closes) }
  if @looks.next_change(@pursuits, now) is some(change) { time = min(time, change) }

  // When a burst that gave way goes by, the same balloon's next one has to be considered.
  for burst in bursts { time = min(time, burst.starts_at) }
  time
}

// The time between tracked balloons' bursts goes to a watched balloon, if one of theirs is due.
fn Tuner.job_between_bursts(self, bursts: [Burst], deadline: Duration, now: Duration) -> Job {
  claim result.served() is none and result.until <= deadline
  claim if @dwell is some(look) and look.purpose is :look {
    result == Job { task: :spare, tuning: look.tuning, until: deadline }
  }

  if not @may_be_missing or @dwell?.outranks_watching() == true { return @spare_job(deadline) }
  watched = @pursuits.filter_map((_, each) => each.next_watched_burst())
  var until = deadline
  for each in watched { until = min(until, each.next_change(now)) }

  claimant = @watch_claim?.id
  wanted = watched.filter(each => {
    is_blocked = bursts.any(burst => each.is_blocked_by(burst.request))
    each.is_due and (each.request.id == claimant or not is_blocked)
  })

  chosen = watch.choose(wanted, claimant, now) else return @spare_job(until)
  Request { id, opens, closes, .. } = chosen.request
  tuning = @pursuits.get(id)?.aim_watched_burst(chosen) else panic("a watched balloon has a track")
  if now < opens { return Job { task: :spare, tuning, until } }
  watching = Watching { id, is_over: now >= closes, is_read: chosen.is_read }
  Job { task: :watch(watching), tuning, until }
}

// It dwells, or else is tuned for the next burst. With nobody to follow, it idles on any channel.
fn Tuner.spare_job(self, until: Duration) -> Job {
  tuning = @dwell?.tuning else @upcoming()?.tuning else Tuning(radio.lowest_frequency, :above, :low)
  Job { task: :spare, tuning, until }
}
