// Decides what the receiver does next.
part of tuner

// What the receiver does until the next decision. It's either serving a predicted burst, or using
// the time before one.
data Job {
  tuning: Tuning,
  until: Duration,
  serves: Request?,
  watches: Identity? = none,  // The watched balloon whose burst it's listening for.
  reads_watched: Bool = false,  // Whether such a burst is still arriving, or is in the queue.
  is_late: Bool = false,  // Whether it's trying for a burst that has just been written off.
  outcome: account.Reason = :silent,  // What the burst's account will say if no packet comes.
  reached: Duration = 0s,  // How far in time the listening has got.
}

fn Job.is_for_a_burst(self) -> Bool { @serves is not none or @reads_watched or @is_late }

fn Tuner.plan(edit self, now: Duration) -> Job {
  spec due_look = (old @looks).due(old @pursuits, old @dwell, now)

  claim same_tracks(old @pursuits, @pursuits)
  claim counts_at_most(0s, old @pursuits, @pursuits)
  claim same_missing(old @pursuits, @pursuits)
  claim remembers_looks(old @looks, @looks, cleared: none)
  claim result == @next_job(now)
  claim @dwell is not none
    or (due_look is not none and result.is_for_a_burst())
    or every _, each in @pursuits { each.next_burst() is not none }

  // A look that's due begins now, unless the chip is already tuned for a burst.
  claim if due_look is some(id) {
    @has_begun_look(id, now)
      or (result.is_for_a_burst() and @receiver.is_on(result.tuning) and @looks.owed.has(id))
  }

  // No other look begins, and none is cut short.
  claim if due_look is none and @dwell?.purpose == :pointed { @dwell == old @dwell }
  claim if (old @dwell)?.purpose == :pointed { @dwell == old @dwell }

  due = @looks.due(@pursuits, @dwell, now)
  @catch_up(now)
  if due is some(id) {
    // It waits for a burst that the chip is already tuned for, which may be in its queue.
    job = @next_job(now)
    is_on_a_burst = job.is_for_a_burst() and @receiver.is_on(job.tuning)
    if is_on_a_burst and not @looks.has_waited_for_a_burst { return job }
    @begin_look(id, now)
  }

  @renew_dwell(now)
  @renew_claimed_burst(now)
  @next_job(now)
}

fn Tuner.next_job(self, now: Duration) -> Job {
  // A burst is never served while a balloon that has been unheard for longer has one due.
  claim if result.serves is some(served) {
    every _, rival in @pursuits {
      if rival.next_burst() is some(burst) { not schedule.must_give_way(served, burst.request) }
    }
  }

  // What's served is a balloon's own burst, on that balloon's tuning and to its end.
  claim if result.serves is some(served) {
    @pursuits.get(served.id) is some(owner)
      and owner.next_burst() is some(burst)
      and burst.request == served
      and owner.aim(burst.starts_at) == result.tuning
      and result.until == served.closes
  }

  // The receiver is only put to other use while every burst that's due has to give way.
  claim if result.serves is none {
    every _, each in @pursuits {
      if each.next_burst() is some(burst) and burst.request.opens <= now {
        @is_outranked(burst.request)
      }
    }
  }

  // The next decision is planned in time: by the start of every burst, and by the opening of any
  // that doesn't have to give way.
  claim if result.serves is none {
    every _, each in @pursuits {
      if each.next_burst() is some(burst) {
        result.until <= burst.starts_at
          and (result.until <= burst.request.opens or @is_outranked(burst.request))
      }
    }
  }

  // Nothing takes the receiver from a look.
  claim if @dwell is some(look) and look.purpose is :pointed {
    if result.serves is some(served) {
      not served.overlaps(look.request)
    } else {
      result.tuning == look.tuning
    }
  }

  bursts = @pursuits.filter_map((_, each) => each.next_burst())
  chosen = schedule.choose(bursts.map(burst => burst.request), @hold()).map(at => bursts[at])

  // This step makes both claims about waiting quick to prove.
  prove every burst in bursts {
    @is_outranked(burst.request)
      or (chosen is some(first) and first.request.opens <= burst.request.opens)
  }

  // With nobody to follow, it idles on any channel.
  var job = Job { tuning: Tuning(radio.lowest_frequency, :above, :low), until: now, serves: none }
  if chosen is some(burst) {
    aimed = @pursuits.get(burst.request.id)?.aim(burst.starts_at) else panic("a burst has a track")
    if burst.request.opens <= now {
      return Job { tuning: aimed, until: burst.request.closes, serves: burst.request }
    }

    job = Job { tuning: aimed, until: burst.request.opens, serves: none }
  }

  if @dwell is some(dwell) {
    job.tuning = dwell.tuning
    job.until = if chosen is none {
      dwell.request.closes
    } else {
      min(job.until, dwell.request.closes)
    }
  } else if @upcoming() is some(next) {
    job.tuning = next.tuning
  }

  if @dwell is not none and @hold() is none and @late_burst(now) is some(late) {
    job = Job { ..job, tuning: late.tuning, until: min(job.until, late.closes), is_late: true }
  } else if @may_be_missing {
    job = @with_watching(job, bursts, now)
  }

  if @looks.next_change(@pursuits, now) is some(time) { job.until = min(job.until, time) }

  // When a burst that gave way goes by, the same balloon's next one has to be considered.
  for burst in bursts { job.until = min(job.until, burst.starts_at) }

  // Without this step, the claim about deciding in time takes the prover's longest search.
  prove every burst in bursts {
    job.until <= burst.starts_at
      and (job.until <= burst.request.opens or @is_outranked(burst.request))
  }

  job
}

// Lends a job's spare time to a watched balloon, if one of their bursts is due.
fn Tuner.with_watching(self, take job: Job, bursts: [Burst], now: Duration) -> Job {
  claim result.serves == job.serves and result.until <= job.until
  claim if @dwell?.purpose == :pointed { result == job }

  if @dwell is some(dwell) and dwell.outranks_watching() { return job }
  glances = @pursuits.filter_map((_, each) => each.next_glance())
  var until = job.until
  for glance in glances { until = min(until, glance.next_change(now)) }

  claimant = @claimed_burst?.id
  wanted = glances.filter(glance => {
    is_blocked = bursts.any(burst => glance.is_blocked_by(burst.request))
    glance.is_due and (glance.request.id == claimant or not is_blocked)
  })

  chosen = watch.choose(wanted, claimant, now) else return Job { ..job, until }
  Request { id, opens, closes, .. } = chosen.request
  tuning = @pursuits.get(id)?.aim_glance(chosen) else panic("a watched balloon has a track")
  watches = if opens <= now < closes { id } else { none }
  Job { ..job, tuning, until, watches, reads_watched: opens <= now and not chosen.is_read }
}
