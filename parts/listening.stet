// Carries out a job one block at a time, and accounts for the bursts that go by meanwhile.
part of tuner

// Listens for one block, and returns how far in time that has got.
fn Tuner.step(edit self) -> (Heard, Duration) {
  claim match result.0 {
    :packet(reception) => has_received(reception, old @pursuits, @pursuits)
    :nothing | :unlocked => same_histories(old @pursuits, @pursuits)
    :lost(_) | :ended(_) => false
  }

  claim if result.0 is :packet(reception) {
    last Receiver.listen(_, tuned) returned _
      and @track(reception.packet.id) is some(now)
      and track.avoids_the_mirror((old self).track(reception.packet.id), tuned, now)
  }

  claim if result.0 is :packet(reception) {
    last Receiver.listen returned some(accepted)
      and accepted.decoded is :frame(frame)
      and frame.packet == reception.packet
  }

  claim if result.0 is :packet(reception) { has_no_frequency_if_it_was_missing(reception) }

  // A balloon can't be lost and found again within a step, where `listen` wouldn't see it.
  claim before Pursuit.receive(sender, _, _) {
    sender.is_missing() == (old @pursuits).get(sender.balloon.id)?.is_missing()
  }

  // Only a block that was taken with the oscillator locked counts toward giving up.
  claim counts_at_most(
    if last Receiver.listen returned some(_) { radio.block_time } else { 0s },
    old @pursuits,
    @pursuits,
  )

  // The receiver does what was planned, for as long as was planned.
  claim before Receiver.listen(_, wanted) {
    if old @job is some(job) {
      wanted == job.tuning
    } else {
      last Tuner.plan returned job and wanted == job.tuning
    }
  }

  claim if old @job is some(job) {
    is_seen_through(job, result, @job)
  } else {
    last Tuner.plan returned job and is_seen_through(job, result, @job)
  }

  claim (old self).idles_needlessly() or not @idles_needlessly()
  claim remembers_looks(old @looks, @looks, cleared: heard_or_ended(result.0))

  if @job is none { @job = @plan(Radio.now()) }
  edit job = @job else panic("it has just been planned")
  tuned = job.tuning
  asked_at = if @may_be_missing { Radio.now() } else { none }
  accepted = @receiver.listen(tuned) else {
    job.outcome = :unlocked
    if asked_at is some(time) { @observe(none, time) }
    now = Radio.now()
    @end_job_if_due(now)
    return (:unlocked, now)
  }

  if accepted.follows_gap { job.outcome = :unwatched }
  if accepted.decoded is :damaged { job.outcome = :damaged }
  if asked_at is some(time) { @observe(accepted, time) }
  if accepted.decoded is :frame(frame) and @deliver(frame, tuned) is some(reception) {
    // A packet from a neighbor on the same channel doesn't end the wait for the burst that's being
    // served. If it did, a dead balloon might never be found to be missing.
    if @serves_other_than(frame.packet.id) {
      @end_job_if_due(accepted.ends_at)
    } else {
      @end_job(@too_late_at(accepted.ends_at))
    }

    return (:packet(reception), accepted.ends_at)
  }

  @end_job_if_due(accepted.ends_at)
  (:nothing, accepted.ends_at)
}

// Tells each missing balloon what became of a block. It's none if the oscillator was unlocked.
fn Tuner.observe(edit self, accepted: Accepted?, asked_at: Duration) {
  claim same_histories(old @pursuits, @pursuits)
  claim counts_at_most(
    if accepted is none { 0s } else { radio.block_time },
    old @pursuits,
    @pursuits,
  )
  claim same_missing(old @pursuits, @pursuits)
  claim (old self).idles_needlessly() or not @idles_needlessly()

  job = @job else panic("a block is only taken for a job")
  until = accepted?.ends_at else Radio.now()
  spell = Spell {
    from: until - radio.block_time,
    until,
    tuning: if accepted is none { none } else { job.tuning },
    is_damaged: accepted?.decoded == :damaged,
    serves: job.is_for_a_tracked_burst(),
    watches: job.watched(),
  }

  for _, edit each in @pursuits { each.observe(spell, asked_at) }
  @may_be_missing = @pursuits.any((_, each) => each.is_missing())
}

// Returns none for a stranger's packet.
fn Tuner.deliver(edit self, frame: Frame, tuned: Tuning) -> Reception? {
  claim if result is some(reception) {
    reception.packet == frame.packet and has_received(reception, old @pursuits, @pursuits)
  } else {
    same_histories(old @pursuits, @pursuits) and not @pursuits.has(frame.packet.id)
  }

  claim if result is not none {
    @track(frame.packet.id) is some(now)
      and track.avoids_the_mirror((old self).track(frame.packet.id), tuned, now)
  }

  claim if result is some(reception) { has_no_frequency_if_it_was_missing(reception) }
  claim counts_at_most(0s, old @pursuits, @pursuits)
  claim @job == old @job
  claim if result is none { identical(self, old self) }

  // The sender holds up no more looks, and only its own latest look is forgotten.
  claim remembers_looks(old @looks, @looks, cleared: frame.packet.id)
  claim if result is not none {
    not @looks.victims.has(frame.packet.id) and not @looks.began_at.has(frame.packet.id)
  }

  id = frame.packet.id
  if not @pursuits.has(id) { return none }
  @drop_plans_for(id)
  edit sender = @pursuits.get(id) else panic("it's followed")
  if @may_be_missing { sender.earn_credit() }
  was_predictable = sender.next_burst() is not none
  reception = sender.receive(frame, tuned)

  // A rationed dwell only reckoned with the bursts that could be predicted when it began, and it
  // has no turn while a period is being learned.
  has_become_predictable = not was_predictable and sender.next_burst() is not none
  needs_learning = sender.needs_learning(frame.starts_at)
  if @dwell?.purpose == :rationed and (has_become_predictable or needs_learning) { @dwell = none }
  reception
}

fn Tuner.end_job_if_due(edit self, time: Duration) {
  claim same_histories(old @pursuits, @pursuits)
  claim counts_at_most(0s, old @pursuits, @pursuits)
  claim @job
    == if old @job is some(job) and time < job.until { Job { ..job, reached: time } } else { none }
  claim if old @job is some(job) and time >= job.until and job.served() is some(served) {
    last Pursuit.listened_in_vain(owner, _) returned _ and owner.balloon.id == served.id
  }

  claim if @job is not none { identical(@pursuits, old @pursuits) and @dwell == old @dwell }

  edit job = @job else return
  job.reached = time
  if time < job.until { return }
  if job.served() is some(request) and edit @pursuits.get(request.id) is some(served) {
    served.listened_in_vain(job.outcome)
    @may_be_missing = true
  }

  // A wait was already tuned for the next burst, which may have begun in this block.
  @end_job(if job.served() is none and @dwell is none { job.until } else { time })
}

// The bursts that began during a job lost out to it. Any after its time only went by because the
// program didn't call.
fn Tuner.end_job(edit self, time: Duration) {
  claim same_histories(old @pursuits, @pursuits) and @job is none
  claim counts_at_most(0s, old @pursuits, @pursuits)

  job = @job.take() else return
  if job.served() is not none { @looks.record_burst(@pursuits, @dwell, time) }
  @write_off(min(time, job.until + lead_time), :conflict)
}

fn Tuner.write_off(edit self, time: Duration, reason: account.Reason) {
  claim same_histories(old @pursuits, @pursuits) and same_missing(old @pursuits, @pursuits)

  if @dwell is some(dwell) and dwell.purpose is :learning and dwell.is_claim {
    @count_taken(dwell.request, time)
  }

  if @dwell?.purpose == :look { @looks.record_victims(@pursuits, time) }
  for _, edit each in @pursuits { each.write_off(time, reason) }
}

// Counts the bursts that have given way to a claim by that time, just before they're written off.
fn Tuner.count_taken(edit self, dwell: Request, time: Duration) {
  taken = @pursuits.filter_map((victim, each) => {
    if not dwell.beats((try each.next_burst()).request) { return none }
    (victim, each.bursts_begun(min(time, dwell.closes)))
  })

  edit claimant = @pursuits.get(dwell.id) else panic("a dwell is dropped with its balloon")
  for (victim, count) in taken { claimant.record_taken(victim, count) }
}
