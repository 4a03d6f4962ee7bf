// Catches a burst that comes just after another. Three things could cost the receiver that burst:
//
// - The program works on what `listen` has returned. So `tune_ahead` leaves the chip tuned for it.
// - It has begun by the time that the packet before it is decoded. So `too_late_at` puts off
//   writing it off.
// - It has been written off, and a dwell takes the receiver. So `late_burst` tries for it first.
part of tuner

// A burst that began this long ago can still be caught, allowing for a retune and the sample before
// its first bit.
const turning_time: Duration = packet.preamble_time - radio.settling_time - radio.sample_time

// What `listen` is about to return.
type Occasion = packet | loss | ending

// A burst that will be served from `due_at`, once those that give way before it have gone by.
data Upcoming { tuning: Tuning, due_at: Duration, starts_at: Duration }

// A burst that has been written off, but may still be caught on this tuning until it closes.
data LateBurst { tuning: Tuning, closes: Duration }

// Tunes for the next burst, so that the chip queues its start while the program is busy. If the
// oscillator doesn't lock, the next step tries again and reports it.
fn Tuner.tune_ahead(edit self, after: Occasion) {
  claim same_histories(old @pursuits, @pursuits) and @job == old @job
  claim counts_at_most(0s, old @pursuits, @pursuits)
  claim (old self).idles_needlessly() or not @idles_needlessly()

  if @job is not none { return }
  if @can_predict_all() or after is :loss {
    @catch_up(Radio.now())
    if @upcoming() is some(next) { _ = @receiver.tune(next.tuning) }
    return
  }

  // A dwell only gives up the chip for a burst that the program's work could otherwise cost. A
  // claim doesn't at all, and an ending may come just as the dwell is hearing a packet.
  if after is :ending or @dwell?.is_claim == true { return }
  now = Radio.now()
  @catch_up(@too_late_at(now))
  next = @upcoming() else return
  if next.starts_at - now <= radio.queue_time or @late_burst(now) is not none {
    _ = @receiver.tune(next.tuning)
  }
}

// Just after a packet, a burst is too late if it began by this time. A dwell shifts the blocks,
// which mustn't cost the burst that begins as the packet ends.
fn Tuner.too_late_at(self, now: Duration) -> Duration {
  if @can_predict_all() { now } else { now - turning_time }
}

// A burst that begins just as another's packet ends is written off, but with no search the receiver
// would often be waiting on its tuning in time to catch it. A dwell in spare time may not cost it
// that.
fn Tuner.late_burst(self, now: Duration) -> LateBurst? {
  for _, each in @pursuits {
    (some(began_at), some(next)) = (each.last_missed_at(), each.next_burst()) else continue
    closes = began_at + packet.burst_time + radio.block_time
    if now >= closes { continue }

    // It's the tuning for the next burst, which is the one that the chip may have been left on.
    tuning = each.aim(next.starts_at) else panic("a burst has a track")
    if now < began_at + packet.preamble_time or @receiver.is_on(tuning) {
      return LateBurst { tuning, closes }
    }
  }

  none
}

// Writes off the bursts that have begun, but not one that the chip is tuned for and still has in
// its queue. Any before that one had to give way, whether or not the program was listening.
fn Tuner.catch_up(edit self, now: Duration) {
  claim same_histories(old @pursuits, @pursuits) and same_missing(old @pursuits, @pursuits)

  // Usually none has, and working out the next one isn't free.
  if not @pursuits.any((_, each) => each.next_burst() is some(burst) and burst.starts_at <= now) {
    return
  }

  if @upcoming() is some(next)
      and @receiver.is_on(next.tuning)
      and now - next.starts_at <= radio.queue_time {
    @write_off(min(now, next.due_at), :conflict)
  } else {
    @write_off(now, :unwatched)
  }
}

// This leaves out any search. It isn't always the burst that would be chosen now, since an earlier
// one is freed if its rival goes by first.
fn Tuner.upcoming(self) -> Upcoming? {
  var passed: Duration? = none
  loop {
    bursts = @pursuits.filter_map((_, each) => {
      each.burst_after(if passed is some(time) { each.bursts_begun(time) } else { 0 })
    })

    at = try schedule.choose(bursts.map(burst => burst.request), none)
    Burst { starts_at, request } = bursts[at]
    first = try bursts.map(burst => burst.starts_at).min()
    if request.opens < first {
      tuning = @pursuits.get(request.id)?.aim(starts_at) else panic("a burst has a track")
      return Upcoming { tuning, due_at: max(request.opens, passed else request.opens), starts_at }
    }

    passed = first
  }
}

fn Tuner.can_predict_all(self) -> Bool { @pursuits.all((_, each) => each.next_burst() is not none) }
