// One balloon that the driver follows: its track, and what has happened since its latest packet.
import ../radio { Frequency }
import ./account { Ledger, Missed, Reason }
import ./allowance { Allowance }
import ./decoder { Frame }
import ./packet { Identity, Packet, burst_time }
import ./report { Report, State, Totals }
import ./restarts { Restarts }
import ./schedule { Request, lead_time }
import ./search { Choice, Permit, Search, Target }
import ./track { Period, Track }
import ./tries { Tries }
import ./tuning { Tuning }
import ./watch { WatchedBurst, Spell, Watch }

pub type GiveUpTime = Duration where it > 0s

// Where to search for a balloon. A narrower spread and a shorter period both find it sooner.
pub data Balloon {
  id: Identity,
  near: Frequency,
  spread: Size = 50_000,
  longest_period: Period = 2s,

  // Its flight ends once it has been missing for this much listening with the oscillator locked.
  give_up_after: GiveUpTime? = none,
}

pub data Reception {
  packet: Packet,
  sent_at: Duration,

  // This is none until the balloon has been told from its mirror.
  frequency: Frequency?,

  // The bursts between the last packet that was returned and this one. For a balloon's first
  // packet, and its first after a restart, they're all of those that it numbered before this one.
  missed: Missed,
  restarted: Bool,
}

// A balloon is lost once this many attempts in a row have failed. That's enough for each tuning.
const patience = 5

// An attempt isn't held against a balloon if the program was too slow to take the samples. That's
// only excused this many times, or a slow program would wait for a dead balloon for ever.
const excuses = 5

// A rationed search may take one burst from a balloon for this many of its packets.
const packets_per_burst = 50

// A burst may be this far from its predicted time, and further for each period of the prediction.
const margin = 4ms
const margin_per_period = 1ms

pub type Pursuit {
  pub readonly balloon: Balloon,
  pub readonly track: Track? = none,
  pub readonly totals: Totals = Totals {},
  ledger: Ledger = Ledger(),

  // How often the receiver has listened for it in vain since its latest packet.
  failures: Size = 0,
  excused: Size = 0,

  // Whether the program has been told that it's lost, since its latest packet.
  pub readonly is_announced: Bool = false,

  // How long the receiver has listened since it went missing. The chip may still have had older
  // samples queued, so only those from `counts_from` on are counted.
  pub readonly listened: Duration = 0s,
  counts_from: Duration? = none,

  allowance: Allowance = Allowance(),
  search: Search = Search(),
  watch: Watch = Watch(),

  // What the search goes by, if the balloon has been pointed since its latest packet.
  tip: Tip? = none,

  // These only count while it has no frequency, and then they go on from one packet to the next.
  tries: Tries = Tries(),

  // These go on from one packet to the next.
  restarts: Restarts = Restarts(),

  // Its packets since a rationed search last took its bursts, while some balloon was missing.
  pub readonly credit: Size = 0,

  // When it last had a dwell or was heard, so that balloons can take turns at dwelling.
  pub readonly last_turn: Duration? = none,
}
  // After each packet, a balloon has at most ten attempts, and only another packet gives it more.
  claim @failures <= 5 and @excused <= 5
  claim every pub method except [receive] { @attempts_left() <= (old self).attempts_left() }
  claim every pub method except [receive, start_learning, cut_short] {
    @allowance.time_claimed == old @allowance.time_claimed
  }

  // Only a missing balloon has a count toward giving up, and only `observe` adds to it.
  claim @listened >= 0s
  claim @is_missing() or (@listened == 0s and not @is_announced)
  claim every pub method except [receive, observe] { @listened == old @listened }

// The latest tip. `point` has no clock, so a tip is dated by the first dwell that goes by it. A
// repeat takes over `first_at` and `looks` from the tip before.
data Tip { near: Frequency, at: Duration? = none, first_at: Duration? = none, looks: Size = 0 }

fn Tip.date(edit self, now: Duration) {
  @at = @at else now
  @first_at = @first_at else now
}

pub data Burst { starts_at: Duration, request: Request }

// A balloon whose bursts can't be predicted is listened for throughout its longest period.
pub data Dwell {
  purpose: Purpose,
  tuning: Tuning,
  is_claim: Bool,  // Whether it claims the receiver, and so doesn't give way to every burst.
  request: Request,
  is_retry: Bool = false,  // Whether it's being made again, because a look cut it short.
}

// A dwell learns the period of a balloon that isn't missing, or searches for one that is. The
// search is rationed if the balloon is watched, or was last heard over ten minutes ago. One that
// keeps restarting is listened for in spare time, but for the search's claims while it's missing.
// The look that follows a pointing is extra to the search.
pub type Purpose = learning | search | rationed | restarting | look

// Whether the watched balloons have to give way to it.
pub fn Dwell.outranks_watching(self) -> Bool {
  @purpose is :learning | :look or (@purpose is :search and @is_claim)
}

pub fn Pursuit.new(balloon: Balloon) -> Pursuit { Pursuit { balloon } }

pub fn Pursuit.is_missing(self) -> Bool { @track is none or @failures >= patience }

pub fn Pursuit.state(self) -> State {
  if @overdue() is not none { return :ended }
  if @track is none { :never_heard } else if @is_missing() { :missing } else { :tracked }
}

pub fn Pursuit.report(self) -> Report {
  Report { state: @state(), totals: @totals, listened: @listened }
}

// How much listening ago its flight ended, if it has.
fn Pursuit.overdue(self) -> Duration? {
  limit = try @balloon.give_up_after
  if @listened >= limit { @listened - limit } else { none }
}

// Tells a missing balloon what became of a block, which was asked for at `asked_at`.
pub fn Pursuit.observe(edit self, spell: Spell, asked_at: Duration) {
  claim old @listened
    <= @listened
    <= old @listened + if spell.tuning is none { 0s } else { radio.block_time }

  if not @is_missing() { return }
  if @track is some(lost) { @watch.observe(spell, @balloon.id, lost, edit @ledger) }

  from = @counts_from else asked_at
  @counts_from = from
  if spell.tuning is not none and spell.until > from {
    @listened += min(spell.until - from, radio.block_time)
  }
}

// If it has a notice for the program, returns how much listening ago that fell due.
pub fn Pursuit.notice_age(self) -> Duration? {
  if @has_unannounced_loss() { @listened } else { @overdue() }
}

pub fn Pursuit.has_unannounced_loss(self) -> Bool {
  @track is not none and @is_missing() and not @is_announced
}

pub fn Pursuit.announce_loss(edit self) {
  proved require @is_missing()

  @is_announced = true
}

pub spec fn Pursuit.attempts_left(self) -> Int {
  claim 0 <= result <= 10 and (result == 0) == @is_missing()

  if @is_missing() { 0 } else { 10 - @failures - @excused }
}

pub fn Pursuit.longest_period(self) -> Duration {
  max(@balloon.longest_period, @track?.period else @balloon.longest_period)
}

// This allows a little extra, since a crystal changes as it cools.
fn Pursuit.longest_wait(self) -> Duration { @longest_period() + @longest_period() / 64 }

fn Pursuit.dwell_time(self) -> Duration { lead_time + @longest_wait() + burst_time }

// Returns none if the balloon is missing, or its period isn't known yet.
pub fn Pursuit.next_burst(self) -> Burst? {
  claim if result is some(burst) {
    burst.request.id == @balloon.id and burst.request.heard_at == @track?.heard_at
  }

  claim if @failures >= 5 { result is none }

  // However long it has been unheard, an attempt holds the receiver for little more than a period.
  claim if result is some(burst) {
    @track?.period is some(period)
      and burst.request.closes - burst.request.opens <= period + burst_time + 5ms
  }

  @burst_after(0)
}

// The burst that will be next if that many more are missed.
pub fn Pursuit.burst_after(self, missed: Size) -> Burst? {
  if @is_missing() { return none }
  known = try @track
  period = try known.period
  periods = @ledger.size() + missed + 1
  starts_at = known.heard_at + period * periods
  slack = min(margin + margin_per_period * periods, period / 2)
  request = Request {
    id: @balloon.id,
    heard_at: known.heard_at,
    opens: starts_at - slack - lead_time,
    closes: starts_at + burst_time + slack,
  }

  Burst { starts_at, request }
}

// When the last burst that was missed began, if there has been one since the latest packet.
pub fn Pursuit.last_missed_at(self) -> Duration? {
  if @ledger.size() == 0 { return none }
  (try @next_burst()).starts_at - (try @track?.period)
}

// Returns the tuning for the next attempt, if the balloon has ever been heard.
pub fn Pursuit.aim(self, time: Duration) -> Tuning? {
  known = try @track
  known.aim(time, if known.carrier is none { @tries.attempt() } else { @failures })
}

// Returns none unless the balloon is watched.
pub fn Pursuit.next_watched_burst(self) -> WatchedBurst? {
  if not @is_missing() { return none }
  @watch.next(@balloon.id, try @track, @ledger)
}

pub fn Pursuit.aim_watched_burst(self, watched: WatchedBurst) -> Tuning? {
  @watch.aim(try @track, watched.starts_at)
}

pub fn Pursuit.claim_watched_burst(edit self) { @watch.claim_next() }

// Whether it has no period, and is 10 s or more into a run of restarts. Each packet would otherwise
// give it a new right to have its period learned.
pub fn Pursuit.keeps_restarting(self, now: Duration) -> Bool {
  @track?.period is none and @restarts.grace_ends_at(now) is some(time) and time <= now
}

pub fn Pursuit.needs_learning(self, now: Duration) -> Bool {
  not @is_missing() and @track?.period is none and not @keeps_restarting(now)
}

pub fn Pursuit.dwell_purpose(self, now: Duration) -> Purpose {
  if @keeps_restarting(now) { return :restarting }
  if not @is_missing() { return :learning }
  known = @track else return :search
  can_be_watched = known.period is not none and known.carrier is not none
  if can_be_watched or now - known.heard_at > watch.watch_time { :rationed } else { :search }
}

pub fn Pursuit.dwells_since_a_claim(self) -> Size { @search.dwells_since_a_claim }

pub fn Pursuit.earn_credit(edit self) { @credit += 1 }

// When the window opens for the first of its bursts that a rationed search may not take.
pub fn Pursuit.credit_runs_out_at(self) -> Duration? {
  opens = try @next_burst()?.request.opens
  period = try @track?.period
  opens + (period - margin_per_period) * (@credit / packets_per_burst)
}

// Records that a rationed search has claimed the receiver until that time.
pub fn Pursuit.spend_credit(edit self, until: Duration) {
  if @next_burst() is some(burst) and burst.request.opens < until { @credit = 0 }
}

// Returns a dwell for a balloon that has no period yet. One that has just been heard is likely to
// be there, so at first it needn't wait for spare time.
pub fn Pursuit.start_learning(edit self, now: Duration) -> Dwell {
  spec was = old @allowance
  spec has_taken_little = every _, count in was.bursts_taken { count < 10 }

  proved require not @is_missing()
  claim takes_a_turn(result, old self, self, now)

  // It makes a claim just while its claims add up to less than 10 s or have taken little, unless it
  // keeps restarting.
  claim result.is_claim
    == ((was.time_claimed < 10s or has_taken_little) and not @keeps_restarting(now))
  claim @allowance.time_claimed
    == was.time_claimed
      + if result.is_claim { result.request.closes - result.request.opens } else { 0s }

  purpose = @dwell_purpose(now)
  var request = @dwell_request(now)
  if purpose is :learning and @restarts.grace_ends_at(now) is some(time) {
    request.closes = min(request.closes, time)
  }

  is_claim = purpose is :learning and @allowance.has_room()
  if is_claim { @allowance.spend(request.closes - now) }
  @last_turn = now
  tuning = @aim(now) else panic("one that isn't missing has a track")
  Dwell { purpose, tuning, is_claim, request }
}

// Returns a dwell for a balloon that's missing. It's no claim if it would outlast `claim_deadline`.
pub fn Pursuit.start_search(edit self, now: Duration, claim_deadline: Duration?) -> Dwell {
  proved require @is_missing()
  claim takes_a_turn(result, old self, self, now)
  claim if result.is_claim and claim_deadline is some(time) { result.request.closes <= time }

  purpose = @dwell_purpose(now)
  request = @dwell_request(now)
  permit: Permit = if claim_deadline is some(time) and request.closes > time {
    :spare_time
  } else if purpose is :rationed {
    :rationed_claim
  } else {
    :full_claim
  }

  if edit @tip is some(tip) { tip.date(now) }
  Choice { tuning, is_claim, is_retry } = @search.next(@target(), permit, now)
  @last_turn = now
  Dwell { purpose, tuning, is_claim, request, is_retry }
}

fn Pursuit.dwell_request(self, now: Duration) -> Request {
  Request { id: @balloon.id, heard_at: @track?.heard_at, opens: now, closes: now + @dwell_time() }
}

// A tip stands in for both the frequency that the balloon was followed on and its track.
fn Pursuit.target(self) -> Target {
  spread = @balloon.spread
  tip = @tip else return Target { near: @balloon.near, spread, lost: @track }
  (some(at), some(first_at)) = (tip.at, tip.first_at) else panic("a dwell has dated it")
  lost = @track?.as_if_heard_on(tip.near, at)
  Target { near: tip.near, spread, lost, head_start: at - first_at }
}

// Records that a claim to learn its period has taken that many bursts from another balloon.
pub fn Pursuit.record_taken(edit self, victim: Identity, count: Size) {
  @allowance.record_taken(victim, count)
}

pub fn Pursuit.forget_victim(edit self, victim: Identity) { @allowance.forget(victim) }

// Records that its dwell has run its time with no packet. One that only had what was left of a
// run's first 10 s doesn't count as an attempt.
pub fn Pursuit.dwelt_in_vain(edit self, dwell: Dwell) {
  if dwell.purpose is :learning and @keeps_restarting(dwell.request.closes) { return }
  @listened_in_vain(:silent)
}

// Records that a look has cut its dwell short. A claim to learn its period only counts for the time
// that it had. A search keeps its turn, and makes the dwell again.
pub fn Pursuit.cut_short(edit self, dwell: Dwell, now: Duration) {
  spec unused = if dwell.purpose is :learning and dwell.is_claim {
    dwell.request.closes - now
  } else {
    0s
  }

  claim @allowance.time_claimed == old @allowance.time_claimed - max(unused, 0s)

  if dwell.purpose is :learning and dwell.is_claim and now < dwell.request.closes {
    @allowance.refund(dwell.request.closes - now)
  }

  if @is_missing() {
    @search.cut_short(dwell.tuning, dwell.is_claim)
    @last_turn = none
  }
}

// Moves the search to that frequency. It starts afresh there, unless this repeats the last tip.
pub fn Pursuit.point(edit self, frequency: Frequency) {
  claim @expected_frequency() == frequency

  // The watch goes on where it was.
  claim identical(@track, old @track) and identical(@watch, old @watch)
  claim identical(@ledger, old @ledger)

  // A repeat loses none of the search's progress.
  claim if old @tip is some(last) and (frequency - last.near).abs() <= @balloon.spread {
    identical(@search, old @search)
      and @tip?.looks == last.looks
      and @tip?.first_at == last.first_at
  }

  if @tip is some(last) and (frequency - last.near).abs() <= @balloon.spread {
    @tip = Tip { ..last, near: frequency, at: none }
  } else {
    @tip = Tip { near: frequency }
    @search.start_afresh()
  }
}

// Where it's expected, which is its latest tip if it has one.
pub spec fn Pursuit.expected_frequency(self) -> Frequency { @tip?.near else @balloon.near }

// Returns a look at its latest tip. The look ranks as never heard, so every burst gives way to it.
// It isn't a turn at the search, which might otherwise never get one.
pub fn Pursuit.start_look(edit self, now: Duration) -> Dwell {
  claim is_a_look(result, @balloon, (old self).expected_frequency(), now)

  // The watch goes on where it was.
  claim identical(@track, old @track) and identical(@watch, old @watch)
  claim identical(@ledger, old @ledger)

  edit tip = @tip else panic("a look follows a pointing")
  tip.date(now)
  tuning = @track?.as_if_heard_on(tip.near, now).aim(now, tip.looks)
    else Tuning.for_attempt(tip.near, :above, :low, tip.looks)
  tip.looks += 1
  request = Request { ..@dwell_request(now), heard_at: none }
  Dwell { purpose: :look, tuning, is_claim: true, request }
}

// Records that the receiver was given to this balloon, and no packet came.
pub fn Pursuit.listened_in_vain(edit self, reason: Reason) {
  claim @is_missing() or @attempts_left() < (old self).attempts_left()

  if @is_missing() { return }
  if @next_burst() is not none { @ledger.record(reason, 1) }
  is_excused = reason is :unwatched and @excused < excuses
  if is_excused { @excused += 1 } else { @failures += 1 }

  // An excused try is made again, unless that would risk more of a jammed balloon's bursts.
  if not is_excused or @tries.is_jammed { @tries.record_failure() }
}

// How many of its predicted bursts have begun by that time, and aren't yet accounted for.
pub fn Pursuit.bursts_begun(self, time: Duration) -> Size {
  burst = @next_burst() else return 0
  period = @track?.period else return 0
  if burst.starts_at <= time { (time - burst.starts_at) / period + 1 } else { 0 }
}

// Records the predicted bursts that have begun by that time without the receiver.
pub fn Pursuit.write_off(edit self, time: Duration, reason: Reason) {
  count = @bursts_begun(time)
  if count > 0 { @ledger.record(reason, count) }
}

pub fn Pursuit.receive(edit self, frame: Frame, tuned: Tuning) -> Reception {
  proved require frame.packet.id == @balloon.id
  claim result.packet == frame.packet and @balloon == old @balloon
  claim @track is some(now)
    and now.sequence == frame.packet.sequence
    and now.heard_at == frame.starts_at
    and now.carrier?.frequency == result.frequency
    and track.avoids_the_mirror(old @track, tuned, now)
  claim accounts_for_the_gap(result, old @track)
  claim identical(@allowance, Allowance()) and @listened == 0s and not @is_missing()
  claim adds_up(old @totals, result, @totals)

  // A balloon that was missing may be anywhere, so no earlier packet has a say in its frequency.
  claim if (old self).is_missing() { @track is some(now) and now.rests_only_on(frame, tuned) }

  var unheard: Size = frame.packet.sequence, restarted = false
  var next = Track(frame, tuned), tries = Tries()
  if @track is some(known) {
    restarted = not known.is_continued_by(frame)
    if not restarted { unheard -= Int(known.sequence) + 1 }
    next = known.after(frame, tuned, @longest_wait())
    if @is_missing() { next = next.unconfirmed() }
    if not restarted and known.carrier is none and next.carrier is none {
      tries = @tries
      tries.record_packet(is_new_lead: @is_missing() or not known.was_heard_on(tuned))
    }
  }

  if restarted { @restarts.record(frame.starts_at) }
  missed = if restarted { Missed { unwatched: unheard } } else { @ledger.close(unheard) }
  totals = @totals.with_packet(frame.starts_at, missed, restarted)
  self = Pursuit {
    balloon: @balloon,
    track: next,
    totals,
    tries,
    restarts: @restarts,
    credit: @credit,
    last_turn: frame.starts_at,
  }

  Reception {
    packet: frame.packet,
    sent_at: frame.starts_at,
    frequency: next.carrier?.frequency,
    missed,
    restarted,
  }
}

// The dwell is this balloon's, ranks as its bursts would, and uses up its turn.
pub spec fn takes_a_turn(dwell: Dwell, before: Pursuit, after: Pursuit, now: Duration) -> Bool {
  identical(after.track, before.track)
    and after.balloon == before.balloon
    and dwell.request.id == after.balloon.id
    and dwell.request.heard_at == after.track?.heard_at
    and after.last_turn == now
    and dwell.purpose == before.dwell_purpose(now)
}

// It begins now, and has time to hear a whole burst that begins a longest period later.
pub spec fn is_a_look(look: Dwell, sought: Balloon, frequency: Frequency, now: Duration) -> Bool {
  look.purpose is :look
    and look.request.id == sought.id
    and look.tuning.hears(frequency)
    and look.request.opens == now
    and look.request.closes >= now + (sought.longest_period + burst_time)
}

// Every burst since the last packet is counted as missed, for exactly one reason. If the balloon
// may have been restarted, the packet says so, and counts every burst since number 0.
pub spec fn accounts_for_the_gap(reception: Reception, before: Track?) -> Bool {
  missed = reception.missed
  total = missed.conflict + missed.unlocked + missed.damaged + missed.silent + missed.unwatched
  sequence = Int(reception.packet.sequence)
  if before is some(known)
      and known.sequence < sequence
      and not known.had_time_to_restart(reception.sent_at, sequence) {
    not reception.restarted and known.sequence + total + 1 == sequence
  } else {
    reception.restarted == (before is not none) and total == sequence
  }
}

// The totals have gained this packet, and nothing else.
pub spec fn adds_up(before: Totals, got: Reception, after: Totals) -> Bool {
  gap = got.sent_at - (before.latest_at else got.sent_at)
  after.packets == before.packets + 1
    and after.restarts == before.restarts + (if got.restarted { 1 } else { 0 })
    and after.missed.conflict == before.missed.conflict + got.missed.conflict
    and after.missed.unlocked == before.missed.unlocked + got.missed.unlocked
    and after.missed.damaged == before.missed.damaged + got.missed.damaged
    and after.missed.silent == before.missed.silent + got.missed.silent
    and after.missed.unwatched == before.missed.unwatched + got.missed.unwatched
    and after.first_at == (before.first_at else got.sent_at)
    and after.latest_at == got.sent_at
    and after.longest_gap
      == if before.latest_at is none { none } else { some(max(gap, before.longest_gap else gap)) }
}
