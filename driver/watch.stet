// Watches for a missing balloon at the times and on the frequency that its track predicts.
import ../radio
import ./account { Ledger, Reason }
import ./packet { Identity, burst_time }
import ./schedule { Request, lead_time }
import ./track { Track }
import ./tuning { Tuning }

// A balloon is watched for this long after its latest packet.
pub const watch_time = 10m

// A measured period may be out by a sample, and it changes as the balloon cools. This is less than
// a tracked balloon is allowed, since the search needs the time in between.
const margin = 4ms
const margin_per_period = 300us

// Of its bursts that overlap those of tracked balloons, a watch claims one in this many.
const overlaps_per_claim = 8

// What the receiver did during one block.
pub data Spell {
  from: Duration,
  until: Duration,
  tuning: Tuning?,  // This is none if the oscillator was unlocked.
  is_damaged: Bool = false,

  // Whether a tracked balloon's burst had the receiver, or which watched one's did.
  serves: Bool = false,
  watches: Identity? = none,
}

// A watched balloon's next burst. Its request covers just the burst, and ranks it by its last turn.
// From `opens` until `closes`, it can also use time that no other burst needs.
pub data WatchedBurst {
  starts_at: Duration,
  request: Request,
  opens: Duration,
  closes: Duration,
  is_due: Bool,
  may_claim: Bool,
  is_read: Bool,  // Whether the listening has got past the burst. It lags the clock after a pause.
}

pub type Watch {
  attempts: Size = 0,  // How many bursts it has listened for.
  yielded: Size = 0,   // How many have given way to a tracked balloon's since it claimed one.
  last_turn: Duration? = none,

  // The burst after each attempt is left to the search, in case the balloon keeps time but has
  // moved.
  is_resting: Bool = false,

  // What has become of the next burst, up to `seen_to`.
  seen_to: Duration = 0s,
  fate: Reason = :silent,
  had_turn: Bool = false,
  gave_way: Bool = false,
}

pub fn Watch.new() -> Watch { Watch {} }

// Returns none if the track predicts too little, or the watch is over.
pub fn Watch.next(self, id: Identity, lost: Track, ledger: Ledger) -> WatchedBurst? {
  period = try lost.period
  periods = ledger.size() + 1
  if lost.carrier is none or period * periods > watch_time { return none }
  starts_at = lost.heard_at + period * periods
  slack = min(margin + margin_per_period * periods, (period - burst_time) / 4)
  request = Request {
    id,
    heard_at: @last_turn,
    opens: starts_at - lead_time,
    closes: starts_at + burst_time,
  }

  WatchedBurst {
    starts_at,
    request,
    opens: request.opens - slack,
    closes: request.closes + slack,
    is_due: not @is_resting and @is_unbroken(),
    may_claim: @yielded + 1 >= overlaps_per_claim and @is_unbroken(),
    is_read: @seen_to >= request.closes,
  }
}

pub fn Watch.claim_next(edit self) {
  @yielded = 0
  @is_resting = false
}

pub fn Watch.aim(self, lost: Track, starts_at: Duration) -> Tuning {
  lost.aim(starts_at, @attempts)
}

fn Watch.is_unbroken(self) -> Bool { @fate is :silent | :damaged }

// Notes what became of the predicted bursts, and enters each in the ledger once it has gone by.
pub fn Watch.observe(edit self, spell: Spell, id: Identity, lost: Track, edit ledger: Ledger) {
  // Less than half a sample is only the clock's error.
  gap_from = replace(edit @seen_to, spell.until)
  has_gap = spell.from - gap_from >= radio.sample_time / 2
  while @next(id, lost, ledger) is some(burst) {
    if has_gap and burst.is_during(gap_from, spell.from) { @suffer(:unwatched) }
    if burst.is_during(spell.from, spell.until) {
      @suffer(spell.fate_of(id, lost))
      if spell.watches == id { @had_turn = true }
      if spell.serves { @gave_way = true }
    }

    // The burst may be early or late, so damage counts anywhere in its window.
    if spell.is_damaged
        and burst.opens < spell.until
        and spell.from < burst.closes
        and spell.fate_of(id, lost) is :silent {
      @suffer(:damaged)
    }

    if spell.until < burst.closes { return }
    ledger.record(@fate, 1)
    @move_on(burst)
  }
}

fn WatchedBurst.is_during(self, from: Duration, until: Duration) -> Bool {
  @starts_at < until and from < @request.closes
}

fn Spell.fate_of(self, id: Identity, lost: Track) -> Reason {
  tuned = @tuning else return :unlocked
  if @serves or (@watches is some(other) and other != id) { return :conflict }
  if lost.would_be_heard_on(tuned, @from) { :silent } else { :unwatched }
}

fn Watch.suffer(edit self, reason: Reason) {
  if precedence(reason) > precedence(@fate) { @fate = reason }
}

// A burst that has several reasons gets the highest.
table precedence(reason: Reason) -> Int {
  :silent    => 0
  :damaged   => 1
  :unwatched => 2
  :conflict  => 3
  :unlocked  => 4
}

// An attempt that was cut short uses up the balloon's turn, but is made again in the same way.
fn Watch.move_on(edit self, passed: WatchedBurst) {
  has_listened = @had_turn and @is_unbroken()
  self = Watch {
    attempts: @attempts + Int(has_listened),
    yielded: @yielded + Int(@gave_way),
    last_turn: if @had_turn { passed.starts_at } else { @last_turn },
    is_resting: has_listened,
    seen_to: @seen_to,
  }
}

// Whether this burst would be cut short for a tracked balloon's. The receiver only turns to that
// between blocks, so it may be over in time if the two barely overlap.
pub fn WatchedBurst.is_blocked_by(self, tracked: Request) -> Bool {
  tracked.opens < @request.closes - radio.block_time and @starts_at < tracked.closes
}

// Returns the burst to listen for now. It's the nearest one that doesn't have to wait for its turn.
// One that has claimed the receiver never does.
pub fn choose(wanted: [WatchedBurst], claimant: Identity?, now: Duration) -> WatchedBurst? {
  rivals = wanted.map(each => each.request).filter(each => now < each.closes)
  wanted
    .filter(each => each.opens <= now < each.closes)
    .filter(
      each => each.request.id == claimant or not rivals.any(rival => {
        rival.beats(each.request) or (rival.id == claimant and rival.overlaps(each.request))
      })
    )
    .min_by(each => max(each.request.opens - now, now - each.request.closes))
}

// When to choose again. That's at once if the burst has gone by, since it's still to be entered.
pub fn WatchedBurst.next_change(self, now: Duration) -> Duration {
  [@opens, @request.opens, @request.closes].first_where(time => time > now) else @closes
}
