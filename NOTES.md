# Notes
README.md explains the terms that are used here. SPEC.md's "false signals" are its mirrors and
whistles.

## Rules that must always hold
1. No sample is accepted while the oscillator is unlocked, and it's never tuned onto a whistle.
2. A balloon's track changes only on a valid packet bearing its identity.
3. When tracked balloons' bursts conflict, the balloon unheard for longest gets the receiver, with
   ties going to the lower identity. Searches, watches and looks have their own rules.
4. Every burst up to a balloon's latest packet is either returned or reported as missed, just once.
   The count starts afresh at a restart, within README.md's limits.
5. A mirror is never reported as a balloon's frequency, within README.md's limits. Once a balloon
   has been missing, its frequency never rests on a packet from before.
6. A balloon that's silent or keeps restarting doesn't keep the receiver from the others, however
   often it's pointed.
7. Up to 45 ms of work after each packet costs no packets, once every balloon is found or has ended,
   and the sky is clear. During a search it costs a tracked balloon nothing beyond the search's
   share, however close together the balloons send, within README.md's limits.
8. A flight never ends before its balloon has been missing for its whole give-up time of locked
   listening.
9. Each loss and each ending is announced exactly once, unless the balloon is forgotten first.
10. A report's totals are exactly the sums of the packets returned since the balloon was followed.
11. Pointing changes no report, even its count toward giving up. A refused pointing changes nothing.
12. Repeating a tip never stops the search from covering that balloon's spread.

## Other rules

### Conflicts
- Bursts conflict when their *windows* overlap. A window opens about 10 ms early, to retune, and
  closes about 5 ms late. It widens by 1 ms at each end for every burst since the last packet, up to
  half a period.
- A burst gives way to a rival that hasn't begun yet, even if that rival then gives way to a third,
  but not to one that has been heard or missed. It's missed just when such a rival is still to come,
  or it begins while the receiver is on another balloon's burst.
- Once the receiver is waiting for a burst, it stays until that packet comes or the window closes. A
  packet that it overhears is returned too. Packets from balloons that aren't followed are dropped.
- The driver decides between blocks of samples, which last 3.2 ms. A burst that begins within that
  long of a decision may go either way. A dwell that isn't a claim gives way to a burst that began
  less than that long ago.
- A balloon that has never been heard counts as unheard for longest.

### Attempts and frequencies
- An *attempt* is listening for a predicted burst, or a dwell if the balloon has no period. Each of
  the five before it goes missing tunes in another way, unless it's resting as below. Up to five
  more are excused, if the chip dropped samples because the program was slow.
- Confirming a frequency takes a round of up to four tries, each in another way. Once a whole round
  has failed, the balloon rests for nine packets on the tuning that works before each further try,
  and the ways go on in turn. That lasts until the frequency is confirmed or the balloon restarts,
  even if it goes missing. But if it went missing in its first round, it gets a new one.
- A frequency also has to be confirmed again if it jumps by over 100 kHz, if bursts have been missed
  for over ten minutes, or if a packet is off its time by over half a period or a 64th of the wait.
  That takes two new packets. The track keeps the old frequency until the first of them comes.
- A balloon just outside the band is still heard, but its packets have no frequency. On the very
  edge, only some have.
- A period above `longest_period` is believed once it has been measured twice running. It then
  stands in for `longest_period`, in the length of a dwell and the spacing of looks.

### Learning a period
- A new balloon's 10 s and ten bursts are counted afresh from each packet. Only the predicted bursts
  of tracked balloons that are still followed count as taken. Attempts beyond that use spare time.
- A claim that has begun runs its whole length, unless a look cuts it short. Then only the time that
  it had counts, and the attempt hasn't failed.
- It takes two restarts to make a run, which then counts from the first. It's over after a minute
  with no packet that says `restarted`. A restart starts the balloon's track afresh.
- From 10 s into a run until it's over, a balloon with no period isn't being learned, so it holds up
  no search. Its dwells give way to every watch, even when it's missing and they claim the search's
  eighth. A dwell that began earlier in the run ends at those 10 s, and the attempt hasn't failed.

### The search
- The search starts when a balloon is followed, once any burst or dwell that's under way ends. The
  next dwell goes to the balloon that has gone longest without either a dwell or a packet.
- The search for a lost balloon centers on its last frequency, widens by 50 Hz a second, and goes on
  until its flight ends or it's forgotten.
- It claims one dwell in eight. A claim is put off if it would take a burst from a balloon that
  hasn't been heard since the last claim. A look counts as a claim for that.
- Rationed searches take turns to claim. A claim waits until each balloon that would lose bursts to
  it has had fifty packets for each, since it last lost any that way and while some balloon was
  missing.
- A rationed dwell ends when a packet leaves another balloon needing its period learned, or makes
  its bursts predictable.
- Once rationed claims have covered the `spread`, half of them go over it again. The sweep beyond it
  turns back at twice the spread, and goes twice as far on each later pass. Their guess at where the
  balloon should be allows for at most ten minutes of drift.

### Watches
- A predicted burst is listened for unless the one before was, in each of the four ways in turn. The
  bursts in between are left to the search.
- A watch gives way to a tracked balloon, even one that's being learned, and to the claim of a
  search that isn't rationed. It comes before any other dwell but a look. Of watched balloons whose
  bursts overlap, the one longest without a turn goes first, with ties going to the lower identity.
- Once seven of a watched balloon's bursts have given way to tracked balloons', it claims the next
  that overlaps one, unless the other has been unheard for longer. That's for each watched balloon,
  so two in step with a third cost it up to a quarter of its packets, though never two in a row.
- Only the predicted burst itself counts as overlapping. The watch listens for longer on each side
  if the receiver is free: 4 ms, and 0.3 ms more for every burst since the last packet, up to a
  quarter of the time between bursts.

### Tips and looks
- Whether a pointing is refused goes by the balloon's report, even if a notice is still to come.
- A tip starts the search afresh there, until the next packet or tip. If the balloon has been heard,
  the widening and its last known drift count from its next look or dwell. A tip doesn't affect
  whether the search is rationed.
- A tip within `spread` of the one before, with no packet between, is a *repeat*. The search centers
  on it and goes on widening, and a sweep that's under way keeps to its channels until it has
  covered the new tip's spread. Each look tunes in the next of the four ways.
- A balloon is owed one look at most, at its latest tip. Its packet cancels or ends that look. Of
  the looks that may begin, the one owed longest goes first.
- No look begins until each balloon that lost a burst to the last one has been heard or gone
  missing. A tracked balloon that has no period is taken to have lost one.
- A further look for a balloon that has stayed unheard may wait longer than its ten periods and the
  two rules above require. It also waits until some dwell has run its whole length since its last,
  and doesn't cut short a claim of the search that has been cut short before.
- A look begins as soon as it may, once a predicted burst ends that the receiver is already waiting
  for or has in its queue, whether tracked or watched. Its time runs on during a pause.
- A look cuts short any other dwell, and a packet that the dwell was hearing is lost. It isn't a
  turn at the search. A search that it cuts short keeps its turn and makes that dwell again, as its
  next claim if it was one.

### Pauses
The chip queues 51 ms of samples. In a clear sky, once every balloon has a period and is tracked or
has ended, this is what work between calls costs:

| Pause | What it costs |
|-|-|
| After a packet, over 45 ms | The next burst is still heard, unless it begins over 45 ms before the next call. Any others that begin during the pause may be lost. |
| After a timeout, up to 45 ms | A burst may be lost if the pause covers both its start and the end of the packet before it. |
| After a timeout, longer | Any burst that's under way or begins during the pause may be lost, and so may one that conflicts with it. |

- A burst that's lost to a pause is `unwatched`. One that gave way during the pause is a `conflict`
  if the next one is still caught.
- Pauses of up to 50 ms never make a balloon go missing. Longer ones can if they keep beginning
  inside its window. The losses can keep falling on one balloon, whose window then widens until it
  takes a turn from its neighbor.
- While a balloon is being searched for or learned, the chip is only tuned ahead for a tracked
  balloon's burst that's to begin within 51 ms of a packet. Searches and watches don't hear during
  that pause, and any other pause can cost the bursts that begin in it.
- A notice doesn't interrupt a burst. 45 ms of work is free after `lost`, and after `ended` if that
  leaves no balloon to search for or learn. Results that are due together come with no listening in
  between, so the work after them adds up to one pause.

### Accounts, reports and notices
- A balloon numbers its bursts from 0, so its first packet reports all earlier ones as unwatched. If
  it sent fewer bursts than were predicted, all that were missed count as unwatched.
- A watched balloon's burst counts as unlocked if the oscillator was for any of it, and otherwise as
  a conflict if another balloon's burst had the receiver, even a watched one's. It's silent or
  damaged if all of it was listened for where the balloon should be, even by a dwell. Otherwise it's
  unwatched, as are all the bursts of a missing balloon that isn't watched.
- A report's times are those at which packets began. The longest gap may span a restart.
- The count toward giving up starts when a balloon is followed or goes missing. Retuning doesn't
  count. Nor do samples that the chip drops, or that it had already queued when the driver first
  listened with the balloon missing.
- A notice that falls due in the block that completes a packet comes after that packet.
- An ended balloon keeps its track and report. Like `forget`, an ending frees the receiver at once,
  and another balloon's burst or dwell goes on.
