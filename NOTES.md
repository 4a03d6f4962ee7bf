# Notes

## Rules that must always hold
1. No sample is accepted while the oscillator is unlocked.
2. A balloon's track changes only on a valid packet bearing its identity.
3. When bursts conflict, the balloon unheard for longest gets the receiver, with ties going to the
   lower identity. Watching a missing balloon is part of the search, and has its own rules below.
   So is the look that follows a pointing.
4. Every burst up to a balloon's latest packet is either returned or reported as missed, just once.
   The count starts afresh at a restart, within the limits that README.md gives.
5. A mirror is never reported as a balloon's frequency, within the limit that README.md gives.
6. The receiver is never tuned onto one of its own whistles.
7. A balloon that's silent or keeps restarting doesn't keep the receiver from the others, however
   often it's pointed.
8. A balloon that has been missing is never given a frequency that rests on a packet from before it
   went missing.
9. Up to 45 ms of work after each packet costs no packets, once every balloon is found or has ended,
   and the sky is clear. During a search it costs a tracked balloon nothing beyond the search's
   share.
10. A flight never ends before its balloon has been missing for its whole give-up time of locked
    listening.
11. Each loss and each ending is announced exactly once, unless the balloon is forgotten first.
12. A report's totals are exactly the sums of the packets returned since the balloon was followed.
13. Pointing leaves every report as it was, including the count toward giving up.
14. A refused pointing changes nothing.
15. Repeating a tip never stops the search from covering that balloon's spread.

## Other rules
- The chip and the packets are made up, after radiosondes in the 400 MHz band.
- The receiver's "own false signals" are its mirrors, and the whistles that the oscillator makes
  near a multiple of its reference clock.
- Bursts conflict when their windows overlap. A window opens about 10 ms early, to retune, and
  closes about 5 ms late. It widens by 1 ms at each end for every burst since the last packet, up to
  half a period.
- A burst gives way to a rival that hasn't begun yet, even if that rival then gives way to a third.
  It doesn't give way to one that has already been heard or missed. So a burst is missed just when
  such a rival is still to come, or it begins while the receiver is on another balloon's burst.
- Once the receiver is waiting for a burst, it stays until that packet comes or the window closes.
  Another balloon's packet that it overhears is returned too.
- The driver decides between blocks of samples, which last 3.2 ms. A burst that begins within that
  long of a decision may go either way.
- A burst that gives way during a pause counts as a conflict if the next one is still caught, and
  otherwise as unwatched.
- A balloon that has never been heard counts as unheard for longest. Among such balloons the lowest
  identity goes first, and then they take turns, so one that was never launched can't hide the rest.
- Balloons whose bursts can't be predicted take turns at a dwell, which is one `longest_period` of
  listening. The next goes to the one that has gone longest without either a dwell or a packet.
- A balloon is missing once five attempts in a row have failed. Each attempt tunes in another way,
  unless the balloon is resting between tries. Up to five more are excused, if the chip dropped
  samples because the program was slow.
- Confirming a frequency takes a round of up to four tries, each in another way. Once a whole round
  has failed, the balloon rests for nine packets on the tuning that works before each further try,
  and the ways go on in turn. That lasts until the frequency is confirmed or the balloon restarts,
  even if it goes missing. But if it went missing in its first round, it gets a new one.
- The search for a missing balloon uses spare time, and claims the receiver for one dwell in eight.
  Unless it's rationed, the others lose about an eighth of their packets to it.
- The search is rationed for a balloon that's watched, or was last heard over ten minutes ago. Such
  balloons take turns to claim a dwell. A claim waits until each balloon that would lose bursts to
  it has had fifty packets for each, since it last lost any that way and while some balloon was
  missing. So together they cost each other balloon at most one packet in fifty.
- A rationed search has no dwell while another balloon's period is being learned. Its dwell ends
  when a packet leaves another balloon needing its period learned, or makes its bursts predictable.
- Unless it has claimed the receiver, any dwell also gives way to a burst that began less than
  3.2 ms ago, since that can still be caught. After a packet, the chip is left tuned for a tracked
  balloon's burst that's to begin within 51 ms.
- Rationed claims are too rare to keep up with the widening search. Once they've covered the
  balloon's `spread`, half of them go over it again. The sweep beyond it turns back at twice the
  spread, and goes twice as far on each later pass. Their guess at where the balloon should be
  allows for at most ten minutes of drift.
- A missing balloon whose track has a period and a frequency is watched for ten minutes after its
  latest packet. A predicted burst is listened for unless the one before was, in each of the four
  ways in turn. The bursts in between are left to the search, in case the balloon has moved.
- A watch gives way to a balloon that isn't missing, and to the claim of a search that isn't
  rationed. It comes before any other dwell. Of watched balloons whose bursts overlap, the one that
  has gone longest without a turn gets the receiver, with ties going to the lower identity.
- Once seven of a watched balloon's bursts have given way to those of balloons that aren't missing,
  it claims the next that overlaps one. It puts that off if the other has been unheard for longer.
- That one in eight is for each watched balloon. So two that are in step with the same balloon cost
  it up to a quarter of its packets, though never two in a row.
- Only the predicted burst itself counts as overlapping. The watch listens for longer on each side
  if the receiver is free: 4 ms, and 0.3 ms more for every burst since the last packet, up to a
  quarter of the time between bursts.
- The search puts off its claim on the receiver if that would take a burst from a balloon that
  hasn't been heard since the last claim.
- Until it has a period, a balloon's bursts can't be predicted, so each of its five attempts is a
  dwell. One claims the receiver only if its claims since its last packet add up to less than 10 s,
  or have taken fewer than ten bursts from each other balloon that's still followed. The rest use
  spare time. Only a tracked balloon's predicted bursts count as taken. A claim that has begun runs
  its whole length, unless a look cuts it short. Then only the time that it had counts, and the
  attempt hasn't failed.
- It takes two restarts to make a run, which then counts from the first. A run goes by the packets
  that say `restarted`, so it's over after a minute with none, even if the balloon was restarting
  unheard.
- From 10 s into a run of restarts until it's over, a balloon with no period isn't being learned. It
  takes its turns at a dwell, but those give way to every watch, and only claim the receiver as the
  search does, once it's missing. A dwell that began earlier in the run ends at those 10 s, and the
  attempt hasn't failed.
- The search for a lost balloon centers on its last frequency unless it has been pointed, widens by
  50 Hz a second, and goes on until its flight ends or it's forgotten.
- A pointing that isn't a repeat starts a balloon's search afresh at the given frequency, until its
  next packet or pointing. If it has been heard, the widening and its last known drift count from
  its next look or dwell. Its track and its watch stay where they were, and so does whether its
  search is rationed.
- A tip within the balloon's `spread` of the one before, with no packet from it between, is a
  repeat. The search doesn't start afresh: it goes on widening, and a sweep that's under way keeps
  to its channels until it has covered the spread of the new tip. Each look tunes in the next of the
  four ways.
- A pointed balloon is owed one look, which is one dwell at its latest tip and ends if the balloon
  is heard. It cuts short any dwell but a look, and takes the receiver from every burst and watch,
  even the balloon's own watch or the burst of one that has been unheard for longer.
- While a balloon stays unheard, its looks begin at least ten of its longest periods apart. That's
  its measured period, if that's above `longest_period`.
- No look begins until each balloon that lost a burst to the last one has been heard or gone
  missing. One that has no period, and isn't missing, is taken to have lost a burst.
- A further look for a balloon that has stayed unheard may wait longer than those limits require. It
  also waits until some dwell has run its whole length since its last, and doesn't cut short a claim
  of the search that has been cut short before.
- Of the looks that may begin, the one owed longest goes first. Another pointing doesn't change its
  place. The balloon's packet cancels it.
- A look begins as soon as it may, once any burst that's under way ends. That's a predicted burst,
  tracked or watched, that the receiver is already waiting for or has in its queue. A packet that a
  dwell happens to be hearing is lost with the dwell.
- A look isn't a turn at the search. A search whose dwell it cuts short keeps its turn, and makes
  that dwell again. If it was a claim, it's made again as the search's next claim.
- A look is extra to the one dwell in eight and the one packet in fifty. But it's a claim, so the
  next claim of a search or a watch is put off until the balloons in its way have been heard.
- Pointing is refused for a balloon that's tracked, has ended or isn't followed. That goes by its
  report, even if a notice is still to come.
- A flight ends once its balloon has been missing for its give-up time, if it has one. The count
  starts when it goes missing, or is followed, and a packet clears it. Only samples taken with the
  oscillator locked count, so retuning doesn't. Nor do samples that the chip drops, or that it had
  already queued when the driver first listened with the balloon missing.
- An ended balloon is treated as if it had been forgotten, but its track and report stay, and it
  can't be followed again until it's forgotten.
- A notice is returned before any more samples are read, oldest first, with ties going to the lower
  identity. If it falls due in the block that completes a packet, that packet comes first.
- A frequency has to be confirmed again if its balloon has been missing, if it jumps by over
  100 kHz, if bursts have been missed for over ten minutes, or if a packet is off its time by over
  half a period or a 64th of the wait. That takes two new packets, and until then it's none. The
  track keeps the old frequency until the first of them comes.
- A period above `longest_period` is believed once it has been measured twice running.
- A watched balloon's burst counts as unlocked if the oscillator was for any of it, and otherwise as
  a conflict if another balloon's burst had the receiver, even a watched one's. It's silent or
  damaged if all of it was listened for where the balloon should be, even by a dwell. Otherwise it's
  unwatched, as are all the bursts of a missing balloon that isn't watched.
- A balloon numbers its bursts from 0, so its first packet reports all earlier ones as unwatched.
- A packet is a restart if its sequence number doesn't advance, or if, at the period in its track,
  the balloon had time since its last packet to count from 0 to that number. The track and the
  account then start afresh, and the packet says `restarted`.
- If a balloon sent fewer bursts than were predicted, all that were missed count as unwatched.
- Packets from balloons that aren't followed are dropped.
- The search for a balloon starts when it's followed, once any burst or dwell that's under way ends.
- `forget` frees the receiver at once. Another balloon's burst or dwell goes on.
- A report's times are those at which packets began. The longest gap may span a restart.
- A balloon just outside the band is still heard, but its packets have no frequency. On the very
  edge, only some have.
