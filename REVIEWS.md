# Reviews

## 2027-01-09, at 0974651
Two bugs, and five documented gaps for the owner to decide.

In the inputs below, balloon 1 is on 401.2 MHz and sends every second from 100 ms, and balloon 2 is
on 402.7 MHz and sends every second from 400 ms, unless it says otherwise. Each is followed from the
start on its own frequency with the defaults. The program listens with a timeout of up to 5 s, and
does no work between calls.

### What was tried
All of it was through callers of the library, on `Sky`.
- 4,500 random half-hour flights of up to four balloons, with periods from 0.1 to 10 s, drift,
  balloons on each other's mirrors, fades, restarts, right and wrong tips, losses of lock and
  pauses. Packets were checked against the simulation's truth. There was no panic, and no wrong
  account or frequency beyond the limits that README.md gives.
- 300 random skies with drift, each flown with a long-dead balloon, with it forgotten, and then with
  45 ms of work too. The one packet in fifty and the free 45 ms held, to within a few packets.
- Up to 24 balloons exactly in step, which shared the receiver evenly, and 100 balloons for an hour.
- The band's edges, the extremes of `spread` and the timeout, the shortest periods and give-up
  times, README.md's example and the demo.

### Bugs
**1. Repeating a right tip keeps a balloon from ever being heard, if its mirror is busy.**
- Input: the pointing ticket's case 2, on another frequency. Balloon 2 is switched off at 100 s, and
  starts again at 130.11 s on 402.1 MHz, in step with balloon 1. From 150 s it's pointed at exactly
  402.1 MHz once a minute, while it's missing. The sky is clear.
- Right answer: it's heard within a few looks, and no later than with one pointing. It's sending
  where it's pointed, and the driver is meant to dodge its own false signals. Three of the four ways
  to tune are clear, and each look is over long before the next pointing.
- What it did: it's still unheard at 7,200 s, after 118 right tips. Pointed just once, it's heard
  at 309 s. On 400.3, 400.6 or 401.8 MHz it's heard at 150.11 s.
- A right tip can also be worse than none. Balloon 2 is followed on 400.6 MHz, and first sends there
  at 20.1 s. Left alone, it's heard at 65 s. Pointed at 400.6 MHz every 30 s from 20 s, it's still
  unheard at 7,200 s.
- A jam does it too. In the ticket's case 1, with 402.1 MHz jammed from 120 s, one pointing finds it
  at 155 s, and pointing every 5 s finds it at 704 s. In case 2, pointing once a minute never does.

**2. A lone balloon with a very short period is told of conflicts.** This one is minor.
- Input: only balloon 1, sending every 55 ms for 60 s, with a fade from 30 s to 30.3 s.
- Right answer: no `conflict`, since that means that another balloon had the receiver, and there's
  no other.
- What it did: its report has 4 `conflict`, 3 `silent` and 1 `damaged`. With a period of 51.3 ms and
  no fade, it hears 607 packets and reports 559 in conflict. At 65 ms there were none.

### Gaps for the owner to decide
README.md or NOTES.md names each of these, so they aren't counted as bugs.
1. **One dead balloon can starve a live one, in a program that works after each packet.** Balloon 2
   sends from 180 ms, and a third, on 404.55 MHz from 700 ms, is switched off at 100 s. From 800 s
   to 1,800 s the program works for 40 ms after each packet. Balloon 2 is heard 50 times of 1,000,
   and all 1,000 if the third is forgotten. "Pauses" allows that, but "Missing balloons" promises
   one in fifty, and by default a dead balloon is searched for until it's forgotten. Should the
   45 ms be free while the search is rationed?
2. **One wrong tip can lose a faded balloon for hours.** Balloon 2 fades from 100 s to 720 s, just
   past its watch. It's heard at 726 s, but if it was pointed at 405.0 MHz at 150 s, not until
   27,158 s. A balloon that was only heard once has no watch, so for it a fade of a minute is enough
   (62 s against 28,136 s). Should the search keep going back to the old frequency?
3. **Pointing on every turn of the loop silences everything.** Balloon 2 restarts on 403.0 MHz, and
   a third is dead. Once a second, the program points balloon 2 at 403.0 MHz and then the third at
   405.0 MHz. In 600 s there's no packet at all. Balloon 2 never gets its look, and balloon 1's
   report still says `tracked`. Both open questions in NOTES.md bear on this.
4. **A balloon with no period yet hides a restart.** Balloon 1 is followed at 20 s, heard once as
   number 20, and switched off. It starts again at 30 s, and is faded until 80 s. Number 51 doesn't
   say `restarted`, and reports 30 missed where there were 51.
5. **A mirror can still be given as the frequency.** Balloon 1 is on 403.0 MHz, with a drift of
   -900 kHz and a cooling time of 10 s. After its first packet the program pauses for two minutes.
   Eight packets then have a frequency that's over 100 kHz out. Ordinary drift is far too small.

## 2027-01-09, at 8c75cbe
Two more bugs, and four more gaps for the owner to decide. The code is as it was for the review
above, so its findings still stand. Balloons 1 and 2 and the program are as described there.

### What was tried
The last review checked that the answers are true. This one asked whether a balloon that's sending
gets heard at all. All of it was through a separate program that adds the package.
- 3,200 random flights of half an hour, with two to four balloons, many of them in step. A quarter
  each had a clear sky; fades, jams, crackle and losses of lock; strangers on a mirror; and a chip
  unlike `Sky`, with up to 10 s more queue, up to 2 ms spent on each read, a rough clock and bands
  up to 300 kHz out. The only balloons that were starved at the end had a stranger on their own
  channel, and the other chips showed nothing new.
- 600 flights with random `follow`, `forget`, `point` and pauses of up to 20 s, on such chips. There
  was no panic, repeated packet or wrong account, and every balloon was heard again afterward.
- 600 flights in which following another balloon and forgetting it at once, about twice a second,
  cost the rest nothing to speak of. In 1,200 with short timeouts and pauses of up to 50 ms, no
  balloon went missing once it had a period.
- Balloons that keep restarting, two with one identity, periods of up to thirty times
  `longest_period`, longest periods of up to ten minutes, channels that whistle, and pauses and
  losses of lock of up to 67 minutes.

### Bugs
**1. For as long as one balloon keeps restarting, another that faded briefly isn't found again.**
- Input: from 100.1 s to 1,000 s, balloon 1 restarts before each burst, as it might on a failing
  battery. So it still sends every second, and every packet is number 0. Balloon 2 is healthy, and
  fades from 200 s to 210 s.
- Right answer: balloon 2 is heard within two bursts of 210 s. README.md says that for ten minutes
  every second burst is listened for where it should be, and that the search goes on too. Its bursts
  overlap nobody's, and it's the one that has been unheard for longest. If balloon 1 is healthy,
  it's heard at 211.4 s, and if balloon 1 is dead, at 210.4 s. NOTES.md does have a watch and a
  rationed search wait while a period is learned, but here the wait has no end.
- What it did: balloon 2 isn't heard until 1,006.4 s, after balloon 1 has stopped, and reports 801
  bursts as `unwatched`. With a give-up time of two minutes it's announced `ended` at 324 s, though
  it has been sending on its own frequency, in a clear sky, for 114 s.
- A restart every 2, 3, 5 or 10 s, with one burst each time, does the same. So does a second
  transmitter with balloon 1's identity and frequency, sending every second from 100.6 s. Balloon 2
  is then still unheard at 7,200 s.

**2. In a clear sky, a balloon that has just been found in step with another is announced lost.**
- Input: both balloons send every 5 s, and are followed with a `longest_period` of 5 s. Balloon 1
  sends from 100 ms, and balloon 2 from 10.13 s. Nothing fades or drifts.
- Right answer: once both have been heard they take turns, with no notice. Their bursts conflict,
  and SPEC.md gives the receiver to the one that has been unheard for longest. The same flight with
  periods of 4.8 s has no notice. NOTES.md limits the claims of a balloon with no period to 10 s,
  but that shouldn't be enough to lose one that never stopped sending.
- What it did: balloon 2 is heard at 45.13 s, announced `lost` at 70.9 s, and not heard again until
  110.13 s. Meanwhile balloon 1 is heard eleven times, and balloon 2's twelve missed bursts are all
  called `unwatched`. It was announced lost for 22 of 24 launch times, and the same at periods of 6,
  10 and 30 s. With three balloons in step, it also happens at a period of 2 s and a
  `longest_period` of 5 s. It wasn't seen in a clear sky with the default `longest_period`.
- It can end the flight. Give balloon 2 a give-up time of 30 s, and point it at 402.7 MHz at 20 s.
  It's heard at 20.13 s, `lost` at 45.9 s and `ended` at 75.9 s, while it's still sending.

### Gaps for the owner to decide
The first three follow from rules in README.md or NOTES.md, so they aren't counted as bugs.
1. **A failing balloon can take nine tenths of a healthy one's packets.** From 100.1 s, balloon 1
   restarts every 10 s, and sends one burst each time. Balloon 2 doesn't fade, and is heard 10 times
   of 100 from 100 s to 200 s. With a restart every 3 s it's heard 17 times. Each packet gives
   balloon 1 another 10 s of claims. Should a run of restarts share one allowance?
2. **A flight can end before its balloon has been looked for.** Balloon 1 hasn't been launched, and
   has a `longest_period` of one minute. Balloon 2 has a give-up time of one minute. It's announced
   `ended` at 60 s, never heard, since balloon 1's turn at the search took all that time. With no
   give-up time it's heard at 61.4 s. Should a flight be able to end before it has had a turn?
3. **Near a whistle, one neighbor is enough to deny a balloon its frequency.** Balloon 1 is on
   401.55 MHz, and balloon 2 sends from 120 ms on 402.15 MHz. In an hour, none of balloon 1's 1,697
   packets has a frequency. On 401.2 and 401.8 MHz, all but the first do. With a jam in place of
   balloon 2 and a drift of -30 kHz, balloon 1 is also lost at 355 s. "Limits" allows this for a
   balloon that's jammed from its other side, but nothing says that some channels have fewer than
   four ways to tune. Should README.md say which channels to avoid?
4. **A provider of `Radio` for real hardware can't sleep.** `read` and `tune` have to wait for the
   chip, but one that calls `tasks.sleep` or `io.read` doesn't compile, since the port doesn't
   declare that they wait. One that blocks in `read_exact` on a device file does compile. Is that
   enough for the hardware that's planned?
