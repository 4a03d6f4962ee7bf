# Reviews

## 2027-01-09, at 0974651
Two bugs, and five documented gaps for the owner to decide.

In the inputs below, balloon 1 is on 401.2 MHz and sends every second from 100 ms, and balloon 2 is
on 402.7 MHz and sends every second from 400 ms, unless it says otherwise. Each is followed from the
start on its own frequency with the defaults. The program listens with a timeout of up to 5 s, and
does no work between calls.

### What was tried
All of it was through callers of the library, on `Sky`.
- 4,500 random half-hour flights of up to four balloons, with periods from 0.1 to 10 s, drift,
  balloons on each other's mirrors, fades, restarts, right and wrong tips, losses of lock and
  pauses. Packets were checked against the simulation's truth. There was no panic, and no wrong
  account or frequency beyond the limits that README.md gives.
- 300 random skies with drift, each flown with a long-dead balloon, with it forgotten, and then with
  45 ms of work too. The one packet in fifty and the free 45 ms held, to within a few packets.
- Up to 24 balloons exactly in step, which shared the receiver evenly, and 100 balloons for an hour.
- The band's edges, the extremes of `spread` and the timeout, the shortest periods and give-up
  times, README.md's example and the demo.

### Bugs
**1. Repeating a right tip keeps a balloon from ever being heard, if its mirror is busy.**
- Input: the pointing ticket's case 2, on another frequency. Balloon 2 is switched off at 100 s, and
  starts again at 130.11 s on 402.1 MHz, in step with balloon 1. From 150 s it's pointed at exactly
  402.1 MHz once a minute, while it's missing. The sky is clear.
- Right answer: it's heard within a few looks, and no later than with one pointing. It's sending
  where it's pointed, and the driver is meant to dodge its own false signals. Three of the four ways
  to tune are clear, and each look is over long before the next pointing.
- What it did: it's still unheard at 7,200 s, after 118 right tips. Pointed just once, it's heard
  at 309 s. On 400.3, 400.6 or 401.8 MHz it's heard at 150.11 s.
- A right tip can also be worse than none. Balloon 2 is followed on 400.6 MHz, and first sends there
  at 20.1 s. Left alone, it's heard at 65 s. Pointed at 400.6 MHz every 30 s from 20 s, it's still
  unheard at 7,200 s.
- A jam does it too. In the ticket's case 1, with 402.1 MHz jammed from 120 s, one pointing finds it
  at 155 s, and pointing every 5 s finds it at 704 s. In case 2, pointing once a minute never does.

**2. A lone balloon with a very short period is told of conflicts.** This one is minor.
- Input: only balloon 1, sending every 55 ms for 60 s, with a fade from 30 s to 30.3 s.
- Right answer: no `conflict`, since that means that another balloon had the receiver, and there's
  no other.
- What it did: its report has 4 `conflict`, 3 `silent` and 1 `damaged`. With a period of 51.3 ms and
  no fade, it hears 607 packets and reports 559 in conflict. At 65 ms there were none.

### Gaps for the owner to decide
README.md or NOTES.md names each of these, so they aren't counted as bugs.
1. **One dead balloon can starve a live one, in a program that works after each packet.** Balloon 2
   sends from 180 ms, and a third, on 404.55 MHz from 700 ms, is switched off at 100 s. From 800 s
   to 1,800 s the program works for 40 ms after each packet. Balloon 2 is heard 50 times of 1,000,
   and all 1,000 if the third is forgotten. "Pauses" allows that, but "Missing balloons" promises
   one in fifty, and by default a dead balloon is searched for until it's forgotten. Should the
   45 ms be free while the search is rationed?
2. **One wrong tip can lose a faded balloon for hours.** Balloon 2 fades from 100 s to 720 s, just
   past its watch. It's heard at 726 s, but if it was pointed at 405.0 MHz at 150 s, not until
   27,158 s. A balloon that was only heard once has no watch, so for it a fade of a minute is enough
   (62 s against 28,136 s). Should the search keep going back to the old frequency?
3. **Pointing on every turn of the loop silences everything.** Balloon 2 restarts on 403.0 MHz, and
   a third is dead. Once a second, the program points balloon 2 at 403.0 MHz and then the third at
   405.0 MHz. In 600 s there's no packet at all. Balloon 2 never gets its look, and balloon 1's
   report still says `tracked`. Both open questions in NOTES.md bear on this.
4. **A balloon with no period yet hides a restart.** Balloon 1 is followed at 20 s, heard once as
   number 20, and switched off. It starts again at 30 s, and is faded until 80 s. Number 51 doesn't
   say `restarted`, and reports 30 missed where there were 51.
5. **A mirror can still be given as the frequency.** Balloon 1 is on 403.0 MHz, with a drift of
   -900 kHz and a cooling time of 10 s. After its first packet the program pauses for two minutes.
   Eight packets then have a frequency that's over 100 kHz out. Ordinary drift is far too small.
