# tuner

This package lets one radio receiver follow several weather balloons at once. Each balloon sends a
short burst every second or so, and its frequency drifts as it cools. The driver learns when and
where each one sends, and retunes just ahead of every burst. It returns the packets that it hears,
and says how many it missed and why.

The receiver chip and the packets are made up, after radiosondes in the 400 MHz band. The package
comes with a simulated sky, so you can try it without hardware.

## Follow some balloons
Make a program with `stet new flight tool empty`. In its folder, add this package with
`stet add PATH/TO/THIS/FOLDER lab/tuner`, and put this in src/main.stet:

```stet
import lab/tuner { Balloon, Tuner }
import lab/tuner/radio { Radio }
import lab/tuner/sky { Scenario, Sky, Transmitter }

fn main() {
  var tuner = Tuner()
  tuner.follow(Balloon { id: 1, near: 401_200_000, give_up_after: 1m })
  tuner.follow(Balloon { id: 2, near: 402_700_000, give_up_after: 1m })

  // Each simulated balloon sends once a second, until it's switched off.
  transmitters: List<Transmitter> = [
    Transmitter { id: 1, frequency: 401_203_000, on_at: 100ms, off_at: 7s },
    Transmitter { id: 2, frequency: 402_698_000, on_at: 130ms, off_at: 7s },
  ]

  var aloft = 2
  with Radio = Sky(Scenario { transmitters }) {
    while aloft > 0 {
      match tuner.listen(5s) {
        :packet(got) => {
          missed = got.missed.total()
          Console.print("balloon {got.packet.id}: packet {got.packet.sequence}, {missed} missed")
        }
        :lost(id) => Console.print("balloon {id} is lost")
        :ended(id) => {
          totals = tuner.report(id)?.totals else panic("it's still followed")
          Console.print("balloon {id} has ended, after {totals.packets} packets")
          aloft -= 1
        }
        :nothing => {}
        :unlocked => Console.print("the oscillator won't lock")
      }
    }
  }
}
```

`stet run src/main.stet` then prints the lines below. The two balloons' bursts overlap, so they take
turns. The receiver always goes to the one that has been unheard for longest.

```text
balloon 1: packet 0, 0 missed
balloon 2: packet 1, 1 missed
balloon 1: packet 2, 1 missed
balloon 2: packet 3, 1 missed
balloon 1: packet 4, 1 missed
balloon 2: packet 5, 1 missed
balloon 1: packet 6, 1 missed
balloon 2 is lost
balloon 1 is lost
balloon 2 has ended, after 3 packets
balloon 1 has ended, after 4 packets
```

demo/main.stet is a longer example, with three balloons, a fade and a loss of lock. To run it from
this folder, use `stet build demo/main.stet -o tmp/demo && tmp/demo`.

For real hardware, provide the four operations of `Radio` in place of `Sky`. radio.stet says what
each has to do, and driver/packet.stet gives the format of a packet.

## The calls
A balloon is *tracked* once it has been heard. It goes *missing* when the receiver has listened for
it in vain five times in a row, and the driver then searches for it, as it does for one that was
never heard. Frequencies are in hertz, from 399.9 to 406.1 MHz.

- `follow(balloon)` starts the search within `spread` of `near`, for bursts that are at most
  `longest_period` apart. Those default to 50 kHz and 2 s, and smaller values find it sooner. If you
  set `give_up_after`, the flight *ends* once the balloon has been missing for that much listening.
- `listen(timeout)` runs the receiver until there's a packet or a notice, or the time is up. The
  notices say that a balloon is `lost`, each time that it goes missing, or has `ended`. A timeout is
  `unlocked` if the chip's oscillator wouldn't hold its frequency, and otherwise it's `nothing`.
- `track(id)` returns the balloon's period, frequency and drift, as far as they're known.
- `report(id)` returns its `state`, its `totals`, and how long it has been `listened` for toward
  giving up. The state is `never_heard`, `tracked`, `missing` or `ended`.
- `is_missing(id)` says whether the driver is searching for it.
- `point(id, frequency)` tells the search where the balloon is. It fails with `PointingRefused` if
  the balloon is tracked, has ended or isn't followed.
- `forget(id)` drops the balloon, with its track, its report and any notice that's still to come. A
  balloon that has ended costs nothing, but can't be followed again until it's forgotten.

### What a packet tells you
`missed` counts the bursts since the balloon's last packet, by reason. Another balloon had the
receiver (`conflict`), the oscillator was `unlocked`, the packet was `damaged`, the receiver heard
nothing (`silent`), or it wasn't listening there (`unwatched`).

`frequency` is none at first, and again after the balloon has been missing. The chip hears two
channels at once, one on each side of its oscillator, so a packet could have come from either. The
wrong one is the *mirror*, and the driver rules it out by hearing a packet from the other side. With
two sides and two filters there are four *ways to tune*, and each has a different mirror.

`restarted` is true if the packet's number doesn't advance, or if the balloon had time since its
last packet to count from 0 to that number, at its known period.

### Work between calls
The driver only retunes inside `listen`, but it leaves the chip tuned for the next burst. So up to
45 ms of work after a packet costs the tracked balloons nothing. Longer work, or work after a
timeout, can lose the bursts that begin meanwhile. If your program has work to do, use a timeout
that's longer than the balloons' periods, so that it only pauses just after a packet.

### What a new or missing balloon costs the others
When a balloon's bursts can't be predicted, the driver listens for it on one tuning for a whole
longest period. That's a *dwell*. Most dwells only use the time between other balloons' bursts. One
that may take the receiver from those bursts is a *claim*.

- A balloon that has just been found or has restarted makes claims until its period is known. It may
  do so for 10 s, and then until it has taken ten bursts from some other balloon.
- Restarts that each come within a minute of the one before are a *run*, as on a failing battery.
  From 10 s into a run, the balloon makes no more of those claims.
- A missing balloon with a known period and frequency is *watched* for ten minutes after its latest
  packet. Every second burst is listened for where it should be. Of its bursts that overlap a
  tracked balloon's, it claims one in eight.
- The search also goes on, in case a balloon has moved. It's *rationed* for those that are watched
  or were last heard over ten minutes ago, which together cost each other balloon at most one packet
  in fifty. The search for any other takes about an eighth.

In simulation, a balloon that restarted 30 kHz away was found within two minutes. If it came back
*in step* with a live balloon, so that their bursts always overlap, that took up to 22 minutes.

### Pointing
If a scanner shows where a missing balloon has gone, pass on that *tip* with
`tuner.point(2, 403_000_000)`. The search moves there, and the balloon gets a *look*, which is one
dwell at the tip that takes the receiver from everything else. A right tip usually finds the balloon
on its next burst. Any watch goes on where it was.

With the defaults, a look costs every other balloon about two seconds of packets, on top of the
shares above. You can still point as often as you like, since an unheard balloon's looks begin at
least ten of its longest periods apart. NOTES.md has the finer rules for all of this.

## Limits
- Nothing has run on real hardware, and the simulation has no weak signals or timing jitter. Bursts
  have to keep time to about a millisecond, or some are missed.
- Code that provides `Radio` can't call `tasks.sleep` or `io.read`, since the port doesn't declare
  that it waits. It has to block instead, as `read_exact` on a device file does.
- A flight can end before its balloon's first turn at the search, if the other balloons' dwells take
  up its whole give-up time.
- One wrong tip can lose a balloon for hours, if it comes back on its old frequency when it's not
  being watched. In simulation, one that faded for just over ten minutes took over seven hours.
- A look should only wait for the burst that's under way. If that one is watched, or was only just
  caught, the look can wait for a tracked burst right after it too, which takes about 70 ms more.
- A new balloon that's in step with a slow one can be announced lost in a clear sky, if its claims
  take 10 s and ten bursts from a quicker balloon before its second packet comes. So can the sixth
  or later of balloons that are all in step. The search finds it again, unless its flight ends
  first.
- A run only goes by the restarts that are heard. With the defaults, a balloon that restarted every
  20 to 61 s kept regaining its claims, and cost a healthy one up to a quarter of its packets.
- A burst that begins in the last 3 ms of another, or less than 0.2 ms after it, is only caught by
  luck. A search changes that luck, and in simulation it cost such a balloon up to 26%.
- A watch can't keep up with bursts that are less than about 6 ms apart. Watched balloons that take
  turns can also hide one that's in step with them, until they're no longer watched.
- A lone balloon that sends about every 60 ms or faster is told of conflicts, though there's no
  other balloon.
- A balloon that pauses or slows down enough is called restarted, and its earlier packets are then
  counted as missed. A real restart can go unnoticed if the period wasn't known, or comes back
  shorter. Too few bursts are then reported as missed.
- A balloon can be reported on its mirror if it moves there without going missing, keeps time (or
  has no period yet), and is heard again within ten minutes. That takes a move of over 500 kHz in a
  brief fade or a pause. The mistake lasts until the frequency is next confirmed.
- A balloon that's jammed from its other side has no frequency, so its drift isn't followed, and it
  can go missing. Once the jam ends, the frequency can take forty bursts to come.
- The oscillator *whistles* near each whole megahertz, so the driver never tunes it there. A channel
  near a whistle has fewer than four ways to tune, so one neighbor can deny a balloon its frequency.
  Those channels are within 40 kHz of 300, 450, 550 or 700 kHz past a whole megahertz.

## What's proved
These rules hold for every call that doesn't panic. Indexes and arithmetic that aren't proved safe
are checked at run time. No proof says that a packet will be heard, or that a balloon which is still
sending won't go missing.

### The chip and the packets
- Samples are only decoded if the chip said that it was locked after they were read. After a loss of
  lock, nothing is read until a retune has locked. This trusts the chip to remember a loss of lock,
  and a retune to empty its queue.
- The oscillator is never tuned to where it whistles, and finding its band takes at most seven
  tries.
- A balloon's track changes only when `listen` returns a packet with its identity, and every packet
  that's returned has passed its checksum.
- A packet says `restarted` exactly as described above, and its missed bursts then add up to its own
  number. Otherwise they add up to exactly the gap in its balloon's numbers.
- If a balloon never moves by over 400 kHz between packets, its frequency is never its mirror. It's
  within 43 kHz of the truth, and a mirror is over 500 kHz away. The balloon may move any distance
  at a restart that's reported, or while its bursts are missed for over ten minutes. This trusts the
  chip's filter.
- The first packet from a balloon that was missing has no frequency, and no earlier packet is used
  to confirm one.

### Reports, notices and calls
- A report's totals start from nothing, and gain exactly the packets that `listen` returns.
- A flight has ended just when its `listened` has reached its give-up time. That's zero while the
  balloon is tracked, and grows by no more than the samples that are read while locked.
- `lost` is only returned for a missing balloon, and at most once between its packets. `ended` is
  only returned once, for a flight that has ended, and after `lost` if the balloon was ever heard.
  No packet from it comes after that.
- A notice that's due is returned before any more samples are read, and before any timeout. The
  oldest goes first, with ties going to the lower identity.
- `forget` drops that balloon's track and report, and no other. It frees the receiver from that
  balloon, and doesn't cut short another tracked one's burst.
- `point` is refused just when the balloon is tracked, has ended or isn't followed, and a refusal
  changes nothing. Pointing changes no report or track, and drops no notice.

### Who gets the receiver
These rules are about each decision, given the bursts that the driver predicts.

- When tracked balloons' bursts overlap, the receiver never goes to the one that was heard more
  recently, or in a tie, to the higher identity.
- A tracked balloon's burst is only passed over for that rule, a claim or a look. Otherwise the
  driver plans to turn to it in time, and stays until its packet comes or its time is up.
- After a packet, at most ten of a balloon's predicted bursts are listened for in vain before it
  counts as missing. Each takes at most one period and 57 ms.
- Balloons that are missing or have no period take turns at a dwell, and one is always under way
  unless the receiver is on a burst. Of those that have had none, the lowest identity goes first. A
  rationed search has no turn while a period is being learned.
- A tracked balloon with no period makes a claim on its turn just when it isn't 10 s into a run, and
  its claims since its last packet add up to less than 10 s or are recorded as taking fewer than ten
  bursts from each other balloon.
- A search or a watch never claims the next burst of a tracked balloon that hasn't been heard since
  the last claim. A look may.
- A pointed balloon is owed one look, and keeps its place in line if it's pointed again. The look is
  tuned to hear its latest tip, and is planned for at least a longest period. No burst, watch,
  pointing or other look takes any of that time.
- While a balloon stays unheard, its looks begin at least ten times its `longest_period` apart. No
  look begins while a tracked balloon is recorded as having lost a burst to one. Otherwise a
  balloon's first look only waits for a burst or a look that's under way, or for a look that has
  been owed longer.
- A pointing and its look leave the balloon's watch as it was. A tip that's within `spread` of the
  one before, with no packet between, loses none of the search's progress.

## What's only tested
Everything else is tested on simulated flights, both written and generated. That includes:

- The driver finds the oscillator's band, and its decoder agrees with a plain one.
- Balloons are found, their bursts are predicted, and they recover from fades, jams and restarts.
- A frequency is given at all, and is right to 200 Hz. It can be a little further out if another
  burst overlaps the packet on the same channel.
- Over a whole flight, each burst is heard or missed as the rule for overlaps says. A referee that
  shares no code with the driver checks this, for balloons that don't drift or fade.
- Each missed burst gets its true reason, a watch listens for the right bursts, and all locked
  listening counts toward giving up.
- Work between calls, searches, watches, runs and looks cost no more than this page says.
- The driver rightly records which searches are rationed, when there's a run, and which bursts a
  claim or a look has taken.
- Dwells tune where they should and last as long as they should, and one that a look cuts short is
  made again. Further looks begin when they should, and a look ends early only for a good reason.
- The search covers a balloon's spread, however often a tip is repeated.
