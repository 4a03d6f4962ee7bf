# tuner

A driver that shares one radio receiver among several drifting weather balloons. It calibrates the
oscillator's bands, dodges its whistles and mirrors, learns each balloon's timing and drift, and
hops ahead of the bursts. Each packet comes with an account of the ones that were missed, and why.

## Using it
Add the package with `stet add PATH/TO/THIS/FOLDER lab/tuner`. This program follows two simulated
balloons whose bursts conflict, until both flights have ended:

```stet
import lab/tuner { Balloon, Tuner }
import lab/tuner/radio { Radio }
import lab/tuner/sky { Scenario, Sky, Transmitter }

fn main() {
  var receiver = Tuner()
  receiver.follow(Balloon { id: 1, near: 401_200_000, give_up_after: 2m })
  receiver.follow(Balloon { id: 2, near: 402_700_000, give_up_after: 2m })

  transmitters: List<Transmitter> = [
    Transmitter { id: 1, frequency: 401_203_000, on_at: 100ms, off_at: 1m, drift: -30_000 },
    Transmitter { id: 2, frequency: 402_698_000, on_at: 130ms, off_at: 40s, drift: 20_000 },
  ]

  var aloft = 2
  with Radio = Sky(Scenario { transmitters }) {
    while aloft > 0 {
      match receiver.listen(5s) {
        :packet(got) =>
          Console.print("{got.packet.id} #{got.packet.sequence}, {got.missed.total()} missed")
        :lost(id) => Console.print("balloon {id} is lost")
        :ended(id) => {
          totals = receiver.report(id)?.totals else panic("it hasn't been forgotten")
          Console.print("{id} ended: {totals.packets} heard, {totals.missed.total()} missed")
          _ = receiver.forget(id)
          aloft -= 1
        }
        :nothing => Console.print("no balloon was heard")
        :unlocked => Console.print("the oscillator won't lock")
      }
    }
  }
}
```

| Call | What it does |
|-|-|
| `follow(balloon)` | Starts looking within `spread` of `near` (50 kHz by default), for bursts up to `longest_period` apart (2 s). With `give_up_after`, the flight ends once the balloon has been missing for that much listening with the oscillator locked. |
| `listen(timeout)` | Runs the receiver until a packet comes, a notice is due or the time is up. The notices are `lost`, each time a balloon that has been heard goes missing, and `ended`. Up to 45 ms of work after a packet is free, as "Pauses" says. |
| `track(id)` | Returns the balloon's period, frequency and drift, as far as they're known. |
| `report(id)` | Returns its `state` (`never_heard`, `tracked`, `missing` or `ended`), how much it has been `listened` for toward giving up, and its `totals`: `packets`, `restarts`, `missed`, `first_at`, `latest_at` and `longest_gap`. |
| `is_missing(id)` | Says whether the balloon is being searched for. One that has ended isn't. |
| `point(id, frequency)` | Moves the search for a missing or never-heard balloon to that frequency, and has `listen` look there as soon as it may, as "Pointing" says. It fails with `PointingRefused`, and changes nothing, if the balloon is `tracked`, has `ended` or is `not_followed`. |
| `forget(id)` | Stops following it, and drops its track, its report and any notice that's still to come. An ended balloon costs nothing, but can't be followed again until it's forgotten. |

Frequencies are in hertz, from 399.9 to 406.1 MHz. A packet's `frequency` is none until its balloon
has been heard from both sides, and that starts afresh whenever the balloon has been missing. Its
`missed` counts the bursts since the last packet, by reason: `conflict`, `unlocked`, `damaged`,
`silent` or `unwatched`.

For real hardware, provide the four operations of `Radio` in radio.stet in place of `Sky`. Each
block's time has to be out by less than 50 µs, and the chip has to queue at least 256 samples. The
packet format is at the top of driver/packet.stet.

The demo flies three balloons for two hours, through a fade, a loss of lock and a mirror, until each
flight has ended. It takes about a quarter of a second, simulation included:

    stet build demo/main.stet -o tmp/demo && tmp/demo

## Missing balloons
For ten minutes after its latest packet, a missing balloon that has a period and a frequency is
*watched*. Every second burst is listened for where it should be, and its missed bursts get their
true reasons. Of its bursts that overlap those of balloons that aren't missing, it takes one in
eight. That share is for each watched balloon. Those that overlap each other take turns.

The search goes on too, in case it has moved or restarted. For all the balloons that are watched or
were last heard over ten minutes ago, it takes at most one in fifty of each other balloon's packets.
The search for any other missing balloon, such as one that was never heard, takes about an eighth.
Both shares hold with up to 45 ms of work after each packet, and however close together the live
balloons send, but for the overlap that "Limits" names.

These were measured in simulation, with the defaults and balloons that send every second:

| Dead balloons | What a live one loses |
|-|-|
| One or two, out of step with it | 68 of 3,600 packets (1.9%) |
| One in step with it, while it's watched | 40 of 290 (14%) |
| Two in step with it, while they're watched | 67 of 290 (23%) |
| One, if the live one sends 80 ms after another and each packet takes 40 ms of work | 20 of 1,000 (2%) |

In 200 random skies, each with up to four live balloons and three long dead, the live ones heard
0.9% fewer packets in an hour than with the dead forgotten. The worst lost 49 of 2,354.

This is how long it took to hear a balloon that restarted beside one live balloon. Each cell has the
median and the longest of twenty restarts.

| It comes back | While it's watched | Later in the first hour |
|-|-|-|
| On its old frequency | 2 s, 5 s | 4 s, 84 s |
| 30 kHz away | 14 s, 32 s | 27 s, 103 s |
| In step with the live one, on its old frequency | 78 s, 5 min | 2.4 min, 5 min |
| The same, while a third is dead too | 2.2 min, 7 min | 5 min, 10 min |
| In step, and 30 kHz away | 7 min, 10 min | 9 min, 22 min |
| In step, and 70 kHz away, which is beyond its `spread` | 48 min, 52 min | 26 min, 113 min |

The times in step grow with `longest_period`, since each look then costs the others more packets.

## New and restarting balloons
A balloon that has just been found, or has restarted, has no period until its next packet. It gets
five attempts of one longest period each, and may take the receiver from the others for them. It
does so for 10 s, and then for as long as it has taken fewer than ten bursts from each of them.

Restarts that each come within a minute of the one before are a *run*. From 10 s into a run until
it's over, a balloon with no period is listened for in spare time, and holds up no watch or search.
If it goes missing, its search has the usual eighth. Beside one that restarted every 1, 3 or 10 s, a
healthy balloon was heard at least 891 times of 900.

## Pointing
If a scanner shows where a missing balloon has gone, call `receiver.point(2, 403_000_000)`. The next
`listen` usually looks there, as soon as any predicted burst that it's already waiting for has
ended. The look lasts one longest period, or until the balloon is heard, and takes the receiver from
every burst and watch.

The search moves there too, with the balloon's `spread`, until its next packet or pointing. Its
report and its track don't change. Any watch goes on where it was, so a wrong tip doesn't lose a
balloon that only faded. Once the watch is over, only the search is left, and that's at the tip.

Each look is extra to the shares above, and costs every other balloon about two seconds of packets
with the defaults. Its time runs on during a pause. A program can point as often as it likes, since
looks are limited, and watches and searches go on between them:
- While a balloon stays unheard, its looks begin at least ten of its longest periods apart.
- A look is never cut short by a pointing. The next, for any balloon, waits until each balloon that
  lost a burst to it has been heard or gone missing.
- A balloon is owed one look at most, at its latest tip. Of the looks that may begin, the one owed
  longest goes first.
- If a look cuts short a turn of the search, that turn is taken again. A balloon's further looks
  wait until one turn has run its whole length, and don't cut short the same claim twice.

With a dead balloon pointed every second, a live one was heard 259 times of 300.

A tip within the balloon's `spread` of the one before, with no packet from it between, is a
*repeat*. The search centers on it and carries on, and each look tunes in the next of the four ways,
which gets past a signal on one of its mirrors. Any other tip starts the search afresh.

In simulation, a balloon that had restarted 300 kHz away was heard this long after it was pointed:

| The tip is | Out of step with a live balloon | In step with it |
|-|-|-|
| Right | 0.5 s | 1.2 s |
| 30 kHz out | 17 s | 13 min |

## Limits
- A new balloon that's in step with a slow one can still be announced lost in a clear sky, if its
  claims take 10 s and ten bursts from some quicker balloon before its second packet comes. So can
  the sixth or later of balloons that are all in step, since its five attempts may all give way. The
  search then finds it again, unless its flight ends first.
- A run only goes by the restarts that are heard. After a minute with none, the next gives the
  balloon its claims again, and the watches and rationed searches wait for its five attempts. With
  the defaults, one that restarted every 20 to 61 s cost a healthy balloon up to a quarter of its
  packets.
- If a burst begins in the last 3 ms of another, or less than 0.2 ms after it, it's only caught by
  luck. A search changes that luck, so such balloons can lose more than its share. The worst in
  simulation lost 17% beside a dead balloon, and 26% beside one that was never heard.
- A watch can't keep up with bursts that are less than about 6 ms apart, which leaves them to the
  search. Watched balloons that take turns can hide one that's in step with them until they're no
  longer watched.
- A balloon can still be reported on its mirror if it moves there without going missing, keeps time
  (or has no period yet), and is heard again within ten minutes. That takes a move of over 500 kHz,
  in a fade of under five attempts or while nobody is listening for it. The mistake lasts until the
  frequency is next confirmed.
- A packet says `restarted` if its number doesn't advance, or if, at the period in its track, the
  balloon had time since its last packet to count from 0 to that number. So a balloon that pauses or
  slows down that much is called restarted too, and its earlier packets are then counted as missed.
- A balloon whose period isn't known can still hide a restart, and so can one that comes back with a
  shorter period. Its account is then short.
- A balloon that's jammed from its other side has no frequency. After one round of tries, it loses
  at most one burst in ten to further ones, so the frequency can take forty bursts to come once the
  jam ends. Until then its drift isn't followed, so it goes missing if it drifts out of the filter.
- A flight can end before its balloon's first turn at the search, if another balloon's longest
  period takes up the whole give-up time.
- One wrong tip can lose a balloon for hours, if it comes back on its old frequency when it's not
  being watched. In simulation, one that faded for just over ten minutes took over seven hours.
- A channel near a whistle has fewer than four ways to tune, so one neighbor can deny a balloon its
  frequency. Those channels are within 40 kHz of 300, 450, 550 or 700 kHz past a whole megahertz.
- A lone balloon that sends about every 60 ms or faster is told of conflicts, though there's no
  other balloon.
- Code that provides `Radio` can't call `tasks.sleep` or `io.read`, since the port doesn't declare
  that it waits. It has to block instead, as `read_exact` on a device file does.

## Pauses
The driver only retunes inside `listen`. But it leaves the chip tuned for the next burst, and the
chip queues 51 ms of samples. Once every balloon has ended, or has been found and has a period, and
in a clear sky, this is what work between calls costs:

| Pause | What it costs |
|-|-|
| After a packet, up to 45 ms | Nothing. |
| After a packet, longer | The next burst is still heard, unless it begins over 45 ms before the next call. Any others that begin during the pause may be lost. |
| After a timeout, up to 45 ms | A burst may be lost if the pause covers both its start and the end of the packet before it. |
| After a timeout, longer | Any burst that's under way or begins during the pause may be lost, and so may one that conflicts with it. |

A burst that's lost to a pause is counted as `unwatched`. Pauses of up to 50 ms never make a balloon
go missing. Longer ones can if they keep beginning inside its window, which takes a timeout there,
or a packet that's overheard on its tuning. So if there's work to do, use a timeout that's longer
than the periods. Pauses then only come just after a packet.

The losses can fall on one balloon again and again. Each also widens that balloon's window, until it
conflicts with its neighbor and takes a turn from it.

While a balloon is being searched for or its period is being learned, the chip is only tuned ahead
for a tracked balloon's burst that's about to follow a packet. So up to 45 ms of work after a packet
still costs the tracked balloons nothing, though the search and the watches don't hear during it.
Any other pause can then cost the bursts that begin during it.

A notice doesn't interrupt a burst. The chip is tuned ahead for `lost`, and for `ended` if it leaves
no balloon to look for, so 45 ms of work is free then too. But results that are due together come
with no listening in between, so the work after them adds up to one pause.

## What's proved
These rules hold for every call that doesn't panic. None says that a packet will be heard, or that a
balloon which is still sending won't go missing. Both are only tested.

### The chip
- Samples are only decoded if the lock detector said `locked` after they were read. After a loss of
  lock, nothing is read until a retune has locked. This trusts the chip's detector to latch, and a
  retune to empty its queue.
- The oscillator is never tuned to where it whistles.
- A calibration takes at most seven tries. That it finds the band is tested, for every pair of an
  old and a new band.

### Packets and frequencies
- A balloon's track changes only when `listen` returns a packet with its identity, and every packet
  that's returned has passed its checksum.
- A packet says `restarted` exactly when "Limits" says, and its missed bursts then add up to its own
  number. Otherwise they add up to exactly the gap in its balloon's numbers. Which reason each burst
  gets is only tested.
- If a balloon never moves by over 400 kHz from one packet to the next, `listen` and `track` never
  give its mirror. They're within 43 kHz of where its latest packet was sent, and a mirror is over
  500 kHz away. It may move any distance at a restart that's reported, or while its bursts are
  missed for over ten minutes. This trusts the chip's filter.
- The first packet from a balloon that was missing has no frequency, and no earlier packet is used
  to confirm one. So it may have moved any distance meanwhile.

That a frequency is given at all is only tested, and so is that it's right to 200 Hz. It can be a
little further out if another burst overlaps the packet on the same channel.

### Reports, notices and calls
- A report's totals start from nothing when its balloon is followed. They change only when `listen`
  returns its packet, and then gain exactly that packet.
- A flight has ended just when its report's `listened` has reached its give-up time. That's zero
  while the balloon is tracked, and grows by no more than the samples that are read with the
  oscillator locked. That all of those do count is only tested.
- `lost` is only returned for a missing balloon, and at most once between its packets.
- `ended` is only returned once, for a flight that has ended, and after `lost` if the balloon was
  ever heard. No packet from it comes after that.
- A notice that's due is returned before any more samples are read, and before any timeout. The
  oldest goes first, with ties going to the lower identity. That it costs no packet is only tested.
- `forget` drops that balloon's track and report, and no other. It frees the receiver from that
  balloon, and doesn't cut short a tracked one's burst.
- `point` is refused just when the balloon is tracked, has ended or isn't followed. The refusal says
  which, and changes nothing. Pointing changes no report or track, and drops no notice.

### Who gets the receiver
These rules are about each decision, given the bursts that the driver predicts. The predictions are
only tested, and so are who gets heard over a whole flight and the shares in "Missing balloons".
A search or a watch *claims* the receiver when it may take it from tracked balloons' bursts.

- When tracked balloons' bursts overlap, the receiver never goes to the one that was heard more
  recently, or in a tie, to the higher identity. A missing balloon has no such right, however long
  it has been unheard.
- A tracked balloon's predicted burst is only passed over for that rule, a claim or a pointing's
  look. Otherwise the driver plans to turn to it in time, and stays until its packet comes or its
  time is up.
- After each of its packets, at most ten of a balloon's predicted bursts are listened for in vain
  before it counts as missing. Each takes at most one period and 57 ms.
- Balloons that are missing or have no period yet take turns at the search, and there's always a
  turn under way unless the receiver is on a burst. Of those that have never had one, the lowest
  identity goes first. Where a turn tunes, how long it lasts and that it's taken again if a look
  cuts it short are only tested.
- Some of them get no turn while another's period is being learned, but a balloon that's 10 s into a
  run of restarts doesn't count as that. It's only tested that they're the ones that are watched, or
  were last heard over ten minutes ago.
- A balloon that has no period yet, and isn't missing, claims the receiver on its turn just when its
  claims since its last packet add up to less than 10 s or have taken few bursts, and it isn't 10 s
  into a run. Counting those bursts and telling when there's a run are only tested, and so is that a
  claim which a look cuts short gets its unused time back.
- The search for a missing balloon, or a watch, never claims the next burst of a tracked balloon
  that hasn't been heard since the last claim. A pointing's look may.
- A pointed balloon is owed one look, and keeps its place in line if it's pointed again. The look is
  tuned to hear its latest tip, and is planned for at least a longest period. It gives none of its
  time to a burst or a watch, and leaves the balloon's own watch as it was. No pointing or other
  look cuts it short. What else ends it early is only tested.
- While a balloon stays unheard, its looks begin at least ten times its `longest_period` apart. No
  look begins while a balloon that's marked as having lost a burst to one isn't missing. That the
  right balloons are marked is only tested.
- Otherwise a balloon's first look since its packet comes next, unless the receiver is already on a
  burst, or another look is under way or has been owed longer. When further looks begin is only
  tested.
- Repeating a tip leaves the search's progress as it was. That the search then covers the spread,
  and that each look tunes in the next way, are only tested.

## What's only tested
- In generated flights, a referee checks that each burst is heard or missed as the conflict rule
  says. Others check pauses of up to 45 ms, and longer ones after a packet, against the same flight
  without them. Those balloons don't drift or fade. Longer pauses after a timeout only have
  examples.
- Which bursts a watch listens for, the reasons that they get, the time that counts toward giving
  up, and when a look begins and how long it lasts are checked against the simulated chip's own
  record, in generated flights.
- What a balloon is left beside others that keep restarting, or are silent and pointed at any pace,
  is checked in generated flights. So are the search's shares beside close balloons and work,
  against the same flight with the silent balloon forgotten.
- The decoder is compared with a plain one.
- The search, the estimates of period and drift, the pace of tries at a frequency, and recovery from
  fades, jamming, restarts and dead balloons are tested on simulated flights, both written and
  generated.

Nothing has run on real hardware, and the simulation has no weak signals or timing jitter. Bursts
have to keep time to about a millisecond, or some are missed. Indexes and arithmetic that aren't
proved safe are checked at run time, and the proofs say nothing about a call that panics.
