# tuner

A driver that shares one radio receiver among several drifting weather balloons. It calibrates the
oscillator's bands, dodges its whistles and mirrors, learns each balloon's timing and drift, and hops
ahead of the bursts. Each packet comes with an account of the ones that were missed, and why.

## Using it
Add the package with `stet add PATH/TO/THIS/FOLDER lab/tuner`. This program follows two simulated
balloons whose bursts conflict:

```stet
import lab/tuner { Balloon, Tuner }
import lab/tuner/radio { Radio }
import lab/tuner/sky { Scenario, Sky, Transmitter }

fn main() {
  var receiver = Tuner()
  receiver.follow(Balloon { id: 1, near: 401_200_000 })
  receiver.follow(Balloon { id: 2, near: 402_700_000 })

  transmitters: List<Transmitter> = [
    Transmitter { id: 1, frequency: 401_203_000, on_at: 100ms, drift: -30_000 },
    Transmitter { id: 2, frequency: 402_698_000, on_at: 130ms, drift: 20_000 },
  ]

  with Radio = Sky(Scenario { transmitters }) {
    while Radio.now() < 1m {
      match receiver.listen(5s) {
        :packet(got) =>
          Console.print("{got.packet.id} #{got.packet.sequence}, {got.missed.total()} missed")
        :lost(id) => Console.print("balloon {id} is lost")
        :ended(id) => Console.print("balloon {id} has ended")
        :nothing => Console.print("no balloon was heard")
        :unlocked => Console.print("the oscillator won't lock")
      }
    }
  }
}
```

| Call | What it does |
|-|-|
| `follow(balloon)` | Starts looking within `spread` of `near` (50 kHz by default), for bursts up to `longest_period` apart (2 s). |
| `listen(timeout)` | Runs the receiver until a packet comes or the time is up. Up to 45 ms of work after a packet is free, as "Pauses" says. |
| `track(id)` | Returns the balloon's period, frequency and drift, as far as they're known. |
| `is_missing(id)` | Says whether the balloon is being searched for. |
| `forget(id)` | Stops following it. Do this when one lands, since a search costs the others an eighth of their packets. |

Frequencies are in hertz, from 399.9 to 406.1 MHz. A packet's `frequency` is none until its balloon
has been heard from both sides, and that starts afresh whenever the balloon has been missing. Its
`missed` counts the bursts since the last packet, by reason: `conflict`, `unlocked`, `damaged`,
`silent` or `unwatched`.

For real hardware, provide the four operations of `Radio` in radio.stet in place of `Sky`. Each
block's time has to be out by less than 50 µs, and the chip has to queue at least 256 samples. The
packet format is at the top of driver/packet.stet.

The demo flies three balloons for two hours, through a fade, a loss of lock and a mirror. It takes
about a quarter of a second, simulation included:

    stet build demo/main.stet -o tmp/demo && tmp/demo

## Limits
- A balloon can still be reported on its mirror if it moves there without going missing, keeps time
  (or has no period yet), and is heard again within ten minutes. That takes a move of over 500 kHz,
  in a fade of under five attempts or while nobody is listening for it. The mistake lasts until the
  frequency is next confirmed.
- A packet says `restarted` if its number doesn't advance, or if, at the period in its track, the
  balloon had time since its last packet to count from 0 to that number. So a balloon that pauses or
  slows down that much is called restarted too, and its earlier packets are then counted as missed.
- A balloon whose period isn't known can still hide a restart, and so can one that comes back with a
  shorter period. Its account is then short.
- A balloon that's jammed from its other side has no frequency. After one round of tries, it loses
  at most one burst in ten to further ones, so the frequency can take forty bursts to come once the
  jam ends. Until then its drift isn't followed, so it goes missing if it drifts out of the filter.

## Pauses
The driver only retunes inside `listen`. But it leaves the chip tuned for the next burst, and the
chip queues 51 ms of samples. Once every balloon has been found and has a period, and in a clear
sky, this is what work between calls costs:

| Pause | What it costs |
|-|-|
| After a packet, up to 45 ms | Nothing. |
| After a packet, longer | The next burst is still heard, unless it begins over 45 ms before the next call. Any others that begin during the pause may be lost. |
| After a timeout, up to 45 ms | A burst may be lost if the pause covers both its start and the end of the packet before it. |
| After a timeout, longer | Any burst that's under way or begins during the pause may be lost, and so may one that conflicts with it. |

A burst that's lost to a pause is counted as `unwatched`. Pauses of up to 50 ms never make a balloon
go missing. Longer ones can if they keep beginning inside its window, which takes a timeout there,
or a packet that's overheard on its tuning. So if there's work to do, use a timeout that's longer
than the periods. Pauses then only come just after a packet.

The losses can fall on one balloon again and again. Each also widens that balloon's window, until it
conflicts with its neighbor and takes a turn from it.

While a balloon is being searched for or its period is being learned, the chip isn't tuned ahead.
Any pause can then cost the bursts that begin during it.

## What's proved
- A block of samples reaches the decoder only if the lock detector said `locked` after it was read.
  After a loss of lock, nothing is read until a retune has locked. This trusts the chip's detector
  to latch, and a retune to empty its queue.
- A balloon's track changes only when `listen` returns a packet with its identity, and every packet
  that's returned has passed its checksum.
- `forget` drops that balloon's track and no other. The receiver is no longer held for it, and
  another balloon's burst isn't cut short.
- The scheduler never picks a burst that overlaps the next burst of a balloon that's been unheard for
  longer, or equally long with a lower identity. It only waits or searches while every burst that's
  due has to give way by that rule, to another burst or to a search that has claimed the receiver.
  It plans to decide again by the time one doesn't. The receiver then stays on the chosen burst's
  tuning until its packet comes or its window closes. Predicting the bursts is only tested, and so is
  who gets heard over a whole flight.
- The receiver never idles while there's a balloon whose bursts can't be predicted. Such balloons are
  given the search in turn, and among those that have never had a turn, the lowest identity goes
  first. Where the search then tunes is only tested.
- After each of its packets, at most ten of a balloon's predicted bursts are listened for in vain
  before it counts as missing. Each of those windows is at most one period and 57 ms long.
- A balloon that has no period yet, and isn't missing, begins a claim on the receiver just when its
  claims since its last packet add up to less than 10 s.
- The search for a missing balloon never claims the receiver over the next burst of one that hasn't
  been heard since the last claim. The share that it takes from the others is only tested.
- A packet says `restarted` exactly when "Limits" says, and its account then adds up to its own
  number. Otherwise it adds up to exactly the gap in its balloon's sequence numbers. Which reason
  each burst gets is only tested.
- The frequency that `listen` and `track` give is never the mirror. It's within 43 kHz of where
  the latest packet was sent, and a mirror is over 500 kHz away. This assumes that the packets came
  through the chip's filter, and that the balloon never moves by over 400 kHz from one packet to the
  next. It may move any distance at a restart that's reported, or while its bursts are missed for
  over ten minutes. That a frequency is given at all is only tested, and so is that it's right to
  200 Hz. It can be a little further out if another burst overlaps the packet on the same channel.
- The first packet from a balloon that was missing has no frequency, and its track then keeps no
  earlier sighting to confirm one by. So it may have moved any distance meanwhile.
- The oscillator is never tuned to where it whistles.
- A calibration takes at most seven tries. That it finds the band is tested, for every pair of an old
  and a new band.

## What's only tested
- In generated flights, a referee checks that each burst is heard or missed as the conflict rule
  says. Others check pauses of up to 45 ms, and longer ones after a packet, against the same flight
  without them. Those balloons don't drift or fade. Longer pauses after a timeout only have
  examples.
- The decoder is compared with a plain one.
- The search, the estimates of period and drift, the pace of tries at a frequency, and recovery from
  fades, jamming, restarts and dead balloons are tested on simulated flights, both written and
  generated.

Nothing has run on real hardware, and the simulation has no weak signals or timing jitter. Bursts
have to keep time to about a millisecond, or some are missed. Indexes and arithmetic that aren't
proved safe are checked at run time, and the proofs say nothing about a call that panics.
