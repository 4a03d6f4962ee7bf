// Follows three simulated balloons for two hours, and reports what was heard and what was missed.
import tuner { Balloon, Missed, Reception, Tuner }
import tuner/radio { Radio }
import tuner/sky { Mishap, Scenario, Sky, Transmitter }

const flight_time: Duration = 2h

fn monsoon() -> Scenario {
  Scenario {
    transmitters: [
      Transmitter { id: 1, frequency: 401_200_000, on_at: 100ms, drift: -35_000 },

      // This one starts on a channel that whistles, and slowly slides into step with the first.
      Transmitter { id: 2, frequency: 402_700_000, on_at: 350ms, drift: 20_000 },
      Transmitter { id: 3, frequency: 404_624_000, period: 1300ms, on_at: 700ms, drift: -15_000 },
    ],
    mishaps: [
      Mishap { trouble: :crackle, from: 600_160ms, until: 600_170ms },
      Mishap { trouble: :unlock, from: 20m, until: 20m + 3s },
      Mishap { trouble: :fade(3), from: 50m, until: 51m },
    ],
    band_drift: 120_000,
  }
}

fn main() {
  var receiver = Tuner()
  receiver.follow(Balloon { id: 1, near: 401_200_000 })
  receiver.follow(Balloon { id: 2, near: 402_700_000 })

  // Nobody wrote this one's frequency down, and the search comes upon its mirror first.
  receiver.follow(Balloon { id: 3, near: 404_000_000, spread: 1_000_000 })

  var log = List<Reception>()
  with Radio = Sky(monsoon()) {
    while Radio.now() < flight_time {
      if receiver.listen(1s) is :packet(reception) { log.push(reception) }
    }
  }

  for id in [u16(1), 2, 3] {
    report(receiver, log.filter(each => each.packet.id == id), id)
  }
}

fn report(receiver: Tuner, log: [Reception], id: tuner.Identity) {
  Console.print("balloon {id}")
  track = receiver.track(id) else return Console.print("  never heard")
  Console.print("  first heard at {seconds(log[0].sent_at)}")
  for each in log {
    hertz = each.frequency else continue
    Console.print("  confirmed at {seconds(each.sent_at)}, on {megahertz(hertz)}")
    break
  }

  if track.carrier is some(carrier) and track.period is some(period) {
    Console.print("  last heard on {megahertz(carrier.frequency)}, sending every {period}")
  }

  var missed = Missed {}
  for each in log { missed = missed.plus(each.missed) }
  reasons = [
    (missed.conflict, "in conflicts"),
    (missed.unlocked, "unlocked"),
    (missed.damaged, "damaged"),
    (missed.silent, "silent"),
    (missed.unwatched, "unwatched"),
  ].filter_map(((count, reason)) => if count > 0 { "{count} {reason}" } else { none })

  Console.print("  {log.size} packets, and {missed.total()} missed: {reasons.join(", ")}")
}

fn seconds(time: Duration) -> Text { "{time.float_seconds().to_fixed(1)} s" }
fn megahertz(hertz: Int) -> Text { "{(F64(hertz) / 1e6).to_fixed(4)} MHz" }
