// Follows three simulated balloons until their flights end, and reports what was heard and missed.
import tuner { Balloon, Identity, Tuner }
import tuner/radio { Radio }
import tuner/sky { Mishap, Scenario, Sky, Transmitter }

const give_up_after = 5m

fn monsoon() -> Scenario {
  Scenario {
    transmitters: [
      Transmitter { id: 1, frequency: 401_200_000, on_at: 100ms, off_at: 100m, drift: -35_000 },

      // This one starts on a channel that whistles, and slowly slides into step with the first.
      Transmitter { id: 2, frequency: 402_700_000, on_at: 350ms, off_at: 110m, drift: 20_000 },
      Transmitter {
        id: 3,
        frequency: 404_624_000,
        period: 1300ms,
        on_at: 700ms,
        off_at: 115m,
        drift: -15_000,
      },
    ],
    mishaps: [
      Mishap { trouble: :crackle, from: 600_160ms, until: 600_170ms },
      Mishap { trouble: :unlock, from: 20m, until: 20m + 3s },
      Mishap { trouble: :fade(3), from: 50m, until: 51m },
    ],
    band_drift: 120_000,
  }
}

fn main() {
  var receiver = Tuner()
  receiver.follow(Balloon { id: 1, near: 401_200_000, give_up_after })
  receiver.follow(Balloon { id: 2, near: 402_700_000, give_up_after })

  // Nobody wrote this one's frequency down, and the search comes upon its mirror first.
  receiver.follow(Balloon { id: 3, near: 404_000_000, spread: 1_000_000, give_up_after })

  var aloft = 3
  with Radio = Sky(monsoon()) {
    while aloft > 0 {
      match receiver.listen(5s) {
        :lost(id) => Console.print("{seconds(Radio.now())}: balloon {id} is lost")
        :ended(id) => {
          Console.print("{seconds(Radio.now())}: balloon {id}'s flight has ended")
          print_report(receiver, id)
          aloft -= 1
        }
        :packet(_) | :nothing | :unlocked => {}
      }
    }
  }
}

fn print_report(receiver: Tuner, id: Identity) {
  totals = receiver.report(id)?.totals else panic("it hasn't been forgotten")
  (some(first), some(latest)) =
    (totals.first_at, totals.latest_at) else return Console.print("  never heard")
  Console.print("  heard from {seconds(first)} to {seconds(latest)}")
  if totals.longest_gap is some(gap) { Console.print("  longest gap {seconds(gap)}") }
  if receiver.track(id) is some(track)
      and track.carrier is some(carrier)
      and track.period is some(period) {
    Console.print("  last heard on {megahertz(carrier.frequency)}, sending every {period}")
  }

  missed = totals.missed
  reasons = [
    (missed.conflict, "in conflicts"),
    (missed.unlocked, "unlocked"),
    (missed.damaged, "damaged"),
    (missed.silent, "silent"),
    (missed.unwatched, "unwatched"),
  ].filter_map(((count, reason)) => if count > 0 { "{count} {reason}" } else { none })

  Console.print("  {totals.packets} packets, and {missed.total()} missed: {reasons.join(", ")}")
}

fn seconds(time: Duration) -> Text { "{time.float_seconds().to_fixed(1)} s" }
fn megahertz(hertz: Int) -> Text { "{(F64(hertz) / 1e6).to_fixed(4)} MHz" }
