// Flies three balloons, and then twelve, for longer than a real flight lasts. Then forty land.
import tuner { Balloon, Tuner }
import tuner/radio { Radio }
import tuner/sky { Scenario, Sky, Transmitter, Truth }

fn main() -> u8 {
  if fly(3, 3h, least_percent: 80) and fly(12, 1h, least_percent: 35) and land(40) { 0 } else { 1 }
}

// Returns whether every packet was right, and each balloon got at least that share of its own.
fn fly(count: Int, flight_time: Duration, least_percent: Int) -> Bool {
  transmitters = List.filled_by(count, i => Transmitter {
    id: u16(i),
    frequency: 400_400_000 + 450_000 * i,
    period: 1s + 7ms * i,
    on_at: 10ms * i,
    drift: if i % 2 == 0 { -40_000 } else { 25_000 },
  })

  var receiver = Tuner(), heard = List.filled(count, 0), counted = List.filled(count, 0), wrong = 0
  for each in transmitters {
    receiver.follow(Balloon { id: each.id, near: each.frequency }) catch e { panic("{e}") }
  }

  with Radio = Sky(Scenario { transmitters, band_offset: -100_000, band_drift: 100_000 }) {
    while Radio.now() < flight_time {
      :packet(reception) = receiver.listen(1s) else continue
      sent = reception.packet
      heard[sent.id] += 1
      counted[sent.id] += 1 + reception.missed.total()
      real = Truth.from_payload(sent.payload).frequency
      is_misplaced = reception.frequency is some(hertz) and (hertz - real).abs() > 200
      if is_misplaced or counted[sent.id] != Int(sent.sequence) + 1 { wrong += 1 }
    }
  }

  percents = List.filled_by(count, i => 100 * heard[i] / (flight_time / transmitters[i].period))
  Console.print("{count} balloons: {wrong} wrong, and these percentages heard: {percents}")
  wrong == 0 and percents.all(percent => percent >= least_percent)
}

// The balloons fall silent ten seconds apart, so that all are watched at once. Returns whether each
// was announced lost and then ended, with a report that accounts for every burst up to its last.
fn land(count: Int) -> Bool {
  transmitters = List.filled_by(count, i => Transmitter {
    id: u16(i),
    frequency: 400_400_000 + 137_000 * i,
    period: 1s + 7ms * i,
    on_at: 10ms * i,
    off_at: 30m + 10s * i,
  })

  var receiver = Tuner(), losses = List.filled(count, 0), sent = List.filled(count, 0), right = 0
  for each in transmitters {
    receiver.follow(Balloon { id: each.id, near: each.frequency, give_up_after: 30m }) catch e {
      panic("{e}")
    }
  }

  with Radio = Sky(Scenario { transmitters }) {
    while Radio.now() < 75m {
      match receiver.listen(5s) {
        :packet(got) => {
          sent[got.packet.id] = Int(got.packet.sequence) + 1
          losses[got.packet.id] = 0
        }
        :lost(id) => losses[id] += 1
        :ended(id) => {
          totals = receiver.report(id)?.totals else panic("it's followed")
          if losses[id] == 1 and totals.packets + totals.missed.total() == sent[id] { right += 1 }
        }
        :nothing | :unlocked => {}
      }
    }
  }

  Console.print("{count} landings: {right} right")
  right == count
}
