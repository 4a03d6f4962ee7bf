// A balloon that's found in step with another has to claim the receiver until its period is known.
import ../flight { fly, following, record, sequences }
import ../sky { Scenario, Sky, Transmitter }
import ../tuner { Balloon, Tuner }

const first = Transmitter { id: 1, frequency: 401_200_000, on_at: 100ms }
const second = Transmitter { id: 2, frequency: 402_700_000, on_at: 400ms }

fn slow_pair(period: Duration) -> List<Transmitter> {
  [Transmitter { ..first, period }, Transmitter { ..second, period, on_at: period * 2 + 130ms }]
}

test "slow balloons that send in step take turns, with no notice" {
  set_time_limit(120s)
  period = each(5s, 10s, 30s)
  var tuner = following(slow_pair(period)), sky = Sky(Scenario { transmitters: slow_pair(period) })
  expect record(edit tuner, edit sky, period * 60).notices == []
  log = record(edit tuner, edit sky, period * 120)
  expect log.notices == []
  expect sequences(log.packets, 1).size >= 29 and sequences(log.packets, 2).size >= 29
}

test "so they do if one is found by pointing, and its flight doesn't end" {
  transmitters = slow_pair(5s)
  var tuner = following(transmitters[..1]), sky = Sky(Scenario { transmitters })
  tuner.follow(Balloon { id: 2, near: second.frequency, longest_period: 5s, give_up_after: 30s })
  _ = fly(edit tuner, edit sky, 20s)
  tuner.point(2, second.frequency)
  expect record(edit tuner, edit sky, 300s).notices == []
  log = record(edit tuner, edit sky, 600s)
  expect log.notices == []
  expect sequences(log.packets, 1).size >= 29 and sequences(log.packets, 2).size >= 29
}

type PeriodMillis = Int where 1_000 <= it <= 6_000
type Offset = Int where -50 <= it <= 50
type Offsets = List<Offset> where 1 <= it.size <= 2
type Percent = Int where 100 <= it <= 200

// They are followed one after another, and pointed only so that the search takes less time.
test "in a clear sky, balloons that send in step are never announced lost" (
  millis: PeriodMillis,
  longest: Percent,
  offsets: Offsets,
  delay: u8,
) {
  set_time_limit(120s)
  period = 1ms * millis
  transmitters = List.filled_by(offsets.size + 1, i => Transmitter {
    id: u16(i),
    frequency: 400_500_000 + 1_300_000 * i,
    period,
    on_at: 100ms + 1ms * (offsets.get(i - 1) else 0),
  })

  var tuner = Tuner(), sky = Sky(Scenario { transmitters })
  for each in transmitters {
    _ = fly(edit tuner, edit sky, sky.time + period * Int(delay) / 256)
    tuner.follow(Balloon {
      id: each.id,
      near: each.frequency,
      longest_period: period * longest / 100,
    })

    tuner.point(each.id, each.frequency)
    expect record(edit tuner, edit sky, sky.time + period * 14).notices == []
    expect tuner.track(each.id)?.period is not none
  }
}
