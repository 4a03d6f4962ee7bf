import ../flight { fly, missed_by, start_with_defaults }
import ../sky { Transmitter }
import ../tuner { Balloon, Identity, Reception, Report, Totals }
import ./fixtures { Accident, first, mishaps_of, second }

test "a report has each time once there is one, and goes when its balloon is forgotten" {
  var (tuner, sky) = start_with_defaults([Transmitter { ..first, off_at: 2s }])
  expect tuner.report(1) == Report { state: :never_heard, totals: Totals {} }
  expect tuner.report(2) is none

  _ = fly(edit tuner, edit sky, 1s)
  expect tuner.report(1)
    == Report { state: :tracked, totals: Totals { packets: 1, first_at: 100ms, latest_at: 100ms } }

  _ = fly(edit tuner, edit sky, 10s)
  expect tuner.report(1)?.state == :missing
  expect tuner.report(1)?.totals
    == Totals { packets: 2, first_at: 100ms, latest_at: 1_100ms, longest_gap: 1s }

  expect tuner.forget(1) and tuner.report(1) is none
  tuner.follow(Balloon { id: 1, near: first.frequency })
  expect tuner.report(1) == Report { state: :never_heard, totals: Totals {} }
}

fn totals_of(heard: [Reception], id: Identity) -> Totals {
  own = heard.filter(each => each.packet.id == id)
  var gaps = List<Duration>()
  for i in 1..own.size { gaps.push(own[i].sent_at - own[i - 1].sent_at) }
  Totals {
    packets: own.size,
    restarts: own.count(each => each.restarted),
    missed: missed_by(heard, id),
    first_at: own.first()?.sent_at,
    latest_at: own.last()?.sent_at,
    longest_gap: gaps.max(),
  }
}

type Millis = Int where 0 <= it <= 10_000
type Accidents = List<Accident> where it.size <= 4

test "through accidents and a restart, a report adds up the packets that were returned" (
  accidents: Accidents,
  off_for: Millis,
) {
  set_time_limit(120s)
  mishaps = mishaps_of(accidents, ids: [1, 2])
  again = Transmitter { ..second, on_at: 10s + 1ms * off_for }
  var (tuner, sky) =
    start_with_defaults([first, Transmitter { ..second, off_at: 10s }, again], mishaps)
  var heard = List<Reception>()
  while sky.time < 35s {
    heard.append(fly(edit tuner, edit sky, sky.time + 700ms))
    for id in [first.id, second.id] { expect tuner.report(id)?.totals == totals_of(heard, id) }
  }
}
