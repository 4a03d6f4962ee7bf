// A tip within the balloon's spread of the one before, with no packet between, is a repeat.
import ../flight { fly, record_and_point, senders, start }
import ../sky { Transmitter }

const first = Transmitter { id: 1, frequency: 401_200_000, on_at: 100ms }
const dead = Transmitter { id: 2, frequency: 402_700_000, on_at: 400ms, off_at: 100s }

// Balloon 1 sends at the same time, on the mirror of the first look.
test "repeating a right tip finds a balloon whose mirror is busy" {
  var (tuner, sky) =
    start([first, dead, Transmitter { id: 2, frequency: 402_100_000, on_at: 130_110ms }])
  _ = fly(edit tuner, edit sky, 150s)
  expect senders(record_and_point(edit tuner, edit sky, 280s, 1m, [(2, 402_100_000)]).packets)
    .has(2)
}

test "it does so for a balloon that was never heard too" {
  var (tuner, sky) = start([first, Transmitter { id: 2, frequency: 400_600_000, on_at: 20_100ms }])
  _ = fly(edit tuner, edit sky, 20s)
  expect senders(record_and_point(edit tuner, edit sky, 85s, 30s, [(2, 400_600_000)]).packets)
    .has(2)
}

test "the search goes on around tips that are a little out, and keep coming" {
  var (tuner, sky) =
    start([first, dead, Transmitter { id: 2, frequency: 403_000_000, on_at: 130_400ms }])
  _ = fly(edit tuner, edit sky, 150s)
  for round in 0..9 {
    _ = record_and_point(edit tuner, edit sky, 160s + 10s * round, 10s, [
      (2, 403_030_000 + 1_000 * (round % 2)),
    ])
  }

  expect tuner.report(2)?.totals.restarts == 1
}
