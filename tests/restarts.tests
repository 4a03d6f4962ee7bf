// A restart doesn't show in the sequence numbers if the balloon has counted past its old number by
// the time it's found again.
import ../flight { fly, following }
import ../sky { Scenario, Sky, Transmitter }

test "a balloon that's restarted on its own mirror isn't taken to have stayed" {
  before = Transmitter { id: 1, frequency: 401_200_000, on_at: 100ms, off_at: 5s }
  after = Transmitter { id: 1, frequency: 401_800_000, on_at: 20_400ms }
  var tuner = following([before]), sky = Sky(Scenario { transmitters: [before, after] })
  _ = fly(edit tuner, edit sky, 20s)
  sky.pass(10s)

  // `fly` checks each frequency that it's given.
  heard = fly(edit tuner, edit sky, 1m)
  expect not heard[0].restarted and heard[0].frequency is none
  expect fly(edit tuner, edit sky, 70s).count(each => each.frequency is not none) == 10
}
