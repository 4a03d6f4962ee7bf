// What the search for one balloon costs the others, and how soon it starts.
import ../flight { fly, following }
import ../sky { Scenario, Sky, Transmitter }
import ../tuner { Balloon }

// Eight dwells of 2 s take 16.71 s.
test "a balloon that sends in step with the search isn't silenced by it" {
  live = Transmitter { id: 1, frequency: 401_200_000, period: 16_710ms, on_at: 100ms }
  var tuner = following([live]), sky = Sky(Scenario { transmitters: [live] })
  _ = fly(edit tuner, edit sky, live.period * 3)
  tuner.follow(Balloon { id: 2, near: 402_700_000 })
  heard = fly(edit tuner, edit sky, live.period * 103)
  expect heard.size >= 80 and heard.all(each => each.missed.total() <= 1)
}
