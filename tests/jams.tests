// A balloon that's jammed from its other side can be heard, but can't be told from its mirror.
import ../flight { fly, start }
import ../radio { Frequency }
import ../sky { Mishap, Transmitter }

const balloon = Transmitter { id: 1, frequency: 401_200_000, on_at: 100ms }

fn jam(frequency: Frequency, until: Duration) -> Mishap {
  Mishap { trouble: :jam(frequency), from: 0s, until }
}

test "a balloon that's jammed from its other side keeps most of its packets" {
  var (tuner, sky) = start([balloon], [jam(400_600_000, 600s), jam(400_300_000, 600s)])
  heard = fly(edit tuner, edit sky, 600s)
  expect heard.size >= 520 and heard.all(each => each.frequency is none)
}

test "a jammed balloon gets its frequency once the jams end" {
  var (tuner, sky) = start([balloon], [jam(400_600_000, 300s), jam(400_300_000, 300s)])
  expect fly(edit tuner, edit sky, 360s).last()?.frequency is not none
}
