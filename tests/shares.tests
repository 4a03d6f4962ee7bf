// The search keeps to its share beside balloons that send close together, and while the program
// works after each packet.
import ../flight { fly, record, sequences, start }
import ../sky { Transmitter }

const first = Transmitter { id: 1, frequency: 401_200_000, on_at: 100ms }
const second = Transmitter { id: 2, frequency: 402_700_000, on_at: 400ms }
const third = Transmitter { id: 3, frequency: 404_550_000, on_at: 700ms }

test "a silent balloon only takes its share from two that send close together" {
  set_time_limit(120s)
  (on_at, work, off_at, least) =
    each((180ms, 40ms, 100s, 970), (180ms, 40ms, 0s, 850), (153ms, 0ms, 0s, 850))
  var (tuner, sky) =
    start([first, Transmitter { ..second, on_at }, Transmitter { ..third, off_at }])
  _ = fly(edit tuner, edit sky, 800s)
  heard = record(edit tuner, edit sky, 1_800s, work).packets
  expect sequences(heard, 1).size >= least and sequences(heard, 2).size >= least
}
