import ../flight { fly, record, sequences, start }
import ../sky { Mishap, Transmitter }

const first = Transmitter { id: 1, frequency: 401_200_000, on_at: 100ms }
const second = Transmitter { id: 2, frequency: 402_700_000, on_at: 400ms }

test "a balloon is announced lost at once, each time that it goes missing" {
  fades = [10s, 30s].map(from => Mishap { trouble: :fade(1), from, until: from + 10s })
  var (tuner, sky) = start([first], fades)
  log = record(edit tuner, edit sky, 50s)
  expect log.said() == [:lost(1), :lost(1)]
  expect 14_150ms < log.notices[0].at < 14_170ms and 34_150ms < log.notices[1].at < 34_170ms
}

test "a balloon that was heard just once is announced lost, and one that never was isn't" {
  var (tuner, sky) =
    start([Transmitter { ..first, off_at: 1s }, Transmitter { ..second, on_at: 1h }])
  expect record(edit tuner, edit sky, 1m).said() == [:lost(1)]
}

// These come as near as they can without a conflict, by the time that the window has widened.
test "a loss costs no packet, even if the program works for 45 ms after the notice" {
  dying = Transmitter { ..second, on_at: 1ms * each(0, 10, 20, 30, 175, 185), off_at: 20s }
  var (tuner, sky) = start([first, dying])
  _ = fly(edit tuner, edit sky, 20s)
  log = record(edit tuner, edit sky, 26s, work: each(0ms, 45ms))
  expect log.said() == [:lost(2)] and sequences(log.packets, 1) == [20, 21, 22, 23, 24, 25]
}
