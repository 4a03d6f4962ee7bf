import ../flight { fly, listen, record, sequences, sky_of, start_with_defaults }
import ../radio { Frequency, Radio }
import ../sky { Transmitter }
import ../tuner { Balloon, State, Tuner }
import ./fixtures { Accident, fade, first, mishaps_of, second, spaced }
import ./spy { Spy }

test "a balloon is announced lost at once, each time that it goes missing" {
  fades = [10s, 30s].map(from => fade(1, from, from + 10s))
  var (tuner, sky) = start_with_defaults([first], fades)
  log = record(edit tuner, edit sky, 50s)
  expect log.said() == [:lost(1), :lost(1)]
  expect 14_150ms < log.notices[0].at < 14_170ms and 34_150ms < log.notices[1].at < 34_170ms
}

test "a balloon that was heard just once is announced lost, and one that never was isn't" {
  var (tuner, sky) =
    start_with_defaults([Transmitter { ..first, off_at: 1s }, Transmitter { ..second, on_at: 1h }])
  expect record(edit tuner, edit sky, 1m).said() == [:lost(1)]
}

// These come as near as they can without a conflict, by the time that the window has widened.
test "a loss costs no packet, even if the program works for 45 ms after the notice" {
  dying = Transmitter { ..second, on_at: 1ms * each(0, 10, 20, 30, 175, 185), off_at: 20s }
  var (tuner, sky) = start_with_defaults([first, dying])
  _ = fly(edit tuner, edit sky, 20s)
  log = record(edit tuner, edit sky, 26s, work: each(0ms, 45ms))
  expect log.said() == [:lost(2)] and sequences(log.packets, 1) == [20, 21, 22, 23, 24, 25]
}

type Millis = Int where 0 <= it <= 8_000
type Id = u16 where it < 3
type Accidents = List<Accident> where it.size <= 6
type Step = listen(u8) | work(u8) | follow_afresh(Id) | point(Id, Id)
type Steps = List<Step> where it.size <= 6

// What a program knows of a balloon from the results of `listen`, and since when.
data Belief { state: State, since: Duration }

test "whatever happens, the notices tell each change just once, and each ending is on time" (
  accidents: Accidents,
  steps: Steps,
  give_up: [Millis; 3],
) {
  set_time_limit(120s)
  transmitters = List.filled_by(3, i => Transmitter {
    ..spaced(i),
    period: 200ms + 30ms * i,
    off_at: 5s * (i + 1),
  })

  balloons = transmitters.map(each => Balloon {
    id: each.id,
    near: each.frequency,
    longest_period: 300ms,
    give_up_after: 1ms * give_up[each.id] + 1us,
  })

  mishaps = mishaps_of(accidents, ids: [0, 1, 2], within: 16s, longest: 4s)
  var tuner = Tuner(), spy = Spy(sky_of(transmitters, mishaps))
  var beliefs = [Belief { state: :never_heard, since: 0s }; 3]
  for each in balloons { tuner.follow(each) }
  for round in 0..60 {
    for step in steps + [Step.listen(250), :listen(250)] {
      match step {
        :listen(millis) =>
          listen_and_check(edit tuner, edit spy, edit beliefs, balloons, 1ms * Int(millis))
        :work(millis) => spy.sky.pass(1ms * Int(millis))
        :point(id, at) => if round % 4 == 2 {
          point_and_check(edit tuner, balloons, id, balloons[at].near)
        }
        :follow_afresh(id) => if round % 16 == 8 {
          expect tuner.forget(id)
          tuner.follow(balloons[id])
          beliefs[id] = Belief { state: :never_heard, since: spy.sky.time }
        }
      }
    }
  }
}

fn point_and_check(edit tuner: Tuner, balloons: [Balloon], id: Id, frequency: Frequency) {
  reports = balloons.map(each => tuner.report(each.id))
  match reports[id]?.state {
    some(:tracked) => expect tuner.point(id, frequency) fails :tracked(_)
    some(:ended) => expect tuner.point(id, frequency) fails :ended(_)
    else => tuner.point(id, frequency) catch e { panic("{e}") }
  }

  expect balloons.map(each => tuner.report(each.id)) == reports
}

fn listen_and_check(
  edit tuner: Tuner,
  edit spy: Spy,
  edit beliefs: [Belief; 3],
  balloons: [Balloon],
  timeout: Duration,
) {
  called_at = spy.sky.time
  was_behind = balloons.any(each => tuner.report(each.id)?.state != beliefs[each.id].state)
  heard = with Radio = edit spy { tuner.listen(timeout) }
  now = spy.sky.time
  if was_behind {
    expect heard is :lost(_) | :ended(_) and now - called_at < 2ms
  }

  match heard {
    :packet(got) => {
      expect beliefs[got.packet.id].state != :ended
      beliefs[got.packet.id] = Belief { state: :tracked, since: now }
    }
    :lost(id) => {
      expect beliefs[id].state == :tracked and tuner.is_missing(id)
      beliefs[id] = Belief { state: :missing, since: now }
    }
    :ended(id) => {
      expect beliefs[id].state is :missing | :never_heard
      limit = balloons[id].give_up_after else panic("each has one")

      // The count begins with the next call, so it leaves out what the chip had queued by then.
      expect limit <= spy.listened_since(beliefs[id].since) < limit + 3_200us + 51_200us
      beliefs[id].state = :ended
    }
    :nothing | :unlocked =>
      expect balloons.all(each => tuner.report(each.id)?.state == beliefs[each.id].state)
  }
}
