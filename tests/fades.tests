// A balloon may be anywhere by the time it's found again, even on its own mirror. `fly` checks each
// frequency that it's given.
import ../flight { fly, listen, sequences, start_with_defaults }
import ../sky { Mishap, Transmitter }
import ../tuner { Missed }
import ./fixtures { fade, first }

test "a balloon that drifts onto its own mirror in a fade isn't taken to have stayed" {
  cooling = Transmitter {
    id: 1,
    frequency: 403_000_000,
    on_at: 100ms,
    drift: 600_000,
    cooling_time: 90s,
  }

  var (tuner, sky) = start_with_defaults([cooling], [fade(1, 5s, 300s)])
  heard = fly(edit tuner, edit sky, 1_200s)
  expect heard.first_where(each => each.sent_at > 300s) is some(found) and found.frequency is none
  expect not heard.any(each => each.restarted)
  late = heard.filter(each => each.sent_at >= 600s)
  expect late.size >= 600
  expect late.all(each => each.missed.total() == 0 and each.frequency is not none)
}

test "a fade only costs a balloon its frequency if it goes missing" {
  var (tuner, sky) = start_with_defaults([first], [fade(1, 30s, 60s), fade(1, 100s, 103s)])
  before = fly(edit tuner, edit sky, 59s)
  expect tuner.is_missing(1) and tuner.track(1)?.carrier?.frequency == before.last()?.frequency
  expect before.last()?.frequency is not none

  after = fly(edit tuner, edit sky, 104s)
  expect after[0].frequency is none and after[1..].all(each => each.frequency is not none)
  expect sequences(after, 1).last() == 103 and after.last()?.missed == Missed { silent: 3 }
  expect not (before + after).any(each => each.restarted)
}

type Tenths = Int where 0 <= it <= 150
data Spell { clear_for: Tenths, faded_for: Tenths }
type Spells = List<Spell> where it.size <= 4

// The claim that a missing balloon loses its frequency would hold if it never got one back.
test "after a balloon has been missing, it's the second packet that has a frequency" (
  spells: Spells,
) {
  set_time_limit(120s)
  var fades = List<Mishap>(), time = 3s
  for spell in spells {
    from = time + 100ms * spell.clear_for
    time = from + 100ms * spell.faded_for
    fades.push(fade(1, from, time))
  }

  var (tuner, sky) = start_with_defaults([first], fades)
  var was_missing = true, had_frequency = false, has_lost_a_round = false
  while sky.time < time + 30s {
    was_missing = was_missing or tuner.is_missing(1)
    got = listen(edit tuner, edit sky, 10ms) else continue
    if was_missing {
      expect got.frequency is none
    } else if had_frequency or (got.missed.total() == 0 and not has_lost_a_round) {
      expect got.frequency is not none
    }

    // A fade that spoils just one round of tries can't be told from a jam.
    if not was_missing and got.missed.total() == 4 { has_lost_a_round = true }
    was_missing = false
    had_frequency = got.frequency is not none
    if had_frequency { has_lost_a_round = false }
  }

  expect had_frequency
}
