import ./booking { Booking }
import ./designer { Design }
import ./samples { deep_channel, march, step, zed_booking }
import ./sequence { Step }

// Three days of channels, the second of which was saved with `solution`.
fn saved_channels(solution: [Step], is_closed: Bool) -> State {
  var state = State {}
  for number in 1..=3 {
    day = march(number)
    design = Design {
      part: deep_channel(),
      solution: if number == 2 { solution } else { best_channel() },
    }

    puzzle = Puzzle(design, day.start_of_day(), day.start_of_day() + 24h)
    state.puzzles.insert(day, if is_closed { puzzle.closed() } else { puzzle })
  }

  state
}

fn best_channel() -> List<Step> {
  [step(1, :top, :end, :gooseneck), step(2, :top, :end, :gooseneck)]
}

test "saved parts are accepted only if their solutions still make them" {
  is_closed = each(false, true)
  expect check(State {}) succeeds
  expect check(saved_channels(best_channel(), is_closed)) succeeds

  // This would have passed with a thinner punch.
  expect check(saved_channels([step(1), step(2)], is_closed)) fails error.Error { .. }
}

test "a saved par that can now be beaten is refused, unless its day is over" {
  wasteful = [step(1, :top, :end), step(2, :top, :end, :gooseneck)]
  expect check(saved_channels(wasteful, is_closed: false)) fails error.Error { .. }
  expect check(saved_channels(wasteful, is_closed: true)) succeeds
}

test "a saved booking is accepted only if its solution still makes it" {
  var state = State {}
  state.bookings.insert(march(9), zed_booking())
  expect check(state) succeeds

  state.bookings.insert(march(10), Booking { ..zed_booking(), solution: [step(1), step(2)] })

  expect check(state) fails error.Error { .. }
}
