import ./designer { Design }
import ./puzzle { Puzzle }
import ./samples { march, step, zed, zed_booking }

fn invented_zed(opens: Moment) -> Puzzle {
  Puzzle(Design { part: zed(), solution: [step(1), step(2, :bottom)] }, opens, opens + 24h)
}

test "an invented part is only compared with a booking once its day has begun" {
  var state = State {}
  opens = march(2).start_of_day()
  invented = invented_zed(opens)
  state.puzzles.insert(march(2), invented)
  expect other_day_of(state, zed(), march(5), opens - 1ms) is none
  expect other_day_of(state, zed(), march(5), opens) == march(2)

  // Its solution has been out, though the clock is set back.
  state.puzzles.put(march(2), invented.closed())
  expect other_day_of(state, zed(), march(5), opens - 1ms) == march(2)
}

test "a booking is named before an invented part that it repeats, and never its own day" {
  var state = State {}
  opens = march(2).start_of_day()
  state.puzzles.insert(march(2), invented_zed(opens))
  state.bookings.insert(march(9), zed_booking())
  expect other_day_of(state, zed(), march(5), opens) == march(9)
  expect other_day_of(state, zed(), march(9), opens) == march(2)
  expect other_day_of(state, zed(), march(9), opens - 1ms) is none
}
