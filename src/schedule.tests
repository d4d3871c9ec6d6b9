import ./designer { Design }
import ./puzzle { Puzzle }
import ./samples { march, step, zed }

test "an invented part is only compared with a booking once its day has begun" {
  var state = State {}
  opens = march(2).start_of_day()
  invented =
    Puzzle(Design { part: zed(), solution: [step(1), step(2, :bottom)] }, opens, opens + 24h)
  state.puzzles.insert(march(2), invented)
  expect other_day_of(state, zed(), march(5), opens - 1ms) is none
  expect other_day_of(state, zed(), march(5), opens) == march(2)

  // Its solution has been out, though the clock is set back.
  state.puzzles.put(march(2), invented.closed())
  expect other_day_of(state, zed(), march(5), opens - 1ms) == march(2)
}
