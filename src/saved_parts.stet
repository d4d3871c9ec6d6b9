// Checks at each start that this build's tools still suit the parts that are saved.
import error
import time { Date }
import ./judge
import ./puzzle { Puzzle }
import ./sequence
import ./solver
import ./state { State }

// Saved parts were checked by the build that saved them, whose tools may have been different. A
// part can't be changed, so a build that would spoil one has to fail before it serves anything.
pub fn check(state: State) {
  claim every day: Date {
    if succeeds and state.puzzles.row(day) is some(puzzle) { puzzle.has_checked_solution() }
  }

  claim every day: Date {
    if succeeds and state.bookings.row(day) is some(booking) { booking.has_checked_solution() }
  }

  for row in state.bookings.all() {
    if not row.value().has_checked_solution() {
      fail error.other("this build fails the booking for {row.key()}. Have the tools changed?")
    }
  }

  for row in state.puzzles.all() {
    (day, puzzle) = (row.key(), row.value())
    if not puzzle.has_checked_solution() {
      fail error.other("this build fails the saved solution of {day}. Have the tools changed?")
    }

    // Searching every old part again would make each start slower than the last.
    if not puzzle.is_closed and finds_better_than_par(puzzle) {
      fail error.other("this build beats the saved par of {day}. Have the tools changed?")
    }
  }
}

fn finds_better_than_par(puzzle: Puzzle) -> Bool {
  steps = (solver.propose(puzzle.part) else return false).steps
  sequence.score(steps) < puzzle.par() and judge.verdict(puzzle.part, steps) is :formed
}
