// Finds the puzzle that a request's path names.
import error
import time { Date }
import ./puzzle { Puzzle }
import ./state { State }

pub data Published { day: Date, puzzle: Puzzle }

// `name` is a date or "today". A puzzle that's waiting for its morning gets 404, as if it didn't
// exist.
pub fn find(state: State, name: Str, now: Moment) -> Published {
  claim if succeeds { state.puzzles.get(result.day) == some(result.puzzle) }
  claim if succeeds { result.puzzle.opens <= now }

  // Nor is a part kept back once its morning has come.
  claim if Date.parse(name) is some(named) and has_opened(state, named, now) and name != "today" {
    succeeds and result.day == named
  }

  day = error.found(if name == "today" { latest_day(state, now) } else { Date.parse(name) })
  puzzle = error.found(state.puzzles.get(day))
  if not puzzle.is_published(now) { fail error.not_found() }
  Published { day, puzzle }
}

fn latest_day(state: State, now: Moment) -> Date? {
  claim if result is some(day) { has_opened(state, day, now) }
  claim every other: Date {
    if has_opened(state, other, now) { result is some(day) and other <= day }
  }

  for row in state.puzzles.all().reversed() {
    if row.value().is_published(now) { return row.key() }
  }

  none
}

spec fn has_opened(state: State, day: Date, now: Moment) -> Bool {
  state.puzzles.row(day) is some(puzzle) and puzzle.opens <= now
}
