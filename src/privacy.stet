// Proves that nobody gets a head start from how a day's puzzle is found or shown. Each function
// asks, changes a secret and asks again. Nothing calls them. privacy.tests tries the same on every
// route.
import error
import time { Date }
import ./booking { Booking, Lesson }
import ./days
import ./designer { Design }
import ./part_routes
import ./puzzle { Puzzle }
import ./sequence { Step }
import ./state { State }

// A refusal could give a secret away too.
type Outcome<T> = replied(T) | refused(error.Error)

fn outcome<T>(ask: fn() -> T fails error.Error) -> Outcome<T> {
  :replied(ask() catch refusal { return :refused(refusal) })
}

// Every route with a day in its path gets its puzzle from `days.find`. That answers the same
// whatever design is waiting for its morning.
pub fn waiting_part_is_hidden(
  edit state: State,
  name: Str,
  now: Moment,
  day: Date,
  other: Design,
) -> ProofOnly<Bool> fails nothing {
  claim result

  waiting = state.puzzles.get(day) else return proof_only(true)
  if waiting.opens <= now { return proof_only(true) }

  before = outcome(() => days.find(state, name, now))
  state.puzzles.put(day, Puzzle(other, waiting.opens, waiting.closes))
  after = outcome(() => days.find(state, name, now))
  proof_only(identical(before, after))
}

// Nor does it matter whether a day is booked, be it prepared or not.
pub fn booking_is_hidden(
  edit state: State,
  name: Str,
  now: Moment,
  day: Date,
  booking: Booking,
) -> ProofOnly<Bool> fails nothing {
  claim result

  if state.puzzles.get(day) is some(puzzle) and puzzle.opens <= now { return proof_only(true) }

  before = outcome(() => days.find(state, name, now))
  state.bookings.put(day, booking)
  if state.puzzles.get(day) is some(waiting) {
    state.puzzles.put(day, Puzzle.booked(booking, waiting.opens, waiting.closes))
  }

  after = outcome(() => days.find(state, name, now))
  proof_only(identical(before, after))
}

// Until a puzzle is closed, a part's reply is the same for any sequence that has the same score,
// and for any lesson.
pub fn shops_sequence_is_hidden(
  edit state: State,
  name: Str,
  now: Moment,
  day: Date,
  other: List<Step>,
  lesson: Lesson?,
) -> ProofOnly<Bool> fails nothing {
  claim result

  open = state.puzzles.get(day) else return proof_only(true)
  if open.is_closed or sequence.score(other) != open.par() { return proof_only(true) }

  before = outcome(() => part_routes.named_part(state, name, now))
  state.puzzles.put(day, with_secrets(open, other, lesson))
  after = outcome(() => part_routes.named_part(state, name, now))
  proof_only(identical(before, after))
}

// The same open puzzle with another sequence, and with another lesson if it can have one.
fn with_secrets(open: Puzzle, solution: List<Step>, lesson: Lesson?) -> Puzzle {
  claim never panics

  if not open.is_booked() {
    return Puzzle(Design { part: open.part, solution }, open.opens, open.closes)
  }

  title = open.title else panic("every booking has a title")
  booking = Booking { part: open.part, solution, working_orders: 1, title, lesson }
  Puzzle.booked(booking, open.opens, open.closes)
}
