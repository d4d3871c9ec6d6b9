// Has a puzzle ready for each morning, and closes it the next.
import random
import settings
import time { Date }
import zone { Zone }
import server/http
import server/jobs
import server/saved_state { Tx }
import ./booking { Booking }
import ./designer { BendCount }
import ./part { Part }
import ./puzzle { Puzzle }
import ./shop_clock { day_after, morning, shop_day }
import ./solver
import ./state { State, database }

pub fn add_jobs(edit router: http.Router<Text>) {
  router.background(() => jobs.every(database, "prepare puzzles", 1h, prepare))
  router.background(() => jobs.when_due(database, s => s.puzzles.times(it => it.closes), close))
}

// Adds today's puzzle and tomorrow's, if they're missing. With tomorrow's ready, there's no gap in
// the morning, and a day to get over a failure.
pub fn prepare(edit state: State, edit tx: Tx) {
  shop_zone = settings.Given<Zone>.get()
  today = shop_day(shop_zone, tx.now)

  // A booked day gets its puzzle even if the server was off for all of it.
  past_bookings = state.bookings.all().before(today).keys()
  for day in past_bookings + [today, day_after(today)] {
    invariant only_adds_puzzles(old state, state, tx.now)
    invariant invents_no_repeat(old state, state)

    if state.puzzles.has(day) { continue }

    (opens, closes) = (morning(shop_zone, day), morning(shop_zone, day_after(day)))
    puzzle = puzzle_for(state, day, opens, closes)

    // If this differs from a part that was just invented, then that one still differs from it.
    prove every earlier: Part {
      puzzle.part.is_same_as(earlier) == earlier.is_same_as(puzzle.part)
    } by {
      part.sameness_is_mutual(earlier, puzzle.part)
    }

    state.puzzles.insert(day, if tx.now >= closes { puzzle.closed() } else { puzzle })
  }
}

spec fn only_adds_puzzles(before: State, after: State, now: Moment) -> Bool {
  identical(after, State { ..before, puzzles: after.puzzles }) and every day: Date {
    identical(after.puzzles.row(day), before.puzzles.row(day))
      or (before.puzzles.row(day) is none
        and after.puzzles.row(day) is some(added)
        and suits(added, before.bookings.row(day))
        and (now >= added.closes or not added.is_closed))
  }
}

spec fn invents_no_repeat(before: State, after: State) -> Bool {
  every day: Date, other: Date {
    if before.puzzles.row(day) is none and after.puzzles.row(day) is some(added) {
      added.is_booked() or other == day or not after.has_part(other, added.part)
    }
  }
}

// It can be made, and it's the booked part, or if there's none, an invention at its best score.
spec fn suits(puzzle: Puzzle, booking: Booking?) -> Bool {
  puzzle.has_checked_solution()
    and if booking is some(booked) {
      open = Puzzle.booked(booked, puzzle.opens, puzzle.closes)
      puzzle == open or puzzle == open.closed()
    } else {
      not puzzle.is_booked() and solver.is_unbeatable(puzzle.part, puzzle.par())
    }
}

// Brings a waiting puzzle into line with its day's booking. A day that has none yet is left to
// `prepare`.
pub fn remake_puzzle(edit state: State, day: Date) {
  waiting = state.puzzles.get(day) else return
  state.puzzles.put(day, puzzle_for(state, day, waiting.opens, waiting.closes))
}

// The day's booked part, or else an invention that no other day has.
fn puzzle_for(state: State, day: Date, opens: Moment, closes: Moment) -> Puzzle {
  claim suits(result, state.bookings.row(day))
  claim result.opens == opens and result.closes == closes and not result.is_closed
  claim result.is_booked() or state.is_new_part(day, result.part)

  if state.bookings.get(day) is some(booking) {
    if not booking.has_checked_solution() { panic("each booking was judged at the start") }
    return Puzzle.booked(booking, opens, closes)
  }

  // A seed that came from the date would let anyone work out tomorrow's part.
  var rng = random.new(Random.bytes(8).load_le64(0))
  loop {
    design = designer.design(edit rng, bend_count(day))
    if state.is_new_part(day, design.part) { return Puzzle(design, opens, closes) }
  }
}

fn close(edit state: State, edit tx: Tx, day: Date) {
  puzzle = state.puzzles.get(day) else panic("a row that's due is there")

  // The clock may have been set back since this came due, and then it's tried again later.
  if tx.now >= puzzle.closes { state.puzzles.put(day, puzzle.closed()) }
}

// Parts get harder through the week.
fn bend_count(day: Date) -> BendCount {
  match day.weekday() {
    1 | 2 => 4
    3 | 4 => 5
    else => 6
  }
}
