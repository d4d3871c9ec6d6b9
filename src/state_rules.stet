// The logic of each rule in `State.rules`, in the same order. Each compares the State before and
// after a change, and looks at just the rows that differ.
part of state

fn only_closes(old_row: Puzzle?, new_row: Puzzle?) -> Bool {
  old_row is some(earlier) and new_row == some(earlier.closed())
}

fn parts_can_be_made(before: State, after: State) -> Bool {
  after.puzzles.all_changes(before.puzzles, (_, old_row, new_row) => {
    added = new_row else return true
    only_closes(old_row, new_row) or added.has_checked_solution()
  })
    and after.bookings.all_changes(before.bookings, (_, _, new_row) => {
      if new_row is some(booking) { booking.has_checked_solution() } else { true }
    })
}

fn begun_days_stay(before: State, after: State, now: Moment) -> Bool {
  after.puzzles.all_changes(before.puzzles, (day, old_row, new_row) => {
    not before.puzzle_has_begun(day, now) or only_closes(old_row, new_row)
  })
    and after.bookings.all_changes(before.bookings, (day, _, _) => {
      not before.puzzle_has_begun(day, now)
    })
}

fn hours_stay(before: State, after: State) -> Bool {
  after.puzzles.all_changes(before.puzzles, (_, old_row, new_row) => {
    earlier = old_row else return true
    new_row is some(later) and later.opens == earlier.opens and later.closes == earlier.closes
  })
}

// It leaves the bookings alone, and only adds puzzles or closes them, as the jobs do.
fn only_adds_or_closes(before: State, after: State) -> Bool {
  after.bookings.all_changes(before.bookings, (_, _, _) => false)
    and after.puzzles.all_changes(before.puzzles, (_, old_row, new_row) => {
      old_row is none or only_closes(old_row, new_row)
    })
}

fn puzzles_are_as_booked(before: State, after: State) -> Bool {
  after.bookings.all_changes(before.bookings, (day, _, _) => after.follows_booking(day))
    and after.puzzles.all_changes(before.puzzles, (day, old_row, new_row) => {
      only_closes(old_row, new_row) or after.follows_booking(day)
    })
}

// If the day has a puzzle, it's the booked one, or an invented one if there's no booking.
fn State.follows_booking(self, day: Date) -> Bool {
  puzzle = @puzzles.get(day) else return true
  booking = @bookings.get(day) else return not puzzle.is_booked()
  puzzle == Puzzle.booked(booking, puzzle.opens, puzzle.closes)
    or puzzle == Puzzle.booked(booking, puzzle.opens, puzzle.closes).closed()
}

fn inventions_are_new(before: State, after: State) -> Bool {
  after.puzzles.all_changes(before.puzzles, (day, old_row, new_row) => {
    added = new_row else return true
    only_closes(old_row, new_row) or added.is_booked() or after.is_new_part(day, added.part)
  })
}

fn closes_are_on_time(before: State, after: State, now: Moment) -> Bool {
  after.puzzles.all_changes(before.puzzles, (_, _, new_row) => {
    if new_row is some(puzzle) and puzzle.is_closed { now >= puzzle.closes } else { true }
  })
}

fn entries_are_own(before: State, after: State, user_id: Str) -> Bool {
  after.entries.all_changes(before.entries, ((player, _), _, _) => player == user_id)
}

fn entries_are_earned(before: State, after: State, now: Moment) -> Bool {
  after.entries.all_changes(before.entries, ((_, day), _, new_row) => {
    entry = new_row else return true
    puzzle = after.puzzles.get(day) else return false
    puzzle.is_open(now) and judge.verdict(puzzle.part, entry.steps) is :formed
  })
}

fn entries_improve(before: State, after: State) -> Bool {
  after.entries.all_changes(before.entries, (_, old_row, new_row) => {
    earlier = old_row else return true
    later = new_row else return true
    later.score() < earlier.score()
  })
}

fn entries_stay(before: State, after: State, tx: Tx) -> Bool {
  is_member = tx.members.get(tx.user_id) is not none
  after.entries.all_changes(before.entries, ((player, _), _, new_row) => {
    new_row is not none or (player == tx.user_id and not is_member)
  })
}

fn solved_days_stay(before: State, after: State) -> Bool {
  after.days_with_leavers.all_changes(before.days_with_leavers, (_, _, new_row) => {
    new_row is not none
  })
    and after.entries.all_changes(before.entries, ((_, day), _, new_row) => {
      new_row is not none or after.days_with_leavers.has(day)
    })
}

spec fn booking_pars_are_best(before: State, after: State) -> Bool {
  every day: Date {
    if after.bookings.row(day) is some(added) and before.bookings.row(day) != some(added) {
      solver.is_unbeatable(added.part, added.par())
    }
  }
}

// A par that's copied from an earlier puzzle or booking was proved when that was saved.
spec fn puzzle_pars_are_best(before: State, after: State) -> Bool {
  every day: Date {
    if after.puzzles.row(day) is some(added) {
      solver.is_unbeatable(added.part, added.par())
        or (before.puzzles.row(day) is some(earlier)
          and earlier.part == added.part
          and earlier.par() == added.par())
        or (before.bookings.row(day) is some(booking)
          and booking.part == added.part
          and booking.par() == added.par())
    }
  }
}
