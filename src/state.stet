// The stored data, and the rules that it follows. Rows are kept in memory, and each change is
// synced to a log on disk before its response is sent.
import time { Date }
import server/saved_state { Tx }
import server/store
import ./booking { Booking }
import ./instructor
import ./judge
import ./part { Part }
import ./puzzle { Puzzle }
import ./sequence { Score, Step }
import ./solver

pub data PuzzleIndexes { closes: store.Due }

pub PuzzleIndexes is store.Indexes<Date, Puzzle> {
  fn add_keys(edit self, _day: Date, puzzle: Puzzle) {
    if not puzzle.is_closed { @closes.add(puzzle.closes) }
  }
}

// A player's best solution of a day, and when they sent it. Its score is worked out from the steps
// and isn't stored, so the two can't disagree.
pub data Entry { steps: List<Step>, at: Moment }

pub fn Entry.score(self) -> Score { sequence.score(@steps) }

// `standing` has each day's entries together, from best to worst, and the earliest first in a tie.
// Ranks are counted from the other two, since a proof knows the count under a key and not that of a
// range.
pub data EntryIndexes {
  standing: store.Index<(Date, Score, Moment)>,
  flips: store.Index<(Date, Int)>,
  counts: store.Index<(Date, Int, Int)>,
}

pub EntryIndexes is store.Indexes<(Text, Date), Entry> {
  fn add_keys(edit self, key: (Text, Date), entry: Entry) {
    claim @standing.has((key.1, entry.score(), entry.at))
    claim @flips.has((key.1, entry.score().flips))
    claim @counts.has((key.1, entry.score().flips, entry.score().tool_changes))

    (day, score) = (key.1, entry.score())
    @standing.add((day, score, entry.at))
    @flips.add((day, score.flips))
    @counts.add((day, score.flips, score.tool_changes))
  }
}

// An entry's key is its player's id and its day. A booking is only for the instructor to see. It's
// copied into its day's puzzle when that's prepared, so `puzzles` has the same days and hours
// whether they're booked or not.
pub type State {
  pub puzzles: store.Table<Date, Puzzle, store.InMemory, PuzzleIndexes> = store.Table(),
  pub entries: store.Table<(Text, Date), Entry, store.InMemory, EntryIndexes> = store.Table(),
  pub bookings: store.Table<Date, Booking> = store.Table(),

  // The days whose rankings have lost a player. Such a day has begun, even if nobody is left.
  pub days_with_leavers: store.Table<Date, ()> = store.Table(),

  // The health check adds a row here to see whether it can, and then removes it.
  pub trials: store.Table<Int, Text> = store.Table(),
}

pub State is store.Tables

pub const database = saved_state.Database<State>.new()

// Whether the day has a puzzle that has begun. Setting the clock back doesn't undo that for one
// that's closed or has been solved.
pub fn State.puzzle_has_begun(self, day: Date, now: Moment) -> Bool {
  claim if @puzzles.row(day) is some(puzzle) {
    if now >= puzzle.opens or puzzle.is_closed or @days_with_leavers.row(day) is not none { result }
  }

  claim every player: Text {
    if @puzzles.row(day) is not none and @entries.row((player, day)) is not none { result }
  }

  puzzle = @puzzles.get(day) else return false
  puzzle.is_published(now)
    or puzzle.is_closed
    or not @entries.all_by(it => it.standing).under(day).keys().is_empty()
    or @days_with_leavers.has(day)
}

// Whether no other day has this part, be it published, waiting or booked.
pub fn State.is_new_part(self, day: Date, part: Part) -> Bool {
  claim result == every other: Date { other == day or not @has_part(other, part) }

  for other in @bookings.all().keys() + @puzzles.all().keys() {
    if other != day and @has_part(other, part) { return false }
  }

  true
}

pub fn State.has_part(self, day: Date, part: Part) -> Bool {
  (@bookings.get(day) is some(booking) and booking.part.is_same_as(part))
    or (@puzzles.get(day) is some(puzzle) and puzzle.part.is_same_as(part))
}

// If the day has a puzzle, it's the booked one, or an invented one if there's no booking.
fn State.follows_booking(self, day: Date) -> Bool {
  puzzle = @puzzles.get(day) else return true
  booking = @bookings.get(day) else return puzzle.title is none
  puzzle == Puzzle.booked(booking, puzzle.opens, puzzle.closes)
    or puzzle == Puzzle.booked(booking, puzzle.opens, puzzle.closes).closed()
}

// Deletes a removed member's rows. The library calls it as that member.
pub fn State.remove_member(edit self, edit tx: Tx, _member_id: Str) {
  // A new table won't compile until it's listed here.
  State { puzzles: _, entries: _, bookings: _, days_with_leavers: _, trials: _ } = self
  if tx.members.get(tx.user_id) is not none { panic("their account is gone by now") }
  keys = @entries.all().under(tx.user_id).keys()
  for at, key in keys {
    invariant every done in keys[..at] { @days_with_leavers.row(done.1) is not none }
    invariant every day: Date {
      (old @days_with_leavers).row(day) is none or @days_with_leavers.row(day) is not none
    }

    @days_with_leavers.put(key.1, ())
  }

  _ = @entries.remove_range(:under(tx.user_id))
}

fn only_closes(old_row: Puzzle?, new_row: Puzzle?) -> Bool {
  old_row is some(earlier) and new_row == some(earlier.closed())
}

pub State is saved_state.Stored {
  keeps_members = true
  keeps_jobs = true

  // This runs after every change, whichever route or job made it. If a rule is broken, nothing is
  // saved.
  fn rules(before: State, after: State, edit tx: Tx) {
    // A new table won't compile until it's listed here.
    State { puzzles, entries, bookings, days_with_leavers, trials: _ } = after

    can_be_made = puzzles.all_changes(before.puzzles, (_, old_row, new_row) => {
      added = new_row else return true
      only_closes(old_row, new_row) or added.has_checked_solution()
    })
      and bookings.all_changes(before.bookings, (_, _, new_row) => {
        if new_row is some(booking) { booking.has_checked_solution() } else { true }
      })

    kept_can_be_made =
      tx.keeps_rule("a part is saved only with a sequence that makes it", can_be_made)
    proved require kept_can_be_made

    // These are only proved, since checking them would take another search. A par that's copied
    // from an earlier booking was proved when that was saved.
    if not tx.skips_proof {
      proved require every day: Date {
        if bookings.row(day) is some(added) and before.bookings.row(day) != some(added) {
          solver.is_unbeatable(added.part, added.par())
        }
      }

      proved require every day: Date {
        if puzzles.row(day) is some(added) {
          solver.is_unbeatable(added.part, added.par())
            or (before.puzzles.row(day) is some(earlier)
              and earlier.part == added.part
              and earlier.par() == added.par())
            or (before.bookings.row(day) is some(booking)
              and booking.part == added.part
              and booking.par() == added.par())
        }
      }
    }

    is_fixed = puzzles.all_changes(before.puzzles, (day, old_row, new_row) => {
      not before.puzzle_has_begun(day, tx.now) or only_closes(old_row, new_row)
    })
      and bookings.all_changes(before.bookings, (day, _, _) => {
        not before.puzzle_has_begun(day, tx.now)
      })

    kept_is_fixed = tx.keeps_rule("a day that has begun never changes, except to close", is_fixed)
    proved require kept_is_fixed

    same_hours = puzzles.all_changes(before.puzzles, (_, old_row, new_row) => {
      earlier = old_row else return true
      new_row is some(later) and later.opens == earlier.opens and later.closes == earlier.closes
    })

    kept_same_hours = tx.keeps_rule("a day keeps its puzzle's hours", same_hours)
    proved require kept_same_hours

    by_instructor = tx.role >= instructor.role
      or (bookings.all_changes(before.bookings, (_, _, _) => false)
        and puzzles.all_changes(before.puzzles, (_, old_row, new_row) => {
          old_row is none or only_closes(old_row, new_row)
        }))

    kept_by_instructor =
      tx.keeps_rule("only the instructor changes a booking or replaces a puzzle", by_instructor)
    proved require kept_by_instructor

    as_booked = bookings.all_changes(before.bookings, (day, _, _) => after.follows_booking(day))
      and puzzles.all_changes(before.puzzles, (day, old_row, new_row) => {
        only_closes(old_row, new_row) or after.follows_booking(day)
      })

    kept_as_booked = tx.keeps_rule("a day's puzzle is the one that's booked, if any is", as_booked)
    proved require kept_as_booked

    is_new = puzzles.all_changes(before.puzzles, (day, old_row, new_row) => {
      added = new_row else return true
      only_closes(old_row, new_row) or added.title is not none or after.is_new_part(day, added.part)
    })

    kept_is_new = tx.keeps_rule("an invented part is no other day's", is_new)
    proved require kept_is_new

    closes_on_time = puzzles.all_changes(before.puzzles, (_, _, new_row) => {
      if new_row is some(puzzle) and puzzle.is_closed { tx.now >= puzzle.closes } else { true }
    })

    kept_closes_on_time = tx.keeps_rule("a puzzle doesn't close early", closes_on_time)
    proved require kept_closes_on_time

    only_own = entries.all_changes(before.entries, ((player, _), _, _) => player == tx.user_id)
    kept_only_own = tx.keeps_rule("a player can change only their own entries", only_own)
    proved require kept_only_own

    is_earned = entries.all_changes(before.entries, ((_, day), _, new_row) => {
      entry = new_row else return true
      puzzle = puzzles.get(day) else return false
      puzzle.is_open(tx.now) and judge.verdict(puzzle.part, entry.steps) is :formed
    })

    kept_is_earned = tx.keeps_rule("an entry makes its day's part, while that's open", is_earned)
    proved require kept_is_earned

    only_improves = entries.all_changes(before.entries, (_, old_row, new_row) => {
      if old_row is some(earlier) and new_row is some(later) {
        later.score() < earlier.score()
      } else {
        true
      }
    })

    kept_only_improves = tx.keeps_rule("an entry is replaced only by a better one", only_improves)
    proved require kept_only_improves

    is_member = tx.members.get(tx.user_id) is not none
    stays = entries.all_changes(before.entries, ((player, _), _, new_row) => {
      new_row is not none or (player == tx.user_id and not is_member)
    })

    kept_stays = tx.keeps_rule("an entry is deleted only once its player's account is", stays)
    proved require kept_stays

    stays_begun = days_with_leavers.all_changes(before.days_with_leavers, (_, _, new_row) => {
      new_row is not none
    })
      and entries.all_changes(before.entries, ((_, day), _, new_row) => {
        new_row is not none or days_with_leavers.has(day)
      })

    kept_stays_begun = tx.keeps_rule("a day that was solved is never forgotten", stays_begun)
    proved require kept_stays_begun
  }
}
