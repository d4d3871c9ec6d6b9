// The stored data, and the rules that it follows. Rows are kept in memory, and each change is
// synced to a log on disk before its response is sent.
import time { Date }
import server/saved_state { Tx }
import server/store
import ./puzzle { Puzzle }

pub data PuzzleIndexes { closes: store.Due }

pub PuzzleIndexes is store.Indexes<Date, Puzzle> {
  fn add_keys(edit self, _day: Date, puzzle: Puzzle) {
    if not puzzle.is_closed { @closes.add(puzzle.closes) }
  }
}

pub type State {
  pub puzzles: store.Table<Date, Puzzle, store.InMemory, PuzzleIndexes> = store.Table(),
}

pub State is store.Tables

pub const database = saved_state.Database<State>.new()

// Deletes a removed member's rows. The library calls it as that member.
pub fn State.remove_member(edit self, edit _tx: Tx, _member_id: Str) {
  State { puzzles: _ } = self  // A new table won't compile until it's listed here.
}

pub State is saved_state.Stored {
  keeps_members = true
  keeps_jobs = true

  // This runs after every change, whichever route or job made it. If a rule is broken, nothing is
  // saved.
  fn rules(before: State, after: State, edit tx: Tx) {
    State { puzzles } = after  // A new table won't compile until it's listed here.

    can_be_made = puzzles.all_changes(before.puzzles, (_, old_row, new_row) => {
      if old_row is none and new_row is some(added) { added.has_checked_solution() } else { true }
    })

    tx.guard_rule("a part is saved only with a sequence that makes it", can_be_made)

    only_closes = puzzles.all_changes(before.puzzles, (_, old_row, new_row) => {
      if old_row is some(earlier) { new_row == some(earlier.closed()) } else { true }
    })

    tx.guard_rule("a puzzle never changes, except to close", only_closes)

    closes_on_time = puzzles.all_changes(before.puzzles, (_, _, new_row) => {
      if new_row is some(puzzle) and puzzle.is_closed { tx.now >= puzzle.closes } else { true }
    })

    tx.guard_rule("a puzzle doesn't close early", closes_on_time)
  }
}
