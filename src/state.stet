// The stored data, and the rules that it follows. Rows are kept in memory, and each change is
// synced to a log on disk before its response is sent.
import time { Date }
import server/saved_state { Tx }
import server/store
import ./judge
import ./puzzle { Puzzle }
import ./sequence { Score, Step }
import ./solver

pub data PuzzleIndexes { closes: store.Due }

pub PuzzleIndexes is store.Indexes<Date, Puzzle> {
  fn add_keys(edit self, _day: Date, puzzle: Puzzle) {
    if not puzzle.is_closed { @closes.add(puzzle.closes) }
  }
}

// A player's best solution of a day, and when they sent it. Its score is worked out from the steps
// and isn't stored, so the two can't disagree.
pub data Entry { steps: List<Step>, at: Moment }

pub fn Entry.score(self) -> Score { sequence.score(@steps) }

// `standing` has each day's entries together, from best to worst, and the earliest first in a tie.
// Ranks are counted from the other two, since a proof knows the count under a key and not that of a
// range.
pub data EntryIndexes {
  standing: store.Index<(Date, Score, Moment)>,
  flips: store.Index<(Date, Int)>,
  counts: store.Index<(Date, Int, Int)>,
}

pub EntryIndexes is store.Indexes<(Text, Date), Entry> {
  fn add_keys(edit self, key: (Text, Date), entry: Entry) {
    claim @flips.has((key.1, entry.score().flips))
    claim @counts.has((key.1, entry.score().flips, entry.score().tool_changes))

    (day, score) = (key.1, entry.score())
    @standing.add((day, score, entry.at))
    @flips.add((day, score.flips))
    @counts.add((day, score.flips, score.tool_changes))
  }
}

// An entry's key is its player's id and its day.
pub type State {
  pub puzzles: store.Table<Date, Puzzle, store.InMemory, PuzzleIndexes> = store.Table(),
  pub entries: store.Table<(Text, Date), Entry, store.InMemory, EntryIndexes> = store.Table(),
}

pub State is store.Tables

pub const database = saved_state.Database<State>.new()

// Deletes a removed member's rows. The library calls it as that member.
pub fn State.remove_member(edit self, edit tx: Tx, _member_id: Str) {
  State { puzzles: _, entries: _ } = self  // A new table won't compile until it's listed here.
  if tx.members.get(tx.user_id) is not none { panic("their account is gone by now") }
  _ = @entries.remove_range(:under(tx.user_id))
}

pub State is saved_state.Stored {
  keeps_members = true
  keeps_jobs = true

  // This runs after every change, whichever route or job made it. If a rule is broken, nothing is
  // saved.
  fn rules(before: State, after: State, edit tx: Tx) {
    State { puzzles, entries } = after  // A new table won't compile until it's listed here.

    can_be_made = puzzles.all_changes(before.puzzles, (_, old_row, new_row) => {
      if old_row is none and new_row is some(added) { added.has_checked_solution() } else { true }
    })

    kept_can_be_made =
      tx.keeps_rule("a part is saved only with a sequence that makes it", can_be_made)
    proved require kept_can_be_made

    // This is only proved, since checking it would take another search.
    if not tx.skips_proof {
      proved require every day: Date {
        if before.puzzles.row(day) is none and puzzles.row(day) is some(added) {
          solver.is_unbeatable(added.part, added.par())
        }
      }
    }

    only_closes = puzzles.all_changes(before.puzzles, (_, old_row, new_row) => {
      if old_row is some(earlier) { new_row == some(earlier.closed()) } else { true }
    })

    kept_only_closes = tx.keeps_rule("a puzzle never changes, except to close", only_closes)
    proved require kept_only_closes

    closes_on_time = puzzles.all_changes(before.puzzles, (_, _, new_row) => {
      if new_row is some(puzzle) and puzzle.is_closed { tx.now >= puzzle.closes } else { true }
    })

    kept_closes_on_time = tx.keeps_rule("a puzzle doesn't close early", closes_on_time)
    proved require kept_closes_on_time

    only_own = entries.all_changes(before.entries, ((player, _), _, _) => player == tx.user_id)
    kept_only_own = tx.keeps_rule("a player can change only their own entries", only_own)
    proved require kept_only_own

    is_earned = entries.all_changes(before.entries, ((_, day), _, new_row) => {
      entry = new_row else return true
      puzzle = puzzles.get(day) else return false
      puzzle.is_open(tx.now) and judge.verdict(puzzle.part, entry.steps) is :formed
    })

    kept_is_earned = tx.keeps_rule("an entry makes its day's part, while that's open", is_earned)
    proved require kept_is_earned

    only_improves = entries.all_changes(before.entries, (_, old_row, new_row) => {
      if old_row is some(earlier) and new_row is some(later) {
        later.score() < earlier.score()
      } else {
        true
      }
    })

    kept_only_improves = tx.keeps_rule("an entry is replaced only by a better one", only_improves)
    proved require kept_only_improves

    is_member = tx.members.get(tx.user_id) is not none
    stays = entries.all_changes(before.entries, ((player, _), _, new_row) => {
      new_row is not none or (player == tx.user_id and not is_member)
    })

    kept_stays = tx.keeps_rule("an entry is deleted only once its player's account is", stays)
    proved require kept_stays
  }
}
