// Keeps each player's best solution of the day.
import time { Date }
import server/saved_state { Tx }
import ./judge { Verdict }
import ./sequence { Step }
import ./state { Entry, State }

pub data Submitted { verdict: Verdict, is_new_best: Bool }

// Judges the steps, and enters them for the player who's making the change if they're the best that
// they've sent while the day is open.
pub fn submit(edit state: State, tx: Tx, day: Date, steps: [Step]) -> Submitted {
  puzzle = state.puzzles.get(day) else panic("the caller has found the day's puzzle")
  verdict = judge.verdict(puzzle.part, steps)
  entry = Entry { steps, at: tx.now }
  key = (tx.user_id, day)
  improves = if state.entries.get(key) is some(best) { entry.score() < best.score() } else { true }
  is_new_best = verdict is :formed and puzzle.is_open(tx.now) and improves
  if is_new_best { state.entries.put(key, entry) }
  Submitted { verdict, is_new_best }
}
