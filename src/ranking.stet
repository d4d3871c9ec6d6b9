// Keeps each player's best solution of the day, and ranks them.
import time { Date }
import server/saved_state { Tx }
import server/store
import ./judge { Verdict }
import ./paging { Page }
import ./sequence { Score, Step }
import ./state { Entry, State }

pub data Submitted { verdict: Verdict, is_new_best: Bool }

// Judges the steps, and enters them for the player who's making the change if they're the best that
// they've sent while the day is open.
pub fn submit(edit state: State, tx: Tx, day: Date, steps: [Step]) -> Submitted {
  puzzle = state.puzzles.get(day) else panic("the caller has found the day's puzzle")
  verdict = judge.verdict(puzzle.part, steps)
  entry = Entry { steps, at: tx.now }
  key = (tx.user_id, day)
  improves = if state.entries.get(key) is some(best) { entry.score() < best.score() } else { true }
  is_new_best = verdict is :formed and puzzle.is_open(tx.now) and improves
  if is_new_best { state.entries.put(key, entry) }
  Submitted { verdict, is_new_best }
}

// One more than the number of players who did better that day, so ranks go 1, 1, 3.
pub fn rank(state: State, day: Date, score: Score) -> Int {
  1 + state.entries.all_by(it => it.standing).under(day).before((day, score)).count()
}

pub fn player_count(state: State, day: Date) -> Int {
  state.entries.all_by(it => it.standing).under(day).count()
}

// It has no steps, since anyone may see it.
pub data Place { rank: Int, player_id: Text, score: Score }

pub fn places(state: State, day: Date, wanted: Page) -> store.Page<Place> {
  entries = state.entries.all_by(it => it.standing).under(day)
  entries.page(wanted.from, wanted.limit, ((player_id, _), entry) => {
    Place { rank: rank(state, day, entry.score()), player_id, score: entry.score() }
  })
}
