// Keeps each player's best solution of the day, and ranks them.
import time { Date }
import server/saved_state { Tx }
import server/store
import ./judge { Verdict }
import ./paging { Page }
import ./sequence { Score, Step }
import ./state { Entry, State }

pub data Submitted { verdict: Verdict, is_new_best: Bool }

spec fn is_as_good(a: Score, b: Score) -> Bool {
  a.flips < b.flips or (a.flips == b.flips and a.tool_changes <= b.tool_changes)
}

// Judges the steps, and enters them for the player who's making the change if they're the best that
// they've sent while the day is open.
pub fn submit(edit state: State, tx: Tx, day: Date, steps: [Step]) -> Submitted {
  // A solution that's sent in time is never lost: the player is left with one that's as good.
  claim if state.puzzles.get(day) is some(puzzle)
      and not puzzle.is_closed
      and puzzle.opens <= tx.now < puzzle.closes
      and judge.verdict(puzzle.part, steps) is :formed {
    state.entries.get((tx.user_id, day)) is some(kept)
      and is_as_good(kept.score(), sequence.score(steps))
  }

  // Nor does any try leave them worse off.
  claim if (old state).entries.get((tx.user_id, day)) is some(had) {
    state.entries.get((tx.user_id, day)) is some(kept) and is_as_good(kept.score(), had.score())
  }

  puzzle = state.puzzles.get(day) else panic("the caller has found the day's puzzle")
  verdict = judge.verdict(puzzle.part, steps)
  entry = Entry { steps, at: tx.now }
  key = (tx.user_id, day)
  improves = if state.entries.get(key) is some(best) { entry.score() < best.score() } else { true }
  is_new_best = verdict is :formed and puzzle.is_open(tx.now) and improves
  if is_new_best { state.entries.put(key, entry) }
  Submitted { verdict, is_new_best }
}

// One more than the number of players who did better that day, so ranks go 1, 1, 3.
pub fn rank(state: State, day: Date, score: Score) -> Int {
  1 + state.entries.all_by(it => it.standing).under(day).before((day, score)).count()
}

pub fn player_count(state: State, day: Date) -> Int {
  state.entries.all_by(it => it.standing).under(day).count()
}

// It has no steps, since anyone may see it.
pub data Place { rank: Int, player_id: Text, score: Score }

pub fn places(state: State, day: Date, wanted: Page) -> store.Page<Place> {
  // A rank doesn't depend on the player, the time or the page.
  claim every place in result.items { place.rank == rank(state, day, place.score) }
  claim every a in result.items {
    every b in result.items {
      if a.score == b.score { a.rank == b.rank }
    }
  }

  entries = state.entries.all_by(it => it.standing).under(day)
  entries.page(wanted.from, wanted.limit, ((player_id, _), entry) => {
    Place { rank: rank(state, day, entry.score()), player_id, score: entry.score() }
  })
}
