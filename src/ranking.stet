// Keeps each player's best solution of the day, and ranks them.
part proofs/ranking

import time { Date }
import server/saved_state { Tx }
import server/store
import ./judge { Verdict }
import ./paging { Page }
import ./sequence { Score, Step, is_as_good }
import ./state { Entry, State }

pub data Submitted { verdict: Verdict, is_new_best: Bool }

// Judges the steps, and enters them for the player who's making the change if they're the best that
// they've sent while the day is open.
pub fn submit(edit state: State, tx: Tx, day: Date, steps: [Step]) -> Submitted {
  claim state.puzzles.get(day) is some(puzzle)
    and result.verdict == judge.verdict(puzzle.part, steps)

  // A solution that's sent in time is never lost: the player is left with one that's as good.
  claim if state.puzzles.get(day) is some(puzzle)
      and not puzzle.is_closed
      and puzzle.opens <= tx.now < puzzle.closes
      and judge.verdict(puzzle.part, steps) is :formed {
    state.entries.get((tx.user_id, day)) is some(kept)
      and is_as_good(kept.score(), sequence.score(steps))
  }

  // Nor does any try leave them worse off.
  claim if (old state).entries.get((tx.user_id, day)) is some(had) {
    state.entries.get((tx.user_id, day)) is some(kept) and is_as_good(kept.score(), had.score())
  }

  puzzle = state.puzzles.get(day) else panic("the caller has found the day's puzzle")
  verdict = judge.verdict(puzzle.part, steps)
  entry = Entry { steps, at: tx.now }
  key = (tx.user_id, day)
  improves = if state.entries.get(key) is some(best) { entry.score() < best.score() } else { true }
  is_new_best = verdict is :formed and puzzle.is_open(tx.now) and improves
  if is_new_best { state.entries.put(key, entry) }
  Submitted { verdict, is_new_best }
}

// The entry under `key` is that day's, and has fewer flips, or as many and fewer tool changes.
spec fn beats(state: State, key: (Text, Date), day: Date, flips: Int, tool_changes: Int) -> Bool {
  key.1 == day
    and state.entries.row(key) is some(entry)
    and (entry.score().flips < flips
      or (entry.score().flips == flips and entry.score().tool_changes < tool_changes))
}

// A player has one entry a day, so this counts players.
spec fn players_ahead(state: State, day: Date, flips: Int, tool_changes: Int) -> Int {
  state.entries.contents().keys().count(key => beats(state, key, day, flips, tool_changes))
}

// The store's counts stop here, far beyond what fits in memory.
spec fn is_countable(state: State) -> Bool { state.entries.contents().size() <= 1 << 50 }

// One more than the number of players who did better that day, so ranks go 1, 1, 3.
pub fn rank(state: State, day: Date, score: Score) -> Int {
  claim if is_countable(state) {
    result == 1 + players_ahead(state, day, score.flips, score.tool_changes)
  }

  var ahead = 0
  for flips in 0..score.flips {
    invariant if is_countable(state) { ahead == players_ahead(state, day, flips, 0) }

    proof one_more_flip(state, day, flips)
    ahead += state.entries.count_by(it => it.flips, (day, flips))
  }

  for tool_changes in 0..score.tool_changes {
    invariant if is_countable(state) {
      ahead == players_ahead(state, day, score.flips, tool_changes)
    }

    proof one_more_tool_change(state, day, score.flips, tool_changes)
    ahead += state.entries.count_by(it => it.counts, (day, score.flips, tool_changes))
  }

  1 + ahead
}

// A player's entry ranks ahead of any worse score.
pub proof fn better_ranks_ahead(state: State, player: Text, day: Date, entry: Entry, worse: Score) {
  require is_countable(state), state.entries.row((player, day)) == some(entry)
  require not is_as_good(worse, entry.score())
  claim rank(state, day, entry.score()) < rank(state, day, worse)
}

pub fn player_count(state: State, day: Date) -> Int {
  state.entries.all_by(it => it.standing).under(day).count()
}

// Anyone may see a place, so it has no steps while they could be copied into the ranking.
pub data Place { rank: Int, player_id: Text, score: Score, steps: List<Step>? }

// The score is that of the player's entry for the day. So are the steps once the day is closed, and
// until then there are none.
spec fn is_own(state: State, day: Date, place: Place) -> Bool {
  state.entries.row((place.player_id, day)) is some(entry)
    and place.score == entry.score()
    and if state.puzzles.row(day) is some(puzzle) and puzzle.is_closed {
      place.steps == some(entry.steps)
    } else {
      place.steps is none
    }
}

pub fn places(state: State, day: Date, wanted: Page) -> store.Page<Place> {
  // A rank doesn't depend on the player, the time or the page.
  claim every place in result.items { place.rank == rank(state, day, place.score) }
  claim every a in result.items {
    every b in result.items {
      if a.score == b.score { a.rank == b.rank }
    }
  }

  claim every place in result.items { is_own(state, day, place) }

  // Whatever the clock says, steps that are out can't be copied into the ranking.
  claim every place in result.items {
    every now: Moment {
      place.steps is none or (state.puzzles.row(day) is some(puzzle) and not puzzle.is_open(now))
    }
  }

  // This goes by the saved close and not by the clock, which could be set back.
  shows_steps = state.puzzles.get(day) is some(puzzle) and puzzle.is_closed
  entries = state.entries.all_by(it => it.standing).under(day)
  page = entries.page(wanted.from, wanted.limit, (key, entry) => (key, entry))
  prove every item in page.items { state.entries.row(item.0) == some(item.1) }

  // Ties are listed together, so a page needs only a few ranks counted.
  var items = List<Place>()
  for ((player_id, entry_day), entry) in page.items {
    invariant every place in items { is_own(state, day, place) }

    if entry_day != day { panic("the index has each entry under its own day") }
    score = entry.score()
    place_rank = if items.last() is some(above) and above.score == score {
      above.rank
    } else {
      rank(state, day, score)
    }

    steps = if shows_steps { some(entry.steps) } else { none }
    items.push(Place { rank: place_rank, player_id, score, steps })
  }

  store.Page { items, next: page.next }
}
