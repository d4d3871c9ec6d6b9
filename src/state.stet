// The stored data. Rows are kept in memory, and each change is synced to a log on disk before its
// response is sent. `State.rules`, at the end, lists the rules that every change follows.
part state_rules

import time { Date }
import server/saved_state { Tx }
import server/store
import ./booking { Booking }
import ./instructor
import ./judge
import ./part { Part }
import ./puzzle { Puzzle }
import ./sequence { Score, Step }
import ./solver

pub data PuzzleIndexes { closes: store.Due }

pub PuzzleIndexes is store.Indexes<Date, Puzzle> {
  fn add_keys(edit self, _day: Date, puzzle: Puzzle) {
    if not puzzle.is_closed { @closes.add(puzzle.closes) }
  }
}

// A player's best solution of a day, and when they sent it. Its score is worked out from the steps
// and isn't stored, so the two can't disagree.
pub data Entry { steps: List<Step>, at: Moment }

pub fn Entry.score(self) -> Score { sequence.score(@steps) }

// `standing` has each day's entries together, from best to worst, and the earliest first in a tie.
// Ranks are counted from the other two, since a proof knows the count under a key and not that of a
// range.
pub data EntryIndexes {
  standing: store.Index<(Date, Score, Moment)>,
  flips: store.Index<(Date, Int)>,
  counts: store.Index<(Date, Int, Int)>,
}

pub EntryIndexes is store.Indexes<(Text, Date), Entry> {
  fn add_keys(edit self, key: (Text, Date), entry: Entry) {
    claim @standing.has((key.1, entry.score(), entry.at))
    claim @flips.has((key.1, entry.score().flips))
    claim @counts.has((key.1, entry.score().flips, entry.score().tool_changes))

    (day, score) = (key.1, entry.score())
    @standing.add((day, score, entry.at))
    @flips.add((day, score.flips))
    @counts.add((day, score.flips, score.tool_changes))
  }
}

// An entry's key is its player's id and its day. A booking is only for the instructor to see. It's
// copied into its day's puzzle when that's prepared, so `puzzles` has the same days and hours
// whether they're booked or not.
//
// `rules` and `remove_member` each list every table, so that a new one won't compile until you've
// decided what they should do about it.
pub type State {
  pub puzzles: store.Table<Date, Puzzle, store.InMemory, PuzzleIndexes> = store.Table(),
  pub entries: store.Table<(Text, Date), Entry, store.InMemory, EntryIndexes> = store.Table(),
  pub bookings: store.Table<Date, Booking> = store.Table(),

  // The days whose rankings have lost a player. Such a day has begun, even if nobody is left.
  pub days_with_leavers: store.Table<Date, ()> = store.Table(),

  // The health check adds a row here to see whether it can, and then removes it.
  pub trials: store.Table<Int, Text> = store.Table(),
}

pub State is store.Tables

pub const database = saved_state.Database<State>.new()

// Whether the day has a puzzle that has begun. Setting the clock back doesn't undo that for one
// that's closed or has been solved.
pub fn State.puzzle_has_begun(self, day: Date, now: Moment) -> Bool {
  claim if @puzzles.row(day) is some(puzzle) {
    if now >= puzzle.opens or puzzle.is_closed or @days_with_leavers.row(day) is not none { result }
  }

  claim every player: Text {
    if @puzzles.row(day) is not none and @entries.row((player, day)) is not none { result }
  }

  puzzle = @puzzles.get(day) else return false
  puzzle.is_published(now)
    or puzzle.is_closed
    or not @entries.all_by(it => it.standing).under(day).keys().is_empty()
    or @days_with_leavers.has(day)
}

// The days besides `day` that have this part: first those that it's booked for, and then those
// whose puzzle it is, published or waiting. `is_new_part` counts them all, and
// `schedule.other_day_of` only those that the instructor may know of.
pub fn State.other_days_with(self, part: Part, day: Date) -> List<Date> {
  claim every other: Date {
    result.has(other) == (other != day and @has_part(other, part))
  }

  var booked = List<Date>(), prepared = List<Date>()
  for row in @bookings.all() {
    invariant every other: Date {
      booked.has(other)
        == (not _rest.rows_left().has(other)
          and @bookings.row(other) is some(it)
          and it.part.is_same_as(part))
    }

    if row.value().part.is_same_as(part) { booked.push(row.key()) }
  }

  for row in @puzzles.all() {
    invariant every other: Date {
      prepared.has(other)
        == (not _rest.rows_left().has(other)
          and @puzzles.row(other) is some(it)
          and it.part.is_same_as(part))
    }

    if row.value().part.is_same_as(part) { prepared.push(row.key()) }
  }

  (booked + prepared).filter(it => it != day)
}

pub spec fn State.has_part(self, day: Date, part: Part) -> Bool {
  (@bookings.row(day) is some(booking) and booking.part.is_same_as(part))
    or (@puzzles.row(day) is some(puzzle) and puzzle.part.is_same_as(part))
}

// Whether no other day has this part, be it published, waiting or booked.
pub fn State.is_new_part(self, day: Date, part: Part) -> Bool {
  claim result == every other: Date { other == day or not @has_part(other, part) }

  @other_days_with(part, day).is_empty()
}

// Deletes a removed member's rows. The library calls it as that member.
pub fn State.remove_member(edit self, edit tx: Tx, _member_id: Str) {
  // Only `entries` has rows that are a player's. Those of `trials` are the health check's filler.
  State { puzzles: _, entries: _, bookings: _, days_with_leavers: _, trials: _ } = self

  if tx.members.get(tx.user_id) is not none { panic("their account is gone by now") }
  keys = @entries.all().under(tx.user_id).keys()
  for at, key in keys {
    invariant every done in keys[..at] { @days_with_leavers.row(done.1) is not none }

    @days_with_leavers.put(key.1, ())
  }

  _ = @entries.remove_range(:under(tx.user_id))
}

pub State is saved_state.Stored {
  keeps_members = true
  keeps_jobs = true

  // This runs after every change, whichever route or job made it. If a rule is broken, nothing is
  // saved. state_rules.stet has the logic of each.
  fn rules(before: State, after: State, edit tx: Tx) {
    // `trials` needs no rule, since nothing reads its rows.
    State { puzzles: _, entries: _, bookings: _, days_with_leavers: _, trials: _ } = after

    can_be_made = tx.keeps_rule(
      "a part is saved only with a sequence that makes it",
      parts_can_be_made(before, after),
    )
    proved require can_be_made

    is_fixed = tx.keeps_rule(
      "a day that has begun never changes, except to close",
      begun_days_stay(before, after, tx.now),
    )
    proved require is_fixed

    same_hours = tx.keeps_rule("a day keeps its puzzle's hours", hours_stay(before, after))
    proved require same_hours

    by_instructor = tx.keeps_rule(
      "only the instructor changes a booking or replaces a puzzle",
      tx.role >= instructor.role or only_adds_or_closes(before, after),
    )
    proved require by_instructor

    as_booked = tx.keeps_rule(
      "a day's puzzle is the one that's booked, if any is",
      puzzles_are_as_booked(before, after),
    )
    proved require as_booked

    is_new = tx.keeps_rule("an invented part is no other day's", inventions_are_new(before, after))
    proved require is_new

    on_time =
      tx.keeps_rule("a puzzle doesn't close early", closes_are_on_time(before, after, tx.now))
    proved require on_time

    only_own = tx.keeps_rule(
      "a player can change only their own entries",
      entries_are_own(before, after, tx.user_id),
    )
    proved require only_own

    is_earned = tx.keeps_rule(
      "an entry makes its day's part, while that's open",
      entries_are_earned(before, after, tx.now),
    )
    proved require is_earned

    improves =
      tx.keeps_rule("an entry is replaced only by a better one", entries_improve(before, after))
    proved require improves

    stays = tx.keeps_rule(
      "an entry is deleted only once its player's account is",
      entries_stay(before, after, tx),
    )
    proved require stays

    stays_begun =
      tx.keeps_rule("a day that was solved is never forgotten", solved_days_stay(before, after))
    proved require stays_begun

    // Nobody can beat a par. That's only proved, since checking it would take another search.
    if not tx.skips_proof {
      proved require booking_pars_are_best(before, after)
      proved require puzzle_pars_are_best(before, after)
    }
  }
}
