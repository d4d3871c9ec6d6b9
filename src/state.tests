// These tests break each rule in `State.rules` on purpose. The routes never do, so nothing else
// would notice if a rule were weakened or removed.
import server/members
import ./designer { Design }
import ./machine { Punch }
import ./part { Part }
import ./samples { deep_channel, march, step, zed, zed_booking }

const opens = Moment.from_ms(1_000_000)
const closes = opens + 24h
const early = opens - 1ms

fn zed_puzzle(solution: [Step] = [step(1), step(2, :bottom)]) -> Puzzle {
  Puzzle(Design { part: zed(), solution }, opens, closes)
}

// It's the only one here that isn't a zed.
fn angle_puzzle() -> Puzzle {
  Puzzle(
    Design { part: Part { flanges: [40, 40], bends: [90] }, solution: [step(1)] },
    opens,
    closes,
  )
}

// It makes the zed with one flip, and with a tool change unless `punch` is the straight one.
fn zed_entry(punch: Punch) -> Entry {
  Entry { steps: [step(1), step(2, :bottom, :start, punch)], at: opens }
}

// The first day's puzzle is open, and the second's has been closed. Ann has solved the first with a
// tool change, and Bo without.
fn two_days() -> State {
  var state = State {}
  state.puzzles.insert(march(1), zed_puzzle())
  state.puzzles.insert(march(2), zed_puzzle().closed())
  state.entries.insert(("ann", march(1)), zed_entry(:acute))
  state.entries.insert(("bo", march(1)), zed_entry(:straight))
  state
}

// As in `two_days`, but the first two puzzles are booked, and so are a third, which nobody has
// solved, and a fourth day, which has no puzzle yet.
fn booked_days() -> State {
  var state = two_days()
  for number in 1..=4 { state.bookings.insert(march(number), zed_booking()) }
  booked = Puzzle.booked(zed_booking(), opens, closes)
  state.puzzles.put(march(1), booked)
  state.puzzles.put(march(2), booked.closed())
  state.puzzles.put(march(3), booked)
  state
}

// Who makes a change, and when. A job's `user_id` is empty.
fn by(user_id: Str, now: Moment) -> Tx { saved_state.fake_tx(user_id, now) }

fn by_instructor(now: Moment) -> Tx { saved_state.fake_tx("somebody", now, instructor.role) }

table Rule         | wording: Str {
  can_be_made      | "a part is saved only with a sequence that makes it"
  fixed_once_begun | "a day that has begun never changes, except to close"
  same_hours       | "a day keeps its puzzle's hours"
  only_instructor  | "only the instructor changes a booking or replaces a puzzle"
  as_booked        | "a day's puzzle is the one that's booked, if any is"
  new_invention    | "an invented part is no other day's"
  closes_on_time   | "a puzzle doesn't close early"
  own_entries      | "a player can change only their own entries"
  earned_entry     | "an entry makes its day's part, while that's open"
  better_entry     | "an entry is replaced only by a better one"
  entry_stays      | "an entry is deleted only once its player's account is"
  solved_day_stays | "a day that was solved is never forgotten"
}

// The first rule that the change breaks.
fn broken_rule(before: State, take tx: Tx, change: fn(edit State)) -> Rule? {
  var after = copy before
  change(edit after)
  saved_state.run_rules(before, after, edit tx)
  wording = (try tx.broken_rule).text()
  Rule.all.first_where(it => it.wording == wording) else panic("each rule is in the table")
}

// The first rule that's broken by giving a day in March this puzzle.
fn put_puzzle(before: State, take tx: Tx, number: Int, puzzle: Puzzle) -> Rule? {
  broken_rule(before, tx, state => state.puzzles.put(march(number), puzzle))
}

test "a part is saved only with a sequence that makes it" {
  expect put_puzzle(two_days(), by("", opens), 3, angle_puzzle()) is none

  unfinished = Puzzle(Design { part: deep_channel(), solution: [step(1)] }, opens, closes)
  striking = Puzzle(Design { part: deep_channel(), solution: [step(1), step(2)] }, opens, closes)
  expect put_puzzle(two_days(), by("", opens), 3, each(unfinished, striking)) == :can_be_made
}

test "nobody else changes a puzzle, except to close it" {
  (days, other) = (two_days(), zed_puzzle([step(2, :bottom), step(1)]))
  expect put_puzzle(days, by("", opens), 1, other) == :fixed_once_begun
  expect put_puzzle(days, by("", closes), 1, other.closed()) == :fixed_once_begun
  expect put_puzzle(days, by("", opens), 2, zed_puzzle()) == :fixed_once_begun
  expect broken_rule(days, by("", closes), state => state.puzzles.remove(march(2)))
    == :fixed_once_begun

  var waiting = State {}
  waiting.puzzles.insert(march(1), zed_puzzle())
  expect put_puzzle(waiting, by("", early), 1, other) == :only_instructor
}

test "a puzzle doesn't close early" {
  (days, closed) = (two_days(), zed_puzzle().closed())
  expect put_puzzle(days, by("", closes), 1, closed) is none
  expect put_puzzle(days, by("", closes - 1ms), 1, closed) == :closes_on_time
  expect put_puzzle(days, by("", opens), 3, angle_puzzle().closed()) == :closes_on_time
}

fn State.rebook(edit self, number: Int, booking: Booking) {
  @bookings.put(march(number), booking)
  if @puzzles.has(march(number)) {
    @puzzles.put(march(number), Puzzle.booked(booking, opens, closes))
  }
}

fn retitled() -> Booking { Booking { ..zed_booking(), title: "Step" } }

test "only the instructor changes a booking" {
  (days, number) = (booked_days(), each(3, 4, 5))
  expect broken_rule(days, by_instructor(early), state => state.rebook(number, retitled())) is none
  expect broken_rule(days, by("ann", early), state => state.rebook(number, retitled()))
    == :only_instructor
  expect broken_rule(days, by("ann", early), state => state.bookings.remove(march(4)))
    == :only_instructor
}

test "a part is booked, or replaces another, only with a sequence that makes it" {
  (days, unfinished) = (booked_days(), Booking { ..zed_booking(), solution: [step(1)] })
  expect broken_rule(days, by_instructor(early), state => state.rebook(4, unfinished))
    == :can_be_made
  expect broken_rule(days, by_instructor(early), state => {
    state.bookings.remove(march(3))
    state.puzzles.put(march(3), zed_puzzle([step(1)]))
  }) == :can_be_made
}

test "not even the instructor changes a day that's solved, closed or past its morning" {
  (number, now) = each((1, early), (2, early), (3, opens))
  changed = each(
    retitled(),
    Booking { ..zed_booking(), lesson: none },
    Booking { ..zed_booking(), working_orders: 1 },
    Booking { ..zed_booking(), part: Part { ..zed(), flanges: [40, 40, 41] } },
  )

  expect broken_rule(booked_days(), by_instructor(now), state => state.rebook(number, changed))
    == :fixed_once_begun
}

test "a waiting puzzle keeps its hours, and doesn't go away" {
  (later_opens, later_closes) = each((opens + 1h, closes), (opens, closes + 1h))
  (days, moved) = (booked_days(), Puzzle.booked(zed_booking(), later_opens, later_closes))
  expect put_puzzle(days, by_instructor(early), 3, moved) == :same_hours
  expect broken_rule(days, by_instructor(early), state => state.puzzles.remove(march(3)))
    == :same_hours
}

test "a day's puzzle is the one that's booked, if any is" {
  (days, booked) = (booked_days(), Puzzle.booked(zed_booking(), opens, closes))
  expect put_puzzle(days, by("", early), 4, booked) is none
  expect put_puzzle(days, by("", early), 4, zed_puzzle()) == :as_booked
  expect put_puzzle(days, by("", early), 5, booked) == :as_booked
  expect broken_rule(days, by_instructor(early), state => state.bookings.put(march(3), retitled()))
    == :as_booked
  expect broken_rule(days, by_instructor(early), state => state.bookings.remove(march(3)))
    == :as_booked
}

test "an invented part is no other day's, though a booking may be one that's waiting" {
  days = booked_days()
  booking = Booking { ..zed_booking(), part: angle_puzzle().part, solution: [step(1)] }
  expect put_puzzle(days, by("", early), 5, angle_puzzle()) is none
  expect put_puzzle(days, by("", early), 5, zed_puzzle()) == :new_invention
  expect broken_rule(days, by_instructor(early), state => {
    state.puzzles.insert(march(5), angle_puzzle())
    state.bookings.insert(march(6), booking)
  }) == :new_invention

  var waiting = State {}
  waiting.puzzles.insert(march(5), angle_puzzle())
  expect broken_rule(waiting, by_instructor(early), state => {
    state.bookings.insert(march(6), booking)
    state.puzzles.insert(march(6), Puzzle.booked(booking, opens, closes))
  }) is none
}

// The first rule that's broken by giving a player this entry, in `two_days`.
fn put_entry(take tx: Tx, player: Str, number: Int, entry: Entry) -> Rule? {
  broken_rule(two_days(), tx, state => state.entries.put((player, march(number)), entry))
}

fn State.remove_anns_entry(edit self) {
  @entries.remove(("ann", march(1)))
  @days_with_leavers.put(march(1), ())
}

test "a player can change only their own entries" {
  improved = zed_entry(:straight)
  expect put_entry(by("ann", opens), "ann", 1, improved) is none
  expect put_entry(by("bo", opens), "ann", 1, improved) == :own_entries
  expect broken_rule(two_days(), by("bo", opens), State.remove_anns_entry) == :own_entries
}

test "an entry makes its day's part, while that's open" {
  (good, unfinished) = (zed_entry(:straight), Entry { steps: [step(1)], at: opens })
  expect put_entry(by("cy", closes - 1ms), "cy", 1, good) is none
  expect put_entry(by("cy", each(early, closes)), "cy", 1, good) == :earned_entry
  expect put_entry(by("cy", opens), "cy", each(2, 3), good) == :earned_entry
  expect put_entry(by("cy", opens), "cy", 1, unfinished) == :earned_entry
}

test "an entry is replaced only by a better one" {
  player = each("ann", "bo")
  expect put_entry(by(player, opens), player, 1, zed_entry(:gooseneck)) == :better_entry
}

test "an entry is deleted only once its player's account is" {
  now = each(opens, closes)
  var tx = by("", now), days = two_days()
  cy = members.add_account(edit tx, "cy", members.no_password(), database).id
  saved_state.act_as(edit tx, cy)
  days.entries.insert((cy, march(1)), zed_entry(:straight))
  expect broken_rule(days, tx, state => state.entries.remove((cy, march(1)))) == :entry_stays

  // Ann has no account.
  expect broken_rule(two_days(), by("ann", now), State.remove_anns_entry) is none
}

test "a day that was solved is never forgotten" {
  var days = two_days()
  expect broken_rule(days, by("ann", opens), state => state.entries.remove(("ann", march(1))))
    == :solved_day_stays

  days.days_with_leavers.put(march(1), ())
  expect broken_rule(days, by("", opens), state => state.days_with_leavers.remove(march(1)))
    == :solved_day_stays
}

test "a removed member's entries are deleted, and nobody else's are" {
  var state = two_days(), tx = by("ann", opens)
  state.remove_member(edit tx, "ann")
  expect state.entries.all().keys() == [("bo", march(1))]
}
