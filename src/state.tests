// These tests break each rule in `State.rules` on purpose. The routes never do, so nothing else
// would notice if a rule were weakened or removed.
import server/members
import ./designer { Design }
import ./machine { Punch }
import ./part { Part }
import ./samples { deep_channel, march, step, zed, zed_booking }

const opens = Moment.from_ms(1_000_000)
const closes = opens + 24h

fn zed_puzzle(solution: [Step] = [step(1), step(2, :bottom)]) -> Puzzle {
  Puzzle(Design { part: zed(), solution }, opens, closes)
}

// It's the only one here that isn't a zed.
fn angle_puzzle() -> Puzzle {
  Puzzle(
    Design { part: Part { flanges: [40, 40], bends: [90] }, solution: [step(1)] },
    opens,
    closes,
  )
}

// It makes the zed with one flip, and with a tool change unless `punch` is the straight one.
fn zed_entry(punch: Punch) -> Entry {
  Entry { steps: [step(1), step(2, :bottom, :start, punch)], at: opens }
}

// The first day's puzzle is open, and the second's has been closed. Ann has solved the first with a
// tool change, and Bo without.
fn two_days() -> State {
  var state = State {}
  state.puzzles.insert(march(1), zed_puzzle())
  state.puzzles.insert(march(2), zed_puzzle().closed())
  state.entries.insert(("ann", march(1)), zed_entry(:acute))
  state.entries.insert(("bo", march(1)), zed_entry(:straight))
  state
}

fn is_allowed(user_id: Str, now: Moment, make_edit: fn(edit State)) -> Bool {
  before = two_days()
  var after = copy before, tx = saved_state.fake_tx(user_id, now)
  make_edit(edit after)
  saved_state.run_rules(before, after, edit tx)
  tx.broken_rule is none
}

test "a part is saved only with a sequence that makes it" {
  expect is_allowed("", opens, state => state.puzzles.insert(march(3), angle_puzzle()))

  unfinished = Puzzle(Design { part: deep_channel(), solution: [step(1)] }, opens, closes)
  expect not is_allowed("", opens, state => state.puzzles.insert(march(3), unfinished))

  striking = Puzzle(Design { part: deep_channel(), solution: [step(1), step(2)] }, opens, closes)
  expect not is_allowed("", opens, state => state.puzzles.insert(march(3), striking))
}

test "nobody else changes a puzzle, except to close it" {
  other = zed_puzzle([step(2, :bottom), step(1)])
  expect not is_allowed("", opens, state => state.puzzles.put(march(1), other))
  expect not is_allowed("", closes, state => state.puzzles.put(march(1), other.closed()))
  expect not is_allowed("", closes, state => state.puzzles.remove(march(2)))
  expect not is_allowed("", opens, state => state.puzzles.put(march(2), zed_puzzle()))

  var waiting = State {}, tx = saved_state.fake_tx("", opens - 1ms)
  waiting.puzzles.insert(march(1), zed_puzzle())
  var replaced = copy waiting
  replaced.puzzles.put(march(1), other)
  saved_state.run_rules(waiting, replaced, edit tx)
  expect tx.broken_rule is not none
}

test "a puzzle doesn't close early" {
  closed = zed_puzzle().closed()
  expect is_allowed("", closes, state => state.puzzles.put(march(1), closed))
  expect not is_allowed("", closes - 1ms, state => state.puzzles.put(march(1), closed))
  expect not is_allowed("", opens, state => state.puzzles.insert(march(3), angle_puzzle().closed()))
}

// As in `two_days`, but the first two puzzles are booked, and so are a third, which nobody has
// solved, and a fourth day, which has no puzzle yet.
fn booked_days() -> State {
  var state = two_days()
  for number in 1..=4 { state.bookings.insert(march(number), zed_booking()) }
  booked = Puzzle.booked(zed_booking(), opens, closes)
  state.puzzles.put(march(1), booked)
  state.puzzles.put(march(2), booked.closed())
  state.puzzles.put(march(3), booked)
  state
}

// The name of the rule that's broken, or "" if none is.
fn broken_rule(role: Int, now: Moment, make_edit: fn(edit State)) -> Text {
  before = booked_days()
  var after = copy before, tx = saved_state.fake_tx("somebody", now, role)
  make_edit(edit after)
  saved_state.run_rules(before, after, edit tx)
  tx.broken_rule?.text() else ""
}

const early = opens - 1ms

fn State.rebook(edit self, number: Int, booking: Booking) {
  @bookings.put(march(number), booking)
  if @puzzles.has(march(number)) {
    @puzzles.put(march(number), Puzzle.booked(booking, opens, closes))
  }
}

fn retitled() -> Booking { Booking { ..zed_booking(), title: "Step" } }

test "only the instructor changes a booking" {
  number = each(3, 4, 5)
  expect broken_rule(instructor.role, early, state => state.rebook(number, retitled())) == ""
  expect broken_rule(0, early, state => state.rebook(number, retitled())).starts_with("only the")
  expect broken_rule(0, early, state => state.bookings.remove(march(4))).starts_with("only the")
}

test "a part is booked, or replaces another, only with a sequence that makes it" {
  unfinished = Booking { ..zed_booking(), solution: [step(1)] }
  expect broken_rule(instructor.role, early, state => state.rebook(4, unfinished))
    == "a part is saved only with a sequence that makes it"
  expect broken_rule(instructor.role, early, state => {
    state.bookings.remove(march(3))
    state.puzzles.put(march(3), zed_puzzle([step(1)]))
  }) == "a part is saved only with a sequence that makes it"
}

test "not even the instructor changes a day that's solved, closed or past its morning" {
  (number, now) = each((1, early), (2, early), (3, opens))
  changed = each(
    retitled(),
    Booking { ..zed_booking(), lesson: none },
    Booking { ..zed_booking(), working_orders: 1 },
    Booking { ..zed_booking(), part: Part { ..zed(), flanges: [40, 40, 41] } },
  )

  expect broken_rule(instructor.role, now, state => state.rebook(number, changed))
    == "a day that has begun never changes, except to close"
}

test "a waiting puzzle keeps its hours, and doesn't go away" {
  (later_opens, later_closes) = each((opens + 1h, closes), (opens, closes + 1h))
  moved = Puzzle.booked(zed_booking(), later_opens, later_closes)
  expect broken_rule(instructor.role, early, state => state.puzzles.put(march(3), moved))
    == "a day keeps its puzzle's hours"
  expect broken_rule(instructor.role, early, state => state.puzzles.remove(march(3)))
    == "a day keeps its puzzle's hours"
}

test "a day's puzzle is the one that's booked, if any is" {
  (role, rule) = (instructor.role, "a day's puzzle is the one that's booked, if any is")
  booked = Puzzle.booked(zed_booking(), opens, closes)
  expect broken_rule(0, early, state => state.puzzles.insert(march(4), booked)) == ""
  expect broken_rule(0, early, state => state.puzzles.insert(march(4), zed_puzzle())) == rule
  expect broken_rule(0, early, state => state.puzzles.insert(march(5), booked)) == rule
  expect broken_rule(role, early, state => state.bookings.put(march(3), retitled())) == rule
  expect broken_rule(role, early, state => state.bookings.remove(march(3))) == rule
}

test "an invented part is no other day's, though a booking may be one that's waiting" {
  (role, rule) = (instructor.role, "an invented part is no other day's")
  booking = Booking { ..zed_booking(), part: angle_puzzle().part, solution: [step(1)] }
  expect broken_rule(0, early, state => state.puzzles.insert(march(5), angle_puzzle())) == ""
  expect broken_rule(0, early, state => state.puzzles.insert(march(5), zed_puzzle())) == rule
  expect broken_rule(role, early, state => {
    state.puzzles.insert(march(5), angle_puzzle())
    state.bookings.insert(march(6), booking)
  }) == rule

  var before = State {}, tx = saved_state.fake_tx("", early, role)
  before.puzzles.insert(march(5), angle_puzzle())
  var after = copy before
  after.bookings.insert(march(6), booking)
  after.puzzles.insert(march(6), Puzzle.booked(booking, opens, closes))
  saved_state.run_rules(before, after, edit tx)
  expect tx.broken_rule is none
}

test "a player can change only their own entries" {
  improved = zed_entry(:straight)
  expect is_allowed("ann", opens, state => state.entries.put(("ann", march(1)), improved))
  expect not is_allowed("bo", opens, state => state.entries.put(("ann", march(1)), improved))
  expect not is_allowed("bo", opens, state => {
    state.entries.remove(("ann", march(1)))
    state.days_with_leavers.put(march(1), ())
  })
}

test "an entry makes its day's part, while that's open" {
  good = zed_entry(:straight)
  expect is_allowed("cy", closes - 1ms, state => state.entries.put(("cy", march(1)), good))
  expect not is_allowed(
    "cy",
    each(opens - 1ms, closes),
    state => state.entries.put(("cy", march(1)), good),
  )
  expect not is_allowed("cy", opens, state => state.entries.put(("cy", march(each(2, 3))), good))

  unfinished = Entry { steps: [step(1)], at: opens }
  expect not is_allowed("cy", opens, state => state.entries.put(("cy", march(1)), unfinished))
}

test "an entry is replaced only by a better one" {
  other = zed_entry(:gooseneck)
  expect not is_allowed("ann", opens, state => state.entries.put(("ann", march(1)), other))
  expect not is_allowed("bo", opens, state => state.entries.put(("bo", march(1)), other))
}

test "an entry is deleted only once its player's account is" {
  var tx = saved_state.fake_tx("", each(opens, closes)), before = two_days()
  cy = members.add_account(edit tx, "cy", members.no_password(), database).id
  saved_state.act_as(edit tx, cy)
  before.entries.insert((cy, march(1)), zed_entry(:straight))
  var after = copy before
  after.entries.remove((cy, march(1)))
  saved_state.run_rules(before, after, edit tx)
  expect tx.broken_rule?.text() == "an entry is deleted only once its player's account is"

  // Ann has no account.
  expect is_allowed("ann", tx.now, state => {
    state.entries.remove(("ann", march(1)))
    state.days_with_leavers.put(march(1), ())
  })
}

test "a day that was solved is never forgotten" {
  expect not is_allowed("ann", opens, state => state.entries.remove(("ann", march(1))))

  var before = two_days(), tx = saved_state.fake_tx("", opens)
  before.days_with_leavers.put(march(1), ())
  var after = copy before
  after.days_with_leavers.remove(march(1))
  saved_state.run_rules(before, after, edit tx)
  expect tx.broken_rule?.text() == "a day that was solved is never forgotten"
}

test "a removed member's entries are deleted, and nobody else's are" {
  var state = two_days(), tx = saved_state.fake_tx("ann", opens)
  state.remove_member(edit tx, "ann")
  expect state.entries.all().keys() == [("bo", march(1))]
}
