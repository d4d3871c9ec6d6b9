// These tests break each rule in `State.rules` on purpose. The routes never do, so nothing else
// would notice if a rule were weakened or removed.
import server/members
import ./designer { Design }
import ./machine { Punch }
import ./samples { deep_channel, step, zed }

const opens = Moment.from_ms(1_000_000)
const closes = opens + 24h

fn day(number: Int) -> Date { Date.of(2027, 3, number) else panic("that's a date") }

fn zed_puzzle(solution: [Step] = [step(1), step(2, :bottom)]) -> Puzzle {
  Puzzle(Design { part: zed(), solution }, opens, closes)
}

// It makes the zed with one flip, and with a tool change unless `punch` is the straight one.
fn zed_entry(punch: Punch) -> Entry {
  Entry { steps: [step(1), step(2, :bottom, :start, punch)], at: opens }
}

// The first day's puzzle is open, and the second's has been closed. Ann has solved the first with a
// tool change, and Bo without.
fn two_days() -> State {
  var state = State {}
  state.puzzles.insert(day(1), zed_puzzle())
  state.puzzles.insert(day(2), zed_puzzle().closed())
  state.entries.insert(("ann", day(1)), zed_entry(:acute))
  state.entries.insert(("bo", day(1)), zed_entry(:straight))
  state
}

fn is_allowed(user_id: Str, now: Moment, make_edit: fn(edit State)) -> Bool {
  before = two_days()
  var after = copy before, tx = saved_state.fake_tx(user_id, now)
  make_edit(edit after)
  saved_state.run_rules(before, after, edit tx)
  tx.broken_rule is none
}

test "a part is saved only with a sequence that makes it" {
  expect is_allowed("", opens, state => state.puzzles.insert(day(3), zed_puzzle()))
  expect not is_allowed("", opens, state => state.puzzles.insert(day(3), zed_puzzle([step(1)])))

  striking = Puzzle(Design { part: deep_channel(), solution: [step(1), step(2)] }, opens, closes)
  expect not is_allowed("", opens, state => state.puzzles.insert(day(3), striking))
}

test "a puzzle never changes, except to close" {
  other = zed_puzzle([step(2, :bottom), step(1)])
  expect not is_allowed("", opens, state => state.puzzles.put(day(1), other))
  expect not is_allowed("", closes, state => state.puzzles.put(day(1), other.closed()))
  expect not is_allowed("", closes, state => state.puzzles.remove(day(2)))
  expect not is_allowed("", opens, state => state.puzzles.put(day(2), zed_puzzle()))
}

test "a puzzle doesn't close early" {
  closed = zed_puzzle().closed()
  expect is_allowed("", closes, state => state.puzzles.put(day(1), closed))
  expect not is_allowed("", closes - 1ms, state => state.puzzles.put(day(1), closed))
  expect not is_allowed("", opens, state => state.puzzles.insert(day(3), closed))
}

test "a player can change only their own entries" {
  improved = zed_entry(:straight)
  expect is_allowed("ann", opens, state => state.entries.put(("ann", day(1)), improved))
  expect not is_allowed("bo", opens, state => state.entries.put(("ann", day(1)), improved))
  expect not is_allowed("bo", opens, state => state.entries.remove(("ann", day(1))))
}

test "an entry makes its day's part, while that's open" {
  good = zed_entry(:straight)
  expect is_allowed("cy", closes - 1ms, state => state.entries.put(("cy", day(1)), good))
  expect not is_allowed(
    "cy",
    each(opens - 1ms, closes),
    state => state.entries.put(("cy", day(1)), good),
  )
  expect not is_allowed("cy", opens, state => state.entries.put(("cy", day(each(2, 3))), good))

  unfinished = Entry { steps: [step(1)], at: opens }
  expect not is_allowed("cy", opens, state => state.entries.put(("cy", day(1)), unfinished))
}

test "an entry is replaced only by a better one" {
  other = zed_entry(:gooseneck)
  expect not is_allowed("ann", opens, state => state.entries.put(("ann", day(1)), other))
  expect not is_allowed("bo", opens, state => state.entries.put(("bo", day(1)), other))
}

test "an entry is deleted only once its player's account is" {
  var tx = saved_state.fake_tx("", each(opens, closes)), before = two_days()
  cy = members.add_account(edit tx, "cy", members.no_password(), database).id
  saved_state.act_as(edit tx, cy)
  before.entries.insert((cy, day(1)), zed_entry(:straight))
  var after = copy before
  after.entries.remove((cy, day(1)))
  saved_state.run_rules(before, after, edit tx)
  expect tx.broken_rule?.text() == "an entry is deleted only once its player's account is"

  // Ann has no account.
  expect is_allowed("ann", tx.now, state => state.entries.remove(("ann", day(1))))
}

test "a removed member's entries are deleted, and nobody else's are" {
  var state = two_days(), tx = saved_state.fake_tx("ann", opens)
  state.remove_member(edit tx, "ann")
  expect state.entries.all().keys() == [("bo", day(1))]
}
