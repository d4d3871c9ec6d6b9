import tzdata
import ./designer { Design }
import ./samples { deep_channel, march, step, zed_booking }
import ./sequence { Step }
import ./booking { Booking }

fn moment(text: Str) -> Moment { time.parse(text) else panic("that's a time") }

fn berlin() -> Zone { tzdata.load("Europe/Berlin") else panic("that's a zone") }

test "a day runs from one morning to the next, by the shop's clock" {
  expect "{shop_day(berlin(), moment("2027-03-01T04:59:59Z"))}" == "2027-02-28"
  expect "{shop_day(berlin(), moment("2027-03-01T05:00:00Z"))}" == "2027-03-01"
  expect "{shop_day(berlin(), moment("2027-03-01T23:30:00Z"))}" == "2027-03-01"
}

test "the day on which the clocks go forward is an hour short" {
  saturday = shop_day(berlin(), moment("2027-03-27T12:00:00Z"))
  expect morning(berlin(), day_after(saturday)) - morning(berlin(), saturday) == 23h
}

test "every hour of a year is in its day" {
  shop_zone = tzdata.load(each("UTC", "America/Santiago", "Pacific/Kiritimati", "Asia/Kathmandu"))
    else panic("that's a zone")
  for hours in 0..366 * 24 {
    now = moment("2027-01-01T00:00:00Z") + 1h * hours
    day = shop_day(shop_zone, now)
    expect morning(shop_zone, day) <= now < morning(shop_zone, day_after(day))
  }
}

// Three days of channels, the second of which was saved with `solution`.
fn saved_channels(solution: [Step], is_closed: Bool) -> State {
  var state = State {}
  for number in 1..=3 {
    day = march(number)
    design = Design {
      part: deep_channel(),
      solution: if number == 2 { solution } else { best_channel() },
    }

    puzzle = Puzzle(design, day.start_of_day(), day.start_of_day() + 24h)
    state.puzzles.insert(day, if is_closed { puzzle.closed() } else { puzzle })
  }

  state
}

fn best_channel() -> List<Step> {
  [step(1, :top, :end, :gooseneck), step(2, :top, :end, :gooseneck)]
}

test "saved parts are accepted only if their solutions still make them" {
  is_closed = each(false, true)
  expect check_saved_parts(State {}) succeeds
  expect check_saved_parts(saved_channels(best_channel(), is_closed)) succeeds

  // This would have passed with a thinner punch.
  expect check_saved_parts(saved_channels([step(1), step(2)], is_closed)) fails error.Error { .. }
}

test "a saved par that can now be beaten is refused, unless its day is over" {
  wasteful = [step(1, :top, :end), step(2, :top, :end, :gooseneck)]
  expect check_saved_parts(saved_channels(wasteful, is_closed: false)) fails error.Error { .. }
  expect check_saved_parts(saved_channels(wasteful, is_closed: true)) succeeds
}

test "a saved booking is accepted only if its solution still makes it" {
  var state = State {}
  state.bookings.insert(march(9), zed_booking())
  expect check_saved_parts(state) succeeds

  state.bookings.insert(march(10), Booking { ..zed_booking(), solution: [step(1), step(2)] })

  expect check_saved_parts(state) fails error.Error { .. }
}

test "booked days get their puzzles a day ahead, or closed if they were missed"
    with settings.Given = settings.give(berlin()) {
  var state = State {}, tx = saved_state.fake_tx("", moment("2027-03-08T12:00:00Z"))
  for number in [6, 9, 10] { state.bookings.insert(march(number), zed_booking()) }
  prepare(edit state, edit tx)

  expect state.puzzles.all().to_list().map(((day, it)) => (day.day, it.title, it.is_closed))
    == [(6, "Zed", true), (8, none, false), (9, "Zed", false)]
  expect state.puzzles.get(march(9))?.opens == moment("2027-03-09T05:00:00Z")
}

// Gives the same seed every time.
type LoadedDice { seed: u64 = 0 }

LoadedDice is Random {
  fn below(self, _n: Int) -> Int { 0 }

  fn bytes(self, n: Int) -> List<u8> { List.filled_by(n, at => @seed.le_bytes()[at % 8]) }
}

// Chance begins with the part for each of these seeds. They're all the same piece of metal.
const loaded_seeds: List<(u64, Part)> = [
  (10_610_530, Part { flanges: [25, 20, 70, 20, 40], bends: [-90, -90, 90, 90] }),
  (640_660, Part { flanges: [40, 20, 70, 20, 25], bends: [-90, -90, 90, 90] }),
  (18_282_181, Part { flanges: [25, 20, 70, 20, 40], bends: [90, 90, -90, -90] }),
]

fn prepare_at(edit state: State, time_of_year: Str, seed: u64) {
  var tx = saved_state.fake_tx("", moment("2027-{time_of_year}Z"))
  with Random = LoadedDice { seed } { prepare(edit state, edit tx) }
}

fn part_on(state: State, number: Int) -> Part {
  copy (state.puzzles.get(march(number)) else panic("that day has a puzzle")).part
}

fn booking_of(part: Part) -> Booking {
  Booking { ..zed_booking(), part, solution: solver.check(part).steps }
}

test "Monday gets another part, if chance would give it one that another day has"
    with settings.Given = settings.give(Zone.new_utc()) {
  (first_seed, taken) = loaded_seeds[0]
  (seed, by_chance) = loaded_seeds[each(0..3)]
  var alone = State {}
  prepare_at(edit alone, "03-07T09:00:00", seed)
  expect part_on(alone, 8) == by_chance

  // It's the invented part of the 1st, or it's booked for the 2nd or the 20th.
  var state = State {}
  number = each(1, 2, 20)
  if number > 1 { state.bookings.insert(march(number), booking_of(taken)) }
  prepare_at(edit state, "03-01T09:00:00", if number == 1 { first_seed } else { 0 })
  if number == 1 { expect part_on(state, 1) == taken }

  prepare_at(edit state, "03-07T09:00:00", seed)
  expect part_on(state, 8).bends.size == 4 and not part_on(state, 8).is_same_as(taken)
}

test "two days that are invented together differ, and so does one whose booking is withdrawn"
    with settings.Given = settings.give(Zone.new_utc()) {
  var state = State {}
  prepare_at(edit state, "03-01T09:00:00", 7)
  expect not part_on(state, 2).is_same_as(part_on(state, 1))

  with Random = LoadedDice { seed: 7 } { remake_puzzle(edit state, march(2)) }
  expect not part_on(state, 2).is_same_as(part_on(state, 1))
}
