import ./samples { berlin, march, moment, zed_booking }

test "booked days get their puzzles a day ahead, or closed if they were missed"
    with settings.Given = settings.give(berlin()) {
  var state = State {}, tx = saved_state.fake_tx("", moment("2027-03-08T12:00:00Z"))
  for number in [6, 9, 10] { state.bookings.insert(march(number), zed_booking()) }
  prepare(edit state, edit tx)

  expect state.puzzles.all().to_list().map(((day, it)) => (day.day, it.title, it.is_closed))
    == [(6, "Zed", true), (8, none, false), (9, "Zed", false)]
  expect state.puzzles.get(march(9))?.opens == moment("2027-03-09T05:00:00Z")
}

// Gives the same seed every time.
type LoadedDice { seed: u64 = 0 }

LoadedDice is Random {
  fn below(self, _n: Int) -> Int { 0 }

  fn bytes(self, n: Int) -> List<u8> { List.filled_by(n, at => @seed.le_bytes()[at % 8]) }
}

// Chance begins with the part for each of these seeds. They're all the same piece of metal.
const loaded_seeds: List<(u64, Part)> = [
  (10_610_530, Part { flanges: [25, 20, 70, 20, 40], bends: [-90, -90, 90, 90] }),
  (640_660, Part { flanges: [40, 20, 70, 20, 25], bends: [-90, -90, 90, 90] }),
  (18_282_181, Part { flanges: [25, 20, 70, 20, 40], bends: [90, 90, -90, -90] }),
]

fn prepare_at(edit state: State, time_of_year: Str, seed: u64) {
  var tx = saved_state.fake_tx("", moment("2027-{time_of_year}Z"))
  with Random = LoadedDice { seed } { prepare(edit state, edit tx) }
}

fn part_on(state: State, number: Int) -> Part {
  copy (state.puzzles.get(march(number)) else panic("that day has a puzzle")).part
}

fn booking_of(part: Part) -> Booking {
  Booking { ..zed_booking(), part, solution: solver.check(part).steps }
}

test "Monday gets another part, if chance would give it one that another day has"
    with settings.Given = settings.give(Zone.new_utc()) {
  (first_seed, taken) = loaded_seeds[0]
  (seed, by_chance) = loaded_seeds[each(0..3)]
  var alone = State {}
  prepare_at(edit alone, "03-07T09:00:00", seed)
  expect part_on(alone, 8) == by_chance

  // It's the invented part of the 1st, or it's booked for the 2nd or the 20th.
  var state = State {}
  number = each(1, 2, 20)
  if number > 1 { state.bookings.insert(march(number), booking_of(taken)) }
  prepare_at(edit state, "03-01T09:00:00", if number == 1 { first_seed } else { 0 })
  if number == 1 { expect part_on(state, 1) == taken }

  prepare_at(edit state, "03-07T09:00:00", seed)
  expect part_on(state, 8).bends.size == 4 and not part_on(state, 8).is_same_as(taken)
}

test "two days that are invented together differ, and so does one whose booking is withdrawn"
    with settings.Given = settings.give(Zone.new_utc()) {
  var state = State {}
  prepare_at(edit state, "03-01T09:00:00", 7)
  expect not part_on(state, 2).is_same_as(part_on(state, 1))

  with Random = LoadedDice { seed: 7 } { remake_puzzle(edit state, march(2)) }
  expect not part_on(state, 2).is_same_as(part_on(state, 1))
}
