import ./samples { zed_booking }

test "a booked puzzle has its title at once, and gives out its lesson with its solution" {
  open = Puzzle.booked(zed_booking(), Moment.epoch(), Moment.epoch() + 24h)
  expect open.title == "Zed" and open.revealed_lesson() is none
  expect open.closed().title == "Zed" and open.closed().revealed_lesson() == "Turn it over."
  expect open.closed().revealed_solution() == zed_booking().solution
}
