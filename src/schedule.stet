// The instructor's calendar: which days can be booked, and with what.
import error
import time { Date }
import zone { Zone }
import server/saved_state { Tx }
import ./booking { Booking, Lesson, Title }
import ./instructor
import ./part { Part }
import ./publishing
import ./shop_clock { ShopTime }
import ./solver { Findings }
import ./state { State }

const max_days_ahead = 90

// A puzzle has its own morning, which may be that of an earlier SHOP_ZONE.
fn has_begun(state: State, day: Date, time: ShopTime) -> Bool {
  if state.puzzles.has(day) { state.puzzle_has_begun(day, time.now) } else { day <= time.today }
}

// The day that `name` gives, if it hasn't begun.
pub fn coming_day(state: State, name: Str, time: ShopTime) -> Date {
  if name == "today" { fail begun() }
  day = error.found(Date.parse(name))
  if has_begun(state, day, time) { fail begun() }
  day
}

fn begun() -> error.Error { error.conflict("that day has begun", code: "day_has_begun") }

// Soonest first.
pub fn upcoming(state: State, time: ShopTime) -> List<(Date, Booking)> {
  state.bookings.all().to_list().filter(((day, _)) => not has_begun(state, day, time))
}

// Replaces whatever was waiting for the day.
pub fn book(
  edit state: State,
  tx: Tx,
  shop_zone: Zone,
  day: Date,
  findings: Findings,
  title: Title,
  lesson: Lesson?,
) -> Booking {
  claim if succeeds {
    state.bookings.row(day) == some(result)
      and result.part == findings.part
      and result.title == title
      and result.lesson == lesson
  }

  if tx.role < instructor.role { fail error.forbidden() }

  time = ShopTime(shop_zone, tx.now)
  if has_begun(state, day, time) { fail begun() }
  if day.day_number() - time.today.day_number() > max_days_ahead {
    fail error.new(422, "that day is over {max_days_ahead} days away", code: "too_far_ahead")
  }

  if findings.par() is none {
    fail error.new(422, "that part can't be made", code: "cannot_be_made")
  }

  if other_day_of(state, findings.part, day, tx.now) is some(other) {
    fail error.conflict("that part is already the one for {in_words(other)}", code: "same_part")
  }

  booking = Booking {
    part: findings.part,
    solution: findings.steps,
    working_orders: findings.working_orders,
    title,
    lesson,
  }

  state.bookings.put(day, booking)
  publishing.remake_puzzle(edit state, day)
  booking
}

// The day gets an invented part instead.
pub fn withdraw(edit state: State, tx: Tx, shop_zone: Zone, day: Date) {
  if tx.role < instructor.role { fail error.forbidden() }
  if has_begun(state, day, ShopTime(shop_zone, tx.now)) { fail begun() }
  if not state.bookings.has(day) { fail error.not_found() }

  state.bookings.remove(day)
  publishing.remake_puzzle(edit state, day)
}

// An error's message takes numbers, but not a Date.
fn in_words(date: Date) -> error.Sentence {
  "{date.year}-{date.month / 10}{date.month % 10}-{date.day / 10}{date.day % 10}"
}

// Another day that has this part, and so would give out its solution. Unlike `State.is_new_part`,
// this leaves out an invented part that's still waiting, since a refusal would show it early.
fn other_day_of(state: State, part: Part, day: Date, now: Moment) -> Date? {
  state.other_days_with(part, day).first_where(other => {
    state.bookings.has(other) or state.puzzle_has_begun(other, now)
  })
}
