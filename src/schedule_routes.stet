// The routes by which the instructor checks the shop's own parts, and puts them on the calendar.
import error
import format
import json { Json }
import settings
import time { Date }
import zone { Zone }
import server/http { Request, Response, Staff }
import server/verbs { Verbs }
import ./booking { Booking, Lesson, Title }
import ./drawing
import ./drawing_routes
import ./instructor
import ./part { Part }
import ./schedule
import ./sequence { Score, Step }
import ./shop_clock { ShopTime }
import ./solver
import ./state { database }
import ./unsaved

pub fn add_routes(edit router: http.Router<Text>) {
  router.with(instructor.routes, group => {
    group.read("POST /checks", check)
    group.read("GET /schedule", list)
    group.write("PUT /schedule/:day", book)
    group.write("DELETE /schedule/:day", withdraw)
    group.read("GET /schedule/:day/side-view.svg", side_view)
  })
}

data CheckReply { can_be_made: Bool, par: Score?, working_orders: Int, steps: List<Step> }
CheckReply is Json { writes_null = true }

fn check_reply(par: Score?, working_orders: Int, steps: [Step]) -> CheckReply {
  CheckReply { can_be_made: par is not none, par, working_orders, steps }
}

fn check(_: Staff<Text>, request: Request, part: Part) -> CheckReply {
  findings = request.compute(() => solver.check(part))
  check_reply(findings.par(), findings.working_orders, findings.steps)
}

data NewBooking is Json { part: format.Flat<Part>, title: Title, lesson: Lesson? }

data BookingReply {
  day: Date,
  part: format.Flat<Part>,
  title: Title,
  lesson: Lesson?,
  checked: format.Flat<CheckReply>,
}

BookingReply is Json { writes_null = true }

fn booking_reply(day: Date, booking: Booking) -> BookingReply {
  BookingReply {
    day,
    part: format.Flat(booking.part),
    title: booking.title,
    lesson: booking.lesson,
    checked: format.Flat(check_reply(booking.par(), booking.working_orders, booking.solution)),
  }
}

fn shop_time() -> ShopTime { ShopTime(settings.Given<Zone>.get(), Clock.now()) }

// The search comes before the change, which players' attempts would have to wait for.
fn book(caller: Staff<Text>, request: Request, day: Str, sent: NewBooking) -> Response {
  date = schedule.coming_day(database.state(), day, shop_time())
  findings = request.compute(() => solver.check(sent.part.value))
  unsaved.while_changing(date, () => database.write(request, caller, (state, tx) => {
    shop_zone = settings.Given<Zone>.get()
    booking = schedule.book(edit state, tx, shop_zone, date, findings, sent.title, sent.lesson)
    http.json_of(200, booking_reply(date, booking))
  }))
}

fn withdraw(caller: Staff<Text>, request: Request, day: Str) -> Response {
  date = schedule.coming_day(database.state(), day, shop_time())
  unsaved.while_changing(date, () => database.write(request, caller, (state, tx) => {
    schedule.withdraw(edit state, tx, settings.Given<Zone>.get(), date)
    http.empty(204)
  }))
}

data ScheduleReply is Json { bookings: List<BookingReply> }

fn list(_: Staff<Text>, request: Request) -> ScheduleReply {
  time = shop_time()
  upcoming = database.read(request, state => schedule.upcoming(state, time))
  ScheduleReply { bookings: upcoming.map(((day, booking)) => booking_reply(day, booking)) }
}

fn side_view(_: Staff<Text>, day: Str) -> Response {
  state = database.state()
  booking = error.found(state.bookings.get(schedule.coming_day(state, day, shop_time())))
  drawing_routes.svg(drawing.side_view(booking.part))
}
