// What the tests of the real server share. It runs on a simulated network, disk and clock, and each
// test begins on Monday 2027-03-01, just after 09:00 UTC.
import json
import time
import server/scenarios { Reply, TestClient, anonymous, as_user, wait }
import ./main
import ./part { Part }
import ./samples { all_solutions, step }
import ./sequence { Attempt, Step }
import ./solver

pub const instructor_key = "brake-press-key-1"

pub fn with_server(scene: fn()) {
  scenarios.run(main.main, settings: ["INSTRUCTOR_KEY={instructor_key}"], scene)
}

pub fn the_instructor() -> TestClient {
  as_user("instructor").with_header("authorization", "Bearer {instructor_key}")
}

pub fn sign_up(name: Str) -> TestClient {
  as_user(name).with_login(anonymous().post("/join", "name={name}&password={name}+password", :form))
}

pub fn log_in(name: Str) -> TestClient {
  as_user(name)
    .with_login(anonymous().post("/login", "name={name}&password={name}+password", :form))
}

// The status, and any error's code.
pub fn outcome(reply: Reply) -> Text {
  if reply.status() < 400 {
    "{reply.status()}"
  } else {
    "{reply.status()} {reply.text_at("error")}"
  }
}

pub fn todays_part() -> Part { json.decode<Part>(anonymous().get("/parts/today").body) }

pub fn attempt(player: TestClient, steps: [Step], date: Str = "today") -> Reply {
  player.post("/parts/{date}/attempts", json.encode(Attempt { steps: copy steps[..] }))
}

// Waits until a time in 2027, such as "03-02T06:00:00", in UTC.
pub fn wait_until(time_of_year: Str) {
  until = time.parse("2027-{time_of_year}Z") else panic("that's a time")
  wait(until - Clock.now() + 1ms)  // `wait` drops any fraction of a millisecond.
}

pub const tray = "40,200,40 / 90,90"
pub const angle = "30,400 / 90"

// A best way to make the tray.
pub const tray_steps: List<Step> = [step(1), step(2, :top, :end)]

// The members of a JSON object, for a part that's written as "40,200,40 / 90,90".
pub fn fields(written: Str) -> Text {
  (flanges, bends) = written.cut('/')
  "\"flanges\":[{flanges}],\"bends\":[{bends else ""}]"
}

// `date` is a day of 2027, such as "03-02", or else a word.
pub fn schedule_path(date: Str) -> Text {
  if date.has('-') { "/schedule/2027-{date}" } else { "/schedule/{date}" }
}

pub fn put_part(date: Str, written: Str, title: Str = "A part", lesson: Str? = none) -> Reply {
  extra = if lesson is some(text) { ",\"lesson\":{json.quote(text)}" } else { "" }
  body = "\{{fields(written)},\"title\":{json.quote(title)}{extra}}"
  the_instructor().put(schedule_path(date), body)
}

// Each listed booking's day and title.
pub fn booked_days() -> List<Text> {
  listed = the_instructor().get("/schedule")
  List.filled_by(listed.int_at("bookings.size"), i => {
    "{listed.text_at("bookings.{i}.day").trim_prefix("2027-")} {listed.text_at("bookings.{i}.title")}"
  })
}

// Makes the tray Tuesday's part.
pub fn book_tray() { expect put_part("03-02", tray, "Cable tray").status() == 200 }

pub fn best_steps() -> List<Step> {
  (solver.propose(todays_part()) else panic("it can be made")).steps
}

// The solutions of today's part that begin as the best one does. Finding the rest would be slow.
pub fn some_solutions() -> List<List<Step>> { all_solutions(todays_part(), best_steps()[..1]) }

pub const advice = "Keep the long side toward you."
