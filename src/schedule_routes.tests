// The instructor's routes, on the real server.
import tasks
import server/scenarios {
  Reply, TestClient, anonymous, checkpoint, day, kill, move_clock, run_command, start, wait,
}
import ./clients {
  advice, angle, attempt, book_tray, booked_days, fields, instructor_key, outcome, put_part,
  schedule_path, sign_up, the_instructor, todays_part, tray, tray_steps, wait_until, with_server,
}
import ./judge
import ./main
import ./reader
import ./samples { march, step }
import ./sequence { Attempt }

with scenarios

fn part_of(written: Str) -> Part { json.decode<Part>("\{{fields(written)}}") }

fn ask_check(written: Str) -> Reply { the_instructor().post("/checks", "\{{fields(written)}}") }

fn delete_part(date: Str) -> Reply { the_instructor().delete(schedule_path(date)) }

fn draw_part(date: Str) -> Reply { the_instructor().get("{schedule_path(date)}/side-view.svg") }

fn steps_in(reply: Reply) -> List<Step> { json.decode<List<Step>>(reply.json_at("steps")) }

const hook = "50,120,80,30 / 90,-90,120"
const hat = "20,30,30,60,100,60,30,30,20 / 90,-90,90,-90,-90,90,-90,90"

// Each has the number of steps in its longest clear sequence.
const impossible_parts: List<(Text, Int)> = [
  ("100,20,100 / 90,90", 1),
  ("400,400 / 90", 0),
  ("200,120,70,35 / -90,90,-120", 2),
]

// Each has some of the words that say what's wrong with it.
const malformed_parts: List<(Text, Text)> = [
  ("19,40 / 90", "20 to 400"),
  ("40,401 / 90", "20 to 400"),
  ("400,400,301 / 90,90", "1,100"),
  ("40,40 / 0", "1 to 135"),
  ("40,40 / 136", "1 to 135"),
  ("40,40 / -136", "1 to 135"),
  ("40,40 / 22.5", "whole number"),
  ("20,20,20,20,20,20,20,20,20,20 / 9,9,9,9,9,9,9,9,9", "1 to 8 bends"),
  ("40 / ", "1 to 8 bends"),
  ("40,40 / 90,90", "one more flange"),
]

test "a check gives a part's par, its working orders and a best solution, and saves nothing" {
  set_time_limit(120s)
  with_server(() => {
    before = scenarios.stored_rows()
    for (written, flips, orders) in [(tray, 1, 2), (angle, 0, 1), (hook, 2, 6), (hat, 4, 630)] {
      (reply, par) = (ask_check(written), Score { flips, tool_changes: 0 })
      expect reply.status() == 200 and reply.json_at("can_be_made") == "true"
      expect reply.json_at("par") == json.encode(par) and reply.int_at("working_orders") == orders
      expect judge.verdict(part_of(written), steps_in(reply)) is :formed
      expect sequence.score(steps_in(reply)) == par
    }

    expect scenarios.stored_rows() == before and booked_days() == []
  })
}

test "a check of a part that can't be made gives a longest clear sequence" {
  with_server(() => {
    for (written, longest) in impossible_parts {
      reply = ask_check(written)
      expect reply.status() == 200 and reply.json_at("can_be_made") == "false"
      expect reply.json_at("par") == "null" and reply.int_at("working_orders") == 0
      expect steps_in(reply).size == longest
      expect judge.verdict(part_of(written), steps_in(reply)) is :unfinished
      expect outcome(put_part("03-05", written)) == "422 cannot_be_made"
    }
  })
}

test "a malformed part is refused with the reason" {
  with_server(() => {
    for (written, reason) in malformed_parts {
      for reply in [ask_check(written), put_part("03-05", written), put_part("03-01", written)] {
        expect reply.status() == 400 and reply.text_at("message").contains(reason)
      }
    }

    expect ask_check("400,400,300 / 135,-1").status() == 200
  })
}

// The status from each of the instructor's routes, with a body that would get 400.
fn statuses_for(caller: TestClient) -> List<Int> {
  [
    caller.post("/checks", "[]"),
    caller.put("/schedule/2027-03-02", "[]"),
    caller.get("/schedule"),
    caller.get("/schedule/2027-03-02/side-view.svg"),
    caller.delete("/schedule/2027-03-02"),
  ].map(it => it.status())
}

fn with_token(token: Str) -> TestClient {
  anonymous().with_header("authorization", "Bearer {token}")
}

test "a player gets 403, and a caller without the key 401" {
  with_server(() => {
    expect statuses_for(sign_up("ann")).all(it => it == 403)
    expect statuses_for(anonymous()).all(it => it == 401)
    for wrong in ["", "wrong", instructor_key[1..], "{instructor_key}1"] {
      expect statuses_for(with_token(wrong)).all(it => it == 401)
    }
  })
}

test "with no key set, nobody gets in" {
  scenarios.run(main.main, () => {
    expect statuses_for(sign_up("ann")).all(it => it == 403)
    expect statuses_for(with_token(each("", instructor_key))).all(it => it == 401)
  })
}

test "spaces at the ends of the key aren't part of it, and an empty one isn't set" {
  (setting, status) = each(("  {instructor_key}  ", 200), ("", 401))
  scenarios.run(main.main, settings: ["INSTRUCTOR_KEY={setting}"], () => {
    expect the_instructor().get("/schedule").status() == status
  })
}

test "the key isn't a player's token" {
  with_server(() => {
    expect attempt(the_instructor(), [step(1)]).status() == 401
    expect the_instructor().get("/parts/today/my-best").status() == 401
    expect the_instructor().post("/logout", "").status() == 401
    expect the_instructor().delete("/me").status() == 401
  })
}

test "a key needs 16 characters, however many bytes they take" {
  letter = each("k", "é")
  scenarios.run(main.main, autostart: false, () => {
    refused = run_command("INSTRUCTOR_KEY={letter.repeat(15)}")
    expect refused.exit_code == 2 and refused.stderr.contains("at least 16 characters")
    expect not refused.stderr.contains(letter.repeat(15))

    start(["INSTRUCTOR_KEY={letter.repeat(16)}"])
    expect statuses_for(with_token(letter.repeat(16))).has(400)
  })
}

test "a booking is confirmed with its check, and players see no change" {
  with_server(() => {
    listed = anonymous().get("/parts").body
    booked = put_part("03-02", tray, "Cable tray", advice)
    expect booked.status() == 200
    expect booked.body
      == `{"day":"2027-03-02","flanges":[40,200,40],"bends":[90,90],"title":"Cable tray",`
        + `"lesson":"Keep the long side toward you.",`
        + ask_check(tray).body[1..]
    expect booked.json_at("par") == `{"flips":1,"tool_changes":0}`
    expect the_instructor().get("/schedule").json_at("bookings.0") == booked.body

    expect anonymous().get("/parts/2027-03-02").status() == 404
    expect the_instructor().get("/parts/2027-03-02").status() == 404
    expect anonymous().get("/parts").body == listed
  })
}

test "a title has up to 80 characters and isn't blank, and a lesson has up to 1,000" {
  with_server(() => {
    for title in ["", " \t", "\u{a0}\u{3000}", "t".repeat(81)] {
      reply = put_part("03-05", tray, title)
      expect reply.status() == 400 and reply.text_at("field") == "title"
    }

    expect the_instructor().put("/schedule/2027-03-05", "\{{fields(tray)}}").status() == 400
    wordy = put_part("03-05", tray, lesson: "l".repeat(1_001))
    expect wordy.status() == 400 and wordy.text_at("field") == "lesson"
    expect booked_days() == []

    expect put_part("03-05", tray, "𝕋".repeat(80), "𝕃".repeat(1_000)).status() == 200
    expect put_part("03-05", tray).json_at("lesson") == "null"
  })
}

test "a title and a lesson are kept just as they're sent" {
  with_server(() => {
    (title, lesson) = ("  Tray  ", " Mind\nthe frame. ")
    expect put_part("03-02", tray, title, lesson).status() == 200
    wait_until("03-02T07:00:00")
    expect anonymous().get("/parts/2027-03-02").text_at("title") == title
    wait_until("03-03T07:00:00")
    expect anonymous().get("/parts/2027-03-02").text_at("lesson") == lesson
  })
}

test "a day can be booked until it begins, and up to 90 days ahead" {
  with_server(() => {
    // These refusals come before the one for a part that can't be made.
    for written in [angle, "400,400 / 90"] {
      for date in ["today", "03-01", "02-20"] {
        expect outcome(put_part(date, written)) == "409 day_has_begun"
      }

      expect outcome(put_part("05-31", written)) == "422 too_far_ahead"
    }

    expect put_part(each("tomorrow", "02-30"), angle).status() == 404
    expect booked_days() == []
    expect put_part("05-30", angle).status() == 200

    wait_until("03-02T05:59:59")
    expect put_part("05-31", hook).status() == 422 and put_part("03-02", tray).status() == 200
    wait_until("03-02T06:00:00")
    expect put_part("05-31", hook).status() == 200 and put_part("03-02", tray).status() == 409
  })
}

test "a booked part opens, is played and ranked, and closes" {
  with_server(() => {
    ann = sign_up("ann")
    expect put_part("03-02", tray, "Cable tray", advice).status() == 200

    wait_until("03-02T06:00:00")
    open = anonymous().get("/parts/today")
    expect todays_part() == part_of(tray) and open.text_at("title") == "Cable tray"
    expect open.json_at("lesson") == "null" and open.json_at("solution") == "null"
    expect booked_days() == [] and put_part("03-02", angle).status() == 409
    expect delete_part("03-02").status() == 409
    expect anonymous().get("/parts/today/side-view.svg").body.contains(">200<")

    failure = attempt(ann, [step(1, :top, :end)]).json_at("failure")
    expect failure
      == `{"step":1,"reason":"collision","angle":0,"collisions":`
        + `[{"flange":2,"hits":"frame"},{"flange":3,"hits":"frame"}]}`
    solved = attempt(ann, tray_steps)
    expect solved.int_at("rank") == 1 and solved.json_at("score") == `{"flips":1,"tool_changes":0}`

    // As with any part, the solution comes out once the job has saved that the day is closed.
    wait_until("03-03T06:00:01")
    closed = anonymous().get("/parts/2027-03-02")
    expect closed.int_at("solution.size") == 2 and closed.text_at("lesson") == advice
    expect anonymous().get("/parts/today").json_at("title") == "null"
  })
}

test "a booked day that the server misses appears closed, with an empty ranking" {
  with_server(() => {
    // One day's puzzle is prepared before the server stops, and the other's isn't.
    expect put_part("03-06", hook, "Hook", advice).status() == 200
    wait_until(each("03-05T12:00:00", "03-02T12:00:00"))
    kill()
    wait_until("03-08T12:00:00")
    start([])

    missed = anonymous().get("/parts/2027-03-06")
    expect json.decode<Part>(missed.body) == part_of(hook) and missed.json_at("is_open") == "false"
    expect missed.int_at("solution.size") == 3 and missed.text_at("lesson") == advice
    expect anonymous().get("/parts/2027-03-06/ranking").int_at("players") == 0
    expect anonymous().get("/parts/2027-03-07").status() == 404
    expect anonymous().get("/parts/2027-03-08").json_at("title") == "null"
  })
}

test "a day that's solved or closed has begun, even if the clock is set back" {
  with_server(() => {
    book_tray()
    wait_until("03-02T07:00:00")
    if each(true, false) {
      expect attempt(sign_up("ann"), tray_steps).int_at("rank") == 1
      move_clock(-2h)
    } else {
      wait(day)
      move_clock(-day * 2)
    }

    expect outcome(put_part("03-02", angle)) == "409 day_has_begun" and booked_days() == []
    expect delete_part("03-02").status() == 409 and draw_part("03-02").status() == 409
  })
}

test "a day that's neither solved nor closed is waiting again if the clock is set back" {
  with_server(() => {
    book_tray()
    wait_until("03-02T07:00:00")
    expect todays_part() == part_of(tray)

    move_clock(-2h)
    expect anonymous().get("/parts/2027-03-02").status() == 404
    expect booked_days() == ["03-02 Cable tray"] and put_part("03-02", angle).status() == 200
  })
}

test "a booked day has the hours that an invented one would, when SHOP_ZONE changes" {
  with_server(() => {
    expect put_part("03-05", hook).status() == 200
    start(["SHOP_ZONE=America/Chicago"])
    book_tray()

    wait_until("03-02T06:00:00")
    expect todays_part() == part_of(tray)
    wait_until("03-05T11:59:59")
    expect anonymous().get("/parts/2027-03-05").status() == 404 and booked_days().size == 1
    wait_until("03-05T12:00:00")
    expect todays_part() == part_of(hook) and booked_days() == []
  })
}

test "the key is never saved or logged" {
  with_server(() => {
    since = checkpoint()
    start([])
    _ = (put_part("03-02", tray), put_part("03-01", tray), ask_check(tray), booked_days())
    _ = (attempt(the_instructor(), [step(1)]), statuses_for(with_token("{instructor_key}1")))
    wait(1m)
    expect since.was_logged("/schedule") and not since.was_logged(instructor_key)
    expect scenarios.count_writes_containing(instructor_key) == 0
  })
}

fn is_refused_for(reply: Reply, date: Str) -> Bool {
  outcome(reply) == "409 same_part" and reply.text_at("message").contains("2027-{date}")
}

fn written_form(part: Part) -> Text {
  "{part.flanges.map(it => "{it}").join(",")} / {part.bends.map(it => "{it}").join(",")}"
}

test "the same part can't be booked twice, and bookings survive a crash" {
  with_server(() => {
    expect put_part("05-30", angle, "Angle").status() == 200
    book_tray()
    expect put_part("03-04", hook).status() == 200
    expect put_part("03-04", hook, "Hook").status() == 200
    for same in [
      hook,
      "30,80,120,50 / 120,-90,90",
      "50,120,80,30 / -90,90,-120",
      "30,80,120,50 / -120,90,-90",
    ] {
      expect is_refused_for(put_part("03-05", same), "03-04")
    }

    expect is_refused_for(put_part("03-05", written_form(todays_part())), "03-01")
    expect outcome(put_part("05-31", hook)) == "422 too_far_ahead"

    if each(true, false) { kill() } else { scenarios.power_loss() }
    start([])
    expect booked_days() == ["03-02 Cable tray", "03-04 Hook", "05-30 Angle"]

    // A part that's replaced is free again, and one that has been published never is.
    expect put_part("03-04", hat).status() == 200 and put_part("03-05", hook).status() == 200
    wait(day * 2)
    expect is_refused_for(put_part("03-09", tray), "03-02")
  })
}

test "a booking is drawn as it will be on its day, and an invented part isn't drawn early" {
  with_server(() => {
    expect draw_part("03-02").status() == 404
    expect put_part("03-02", hat).status() == 200
    picture = draw_part("03-02")
    expect picture.header("content-type").starts_with("image/svg+xml")
    expect picture.body.count("<circle") == 8

    wait(day)
    expect anonymous().get("/parts/today/side-view.svg").body == picture.body
    expect draw_part("03-02").status() == 409
  })
}

test "a crowded part's labels are clear of each other, and each is by what it names" {
  with_server(() => {
    written = each(
      "30,20,20,100 / -15,135,-30",
      "20,20,20,20,20 / 30,-90,-90,45",
      "20,40,40,25,25 / -120,135,60,-30",
      "25,30,25,30,20 / -120,-90,30,45",
      "20,25,25,25,50,30 / 90,-60,135,-45,-90",
      "20,40,25,20,20,30 / -61,45,90,90,-90",
    )

    expect put_part("03-02", written).status() == 200
    picture = draw_part("03-02").body
    expect reader.flaws(picture, part_of(written)) == []
    wait_until("03-02T06:00:00")
    expect anonymous().get("/parts/today/side-view.svg").body == picture
  })
}

test "drawing or withdrawing needs a day that hasn't begun, and then a booking" {
  with_server(() => {
    before = scenarios.stored_rows()
    for date in ["today", "03-01", "02-20"] {
      expect draw_part(date).status() == 409 and delete_part(date).status() == 409
    }

    for date in ["03-02", "03-05", "12-31", "02-30", "tomorrow"] {
      expect draw_part(date).status() == 404 and delete_part(date).status() == 404
    }

    expect scenarios.stored_rows() == before
  })
}

test "a withdrawn day gets an invented part on time, and its part can be booked again" {
  with_server(() => {
    expect put_part("03-04", hook).status() == 200
    wait_until(each("03-04T05:59:59", "03-01T12:00:00"))
    expect delete_part("03-04").status() == 204
    expect delete_part("03-04").status() == 404

    wait_until("03-04T06:00:00")
    invented = anonymous().get("/parts/today")
    expect invented.text_at("day") == "2027-03-04" and invented.int_at("bends.size") == 5
    expect invented.json_at("title") == "null"
    expect put_part("03-06", hook).status() == 200
  })
}

test "a day that was solved has still begun after its players leave" {
  with_server(() => {
    book_tray()
    wait_until("03-02T07:00:00")
    ann = sign_up("ann")
    expect attempt(ann, tray_steps).int_at("rank") == 1
    expect ann.delete("/me").status() == 204
    wait(1m)
    expect anonymous().get("/parts/today/ranking").int_at("players") == 0

    move_clock(-2h)
    expect put_part("03-02", angle).status() == 409 and delete_part("03-02").status() == 409
  })
}

// The routes that show a player today's part.
type View = part | list | side_view | swings

fn View.shown_to(self, player: TestClient) -> Text {
  reply = match self {
    :part => player.get("/parts/today")
    :list => player.get("/parts?limit=1")
    :side_view => player.get("/parts/today/side-view.svg")
    :swings => player.post("/parts/today/swings.svg", json.encode(Attempt { steps: [step(1)] }))
  }

  expect reply.status() == 200
  reply.body
}

test "a change that's still being saved at six doesn't show one part and then another" {
  with_server(() => {
    (ann, withdraws, view) = (sign_up("ann"), each(false, true), each(View.all))
    book_tray()
    wait_until("03-02T05:59:59")
    yesterdays = view.shown_to(ann)

    scenarios.set_disk_fault(:slow(3s))
    (status, at_six) = tasks.all(
      () => (if withdraws { delete_part("03-02") } else { put_part("03-02", angle) }).status(),
      () => {
        // Until then nobody waits for it, which would tell them of the booking.
        wait(500ms)
        expect view.shown_to(ann.with_timeout(100ms)) == yesterdays
        wait(1s)
        view.shown_to(ann)
      },
    )

    scenarios.set_disk_fault(:ok)
    expect status == if withdraws { 204 } else { 200 }
    wait(1m)
    expect view.shown_to(ann) == at_six and at_six != yesterdays
  })
}

test "an attempt is judged on the part that's still being saved at six" {
  with_server(() => {
    ann = sign_up("ann")
    book_tray()
    wait_until("03-02T05:59:59")

    scenarios.set_disk_fault(:slow(3s))
    (rebooked, at_six) = tasks.all(
      () => put_part("03-02", angle),
      () => {
        wait(1.5s)
        attempt(ann, [step(1)])
      },
    )

    // One step would leave the tray unfinished.
    expect rebooked.status() == 200 and at_six.text_at("outcome") == "formed"
  })
}

test "of days that are booked at once with one part, only one gets it" {
  with_server(() => {
    (ann, dates) = (sign_up("ann"), ["03-02", "03-03", "03-04"])
    statuses = simulate(only: [], () => tasks.map_index(4, i => {
      if i < 3 { put_part(dates[i], tray).status() } else { attempt(ann, [step(1)]).status() }
    }))

    expect statuses.sorted() == [200, 200, 409, 409]
    expect booked_days() == ["{dates[statuses.find(200) else 0]} A part"]
  })
}

test "whatever fails, an acknowledged change is kept, and tomorrow gets what's listed" {
  with_server(() => {
    expect put_part("03-02", tray, "Tray").status() == 200
    (booked, withdrawn) =
      simulate(() => tasks.all(() => put_part("03-03", hook, "Hook"), () => delete_part("03-02")))

    listed = booked_days()
    if booked.end is :status(200) { expect listed.has("03-03 Hook") }
    if withdrawn.end is :status(204) { expect not listed.has("03-02 Tray") }
    for (date, title) in [("03-02", "Tray"), ("03-03", "Hook")] {
      wait_until("{date}T07:00:00")
      shown = anonymous().get("/parts/2027-{date}").json_at("title")
      expect shown == if listed.has("{date} {title}") { json.quote(title) } else { "null" }
    }
  })
}

// Days are counted from 03-01, and the last two are about 90 days on.
type Offset = Int where 0 <= it <= 7
type Sample = Int where 0 <= it <= 4
type Event = books(Offset, Sample) | withdraws(Offset) | day_passes | is_off_for_three_days
type Events = List<Event> where it.size <= 20

// Each has a name for its piece of metal, which is empty if it can't be made.
const sample_parts: List<(Text, Text)> = [
  (tray, "tray"),
  (angle, "angle"),
  ("400,30 / -90", "angle"),
  (hook, "hook"),
  ("400,400 / 90", ""),
]

fn date_of(number: Int) -> Text {
  date = march(1).plus_days(number) else panic("that's a date")
  "{date.month.zero_pad(2)}-{date.day.zero_pad(2)}"
}

// A plain calendar, which has the sample that's booked for each day.
data Calendar { today: Int = 0, booked: Map<Int, Sample> = Map(), missed: List<Int> = [] }

fn Calendar.book(edit self, number: Int, sample: Sample) -> Int {
  metal = sample_parts[sample].1
  if number <= @today { return 409 }
  if number > @today + 90 or metal == "" { return 422 }
  if @booked.any((other, it) => other != number and sample_parts[it].1 == metal) { return 409 }
  @booked[number] = sample
  200
}

fn Calendar.withdraw(edit self, number: Int) -> Int {
  if number <= @today { return 409 }
  if @booked.swap_remove(number) is none { 404 } else { 204 }
}

fn Calendar.compare_with_server(self) {
  coming = @booked.entry_list().filter(it => it.key > @today).sorted_by(it => it.key)
  expect booked_days() == coming.map(it => "{date_of(it.key)} Part {it.value}")
  for number in 0..=@today + 1 {
    shown = anonymous().get("/parts/2027-{date_of(number)}")
    sample = @booked.get(number)
    if number > @today or (sample is none and @missed.has(number)) {
      expect shown.status() == 404
    } else if sample is some(it) {
      expect json.decode<Part>(shown.body) == part_of(sample_parts[it].0)
      expect shown.text_at("title") == "Part {it}"
      expect shown.json_at("lesson")
        == if number < @today { json.quote("Lesson {it}") } else { "null" }
    } else {
      expect shown.json_at("title") == "null" and shown.int_at("bends.size") >= 4
    }
  }
}

test "every route agrees with a plain calendar" (events: Events) {
  set_time_limit(5m)
  with_server(() => {
    var calendar = Calendar {}
    numbers = [0, 1, 2, 3, 4, 5, 90, 91]
    for event in events {
      match event {
        :books(offset, sample) => {
          (number, written) = (numbers[offset], sample_parts[sample].0)
          reply = put_part(date_of(number), written, "Part {sample}", "Lesson {sample}")
          expect reply.status() == calendar.book(number, sample)
        }
        :withdraws(offset) => {
          expect delete_part(date_of(numbers[offset])).status()
            == calendar.withdraw(numbers[offset])
        }
        :day_passes => {
          wait(day)
          calendar.today += 1
        }
        :is_off_for_three_days => {
          // Tomorrow's part is ready already, so only the day after that is missed.
          scenarios.power_loss()
          wait(day * 3)
          start([])
          calendar.missed.push(calendar.today + 2)
          calendar.today += 3
          wait(5s)
        }
      }

      calendar.compare_with_server()
    }
  })
}
