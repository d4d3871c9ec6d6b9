// These tests run the real server on a simulated network, disk and clock. Each begins on Monday
// 2027-03-01, just after 09:00 UTC.
import error
import json { Json }
import tasks
import time { Date }
import server/access_test { Customer }
import server/http { SignedIn }
import server/request_search
import server/two_worlds
import server/verbs { Verbs }
import server/scenarios {
  Reply, TestClient, anonymous, as_user, day, kill, move_clock, power_loss, start, wait,
}
import ./clients {
  attempt, book_tray, log_in, put_part, sign_up, the_instructor, todays_part, tray, with_server,
}
import ./designer { Design }
import ./part { Angle, Length, Part }
import ./puzzle { Puzzle }
import ./samples { all_solutions, march, step, zed }
import ./sequence { Attempt, Step }
import ./solver

fn best_steps() -> List<Step> {
  (solver.propose(todays_part()) else panic("it can be made")).steps
}

// The solutions of today's part that begin as the best one does. Finding the rest would be slow.
fn some_solutions() -> List<List<Step>> { all_solutions(todays_part(), best_steps()[..1]) }

// One of those for each score, from best to worst.
fn graded_solutions() -> List<List<Step>> {
  var solutions = some_solutions().sorted_by(steps => sequence.score(steps))
  solutions.dedup_by(steps => sequence.score(steps))
  solutions
}

// A long simulation draws other parts, and some of those have solutions of only one score. This
// lets days pass until there's one with three.
fn wait_for_three_grades() -> List<List<Step>> {
  loop {
    graded = graded_solutions()
    if graded.size >= 3 { return graded }
    wait(day)
  }
}

test "anyone can read the day's part, and it's the same after a crash" with scenarios {
  with_server(() => {
    first = anonymous().get("/parts/2027-03-01")
    expect first.int_at("flanges.size") == first.int_at("bends.size") + 1
    expect anonymous().get("/parts/2027-02-28").status() == 404

    kill()
    start([])
    expect anonymous().get("/parts/2027-03-01").body == first.body
  })
}

test "a part appears at six each morning, and they get harder through the week" with scenarios {
  with_server(() => {
    wait(20h + 55m)
    for (date, bend_count) in [(2, 4), (3, 5), (4, 5), (5, 6)] {
      expect anonymous().get("/parts/2027-03-0{date}").status() == 404
      wait(5m)
      expect anonymous().get("/parts/2027-03-0{date}").int_at("bends.size") == bend_count
      wait(day - 5m)
    }
  })
}

test "morning is by the shop's clock" with scenarios {
  scenarios.run(main, settings: ["SHOP_ZONE=America/Chicago"], () => {
    expect anonymous().get("/parts/2027-02-28").status() == 200
    expect anonymous().get("/parts/2027-03-01").status() == 404
    wait(3h)
    expect anonymous().get("/parts/2027-03-01").status() == 200
  })
}

test "a server that was off for days has a part as soon as it starts" with scenarios {
  with_server(() => {
    kill()
    wait(day * 7)
    start([])
    expect anonymous().get("/parts/2027-03-08").status() == 200
  })
}

test "the shop's solution is hidden until the next morning" with scenarios {
  with_server(() => {
    wait(20h + 55m)
    open = anonymous().get("/parts/today")
    expect open.text_at("day") == "2027-03-01"
      and open.text_at("closes") == "2027-03-02T06:00:00.000Z"
    expect open.json_at("is_open") == "true" and open.json_at("solution") == "null"
    expect open.json_at("title") == "null" and open.json_at("lesson") == "null"

    wait(6m)
    closed = anonymous().get("/parts/2027-03-01")
    expect closed.json_at("is_open") == "false" and closed.int_at("solution.size") == 4
    expect closed.json_at("title") == "null" and closed.json_at("lesson") == "null"
    expect anonymous().get("/parts/today").text_at("day") == "2027-03-02"
  })
}

test "the list of parts has the newest first, and leaves out tomorrow's" with scenarios {
  with_server(() => {
    wait(day * 2)
    first = anonymous().get("/parts?limit=2")
    expect first.text_at("parts.0.day") == "2027-03-03" and first.int_at("parts.size") == 2

    rest = anonymous().get("/parts?limit=2&from={first.text_at("next")}")
    expect rest.text_at("parts.0.day") == "2027-03-01" and rest.json_at("next") == "null"
    expect anonymous().get("/parts/{each("tomorrow", "2027-02-30", "2027-03-04")}").status() == 404
  })
}

test "the machine's outlines are in millimeters" with scenarios {
  with_server(() => {
    setup = anonymous().get("/machine")
    expect setup.int_at("setups.size") == 3 and setup.text_at("setups.1.punch") == "gooseneck"
    expect setup.json_at("setups.1.tools.0.outline.0") == `{"x":0.000,"y":2.000}`
  })
}

test "a published part has a drawing" with scenarios {
  with_server(() => {
    picture = anonymous().get("/parts/today/side-view.svg")
    expect picture.header("content-type").starts_with("image/svg+xml")
    expect picture.body.count("<circle") == 4
    expect anonymous().get("/parts/2027-03-02/side-view.svg").status() == 404
  })
}

test "drawing a sequence shows each step, and doesn't enter it" with scenarios {
  with_server(() => {
    (ann, sent) = (sign_up("ann"), json.encode(Attempt { steps: best_steps() }))
    expect ann.post("/parts/today/swings.svg", sent).body.count(">Clear<") == 4
    expect ann.get("/parts/today/my-best").status() == 404
    expect ann.post("/parts/2027-03-02/swings.svg", sent).status() == 404
    expect anonymous().get("/machine.svg").body.contains("gooseneck")
  })
}

test "a sequence is formed, unfinished or failed" with scenarios {
  with_server(() => {
    (ann, steps) = (sign_up("ann"), best_steps())
    formed = attempt(ann, steps)
    expect formed.text_at("outcome") == "formed" and formed.json_at("failure") == "null"
    expect formed.json_at("score") == anonymous().get("/parts/today").json_at("par")
    expect attempt(ann, steps[..2]).text_at("outcome") == "unfinished"

    repeated = attempt(ann, [steps[0], steps[0]])
    expect repeated.text_at("outcome") == "failed" and repeated.int_at("failure.step") == 2
    expect repeated.text_at("failure.reason") == "already_bent"
  })
}

test "an attempt needs a player, a published part and well-formed steps" with scenarios {
  with_server(() => {
    (ann, steps) = (sign_up("ann"), best_steps())
    expect attempt(anonymous(), steps).status() == 401
    expect attempt(ann, steps, "2027-03-02").status() == 404

    good = `{"bend":1,"up":"top","into_machine":"start","punch":"acute"}`
    too_many = List.filled(9, good).join(",")
    for sent in ["", too_many, good.replace("1", "0"), good.replace("acute", "hammer")] {
      expect ann.post("/parts/today/attempts", "\{\"steps\":[{sent}]}").status() == 400
    }
  })
}

test "a player's best solution is kept, and my-best shows it only to them" with scenarios {
  with_server(() => {
    (ann, bo, graded) = (sign_up("ann"), sign_up("bo"), graded_solutions())
    expect attempt(ann, graded[0][..3]).json_at("is_new_best") == "false"
    expect ann.get("/parts/today/my-best").status() == 404

    for (grade, is_new_best) in [(1, true), (2, false), (0, true), (0, false), (1, false)] {
      expect attempt(ann, graded[grade]).json_at("is_new_best") == "{is_new_best}"
    }

    expect ann.get("/parts/today/my-best").json_at("steps") == json.encode(graded[0])
    expect bo.get("/parts/today/my-best").status() == 404
  })
}

test "a closed part is judged but not ranked, even if the clock is set back" with scenarios {
  with_server(() => {
    (ann, steps) = (sign_up("ann"), best_steps())
    wait(day)
    move_clock(each(0s, -day))
    late = attempt(ann, steps, "2027-03-01")
    expect late.text_at("outcome") == "formed" and late.json_at("is_new_best") == "false"
    expect ann.get("/parts/2027-03-01/my-best").status() == 404
  })
}

test "tomorrow's part stays hidden after the clock was ahead for a minute" with scenarios {
  with_server(() => {
    move_clock(day * 30)
    wait(1m)
    move_clock(-day * 30)
    expect anonymous().get("/parts/2027-03-02").status() == 404
    listed = anonymous().get("/parts")
    expect listed.int_at("parts.size") == 1 and listed.text_at("parts.0.day") == "2027-03-01"

    wait(day)
    expect anonymous().get("/parts/2027-03-02").status() == 200
  })
}

test "of solutions that a player sends at once, the best is kept" with scenarios {
  with_server(() => {
    (graded, ann) = (wait_for_three_grades(), sign_up("ann"))
    statuses = simulate(only: [], () => tasks.map_index(3, i => attempt(ann, graded[i]).status()))
    expect statuses == [200, 200, 200]
    expect ann.get("/parts/today/my-best").json_at("steps") == json.encode(graded[0])
  })
}

test "whatever fails, an acknowledged solution is kept and the part is the same" with scenarios {
  with_server(() => {
    (players, part, steps) = ([sign_up("ann"), sign_up("bo")], todays_part(), best_steps())
    replies = simulate(() => tasks.map_index(2, i => attempt(players[i], steps)))

    expect todays_part() == part
    for i, reply in replies {
      if reply.end is not :status(200) { expect attempt(players[i], steps).status() == 200 }
      expect players[i].get("/parts/today/my-best").json_at("steps") == json.encode(steps)
    }
  })
}

fn places(reply: Reply) -> List<(Int, Text)> {
  List.filled_by(reply.int_at("places.size"), i => {
    (reply.int_at("places.{i}.rank"), reply.text_at("places.{i}.player"))
  })
}

test "equal counts share a rank, across pages too" with scenarios {
  with_server(() => {
    graded = graded_solutions()
    for (name, grade, rank) in [("ann", 1, 1), ("bo", 0, 1), ("cy", 1, 2), ("di", 2, 4)] {
      expect attempt(sign_up(name), graded[grade]).int_at("rank") == rank
      wait(1s)
    }

    first = anonymous().get("/parts/today/ranking?limit=2")
    expect places(first) == [(1, "bo"), (2, "ann")] and first.int_at("players") == 4
    expect not first.contains("punch")

    rest = anonymous().get("/parts/today/ranking?from={first.text_at("next")}")
    expect places(rest) == [(2, "cy"), (4, "di")]

    wait(day)
    expect anonymous().get("/parts/today/ranking").int_at("players") == 0
    expect anonymous().get("/parts/2027-03-01/ranking").int_at("players") == 4
  })
}

type Apprentice = ann | bo | cy | di
type Grade = Int where 0 <= it <= 2
type Event = sends(Apprentice, Grade) | stops_short(Apprentice) | rejoins(Apprentice) | power_fails
type Events = List<Event> where it.size <= 16
type PageLimit = Int where 1 <= it <= 4

// `bests` has the grade of each ranked player's best solution, in the order that those were sent.
fn expected_rank(bests: [(Apprentice, Grade)], who: Apprentice) -> Int? {
  (_, grade) = try bests.first_where(it => it.0 == who)
  1 + bests.count(it => it.1 < grade)
}

// Each place, as its rank, player, score and steps, from every page of a day's ranking.
fn whole_ranking(date: Str, limit: PageLimit) -> List<Text> {
  var shown = List<Text>(), from = ""
  loop {
    page = anonymous().get("/parts/{date}/ranking?limit={limit}&from={from}")
    for i, (rank, player) in places(page) {
      (score, steps) = (page.json_at("places.{i}.score"), page.json_at("places.{i}.steps"))
      shown.push("{rank} {player} {score} {steps}")
    }

    if page.json_at("next") == "null" {
      expect page.int_at("players") == shown.size
      return shown
    }

    expect page.int_at("places.size") == limit
    from = page.text_at("next")
  }
}

test "every route agrees with a plain list of who sent what" (events: Events, limit: PageLimit)
    with scenarios {
  set_time_limit(5m)
  with_server(() => {
    graded = wait_for_three_grades()
    var players = Apprentice.all.map(it => sign_up(it.name)), bests = List<(Apprentice, Grade)>()
    for event in events {
      match event {
        :sends(who, grade) => {
          is_new_best = not bests.any(it => it.0 == who and it.1 <= grade)
          if is_new_best { bests = bests.filter(it => it.0 != who) + [(who, grade)] }
          reply = attempt(players[Int(who)], graded[grade])
          expect reply.json_at("is_new_best") == "{is_new_best}"
          expect reply.int_at("rank") == expected_rank(bests, who)
        }
        :stops_short(who) => {
          reply = attempt(players[Int(who)], graded[0][..1])
          expect reply.json_at("rank").to_int() == expected_rank(bests, who)
        }
        :rejoins(who) => {
          expect players[Int(who)].delete("/me").status() == 204
          players[Int(who)] = sign_up(who.name)
          bests.retain(it => it.0 != who)
        }
        :power_fails => {
          power_loss()
          start([])
        }
      }

      wait(1s)
    }

    var while_open = List<Text>(), once_closed = List<Text>()
    for (who, grade) in bests.sorted_by(it => it.1) {
      rank = expected_rank(bests, who) else panic("they're in the list")
      place = "{rank} {who.name} {json.encode(sequence.score(graded[grade]))}"
      while_open.push("{place} null")
      once_closed.push("{place} {json.encode(graded[grade])}")
      best = players[Int(who)].get("/parts/today/my-best")
      expect best.int_at("rank") == rank and best.json_at("steps") == json.encode(graded[grade])
    }

    expect whole_ranking("today", limit) == while_open

    date = anonymous().get("/parts/today").text_at("day")
    wait(day)
    expect whole_ranking(date, limit) == once_closed
  })
}

test "a player who leaves is taken off the ranking" with scenarios {
  with_server(() => {
    (ann, bo, graded) = (sign_up("ann"), sign_up("bo"), graded_solutions())
    _ = (attempt(ann, graded[0]), attempt(bo, graded[1]))
    expect bo.get("/parts/today/my-best").int_at("rank") == 2

    expect ann.delete("/me").status() == 204
    wait(1m)
    expect places(anonymous().get("/parts/today/ranking")) == [(1, "bo")]
  })
}

test "a player who leaves while sending a solution takes only their own entries" with scenarios {
  with_server(() => {
    (graded, ann, bo) = (wait_for_three_grades(), sign_up("ann"), sign_up("bo"))
    _ = (attempt(ann, graded[1]), attempt(bo, graded[1]))
    statuses = simulate(only: [], () => tasks.map_index(3, i => match i {
      0 => ann.delete("/me").status()
      1 => attempt(ann, graded[0]).status()
      else => attempt(bo, graded[0]).status()
    }))

    expect statuses is [204, 200 | 401, 200]
    wait(1m)
    ranking = anonymous().get("/parts/today/ranking")
    expect places(ranking) == [(1, "bo")] and ranking.int_at("players") == 1
    expect bo.get("/parts/today/my-best").json_at("steps") == json.encode(graded[0])
  })
}

fn set_up_player(name: Str) -> Customer {
  (player, spare) = (sign_up(name), log_in(name))
  expect attempt(player, best_steps()).status() == 200
  book_tray()
  expect the_instructor().delete("/schedule/2027-03-02").status() == 204
  expect put_part("03-02", tray, "Cable tray", "Mind the frame.").status() == 200
  expect the_instructor().post("/checks", json.encode(zed())).status() == 200
  Customer {
    people: [player],
    staff: [the_instructor()],
    staff_only: ["/checks", "/schedule/*"],
    leavers: [(spare, spare.new_request("POST", "/logout", ""))],
  }
}

// This and the next two find each route by themselves, including any that are added.
test "each route keeps players apart" with scenarios {
  set_time_limit(5m)

  // The parts and the rankings are public.
  access_test.run(with_server, set_up_player, [
    :shared_reply("GET /parts/:day/ranking"),
    :outlives_removal("GET /parts/:day/ranking"),
    :outlives_removal("GET /parts/:day"),
    :outlives_removal("GET /parts/:day/side-view.svg"),
  ])
}

test "no sequence of requests breaks a rule" (seed: request_search.Seed) with scenarios {
  set_time_limit(5m)
  request_search.run(with_server, seed, set_up_player)
}

test "nobody else can tell which of two equally good solutions Ann sent today" with scenarios {
  set_time_limit(5m)
  two_worlds.run(with_server, worlds => {
    (ann, bo, solutions) = (sign_up("ann"), sign_up("bo"), some_solutions())
    one = solutions[0]
    other = solutions[1..].first_where(it => sequence.score(it) == sequence.score(one))
      else panic("another solution has the same score")
    _ = worlds.secretly_either(
      owner: ann,
      outsiders: [bo, anonymous()],
      () => attempt(ann, one),
      () => attempt(ann, other),
    )
  })
}

// The real routes and jobs, and two more by which the foreman plants puzzles and looks at them.
fn main_with_foreman() {
  with saved_state.Store = database.open(), settings.Given = settings.give(Zone.new_utc()) {
    (config, access) =
      (http.Config { staff_role: instructor.role }, instructor.Access { key: none })
    http.serve(
      "127.0.0.1",
      8090,
      config,
      it => sign_in(access, it),
      http.coded_errors,
      router => {
        add_routes(edit router)
        router.write("POST /planted", plant)
        router.read("GET /planted", show_planted)
      },
      store: database.upkeep(),
    )
  }
}

fn with_foreman(scene: fn()) {
  scenarios.run(() => {
    main_with_foreman() catch e { panic("the server failed: {e}") }
    0
  }, scene)
}

data Planted is Json { day: Date, flanges: List<Length>, bends: List<Angle>, solution: List<Step> }

fn admit_foreman(caller: SignedIn<Text>) {
  if database.members().get(caller.id)?.name != "foreman" { fail error.forbidden() }
}

fn plant(caller: SignedIn<Text>, request: http.Request, sent: Planted) -> http.Response {
  admit_foreman(caller)
  design = Design {
    part: Part { flanges: sent.flanges, bends: sent.bends },
    solution: sent.solution,
  }

  opens = sent.day.start_of_day() + 6h
  database.write(request, caller, (state, _) => {
    state.puzzles.insert(sent.day, Puzzle(design, opens, opens + 24h))
    http.empty(204)
  })
}

fn show_planted(caller: SignedIn<Text>) -> List<List<Step>?> {
  admit_foreman(caller)
  database.state().puzzles.all().values().map(it => it.closed().revealed_solution())
}

// Wednesday's puzzle is one design in one world and another in the other. Once `later` has passed,
// players try both solutions on it, and ask for all that there is. That takes up to an hour, so it
// has to begin earlier than that before the secret is due out.
fn compare_wednesdays(one: Design, other: Design, later: Duration) {
  two_worlds.run(
    with_foreman,
    worlds => {
      (foreman, bo) = (sign_up("foreman"), sign_up("bo"))
      _ = worlds.secretly_either(
        owner: foreman,
        outsiders: [bo, anonymous()],
        () => plant_wednesday(foreman, one),
        () => plant_wednesday(foreman, other),
      )

      wait(later)
      for date in ["today", "2027-03-03"] {
        for steps in [one.solution, other.solution, one.solution[..1]] {
          _ = attempt(bo, steps, date)
          _ = bo.post("/parts/{date}/swings.svg", json.encode(Attempt { steps }))
        }

        worlds.also_get(
          ["", "/side-view.svg", "/my-best", "/ranking"].map(it => "/parts/{date}{it}")
        )
      }

      worlds.also_get(["/parts?limit=1"])
    },
    except: ["POST /planted"],
  )
}

fn plant_wednesday(foreman: TestClient, design: Design) -> Reply {
  Design { part, solution } = design
  sent = Planted { day: march(3), flanges: part.flanges, bends: part.bends, solution }
  reply = foreman.post("/planted", json.encode(sent))
  expect reply.status() == 204
  reply
}

test "nobody can tell what tomorrow's part is, until its morning" with scenarios {
  set_time_limit(5m)
  compare_wednesdays(
    Design { part: zed(), solution: [step(1), step(2, :bottom)] },
    Design {
      part: Part { flanges: [30, 25, 35, 20], bends: [5, 10, 15] },
      solution: [step(3), step(1), step(2)],
    },
    later: day + 19h,
  )
}

test "nobody can tell which best sequence is the shop's, until the day is over" with scenarios {
  set_time_limit(5m)
  compare_wednesdays(
    Design { part: zed(), solution: [step(1), step(2, :bottom)] },
    Design { part: zed(), solution: [step(2, :bottom, :end, :acute), step(1, :top, :end, :acute)] },
    later: day * 2 + 19h,
  )
}

test "an old session needs the password to delete the account" with scenarios {
  with_server(() => {
    ann = sign_up("ann")
    wait(day)
    expect ann.delete("/me").status() == 403
    expect ann.call("DELETE", "/me", `{"password":"ann password"}`).status() == 204
  })
}

test "a failed attempt saves nothing, even with an idempotency key" with scenarios {
  with_server(() => {
    (ann, before) = (sign_up("ann"), scenarios.stored_rows().size)
    keyed = ann.with_header("idempotency-key", "a key")
    expect attempt(keyed, [step(8)]).text_at("outcome") == "failed"
    expect scenarios.stored_rows().size == before
  })
}

// Sends all of the bodies to each route that may write, including any that are added, except the
// one that would end the account. Each request has an idempotency key of its own.
fn send_everything(name: Str, round: Int, bodies: [Text]) {
  for (method, pattern) in scenarios.served_routes() {
    if method == "GET" or (method, pattern) == ("DELETE", "/me") { continue }

    player = log_in(name)
    for path in scenarios.fill_in_path(pattern, ["today", "2027-03-01"]) {
      for at, body in bodies {
        keyed = player.with_header("idempotency-key", "{round}-{at}-{method}-{path}")
        expect keyed.call(method, path, body).status() < 500
      }
    }
  }
}

test "asking again and again doesn't make the server store more" with scenarios {
  set_time_limit(120s)
  with_server(() => {
    wait(day)
    (_, steps) = (sign_up("ann"), best_steps())
    bodies = [steps, steps[..1], [step(8)]].map(it => json.encode(Attempt { steps: it }))
      + [`{"name":"ann","password":"ann password"}`]

    // These rounds give Ann her entry, and all the sessions that a player may have.
    for round in 0..6 { send_everything("ann", round, bodies) }
    expect scenarios.stored_rows("entries").size == 1

    before = scenarios.stored_rows().size
    for round in 6..9 { send_everything("ann", round, bodies) }
    expect scenarios.stored_rows().size == before
  })
}
