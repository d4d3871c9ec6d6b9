// That nobody gets a head start, on the real server. Each test runs it in two worlds that differ by
// a secret, and has outsiders call every route in both. They have to get the same replies.
import json { Json }
import settings
import zone { Zone }
import server/http { SignedIn }
import server/saved_state
import server/scenarios { Reply, TestClient, anonymous, day, wait }
import server/two_worlds
import server/verbs { Verbs }
import ./clients {
  advice, attempt, booked_days, put_part, sign_up, some_solutions, the_instructor, tray, tray_steps,
  wait_until, with_server,
}
import ./instructor
import ./main
import ./part { Angle, Length, Part }
import ./samples { march, step, zed }
import ./sequence { Attempt }
import ./state { database }

with scenarios

// Has a player send each of `tries` to the day's part, and ask for all that there is about it. That
// takes up to an hour, so it has to begin earlier than that before the secret is due out.
fn pry(edit worlds: two_worlds.Worlds, player: TestClient, date: Str, tries: [List<Step>]) {
  for name in ["today", "2027-{date}"] {
    for steps in tries {
      _ = attempt(player, steps, name)
      _ = player.post("/parts/{name}/swings.svg", json.encode(Attempt { steps }))
    }

    worlds.also_get(["", "/side-view.svg", "/my-best", "/ranking"].map(it => "/parts/{name}{it}"))
    worlds.also_get(["/schedule/{name}/side-view.svg"])
    _ = player.delete("/schedule/{name}")
  }

  worlds.also_get(["/parts?limit=1", "/parts?limit=2"])
}

test "nobody else can tell that a day is booked, until its morning" {
  set_time_limit(5m)
  (date, until) =
    each(("03-02", "03-02T04:00:00"), ("03-04", "03-04T04:00:00"), ("05-30", "03-03T12:00:00"))
  two_worlds.run(with_server, worlds => {
    bo = sign_up("bo")
    _ = worlds.secretly(
      owner: the_instructor(),
      outsiders: [bo, anonymous()],
      () => put_part(date, tray, "Cable tray", advice),
    )

    wait_until(until)
    pry(edit worlds, bo, date, [tray_steps])
  })
}

test "nobody else can tell what the lesson is, or that there is one, until the day is over" {
  set_time_limit(5m)
  two_worlds.run(with_server, worlds => {
    bo = sign_up("bo")
    _ = worlds.secretly_either(
      owner: the_instructor(),
      outsiders: [bo, anonymous()],
      () => put_part("03-02", tray, "Cable tray", advice),
      () => put_part("03-02", tray, "Cable tray"),
    )

    expect booked_days() == ["03-02 Cable tray"]
    wait_until("03-03T04:00:00")
    pry(edit worlds, bo, "03-02", [tray_steps])
  })
}

test "nobody else can tell which of two equally good solutions Ann sent today" {
  set_time_limit(5m)
  two_worlds.run(with_server, worlds => {
    (ann, bo, solutions) = (sign_up("ann"), sign_up("bo"), some_solutions())
    one = solutions[0]
    other = solutions[1..].first_where(it => sequence.score(it) == sequence.score(one))
      else panic("another solution has the same score")
    _ = worlds.secretly_either(
      owner: ann,
      outsiders: [bo, anonymous()],
      () => attempt(ann, one),
      () => attempt(ann, other),
    )
  })
}

// The real routes and jobs, and two more by which the foreman plants puzzles and looks at them.
fn main_with_foreman() {
  with saved_state.Store = database.open(), settings.Given = settings.give(Zone.new_utc()) {
    (config, access) =
      (http.Config { staff_role: instructor.role }, instructor.Access { key: none })
    http.serve(
      "127.0.0.1",
      8090,
      config,
      it => main.sign_in(access, it),
      http.coded_errors,
      router => {
        main.add_routes_and_jobs(edit router)
        router.write("POST /planted", plant)
        router.read("GET /planted", show_planted)
      },
      store: database.upkeep(),
    )
  }
}

fn with_foreman(scene: fn()) {
  scenarios.run(() => {
    main_with_foreman() catch e { panic("the server failed: {e}") }
    0
  }, scene)
}

data Planted is Json { day: Date, flanges: List<Length>, bends: List<Angle>, solution: List<Step> }

fn admit_foreman(caller: SignedIn<Text>) {
  if database.members().get(caller.id)?.name != "foreman" { fail error.forbidden() }
}

fn plant(caller: SignedIn<Text>, request: http.Request, sent: Planted) -> http.Response {
  admit_foreman(caller)
  design = Design {
    part: Part { flanges: sent.flanges, bends: sent.bends },
    solution: sent.solution,
  }

  opens = sent.day.start_of_day() + 6h
  database.write(request, caller, (state, _) => {
    state.puzzles.insert(sent.day, Puzzle(design, opens, opens + 24h))
    http.empty(204)
  })
}

fn show_planted(caller: SignedIn<Text>) -> List<List<Step>?> {
  admit_foreman(caller)
  database.state().puzzles.all().values().map(it => it.closed().revealed_solution())
}

// Wednesday's puzzle is one design in one world and another in the other. Once `later` has passed,
// a player tries both solutions on it.
fn compare_wednesdays(one: Design, other: Design, later: Duration) {
  two_worlds.run(
    with_foreman,
    worlds => {
      (foreman, bo) = (sign_up("foreman"), sign_up("bo"))
      _ = worlds.secretly_either(
        owner: foreman,
        outsiders: [bo, anonymous()],
        () => plant_wednesday(foreman, one),
        () => plant_wednesday(foreman, other),
      )

      wait(later)
      pry(edit worlds, bo, "03-03", [one.solution, other.solution, one.solution[..1]])
    },
    except: ["POST /planted"],
  )
}

fn plant_wednesday(foreman: TestClient, design: Design) -> Reply {
  Design { part, solution } = design
  sent = Planted { day: march(3), flanges: part.flanges, bends: part.bends, solution }
  reply = foreman.post("/planted", json.encode(sent))
  expect reply.status() == 204
  reply
}

test "nobody can tell what tomorrow's part is, until its morning" {
  set_time_limit(5m)
  compare_wednesdays(
    Design { part: zed(), solution: [step(1), step(2, :bottom)] },
    Design {
      part: Part { flanges: [30, 25, 35, 20], bends: [5, 10, 15] },
      solution: [step(3), step(1), step(2)],
    },
    later: day + 19h,
  )
}

test "nobody can tell which best sequence is the shop's, until the day is over" {
  set_time_limit(5m)
  compare_wednesdays(
    Design { part: zed(), solution: [step(1), step(2, :bottom)] },
    Design { part: zed(), solution: [step(2, :bottom, :end, :acute), step(1, :top, :end, :acute)] },
    later: day * 2 + 19h,
  )
}
