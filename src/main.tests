// These tests run the real server on a simulated network, disk and clock. Each begins on Monday
// 2027-03-01, just after 09:00 UTC.
import error
import json { Json }
import tasks
import time { Date }
import server/access_test { Customer }
import server/http { SignedIn }
import server/request_search
import server/two_worlds
import server/verbs { Verbs }
import server/scenarios {
  Reply, TestClient, anonymous, as_user, day, kill, move_clock, power_loss, start, wait,
}
import ./clients {
  attempt, best_steps, book_tray, log_in, put_part, sign_up, some_solutions, the_instructor,
  todays_part, tray, with_server,
}
import ./designer { Design }
import ./part { Angle, Length, Part }
import ./puzzle { Puzzle }
import ./samples { all_solutions, march, step, zed }
import ./sequence { Attempt, Step }

fn set_up_player(name: Str) -> Customer {
  (player, spare) = (sign_up(name), log_in(name))
  expect attempt(player, best_steps()).status() == 200
  book_tray()
  expect the_instructor().delete("/schedule/2027-03-02").status() == 204
  expect put_part("03-02", tray, "Cable tray", "Mind the frame.").status() == 200
  expect the_instructor().post("/checks", json.encode(zed())).status() == 200
  Customer {
    people: [player],
    staff: [the_instructor()],
    staff_only: ["/checks", "/schedule/*"],
    leavers: [(spare, spare.new_request("POST", "/logout", ""))],
  }
}

// This and the next two find each route by themselves, including any that are added.
test "each route keeps players apart" with scenarios {
  set_time_limit(5m)

  // The parts and the rankings are public.
  access_test.run(with_server, set_up_player, [
    :shared_reply("GET /parts/:day/ranking"),
    :outlives_removal("GET /parts/:day/ranking"),
    :outlives_removal("GET /parts/:day"),
    :outlives_removal("GET /parts/:day/side-view.svg"),
  ])
}

test "no sequence of requests breaks a rule" (seed: request_search.Seed) with scenarios {
  set_time_limit(5m)
  request_search.run(with_server, seed, set_up_player)
}

test "nobody else can tell which of two equally good solutions Ann sent today" with scenarios {
  set_time_limit(5m)
  two_worlds.run(with_server, worlds => {
    (ann, bo, solutions) = (sign_up("ann"), sign_up("bo"), some_solutions())
    one = solutions[0]
    other = solutions[1..].first_where(it => sequence.score(it) == sequence.score(one))
      else panic("another solution has the same score")
    _ = worlds.secretly_either(
      owner: ann,
      outsiders: [bo, anonymous()],
      () => attempt(ann, one),
      () => attempt(ann, other),
    )
  })
}

// The real routes and jobs, and two more by which the foreman plants puzzles and looks at them.
fn main_with_foreman() {
  with saved_state.Store = database.open(), settings.Given = settings.give(Zone.new_utc()) {
    (config, access) =
      (http.Config { staff_role: instructor.role }, instructor.Access { key: none })
    http.serve(
      "127.0.0.1",
      8090,
      config,
      it => sign_in(access, it),
      http.coded_errors,
      router => {
        add_routes(edit router)
        router.write("POST /planted", plant)
        router.read("GET /planted", show_planted)
      },
      store: database.upkeep(),
    )
  }
}

fn with_foreman(scene: fn()) {
  scenarios.run(() => {
    main_with_foreman() catch e { panic("the server failed: {e}") }
    0
  }, scene)
}

data Planted is Json { day: Date, flanges: List<Length>, bends: List<Angle>, solution: List<Step> }

fn admit_foreman(caller: SignedIn<Text>) {
  if database.members().get(caller.id)?.name != "foreman" { fail error.forbidden() }
}

fn plant(caller: SignedIn<Text>, request: http.Request, sent: Planted) -> http.Response {
  admit_foreman(caller)
  design = Design {
    part: Part { flanges: sent.flanges, bends: sent.bends },
    solution: sent.solution,
  }

  opens = sent.day.start_of_day() + 6h
  database.write(request, caller, (state, _) => {
    state.puzzles.insert(sent.day, Puzzle(design, opens, opens + 24h))
    http.empty(204)
  })
}

fn show_planted(caller: SignedIn<Text>) -> List<List<Step>?> {
  admit_foreman(caller)
  database.state().puzzles.all().values().map(it => it.closed().revealed_solution())
}

// Wednesday's puzzle is one design in one world and another in the other. Once `later` has passed,
// players try both solutions on it, and ask for all that there is. That takes up to an hour, so it
// has to begin earlier than that before the secret is due out.
fn compare_wednesdays(one: Design, other: Design, later: Duration) {
  two_worlds.run(
    with_foreman,
    worlds => {
      (foreman, bo) = (sign_up("foreman"), sign_up("bo"))
      _ = worlds.secretly_either(
        owner: foreman,
        outsiders: [bo, anonymous()],
        () => plant_wednesday(foreman, one),
        () => plant_wednesday(foreman, other),
      )

      wait(later)
      for date in ["today", "2027-03-03"] {
        for steps in [one.solution, other.solution, one.solution[..1]] {
          _ = attempt(bo, steps, date)
          _ = bo.post("/parts/{date}/swings.svg", json.encode(Attempt { steps }))
        }

        worlds.also_get(
          ["", "/side-view.svg", "/my-best", "/ranking"].map(it => "/parts/{date}{it}")
        )
      }

      worlds.also_get(["/parts?limit=1"])
    },
    except: ["POST /planted"],
  )
}

fn plant_wednesday(foreman: TestClient, design: Design) -> Reply {
  Design { part, solution } = design
  sent = Planted { day: march(3), flanges: part.flanges, bends: part.bends, solution }
  reply = foreman.post("/planted", json.encode(sent))
  expect reply.status() == 204
  reply
}

test "nobody can tell what tomorrow's part is, until its morning" with scenarios {
  set_time_limit(5m)
  compare_wednesdays(
    Design { part: zed(), solution: [step(1), step(2, :bottom)] },
    Design {
      part: Part { flanges: [30, 25, 35, 20], bends: [5, 10, 15] },
      solution: [step(3), step(1), step(2)],
    },
    later: day + 19h,
  )
}

test "nobody can tell which best sequence is the shop's, until the day is over" with scenarios {
  set_time_limit(5m)
  compare_wednesdays(
    Design { part: zed(), solution: [step(1), step(2, :bottom)] },
    Design { part: zed(), solution: [step(2, :bottom, :end, :acute), step(1, :top, :end, :acute)] },
    later: day * 2 + 19h,
  )
}

// Sends all of the bodies to each route that may write, including any that are added, except the
// one that would end the account. Each request has an idempotency key of its own.
fn send_everything(name: Str, round: Int, bodies: [Text]) {
  for (method, pattern) in scenarios.served_routes() {
    if method == "GET" or (method, pattern) == ("DELETE", "/me") { continue }

    player = log_in(name)
    for path in scenarios.fill_in_path(pattern, ["today", "2027-03-01"]) {
      for at, body in bodies {
        keyed = player.with_header("idempotency-key", "{round}-{at}-{method}-{path}")
        expect keyed.call(method, path, body).status() < 500
      }
    }
  }
}

test "asking again and again doesn't make the server store more" with scenarios {
  set_time_limit(120s)
  with_server(() => {
    wait(day)
    (_, steps) = (sign_up("ann"), best_steps())
    bodies = [steps, steps[..1], [step(8)]].map(it => json.encode(Attempt { steps: it }))
      + [`{"name":"ann","password":"ann password"}`]

    // These rounds give Ann her entry, and all the sessions that a player may have.
    for round in 0..6 { send_everything("ann", round, bodies) }
    expect scenarios.stored_rows("entries").size == 1

    before = scenarios.stored_rows().size
    for round in 6..9 { send_everything("ann", round, bodies) }
    expect scenarios.stored_rows().size == before
  })
}
