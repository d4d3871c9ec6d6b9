// The steps that a ranking shows, on the real server.
import tasks
import server/scenarios { Reply, TestClient, anonymous, day, kill, move_clock, start, wait }
import ./clients { book_tray, sign_up, the_instructor, todays_part, wait_until, with_server }
import ./samples { step }
import ./solver

with scenarios

// Four ways to make the tray. Each has one flip, and the last two have a tool change.
const way_a: List<Step> = [step(1, :top, :start, :straight), step(2, :top, :end, :straight)]
const way_b: List<Step> = [step(2, :top, :end, :gooseneck), step(1, :top, :start, :gooseneck)]
const way_c: List<Step> = [step(1, :top, :start, :straight), step(2, :top, :end, :gooseneck)]
const way_d: List<Step> = [step(2, :top, :end, :acute), step(1, :top, :start, :straight)]

data Players { ann: TestClient, bob: TestClient, cat: TestClient, dan: TestClient }

// Books the tray for 03-02, and has four players try it that morning.
fn play_tray() -> Players {
  book_tray()
  wait_until("03-02T07:00:00")

  (ann, bob, cat, dan) = (sign_up("ann"), sign_up("bob"), sign_up("cat"), sign_up("dan"))
  for (player, steps) in [
    (ann, way_c),
    (bob, way_b),
    (cat, way_d),
    (ann, way_a),
    (ann, way_b),
    (bob, way_c),
  ] {
    expect clients.attempt(player, steps).text_at("outcome") == "formed"
    wait(1s)
  }

  expect clients.attempt(dan, way_a[..1]).text_at("outcome") == "unfinished"
  Players { ann, bob, cat, dan }
}

fn tray_ranking(query: Str = "") -> Reply { anonymous().get("/parts/2027-03-02/ranking{query}") }

fn places_in(reply: Reply) -> List<Text> {
  List.filled_by(reply.int_at("places.size"), i => reply.json_at("places.{i}"))
}

// The JSON of a place in the tray's ranking.
fn place(rank: Int, player: Str, tool_changes: Int, steps: List<Step>?) -> Text {
  score = "\{\"flips\":1,\"tool_changes\":{tool_changes}}"
  shown = if steps is some(sent) { json.encode(sent) } else { "null" }
  "\{\"rank\":{rank},\"player\":\"{player}\",\"score\":{score},\"steps\":{shown}}"
}

fn places_with_steps() -> List<Text> {
  [place(1, "bob", 0, way_b), place(1, "ann", 0, way_a), place(3, "cat", 1, way_d)]
}

test "each place of a closed ranking has the solution that earned it, after a crash too" {
  with_server(() => {
    _ = play_tray()
    wait_until("03-03T12:00:00")
    closed = tray_ranking()
    expect closed.int_at("players") == 3 and places_in(closed) == places_with_steps()
    expect closed.json_at("places.0.steps")
      == `[{"bend":2,"up":"top","into_machine":"end","punch":"gooseneck"},`
        + `{"bend":1,"up":"top","into_machine":"start","punch":"gooseneck"}]`

    if each(true, false) { kill() } else { scenarios.power_loss() }
    start([])
    expect tray_ranking().body == closed.body
  })
}

test "every page has its players' steps" {
  with_server(() => {
    _ = play_tray()
    wait_until("03-03T12:00:00")
    first = tray_ranking("?limit=2")
    expect places_in(first) == places_with_steps()[..2]

    rest = tray_ranking("?limit=2&from={first.text_at("next")}")
    expect places_in(rest) == [place(3, "cat", 1, way_d)] and rest.json_at("next") == "null"
  })
}

test "another player's steps can be drawn and practiced as they are, which changes no place" {
  with_server(() => {
    cat = play_tray().cat
    wait_until("03-03T12:00:00")
    sent = "\{\"steps\":{tray_ranking().json_at("places.0.steps")}}"
    expect cat.post("/parts/2027-03-02/swings.svg", sent).body.count(">Clear<") == 2

    practice = cat.post("/parts/2027-03-02/attempts", sent)
    expect practice.text_at("outcome") == "formed" and practice.json_at("is_new_best") == "false"
    expect practice.json_at("score") == `{"flips":1,"tool_changes":0}`
    expect places_in(tray_ranking()) == places_with_steps()
  })
}

test "a player who leaves takes their steps with them" {
  with_server(() => {
    bob = play_tray().bob
    wait_until("03-03T12:00:00")
    expect bob.call("DELETE", "/me", `{"password":"bob password"}`).status() == 204
    at_once = tray_ranking()
    expect not at_once.contains("bob") and not at_once.contains("gooseneck")

    // The others move up once a job has deleted his entry.
    wait(1s)
    expect places_in(tray_ranking()) == [place(1, "ann", 0, way_a), place(2, "cat", 1, way_d)]
  })
}

test "an invented part's ranking has steps too" {
  with_server(() => {
    (ann, best) = (sign_up("ann"), solver.propose(todays_part()) else panic("it can be made"))
    expect clients.attempt(ann, best.steps).int_at("rank") == 1
    wait_until("03-03T12:00:00")

    closed = anonymous().get("/parts/2027-03-01/ranking")
    expect closed.int_at("places.size") == 1
    expect closed.json_at("places.0.steps") == json.encode(best.steps)
    expect closed.json_at("places.0.steps") == ann.get("/parts/2027-03-01/my-best").json_at("steps")
  })
}

fn places_without_steps() -> List<Text> {
  [place(1, "bob", 0, none), place(1, "ann", 0, none), place(3, "cat", 1, none)]
}

test "an open ranking shows nobody any steps, and closing it adds only those" {
  with_server(() => {
    players = play_tray()
    wait_until("03-03T05:59:59")
    for caller in [anonymous(), players.bob, players.dan, the_instructor()] {
      for name in ["today", "2027-03-02"] {
        expect places_in(caller.get("/parts/{name}/ranking")) == places_without_steps()
      }
    }

    wait_until("03-03T06:00:01")
    expect places_in(tray_ranking()) == places_with_steps()
  })
}

test "steps that are out can't be copied into the ranking by setting the clock back" {
  with_server(() => {
    dan = play_tray().dan
    wait_until("03-03T06:00:01")
    expect places_in(tray_ranking()) == places_with_steps()

    move_clock(-1h)
    expect clients.attempt(dan, way_b, "2027-03-02").json_at("is_new_best") == "false"
    expect places_in(tray_ranking()) == places_with_steps()
  })
}

test "steps stay hidden past six until the close is saved, since the day could still reopen" {
  with_server(() => {
    _ = play_tray()
    wait_until("03-03T05:59:59")
    scenarios.set_disk_fault(:full)
    wait(1m)
    unsaved = tray_ranking()
    expect unsaved.json_at("is_open") == "false" and places_in(unsaved) == places_without_steps()

    scenarios.set_disk_fault(:ok)
    wait(1h)
    expect places_in(tray_ranking()) == places_with_steps()
  })
}

test "a solution that's still being saved at six is in the first ranking that has steps" {
  with_server(() => {
    players = play_tray()
    wait_until("03-03T05:59:59")
    scenarios.set_disk_fault(:slow(3s))
    (in_time, first_seen) = simulate(
      only: [],
      () => tasks.all(
        () => clients.attempt(players.cat, way_a, "2027-03-02"),
        () => {
          expect scenarios.becomes_true(1m, () => tray_ranking().contains("punch"))
          seen = places_in(tray_ranking())
          expect clients.attempt(players.dan, way_b, "2027-03-02").json_at("rank") == "null"
          seen
        },
      ),
    )

    scenarios.set_disk_fault(:ok)
    expect in_time.json_at("is_new_best") == "true"
    expect first_seen == places_with_steps()[..2] + [place(1, "cat", 0, way_a)]
    expect places_in(tray_ranking()) == first_seen
  })
}
