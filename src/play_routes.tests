// Attempts and rankings, on the real server. These come first, and then the steps that a ranking
// shows once it's closed.
import tasks
import server/scenarios {
  Reply, TestClient, anonymous, day, kill, move_clock, power_loss, start, wait,
}
import ./clients {
  best_steps, book_tray, sign_up, some_solutions, the_instructor, todays_part, tray_steps,
  wait_until, with_server,
}
import ./samples { step }

with scenarios

// Solutions of today's part, one for each score, from best to worst.
fn graded_solutions() -> List<List<Step>> {
  var solutions = some_solutions().sorted_by(steps => sequence.score(steps))
  solutions.dedup_by(steps => sequence.score(steps))
  solutions
}

// A long simulation draws other parts, and some of those have solutions of only one score. This
// lets days pass until there's one with three.
fn wait_for_three_grades() -> List<List<Step>> {
  loop {
    graded = graded_solutions()
    if graded.size >= 3 { return graded }
    wait(day)
  }
}

test "a sequence is formed, unfinished or failed" {
  with_server(() => {
    (ann, steps) = (sign_up("ann"), best_steps())
    formed = clients.attempt(ann, steps)
    expect formed.text_at("outcome") == "formed" and formed.json_at("failure") == "null"
    expect formed.json_at("score") == anonymous().get("/parts/today").json_at("par")
    expect clients.attempt(ann, steps[..2]).text_at("outcome") == "unfinished"

    repeated = clients.attempt(ann, [steps[0], steps[0]])
    expect repeated.text_at("outcome") == "failed" and repeated.int_at("failure.step") == 2
    expect repeated.text_at("failure.reason") == "already_bent"
  })
}

test "a fault that isn't a collision is named by the report and by the picture" {
  with_server(() => {
    book_tray()
    wait_until("03-02T07:00:00")
    ann = sign_up("ann")
    faults: List<(List<Step>, Text, Text)> = [
      (
        [step(3)],
        `{"step":1,"reason":"no_such_bend","collisions":[]}`,
        "The part has no such bend.",
      ),
      (
        [step(1, :bottom)],
        `{"step":1,"reason":"wrong_face","collisions":[]}`,
        "It would bend the wrong way.",
      ),
      (
        [step(1), step(1)],
        `{"step":2,"reason":"already_bent","collisions":[]}`,
        "That bend is already made.",
      ),
    ]

    for (steps, failure, words) in faults {
      expect clients.attempt(ann, steps).json_at("failure") == failure
      picture = ann.post("/parts/today/swings.svg", json.encode(Attempt { steps }))
      expect picture.body.contains(">{words}<")
    }
  })
}

test "an attempt needs a player, a published part and well-formed steps" {
  with_server(() => {
    (ann, steps) = (sign_up("ann"), best_steps())
    expect clients.attempt(anonymous(), steps).status() == 401
    expect clients.attempt(ann, steps, "2027-03-02").status() == 404

    good = `{"bend":1,"up":"top","into_machine":"start","punch":"acute"}`
    too_many = List.filled(9, good).join(",")
    for sent in ["", too_many, good.replace("1", "0"), good.replace("acute", "hammer")] {
      expect ann.post("/parts/today/attempts", "\{\"steps\":[{sent}]}").status() == 400
    }
  })
}

test "a failed attempt saves nothing, even with an idempotency key" {
  with_server(() => {
    (ann, before) = (sign_up("ann"), scenarios.stored_rows().size)
    keyed = ann.with_header("idempotency-key", "a key")
    expect clients.attempt(keyed, [step(8)]).text_at("outcome") == "failed"
    expect scenarios.stored_rows().size == before
  })
}

test "attempts that share an idempotency key are each judged" {
  with_server(() => {
    book_tray()
    wait_until("03-02T07:00:00")
    ann = sign_up("ann")
    keyed = ann.with_header("idempotency-key", "a key")
    expect clients.attempt(keyed, [step(1)]).text_at("outcome") == "unfinished"
    expect clients.attempt(keyed, tray_steps).json_at("is_new_best") == "true"
    first_sent = ann.get("/parts/today/my-best").text_at("at")

    wait(1m)
    again = clients.attempt(keyed, tray_steps)
    expect again.json_at("is_new_best") == "false" and again.int_at("rank") == 1
    expect ann.get("/parts/today/my-best").text_at("at") == first_sent
  })
}

test "a player's best solution is kept, and my-best shows it only to them" {
  with_server(() => {
    (ann, bo, graded) = (sign_up("ann"), sign_up("bo"), graded_solutions())
    expect clients.attempt(ann, graded[0][..3]).json_at("is_new_best") == "false"
    expect ann.get("/parts/today/my-best").status() == 404

    for (grade, is_new_best) in [(1, true), (2, false), (0, true), (0, false), (1, false)] {
      expect clients.attempt(ann, graded[grade]).json_at("is_new_best") == "{is_new_best}"
    }

    expect ann.get("/parts/today/my-best").json_at("steps") == json.encode(graded[0])
    expect bo.get("/parts/today/my-best").status() == 404
  })
}

test "a closed part is judged but not ranked, even if the clock is set back" {
  with_server(() => {
    (ann, steps) = (sign_up("ann"), best_steps())
    wait(day)
    move_clock(each(0s, -day))
    late = clients.attempt(ann, steps, "2027-03-01")
    expect late.text_at("outcome") == "formed" and late.json_at("is_new_best") == "false"
    expect ann.get("/parts/2027-03-01/my-best").status() == 404
  })
}

test "of solutions that a player sends at once, the best is kept" {
  with_server(() => {
    (graded, ann) = (wait_for_three_grades(), sign_up("ann"))
    statuses =
      simulate(only: [], () => tasks.map_index(3, i => clients.attempt(ann, graded[i]).status()))
    expect statuses == [200, 200, 200]
    expect ann.get("/parts/today/my-best").json_at("steps") == json.encode(graded[0])
  })
}

test "whatever fails, an acknowledged solution is kept and the part is the same" {
  with_server(() => {
    (players, part, steps) = ([sign_up("ann"), sign_up("bo")], todays_part(), best_steps())
    replies = simulate(() => tasks.map_index(2, i => clients.attempt(players[i], steps)))

    expect todays_part() == part
    for i, reply in replies {
      if reply.end is not :status(200) { expect clients.attempt(players[i], steps).status() == 200 }
      expect players[i].get("/parts/today/my-best").json_at("steps") == json.encode(steps)
    }
  })
}

fn places(reply: Reply) -> List<(Int, Text)> {
  List.filled_by(reply.int_at("places.size"), i => {
    (reply.int_at("places.{i}.rank"), reply.text_at("places.{i}.player"))
  })
}

test "equal counts share a rank, across pages too" {
  with_server(() => {
    graded = graded_solutions()
    for (name, grade, rank) in [("ann", 1, 1), ("bo", 0, 1), ("cy", 1, 2), ("di", 2, 4)] {
      expect clients.attempt(sign_up(name), graded[grade]).int_at("rank") == rank
      wait(1s)
    }

    first = anonymous().get("/parts/today/ranking?limit=2")
    expect places(first) == [(1, "bo"), (2, "ann")] and first.int_at("players") == 4
    expect not first.contains("punch")

    rest = anonymous().get("/parts/today/ranking?from={first.text_at("next")}")
    expect places(rest) == [(2, "cy"), (4, "di")]

    wait(day)
    expect anonymous().get("/parts/today/ranking").int_at("players") == 0
    expect anonymous().get("/parts/2027-03-01/ranking").int_at("players") == 4
  })
}

test "a page has 50 places, unless it's asked for 1 to 200" {
  set_time_limit(120s)
  with_server(() => {
    steps = best_steps()
    for number in 1..=51 {
      expect clients.attempt(sign_up("player{number}"), steps).int_at("rank") == 1
    }

    first = anonymous().get("/parts/today/ranking")
    expect first.int_at("players") == 51 and first.int_at("places.size") == 50
    rest = anonymous().get("/parts/today/ranking?from={first.text_at("next")}")
    expect places(rest) == [(1, "player51")] and rest.json_at("next") == "null"

    for path in ["/parts/today/ranking", "/parts"] {
      statuses = [0, 200, 201].map(limit => anonymous().get("{path}?limit={limit}").status())
      expect statuses == [400, 200, 400]
    }
  })
}

type Apprentice = ann | bo | cy | di
type Grade = Int where 0 <= it <= 2
type Event = sends(Apprentice, Grade) | stops_short(Apprentice) | rejoins(Apprentice) | power_fails
type Events = List<Event> where it.size <= 16
type PageLimit = Int where 1 <= it <= 4

// `bests` has the grade of each ranked player's best solution, in the order that those were sent.
fn expected_rank(bests: [(Apprentice, Grade)], who: Apprentice) -> Int? {
  (_, grade) = try bests.first_where(it => it.0 == who)
  1 + bests.count(it => it.1 < grade)
}

// Each place, as its rank, player, score and steps, from every page of a day's ranking.
fn whole_ranking(date: Str, limit: PageLimit) -> List<Text> {
  var shown = List<Text>(), from = ""
  loop {
    page = anonymous().get("/parts/{date}/ranking?limit={limit}&from={from}")
    for i, (rank, player) in places(page) {
      (score, steps) = (page.json_at("places.{i}.score"), page.json_at("places.{i}.steps"))
      shown.push("{rank} {player} {score} {steps}")
    }

    if page.json_at("next") == "null" {
      expect page.int_at("players") == shown.size
      return shown
    }

    expect page.int_at("places.size") == limit
    from = page.text_at("next")
  }
}

test "every route agrees with a plain list of who sent what" (events: Events, limit: PageLimit) {
  set_time_limit(5m)
  with_server(() => {
    graded = wait_for_three_grades()
    var players = Apprentice.all.map(it => sign_up(it.name)), bests = List<(Apprentice, Grade)>()
    for event in events {
      match event {
        :sends(who, grade) => {
          is_new_best = not bests.any(it => it.0 == who and it.1 <= grade)
          if is_new_best { bests = bests.filter(it => it.0 != who) + [(who, grade)] }
          reply = clients.attempt(players[Int(who)], graded[grade])
          expect reply.json_at("is_new_best") == "{is_new_best}"
          expect reply.int_at("rank") == expected_rank(bests, who)
        }
        :stops_short(who) => {
          reply = clients.attempt(players[Int(who)], graded[0][..1])
          expect reply.json_at("rank").to_int() == expected_rank(bests, who)
        }
        :rejoins(who) => {
          expect players[Int(who)].delete("/me").status() == 204
          players[Int(who)] = sign_up(who.name)
          bests.retain(it => it.0 != who)
        }
        :power_fails => {
          power_loss()
          start([])
        }
      }

      wait(1s)
    }

    var while_open = List<Text>(), once_closed = List<Text>()
    for (who, grade) in bests.sorted_by(it => it.1) {
      rank = expected_rank(bests, who) else panic("they're in the list")
      place = "{rank} {who.name} {json.encode(sequence.score(graded[grade]))}"
      while_open.push("{place} null")
      once_closed.push("{place} {json.encode(graded[grade])}")
      best = players[Int(who)].get("/parts/today/my-best")
      expect best.int_at("rank") == rank and best.json_at("steps") == json.encode(graded[grade])
    }

    expect whole_ranking("today", limit) == while_open

    date = anonymous().get("/parts/today").text_at("day")
    wait(day)
    expect whole_ranking(date, limit) == once_closed
  })
}

test "a player who leaves is taken off the ranking" {
  with_server(() => {
    (ann, bo, graded) = (sign_up("ann"), sign_up("bo"), graded_solutions())
    _ = (clients.attempt(ann, graded[0]), clients.attempt(bo, graded[1]))
    expect bo.get("/parts/today/my-best").int_at("rank") == 2

    expect ann.delete("/me").status() == 204
    wait(1m)
    expect places(anonymous().get("/parts/today/ranking")) == [(1, "bo")]
  })
}

test "a player who leaves while sending a solution takes only their own entries" {
  with_server(() => {
    (graded, ann, bo) = (wait_for_three_grades(), sign_up("ann"), sign_up("bo"))
    _ = (clients.attempt(ann, graded[1]), clients.attempt(bo, graded[1]))
    statuses = simulate(only: [], () => tasks.map_index(3, i => match i {
      0 => ann.delete("/me").status()
      1 => clients.attempt(ann, graded[0]).status()
      else => clients.attempt(bo, graded[0]).status()
    }))

    expect statuses is [204, 200 | 401, 200]
    wait(1m)
    ranking = anonymous().get("/parts/today/ranking")
    expect places(ranking) == [(1, "bo")] and ranking.int_at("players") == 1
    expect bo.get("/parts/today/my-best").json_at("steps") == json.encode(graded[0])
  })
}

// Four ways to make the tray. Each has one flip, and the last two have a tool change.
const way_a: List<Step> = [step(1, :top, :start, :straight), step(2, :top, :end, :straight)]
const way_b: List<Step> = [step(2, :top, :end, :gooseneck), step(1, :top, :start, :gooseneck)]
const way_c: List<Step> = [step(1, :top, :start, :straight), step(2, :top, :end, :gooseneck)]
const way_d: List<Step> = [step(2, :top, :end, :acute), step(1, :top, :start, :straight)]

data Players { ann: TestClient, bob: TestClient, cat: TestClient, dan: TestClient }

// Books the tray for 03-02, and has four players try it that morning.
fn play_tray() -> Players {
  book_tray()
  wait_until("03-02T07:00:00")

  (ann, bob, cat, dan) = (sign_up("ann"), sign_up("bob"), sign_up("cat"), sign_up("dan"))
  for (player, steps) in [
    (ann, way_c),
    (bob, way_b),
    (cat, way_d),
    (ann, way_a),
    (ann, way_b),
    (bob, way_c),
  ] {
    expect clients.attempt(player, steps).text_at("outcome") == "formed"
    wait(1s)
  }

  expect clients.attempt(dan, way_a[..1]).text_at("outcome") == "unfinished"
  Players { ann, bob, cat, dan }
}

fn tray_ranking(query: Str = "") -> Reply { anonymous().get("/parts/2027-03-02/ranking{query}") }

fn places_in(reply: Reply) -> List<Text> {
  List.filled_by(reply.int_at("places.size"), i => reply.json_at("places.{i}"))
}

// The JSON of a place in the tray's ranking.
fn place(rank: Int, player: Str, tool_changes: Int, steps: List<Step>?) -> Text {
  score = "\{\"flips\":1,\"tool_changes\":{tool_changes}}"
  shown = if steps is some(sent) { json.encode(sent) } else { "null" }
  "\{\"rank\":{rank},\"player\":\"{player}\",\"score\":{score},\"steps\":{shown}}"
}

fn places_with_steps() -> List<Text> {
  [place(1, "bob", 0, way_b), place(1, "ann", 0, way_a), place(3, "cat", 1, way_d)]
}

test "each place of a closed ranking has the solution that earned it, after a crash too" {
  with_server(() => {
    _ = play_tray()
    wait_until("03-03T12:00:00")
    closed = tray_ranking()
    expect closed.int_at("players") == 3 and places_in(closed) == places_with_steps()
    expect closed.json_at("places.0.steps")
      == `[{"bend":2,"up":"top","into_machine":"end","punch":"gooseneck"},`
        + `{"bend":1,"up":"top","into_machine":"start","punch":"gooseneck"}]`

    if each(true, false) { kill() } else { power_loss() }
    start([])
    expect tray_ranking().body == closed.body
  })
}

test "every page has its players' steps" {
  with_server(() => {
    _ = play_tray()
    wait_until("03-03T12:00:00")
    first = tray_ranking("?limit=2")
    expect places_in(first) == places_with_steps()[..2]

    rest = tray_ranking("?limit=2&from={first.text_at("next")}")
    expect places_in(rest) == [place(3, "cat", 1, way_d)] and rest.json_at("next") == "null"
  })
}

test "another player's steps can be drawn and practiced as they are, which changes no place" {
  with_server(() => {
    cat = play_tray().cat
    wait_until("03-03T12:00:00")
    sent = "\{\"steps\":{tray_ranking().json_at("places.0.steps")}}"
    expect cat.post("/parts/2027-03-02/swings.svg", sent).body.count(">Clear<") == 2

    practice = cat.post("/parts/2027-03-02/attempts", sent)
    expect practice.text_at("outcome") == "formed" and practice.json_at("is_new_best") == "false"
    expect practice.json_at("score") == `{"flips":1,"tool_changes":0}`
    expect places_in(tray_ranking()) == places_with_steps()
  })
}

test "a player who leaves takes their steps with them" {
  with_server(() => {
    bob = play_tray().bob
    wait_until("03-03T12:00:00")
    expect bob.call("DELETE", "/me", `{"password":"bob password"}`).status() == 204
    at_once = tray_ranking()
    expect not at_once.contains("bob") and not at_once.contains("gooseneck")

    // The others move up once a job has deleted his entry.
    wait(1s)
    expect places_in(tray_ranking()) == [place(1, "ann", 0, way_a), place(2, "cat", 1, way_d)]
  })
}

test "an invented part's ranking has steps too" {
  with_server(() => {
    (ann, steps) = (sign_up("ann"), best_steps())
    expect clients.attempt(ann, steps).int_at("rank") == 1
    wait_until("03-03T12:00:00")

    closed = anonymous().get("/parts/2027-03-01/ranking")
    expect closed.int_at("places.size") == 1
    expect closed.json_at("places.0.steps") == json.encode(steps)
    expect closed.json_at("places.0.steps") == ann.get("/parts/2027-03-01/my-best").json_at("steps")
  })
}

fn places_without_steps() -> List<Text> {
  [place(1, "bob", 0, none), place(1, "ann", 0, none), place(3, "cat", 1, none)]
}

test "an open ranking shows nobody any steps, and closing it adds only those" {
  with_server(() => {
    players = play_tray()
    wait_until("03-03T05:59:59")
    for caller in [anonymous(), players.bob, players.dan, the_instructor()] {
      for name in ["today", "2027-03-02"] {
        expect places_in(caller.get("/parts/{name}/ranking")) == places_without_steps()
      }
    }

    wait_until("03-03T06:00:01")
    expect places_in(tray_ranking()) == places_with_steps()
  })
}

test "steps that are out can't be copied into the ranking by setting the clock back" {
  with_server(() => {
    dan = play_tray().dan
    wait_until("03-03T06:00:01")
    expect places_in(tray_ranking()) == places_with_steps()

    move_clock(-1h)
    expect clients.attempt(dan, way_b, "2027-03-02").json_at("is_new_best") == "false"
    expect places_in(tray_ranking()) == places_with_steps()
  })
}

test "steps stay hidden past six until the close is saved, since the day could still reopen" {
  with_server(() => {
    _ = play_tray()
    wait_until("03-03T05:59:59")
    scenarios.set_disk_fault(:full)
    wait(1m)
    unsaved = tray_ranking()
    expect unsaved.json_at("is_open") == "false" and places_in(unsaved) == places_without_steps()

    scenarios.set_disk_fault(:ok)
    wait(1h)
    expect places_in(tray_ranking()) == places_with_steps()
  })
}

test "a solution that's still being saved at six is in the first ranking that has steps" {
  with_server(() => {
    players = play_tray()
    wait_until("03-03T05:59:59")
    scenarios.set_disk_fault(:slow(3s))
    (in_time, first_seen) = simulate(
      only: [],
      () => tasks.all(
        () => clients.attempt(players.cat, way_a, "2027-03-02"),
        () => {
          expect scenarios.becomes_true(1m, () => tray_ranking().contains("punch"))
          seen = places_in(tray_ranking())
          expect clients.attempt(players.dan, way_b, "2027-03-02").json_at("rank") == "null"
          seen
        },
      ),
    )

    scenarios.set_disk_fault(:ok)
    expect in_time.json_at("is_new_best") == "true"
    expect first_seen == places_with_steps()[..2] + [place(1, "cat", 0, way_a)]
    expect places_in(tray_ranking()) == first_seen
  })
}
