// Plays the built server over real sockets and files. It solves the day's part from the reports
// alone, books parts, sends the largest requests, and sees what's left after a kill.
import exec
import json { Json }
import settings
import tasks
import time
import unix
import web

data Login is Json { name: Text, password: Text }
data Joined is Json { token: Text }
data Part is Json { day: Text, flanges: List<Int>, bends: List<Int> }
data Step is Json { bend: Int, up: Text, into_machine: Text, punch: Text }
data Attempt is Json { steps: List<Step> }
data Report is Json { outcome: Text, rank: Int? }
data Place is Json { rank: Int, player: Text }
data Ranking is Json { places: List<Place> }
data NewBooking is Json { flanges: List<Int>, bends: List<Int>, title: Text, lesson: Text }
data Booking is Json { day: Text, title: Text, working_orders: Int, steps: List<Step> }
data Schedule is Json { bookings: List<Booking> }

const instructor_key = "brake-press-key-1"
const largest_body = 65_536
const player_count = 8

// Starts the server, and waits until it says that it's ready.
fn start(shop_zone: Setting) -> exec.Child {
  program = settings.program("PROGRAM") else panic("PROGRAM isn't set")
  options = exec.Start {
    output: :pipe,
    error: :inherit,
    settings: [
      exec.EnvVar { name: "SHOP_ZONE", value: shop_zone },
      exec.EnvVar { name: "INSTRUCTOR_KEY", value: instructor_key },
    ],
    overrides: exec.any_environment(),
  }

  :started(server) = exec.start(program, options) else panic("the server didn't start")
  if Exec.stream(server, :output)?.next() is none { panic("the server didn't start") }
  server
}

fn join(url: Url, name: Str) -> web.Client {
  guest = web.Client { site: web.site(url) }
  token =
    guest.post_json<Joined>("/join", json.encode(Login { name, password: "a long password" })).token
  web.Client { site: web.site(url), auth: web.bearer_from_secret(copy token, url) }
}

fn send(player: web.Client, body: Str) -> Report {
  player.post_json<Report>("/parts/today/attempts", body)
}

// Which way a bend was made doesn't affect the later ones, so one way of making each is enough.
fn find_step(player: web.Client, part: Part, earlier: [Step], bend: Int) -> Step? {
  up = if part.bends[bend - 1] > 0 { "top" } else { "bottom" }
  for into_machine in ["start", "end"] {
    for punch in ["straight", "gooseneck", "acute"] {
      step = Step { bend, up, into_machine, punch }
      if send(player, json.encode(Attempt { steps: earlier + [step] })).outcome != "failed" {
        return step
      }
    }
  }

  none
}

// `seen` has each set of bends that has been tried, since their order doesn't matter either.
fn solve(
  player: web.Client,
  part: Part,
  earlier: [Step],
  edit seen: Set<List<Int>>,
) -> List<Step>? {
  if earlier.size == part.bends.size { return copy earlier }

  made = earlier.map(it => it.bend).sorted()
  if seen.has(made) { return none }
  seen.add(made)
  for bend in 1..=part.bends.size {
    if made.has(bend) { continue }
    step = find_step(player, part, earlier, bend) else continue
    if solve(player, part, earlier + [step], edit seen) is some(steps) { return steps }
  }

  none
}

// Books every day that can be booked, each with one of the slowest parts to check: it has eight
// bends, and nearly every step swings clear. Returns the schedule.
fn fill_calendar(instructor: web.Client, today: Str) -> Schedule {
  first = time.Date.parse(today) else panic("that's a date")
  for ahead in 1..=90 {
    sent = NewBooking {
      flanges: [20 + ahead % 10, 20 + ahead / 10, 20, 20, 20, 20, 20, 20, 20],
      bends: [45, -45, 45, -45, 45, -45, 45, -45],
      title: "𝕋".repeat(80),
      lesson: "𝕃".repeat(1_000),
    }

    (day, began) = (first.plus_days(ahead) else panic("that's a date"), Clock.monotonic())
    _ = instructor.request("/schedule/{day}", web.Request {
      method: "PUT",
      body: :json(json.encode(sent)),
    })

    if Clock.monotonic() - began > 10s { panic("a part took over ten seconds to check") }
  }

  instructor.get_json<Schedule>("/schedule")
}

fn main() {
  url = settings.url("URL") else panic("URL isn't set")

  // The day mustn't end while this runs.
  is_before_noon = Clock.now() - time.date(Clock.now()).start_of_day() < 12h
  shop_zone: Setting = if is_before_noon { "Asia/Tokyo" } else { "UTC" }
  var server = start(shop_zone), seen = Set<List<Int>>()
  players = List.filled_by(player_count, i => join(url, "player{i}"))
  part = players[0].get_json<Part>("/parts/today")
  steps = solve(players[0], part, [], edit seen) else panic("the day's part can't be made")

  padded = json.encode(Attempt { steps }).pad_end(largest_body)
  reports = tasks.map_index(player_count, i => send(players[i], padded))
  if not reports.all(it => it.outcome == "formed" and it.rank == 1) { panic("a tie wasn't shared") }

  longest = json.encode(Attempt { steps: (steps + steps).first_items(8) })
  if send(players[0], longest).outcome != "failed" { panic("a bend was made twice") }
  _ = players[0].request("/parts/today/swings.svg", web.Request {
    method: "POST",
    body: :json(longest),
  })

  instructor = web.Client { site: web.site(url), auth: web.bearer_from_secret(instructor_key, url) }
  schedule = fill_calendar(instructor, part.day)
  if schedule.bookings.size != 90 { panic("a booking is missing") }

  // The part, the ranking and the bookings are really on the disk.
  ranking = players[0].get_json<Ranking>("/parts/today/ranking?limit=200")
  if ranking.places.size != player_count { panic("a player is missing") }
  _ = exec.stop(server, :kill, 0s)
  server = start(shop_zone)
  if players[0].get_json<Part>("/parts/today") != part { panic("the part has changed") }
  if players[0].get_json<Ranking>("/parts/today/ranking") != ranking {
    panic("the ranking is lost")
  }

  if instructor.get_json<Schedule>("/schedule") != schedule { panic("a booking is lost") }

  // On Windows, :term is a kill.
  stopped = exec.stop(server, :term, 10s)
  if stopped is not :exited(0) and Process.system() is not :windows {
    panic("the server didn't stop cleanly")
  }
}
