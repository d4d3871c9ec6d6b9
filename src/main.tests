// Tests of the whole server: its start, and then all of its routes, including any that are added.
// The tests of one feature are beside its module, and clients.tests has what they share.
import json
import server/access_test { Customer }
import server/request_search
import server/scenarios { day, main_host, run_command, start, wait }
import ./clients {
  attempt, best_steps, book_tray, log_in, put_part, sign_up, the_instructor, tray, with_server,
}
import ./samples { step, zed }
import ./sequence { Attempt }

with scenarios

// A scene makes the folder "data" itself, so this is another.
const data_folder = "shop-data"

fn has_data_folder() -> Bool { main_host().edit_disk(disk => disk.folders.has(data_folder)) }

test "a bad setting is named, and stops the server before it makes its data folder" {
  (name, value) = each(("INSTRUCTOR_KEY", "  {"k".repeat(15)}  "), ("SHOP_ZONE", "Mars/Olympus"))
  scenarios.run(main, autostart: false, settings: ["DATA={data_folder}"], () => {
    refused = run_command("{name}='{value}'")
    expect refused.exit_code == 2 and refused.stderr.contains(name)
    expect not has_data_folder()

    start([])
    expect has_data_folder()
  })
}

fn set_up_player(name: Str) -> Customer {
  (player, spare) = (sign_up(name), log_in(name))
  expect attempt(player, best_steps()).status() == 200
  book_tray()
  expect the_instructor().delete("/schedule/2027-03-02").status() == 204
  expect put_part("03-02", tray, "Cable tray", "Mind the frame.").status() == 200
  expect the_instructor().post("/checks", json.encode(zed())).status() == 200
  Customer {
    people: [player],
    staff: [the_instructor()],
    staff_only: ["/checks", "/schedule/*"],
    leavers: [(spare, spare.new_request("POST", "/logout", ""))],
  }
}

test "each route keeps players apart" {
  set_time_limit(5m)

  // The parts and the rankings are public.
  access_test.run(with_server, set_up_player, [
    :shared_reply("GET /parts/:day/ranking"),
    :outlives_removal("GET /parts/:day/ranking"),
    :outlives_removal("GET /parts/:day"),
    :outlives_removal("GET /parts/:day/side-view.svg"),
  ])
}

test "no sequence of requests breaks a rule" (seed: request_search.Seed) {
  set_time_limit(5m)
  request_search.run(with_server, seed, set_up_player)
}

// Sends all of the bodies to each route that may write, including any that are added, except the
// one that would end the account. Each request has an idempotency key of its own.
fn send_everything(name: Str, round: Int, bodies: [Text]) {
  for (method, pattern) in scenarios.served_routes() {
    if method == "GET" or (method, pattern) == ("DELETE", "/me") { continue }

    player = log_in(name)
    for path in scenarios.fill_in_path(pattern, ["today", "2027-03-01"]) {
      for at, body in bodies {
        keyed = player.with_header("idempotency-key", "{round}-{at}-{method}-{path}")
        expect keyed.call(method, path, body).status() < 500
      }
    }
  }
}

test "asking again and again doesn't make the server store more" {
  set_time_limit(120s)
  with_server(() => {
    wait(day)
    (_, steps) = (sign_up("ann"), best_steps())
    bodies = [steps, steps[..1], [step(8)]].map(it => json.encode(Attempt { steps: it }))
      + [`{"name":"ann","password":"ann password"}`]

    // These rounds give Ann her entry, and all the sessions that a player may have.
    for round in 0..6 { send_everything("ann", round, bodies) }
    expect scenarios.stored_rows("entries").size == 1

    before = scenarios.stored_rows().size
    for round in 6..9 { send_everything("ann", round, bodies) }
    expect scenarios.stored_rows().size == before
  })
}
