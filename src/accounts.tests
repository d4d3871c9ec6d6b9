// Joining and leaving, on the real server. play_routes.tests has what leaving does to a ranking.
import json
import settings
import zone { Zone }
import server/rules
import server/saved_state
import server/scenarios { BodyType, Reply, TestClient, anonymous, as_user, kill, start, wait }
import ./clients { attempt, best_steps, outcome, sign_up, with_server }
import ./main
import ./part_routes
import ./play_routes
import ./publishing

with scenarios

fn send_login(path: Str, name: Str) -> Reply {
  anonymous()
    .post(path, json.object().put("name", name).put("password", "a long password").finish())
}

fn try_joining(name: Str) -> Text { outcome(send_login("/join", name)) }

test "nobody joins under a name that mixes alphabets, or as the instructor" {
  with_server(() => {
    expect try_joining("ann") == "200"
    for name in ["\u{430}nn", "\u{391}nn", "Анна Lee"] {
      expect try_joining(name) == "400 bad_name"
    }

    for name in ["instructor", "INSTRUCTOR"] { expect try_joining(name) == "409 taken" }
    for name in ["Анна", "Νίκος", "Łukasz", "李明 Li", "O'Neil", "instructor2", "bob", "b0b"] {
      expect try_joining(name) == "200"
    }
  })
}

// Characters of each kind, including some from outside each alphabet's first block.
table Kind | characters: Str {
  latin    | "aZéŁßạꞵｉ"
  greek    | "αΩςἀϐ"
  cyrillic | "аЯёԁꙋ"
  other    | "李אب7'-µ"
}

test "a new name is refused just when it mixes those three alphabets" {
  with_server(() => {
    (one, other, between) = (each(Kind.all), each(Kind.all), each("", " 李 "))
    is_mixed = one != other and one is not :other and other is not :other
    for first in one.characters.chars {
      for last in other.characters.chars {
        name = "{first}{between}{last}"
        expect try_joining(name) == if is_mixed { "400 bad_name" } else { "200" }
        expect send_login("/login", name).status() == if is_mixed { 401 } else { 200 }
      }
    }
  })
}

test "the instructor's name is taken in any mix of capitals" (is_capital: [Bool; 10]) {
  with_server(() => {
    letters = List.filled_by(
      10,
      at => (if is_capital[at] { "INSTRUCTOR" } else { "instructor" })[at..at + 1],
    )
    expect try_joining(letters.join("")) == "409 taken"
  })
}

// A server that lets anyone join under any name, as this one used to, and then play.
fn earlier_main() {
  with saved_state.Store = database.open(), settings.Given = settings.give(Zone.new_utc()) {
    database.change(rules.no_caller(), publishing.prepare)
    http.serve(
      "127.0.0.1",
      8090,
      http.Config {},
      it => members.identify_caller(it, database.members()),
      http.coded_errors,
      router => {
        part_routes.add_routes(edit router)
        play_routes.add_routes(edit router)
        router.with(members.slow, group => {
          group.write("POST /join", (_: Anyone<NoLimit>, request: Request) => {
            members.sign_up_by_name(request, database)
          })
        })
      },
      store: database.upkeep(),
    )
  }
}

fn either_main() -> u8 {
  if Env.get("BUILD") != "earlier" { return main.main() }
  earlier_main() catch e { panic("the server failed: {e}") }
  0
}

fn player(path: Str, name: Str) -> TestClient { as_user(name).with_login(send_login(path, name)) }

test "an account that already has such a name can log in, and keeps its place" {
  scenarios.run(either_main, settings: ["BUILD=earlier"], () => {
    names = ["\u{430}nn", "instructor"]
    steps = best_steps()
    for name in names {
      expect attempt(player("/join", name), steps).int_at("rank") == 1
    }

    ranking = anonymous().get("/parts/today/ranking").body

    kill()
    start(["BUILD=current"])
    expect try_joining("b\u{43e}b") == "400 bad_name"
    expect anonymous().get("/parts/today/ranking").body == ranking
    for name in names {
      expect player("/login", name).get("/parts/today/my-best").int_at("rank") == 1
    }
  })
}

fn leave_with(leaver: TestClient, password: Str) -> Text {
  outcome(leaver.call("DELETE", "/me", json.object().put("password", password).finish()))
}

test "leaving asks for the password once ten minutes have passed" {
  with_server(() => {
    (ann, bob) = (sign_up("ann"), sign_up("bob"))
    expect outcome(bob.delete("/me")) == "204"

    wait(11m)
    refused = ann.delete("/me")
    expect outcome(refused) == "403 password_needed"
    expect refused.text_at("message").contains("send `password`")
    expect leave_with(ann, "a bad guess") == "403 bad_password"
    expect leave_with(ann, "ann password") == "204"
  })
}

// Each of these has no password in it.
const bodies_without_password: List<(Text, BodyType)> = [
  ("", :json),
  ("\{}", :json),
  (`{"password":null}`, :json),
  (`{"name":"ann"}`, :json),
  ("", :form),
  ("name=ann", :form),
]

test "no password is never called a wrong one, or counted as a guess" {
  with_server(() => {
    (ann, (body, body_type)) = (sign_up("ann"), bodies_without_password[each(0..6)])
    wait(each(601s, 29 * 24h))
    for _ in 0..20 {
      expect outcome(ann.call("DELETE", "/me", body, body_type)) == "403 password_needed"
    }

    expect leave_with(ann.with_timeout(5s), "ann password") == "204"
  })
}

test "a token ends 30 days after its login, even with daily use" {
  with_server(() => {
    ann = sign_up("ann")
    for _ in 0..30 {
      wait(24h - 1m)
      expect ann.get("/parts/today/my-best").status() == 404
    }

    wait(1h)
    expect ann.get("/parts/today/my-best").status() == 401
  })
}
