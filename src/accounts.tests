// Joining and leaving, on the real server.
import json
import server/scenarios { Reply, anonymous }
import ./main

with scenarios

fn with_server(scene: fn()) { scenarios.run(main.main, scene) }

fn send_login(path: Str, name: Str) -> Reply {
  anonymous()
    .post(path, json.object().put("name", name).put("password", "a long password").finish())
}

// The status, and any error's code.
fn outcome(reply: Reply) -> Text {
  if reply.status() < 400 {
    "{reply.status()}"
  } else {
    "{reply.status()} {reply.text_at("error")}"
  }
}

fn try_joining(name: Str) -> Text { outcome(send_login("/join", name)) }

test "nobody joins under a name that mixes alphabets, or as the instructor" {
  with_server(() => {
    expect try_joining("ann") == "200"
    for name in ["\u{430}nn", "\u{391}nn", "Анна Lee"] {
      expect try_joining(name) == "400 bad_name"
    }

    for name in ["instructor", "INSTRUCTOR"] { expect try_joining(name) == "409 taken" }
    for name in ["Анна", "Νίκος", "Łukasz", "李明 Li", "O'Neil", "instructor2", "bob", "b0b"] {
      expect try_joining(name) == "200"
    }
  })
}
