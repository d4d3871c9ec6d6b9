// The instructor's routes, on the real server. Each test begins on Monday 2027-03-01, just after
// 09:00 UTC.
import server/scenarios { Reply, TestClient, anonymous, checkpoint, run_command }
import ./clients { attempt, instructor_key, sign_up, the_instructor }
import ./judge
import ./main
import ./samples { step }

with scenarios

fn with_server(scene: fn()) {
  scenarios.run(main.main, settings: ["INSTRUCTOR_KEY={instructor_key}"], scene)
}

// The members of a JSON object, for a part that's written as "40,200,40 / 90,90".
fn fields(written: Str) -> Text {
  (flanges, bends) = written.cut('/')
  "\"flanges\":[{flanges}],\"bends\":[{bends else ""}]"
}

fn part_of(written: Str) -> Part { json.decode<Part>("\{{fields(written)}}") }

fn ask_check(written: Str) -> Reply { the_instructor().post("/checks", "\{{fields(written)}}") }

fn steps_in(reply: Reply) -> List<Step> { json.decode<List<Step>>(reply.json_at("steps")) }

const tray = "40,200,40 / 90,90"
const angle = "30,400 / 90"
const hook = "50,120,80,30 / 90,-90,120"
const hat = "20,30,30,60,100,60,30,30,20 / 90,-90,90,-90,-90,90,-90,90"

// Each has the number of steps in its longest clear sequence.
const impossible_parts: List<(Text, Int)> = [
  ("100,20,100 / 90,90", 1),
  ("400,400 / 90", 0),
  ("200,120,70,35 / -90,90,-120", 2),
]

// Each has some of the words that say what's wrong with it.
const malformed_parts: List<(Text, Text)> = [
  ("19,40 / 90", "20 to 400"),
  ("40,401 / 90", "20 to 400"),
  ("400,400,301 / 90,90", "1,100"),
  ("40,40 / 0", "1 to 135"),
  ("40,40 / 136", "1 to 135"),
  ("40,40 / -136", "1 to 135"),
  ("40,40 / 22.5", "whole number"),
  ("20,20,20,20,20,20,20,20,20,20 / 9,9,9,9,9,9,9,9,9", "1 to 8 bends"),
  ("40 / ", "1 to 8 bends"),
  ("40,40 / 90,90", "one more flange"),
]

test "a check gives a part's par, its working orders and a best solution, and saves nothing" {
  set_time_limit(120s)
  with_server(() => {
    before = scenarios.stored_rows()
    for (written, flips, orders) in [(tray, 1, 2), (angle, 0, 1), (hook, 2, 6), (hat, 4, 630)] {
      (reply, par) = (ask_check(written), Score { flips, tool_changes: 0 })
      expect reply.status() == 200 and reply.json_at("can_be_made") == "true"
      expect reply.json_at("par") == json.encode(par) and reply.int_at("working_orders") == orders
      expect judge.verdict(part_of(written), steps_in(reply)) is :formed
      expect sequence.score(steps_in(reply)) == par
    }

    expect scenarios.stored_rows() == before
  })
}

test "a check of a part that can't be made gives a longest clear sequence" {
  with_server(() => {
    for (written, longest) in impossible_parts {
      reply = ask_check(written)
      expect reply.status() == 200 and reply.json_at("can_be_made") == "false"
      expect reply.json_at("par") == "null" and reply.int_at("working_orders") == 0
      expect steps_in(reply).size == longest
      expect judge.verdict(part_of(written), steps_in(reply)) is :unfinished
    }
  })
}

test "a malformed part is refused with the reason" {
  with_server(() => {
    for (written, reason) in malformed_parts {
      reply = ask_check(written)
      expect reply.status() == 400 and reply.text_at("message").contains(reason)
    }

    expect ask_check("400,400,300 / 135,-1").status() == 200
  })
}

// The status from each of the instructor's routes, for a body that would get 400.
fn statuses_for(caller: TestClient) -> List<Int> {
  [("POST", "/checks")].map(((method, path)) => caller.call(method, path, "[]").status())
}

fn with_token(token: Str) -> TestClient {
  anonymous().with_header("authorization", "Bearer {token}")
}

test "a player gets 403, and a caller without the key 401" {
  with_server(() => {
    expect statuses_for(sign_up("ann")).all(it => it == 403)
    expect statuses_for(anonymous()).all(it => it == 401)
    for wrong in ["", "wrong", instructor_key[1..], "{instructor_key}1"] {
      expect statuses_for(with_token(wrong)).all(it => it == 401)
    }
  })
}

test "with no key set, nobody gets in" {
  scenarios.run(main.main, () => {
    expect statuses_for(sign_up("ann")).all(it => it == 403)
    expect statuses_for(with_token(each("", instructor_key))).all(it => it == 401)
  })
}

test "the key isn't a player's token" {
  with_server(() => {
    expect attempt(the_instructor(), [step(1)]).status() == 401
    expect the_instructor().get("/parts/today/my-best").status() == 401
    expect the_instructor().post("/logout", "").status() == 401
    expect the_instructor().delete("/me").status() == 401
  })
}

test "a key needs 16 characters, however many bytes they take" {
  letter = each("k", "é")
  scenarios.run(main.main, autostart: false, () => {
    refused = run_command("INSTRUCTOR_KEY={letter.repeat(15)}")
    expect refused.exit_code == 2 and refused.stderr.contains("at least 16 characters")
    expect not refused.stderr.contains(letter.repeat(15))

    scenarios.start(["INSTRUCTOR_KEY={letter.repeat(16)}"])
    expect statuses_for(with_token(letter.repeat(16))).has(400)
  })
}
