// The callers and the steps that scenes share.
import json { Json }
import time
import server/scenarios { Reply, TestClient, anonymous, as_user, wait }
import ./part { Part }
import ./sequence { Attempt, Step }

pub const instructor_key = "brake-press-key-1"

pub fn the_instructor() -> TestClient {
  as_user("instructor").with_header("authorization", "Bearer {instructor_key}")
}

pub fn sign_up(name: Str) -> TestClient {
  as_user(name).with_login(anonymous().post("/join", "name={name}&password={name}+password", :form))
}

pub fn todays_part() -> Part { json.decode<Part>(anonymous().get("/parts/today").body) }

pub fn attempt(player: TestClient, steps: [Step], date: Str = "today") -> Reply {
  player.post("/parts/{date}/attempts", json.encode(Attempt { steps: copy steps[..] }))
}

// Waits until a time in 2027, such as "03-02T06:00:00", in UTC.
pub fn wait_until(time_of_year: Str) {
  until = time.parse("2027-{time_of_year}Z") else panic("that's a time")
  wait(until - Clock.now() + 1ms)  // `wait` drops any fraction of a millisecond.
}
