// These tests run the real server on a simulated network, disk and clock. Each begins on Monday
// 2027-03-01, just after 09:00 UTC.
import server/scenarios { TestClient, anonymous, as_user, day, kill, start, wait }

fn with_server(scenario: fn()) { scenarios.run(main, scenario) }

fn sign_up(name: Str) -> TestClient {
  as_user(name).with_login(anonymous().post("/join", "name={name}&password={name}+password", :form))
}

test "anyone can read the day's part, and it's the same after a crash" with scenarios {
  with_server(() => {
    first = anonymous().get("/parts/2027-03-01")
    expect first.int_at("flanges.size") == first.int_at("bends.size") + 1
    expect anonymous().get("/parts/2027-02-28").status() == 404

    kill()
    start([])
    expect anonymous().get("/parts/2027-03-01").body == first.body
  })
}

test "a part appears at six each morning, and they get harder through the week" with scenarios {
  with_server(() => {
    wait(20h + 55m)
    for (date, bend_count) in [(2, 4), (3, 5), (4, 5), (5, 6)] {
      expect anonymous().get("/parts/2027-03-0{date}").status() == 404
      wait(5m)
      expect anonymous().get("/parts/2027-03-0{date}").int_at("bends.size") == bend_count
      wait(day - 5m)
    }
  })
}

test "morning is by the shop's clock" with scenarios {
  scenarios.run(main, settings: ["SHOP_ZONE=America/Chicago"], () => {
    expect anonymous().get("/parts/2027-02-28").status() == 200
    expect anonymous().get("/parts/2027-03-01").status() == 404
    wait(3h)
    expect anonymous().get("/parts/2027-03-01").status() == 200
  })
}

test "a server that was off for days has a part as soon as it starts" with scenarios {
  with_server(() => {
    kill()
    wait(day * 7)
    start([])
    expect anonymous().get("/parts/2027-03-08").status() == 200
  })
}

test "an old session needs the password to delete the account" with scenarios {
  with_server(() => {
    ann = sign_up("ann")
    wait(day)
    expect ann.delete("/me").status() == 403
    expect ann.call("DELETE", "/me", `{"password":"ann password"}`).status() == 204
  })
}
