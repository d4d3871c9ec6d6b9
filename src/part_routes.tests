// When parts appear and what's shown of them, on the real server.
import server/scenarios { anonymous, day, kill, move_clock, start, wait }
import ./clients { wait_until, with_server }
import ./main

with scenarios

test "anyone can read the day's part, and it's the same after a crash" {
  with_server(() => {
    first = anonymous().get("/parts/2027-03-01")
    expect first.int_at("flanges.size") == first.int_at("bends.size") + 1
    expect anonymous().get("/parts/2027-02-28").status() == 404

    kill()
    start([])
    expect anonymous().get("/parts/2027-03-01").body == first.body
  })
}

test "a part appears at six each morning, and they get harder through the week" {
  with_server(() => {
    wait(20h + 55m)
    for (date, bend_count) in [(2, 4), (3, 5), (4, 5), (5, 6)] {
      expect anonymous().get("/parts/2027-03-0{date}").status() == 404
      wait(5m)
      expect anonymous().get("/parts/2027-03-0{date}").int_at("bends.size") == bend_count
      wait(day - 5m)
    }
  })
}

test "morning is by the shop's clock" {
  scenarios.run(main.main, settings: ["SHOP_ZONE=America/Chicago"], () => {
    expect anonymous().get("/parts/2027-02-28").status() == 200
    expect anonymous().get("/parts/2027-03-01").status() == 404
    wait(3h)
    expect anonymous().get("/parts/2027-03-01").status() == 200
  })
}

test "when the shop moves east, two parts are open for a while, and today's is the later" {
  with_server(() => {
    start(["SHOP_ZONE=Asia/Tokyo"])
    wait_until("03-02T20:59:00")
    expect anonymous().get("/parts/today").text_at("day") == "2027-03-02"

    wait_until("03-02T22:00:00")
    today = anonymous().get("/parts/today")
    expect today.text_at("day") == "2027-03-03" and today.json_at("is_open") == "true"
    earlier = anonymous().get("/parts/2027-03-02")
    expect earlier.json_at("is_open") == "true" and earlier.json_at("solution") == "null"
    expect earlier.text_at("closes") == "2027-03-03T06:00:00.000Z"
  })
}

test "when the shop moves west, no part is open for a while" {
  with_server(() => {
    start(["SHOP_ZONE=Atlantic/Azores"])
    wait_until("03-03T06:30:00")
    today = anonymous().get("/parts/today")
    expect today.text_at("day") == "2027-03-02" and today.json_at("is_open") == "false"
    expect anonymous().get("/parts/2027-03-03").status() == 404

    wait_until("03-03T07:00:00")
    expect anonymous().get("/parts/today").text_at("day") == "2027-03-03"
  })
}

test "a server that was off for days has a part as soon as it starts" {
  with_server(() => {
    kill()
    wait(day * 7)
    start([])
    expect anonymous().get("/parts/2027-03-08").status() == 200
  })
}

test "the shop's solution is hidden until the next morning" {
  with_server(() => {
    wait(20h + 55m)
    open = anonymous().get("/parts/today")
    expect open.text_at("day") == "2027-03-01"
      and open.text_at("closes") == "2027-03-02T06:00:00.000Z"
    expect open.json_at("is_open") == "true" and open.json_at("solution") == "null"
    expect open.json_at("title") == "null" and open.json_at("lesson") == "null"

    wait(6m)
    closed = anonymous().get("/parts/2027-03-01")
    expect closed.json_at("is_open") == "false" and closed.int_at("solution.size") == 4
    expect closed.json_at("title") == "null" and closed.json_at("lesson") == "null"
    expect anonymous().get("/parts/today").text_at("day") == "2027-03-02"
  })
}

test "tomorrow's part stays hidden after the clock was ahead for a minute" {
  with_server(() => {
    move_clock(day * 30)
    wait(1m)
    move_clock(-day * 30)
    expect anonymous().get("/parts/2027-03-02").status() == 404
    listed = anonymous().get("/parts")
    expect listed.int_at("parts.size") == 1 and listed.text_at("parts.0.day") == "2027-03-01"

    wait(day)
    expect anonymous().get("/parts/2027-03-02").status() == 200
  })
}

test "the list of parts has the newest first, and leaves out tomorrow's" {
  with_server(() => {
    wait(day * 2)
    first = anonymous().get("/parts?limit=2")
    expect first.text_at("parts.0.day") == "2027-03-03" and first.int_at("parts.size") == 2

    rest = anonymous().get("/parts?limit=2&from={first.text_at("next")}")
    expect rest.text_at("parts.0.day") == "2027-03-01" and rest.json_at("next") == "null"
    expect anonymous().get("/parts/{each("tomorrow", "2027-02-30", "2027-03-04")}").status() == 404
  })
}

test "the machine's outlines are in millimeters" {
  with_server(() => {
    setup = anonymous().get("/machine")
    expect setup.int_at("setups.size") == 3 and setup.text_at("setups.1.punch") == "gooseneck"
    expect setup.json_at("setups.1.tools.0.outline.0") == `{"x":0.000,"y":2.000}`
  })
}
