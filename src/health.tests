// `GET /healthz`, on the real server. Each test begins on Monday 2027-03-01, just after 09:00 UTC.
import server/scenarios { anonymous, set_disk_fault, wait }
import ./clients { attempt, instructor_key, sign_up, the_instructor, wait_until }
import ./main
import ./samples { step }

with scenarios

fn with_server(scene: fn()) {
  scenarios.run(main.main, settings: ["INSTRUCTOR_KEY={instructor_key}"], scene)
}

fn health() -> Int { anonymous().get("/healthz").status() }

const tray = `{"flanges":[40,200,40],"bends":[90,90],"title":"Tray"}`
const tray_steps = [step(1), step(2, :top, :end)]

test "the health check fails while the disk is full, and recovers by itself" {
  with_server(() => {
    expect the_instructor().put("/schedule/2027-03-02", tray).status() == 200
    ann = sign_up("ann")
    wait_until("03-02T07:00:00")
    set_disk_fault(:full)
    expect attempt(ann, tray_steps).status() == 507
    for pause in [1m, 1h] {
      wait(pause)
      expect health() == 503
      expect anonymous().get("/parts/today").status() == 200
      expect anonymous().get("/parts/today/ranking").status() == 200
    }

    set_disk_fault(:ok)
    wait(2m)
    expect health() == 200
    expect attempt(ann, tray_steps).int_at("rank") == 1
  })
}

test "ordinary refusals don't fail the health check" {
  with_server(() => {
    (ann, too_big) = (sign_up("ann"), `{"flanges":[400,400],"bends":[90],"title":"Big"}`)
    expect anonymous().post("/login", "name=ann&password=a+bad+guess", :form).status() == 401
    expect anonymous().post("/join", "name=ann&password=ann+password", :form).status() == 409
    expect ann.post("/parts/today/attempts", `{"steps":[]}`).status() == 400
    expect the_instructor().put("/schedule/2027-03-02", too_big).status() == 422
    expect health() == 200
    wait(1m)
    expect health() == 200
  })
}
