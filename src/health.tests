// `GET /healthz`, on the real server.
import server/scenarios {
  DiskFault, TestClient, anonymous, consistently, main_host, set_disk_fault, wait,
}
import ./clients {
  angle, attempt, book_tray, put_part, sign_up, tray_steps, wait_until, with_server,
}

with scenarios

fn health() -> Int { anonymous().get("/healthz").status() }

test "the health check fails while the disk is full, and recovers by itself" {
  with_server(() => {
    book_tray()
    ann = sign_up("ann")
    wait_until("03-02T07:00:00")
    set_disk_fault(:full)
    expect attempt(ann, tray_steps).status() == 507
    for pause in [1m, 1h] {
      wait(pause)
      expect health() == 503
      expect anonymous().get("/parts/today").status() == 200
      expect anonymous().get("/parts/today/ranking").status() == 200
    }

    set_disk_fault(:ok)
    wait(2m)
    expect health() == 200
    expect attempt(ann, tray_steps).int_at("rank") == 1
  })
}

test "ordinary refusals don't fail the health check" {
  with_server(() => {
    ann = sign_up("ann")
    expect anonymous().post("/login", "name=ann&password=a+bad+guess", :form).status() == 401
    expect anonymous().post("/join", "name=ann&password=ann+password", :form).status() == 409
    expect ann.post("/parts/today/attempts", `{"steps":[]}`).status() == 400
    expect put_part("03-02", "400,400 / 90").status() == 422
    expect health() == 200
    wait(1m)
    expect health() == 200
  })
}

// A new day needs nobody to send anything: the last one's close is saved, and the next one's part.
type Save = nothing | solution | join | login | booking | new_day

// Returns the reply's status, if there's a request and it gets one.
fn Save.send(self, ann: TestClient) -> Int? {
  reply = match self {
    :nothing | :new_day => return none
    :solution => attempt(ann, tray_steps)
    :join => anonymous().post("/join", "name=bo&password=bo+password", :form)
    :login => anonymous().post("/login", "name=ann&password=ann+password", :form)
    :booking => put_part("03-09", angle)
  }

  if reply.end is :status(status) { status } else { none }
}

// Returns Ann, on a day whose part is the tray.
fn get_ready_for(save: Save) -> TestClient {
  book_tray()
  wait_until(if save is :new_day { "03-03T05:59:59" } else { "03-02T07:10:00" })
  sign_up("ann")
}

test "however the disk fails, and whatever is being saved, the health check follows it" {
  set_time_limit(120s)
  with_server(() => {
    (fault, save) = (each<DiskFault>(:full, :error), each(Save.all))
    ann = get_ready_for(save)
    set_disk_fault(fault)
    _ = save.send(ann)
    wait(1m)
    expect consistently(5m, () => health() == 503)

    set_disk_fault(:ok)
    wait(2m)
    expect consistently(5m, () => health() == 200)
    if save.send(ann) is some(status) { expect status == 200 }
  })
}

test "a monitor that asks once a minute sees even one save that fails" {
  with_server(() => {
    (fault, save) = (each<DiskFault>(:full, :error), each<Save>(:solution, :join, :booking))
    ann = get_ready_for(save)
    set_disk_fault(fault)
    expect (save.send(ann) else 0) >= 500
    set_disk_fault(:ok)
    expect consistently(59s, () => health() == 503)
    wait(1m)
    expect health() == 200
  })
}

test "the health check fails at once if a login finds that the data has gone" {
  with_server(() => {
    ann = sign_up("ann")
    for name in ["state.0", "state.1"] { scenarios.remove_file("data/{name}") }
    expect Save.login.send(ann) == 503
    expect consistently(5m, () => health() == 503)
  })
}

test "a disk that hangs fails the health check, and one that's only slow doesn't" {
  with_server(() => {
    (delay, status) = each((200ms, 200), (10m, 503))
    set_disk_fault(:slow(delay))
    wait(1m)
    expect health() == status
  })
}

test "the health check leaves nothing in the store" {
  with_server(() => {
    before = scenarios.stored_rows()
    expect consistently(5m, () => health() == 200)
    wait(10s)
    expect scenarios.stored_rows() == before
  })
}

// The store keeps some room in reserve, for joining and logging in but not for solutions.
test "the health check fails on a disk that fills up, for as long as solutions do" {
  set_time_limit(120s)
  with_server(() => {
    (ann, room) = (get_ready_for(:solution), each(0, 600, 5_000))
    main_host().edit_disk(disk => disk.free_bytes = room)
    for number in 0..200 { _ = sign_up("player{number}") }

    wait(1m)
    expect consistently(10m, () => health() == 503)
    expect Save.login.send(ann) == 200 and Save.solution.send(ann) == 507

    main_host().edit_disk(disk => disk.free_bytes = 1_000_000_000)
    wait(2m)
    expect health() == 200 and attempt(ann, tray_steps).int_at("rank") == 1
  })
}
