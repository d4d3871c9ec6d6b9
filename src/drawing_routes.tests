// The routes that send pictures, on the real server. drawing.tests looks at what's in those.
import json
import server/scenarios { anonymous }
import ./clients { best_steps, sign_up, with_server }

with scenarios

test "a published part has a drawing" {
  with_server(() => {
    picture = anonymous().get("/parts/today/side-view.svg")
    expect picture.header("content-type").starts_with("image/svg+xml")
    expect picture.body.count("<circle") == 4
    expect anonymous().get("/parts/2027-03-02/side-view.svg").status() == 404
  })
}

test "drawing a sequence shows each step, and doesn't enter it" {
  with_server(() => {
    (ann, sent) = (sign_up("ann"), json.encode(Attempt { steps: best_steps() }))
    expect ann.post("/parts/today/swings.svg", sent).body.count(">Clear<") == 4
    expect ann.get("/parts/today/my-best").status() == 404
    expect ann.post("/parts/2027-03-02/swings.svg", sent).status() == 404
    expect anonymous().get("/machine.svg").body.contains("gooseneck")
  })
}
