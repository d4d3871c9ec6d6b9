// The routes that send pictures.
import markup
import server/http { Anyone, Response, SignedIn }
import server/verbs { Verbs }
import ./days
import ./drawing
import ./sequence { Attempt }
import ./state { database }

pub fn add_routes(edit router: http.Router<Text>) {
  router.read("GET /parts/:day/side-view.svg", side_view)
  router.read("GET /machine.svg", (_: Anyone) => svg(drawing.machine_view()))

  // allow(mass-assignment): the steps are only drawn.
  router.read("POST /parts/:day/swings.svg", swings)
}

pub fn svg(picture: Html) -> Response {
  http.bytes(200, "image/svg+xml", picture.xml().into_bytes())
}

fn side_view(_: Anyone, day: Str) -> Response {
  svg(drawing.side_view(days.find(database.state(), day, Clock.now()).puzzle.part))
}

fn swings(_: SignedIn<Text>, day: Str, sent: Attempt) -> Response {
  svg(drawing.swings(days.find(database.state(), day, Clock.now()).puzzle.part, sent.steps))
}
