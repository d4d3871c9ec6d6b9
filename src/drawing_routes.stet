// The routes that send pictures.
import markup
import server/http { Anyone, Response, SignedIn }
import server/verbs { Verbs }
import ./days
import ./drawing
import ./part { Part }
import ./sequence { Attempt }
import ./state { database }
import ./unsaved

pub fn add_routes(edit router: http.Router<Text>) {
  router.read("GET /parts/:day/side-view.svg", side_view)
  router.read("GET /machine.svg", (_: Anyone) => svg(drawing.machine_view))

  // allow(mass-assignment): the steps are only drawn.
  router.read("POST /parts/:day/swings.svg", swings)
}

pub fn svg(picture: Html) -> Response {
  http.bytes(200, "image/svg+xml", picture.xml().into_bytes())
}

fn published_part(day: Str) -> Part {
  now = unsaved.settled_now()
  days.find(database.state(), day, now).puzzle.part
}

fn side_view(_: Anyone, day: Str) -> Response { svg(drawing.side_view(published_part(day))) }

fn swings(_: SignedIn<Text>, day: Str, sent: Attempt) -> Response {
  svg(drawing.swings(published_part(day), sent.steps))
}
