// The routes that send pictures.
import markup
import server/http { Anyone, Response }
import server/verbs { Verbs }
import ./days
import ./drawing
import ./state { database }

pub fn add_routes(edit router: http.Router<Text>) {
  router.read("GET /parts/:day/side-view.svg", side_view)
}

fn svg(picture: Html) -> Response { http.bytes(200, "image/svg+xml", picture.xml().into_bytes()) }

fn side_view(_: Anyone, day: Str) -> Response {
  svg(drawing.side_view(days.find(database.state(), day, Clock.now()).puzzle.part))
}
