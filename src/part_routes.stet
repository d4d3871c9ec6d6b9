// The routes that show each day's part.
import error
import json { Json }
import time { Date }
import server/http { Anyone }
import server/verbs { Verbs }
import ./state { database }

pub fn add_routes(edit router: http.Router<Text>) { router.read("GET /parts/:day", show) }

data PartReply is Json { day: Date, flanges: List<Int>, bends: List<Int> }

fn show(_: Anyone, day: Date) -> PartReply {
  puzzle = error.found(database.state().puzzles.get(day))
  if not puzzle.is_published(Clock.now()) { fail error.not_found() }
  part = puzzle.part
  PartReply { day, flanges: part.flanges.map(it => Int(it)), bends: part.bends.map(it => Int(it)) }
}
