// The routes by which players try a sequence.
import error
import format
import json { Json }
import time { Date }
import server/http { Request, Response, SignedIn }
import server/verbs { Verbs }
import ./days
import ./ranking
import ./report { Report }
import ./sequence { Attempt, Score, Step }
import ./state { database }

pub fn add_routes(edit router: http.Router<Text>) {
  // allow(mass-assignment): every field of a step is the player's to choose.
  router.write("POST /parts/:day/attempts", attempt)
  router.read("GET /parts/:day/my-best", show_best)
}

data AttemptReply is Json { day: Date, report: format.Flat<Report>, is_new_best: Bool }

// An earlier day's part can be tried too, for practice.
fn attempt(caller: SignedIn<Text>, request: Request, day: Str, sent: Attempt) -> Response {
  database.write(request, caller, (state, tx) => {
    found = days.find(state, day, tx.now)
    submitted = ranking.submit(edit state, tx, found.day, sent.steps)
    http.json_of(200, AttemptReply {
      day: found.day,
      report: format.Flat(report.describe(sent.steps, submitted.verdict)),
      is_new_best: submitted.is_new_best,
    })
  })
}

data EntryReply is Json { day: Date, score: Score, steps: List<Step>, at: Moment }

fn show_best(caller: SignedIn<Text>, day: Str) -> EntryReply {
  state = database.state()
  found = days.find(state, day, Clock.now())
  entry = error.found(state.entries.get((caller.id, found.day)))
  EntryReply { day: found.day, score: entry.score(), steps: entry.steps, at: entry.at }
}
