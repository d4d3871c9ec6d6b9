// The routes by which players try a sequence.
import format
import json { Json }
import time { Date }
import server/http { SignedIn }
import server/verbs { Verbs }
import ./days
import ./judge
import ./report { Report }
import ./sequence { Attempt }
import ./state { database }

pub fn add_routes(edit router: http.Router<Text>) {
  // allow(mass-assignment): every field of a step is the player's to choose.
  router.read("POST /parts/:day/attempts", attempt)
}

data AttemptReply is Json { day: Date, report: format.Flat<Report> }

fn attempt(_: SignedIn<Text>, day: Str, sent: Attempt) -> AttemptReply {
  found = days.find(database.state(), day, Clock.now())
  verdict = judge.verdict(found.puzzle.part, sent.steps)
  AttemptReply { day: found.day, report: format.Flat(report.describe(sent.steps, verdict)) }
}
