// The routes by which players try a sequence, and see how they rank. None needs
// `unsaved.settled_now`: an attempt is a write, and so already sees a booking that's still being
// saved, and the others show nothing of the part.
import error
import format
import json { Json }
import time { Date }
import server/http { Anyone, Request, Response, SignedIn }
import server/verbs { Verbs }
import ./days
import ./paging { Page }
import ./ranking
import ./report { Report }
import ./sequence { Attempt, Score, Step }
import ./state { database }

pub fn add_routes(edit router: http.Router<Text>) {
  // allow(mass-assignment): every field of a step is the player's to choose.
  router.write("POST /parts/:day/attempts", attempt)
  router.read("GET /parts/:day/my-best", show_best)
  router.read("GET /parts/:day/ranking", show_ranking)
}

// `rank` is that of the player's best solution of the day, which may be an earlier one.
data AttemptReply { day: Date, report: format.Flat<Report>, is_new_best: Bool, rank: Int? }
AttemptReply is Json { writes_null = true }

// An earlier day's part can be tried too, for practice.
fn attempt(caller: SignedIn<Text>, request: Request, day: Str, sent: Attempt) -> Response {
  database.write(request, caller, (state, tx) => {
    found = days.find(state, day, tx.now)
    submitted = ranking.submit(edit state, tx, found.day, sent.steps)
    best = state.entries.get((tx.user_id, found.day))
    http.json_of(200, AttemptReply {
      day: found.day,
      report: format.Flat(report.describe(sent.steps, submitted.verdict)),
      is_new_best: submitted.is_new_best,
      rank: best.map(it => ranking.rank(state, found.day, it.score())),
    })
  })
}

data EntryReply is Json { day: Date, rank: Int, score: Score, steps: List<Step>, at: Moment }

fn show_best(caller: SignedIn<Text>, day: Str) -> EntryReply {
  state = database.state()
  found = days.find(state, day, Clock.now())
  entry = error.found(state.entries.get((caller.id, found.day)))
  rank = ranking.rank(state, found.day, entry.score())
  EntryReply { day: found.day, rank, score: entry.score(), steps: entry.steps, at: entry.at }
}

data PlaceReply { rank: Int, player: Text, score: Score, steps: List<Step>? }
PlaceReply is Json { writes_null = true }

data RankingReply { day: Date, is_open: Bool, players: Int, places: List<PlaceReply>, next: Text? }
RankingReply is Json { writes_null = true }

fn show_ranking(_: Anyone, request: Request, day: Str, wanted: Page) -> RankingReply {
  (now, members) = (Clock.now(), database.members())
  database.read(request, state => {
    found = days.find(state, day, now)
    page = ranking.places(state, found.day, wanted)

    // Someone who has just left has no name, and their entries are about to be deleted.
    places = page.items.filter_map(place => {
      PlaceReply {
        rank: place.rank,
        player: (try members.get(place.player_id)).name,
        score: place.score,
        steps: place.steps,
      }
    })

    RankingReply {
      day: found.day,
      is_open: found.puzzle.is_open(now),
      players: ranking.player_count(state, found.day),
      places,
      next: page.next,
    }
  })
}
