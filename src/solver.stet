// Searches for the best way to make a part.
//
// To be quick, it looks at only some of the angles that the judge does. So it may propose a
// sequence that the judge fails, but if the judge passes it, no sequence has a better score.
import ./judge { inside_face }
import ./machine { Punch }
import ./part { Part }
import ./press { collisions_at }
import ./sequence { BendNumber, Score, SheetEnd, Step }

const degrees_between_looks = 30

// `open_orders` is how many orders of the bends looked possible, with some facings and punches.
pub data Proposal { steps: List<Step>, open_orders: Int }

data Route { steps: List<Step>, score: Score }

// What's known about having made one set of bends. The sheet's shape doesn't depend on their order,
// so all that matters of a route here is its score and its last setup.
data Stage { routes: List<Route> = [], orders: Int = 0 }

// Returns none if the part can't be made.
pub fn propose(part: Part) -> Proposal? {
  // A stage's index has a bit for each bend that's made.
  var stages = List.filled(1 << part.bends.size, Stage {})
  stages[0] = Stage { routes: [Route { steps: [], score: sequence.score([]) }], orders: 1 }

  for made in 0..stages.size - 1 {
    stage = replace(edit stages[made], Stage {})
    earlier = (stage.routes.first() else continue).steps
    for bend in 1..part.bends.size + 1 {
      next = made | (1 << (bend - 1))
      if next == made { continue }

      steps = likely_steps(part, earlier, bend)
      if not steps.is_empty() { stages[next].orders += stage.orders }
      for step in steps {
        stages[next].routes.push(best_route_through(stage.routes, step))
      }
    }
  }

  finished = stages[stages.size - 1]
  best = try finished.routes.min_by(it => it.score)
  Proposal { steps: best.steps, open_orders: finished.orders }
}

fn likely_steps(part: Part, earlier: [Step], bend: BendNumber) -> List<Step> {
  var steps = List<Step>()
  for into_machine in SheetEnd.all {
    for punch in Punch.all {
      step = Step { bend, up: inside_face(part.bends[bend - 1]), into_machine, punch }
      if looks_clear(part, earlier, step) { steps.push(step) }
    }
  }

  steps
}

// Begins at the finished angle, where most hits are.
fn looks_clear(part: Part, earlier: [Step], step: Step) -> Bool {
  var swing = part.bends[step.bend - 1].abs()
  while collisions_at(part, earlier, step, swing).is_empty() {
    if swing == 0 { return true }
    swing = max(swing - degrees_between_looks, 0)
  }

  false
}

fn best_route_through(routes: [Route], step: Step) -> Route {
  route = routes.min_by(it => it.score_with(step)) else panic("a stage that's reached has a route")
  Route { steps: route.steps + [step], score: route.score_with(step) }
}

fn Route.score_with(self, step: Step) -> Score {
  if @steps.last() is some(last) { @score.plus(last, step) } else { @score }
}
