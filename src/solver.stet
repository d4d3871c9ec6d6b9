// Searches for the best way to make a part.
//
// To be quick, `propose` looks at only some of the angles that the judge does. So it may propose a
// sequence that the judge fails, but if the judge passes it, no sequence has a better score.
// `check` asks the judge about every step, which is exact but slower.
part proofs/solver

import ./judge { inside_face, is_sound }
import ./machine { Punch }
import ./part { Part }
import ./press { collisions_at }
import ./sequence { BendNumber, BendSet, Score, SheetEnd, Step, bends_of, is_as_good, with_bend }

const degrees_between_looks = 30

// A quick search passes every sound step and perhaps others, and an exact one just the sound steps.
type Care = quick | exact

// No more than `max_working_orders` orders of the bends make the part, with any facings and
// punches. It counts those that a search passed, so after an exact search it's the true number.
pub data Proposal { steps: List<Step>, max_working_orders: Int }

// A way to make some or all of the bends.
type Plan { steps: List<Step>, score: Score }
  claim @score == sequence.score(@steps)

// What's known about having made one set of bends. The sheet's shape doesn't depend on their order,
// so all that matters of a plan here is its score and its last setup. `max_working_orders` is as in
// a Proposal, but for just these bends.
data Stage { plans: List<Plan> = [], max_working_orders: Int = 0 }

// No sequence that makes the part has a better score.
pub spec fn is_unbeatable(part: Part, par: Score) -> Bool {
  every rival: List<Step> {
    if judge.verdict(part, rival) returns :formed { is_as_good(par, sequence.score(rival)) }
  }
}

// No step of the sequence fails, though it may stop short of the finished part.
spec fn is_clear(part: Part, steps: [Step]) -> Bool {
  every at in 0..steps.size { is_sound(part, steps[..at], steps[at]) }
}

// `steps` is a best solution, or if there's none, a longest sequence that's clear. `working_orders`
// is exactly how many orders of the bends make the part, with some facings and punches.
pub type Findings {
  pub readonly part: Part,
  pub readonly steps: List<Step>,
  pub readonly working_orders: Int,
}
  claim is_clear(@part, @steps)
  claim every rival: List<Step> {
    if is_clear(@part, rival) { rival.size <= @steps.size }
  }
  claim if @steps.size == @part.bends.size { is_unbeatable(@part, sequence.score(@steps)) }

// Returns none if the part can't be made.
pub fn Findings.par(self) -> Score? {
  claim every rival: List<Step> {
    if judge.verdict(@part, rival) returns :formed { result is not none }
  }

  claim if result is some(par) {
    judge.verdict(@part, @steps) is :formed
      and par == sequence.score(@steps)
      and is_unbeatable(@part, par)
  }

  proof fits_the_part(@part, @steps)
  if @steps.size == @part.bends.size { sequence.score(@steps) } else { none }
}

pub fn check(part: Part) -> Findings {
  claim result.part == part

  stages = search(part, :exact)
  best = best_solution(part, stages)
  steps = best?.steps else longest_plan(stages)
  proof size_is_count(part, steps)
  prove every rival: List<Step> {
    if is_clear(part, rival) { rival.size <= steps.size }
  } by {
    start_is_matched(part, stages, rival, rival.size)
    size_is_count(part, stages[bends_of(rival)].plans[0].steps)
    count_is_at_most_all(part, bends_of(rival))
  }

  Findings { part, steps, working_orders: best?.max_working_orders else 0 }
}

fn longest_plan(stages: [Stage]) -> List<Step> {
  claim result.is_empty() or any stage in stages { stage.plans.first()?.steps == some(result) }
  claim every stage in stages {
    if stage.plans.first() is some(plan) { plan.steps.size <= result.size }
  }

  var longest = List<Step>()
  for stage in stages {
    plan = stage.plans.first() else continue
    if plan.steps.size > longest.size { longest = plan.steps }
  }

  longest
}

// Returns none if the part can't be made.
pub fn propose(part: Part) -> Proposal? {
  claim if result is some(proposal) { is_unbeatable(part, sequence.score(proposal.steps)) }
  claim every rival: List<Step> {
    if judge.verdict(part, rival) returns :formed { result is not none }
  }

  best_solution(part, search(part, :quick))
}

// The best of the plans that make every bend, if the search found any.
fn best_solution(part: Part, stages: [Stage]) -> Proposal? {
  proved require is_searched(part, stages)
  claim if result is some(best) {
    is_unbeatable(part, sequence.score(best.steps))
      and any plan in stages[stages.size - 1].plans { plan.steps == best.steps }
  }

  claim (result is none) == stages[stages.size - 1].plans.is_empty()
  claim every rival: List<Step> {
    if judge.verdict(part, rival) returns :formed { result is not none }
  }

  finished = stages[stages.size - 1]
  prove every rival: List<Step> {
    if judge.verdict(part, rival) returns :formed { is_matched(finished.plans, rival) }
  } by {
    finish_is_matched(part, stages, rival)
  }

  best = try finished.plans.min_by(it => it.score)
  Proposal { steps: best.steps, max_working_orders: finished.max_working_orders }
}

fn search(part: Part, care: Care) -> List<Stage> {
  claim is_searched(part, result)
  claim care is :quick or has_clear_plans(part, result)

  // A stage's index is the set of bends that are made.
  var stages = List.filled(1 << part.bends.size, Stage {})
  stages[0] = Stage {
    plans: [Plan { steps: [], score: sequence.score([]) }],
    max_working_orders: 1,
  }

  for made in 0..stages.size - 1 {
    invariant is_in_order(part, stages)
    invariant every done in 0..made { is_explored(part, stages, done) }
    invariant care is :quick or has_clear_plans(part, stages)

    explore(part, edit stages, made, care)
  }

  stages
}

// Takes every step that passes from one stage to a later one.
fn explore(part: Part, edit stages: List<Stage>, made: BendSet, care: Care) {
  proved require is_in_order(part, stages) and made < stages.size
  claim is_in_order(part, stages) and only_adds_after(old stages, stages, made)
  claim is_explored(part, stages, made)
  claim if care is :exact and has_clear_plans(part, old stages) { has_clear_plans(part, stages) }

  stage = copy stages[made]
  earlier = (stage.plans.first() else return).steps
  for bend in 1..part.bends.size + 1 {
    invariant is_in_order(part, stages) and only_adds_after(old stages, stages, made)
    invariant if care is :exact and has_clear_plans(part, old stages) {
      has_clear_plans(part, stages)
    }

    invariant every step: Step {
      if step.bend < bend and is_sound(part, earlier, step) { is_taken(stages, made, step) }
    }

    next = with_bend(made, bend)
    if next == made { continue }

    proof stays_in_the_part(part, made, bend)
    steps = passing_steps(part, earlier, bend, care)
    prove every plan in stage.plans {
      every step in steps {
        if care is :exact and is_clear(part, plan.steps) { is_clear(part, plan.steps + [step]) }
      }
    } by {
      stays_clear(part, plan.steps, earlier, step)
    }

    if not steps.is_empty() { stages[next].max_working_orders += stage.max_working_orders }
    stages[next].plans.append(steps.map(step => best_plan_through(stage.plans, step)))
  }
}

// The ways to make the bend that pass, when they're tried with this much care.
fn passing_steps(part: Part, earlier: [Step], bend: BendNumber, care: Care) -> List<Step> {
  require bend <= part.bends.size
  claim every step in result { step.bend == bend }
  claim care is :quick or every step in result { is_sound(part, earlier, step) }
  claim every step: Step {
    if step.bend == bend and is_sound(part, earlier, step) { result.has(step) }
  }

  var steps = List<Step>()
  for into_machine in SheetEnd.all {
    for punch in Punch.all {
      step = Step { bend, up: inside_face(part.bends[bend - 1]), into_machine, punch }
      if not looks_clear(part, earlier, step) { continue }
      if care is :quick or judge.find_fault(part, earlier, step) is none { steps.push(step) }
    }
  }

  steps
}

// Begins at the finished angle, where most hits are.
fn looks_clear(part: Part, earlier: [Step], step: Step) -> Bool {
  claim if is_sound(part, earlier, step) { result }

  var swing = part.bends[step.bend - 1].abs()
  while collisions_at(part, earlier, step, swing).is_empty() {
    if swing == 0 { return true }
    swing = max(swing - degrees_between_looks, 0)
  }

  false
}

fn best_plan_through(plans: [Plan], step: Step) -> Plan {
  claim any plan in plans { result.steps == plan.steps + [step] }
  claim every plan in plans { continues_as_well(result, plan, step) }

  plan = plans.min_by(it => it.score_with(step)) else panic("a stage that's reached has a plan")
  steps = plan.steps + [step]
  proof score_grows(steps)
  Plan { steps, score: plan.score_with(step) }
}

fn Plan.score_with(self, step: Step) -> Score {
  claim result.flips == @score.flips + flips_after(@steps.last(), step)
  claim result.tool_changes == @score.tool_changes + tool_changes_after(@steps.last(), step)

  if @steps.last() is some(last) { @score.plus(last, step) } else { @score }
}
