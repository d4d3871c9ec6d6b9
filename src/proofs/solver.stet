// Why the search misses no better sequence. Each start of a sequence that the judge passes is
// matched by a plan with the same bends and the same last step, whose score is as good.
part of solver

spec fn flips_after(last: Step?, next: Step) -> Int {
  if last is some(it) and (it.up != next.up or it.into_machine != next.into_machine) {
    1
  } else {
    0
  }
}

spec fn tool_changes_after(last: Step?, next: Step) -> Int {
  if last is some(it) and it.punch != next.punch { 1 } else { 0 }
}

// `later` ends with `step`, and is as good as taking that after `plan`.
spec fn continues_as_well(later: Plan, plan: Plan, step: Step) -> Bool {
  flips = plan.score.flips + flips_after(plan.steps.last(), step)
  tool_changes = plan.score.tool_changes + tool_changes_after(plan.steps.last(), step)
  later.steps.last() == some(step)
    and (later.score.flips < flips
      or (later.score.flips == flips and later.score.tool_changes <= tool_changes))
}

// There's a stage for each set of bends, the first has the empty plan, and each has its own
// plans.
spec fn is_in_order(part: Part, stages: [Stage]) -> Bool {
  stages.size == 1 << part.bends.size
    and (any plan in stages[0].plans { plan.steps.is_empty() })
    and every made in 0..stages.size {
      every plan in stages[made].plans { bends_of(plan.steps) == made }
    }
}

spec fn only_adds_after(before: [Stage], after: [Stage], made: Int) -> Bool {
  after.size == before.size and every at in 0..after.size {
    (at > made or after[at].plans == before[at].plans)
      and every plan in before[at].plans { after[at].plans.has(plan) }
  }
}

spec fn is_taken(stages: [Stage], made: BendSet, step: Step) -> Bool {
  next = with_bend(made, step.bend)
  made < next < stages.size and any later in stages[next].plans {
    every plan in stages[made].plans { continues_as_well(later, plan, step) }
  }
}

spec fn is_explored(part: Part, stages: [Stage], made: Int) -> Bool {
  0 <= made < min(stages.size, 256) and every step: Step {
    if stages[made].plans.first() is some(first) and is_sound(part, first.steps, step) {
      is_taken(stages, made, step)
    }
  }
}

spec fn is_searched(part: Part, stages: [Stage]) -> Bool {
  is_in_order(part, stages) and every made in 0..stages.size - 1 { is_explored(part, stages, made) }
}

spec fn is_matched(plans: [Plan], start: List<Step>) -> Bool {
  any plan in plans {
    plan.steps.last() == start.last() and is_as_good(plan.score, sequence.score(start))
  }
}

proof fn stays_in_the_part(part: Part, made: BendSet, bend: BendNumber) {
  require made < 1 << part.bends.size, bend <= part.bends.size
  claim made <= with_bend(made, bend) < 1 << part.bends.size
}

proof fn score_grows(steps: List<Step>) {
  require steps.size > 0
  claim sequence.score(steps).flips
    == sequence.score(steps[..steps.size - 1]).flips
      + flips_after(steps[..steps.size - 1].last(), steps[steps.size - 1])
  claim sequence.score(steps).tool_changes
    == sequence.score(steps[..steps.size - 1]).tool_changes
      + tool_changes_after(steps[..steps.size - 1].last(), steps[steps.size - 1])
}

proof fn start_is_matched(part: Part, stages: [Stage], rival: List<Step>, size: Int) {
  require is_searched(part, stages)
  require 0 <= size <= rival.size,
    every at in 0..rival.size { is_sound(part, rival[..at], rival[at]) }
  decreases size
  claim bends_of(rival[..size]) < stages.size
    and is_matched(stages[bends_of(rival[..size])].plans, rival[..size])

  if size > 0 {
    start_is_matched(part, stages, rival, size - 1)
    (start, step) = (rival[..size - 1], rival[size - 1])
    made = bends_of(start)
    prove not sequence.has_bend(made, step.bend)
    stays_in_the_part(part, made, step.bend)
    judge.only_the_bends_matter(part, start, stages[made].plans[0].steps, step)
    prove is_taken(stages, made, step)
    score_grows(rival[..size])
  }
}

proof fn finish_is_matched(part: Part, stages: [Stage], rival: List<Step>) {
  require is_searched(part, stages)
  require judge.verdict(part, rival) is :formed
  claim is_matched(stages[stages.size - 1].plans, rival)

  start_is_matched(part, stages, rival, rival.size)
  prove every bend in 1..part.bends.size + 1 { sequence.has_bend(bends_of(rival), bend) } by {
    judge.no_bend_is_skipped(part, rival, bend)
  }

  is_full(bends_of(rival), part.bends.size)
}

proof fn is_full(set: BendSet, count: BendNumber) {
  require set < 1 << count, every bend in 1..count + 1 { sequence.has_bend(set, bend) }
  claim set == (1 << count) - 1
}

// Why an exact search finds only clear sequences, and a longest one.

spec fn has_clear_plans(part: Part, stages: [Stage]) -> Bool {
  every made in 0..stages.size {
    every plan in stages[made].plans { is_clear(part, plan.steps) }
  }
}

proof fn stays_clear(part: Part, start: List<Step>, alike: List<Step>, step: Step) {
  require is_clear(part, start), bends_of(start) == bends_of(alike), is_sound(part, alike, step)
  claim is_clear(part, start + [step])

  // This is why the search may judge a step after just one of a stage's plans.
  judge.only_the_bends_matter(part, alike, start, step)
}

spec fn count_of(set: BendSet) -> Int {
  set % 2
    + set / 2 % 2
    + set / 4 % 2
    + set / 8 % 2
    + set / 16 % 2
    + set / 32 % 2
    + set / 64 % 2
    + set / 128
}

proof fn one_more_bend(set: BendSet, bend: BendNumber) {
  require not sequence.has_bend(set, bend)
  claim count_of(with_bend(set, bend)) == count_of(set) + 1
}

// A clear sequence makes no bend twice, so those that make the same bends are equally long.
proof fn size_is_count(part: Part, steps: List<Step>) {
  require is_clear(part, steps)
  decreases steps.size
  claim steps.size == count_of(bends_of(steps))

  if steps.size > 0 {
    (start, step) = (steps[..steps.size - 1], steps[steps.size - 1])
    size_is_count(part, start)
    one_more_bend(bends_of(start), step.bend)
  }
}

proof fn count_is_at_most_all(part: Part, set: BendSet) {
  require set < 1 << part.bends.size
  claim count_of(set) <= part.bends.size
  claim count_of((1 << part.bends.size) - 1) == part.bends.size
}

proof fn fits_the_part(part: Part, steps: List<Step>) {
  require is_clear(part, steps)
  claim steps.size <= part.bends.size

  pigeonhole_in_range(steps, step => step.bend, 1, part.bends.size + 1)
}
