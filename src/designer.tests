import ./machine { Punch }
import ./samples { clear_steps }
import ./sequence { Score }

test "designs vary, can be made, and use every punch between them" {
  var rng = random.new(7), parts = Set<Text>(), punches = Set<Text>()
  for bend_count in 4..=6 {
    for _ in 0..10 {
      made = design(edit rng, bend_count)
      expect made.part.bends.size == bend_count
      expect judge.verdict(made.part, made.solution) is :formed
      parts.add("{made.part}")
      for step in made.solution { punches.add(step.punch.name) }
    }
  }

  expect parts.size == 30 and punches.size == Punch.all.size
}

// Remembers `clear_steps` for each set of bends, since the sheet's shape doesn't depend on how
// those were made.
type Choices { part: Part, known: Map<List<Int>, List<Step>> = Map() }

fn Choices.after(edit self, start: [Step]) -> List<Step> {
  made = start.map(it => Int(it.bend)).sorted()
  if @known.get(made) is some(steps) { return steps }

  steps = clear_steps(@part, start)
  @known[made] = steps
  steps
}

// Counts the orders that go on from `start` to the finished part.
fn Choices.count_orders(edit self, start: [Step]) -> Int {
  if start.size == @part.bends.size { return 1 }

  var total = 0, steps = @after(start)
  steps.dedup_by(it => it.bend)
  for step in steps { total += @count_orders(start + [step]) }

  total
}

// Tries every way to go on from `start`, until it's no better than `limit`.
fn Choices.can_beat(edit self, limit: Score, start: [Step]) -> Bool {
  if sequence.score(start) >= limit { return false }
  if start.size == @part.bends.size { return true }

  for step in @after(start) {
    if @can_beat(limit, start + [step]) { return true }
  }

  false
}

fn check_design(seed: u64, bend_count: BendCount) {
  var rng = random.new(seed)
  made = design(edit rng, bend_count)
  var choices = Choices { part: made.part }
  expect 1 <= choices.count_orders([]) <= [24, 120, 720][bend_count - 4] / 4

  // The same search does find a sequence that equals par.
  par = sequence.score(made.solution)
  expect not choices.can_beat(par, [])
  expect choices.can_beat(Score { ..par, tool_changes: par.tool_changes + 1 }, [])
}

test "no sequence beats a design's par, and at most a quarter of its orders work" {
  set_time_limit(120s)
  check_design(u64(each(0..20)), each(4, 5, 6))
}

test "the same holds of any design" (seed: u64, bend_count: BendCount) {
  set_time_limit(120s)
  check_design(seed, bend_count)
}
