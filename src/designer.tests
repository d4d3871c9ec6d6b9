import ./machine { Punch }
import ./sequence { SheetEnd }

test "designs vary, can be made, and use every punch between them" {
  var rng = random.new(7), parts = Set<Text>(), punches = Set<Text>()
  for bend_count in 4..=6 {
    for _ in 0..10 {
      made = design(edit rng, bend_count)
      expect made.part.bends.size == bend_count
      expect judge.verdict(made.part, made.solution) is :formed
      parts.add("{made.part}")
      for step in made.solution { punches.add(step.punch.name) }
    }
  }

  expect parts.size == 30 and punches.size == Punch.all.size
}

// Counts the orders that go on from `start` to the finished part, by asking the judge alone.
fn count_orders(part: Part, start: [Step]) -> Int {
  if start.size == part.bends.size { return 1 }

  var total = 0
  for bend in 1..=part.bends.size {
    up = judge.inside_face(part.bends[bend - 1])
    choices = SheetEnd.all.flat_map(into_machine => {
      Punch.all.map(punch => Step { bend, up, into_machine, punch })
    })

    if choices.first_where(it => judge.find_fault(part, start, it) is none) is some(step) {
      total += count_orders(part, start + [step])
    }
  }

  total
}

test "at most a quarter of a design's orders work" {
  var rng = random.new(each(0..10))
  expect 1 <= count_orders(design(edit rng, 4).part, []) <= 6
}
