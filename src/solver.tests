import random
import ./part { Angle, Length }
import ./samples { all_solutions, clear_steps, deep_channel, zed }

test "a channel needs only the gooseneck, and a zed needs one flip" {
  channel = propose(deep_channel()) else panic("a channel can be made")
  expect channel.steps.all(it => it.punch is :gooseneck) and channel.max_working_orders == 2
  expect sequence.score(channel.steps) == Score { flips: 0, tool_changes: 0 }

  steps = (propose(zed()) else panic("a zed can be made")).steps
  expect sequence.score(steps) == Score { flips: 1, tool_changes: 0 }
}

test "a closed box can't be made" {
  expect propose(Part { flanges: [60, 60, 60, 60], bends: [90, 90, 90] }) is none
}

test "agrees with trying every sequence" {
  set_time_limit(120s)
  var rng = random.new(1), compared = 0
  angles: List<Angle> = [-135, -90, -90, -45, 60, 90, 90, 120]
  for _ in 0..40 {
    part = Part {
      flanges: List.filled_by<Length>(4, _ => rng.between(20, 100)),
      bends: List.filled_by(3, _ => angles[rng.below(angles.size)]),
    }

    solutions = all_solutions(part)
    proposal = propose(part) else {
      expect solutions.is_empty()
      continue
    }

    orders = Set.of(solutions.map(steps => steps.map(it => it.bend)))
    expect proposal.max_working_orders >= orders.size
    expect solutions.all(steps => sequence.score(proposal.steps) <= sequence.score(steps))
    if solutions.has(proposal.steps) { compared += 1 }
  }

  expect compared >= 25
}

test "a check looks at every degree, and so finds a graze that a proposal misses" {
  part = Part { flanges: [200, 120, 70, 35], bends: [-90, 90, -120] }
  expect propose(part) is not none

  findings = check(part)
  expect findings.par() is none and findings.working_orders == 0
  expect findings.steps.size == 2 and judge.verdict(part, findings.steps) is :unfinished
}

// What's learned by trying every step after every clear sequence, and sharing nothing between them.
data Tally { longest: Int = 0, orders: Set<List<Int>> = Set(), scores: List<Score> = [] }

fn Tally.try_all(edit self, part: Part, start: [Step]) {
  @longest = max(@longest, start.size)
  if start.size == part.bends.size {
    @orders.add(start.map(it => Int(it.bend)))
    @scores.push(sequence.score(start))
  }

  for step in clear_steps(part, start) { @try_all(part, start + [step]) }
}

// Returns how many of the part's bends are left flat.
fn compare_with_every_sequence(part: Part) -> Int {
  var tally = Tally {}
  tally.try_all(part, [])
  findings = check(part)
  expect findings.par() == tally.scores.min() and findings.working_orders == tally.orders.size
  expect findings.steps.size == tally.longest
  expect judge.verdict(part, findings.steps)
    == if tally.orders.is_empty() { :unfinished } else { :formed }

  part.bends.size - tally.longest
}

test "a check agrees with trying every sequence, however far the part gets" {
  set_time_limit(120s)
  var rng = random.new(3), left_flat = Set<Int>()
  for _ in 0..150 {
    (count, longest) = (rng.between(1, 4), if rng.chance(0.5) { 90 } else { 220 })
    part = Part {
      flanges: List.filled_by<Length>(count + 1, _ => rng.between(20, longest)),
      bends: List.filled_by<Angle>(count, _ => {
        rng.between(if count == 4 { 70 } else { 1 }, 135) * if rng.chance(0.5) { 1 } else { -1 }
      }),
    }

    left_flat.add(compare_with_every_sequence(part))
  }

  expect left_flat.size == 5
}

test "every order makes a part whose bends are slight" {
  findings = check(Part { flanges: List.filled<Length>(9, 20), bends: List.filled<Angle>(8, 1) })
  expect findings.working_orders == 40_320

  // Each outer bend has 160 mm on one side, which would reach the frame.
  expect findings.par() == Score { flips: 1, tool_changes: 0 }
}
