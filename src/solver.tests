import random
import ./part { Angle, Length }
import ./samples { all_solutions, deep_channel, zed }

test "a channel needs only the gooseneck, and a zed needs one flip" {
  channel = propose(deep_channel()) else panic("a channel can be made")
  expect channel.steps.all(it => it.punch is :gooseneck) and channel.open_orders == 2
  expect sequence.score(channel.steps) == Score { flips: 0, tool_changes: 0 }

  steps = (propose(zed()) else panic("a zed can be made")).steps
  expect sequence.score(steps) == Score { flips: 1, tool_changes: 0 }
}

test "a closed box can't be made" {
  expect propose(Part { flanges: [60, 60, 60, 60], bends: [90, 90, 90] }) is none
}

test "agrees with trying every sequence" {
  set_time_limit(120s)
  var rng = random.new(1), compared = 0
  angles: List<Angle> = [-135, -90, -90, -45, 60, 90, 90, 120]
  for _ in 0..40 {
    part = Part {
      flanges: List.filled_by<Length>(4, _ => rng.between(20, 100)),
      bends: List.filled_by(3, _ => angles[rng.below(angles.size)]),
    }

    solutions = all_solutions(part)
    proposal = propose(part) else {
      expect solutions.is_empty()
      continue
    }

    orders = Set.of(solutions.map(steps => steps.map(it => it.bend)))
    expect proposal.open_orders >= orders.size
    expect solutions.all(steps => sequence.score(proposal.steps) <= sequence.score(steps))
    if solutions.has(proposal.steps) { compared += 1 }
  }

  expect compared >= 25
}
