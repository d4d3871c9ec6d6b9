import ./judge { Strike }
import ./samples { deep_channel, step }

test "a collision is reported by its step, its angle, its flange and what that hit" {
  steps = [step(1), step(2, :top, :end)]
  report = describe(steps, judge.verdict(deep_channel(), steps))
  expect report.outcome is :failed and report.score == Score { flips: 1, tool_changes: 0 }
  expect report.failure == Failure {
    step: 2,
    reason: :collision,
    angle: 67,
    collisions: [Hit { flange: 1, hits: "punch" }],
  }
}

test "a sheet that hits itself names both flanges" {
  strike = Strike { swing: 88, collisions: [:with_itself(1, 4)] }
  expect failure(3, :strike(strike)).collisions
    == [Hit { flange: 1, hits: "sheet", other_flange: 4 }]
}
