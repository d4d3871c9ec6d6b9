import ./samples { step }

fn counts(flips: Size, tool_changes: Size) -> Score { Score { flips, tool_changes } }

test "the first setup is free" {
  expect score([]) == counts(0, 0)
  expect score([step(2, :bottom, :end, :acute), step(1, :bottom, :end, :acute)]) == counts(0, 0)
}

test "turning the sheet over, around or both is one flip" {
  turned = each(step(2, :bottom, :start), step(2, :top, :end), step(2, :bottom, :end))
  expect score([step(1), turned]) == counts(1, 0)
}

test "going back to an earlier punch or facing counts again" {
  expect score([step(1), step(2, punch: :acute), step(3)]) == counts(0, 2)
  expect score([step(1), step(2, :bottom, punch: :acute), step(3, punch: :acute)]) == counts(2, 1)
}

test "flips count before tool changes" {
  expect counts(0, 5) < counts(1, 0) and counts(1, 0) < counts(1, 1)
}
