import ./samples { deep_channel, step, zed }

test "a side view has the sheet, with y running down, and its labels" {
  picture = side_view(zed()).xml()
  expect picture.contains(`points="0,0 400,0 400,-400 800,-400"`)
  expect picture.count(">40<") == 3 and picture.count(">90°<") == 2
  expect picture.contains(">start<") and picture.contains(">2<")
}

test "the swings stop at the first collision, whose flange is red" {
  picture = swings(deep_channel(), [step(1), step(2), step(1)]).xml()
  expect picture.count(">Clear<") == 1 and picture.contains(">Collision at 67°<")
  expect picture.count(`stroke="#d62828"`) == 1 and not picture.contains(">3. Bend")
}

test "any steps can be drawn" (part: Part, steps: sequence.Steps) {
  expect swings(part, steps).xml().contains(">1. Bend {steps[0].bend},")
  expect side_view(part).xml().count("<circle") == part.bends.size
}
