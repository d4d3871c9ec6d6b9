import ./machine { Punch }
import ./samples { deep_channel, step, zed }

fn in_mm(sheet: [Point]) -> List<(Int, Int)> {
  sheet.map(it => ((it.x + 500).floor_div(1_000), (it.y + 500).floor_div(1_000)))
}

test "a flat sheet lies on the die, with the chosen end behind the punch" {
  expect in_mm(profile(deep_channel(), [], step(1), 0)) == [(-50, 1), (0, 1), (40, 1), (90, 1)]
  expect in_mm(profile(deep_channel(), [], step(1, :top, :end), 0))
    == [(50, 1), (0, 1), (-40, 1), (-90, 1)]
}

test "both sides rise by half of the swing, and the bend sinks into the die" {
  expect in_mm(profile(deep_channel(), [], step(1), 90)) == [(-35, 31), (0, -5), (28, 24), (64, 59)]
}

test "an earlier bend points up, or down once the sheet is turned over" {
  expect in_mm(profile(deep_channel(), [step(1)], step(2), 0))
    == [(-40, 51), (-40, 1), (0, 1), (50, 1)]
  expect in_mm(profile(zed(), [step(1)], step(2, :bottom), 0))
    == [(-40, -39), (-40, 1), (0, 1), (40, 1)]
}

test "resting on the die and under the punch is never a hit" {
  bracket = Part { flanges: [20, 20], bends: [135] }
  punch = each(Punch.all)
  for swing in 0..=if punch is :acute { 135 } else { 100 } {
    expect collisions_at(bracket, [], step(1, punch: punch), swing).is_empty()
  }
}

test "a sharp bend closes on a blunt punch" {
  bracket = Part { flanges: [20, 20], bends: [135] }
  expect collisions_at(bracket, [], step(1), 105) == [:with_tool(1, :punch), :with_tool(2, :punch)]
}

test "a deep channel needs the gooseneck, with its first side toward the throat" {
  hits_punch: List<Collision> = [:with_tool(1, :punch)]
  expect collisions_at(deep_channel(), [step(1)], step(2, :top, :end), 90) == hits_punch
  expect collisions_at(deep_channel(), [step(1)], step(2, :top, :start, :gooseneck), 90)
    == hits_punch
  expect collisions_at(deep_channel(), [step(1)], step(2, :top, :end, :gooseneck), 90).is_empty()
}

test "a flange that hangs down may hit the bed" {
  long_leg = Part { flanges: [60, 25, 40], bends: [90, -90] }
  expect collisions_at(long_leg, [step(1)], step(2, :bottom), 0) == [:with_tool(1, :bed)]
}

test "a flange that curls under may hit the die" {
  hook = Part { flanges: [30, 20, 40], bends: [120, -90] }
  expect collisions_at(hook, [step(1)], step(2, :bottom), 0) == [:with_tool(1, :die)]
}

test "a tall flange may hit the ram" {
  tall = Part { flanges: [100, 110, 20], bends: [90, 90] }
  expect collisions_at(tall, [step(1)], step(2), 90) == [:with_tool(1, :ram)]
}

test "a long sheet reaches the frame, unless it's held toward the operator" {
  long = Part { flanges: [20, 80, 80], bends: [90, 90] }
  expect collisions_at(long, [], step(1, :top, :end), 0) == [:with_tool(3, :frame)]
  expect collisions_at(long, [], step(1, :top, :start), 0).is_empty()
}

test "a flange that's wholly inside a tool hits it, and one that has come out beyond it doesn't" {
  part = Part { flanges: [35, 20, 60, 25, 40, 30, 20], bends: [45, 90, -90, 90, -90, -90] }
  expect collisions_at(part, [], step(1, :top, :end, :acute), 0)
    == [:with_tool(6, :frame), :with_tool(7, :frame)]

  longer = Part { flanges: [20, 100, 70, 20, 20, 20], bends: [90, 90, 90, 90, 90] }
  expect collisions_at(longer, [], step(1, :top, :end), 0)
    == [:with_tool(3, :frame), :with_tool(4, :frame), :with_tool(5, :frame)]
}

test "a box that closes hits itself" {
  box = Part { flanges: [60, 60, 60, 60], bends: [90, 90, 90] }
  expect collisions_at(box, [step(1), step(3)], step(2), 90).has(:with_itself(1, 4))
  expect not collisions_at(box, [step(1), step(3)], step(2), 87).has(:with_itself(1, 4))
}

fn distance(a: Point, b: Point) -> F64 { F64((a.x - b.x).pow(2) + (a.y - b.y).pow(2)).sqrt() }

test "the last swing ends in the shape of the side view" (
  part: Part,
  last: u8,
  into_machine: sequence.SheetEnd,
) {
  bend = 1 + Int(last) % part.bends.size
  angle = part.bends[bend - 1]
  others = List.filled_by(part.bends.size, i => step(i + 1)).filter(it => it.bend != bend)
  up: sequence.Face = if angle > 0 { :top } else { :bottom }
  (sheet, view) =
    (profile(part, others, step(bend, up, into_machine), angle.abs()), part.side_view())

  // Each flange rounds by about a micrometer in each picture.
  for i in 0..view.size {
    for j in 0..i {
      expect (distance(sheet[i], sheet[j]) - distance(view[i], view[j])).abs() < 25.0
    }
  }
}
