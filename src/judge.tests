import ./machine { Punch }
import ./samples { deep_channel, step, zed }
import ./sequence { SheetEnd }

test "a sequence that clears everything forms the part" {
  expect verdict(deep_channel(), [step(1), step(2, :top, :end, :gooseneck)]) is :formed
  expect verdict(zed(), [step(2, :bottom), step(1)]) is :formed
}

test "a sequence that stops early is unfinished" {
  expect verdict(zed(), []) is :unfinished
  expect verdict(zed(), [step(1)]) is :unfinished
}

test "a step has to name a bend that's still flat, with its inside up" {
  expect verdict(zed(), [step(3)]) == :failed(0, :no_such_bend)
  expect verdict(zed(), [step(1), step(1)]) == :failed(1, :already_bent)
  expect verdict(zed(), [step(1), step(2, :bottom), step(1)]) == :failed(2, :already_bent)
  expect verdict(zed(), [step(1), step(2)]) == :failed(1, :wrong_face)
}

// The tip of the first side is 64 mm from the bend, and 51.3 degrees above the base. It's 5.95 mm
// from the middle of the punch at 84.7 degrees, when the base has risen by 33.3.
test "a strike is reported at the first angle that has one" {
  strike = Strike { swing: 67, collisions: [:with_tool(1, :punch)] }
  expect verdict(deep_channel(), [step(1), step(2)]) == :failed(1, :strike(strike))
}

test "a hit as the swing starts fails the bend, though the finished shape is clear" {
  long = Part { flanges: [20, 80, 80], bends: [90, 90] }
  expect collisions_at(long, [], step(1, :top, :end), 90).is_empty()
  expect verdict(long, [step(1, :top, :end)]) is :failed(0, :strike(Strike { swing: 0, .. }))
}

// The leg's tip starts under the level of the bend, so it swings outward before it comes back in.
test "a hit in the middle of a swing fails the bend, though both ends are clear" {
  leg = Part { flanges: [110, 120, 20], bends: [-90, 120] }
  (first, second) = (step(1, :bottom), step(2, punch: :acute))
  expect collisions_at(leg, [first], second, each(0, 120)) == []
  expect collisions_at(leg, [first], second, 85) == [:with_tool(1, :frame)]
  expect verdict(leg, [first, second]) is :failed(1, :strike(_))
}

test "a hit at only the last degree fails the bend" {
  expect verdict(Part { flanges: [30, 30], bends: [100] }, [step(1)]) is :formed
  expect verdict(Part { flanges: [30, 30], bends: [102] }, [step(1)])
    is :failed(0, :strike(Strike { swing: 102, .. }))
}

// If every flange could be long, nearly every part would just hit the frame.
type ShortLength = Int where 20 <= it <= 120

// The same piece of metal, drawn from its other end or from its other side, must fare the same.
test "a part fares the same however it's drawn" (
  flanges: [ShortLength; 4],
  bends: [Angle; 3],
  setups: [(SheetEnd, Punch); 3],
) {
  order: [sequence.BendNumber; 3] = each([1, 2, 3], [2, 3, 1], [3, 1, 2])
  var lengths = flanges.map<part.Length>(it => it)
  lengths[0] += each(0, 280)
  drawn = Part { flanges: lengths, bends: copy bends[..] }
  steps = List.filled_by(3, i => {
    step(order[i], inside_face(bends[order[i] - 1]), setups[i].0, setups[i].1)
  })

  mirrored = Part { ..drawn, bends: drawn.bends.map<Angle>(it => -it) }
  turned_over = steps.map(it => Step { ..it, up: if it.up is :top { :bottom } else { :top } })
  expect verdict(mirrored, turned_over) == verdict(drawn, steps)

  backward = Part { flanges: drawn.flanges.reversed(), bends: drawn.bends.reversed() }
  turned_round = steps.map(it => {
    step(4 - it.bend, it.up, if it.into_machine is :start { :end } else { :start }, it.punch)
  })

  expect summary(verdict(backward, turned_round)) == summary(verdict(drawn, steps))
}

// Leaves out the flanges' numbers, which depend on the end that they're counted from.
fn summary(verdict: Verdict) -> Text {
  :failed(at, :strike(strike)) = verdict else return "{verdict}"
  "step {at} has {strike.collisions.size} at {strike.swing}"
}
