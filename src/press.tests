import random { Rng }
import ./judge
import ./machine { Punch }
import ./part { Angle, Length }
import ./samples { deep_channel, step, zed }
import ./sequence { SheetEnd }
import ./swing_model { Overlap, Spot }

fn in_mm(sheet: [Point]) -> List<(Int, Int)> {
  sheet.map(it => ((it.x + 500).floor_div(1_000), (it.y + 500).floor_div(1_000)))
}

test "a flat sheet lies on the die, with the chosen end behind the punch" {
  expect in_mm(profile(deep_channel(), [], step(1), 0)) == [(-50, 1), (0, 1), (40, 1), (90, 1)]
  expect in_mm(profile(deep_channel(), [], step(1, :top, :end), 0))
    == [(50, 1), (0, 1), (-40, 1), (-90, 1)]
}

test "both sides rise by half of the swing, and the bend sinks into the die" {
  expect in_mm(profile(deep_channel(), [], step(1), 90)) == [(-35, 31), (0, -5), (28, 24), (64, 59)]
}

test "an earlier bend points up, or down once the sheet is turned over" {
  expect in_mm(profile(deep_channel(), [step(1)], step(2), 0))
    == [(-40, 51), (-40, 1), (0, 1), (50, 1)]
  expect in_mm(profile(zed(), [step(1)], step(2, :bottom), 0))
    == [(-40, -39), (-40, 1), (0, 1), (40, 1)]
}

test "resting on the die and under the punch is never a hit" {
  bracket = Part { flanges: [20, 20], bends: [135] }
  punch = each(Punch.all)
  for swing in 0..=if punch is :acute { 135 } else { 100 } {
    expect collisions_at(bracket, [], step(1, punch: punch), swing).is_empty()
  }
}

test "a sharp bend closes on a blunt punch" {
  bracket = Part { flanges: [20, 20], bends: [135] }
  expect collisions_at(bracket, [], step(1), 105) == [:with_tool(1, :punch), :with_tool(2, :punch)]
}

test "a deep channel needs the gooseneck, with its first side toward the throat" {
  hits_punch: List<Collision> = [:with_tool(1, :punch)]
  expect collisions_at(deep_channel(), [step(1)], step(2, :top, :end), 90) == hits_punch
  expect collisions_at(deep_channel(), [step(1)], step(2, :top, :start, :gooseneck), 90)
    == hits_punch
  expect collisions_at(deep_channel(), [step(1)], step(2, :top, :end, :gooseneck), 90).is_empty()
}

test "a flange that hangs down may hit the bed" {
  long_leg = Part { flanges: [60, 25, 40], bends: [90, -90] }
  expect collisions_at(long_leg, [step(1)], step(2, :bottom), 0) == [:with_tool(1, :bed)]
}

test "a flange that curls under may hit the die" {
  hook = Part { flanges: [30, 20, 40], bends: [120, -90] }
  expect collisions_at(hook, [step(1)], step(2, :bottom), 0) == [:with_tool(1, :die)]
}

test "a tall flange may hit the ram" {
  tall = Part { flanges: [100, 110, 20], bends: [90, 90] }
  expect collisions_at(tall, [step(1)], step(2), 90) == [:with_tool(1, :ram)]
}

test "a long sheet reaches the frame, unless it's held toward the operator" {
  long = Part { flanges: [20, 80, 80], bends: [90, 90] }
  expect collisions_at(long, [], step(1, :top, :end), 0) == [:with_tool(3, :frame)]
  expect collisions_at(long, [], step(1, :top, :start), 0).is_empty()
}

test "a flange that's wholly inside a tool hits it, and one that has come out beyond it doesn't" {
  part = Part { flanges: [35, 20, 60, 25, 40, 30, 20], bends: [45, 90, -90, 90, -90, -90] }
  expect collisions_at(part, [], step(1, :top, :end, :acute), 0)
    == [:with_tool(6, :frame), :with_tool(7, :frame)]

  longer = Part { flanges: [20, 100, 70, 20, 20, 20], bends: [90, 90, 90, 90, 90] }
  expect collisions_at(longer, [], step(1, :top, :end), 0)
    == [:with_tool(3, :frame), :with_tool(4, :frame), :with_tool(5, :frame)]
}

test "a box that closes hits itself" {
  box = Part { flanges: [60, 60, 60, 60], bends: [90, 90, 90] }
  expect collisions_at(box, [step(1), step(3)], step(2), 90).has(:with_itself(1, 4))
  expect not collisions_at(box, [step(1), step(3)], step(2), 87).has(:with_itself(1, 4))
}

fn distance(a: Point, b: Point) -> F64 { F64((a.x - b.x).pow(2) + (a.y - b.y).pow(2)).sqrt() }

test "the last swing ends in the shape of the side view" (
  part: Part,
  last: u8,
  into_machine: sequence.SheetEnd,
) {
  bend = 1 + Int(last) % part.bends.size
  angle = part.bends[bend - 1]
  others = List.filled_by(part.bends.size, i => step(i + 1)).filter(it => it.bend != bend)
  up: sequence.Face = if angle > 0 { :top } else { :bottom }
  (sheet, view) =
    (profile(part, others, step(bend, up, into_machine), angle.abs()), part.side_view())

  // Each flange rounds by about a micrometer in each picture.
  for i in 0..view.size {
    for j in 0..i {
      expect (distance(sheet[i], sheet[j]) - distance(view[i], view[j])).abs() < 25.0
    }
  }
}

// Each of up to eight flanges rounds by 1.5 micrometers at most.
const rounding_mm = 0.015

fn is_at(point: Point, spot: Spot) -> Bool {
  spot.distance(Spot { x: F64(point.x) / 1_000.0, y: F64(point.y) / 1_000.0 }) < rounding_mm
}

// If this fails because a tool has changed, saved parts may no longer be possible to make.
test "the tools are where the model has them, at every angle" {
  punch = each(Punch.all)
  for swing in 0..=135 {
    (real, modeled) = (machine.obstacles(punch, swing), swing_model.tools(punch, swing))
    expect real.map(it => (it.tool, it.outline.size)) == modeled.map(it => (it.0, it.1.size))
    for i, obstacle in real {
      for at, corner in obstacle.outline { expect is_at(corner, modeled[i].1[at]) }
    }
  }
}

// One bend of a part, after some of the others.
data Trial { part: Part, earlier: List<Step>, step: Step }

// A part that curls has all of its bends the same way, and so often hits itself.
fn draw_trial(edit rng: Rng, curls: Bool) -> Trial {
  count = rng.between(if curls { 3 } else { 1 }, 8)
  (longest, way) = (if rng.chance(0.5) { 50 } else { 120 }, if rng.chance(0.5) { 1 } else { -1 })
  part = Part {
    flanges: List.filled_by<Length>(count + 1, _ => rng.between(20, longest)),
    bends: List.filled_by<Angle>(count, _ => {
      size = if rng.chance(0.4) {
        90
      } else {
        rng.between(if curls { 60 } else { 1 }, 135)
      }

      size * if curls or rng.chance(0.5) { way } else { -way }
    }),
  }

  var steps = List.filled_by(count, i => {
    up: sequence.Face = if part.bends[i] > 0 { :top } else { :bottom }
    step(i + 1, up, SheetEnd.all[rng.below(2)], Punch.all[rng.below(3)])
  })

  rng.shuffle(edit steps)
  made = rng.between(if curls { 2 } else { 0 }, count - 1)
  Trial { part, earlier: steps[..made], step: steps[made] }
}

// Compares the sheet and its collisions at every degree, and then what the judge makes of them.
// Returns the model's hits at each degree.
fn compare_with_model(trial: Trial) -> List<List<Overlap>> {
  Trial { part, earlier, step: last } = trial
  var hits = List<List<Overlap>>()
  for swing in 0..=part.bends[last.bend - 1].abs() {
    (real, modeled) =
      (profile(part, earlier, last, swing), swing_model.sheet(part, earlier, last, swing))
    expect real.size == modeled.size
    for at, point in real { expect is_at(point, modeled[at]) }

    // It takes an overlap of 0.05 mm, and one that's within rounding of that may go either way.
    found = collisions_at(part, earlier, last, swing)
    expected = swing_model.overlaps(part, earlier, last, swing).filter(it => {
      if (it.depth - 0.05).abs() < rounding_mm { found.has(it.between) } else { it.depth > 0.05 }
    })

    expect found == expected.map(it => it.between)
    hits.push(expected)
  }

  first_hit = hits.find_where(it => not it.is_empty())
  expect judge.find_fault(part, earlier, last) == first_hit.map(swing => {
    judge.Fault.strike(judge.Strike { swing, collisions: hits[swing].map(it => it.between) })
  })

  hits
}

test "a swing agrees with the model" (seed: u64, curls: Bool) {
  var rng = random.new(seed)
  _ = compare_with_model(draw_trial(edit rng, curls))
}

// Lengthens flanges at random, up to the longest sheet that's allowed.
fn stretched(edit rng: Rng, part: Part) -> Part {
  var flanges = copy part.flanges
  for _ in 0..3 {
    at = rng.below(flanges.size)
    flanges[at] = min(flanges[at] + rng.between(0, min(500, 1_100 - flanges.sum())), 400)
  }

  Part { ..part, flanges }
}

test "swings of long sheets agree with the model" {
  set_time_limit(120s)
  var rng = random.new(2), clear = 0
  for round in 0..300 {
    trial = draw_trial(edit rng, round % 2 == 0)
    hits = compare_with_model(Trial { ..trial, part: stretched(edit rng, trial.part) })
    if hits.all(it => it.is_empty()) { clear += 1 }
  }

  expect clear >= 10
}

fn kind(hit: Overlap) -> Text {
  match hit.between {
    :with_tool(_, tool) => tool.name
    :with_itself(_, _) => "sheet"
  }
}

// The seed is fixed, so that the test can say how much it has seen. A sheet that closes on itself
// meets the punch or the ram on the way, so only the later degrees of a swing show that.
test "swings agree with the model, for every kind of hit" {
  set_time_limit(120s)
  var rng = random.new(1), seen = Map<Text, Int>()
  for round in 0..1_000 {
    hits = compare_with_model(draw_trial(edit rng, round % 2 == 0))
    if hits.any(found => found.any(it => it.is_buried)) { seen.increment("buried") }
    meets_itself = hits.map(found => found.any(it => it.between is :with_itself(_, _)))
    if meets_itself.has(true) and not meets_itself[0] { seen.increment("closes on itself") }

    // A kind of hit counts if it's the only one that fails the bend.
    first = hits.first_where(it => not it.is_empty())
    kinds = if first is some(found) { Set.of(found.map(kind)).keys() } else { ["clear"] }
    if kinds is [only] { seen.increment(only) }
  }

  for name in Tool.all.map(it => it.name) + ["sheet", "closes on itself", "buried", "clear"] {
    expect (seen.get(name) else 0) >= 5
  }
}
