import random { Rng }
import ./part { Angle, Length }
import ./reader { flaws, numbers_in }
import ./samples { deep_channel, step, zed }

test "a side view has the sheet, with y running down, and its labels" {
  picture = side_view(zed()).xml()
  expect picture.contains(`points="0,0 400,0 400,-400 800,-400"`)
  expect picture.count(">40<") == 3 and picture.count(">90°<") == 2
  expect picture.contains(">start<") and picture.contains(">2<")
}

test "any side view can be read" (part: Part) { expect flaws(side_view(part).xml(), part) == [] }

// Generated parts are mostly roomy. These have short flanges, and some curl up or fold back.
fn cramped_part(edit rng: Rng) -> Part {
  (bend_count, spread, leaning) = (1 + rng.below(8), [1, 11, 31, 101][rng.below(4)], rng.float())
  step = [1, 15, 45][rng.below(3)]
  Part {
    flanges: List.filled_by<Length>(bend_count + 1, _ => 20 + rng.below(spread)),
    bends: List.filled_by<Angle>(bend_count, _ => {
      angle = step * (1 + rng.below(135 / step))
      if rng.chance(leaning) { angle } else { -angle }
    }),
  }
}

test "so can those of 3,000 cramped parts" {
  set_time_limit(120s)
  var rng = random.new(1)
  for _ in 0..3_000 {
    part = cramped_part(edit rng)
    expect (part, flaws(side_view(part).xml(), part)) == (part, [])
  }
}

test "a line doesn't seem to begin at a label that it passes" {
  part = each(
    Part { flanges: [21, 24, 30, 21], bends: [105, 120, 105] },
    Part { flanges: [37, 26, 46, 49, 21, 22, 35], bends: [-112, -107, -84, -74, -3, -112] },
  )

  picture = side_view(part).xml()
  expect picture.contains("<line") and flaws(picture, part) == []
}

test "a part that has room for its labels needs no lines" {
  expect not side_view(each(zed(), deep_channel())).xml().contains("<line")
}

test "the swings stop at the first collision, whose flange is red" {
  picture = swings(deep_channel(), [step(1), step(2), step(1)]).xml()
  expect picture.count(">Clear<") == 1 and picture.contains(">Collision at 67°<")
  expect picture.count(`stroke="#d62828"`) == 1 and not picture.contains(">3. Bend")
}

test "any steps can be drawn" (part: Part, steps: sequence.Steps) {
  expect swings(part, steps).xml().contains(">1. Bend {steps[0].bend},")
  expect side_view(part).xml().count("<circle") == part.bends.size
}

// A part of a picture, in the units of the `svg` element that it's in.
data Area { left: Int, top: Int, right: Int, bottom: Int }

fn area(numbers: [Int]) -> Area {
  [x, y, width, height] = numbers else panic("an area has four numbers")
  Area { left: x, top: y, right: x + width, bottom: y + height }
}

fn Area.holds(self, other: Area) -> Bool {
  @left <= other.left and other.right <= @right and @top <= other.top and other.bottom <= @bottom
}

fn Area.overlaps(self, other: Area) -> Bool {
  @left < other.right and other.left < @right and @top < other.bottom and other.top < @bottom
}

// An `svg` element shows only what's in its `view`.
data Window { view: Area, contents: List<Area> = [] }

// Whether all of every line can be seen: no window cuts it off, and no rectangle is painted over
// it.
fn shows_every_line(picture: Html) -> Bool {
  var windows = List<Window>()
  for tag in picture.xml().split('<') {
    name = tag.cut(' ').0
    if name.starts_with("/svg") { _ = windows.pop() }
    if edit windows.last() is some(window) {
      if name == "rect" or name == "svg" {
        covered = area(numbers_in(tag, ["x", "y", "width", "height"]))
        if window.contents.any(it => it.overlaps(covered)) { return false }
        if name == "svg" { window.contents.push(covered) }
      } else if name == "polyline" {
        width = numbers_in(tag, ["stroke-width"])[0]
        for corner in numbers_in(tag, ["points"]).chunks(2) {
          window.contents.push(area([corner[0] - width / 2, corner[1] - width / 2, width, width]))
        }
      }

      if not window.contents.all(it => window.view.holds(it)) { return false }
    }

    if name == "svg" {
      windows.push(Window { view: area(numbers_in(tag, ["viewBox"])) })
    }
  }

  true
}

test "a collision far below the die is in the picture" {
  expect shows_every_line(swings(deep_channel(), [step(1), step(2)]))

  // The designer made this part. Its first flange meets the frame 234 mm below the die.
  long = Part { flanges: [60, 100, 60, 60, 35, 20, 45], bends: [90, -90, 90, -90, 90, 45] }
  picture = swings(long, [step(4, :bottom, :end), step(5)])
  expect picture.xml().contains(">Collision at 55°<")
  expect shows_every_line(picture)
}

// The bends are made in the order of `turns`, and `made` says how many come before the one shown.
test "every picture shows the whole sheet" (
  part: Part,
  turns: [u8; 8],
  made: u8,
  into_machine: sequence.SheetEnd,
  punch: Punch,
) {
  steps = List
    .filled_by(part.bends.size, i => {
      step(i + 1, judge.inside_face(part.bends[i]), into_machine, punch)
    })
    .sorted_by(it => turns[it.bend - 1])
  at = Int(made) % steps.size
  fault = judge.find_fault(part, steps[..at], steps[at])
  expect shows_every_line(panels([step_panel(part, steps[..at], steps[at], fault)]))
  expect shows_every_line(swings(part, steps))
  expect shows_every_line(side_view(part))
}
