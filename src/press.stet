// Where the sheet lies at one moment of a bend, and what it hits there.
import ./geometry { BoundingBox, Microns, Point, Segment, microns_per_mm }
import ./machine { Obstacle, Swing, Tool, half_thickness }
import ./part { Part }
import ./sequence { BendNumber, BendSet, Step, has_bend }

// The sheet rests on the die and the punch rests on the sheet, so touching can't be a hit. It takes
// an overlap of more than this many micrometers, which is far more than rounding can cause.
const allowance = 50

const tool_gap = half_thickness - allowance
const sheet_gap = 2 * half_thickness - allowance

// Flanges are numbered from 1, so bend n joins flanges n and n + 1.
pub type Collision = with_tool(flange: Int, tool: Tool) | with_itself(flange: Int, other: Int)

// The middle line of the sheet, from its start to its end, once `step` has swung this far. Only the
// bends of the `earlier` steps have been made, and the others are still flat.
pub fn profile(part: Part, earlier: [Step], step: Step, swing: Swing) -> List<Point> {
  require step.bend <= part.bends.size

  lay_out(part, sequence.bends_made(earlier), step, swing)
}

fn lay_out(part: Part, made: BendSet, step: Step, swing: Swing) -> List<Point> {
  require step.bend <= part.bends.size

  // Each side is laid out from the punch as if it lay toward the operator.
  var points = List.filled(part.flanges.size + 1, machine.bend_point(swing))
  var direction: Int = swing
  for at in step.bend..part.flanges.size {
    direction += upward_turn(part, made, step, at)
    points[at + 1] = points[at].toward(direction, part.flanges[at] * microns_per_mm)
  }

  direction = swing
  for at in reverse 1..step.bend + 1 {
    direction += upward_turn(part, made, step, at)
    points[at - 1] = points[at].toward(direction, part.flanges[at - 1] * microns_per_mm)
  }

  for at, edit point in points {
    is_behind = if step.into_machine is :start { at < step.bend } else { at > step.bend }
    if is_behind { point.x = -point.x }
  }

  points
}

// How far an earlier step has turned the sheet at `bend`, in half degrees toward the punch's side.
fn upward_turn(part: Part, made: BendSet, step: Step, bend: BendNumber) -> Int {
  if not has_bend(made, bend) { return 0 }
  2 * part.bends[bend - 1] * if step.up is :top { 1 } else { -1 }
}

// The sheet is 2 mm thick, and a hit is an overlap of more than 0.05 mm with a tool, or with a
// flange that isn't joined to this one. Of two flanges that hit, the earlier is named first.
pub spec fn is_hit(sheet: [Point], obstacles: [Obstacle], collision: Collision) -> Bool {
  match collision {
    :with_tool(flange, tool) => {
      1 <= flange < sheet.size and any obstacle in obstacles {
        obstacle.tool == tool and middle_of(sheet, flange).meets(950, obstacle.outline)
      }
    }
    :with_itself(flange, other) => {
      1 <= flange
        and flange + 1 < other < sheet.size
        and middle_of(sheet, flange).is_within(1_950, middle_of(sheet, other))
    }
  }
}

spec fn middle_of(sheet: [Point], flange: Int) -> Segment {
  require 1 <= flange < sheet.size

  Segment { from: sheet[flange - 1], to: sheet[flange] }
}

// Everything that the sheet hits, once `step` has swung this far.
pub fn collisions_at(part: Part, earlier: [Step], step: Step, swing: Swing) -> List<Collision> {
  require step.bend <= part.bends.size
  claim every collision: Collision {
    result.has(collision) == is_hit(
      profile(part, earlier, step, swing),
      machine.obstacles(step.punch, swing),
      collision,
    )
  }

  collisions(profile(part, earlier, step, swing), machine.obstacles(step.punch, swing))
}

fn collisions(sheet: [Point], obstacles: [Obstacle]) -> List<Collision> {
  claim every collision: Collision { result.has(collision) == is_hit(sheet, obstacles, collision) }

  boxes = obstacles.map(it => geometry.box_around(it.outline))
  var found = List<Collision>()
  for flange in 1..sheet.size {
    invariant every collision: Collision {
      found.has(collision) == (is_hit(sheet, obstacles, collision) and collision.flange() < flange)
    }

    spec before = found
    for at, obstacle in obstacles {
      invariant every collision: Collision {
        found.has(collision)
          == (before.has(collision)
            or (collision is :with_tool(hitting, _)
              and hitting == flange
              and is_hit(sheet, obstacles[..at], collision)))
      }

      if hits_tool(sheet, flange, obstacle, boxes[at]) {
        found.push(:with_tool(flange, obstacle.tool))
      }
    }

    // The next flange is joined to this one, so it's left out.
    spec with_tools = found
    for other in flange + 2..sheet.size {
      invariant every collision: Collision {
        found.has(collision)
          == (with_tools.has(collision)
            or (collision is :with_itself(hitting, hit)
              and hitting == flange
              and hit < other
              and is_hit(sheet, obstacles, collision)))
      }

      if hits_flange(sheet, flange, other) { found.push(:with_itself(flange, other)) }
    }
  }

  found
}

spec fn Collision.flange(self) -> Int {
  match self {
    :with_tool(flange, _) | :with_itself(flange, _) => flange
  }
}

pub fn flange_line(sheet: [Point], flange: Int) -> Segment {
  Segment { from: sheet[flange - 1], to: sheet[flange] }
}

// Most flanges are nowhere near most tools, which the tool's box shows at a glance.
fn hits_tool(sheet: [Point], flange: Int, obstacle: Obstacle, box: BoundingBox) -> Bool {
  require 1 <= flange < sheet.size
  proved require every corner in obstacle.outline { box.holds(corner) }
  claim result == middle_of(sheet, flange).meets(tool_gap, obstacle.outline)

  line = flange_line(sheet, flange)
  if line.box().is_apart(tool_gap, box) {
    proof geometry.misses_what_is_boxed(line, tool_gap, box, obstacle.outline)
    return false
  }

  line.meets(tool_gap, obstacle.outline)
}

fn hits_flange(sheet: [Point], flange: Int, other: Int) -> Bool {
  flange_line(sheet, flange).is_within(sheet_gap, flange_line(sheet, other))
}
