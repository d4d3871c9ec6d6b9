// SVG pictures of a part and of the press. Their unit is a tenth of a millimeter, and their y runs
// down.
import markup
import ./geometry { BoundingBox, Point, Segment, right_angle }
import ./judge { Fault }
import ./labeling { Label }
import ./machine { Obstacle, Punch, Swing }
import ./part { Part }
import ./press
import ./sequence { Step }

const steel = "#33414f"
const top_face_color = "#e8890c"
const hit_color = "#d62828"

fn x_of(point: Point) -> Int { point.x / 100 }

fn y_of(point: Point) -> Int { -point.y / 100 }

fn path(points: [Point]) -> Text { points.map(it => "{x_of(it)},{y_of(it)}").join(" ") }

fn line(points: [Point], color: Str, width: Int) -> Html {
  """
    <polyline points="{path(points)}" fill="none" stroke="{color}" stroke-width="{width}" stroke-linejoin="round"/>
    """
}

// Text that's centered on a point.
fn label(at: Point, text: Str, size: Int, color: Str = steel) -> Html {
  """
    <text x="{x_of(at)}" y="{y_of(at) + size / 3}" font-size="{size}" fill="{color}" text-anchor="middle">{text}</text>
    """
}

fn document(left: Int, top: Int, width: Int, height: Int, content: [Html]) -> Html {
  """
    <svg xmlns="http://www.w3.org/2000/svg" viewBox="{left} {top} {width} {height}" font-family="sans-serif">
    <rect x="{left}" y="{top}" width="{width}" height="{height}" fill="#fbfaf6"/>
    {Html.join(content)}</svg>
    """
}

const captions = ["Lengths are in mm, and angles from flat.", "The top face is orange."]
const caption_size = 28

// The finished part, with each flange's length, and each bend's number and angle.
pub fn side_view(part: Part) -> Html {
  (points, labels) = (part.side_view(), labeling.labels(part))
  var shapes: List<Html> = [line(points, steel, 20)]
  for at in 0..part.flanges.size {
    // The top face looks to the left, going along the sheet.
    top_face = points[at..at + 2].map(it => it.toward(part.direction(at) + right_angle, 900))
    shapes.push(line(top_face, top_face_color, 8))
  }

  shapes.append(labels.map(draw_label))

  // There's a margin round the sheet and each label. The captions go at its foot, and may be wider.
  contents = geometry.box_around(
    corners(
      points.map(it => it.box(25_000, 25_000)) + labels.map(it => it.center.box(10_000, 9_000))
    )
  )

  caption = Point { x: (contents.low.x + contents.high.x) / 2, y: contents.low.y + 3_000 }
  shapes.push(label(caption, captions[0], caption_size))
  shapes.push(label(caption.toward(-right_angle, 4_000), captions[1], caption_size))

  widest = labeling.text_box(caption, captions[0], caption_size * 100)
  view = geometry.box_around(corners([contents, widest]))
  (left, top) = (x_of(view.low), y_of(view.high))
  document(left, top, x_of(view.high) - left, y_of(view.low) - top + 60, shapes)
}

fn corners(boxes: [BoundingBox]) -> List<Point> { boxes.flat_map(it => [it.low, it.high]) }

fn draw_label(placed: Label) -> Html {
  (center, size) = (placed.center, placed.kind.size / 100)
  var shapes = List<Html>()
  if placed.leader is some(Segment { from, to }) {
    shapes.push("""
      <line x1="{x_of(from)}" y1="{y_of(from)}" x2="{x_of(to)}" y2="{y_of(to)}" stroke="{steel}" stroke-width="3"/>
      """)
  }

  if placed.kind is :disc {
    shapes.push("""
      <circle cx="{x_of(center)}" cy="{y_of(center)}" r="{labeling.disc_radius / 100}" fill="{steel}"/>
      """)
  }

  shapes.push(label(center, placed.text, size, if placed.kind is :disc { "white" } else { steel }))
  Html.join(shapes)
}

// Each panel has a window on the press, with two lines of text above it.
const panel_size = 4_000
const panels_per_row = 3

fn panels(contents: [Html]) -> Html {
  var placed = List<Html>()
  for at, content in contents {
    (x, y) = (at % panels_per_row * panel_size, at / panels_per_row * panel_size)
    placed.push("""
      <svg x="{x + 50}" y="{y + 50}" width="{panel_size - 100}" height="{panel_size - 100}" viewBox="-1800 -2600 4200 4200">
      {content}</svg>
      """)
  }

  width = min(contents.size, panels_per_row) * panel_size
  document(0, 0, width, contents.size.ceil_div(panels_per_row) * panel_size, placed)
}

fn panel(scene: Html, title: Str, note: Str, note_color: Str = steel) -> Html {
  """
    <rect x="-1800" y="-2600" width="4200" height="4200" fill="white"/>
    {scene}
    <rect x="-1800" y="-2600" width="4200" height="460" fill="#eceae2"/>
    {label(Point { x: 30_000, y: 247_000 }, title, 130)}{label(Point { x: 30_000, y: 228_000 }, note, 130, note_color)}
    """
}

// From the frame to a little further in front.
const usual_view: List<Point> = [
  Point { x: -170_000, y: -150_000 },
  Point { x: 230_000, y: 204_000 },
]

const view_margin = 100

// Shows the usual view, or draws the shapes smaller if it takes more to show all of `sheet`.
fn window(shapes: [Html], sheet: [Point] = []) -> Html {
  box = geometry.box_around(usual_view + sheet)
  (left, right) = (x_of(box.low) - view_margin, x_of(box.high) + view_margin)
  (top, bottom) = (y_of(box.high) - view_margin, y_of(box.low) + view_margin)
  """
    <svg x="-1800" y="-2140" width="4200" height="3740" viewBox="{left} {top} {right - left} {bottom - top}">
    {Html.join(shapes)}</svg>
    """
}

fn tool_shape(obstacle: Obstacle) -> Html {
  color = if obstacle.tool is :punch | :die { "#8fb0cf" } else { "#d3d9df" }
  """
    <polygon points="{path(obstacle.outline)}" fill="{color}"/>
    """
}

// The press with each of its punches.
pub fn machine_view() -> Html {
  panels(Punch.all.map(punch => {
    tools = window(machine.obstacles(punch, 0).map(tool_shape))
    panel(tools, "The {punch.name} punch", "The operator stands on the right.")
  }))
}

// A panel for each step, up to the first that fails.
pub fn swings(part: Part, steps: [Step]) -> Html {
  var contents = List<Html>()
  for at, step in steps {
    fault = judge.find_fault(part, steps[..at], step)
    contents.push(step_panel(part, steps[..at], step, fault))
    if fault is not none { break }
  }

  panels(contents)
}

fn step_panel(part: Part, earlier: [Step], step: Step, fault: Fault?) -> Html {
  title = "{earlier.size + 1}. Bend {step.bend}, {step.up.name} up, {step.into_machine.name} in, {step.punch.name} punch"
  idle = window(machine.obstacles(step.punch, 0).map(tool_shape))
  match fault {
    none => panel(scene(part, earlier, step, part.bends[step.bend - 1].abs()), title, "Clear")
    some(:strike(strike)) => {
      panel(
        scene(part, earlier, step, strike.swing),
        title,
        "Collision at {strike.swing}°",
        hit_color,
      )
    }
    some(:no_such_bend) => panel(idle, title, "The part has no such bend.", hit_color)
    some(:already_bent) => panel(idle, title, "That bend is already made.", hit_color)
    some(:wrong_face) => panel(idle, title, "It would bend the wrong way.", hit_color)
  }
}

// The sheet at one angle, over a faint copy of where it began. A dot marks its start, and a
// flange that hits is red.
fn scene(part: Part, earlier: [Step], step: Step, swing: Swing) -> Html {
  sheet = press.profile(part, earlier, step, swing)
  began = press.profile(part, earlier, step, 0)
  var shapes = machine.obstacles(step.punch, swing).map(tool_shape)
  shapes.push(line(began, "#b9c0c7", 10))
  shapes.push(line(sheet, steel, 20))
  for collision in press.collisions_at(part, earlier, step, swing) {
    flanges: List<Int> = match collision {
      :with_tool(flange, _) => [flange]
      :with_itself(flange, other) => [flange, other]
    }

    for flange in flanges {
      shapes.push(line(sheet[flange - 1..flange + 1], hit_color, 26))
    }
  }

  shapes.push("<circle cx='{x_of(sheet[0])}' cy='{y_of(sheet[0])}' r='28' fill='{steel}'/>")
  window(shapes, sheet + began)
}
