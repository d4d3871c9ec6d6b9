// Pictures of a part and of the press. Every length is in microns, and y runs up.
import markup
import ./geometry { BoundingBox, Point, right_angle }
import ./judge { Fault }
import ./labeling { Label }
import ./machine { Obstacle, Punch, Swing }
import ./part { Part }
import ./press
import ./sequence { Step }
import ./svg

const steel = "#33414f"
const paper = "#fbfaf6"
const top_face_color = "#e8890c"
const hit_color = "#d62828"
const faint_color = "#b9c0c7"
const heading_color = "#eceae2"

const sheet_width = 2 * machine.half_thickness
const faint_width = 1_000
const hit_width = 2_600
const leader_width = 300
const start_dot_radius = 2_800

// The stripe that marks the top face, and how far it is from the middle of the sheet.
const stripe_width = 800
const stripe_offset = 900

// The room that a side view leaves round the sheet's corners, and round each label's middle.
const sheet_margin = 25_000
const label_margin_x = 10_000
const label_margin_y = 9_000

const captions = ["Lengths are in mm, and angles from flat.", "The top face is orange."]
const caption_size = 2_800
const caption_spacing = 4_000

// The captions begin a little above the foot of the margin, and the picture ends further below it.
const caption_rise = 3_000
const footer_height = 6_000

// The finished part, with each flange's length, and each bend's number and angle.
pub fn side_view(part: Part) -> Html {
  (points, labels) = (part.side_view(), labeling.labels(part))
  var shapes: List<Html> = [svg.polyline(points, steel, sheet_width)]
  for at in 0..part.flanges.size {
    // The top face looks to the left, going along the sheet.
    stripe =
      points[at..at + 2].map(it => it.toward(part.direction(at) + right_angle, stripe_offset))
    shapes.push(svg.polyline(stripe, top_face_color, stripe_width))
  }

  shapes.append(labels.map(draw_label))

  contents = box_around_all(
    points.map(it => it.box(sheet_margin, sheet_margin))
      + labels.map(it => it.center.box(label_margin_x, label_margin_y))
  )

  first_line = Point { x: (contents.low.x + contents.high.x) / 2, y: contents.low.y + caption_rise }
  for at, caption in captions {
    center = Point { ..first_line, y: first_line.y - at * caption_spacing }
    shapes.push(svg.text(center, caption, caption_size, steel))
  }

  // The first caption is the longer, and may be wider than the part.
  var view = box_around_all([contents, labeling.text_box(first_line, captions[0], caption_size)])
  view.low.y -= footer_height
  svg.document(view, paper, shapes)
}

fn box_around_all(boxes: [BoundingBox]) -> BoundingBox {
  geometry.box_around(boxes.flat_map(it => [it.low, it.high]))
}

fn draw_label(label: Label) -> Html {
  var shapes = List<Html>()
  if label.leader is some(leader) { shapes.push(svg.line(leader, steel, leader_width)) }

  is_disc = label.kind is :disc
  if is_disc {
    shapes.push(svg.circle(label.center, labeling.disc_radius, steel))
  }

  shapes.push(
    svg.text(label.center, label.text, label.kind.size, if is_disc { "white" } else { steel })
  )
  Html.join(shapes)
}

// The press is shown in panels, each of which has a square cell of a grid.
const cell_size = 400_000
const cell_padding = 5_000
const panels_per_row = 3

// A panel's own coordinates. It has a heading of two lines, over a window on the press.
const panel_box = BoundingBox {
  low: Point { x: -180_000, y: -160_000 },
  high: Point { x: 240_000, y: 260_000 },
}

const heading_foot = 214_000
const heading_box = BoundingBox { ..panel_box, low: Point { ..panel_box.low, y: heading_foot } }
const window_box = BoundingBox { ..panel_box, high: Point { ..panel_box.high, y: heading_foot } }

const title_center = Point { x: (panel_box.low.x + panel_box.high.x) / 2, y: 247_000 }
const note_center = Point { ..title_center, y: 228_000 }
const heading_text_size = 13_000

fn panels(contents: [Html]) -> Html {
  (half_cell, half_panel) = (cell_size / 2, cell_size / 2 - cell_padding)
  var placed = List<Html>()
  for at, content in contents {
    (column, row) = (at % panels_per_row, at / panels_per_row)
    center = Point { x: column * cell_size + half_cell, y: -row * cell_size - half_cell }
    placed.push(svg.inset(center.box(half_panel, half_panel), panel_box, content))
  }

  (columns, rows) = (min(contents.size, panels_per_row), contents.size.ceil_div(panels_per_row))
  grid = BoundingBox {
    low: Point { x: 0, y: -rows * cell_size },
    high: Point { x: columns * cell_size, y: 0 },
  }

  svg.document(grid, paper, placed)
}

fn panel(scene: Html, title: Str, note: Str, note_color: Str = steel) -> Html {
  """
    {svg.rectangle(panel_box, "white")}
    {scene}
    {svg.rectangle(heading_box, heading_color)}
    {svg.text(title_center, title, heading_text_size, steel)}{svg.text(note_center, note, heading_text_size, note_color)}
    """
}

// From the frame to a little further in front. With its margin, it just fills the window.
const view_margin = 10_000
const usual_view = window_box.grown_by(-view_margin)

// Shows the usual view, or draws the shapes smaller if it takes more to show all of `sheet`.
fn window(shapes: [Html], sheet: [Point] = []) -> Html {
  view = geometry.box_around([usual_view.low, usual_view.high] + sheet).grown_by(view_margin)
  svg.inset(window_box, view, Html.join(shapes))
}

fn tool_shape(obstacle: Obstacle) -> Html {
  svg.polygon(obstacle.outline, if obstacle.tool is :punch | :die { "#8fb0cf" } else { "#d3d9df" })
}

// The press with each of its punches. It never changes, so it's drawn as the program is built.
pub const machine_view = panels(Punch.all.map(punch_panel))

fn punch_panel(punch: Punch) -> Html {
  panel(idle_press(punch), "The {punch.name} punch", "The operator stands on the right.")
}

fn idle_press(punch: Punch) -> Html { window(machine.obstacles(punch, 0).map(tool_shape)) }

// A panel for each step, up to the first that fails.
pub fn swings(part: Part, steps: [Step]) -> Html {
  var contents = List<Html>()
  for at, step in steps {
    fault = judge.find_fault(part, steps[..at], step)
    contents.push(step_panel(part, steps[..at], step, fault))
    if fault is not none { break }
  }

  panels(contents)
}

fn step_panel(part: Part, earlier: [Step], step: Step, fault: Fault?) -> Html {
  title = "{earlier.size + 1}. Bend {step.bend}, {step.up.name} up, {step.into_machine.name} in, {step.punch.name} punch"
  idle = idle_press(step.punch)
  match fault {
    none => panel(scene(part, earlier, step, part.bends[step.bend - 1].abs()), title, "Clear")
    some(:strike(strike)) => {
      panel(
        scene(part, earlier, step, strike.swing),
        title,
        "Collision at {strike.swing}°",
        hit_color,
      )
    }
    some(:no_such_bend) => panel(idle, title, "The part has no such bend.", hit_color)
    some(:already_bent) => panel(idle, title, "That bend is already made.", hit_color)
    some(:wrong_face) => panel(idle, title, "It would bend the wrong way.", hit_color)
  }
}

// The sheet at one angle, over a faint copy of where it began. A dot marks its start, and a
// flange that hits is red.
fn scene(part: Part, earlier: [Step], step: Step, swing: Swing) -> Html {
  sheet = press.profile(part, earlier, step, swing)
  began = press.profile(part, earlier, step, 0)
  var shapes = machine.obstacles(step.punch, swing).map(tool_shape)
  shapes.push(svg.polyline(began, faint_color, faint_width))
  shapes.push(svg.polyline(sheet, steel, sheet_width))
  for collision in press.collisions_at(part, earlier, step, swing) {
    flanges: List<Int> = match collision {
      :with_tool(flange, _) => [flange]
      :with_itself(flange, other) => [flange, other]
    }

    for flange in flanges {
      shapes.push(svg.polyline(sheet[flange - 1..flange + 1], hit_color, hit_width))
    }
  }

  shapes.push(svg.dot(sheet[0], start_dot_radius, steel))
  window(shapes, sheet + began)
}
