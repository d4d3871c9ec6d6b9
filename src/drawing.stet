// SVG pictures of a part. Their unit is a tenth of a millimeter, and their y runs down.
import markup
import ./geometry { Point, microns_per_mm }
import ./part { Part }

const steel = "#33414f"
const top_face_color = "#e8890c"

fn x_of(point: Point) -> Int { point.x / 100 }

fn y_of(point: Point) -> Int { -point.y / 100 }

fn path(points: [Point]) -> Text { points.map(it => "{x_of(it)},{y_of(it)}").join(" ") }

fn line(points: [Point], color: Str, width: Int) -> Html {
  """
    <polyline points="{path(points)}" fill="none" stroke="{color}" stroke-width="{width}" stroke-linejoin="round"/>
    """
}

// Text that's centered on a point.
fn label(at: Point, text: Str, size: Int, color: Str = steel) -> Html {
  """
    <text x="{x_of(at)}" y="{y_of(at) + size / 3}" font-size="{size}" fill="{color}" text-anchor="middle">{text}</text>
    """
}

fn document(left: Int, top: Int, width: Int, height: Int, content: [Html]) -> Html {
  """
    <svg xmlns="http://www.w3.org/2000/svg" viewBox="{left} {top} {width} {height}" font-family="sans-serif">
    <rect x="{left}" y="{top}" width="{width}" height="{height}" fill="#fbfaf6"/>
    {Html.join(content)}</svg>
    """
}

// A right angle to the left, which on a side view is the way that the top face looks.
const leftward = 180

// The finished part, with each flange's length, and each bend's number and angle.
pub fn side_view(part: Part) -> Html {
  points = part.side_view()
  var metal: List<Html> = [line(points, steel, 20)], labels = List<Html>(), direction = 0
  for at, length in part.flanges {
    if at > 0 {
      angle = part.bends[at - 1]
      outward = direction + angle - angle.sign() * leftward
      labels.push(bend_label(points[at], outward, at, angle))
      direction += 2 * angle
    }

    top_face = points[at..at + 2].map(it => it.toward(direction + leftward, 900))
    metal.push(line(top_face, top_face_color, 8))
    middle = points[at].toward(direction, length * microns_per_mm / 2)
    labels.push(label(middle.toward(direction + leftward, 5_000), "{length}", 36))
  }

  labels.push(label(points[0].toward(2 * leftward, 7_000), "start", 36))
  labels.push(label(points[points.size - 1].toward(direction, 7_000), "end", 36))

  (xs, ys) = (points.map(x_of).sorted(), points.map(y_of).sorted())
  (left, right) = (xs[0] - 250, xs[xs.size - 1] + 250)
  (top, bottom) = (ys[0] - 250, ys[ys.size - 1] + 250)
  caption = Point { x: (left + right) * 50, y: -(bottom - 30) * 100 }
  labels.push(label(caption, "Lengths are in mm. The top face is orange.", 28))
  document(left, top, right - left, bottom - top + 20, metal + labels)
}

fn bend_label(corner: Point, outward: Int, number: Int, angle: Int) -> Html {
  center = corner.toward(outward, 6_000)
  """
    <circle cx="{x_of(center)}" cy="{y_of(center)}" r="30" fill="{steel}"/>
    {label(center, "{number}", 40, "white")}{label(corner.toward(outward, 14_000), "{angle.abs()}°", 32)}
    """
}
