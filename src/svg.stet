// SVG's elements. They take microns with y running up, as in geometry.stet. Only this module knows
// that a picture's unit is a tenth of a millimeter, and that its y runs down.
import markup
import ./geometry { BoundingBox, Microns, Point, Segment }

const microns_per_unit = 100

fn units(length: Microns) -> Int { length / microns_per_unit }

fn x_of(point: Point) -> Int { units(point.x) }

fn y_of(point: Point) -> Int { -units(point.y) }

fn path(points: [Point]) -> Text {
  var written = ""
  for point in points {
    if not written.is_empty() { written.push(' ') }
    written.add("{x_of(point)},{y_of(point)}")
  }

  written
}

// A box, in a picture's units.
data Area { left: Int, top: Int, width: Int, height: Int }

fn Area.new(box: BoundingBox) -> Area {
  (left, top) = (x_of(box.low), y_of(box.high))
  Area { left, top, width: x_of(box.high) - left, height: y_of(box.low) - top }
}

pub fn line(segment: Segment, color: Str, width: Microns) -> Html {
  Segment { from, to } = segment
  """
    <line x1="{x_of(from)}" y1="{y_of(from)}" x2="{x_of(to)}" y2="{y_of(to)}" stroke="{color}" stroke-width="{units(width)}"/>
    """
}

pub fn polyline(points: [Point], color: Str, width: Microns) -> Html {
  """
    <polyline points="{path(points)}" fill="none" stroke="{color}" stroke-width="{units(width)}" stroke-linejoin="round"/>
    """
}

pub fn polygon(outline: [Point], color: Str) -> Html {
  """
    <polygon points="{path(outline)}" fill="{color}"/>
    """
}

pub fn rectangle(box: BoundingBox, color: Str) -> Html {
  Area { left, top, width, height } = Area(box)
  """
    <rect x="{left}" y="{top}" width="{width}" height="{height}" fill="{color}"/>
    """
}

pub fn circle(center: Point, radius: Microns, color: Str) -> Html {
  """
    <circle cx="{x_of(center)}" cy="{y_of(center)}" r="{units(radius)}" fill="{color}"/>
    """
}

// It differs from `circle` only in its quotes, which keep the swings' drawings byte for byte.
pub fn dot(center: Point, radius: Microns, color: Str) -> Html {
  "<circle cx='{x_of(center)}' cy='{y_of(center)}' r='{units(radius)}' fill='{color}'/>"
}

// Text that's centered on a point, and so has its baseline a third of its size lower.
pub fn text(center: Point, words: Str, size: Microns, color: Str) -> Html {
  """
    <text x="{x_of(center)}" y="{y_of(center) + units(size) / 3}" font-size="{units(size)}" fill="{color}" text-anchor="middle">{words}</text>
    """
}

// Shows as much of the content as is in `view`, scaled to fit in `place`.
pub fn inset(place: BoundingBox, view: BoundingBox, content: Html) -> Html {
  (outer, inner) = (Area(place), Area(view))
  """
    <svg x="{outer.left}" y="{outer.top}" width="{outer.width}" height="{outer.height}" viewBox="{inner.left} {inner.top} {inner.width} {inner.height}">
    {content}</svg>
    """
}

pub fn document(view: BoundingBox, background: Str, content: [Html]) -> Html {
  Area { left, top, width, height } = Area(view)
  """
    <svg xmlns="http://www.w3.org/2000/svg" viewBox="{left} {top} {width} {height}" font-family="sans-serif">
    {rectangle(view, background)}
    {Html.join(content)}</svg>
    """
}
