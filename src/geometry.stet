// Plane geometry in whole micrometers. Nothing here rounds differently from one machine to the
// next, so a sequence that passes once always does.

pub const microns_per_mm = 1_000

// Two meters either way holds the machine and the longest sheet.
pub type Microns = Int where -2_000_000 <= it <= 2_000_000

pub data Point { x: Microns, y: Microns }

// A straight line between two points.
pub data Segment { from: Point, to: Point }

// A solid, upright rectangle, given by its lower left corner and its upper right one.
pub data BoundingBox { low: Point, high: Point }

// What `sine` and `cosine` return for 1.
pub const trig_scale = 1_000_000

type Ratio = Int where -trig_scale <= it <= trig_scale

// Directions are in half degrees, since each side of a bend swings through half of its angle.
pub const right_angle = 180

const sines: List<Ratio> = List.filled_by(4 * right_angle, rounded_sine)

fn rounded_sine(half_degrees: Int) -> Ratio {
  exact = (F64(half_degrees) / 2.0).to_radians().sin() * F64(trig_scale)
  exact.round().to_int(-trig_scale, trig_scale) else panic("a sine is between -1 and 1")
}

pub fn sine(half_degrees: Int) -> Ratio { sines[half_degrees.floor_mod(4 * right_angle)] }

pub fn cosine(half_degrees: Int) -> Ratio { sine(half_degrees + right_angle) }

// The point that's `distance` away, in a direction measured counterclockwise from the x axis.
pub fn Point.toward(self, half_degrees: Int, distance: Microns) -> Point {
  Point {
    x: @x + distance * cosine(half_degrees) / trig_scale,
    y: @y + distance * sine(half_degrees) / trig_scale,
  }
}

fn Point.squared_distance(self, other: Point) -> Int {
  (@x - other.x) * (@x - other.x) + (@y - other.y) * (@y - other.y)
}

// This and the other distances are rounded down.
pub fn Point.distance_to(self, other: Point) -> Int { @squared_distance(other).isqrt() }

fn Segment.squared_length(self) -> Int { @from.squared_distance(@to) }

// The point's distance to the left of the segment's line, times the segment's length.
fn Segment.offset(self, point: Point) -> Int {
  (@to.x - @from.x) * (point.y - @from.y) - (@to.y - @from.y) * (point.x - @from.x)
}

fn Segment.separates(self, a: Point, b: Point) -> Bool { @offset(a).sign() * @offset(b).sign() < 0 }

// The end that's nearest to the point, or none if somewhere between the ends is nearer.
fn Segment.nearest_end(self, point: Point) -> Point? {
  along = (@to.x - @from.x) * (point.x - @from.x) + (@to.y - @from.y) * (point.y - @from.y)
  if along <= 0 { @from } else if along >= @squared_length() { @to } else { none }
}

// Whether the segment comes closer than `gap` to the point. Unlike `distance_to`, this is exact.
pub fn Segment.passes_within(self, gap: Microns, point: Point) -> Bool {
  if @nearest_end(point) is some(end) { return end.squared_distance(point) < gap * gap }

  offset = i128(@offset(point))
  offset * offset < i128(gap * gap) * i128(@squared_length())
}

pub fn Segment.distance_to(self, point: Point) -> Int {
  if @nearest_end(point) is some(end) { return end.distance_to(point) }

  @offset(point).abs() / @squared_length().isqrt()
}

// The box that's centered here.
pub fn Point.box(self, half_width: Microns, half_height: Microns) -> BoundingBox {
  BoundingBox {
    low: Point { x: @x - half_width, y: @y - half_height },
    high: Point { x: @x + half_width, y: @y + half_height },
  }
}

// The smallest box that holds the segment.
pub fn Segment.box(self) -> BoundingBox {
  BoundingBox {
    low: Point { x: min(@from.x, @to.x), y: min(@from.y, @to.y) },
    high: Point { x: max(@from.x, @to.x), y: max(@from.y, @to.y) },
  }
}

pub fn BoundingBox.grown_by(self, margin: Microns) -> BoundingBox {
  BoundingBox {
    low: Point { x: @low.x - margin, y: @low.y - margin },
    high: Point { x: @high.x + margin, y: @high.y + margin },
  }
}

// It's 0 from inside the box.
pub fn Point.distance_to_box(self, box: BoundingBox) -> Int {
  @distance_to(Point { x: @x.clamp(box.low.x, box.high.x), y: @y.clamp(box.low.y, box.high.y) })
}

pub fn Segment.distance_to_box(self, box: BoundingBox) -> Int {
  rising = Segment { from: box.low, to: box.high }
  falling = Segment {
    from: Point { ..box.low, y: box.high.y },
    to: Point { ..box.high, y: box.low.y },
  }

  // A segment that goes right through the box crosses one of its diagonals.
  if @is_within(1, rising) or @is_within(1, falling) { return 0 }

  var least = min(@from.distance_to_box(box), @to.distance_to_box(box))
  for corner in [rising.from, rising.to, falling.from, falling.to] {
    least = min(least, @distance_to(corner))
  }

  least
}

// Whether an upright or a level strip that's `gap` wide fits between the boxes.
pub fn BoundingBox.is_apart(self, gap: Microns, other: BoundingBox) -> Bool {
  @low.x - other.high.x >= gap
    or other.low.x - @high.x >= gap
    or @low.y - other.high.y >= gap
    or other.low.y - @high.y >= gap
}

// Whether the segments cross, or come closer than `gap` anywhere.
pub fn Segment.is_within(self, gap: Microns, other: Segment) -> Bool {
  require gap > 0

  // Most pairs are far apart, and this settles them without multiplying.
  if @box().is_apart(gap, other.box()) { return false }

  (@separates(other.from, other.to) and other.separates(@from, @to))
    or @passes_within(gap, other.from)
    or @passes_within(gap, other.to)
    or other.passes_within(gap, @from)
    or other.passes_within(gap, @to)
}

// Whether the segment comes closer than `gap` to the solid shape that has this outline. One that
// stays clear of the outline is wholly inside or wholly outside, so either end tells which.
pub fn Segment.meets(self, gap: Microns, outline: [Point]) -> Bool {
  require gap > 0
  claim result
    == (@from.is_inside(outline)
      or any at in 0..outline.size { @is_within(gap, edge(outline, at)) })

  for at in 0..outline.size {
    if @is_within(gap, edge(outline, at)) { return true }
  }

  @from.is_inside(outline)
}

// The edge of an outline that ends at its corner `at`. The last corner joins the first.
fn edge(outline: [Point], at: Int) -> Segment {
  Segment { from: outline[if at == 0 { outline.size - 1 } else { at - 1 }], to: outline[at] }
}

// A ray that leaves a point inside an outline crosses it an odd number of times. A point that's on
// the outline may count as either.
fn Point.is_inside(self, outline: [Point]) -> Bool {
  claim result
    == (range_list(0, outline.size).count(at => edge(outline, at).passes_right_of(self)) % 2 == 1)

  var is_odd = false
  for at in 0..outline.size {
    if edge(outline, at).passes_right_of(self) { is_odd = not is_odd }
  }

  is_odd
}

// An end that's level with the point counts as below it, so a corner isn't crossed twice.
fn Segment.passes_right_of(self, point: Point) -> Bool {
  rises_past = @to.y > point.y
  rises_past != (@from.y > point.y) and rises_past == (@offset(point) > 0)
}

// The smallest box that holds the outline.
pub fn box_around(outline: [Point]) -> BoundingBox {
  claim every corner in outline { result.holds(corner) }

  var low = outline.first() else Point { x: 0, y: 0 }
  var high = low
  for corner in outline {
    low = Point { x: min(low.x, corner.x), y: min(low.y, corner.y) }
    high = Point { x: max(high.x, corner.x), y: max(high.y, corner.y) }
  }

  BoundingBox { low, high }
}

pub spec fn BoundingBox.holds(self, point: Point) -> Bool {
  @low.x <= point.x <= @high.x and @low.y <= point.y <= @high.y
}

// A segment that's apart from a shape's box can't meet the shape.
pub proof fn misses_what_is_boxed(line: Segment, gap: Microns, box: BoundingBox, outline: [Point]) {
  require gap > 0, line.box().is_apart(gap, box), every corner in outline { box.holds(corner) }
  claim not line.meets(gap, outline)

  if outline.size > 0 {
    crossings_from_outside(line.from, box, outline, outline.size)
  }
}

// From the left of the box, a ray crosses every edge that passes its level. From any other side, it
// crosses none.
proof fn crossings_from_outside(point: Point, box: BoundingBox, outline: [Point], edges: Int) {
  require not box.holds(point), every corner in outline { box.holds(corner) }
  require 0 <= edges <= outline.size, outline.size > 0
  decreases edges
  claim (range_list(0, edges).count(at => edge(outline, at).passes_right_of(point)) % 2 == 1)
    == (point.x < box.low.x
      and edges > 0
      and (outline[edges - 1].y > point.y) != (outline[outline.size - 1].y > point.y))

  if edges > 0 {
    crossings_from_outside(point, box, outline, edges - 1)
    crossing_from_outside(point, box, edge(outline, edges - 1))
  }
}

proof fn crossing_from_outside(point: Point, box: BoundingBox, side: Segment) {
  require not box.holds(point), box.holds(side.from), box.holds(side.to)
  claim side.passes_right_of(point)
    == (point.x < box.low.x and (side.from.y > point.y) != (side.to.y > point.y))

  // So the offset has the sign of the ends' distances to the right, weighted by their heights.
  prove side.offset(point)
    == (side.to.x - point.x) * (point.y - side.from.y)
      + (side.from.x - point.x) * (side.to.y - point.y)
}
