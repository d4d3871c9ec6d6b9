// Plane geometry in whole micrometers. Nothing here rounds differently from one machine to the
// next, so a sequence that passes once always does.

pub const microns_per_mm = 1_000

// Two meters either way holds the machine and the longest sheet.
pub type Microns = Int where -2_000_000 <= it <= 2_000_000

pub data Point { x: Microns, y: Microns }
pub data Segment { from: Point, to: Point }

// What `sine` and `cosine` return for 1.
pub const trig_scale = 1_000_000

type Ratio = Int where -trig_scale <= it <= trig_scale

// Directions are in half degrees, since each side of a bend swings through half of its angle.
const quarter_turn = 180
const sines: List<Ratio> = List.filled_by(4 * quarter_turn, rounded_sine)

fn rounded_sine(half_degrees: Int) -> Ratio {
  exact = (F64(half_degrees) / 2.0).to_radians().sin() * F64(trig_scale)
  exact.round().to_int(-trig_scale, trig_scale) else panic("a sine is between -1 and 1")
}

pub fn sine(half_degrees: Int) -> Ratio { sines[half_degrees.floor_mod(4 * quarter_turn)] }

pub fn cosine(half_degrees: Int) -> Ratio { sine(half_degrees + quarter_turn) }

// The point that's `distance` away, in a direction measured counterclockwise from the x axis.
pub fn Point.toward(self, half_degrees: Int, distance: Microns) -> Point {
  Point {
    x: @x + distance * cosine(half_degrees) / trig_scale,
    y: @y + distance * sine(half_degrees) / trig_scale,
  }
}

fn Point.squared_distance(self, other: Point) -> Int {
  (@x - other.x) * (@x - other.x) + (@y - other.y) * (@y - other.y)
}

// The point's distance to the left of the segment's line, times the segment's length.
fn Segment.offset(self, point: Point) -> Int {
  (@to.x - @from.x) * (point.y - @from.y) - (@to.y - @from.y) * (point.x - @from.x)
}

fn Segment.separates(self, a: Point, b: Point) -> Bool { @offset(a).sign() * @offset(b).sign() < 0 }

fn Segment.passes_within(self, gap: Microns, point: Point) -> Bool {
  squared_length = @from.squared_distance(@to)
  along = (@to.x - @from.x) * (point.x - @from.x) + (@to.y - @from.y) * (point.y - @from.y)
  if along <= 0 { return @from.squared_distance(point) < gap * gap }
  if along >= squared_length { return @to.squared_distance(point) < gap * gap }

  offset = i128(@offset(point))
  offset * offset < i128(gap * gap) * i128(squared_length)
}

// Rounded down.
pub fn Segment.distance_to(self, point: Point) -> Int {
  squared_length = @from.squared_distance(@to)
  along = (@to.x - @from.x) * (point.x - @from.x) + (@to.y - @from.y) * (point.y - @from.y)
  if along <= 0 { return @from.squared_distance(point).isqrt() }
  if along >= squared_length { return @to.squared_distance(point).isqrt() }

  @offset(point).abs() / squared_length.isqrt()
}

// The rising diagonal of an upright box that's centered here.
pub fn Point.box(self, half_width: Microns, half_height: Microns) -> Segment {
  Segment {
    from: Point { x: @x - half_width, y: @y - half_height },
    to: Point { x: @x + half_width, y: @y + half_height },
  }
}

// The distance to the solid box that has this rising diagonal.
pub fn Segment.distance_to_box(self, box: Segment) -> Int {
  falling = Segment {
    from: Point { ..box.from, y: box.to.y },
    to: Point { ..box.to, y: box.from.y },
  }

  if @is_within(1, box) or @is_within(1, falling) { return 0 }

  var least = Int.max_value()
  for corner in [box.from, box.to, falling.from, falling.to] {
    least = min(least, @distance_to(corner))
  }

  for end in [@from, @to] {
    nearest = Point { x: end.x.clamp(box.from.x, box.to.x), y: end.y.clamp(box.from.y, box.to.y) }
    least = min(least, end.squared_distance(nearest).isqrt())
  }

  least
}

// Whether an upright or a level strip that's `gap` wide fits between the segments.
pub fn Segment.is_apart(self, gap: Microns, other: Segment) -> Bool {
  min(@from.x, @to.x) - max(other.from.x, other.to.x) >= gap
    or min(other.from.x, other.to.x) - max(@from.x, @to.x) >= gap
    or min(@from.y, @to.y) - max(other.from.y, other.to.y) >= gap
    or min(other.from.y, other.to.y) - max(@from.y, @to.y) >= gap
}

// Whether the segments cross, or come closer than `gap` anywhere.
pub fn Segment.is_within(self, gap: Microns, other: Segment) -> Bool {
  require gap > 0

  // Most pairs are far apart, and this settles them without multiplying.
  if @is_apart(gap, other) { return false }

  (@separates(other.from, other.to) and other.separates(@from, @to))
    or @passes_within(gap, other.from)
    or @passes_within(gap, other.to)
    or other.passes_within(gap, @from)
    or other.passes_within(gap, @to)
}

// Whether the segment comes closer than `gap` to the solid shape that has this outline. One that
// stays clear of the outline is wholly inside or wholly outside, so either end tells which.
pub fn Segment.meets(self, gap: Microns, outline: [Point]) -> Bool {
  require gap > 0
  claim result
    == (@from.is_inside(outline)
      or any at in 0..outline.size { @is_within(gap, edge(outline, at)) })

  for at in 0..outline.size {
    if @is_within(gap, edge(outline, at)) { return true }
  }

  @from.is_inside(outline)
}

// The edge of an outline that ends at its corner `at`. The last corner joins the first.
fn edge(outline: [Point], at: Int) -> Segment {
  Segment { from: outline[if at == 0 { outline.size - 1 } else { at - 1 }], to: outline[at] }
}

// A ray that leaves a point inside an outline crosses it an odd number of times. A point that's on
// the outline may count as either.
fn Point.is_inside(self, outline: [Point]) -> Bool {
  claim result
    == (range_list(0, outline.size).count(at => edge(outline, at).passes_right_of(self)) % 2 == 1)

  var is_odd = false
  for at in 0..outline.size {
    if edge(outline, at).passes_right_of(self) { is_odd = not is_odd }
  }

  is_odd
}

// An end that's level with the point counts as below it, so a corner isn't crossed twice.
fn Segment.passes_right_of(self, point: Point) -> Bool {
  rises_past = @to.y > point.y
  rises_past != (@from.y > point.y) and rises_past == (@offset(point) > 0)
}

// The rising diagonal of an upright box that holds the outline.
pub fn box_around(outline: [Point]) -> Segment {
  claim every corner in outline { result.holds(corner) }

  var low = outline.first() else Point { x: 0, y: 0 }
  var high = low
  for corner in outline {
    low = Point { x: min(low.x, corner.x), y: min(low.y, corner.y) }
    high = Point { x: max(high.x, corner.x), y: max(high.y, corner.y) }
  }

  Segment { from: low, to: high }
}

pub spec fn Segment.holds(self, point: Point) -> Bool {
  @from.x <= point.x <= @to.x and @from.y <= point.y <= @to.y
}

// A segment that's apart from a shape's box can't meet the shape.
pub proof fn misses_what_is_boxed(line: Segment, gap: Microns, box: Segment, outline: [Point]) {
  require gap > 0, line.is_apart(gap, box), every corner in outline { box.holds(corner) }
  claim not line.meets(gap, outline)

  if outline.size > 0 {
    crossings_from_outside(line.from, box, outline, outline.size)
  }
}

// From the left of the box, a ray crosses every edge that passes its level. From any other side, it
// crosses none.
proof fn crossings_from_outside(point: Point, box: Segment, outline: [Point], edges: Int) {
  require not box.holds(point), every corner in outline { box.holds(corner) }
  require 0 <= edges <= outline.size, outline.size > 0
  decreases edges
  claim (range_list(0, edges).count(at => edge(outline, at).passes_right_of(point)) % 2 == 1)
    == (point.x < box.from.x
      and edges > 0
      and (outline[edges - 1].y > point.y) != (outline[outline.size - 1].y > point.y))

  if edges > 0 {
    crossings_from_outside(point, box, outline, edges - 1)
    crossing_from_outside(point, box, edge(outline, edges - 1))
  }
}

proof fn crossing_from_outside(point: Point, box: Segment, side: Segment) {
  require not box.holds(point), box.holds(side.from), box.holds(side.to)
  claim side.passes_right_of(point)
    == (point.x < box.from.x and (side.from.y > point.y) != (side.to.y > point.y))

  // So the offset has the sign of the ends' distances to the right, weighted by their heights.
  prove side.offset(point)
    == (side.to.x - point.x) * (point.y - side.from.y)
      + (side.from.x - point.x) * (side.to.y - point.y)
}
