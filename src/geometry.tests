fn segment(x1: Microns, y1: Microns, x2: Microns, y2: Microns) -> Segment {
  Segment { from: Point { x: x1, y: y1 }, to: Point { x: x2, y: y2 } }
}

test "directions go counterclockwise, in half degrees" {
  origin = Point { x: 0, y: 0 }
  expect origin.toward(0, 1_000) == Point { x: 1_000, y: 0 }
  expect origin.toward(60, 1_000) == Point { x: 866, y: 500 }
  expect origin.toward(180, 1_000) == Point { x: 0, y: 1_000 }
  expect origin.toward(-180, 1_000) == Point { x: 0, y: -1_000 }
  expect origin.toward(1_080, 1_000) == Point { x: -1_000, y: 0 }
}

test "mirror images round alike" {
  for direction in 0..720 {
    expect sine(-direction) == -sine(direction) and cosine(360 - direction) == -cosine(direction)
  }
}

test "segments that cross are within any gap, though their ends are far apart" {
  expect segment(-900, 0, 900, 0).is_within(1, segment(0, -900, 0, 900))
}

test "segments exactly the gap apart aren't within it" {
  // Side by side, end to end, an end facing a middle, and corner to corner.
  other = each(
    segment(0, 5, 100, 5),
    segment(105, 0, 200, 0),
    segment(50, 5, 50, 80),
    segment(103, 4, 200, 90),
  )

  expect not segment(0, 0, 100, 0).is_within(5, other)
  expect segment(0, 0, 100, 0).is_within(6, other)
}

test "the largest coordinates don't overflow" {
  rising = segment(-2_000_000, -2_000_000, 2_000_000, 2_000_000)
  expect not rising.is_within(1_000, segment(-2_000_000, 2_000_000, -1_000, 1_000))
  expect rising.is_within(1_500, segment(-2_000_000, 2_000_000, -1_000, 1_000))
}

test "a point in a notch is outside, even if it's level with a corner" {
  corners: List<(Microns, Microns)> = [(0, 0), (40, 0), (40, 20), (20, 10), (0, 20)]
  drawn = corners.map(((x, y)) => Point { x, y })
  outline = each(drawn, drawn.reversed())
  for (x, y) in [(20, 5), (5, 10), (35, 10), (5, 15)] { expect Point { x, y }.is_inside(outline) }
  for (x, y) in [(20, 15), (20, 20), (-5, 0), (-5, 10), (-5, 20), (45, 10)] {
    expect not Point { x, y }.is_inside(outline)
  }
}

fn Segment.samples(self) -> List<(F64, F64)> {
  List.filled_by(101, i => {
    share = F64(i) / 100.0
    (F64(@from.x) + share * F64(@to.x - @from.x), F64(@from.y) + share * F64(@to.y - @from.y))
  })
}

type Small = Int where -20 <= it <= 20
type Gap = Int where 1 <= it <= 12

test "agrees with measuring between many points of each segment" (ends: [Small; 8], gap: Gap) {
  a = segment(ends[0], ends[1], ends[2], ends[3])
  b = segment(ends[4], ends[5], ends[6], ends[7])
  var nearest = F64.infinity()
  others = b.samples()
  for (x, y) in a.samples() {
    for (u, v) in others {
      nearest = min(nearest, ((x - u) * (x - u) + (y - v) * (y - v)).sqrt())
    }
  }

  // Samples are under 0.6 apart, so the nearest pair overstates the distance by less than that.
  if nearest < F64(gap) - 0.001 { expect a.is_within(gap, b) }
  if nearest > F64(gap) + 0.6 { expect not a.is_within(gap, b) }
  expect a.is_within(gap, b) == b.is_within(gap, a)
}

test "a box's distance is to its nearest side or corner, and 0 from inside or through it" {
  box = Point { x: 0, y: 0 }.box(20, 10)
  for (x, y, distance) in [(5, 5, 0), (0, 17, 7), (-23, 14, 5)] {
    expect Point { x, y }.distance_to_box(box) == distance
  }

  expect segment(-50, 17, 50, 17).distance_to_box(box) == 7
  expect segment(26, 0, 90, 0).distance_to_box(box) == 6
  expect segment(15, -50, 15, 50).distance_to_box(box) == 0
}
