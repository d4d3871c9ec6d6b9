// A slow, plain model of the press, in millimeters and floats, for tests to compare the real one
// with. It folds a flat sheet and lowers it onto the die, as a hand would. It shares no arithmetic
// and no dimension with geometry.stet, machine.stet or press.stet, and has to stay that way.
import math { pi }
import ./machine { Punch, Tool }
import ./part { Part }
import ./press { Collision }
import ./sequence { Step }

pub data Spot { x: F64, y: F64 }

fn Spot.minus(self, other: Spot) -> Spot { Spot { x: @x - other.x, y: @y - other.y } }

fn Spot.dot(self, other: Spot) -> F64 { @x * other.x + @y * other.y }

fn Spot.cross(self, other: Spot) -> F64 { @x * other.y - @y * other.x }

fn Spot.toward(self, other: Spot, share: F64) -> Spot {
  Spot { x: @x + share * (other.x - @x), y: @y + share * (other.y - @y) }
}

pub fn Spot.distance(self, other: Spot) -> F64 { @minus(other).dot(@minus(other)).sqrt() }

fn Spot.turned(self, pivot: Spot, degrees: F64) -> Spot {
  (arm, cos, sin) = (@minus(pivot), degrees.to_radians().cos(), degrees.to_radians().sin())
  Spot { x: pivot.x + arm.x * cos - arm.y * sin, y: pivot.y + arm.x * sin + arm.y * cos }
}

// The height of the corner of a V whose sides are `gap` clear of the die's shoulders.
fn resting_height(swing: Int, gap: F64) -> F64 {
  shoulder = Spot { x: 6.0, y: 0.0 }
  side = Spot { x: 1.0, y: 0.0 }.turned(Spot { x: 0.0, y: 0.0 }, F64(swing) / 2.0)
  var low = -50.0, high = 50.0
  for _ in 0..30 {
    corner = Spot { x: 0.0, y: (low + high) / 2.0 }
    if shoulder.minus(corner).cross(side) > gap { high = corner.y } else { low = corner.y }
  }

  low
}

// The middle line of the sheet. `step` has to have the inside of its bend up.
pub fn sheet(part: Part, earlier: [Step], step: Step, swing: Int) -> List<Spot> {
  var spots = List.filled_by(part.flanges.size + 1, at => {
    Spot { x: F64(part.flanges[..at].sum(it => Int(it))), y: 0.0 }
  })

  for made in earlier { fold(edit spots, made.bend, part.bends[made.bend - 1]) }
  fold(edit spots, step.bend, part.bends[step.bend - 1].sign() * swing)
  if step.up is :bottom { spots = spots.map(it => Spot { ..it, y: -it.y }) }

  // Turn it until the flange after the bend points at the operator, half of the swing above level.
  corner = spots[step.bend]
  arm = spots[step.bend + 1].minus(corner)
  turn = F64(swing) / 2.0 - arm.y.atan2(arm.x).to_degrees()
  height = resting_height(swing, 1.0)
  spots.map(spot => {
    placed = spot.turned(corner, turn).minus(corner)
    Spot { x: if step.into_machine is :end { -placed.x } else { placed.x }, y: placed.y + height }
  })
}

fn fold(edit spots: List<Spot>, bend: Int, degrees: Int) {
  for at in bend + 1..spots.size { spots[at] = spots[at].turned(spots[bend], F64(degrees)) }
}

// These are the tools that every saved part was checked against.
pub fn tools(punch: Punch, swing: Int) -> List<(Tool, List<Spot>)> {
  tip = resting_height(swing, 2.0)
  (blade, height) = match punch {
    :straight => ("0,0 5,6 5,120 -5,120 -5,6", 120.0)
    :gooseneck => ("0,0 5,6 -2,14 -26,50 -26,68 8,96 8,110 -24,110 -42,78 -42,50", 110.0)
    :acute => ("0,0 12,38 12,70 -12,70 -12,38", 70.0)
  }

  [
    (:punch, outline(blade, tip)),
    (:ram, outline("-25,0 25,0 25,1200 -25,1200", tip + height)),
    (:die, outline("-12,-50 12,-50 12,0 6,0 0,-16 -6,0 -12,0", 0.0)),
    (:bed, outline("-30,-1200 30,-1200 30,-50 -30,-50", 0.0)),
    (:frame, outline("-200,-1200 -160,-1200 -160,1200 -200,1200", 0.0)),
  ]
}

fn outline(corners: Str, raised: F64) -> List<Spot> {
  corners.words().map(corner => {
    [x, y] = corner.split(',').filter_map(it => it.to_float()) else panic("that's a corner")
    Spot { x, y: y + raised }
  })
}

fn distance_to_line(spot: Spot, from: Spot, to: Spot) -> F64 {
  run = to.minus(from)
  spot.distance(from.toward(to, (spot.minus(from).dot(run) / run.dot(run)).clamp(0.0, 1.0)))
}

// The line from a to b is nearest to the one from c to d at an end, or where it crosses it.
fn distance_between(a: Spot, b: Spot, c: Spot, d: Spot) -> F64 {
  slant = b.minus(a).cross(d.minus(c))
  crossing = if slant == 0.0 { 0.0 } else { c.minus(a).cross(d.minus(c)) / slant }
  var nearest = min(distance_to_line(c, a, b), distance_to_line(d, a, b))
  for share in [0.0, 1.0, crossing.clamp(0.0, 1.0)] {
    nearest = min(nearest, distance_to_line(a.toward(b, share), c, d))
  }

  nearest
}

// Seen from inside, an outline goes all the way round.
fn surrounds(corners: [Spot], spot: Spot) -> Bool {
  var turn = 0.0
  for at, corner in corners {
    (from, to) = (corner.minus(spot), corners[(at + 1) % corners.size].minus(spot))
    turn += from.cross(to).atan2(from.dot(to))
  }

  turn.abs() > pi
}

// `depth` is how far the metal overlaps, and is negative if there's room. A flange that's deep in a
// tool counts as overlapping by half of its thickness.
pub data Overlap { between: Collision, depth: F64, is_buried: Bool = false }

// Every flange with every tool, and with every later flange but its neighbor.
pub fn overlaps(part: Part, earlier: [Step], step: Step, swing: Int) -> List<Overlap> {
  (spots, solids) = (sheet(part, earlier, step, swing), tools(step.punch, swing))
  var found = List<Overlap>()
  for flange in 1..spots.size {
    (a, b) = (spots[flange - 1], spots[flange])
    for (tool, corners) in solids {
      var nearest = F64.infinity()
      for at, corner in corners {
        nearest = min(nearest, distance_between(a, b, corner, corners[(at + 1) % corners.size]))
      }

      is_buried = nearest > 0.9 and surrounds(corners, a.toward(b, 0.5))
      depth = if is_buried { 1.0 } else { 1.0 - nearest }
      found.push(Overlap { between: :with_tool(flange, tool), depth, is_buried })
    }

    for other in flange + 2..spots.size {
      depth = 2.0 - distance_between(a, b, spots[other - 1], spots[other])
      found.push(Overlap { between: :with_itself(flange, other), depth })
    }
  }

  found
}
