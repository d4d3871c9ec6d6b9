// A finished part, as it's seen from the side.
import json { Json }
import ./geometry { Point, microns_per_mm }

pub const max_bends = 8
const max_sheet_length = 1_100

// The length of a flange in millimeters, along the middle of the sheet. A shorter one would drop
// into the die.
pub type Length = Int where 20 <= it <= 400

// How many degrees a bend turns the sheet from flat. A positive bend turns toward the sheet's top
// face, and a negative one toward its bottom face.
pub type Angle = Int where -135 <= it <= 135 and it != 0, "must be 1 to 135 degrees, either way"

// The flanges run from the sheet's start to its end, and each bend lies between two of them.
pub data Part { flanges: List<Length>, bends: List<Angle> }
  where 1 <= bends.size <= max_bends, "a part has 1 to 8 bends",
    flanges.size == bends.size + 1, "a part has one more flange than bends",
    flanges.sum() <= max_sheet_length, "the flanges may come to 1,100 mm at most"

pub Part is Json

// Whether it's the same piece of metal, perhaps read from its other end or turned over.
pub fn Part.is_same_as(self, other: Part) -> Bool {
  backward = Part { flanges: other.flanges.reversed(), bends: other.bends.reversed() }
  [other, backward].any(it => {
    it.flanges == @flanges and (it.bends == @bends or it.bends == @bends.map<Angle>(bend => -bend))
  })
}

pub proof fn sameness_is_mutual(a: Part, b: Part) { claim a.is_same_as(b) == b.is_same_as(a) }

// The way that the flange at this index runs in the side view, in half degrees. The first runs
// along the x axis, top face up.
pub fn Part.direction(self, at: Size) -> Int {
  require at < @flanges.size

  2 * @bends[..at].sum()
}

// The middle line of the finished sheet.
pub fn Part.side_view(self) -> List<Point> {
  claim never panics

  var points: List<Point> = [Point { x: 0, y: 0 }]
  points.reserve(@flanges.size)
  for at, length in @flanges {
    invariant points.size == at + 1
    invariant max(points[at].x.abs(), points[at].y.abs()) <= @flanges[..at].sum() * microns_per_mm

    // No point is further out than the whole sheet is long.
    prove @flanges[..at].sum() + length <= @flanges.sum()
    points.push(points[at].toward(@direction(at), length * microns_per_mm))
  }

  points
}
