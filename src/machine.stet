// The press brake, seen from the side. The origin is the middle of the die's opening, y is up, and
// x runs toward the operator.
//
// Saved parts were checked against these shapes, so changing one can make their solutions or their
// pars wrong. A test compares them with swing_model.tests, and the server won't start on a saved
// part that they spoil.
import json { Json }
import ./geometry { Microns, Point, cosine, microns_per_mm, sine, trig_scale }

pub const thickness_mm = 2
pub const half_thickness = thickness_mm * microns_per_mm / 2

const half_opening_mm = 6

pub type Punch = straight | gooseneck | acute
pub Punch is Json

pub type Tool = punch | ram | die | bed | frame
pub Tool is Json

// How far a bend has gone from flat, in degrees.
pub type Swing = Int where 0 <= it <= 135

// A tool where it stands. The last corner of its outline joins the first.
pub data Obstacle { tool: Tool, outline: List<Point> }

type Corner = (Int, Int)  // in millimeters

// A punch's corners are measured from its tip.
const straight_corners: List<Corner> = [(0, 0), (5, 6), (5, 120), (-5, 120), (-5, 6)]
const acute_corners: List<Corner> = [(0, 0), (12, 38), (12, 70), (-12, 70), (-12, 38)]

// Its throat opens toward the operator, to make room for a flange that comes back over the bend.
const gooseneck_corners: List<Corner> = [
  (0, 0),
  (5, 6),
  (-2, 14),
  (-26, 50),
  (-26, 68),
  (8, 96),
  (8, 110),
  (-24, 110),
  (-42, 78),
  (-42, 50),
]

// The ram's corners are measured from the top of the punch.
const ram_corners: List<Corner> = [(-25, 0), (25, 0), (25, 1_200), (-25, 1_200)]

const die_corners: List<Corner> = [
  (-12, -50),
  (12, -50),
  (12, 0),
  (half_opening_mm, 0),
  (0, -16),
  (-half_opening_mm, 0),
  (-12, 0),
]

const bed_corners: List<Corner> = [(-30, -1_200), (30, -1_200), (30, -50), (-30, -50)]
const frame_corners: List<Corner> = [(-200, -1_200), (-160, -1_200), (-160, 1_200), (-200, 1_200)]

fn Punch.corners(self) -> [Corner] {
  match self {
    :straight => straight_corners
    :gooseneck => gooseneck_corners
    :acute => acute_corners
  }
}

fn placed(tool: Tool, corners: [Corner], height: Microns) -> Obstacle {
  outline = corners.map(((x, y)) => Point { x: x * microns_per_mm, y: y * microns_per_mm + height })
  Obstacle { tool, outline }
}

// The height of a bend's corner on a line that's `above` the die's shoulders. The sheet rests on
// those, and each side rises by half of the swing, so the corner sinks into the die.
fn corner_height(swing: Swing, above: Microns) -> Microns {
  (above * trig_scale - half_opening_mm * microns_per_mm * sine(swing)) / cosine(swing)
}

// Where the middle of the sheet is, at the bend that's being made.
pub fn bend_point(swing: Swing) -> Point { Point { x: 0, y: corner_height(swing, half_thickness) } }

// Every tool, with the tip of the punch resting in the bend.
pub fn obstacles(punch: Punch, swing: Swing) -> List<Obstacle> {
  tip = corner_height(swing, 2 * half_thickness)
  (_, punch_height) = punch.corners().max_by(((_, y)) => y) else panic("a punch has corners")
  [
    placed(:punch, punch.corners(), tip),
    placed(:ram, ram_corners, tip + punch_height * microns_per_mm),
    placed(:die, die_corners, 0),
    placed(:bed, bed_corners, 0),
    placed(:frame, frame_corners, 0),
  ]
}
