// A finished part, as it's seen from the side.

pub const max_bends = 8

// The length of a flange in millimeters, along the middle of the sheet. A shorter one would drop
// into the die.
pub type Length = Int where 20 <= it <= 120

// How many degrees a bend turns the sheet from flat. A positive bend turns toward the sheet's top
// face, and a negative one toward its bottom face.
pub type Angle = Int where -135 <= it <= 135 and it != 0

// The flanges run from the sheet's start to its end, and each bend lies between two of them.
pub data Part { flanges: List<Length>, bends: List<Angle> }
  where 1 <= bends.size <= max_bends and flanges.size == bends.size + 1
