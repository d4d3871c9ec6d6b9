// Parts and steps that several modules' tests share.
import ./machine { Punch }
import ./part { Part }
import ./sequence { BendNumber, Face, SheetEnd, Step }

pub fn step(
  bend: BendNumber,
  up: Face = :top,
  into_machine: SheetEnd = :start,
  punch: Punch = :straight,
) -> Step {
  Step { bend, up, into_machine, punch }
}

// Each side is longer than the base, so the first side swings over the second bend.
pub fn deep_channel() -> Part { Part { flanges: [50, 40, 50], bends: [90, 90] } }

pub fn zed() -> Part { Part { flanges: [40, 40, 40], bends: [90, -90] } }
