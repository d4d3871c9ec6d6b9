// The steps that a player submits.
import json { Json }
import ./machine { Punch }
import ./part { max_bends }

// Bends are numbered from 1, beginning at the sheet's start.
pub type BendNumber = Int where 1 <= it <= max_bends

pub type Face = top | bottom
pub Face is Json

pub type SheetEnd = start | end
pub SheetEnd is Json

// `up` is the face that the punch pushes on, and `into_machine` is the end of the sheet that's
// behind the punch, away from the operator.
pub data Step is Json { bend: BendNumber, up: Face, into_machine: SheetEnd, punch: Punch }
