// Swings a part through a sequence of steps, and says whether they make it.
import ./machine { Swing }
import ./part { Angle, Part }
import ./press { Collision, collisions_at }
import ./sequence { Face, Step }

// The first angle of a swing at which the sheet hits something, and all that it hits there.
pub data Strike { swing: Swing, collisions: List<Collision> }

pub type Fault = no_such_bend | already_bent | wrong_face | strike(Strike)

// A failed step spoils the sheet, so those after it aren't tried. `at` is its index.
pub type Verdict = formed | unfinished | failed(at: Size, fault: Fault)

// The punch only pushes down, so the inside of a bend has to face up.
pub fn inside_face(bend: Angle) -> Face {
  if bend > 0 { :top } else { :bottom }
}

// Checks every whole degree, from flat to the finished angle.
fn first_strike(part: Part, earlier: [Step], step: Step) -> Strike? {
  require step.bend <= part.bends.size

  for swing in 0..part.bends[step.bend - 1].abs() + 1 {
    collisions = collisions_at(part, earlier, step, swing)
    if not collisions.is_empty() { return Strike { swing, collisions } }
  }

  none
}

pub fn find_fault(part: Part, earlier: [Step], step: Step) -> Fault? {
  if step.bend > part.bends.size { return :no_such_bend }
  if earlier.any(it => it.bend == step.bend) { return :already_bent }
  if step.up != inside_face(part.bends[step.bend - 1]) { return :wrong_face }
  :strike(try first_strike(part, earlier, step))
}

pub fn verdict(part: Part, steps: [Step]) -> Verdict {
  for at, step in steps {
    if find_fault(part, steps[..at], step) is some(fault) { return :failed(at, fault) }
  }

  if steps.size == part.bends.size { :formed } else { :unfinished }
}
