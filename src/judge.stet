// Swings a part through a sequence of steps, and says whether they make it.
import ./machine { Swing }
import ./part { Angle, Part }
import ./press { Collision, collisions_at }
import ./sequence { Face, Step, bends_of }

// The first angle of a swing at which the sheet hits something, and all that it hits there.
pub data Strike { swing: Swing, collisions: List<Collision> }

pub type Fault = no_such_bend | already_bent | wrong_face | strike(Strike)

// A failed step spoils the sheet, so those after it aren't tried. `at` is its index.
pub type Verdict = formed | unfinished | failed(at: Size, fault: Fault)

// The punch only pushes down, so the inside of a bend has to face up.
pub fn inside_face(bend: Angle) -> Face {
  if bend > 0 { :top } else { :bottom }
}

// Checks every whole degree, from flat to the finished angle.
fn first_strike(part: Part, earlier: [Step], step: Step) -> Strike? {
  require step.bend <= part.bends.size
  claim (result is none) == every swing in 0..=part.bends[step.bend - 1].abs() {
    collisions_at(part, earlier, step, swing).is_empty()
  }

  claim if result is some(strike) { is_to_blame(part, earlier, step, :strike(strike)) }

  for swing in 0..part.bends[step.bend - 1].abs() + 1 {
    collisions = collisions_at(part, earlier, step, swing)
    if not collisions.is_empty() { return Strike { swing, collisions } }
  }

  none
}

// The step makes a bend that's still flat, the right way, and hits nothing at any degree.
pub spec fn is_sound(part: Part, earlier: [Step], step: Step) -> Bool {
  step.bend <= part.bends.size
    and every other in earlier { other.bend != step.bend }
    and (step.up is :top) == (part.bends[step.bend - 1] > 0)
    and every swing in 0..=part.bends[step.bend - 1].abs() {
      collisions_at(part, earlier, step, swing).is_empty()
    }
}

// The step really has this fault.
spec fn is_to_blame(part: Part, earlier: [Step], step: Step, fault: Fault) -> Bool {
  if step.bend > part.bends.size { return fault is :no_such_bend }

  match fault {
    :no_such_bend => false
    :already_bent => any other in earlier { other.bend == step.bend }
    :wrong_face => (step.up is :top) != (part.bends[step.bend - 1] > 0)
    :strike(strike) => {
      strike.swing <= part.bends[step.bend - 1].abs()
        and not strike.collisions.is_empty()
        and strike.collisions == collisions_at(part, earlier, step, strike.swing)
        and every swing in 0..strike.swing { collisions_at(part, earlier, step, swing).is_empty() }
    }
  }
}

pub fn find_fault(part: Part, earlier: [Step], step: Step) -> Fault? {
  claim (result is none) == is_sound(part, earlier, step)
  claim if result is some(fault) { is_to_blame(part, earlier, step, fault) }

  if step.bend > part.bends.size { return :no_such_bend }
  if earlier.any(it => it.bend == step.bend) { return :already_bent }
  if step.up != inside_face(part.bends[step.bend - 1]) { return :wrong_face }
  :strike(try first_strike(part, earlier, step))
}

pub fn verdict(part: Part, steps: [Step]) -> Verdict {
  claim (result is :formed)
    == (steps.size == part.bends.size
      and every at in 0..steps.size { is_sound(part, steps[..at], steps[at]) })

  // The blame goes to the first step that deserves it.
  claim if result is :failed(blamed, fault) {
    blamed < steps.size
      and is_to_blame(part, steps[..blamed], steps[blamed], fault)
      and not is_sound(part, steps[..blamed], steps[blamed])
      and every at in 0..blamed { is_sound(part, steps[..at], steps[at]) }
  }

  claim if result is :unfinished {
    every at in 0..steps.size { is_sound(part, steps[..at], steps[at]) }
  }

  for at, step in steps {
    if find_fault(part, steps[..at], step) is some(fault) { return :failed(at, fault) }
  }

  if steps.size == part.bends.size { :formed } else { :unfinished }
}

// Nobody is credited with a part that still has a flat bend.
pub proof fn no_bend_is_skipped(part: Part, steps: [Step], bend: Int) {
  require verdict(part, steps) is :formed, 1 <= bend <= part.bends.size
  claim any step in steps { step.bend == bend }

  pigeonhole_in_range(steps, step => step.bend, 1, part.bends.size + 1)
}

// Whether a step can be made depends on which bends came before it, and not on how or in what
// order.
pub proof fn only_the_bends_matter(part: Part, one: [Step], other: [Step], step: Step) {
  require bends_of(one) == bends_of(other), is_sound(part, one, step)
  claim is_sound(part, other, step)
}
