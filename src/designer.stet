// Invents parts, by drawing them at random until one makes a good puzzle.
import random { Rng }
import ./judge
import ./part { Angle, Length, Part }
import ./sequence { Step }
import ./solver

// With fewer bends there's little to order, and with more the search gets slow.
pub type BendCount = Int where 4 <= it <= 6

// `solution` is a best one.
pub data Design { part: Part, solution: List<Step> }

// Most bends in a real shop are square.
const usual_angles: List<Angle> = [30, 45, 45, 60, 90, 90, 90, 90, 90, 90, 90, 120, 135]
const usual_lengths: List<Length> = [20, 20, 25, 25, 30, 30, 35, 40, 45, 50, 60, 70, 80, 100]

pub fn design(edit rng: Rng, bend_count: BendCount) -> Design {
  claim judge.verdict(result.part, result.solution) is :formed
  claim solver.is_unbeatable(result.part, sequence.score(result.solution))

  loop {
    part = draw_part(edit rng, bend_count)
    proposal = solver.propose(part) else continue
    if is_a_puzzle(part, proposal) and judge.verdict(part, proposal.steps) is :formed {
      return Design { part, solution: proposal.steps }
    }
  }
}

fn draw_part(edit rng: Rng, bend_count: BendCount) -> Part {
  // allow(slow-guard): it adds up seven lengths at most.
  Part {
    flanges: List.filled_by(bend_count + 1, _ => usual_lengths[rng.below(usual_lengths.size)]),
    bends: List.filled_by<Angle>(bend_count, _ => {
      angle = usual_angles[rng.below(usual_angles.size)]
      if rng.chance(0.5) { angle } else { -angle }
    }),
  }
}

// The order has to matter. At least three in four must fail, whatever the facings and punches, and
// the best one that was found mustn't simply run along the sheet.
fn is_a_puzzle(part: Part, proposal: solver.Proposal) -> Bool {
  var all_orders = 1
  for count in 1..=part.bends.size { all_orders *= count }

  order = proposal.steps.map(it => it.bend)
  4 * proposal.max_working_orders <= all_orders
    and not order.is_sorted()
    and not order.reversed().is_sorted()
}
