// The steps that a player submits.
import json { Json }
import ./machine { Punch }
import ./part { max_bends }

// Bends are numbered from 1, beginning at the sheet's start.
pub type BendNumber = Int where 1 <= it <= max_bends

pub type Face = top | bottom
pub Face is Json

pub type SheetEnd = start | end
pub SheetEnd is Json

// `up` is the face that the punch pushes on, and `into_machine` is the end of the sheet that's
// behind the punch, away from the operator.
pub data Step is Json { bend: BendNumber, up: Face, into_machine: SheetEnd, punch: Punch }

pub type Steps = List<Step> where 1 <= it.size <= max_bends

// It may stop short of the finished part, to try out a beginning.
pub data Attempt is Json { steps: Steps }

// A set of bends has a bit for each. It's all that the sheet's shape depends on.
pub type BendSet = Int where 0 <= it < 1 << max_bends

pub fn with_bend(set: BendSet, bend: BendNumber) -> BendSet { set | (1 << (bend - 1)) }

pub fn has_bend(set: BendSet, bend: BendNumber) -> Bool { set & (1 << (bend - 1)) != 0 }

pub spec fn bends_of(steps: [Step]) -> BendSet {
  claim every bend: BendNumber {
    has_bend(result, bend) == any step in steps { step.bend == bend }
  }

  last = steps.last() else return 0
  with_bend(bends_of(steps[..steps.size - 1]), last.bend)
}

pub fn bends_made(steps: [Step]) -> BendSet {
  claim never panics
  claim result == bends_of(steps)

  var set: BendSet = 0
  for step in steps { set = with_bend(set, step.bend) }

  set
}

// The first step's facing and punch are free, and so are in neither count.
pub data Score is Json { flips: Size, tool_changes: Size }

// The lesser score is the better one, so flips count before tool changes.
pub Score is Ordered

pub spec fn is_as_good(a: Score, b: Score) -> Bool {
  a.flips < b.flips or (a.flips == b.flips and a.tool_changes <= b.tool_changes)
}

// The score once `next` has been added to a sequence that ends with `last`.
pub fn Score.plus(self, last: Step, next: Step) -> Score {
  is_flip = next.up != last.up or next.into_machine != last.into_machine
  Score {
    flips: @flips + if is_flip { 1 } else { 0 },
    tool_changes: @tool_changes + if next.punch != last.punch { 1 } else { 0 },
  }
}

pub fn score(steps: [Step]) -> Score {
  claim never panics
  claim result.flips == range_list(1, steps.size).count(at => {
    steps[at].up != steps[at - 1].up or steps[at].into_machine != steps[at - 1].into_machine
  })

  claim result.tool_changes
    == range_list(1, steps.size).count(at => steps[at].punch != steps[at - 1].punch)

  var total = Score { flips: 0, tool_changes: 0 }
  for at in 1..steps.size { total = total.plus(steps[at - 1], steps[at]) }

  total
}
