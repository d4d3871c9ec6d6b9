// What a player is told about a sequence.
import json { Json }
import ./judge { Fault, Verdict }
import ./press { Collision }
import ./sequence { Score, Step }

pub type Outcome = formed | unfinished | failed
pub type Reason = no_such_bend | already_bent | wrong_face | collision

// `hits` is a tool's name, or "sheet" along with the other flange.
pub data Hit { flange: Int, hits: Text, other_flange: Int? = none }

// Steps are numbered from 1. Only a collision has an `angle`.
pub data Failure { step: Int, reason: Reason, angle: Int? = none, collisions: List<Hit> = [] }

pub data Report { outcome: Outcome, failure: Failure?, score: Score }
pub Report is Json { writes_null = true }

// Nothing about the fault is changed, added or left out.
spec fn tells(told: Failure, fault: Fault) -> Bool {
  match fault {
    :no_such_bend => told.reason is :no_such_bend
    :already_bent => told.reason is :already_bent
    :wrong_face => told.reason is :wrong_face
    :strike(strike) => {
      told.reason is :collision
        and told.angle == strike.swing
        and told.collisions.size == strike.collisions.size
        and every at, collision in strike.collisions { names(told.collisions[at], collision) }
    }
  }
}

spec fn names(told: Hit, collision: Collision) -> Bool {
  match collision {
    :with_tool(flange, tool) => {
      told.flange == flange and told.hits == tool.name and told.other_flange is none
    }
    :with_itself(flange, other) => {
      told.flange == flange and told.hits == "sheet" and told.other_flange == other
    }
  }
}

pub fn describe(steps: [Step], verdict: Verdict) -> Report {
  claim result.score == sequence.score(steps)
  claim match verdict {
    :formed => result.outcome is :formed and result.failure is none
    :unfinished => result.outcome is :unfinished and result.failure is none
    :failed(at, fault) => {
      result.outcome is :failed
        and result.failure is some(told)
        and told.step == at + 1
        and tells(told, fault)
    }
  }

  score = sequence.score(steps)
  match verdict {
    :formed => Report { outcome: :formed, failure: none, score }
    :unfinished => Report { outcome: :unfinished, failure: none, score }
    :failed(at, fault) => Report { outcome: :failed, failure: failure(at + 1, fault), score }
  }
}

fn failure(step: Int, fault: Fault) -> Failure {
  match fault {
    :no_such_bend => Failure { step, reason: :no_such_bend }
    :already_bent => Failure { step, reason: :already_bent }
    :wrong_face => Failure { step, reason: :wrong_face }
    :strike(strike) => {
      Failure {
        step,
        reason: :collision,
        angle: strike.swing,
        collisions: strike.collisions.map(hit),
      }
    }
  }
}

fn hit(collision: Collision) -> Hit {
  match collision {
    :with_tool(flange, tool) => Hit { flange, hits: tool.name }
    :with_itself(flange, other) => Hit { flange, hits: "sheet", other_flange: other }
  }
}
