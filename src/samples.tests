// Times, parts and steps that several modules' tests share.
import time { Date }
import tzdata
import zone { Zone }
import ./booking { Booking }
import ./judge
import ./machine { Punch }
import ./part { Part }
import ./sequence { BendNumber, Face, SheetEnd, Step }

pub fn march(number: Int) -> Date { Date.of(2027, 3, number) else panic("that's a date") }

pub fn moment(text: Str) -> Moment { time.parse(text) else panic("that's a time") }

pub fn berlin() -> Zone { tzdata.load("Europe/Berlin") else panic("that's a zone") }

pub fn step(
  bend: BendNumber,
  up: Face = :top,
  into_machine: SheetEnd = :start,
  punch: Punch = :straight,
) -> Step {
  Step { bend, up, into_machine, punch }
}

// Each side is longer than the base, so the first side swings over the second bend.
pub fn deep_channel() -> Part { Part { flanges: [50, 40, 50], bends: [90, 90] } }

pub fn zed() -> Part { Part { flanges: [40, 40, 40], bends: [90, -90] } }

pub fn zed_booking() -> Booking {
  Booking {
    part: zed(),
    solution: [step(1), step(2, :bottom)],
    working_orders: 2,
    title: "Zed",
    lesson: "Turn it over.",
  }
}

// Every step that the judge passes after `start`.
pub fn clear_steps(part: Part, start: [Step]) -> List<Step> {
  var steps = List<Step>()
  for bend in 1..=part.bends.size {
    for up in Face.all {
      for into_machine in SheetEnd.all {
        for punch in Punch.all {
          step = Step { bend, up, into_machine, punch }
          if judge.find_fault(part, start, step) is none { steps.push(step) }
        }
      }
    }
  }

  steps
}

// Every sequence that the judge passes, found by trying each step after each start.
pub fn all_solutions(part: Part, start: [Step] = []) -> List<List<Step>> {
  if start.size == part.bends.size { return [copy start] }
  clear_steps(part, start).flat_map(step => all_solutions(part, start + [step]))
}
