// One day's puzzle. The shop's solution and the lesson are private to this module, so that no
// route can show them early.
import server/store
import ./booking { Booking, Lesson, Title }
import ./designer { Design }
import ./judge
import ./part { Part }
import ./sequence { Score, Step }

// `is_closed` is saved when `closes` has passed, so that a clock that's set back can't reopen a
// puzzle whose solution is out. Only a booked part has a title, or a lesson.
pub type Puzzle {
  pub readonly part: Part,
  solution: List<Step>,
  pub readonly opens: Moment,
  pub readonly closes: Moment,
  pub readonly is_closed: Bool = false,
  pub readonly title: Title? = none,
  lesson: Lesson? = none,
}

pub Puzzle is store.Row, Equal

pub fn Puzzle.new(design: Design, opens: Moment, closes: Moment) -> Puzzle {
  claim not result.is_booked() and result.title is none

  Puzzle { part: design.part, solution: design.solution, opens, closes }
}

pub fn Puzzle.booked(booking: Booking, opens: Moment, closes: Moment) -> Puzzle {
  claim result.is_booked()

  Booking { part, solution, title, lesson, working_orders: _ } = booking
  Puzzle { part, solution, opens, closes, title, lesson }
}

// Whether its part is the instructor's, and not an invention. Every booking has a title.
pub fn Puzzle.is_booked(self) -> Bool { @title is not none }

pub fn Puzzle.closed(self) -> Puzzle {
  claim result.is_closed and result.part == @part and result.solution == @solution
  claim result.opens == @opens and result.closes == @closes
  claim result.title == @title and result.lesson == @lesson

  Puzzle { ..self, is_closed: true }
}

pub fn Puzzle.has_checked_solution(self) -> Bool {
  claim result
    == (@solution.size == @part.bends.size
      and every at in 0..@solution.size { judge.is_sound(@part, @solution[..at], @solution[at]) })

  judge.verdict(@part, @solution) is :formed
}

// A puzzle is saved a day ahead, and is hidden until its morning, even if a clock that was ahead
// has closed it.
pub fn Puzzle.is_published(self, now: Moment) -> Bool { now >= @opens }

// Whether its ranking takes solutions.
pub fn Puzzle.is_open(self, now: Moment) -> Bool {
  claim if now < @opens or now >= @closes { not result }

  not @is_closed and @opens <= now < @closes
}

// The best score that's possible.
pub fn Puzzle.par(self) -> Score { sequence.score(@solution) }

pub fn Puzzle.revealed_solution(self) -> List<Step>? {
  // Whatever the clock says, a solution that's out can't be copied into the ranking.
  claim every now: Moment { result is none or not @is_open(now) }
  claim (result is not none) == @is_closed

  // It's the one that was checked, and it shows that par can be reached.
  claim if result is some(steps) { steps == @solution and sequence.score(steps) == @par() }

  if @is_closed { @solution } else { none }
}

// A lesson may give the solution away.
pub fn Puzzle.revealed_lesson(self) -> Lesson? {
  claim result == if @revealed_solution() is none { none } else { @lesson }

  if @is_closed { @lesson } else { none }
}
