// A part from the shop's own work, which the instructor has put on the calendar.
import ./judge
import ./part { Part }
import ./sequence { Score, Step }

pub type Title = Text
  where not it.is_blank(), "can't be blank", it.char_count() <= 80, "may have 80 characters at most"

pub type Lesson = Text where it.char_count() <= 1_000, "may have 1,000 characters at most"

// `solution` is a best one.
pub data Booking {
  part: Part,
  solution: List<Step>,
  working_orders: Int,
  title: Title,
  lesson: Lesson?,
}

pub fn Booking.has_checked_solution(self) -> Bool { judge.verdict(@part, @solution) is :formed }

pub fn Booking.par(self) -> Score { sequence.score(@solution) }
