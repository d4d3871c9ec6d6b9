// Readers see only what's on the disk. So a change that's accepted just before its day's morning
// could still be unsaved just after it, and players would see one part and then another. This has
// them wait for it.
import error
import tasks
import time { Date }
import ./state { database }

// The day of each change that's under way, by the change's number.
pub type Changes { days: Map<Int, Date> = Map(), count: Int = 0 }

fn Changes.begin(edit self, day: Date) -> Int {
  @count += 1
  @days[@count] = day
  @count
}

fn Changes.end(edit self, number: Int) { _ = @days.swap_remove(number) }

fn Changes.changing_days(self) -> List<Date> { @days.values() }

pub locked port Unsaved = Changes { begin, end, changing_days }
default Unsaved = Changes {}

const change_ended = tasks.Notify.new()

unique type Change { number: Int } cleanup finish(number)

fn finish(number: Int) {
  Unsaved.end(number)
  change_ended.wake_all()
}

// Put this around any write that may replace the day's part.
pub fn while_changing<R>(day: Date, write: fn() -> R fails error.Error) -> R {
  _change = Change { number: Unsaved.begin(day) }
  write()
}

// The time, once the parts that are published by then can no longer change. Read the state after
// this. A change that begins later will find that their days have begun.
//
// Any read that shows a part needs this. A write doesn't, since it comes after each change that has
// been accepted, saved or not. Nor does a read that shows just a day's hours and entries, which a
// booking never changes.
pub fn settled_now() -> Moment {
  now = Clock.now()
  is_settled = change_ended.wait_until(forever, () => {
    not Unsaved.changing_days().any(day => {
      database.state().puzzles.get(day) is some(puzzle) and puzzle.is_published(now)
    })
  })

  if not is_settled {
    fail error.unavailable("the day's part is still being saved")
  }

  now
}
