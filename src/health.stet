// Whether saving works, for `GET /healthz`. The store doesn't say, so this hears of requests
// whose saves fail. It also makes trial saves of its own, which find the trouble when only a job
// is saving, or nothing is, and find when it's over.
import error
import tasks
import server/http
import server/rules
import ./state { database }

// Together these are under the minute in which trouble has to show.
const trial_interval = 30s
const slowest_trial = 25s

// So that a monitor which asks once a minute sees every failure.
const shortest_alarm = 1m

// More than any player's save, since a disk that's nearly full may take only small ones.
const trial_bytes = 1_024

pub type Saves { failed_at: MonotonicTime? = none, trial_began: MonotonicTime? = none }

fn Saves.note_failure(edit self, now: MonotonicTime) { @failed_at = now }

fn Saves.begin_trial(edit self, now: MonotonicTime) { @trial_began = now }

fn Saves.end_trial(edit self, now: MonotonicTime, was_saved: Bool) {
  @trial_began = none
  if not was_saved {
    @failed_at = now
  } else if @failed_at is some(earlier) and now - earlier >= shortest_alarm {
    @failed_at = none
  }
}

fn Saves.are_working(self, now: MonotonicTime) -> Bool {
  @failed_at is none and not (@trial_began is some(began) and now - began > slowest_trial)
}

pub locked port Health = Saves { note_failure, begin_trial, end_trial, are_working }
default Health = Saves {}

pub fn add_routes(edit router: http.Router<Text>) {
  router.health("/healthz", () => Health.are_working(Clock.monotonic()))
}

pub fn add_jobs(edit router: http.Router<Text>) { router.background(keep_trying) }

// Pass this every failure that a request ends with. A 503 that may only mean that the server is
// busy is left to the next trial.
pub fn notice(failure: error.Error) {
  is_full = failure.status == 507 and failure.cause is :full
  is_from_disk = failure.source is :store or failure.cause is :missing | :denied
  if is_full or (failure.status >= 500 and is_from_disk) { Health.note_failure(Clock.monotonic()) }
}

fn keep_trying() {
  while tasks.sleep(trial_interval) is :woke {
    Health.begin_trial(Clock.monotonic())
    was_saved = saves_trial()
    Health.end_trial(Clock.monotonic(), was_saved)
  }
}

// It adds a row, as a solution does, because the store lets other changes through when it's short
// of room. The store logs why one fails.
fn saves_trial() -> Bool {
  {
    database.change(rules.no_caller(), (state, _) => state.trials.put(0, "x".repeat(trial_bytes)))
    database.change(rules.no_caller(), (state, _) => state.trials.remove(0))
  } catch _ {
    return false
  }

  true
}
