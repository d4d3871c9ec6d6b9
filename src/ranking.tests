import server/saved_state
import ./designer { Design }
import ./machine { Punch }
import ./puzzle { Puzzle }
import ./samples { march, step }
import ./part { Part }
import ./sequence { SheetEnd }

type Player = ann | bo | cy | di
type DayInMarch = Int where 1 <= it <= 2

// Any facings and punches make the part, so only stopping early keeps a try from counting.
data Try { player: Player, day: DayInMarch, stops_early: Bool, setups: [(SheetEnd, Punch); 3] }

fn shallow_part() -> Part { Part { flanges: [30, 30, 30, 30], bends: [5, 5, 5] } }

fn Try.steps(self) -> List<Step> {
  List.filled_by(
    if @stops_early { 2 } else { 3 },
    i => step(i + 1, :top, @setups[i].0, @setups[i].1),
  )
}

// Flips and then tool changes, as one number.
fn Try.cost(self) -> Int {
  [1, 2].sum(i => {
    (if @setups[i].0 != @setups[i - 1].0 { 10 } else { 0 })
      + (if @setups[i].1 != @setups[i - 1].1 { 1 } else { 0 })
  })
}

// Two open days, once the tries have been sent in order.
fn state_after(tries: [Try]) -> State {
  var state = State {}
  design = Design { part: shallow_part(), solution: [step(1), step(2), step(3)] }
  for day in [march(1), march(2)] {
    state.puzzles.insert(day, Puzzle(design, day.start_of_day(), day.start_of_day() + 24h))
  }

  for sent in tries {
    day = march(sent.day)
    _ = submit(
      edit state,
      saved_state.fake_tx(sent.player.name, day.start_of_day()),
      day,
      sent.steps(),
    )
  }

  state
}

test "ranks agree with comparing every player's tries" (tries: List<Try>) {
  state = state_after(tries)
  for number in [1, 2] {
    counted = tries.filter(it => it.day == number and not it.stops_early)
    bests = Player.all.filter_map(player => {
      (try counted.filter(it => it.player == player).map(it => it.cost()).min(), player.name)
    })

    expected = bests.map(((cost, name)) => "{1 + bests.count(it => it.0 < cost)} {cost} {name}")
    shown = places(state, march(number), Page {}).items
    expect shown.map(it => it.rank).is_sorted()
    expect shown
        .map(it => "{it.rank} {10 * it.score.flips + it.score.tool_changes} {it.player_id}")
        .sorted()
      == expected.sorted()
    expect player_count(state, march(number)) == bests.size
  }
}

fn close(edit state: State, day: Date) {
  expect state.puzzles.update(day, puzzle => puzzle = puzzle.closed())
}

test "closing a day adds each player's earliest best try to their place" (tries: List<Try>) {
  var state = state_after(tries)
  number = each(1, 2)
  (day, other_day) = (march(number), march(3 - number))
  open = places(state, day, Page {}).items
  expect open.all(it => it.steps is none)

  close(edit state, day)
  expected = open.map(place => {
    own = tries.filter(it => {
      it.player.name == place.player_id and it.day == number and not it.stops_early
    })

    Place { ..place, steps: own.sorted_by(it => it.cost())[0].steps() }
  })

  expect places(state, day, Page {}).items == expected
  expect places(state, other_day, Page {}).items.all(it => it.steps is none)
}

// The store ends a page early if its items take too much memory.
test "the largest page is still full when every place has eight steps" {
  (day, steps) = (march(1), List.filled_by(8, i => step(i + 1)))
  part = Part { flanges: List.filled(9, 20), bends: List.filled(8, 1) }
  puzzle = Puzzle(Design { part, solution: steps }, day.start_of_day(), day.start_of_day() + 24h)
  var state = State {}
  state.puzzles.insert(day, puzzle.closed())
  for number in 0..201 {
    state.entries.insert(("player {number}", day), Entry { steps, at: puzzle.opens })
  }

  page = places(state, day, Page { limit: 200 })
  expect page.items.size == 200 and page.items.all(it => it.steps == steps)
  expect page.next is some(from) and places(state, day, Page { from }).items.size == 1
}
