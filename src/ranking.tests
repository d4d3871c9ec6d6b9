import server/saved_state
import ./designer { Design }
import ./machine { Punch }
import ./puzzle { Puzzle }
import ./samples { step }
import ./part { Part }
import ./sequence { SheetEnd }

type Player = ann | bo | cy | di

// Any facings and punches make the part, so only stopping early keeps a try from counting.
data Try { player: Player, is_second_day: Bool, stops_early: Bool, setups: [(SheetEnd, Punch); 3] }

fn shallow_part() -> Part { Part { flanges: [30, 30, 30, 30], bends: [5, 5, 5] } }

fn Try.steps(self) -> List<Step> {
  List.filled_by(
    if @stops_early { 2 } else { 3 },
    i => step(i + 1, :top, @setups[i].0, @setups[i].1),
  )
}

// Flips and then tool changes, as one number.
fn Try.cost(self) -> Int {
  [1, 2].sum(i => {
    (if @setups[i].0 != @setups[i - 1].0 { 10 } else { 0 })
      + (if @setups[i].1 != @setups[i - 1].1 { 1 } else { 0 })
  })
}

fn date(is_second_day: Bool) -> Date {
  Date.of(2027, 3, if is_second_day { 2 } else { 1 }) else panic("that's a date")
}

test "ranks agree with comparing every player's tries" (tries: List<Try>) {
  var state = State {}
  design = Design { part: shallow_part(), solution: [step(1), step(2), step(3)] }
  for day in [date(false), date(true)] {
    state.puzzles.insert(day, Puzzle(design, day.start_of_day(), day.start_of_day() + 24h))
  }

  for sent in tries {
    day = date(sent.is_second_day)
    _ = submit(
      edit state,
      saved_state.fake_tx(sent.player.name, day.start_of_day()),
      day,
      sent.steps(),
    )
  }

  for is_second_day in [false, true] {
    counted = tries.filter(it => it.is_second_day == is_second_day and not it.stops_early)
    bests = Player.all.filter_map(player => {
      (try counted.filter(it => it.player == player).map(it => it.cost()).min(), player.name)
    })

    expected = bests.map(((cost, name)) => "{1 + bests.count(it => it.0 < cost)} {cost} {name}")
    shown = places(state, date(is_second_day), Page {}).items
    expect shown.map(it => it.rank).is_sorted()
    expect shown
        .map(it => "{it.rank} {10 * it.score.flips + it.score.tool_changes} {it.player_id}")
        .sorted()
      == expected.sorted()
    expect player_count(state, date(is_second_day)) == bests.size
  }
}
