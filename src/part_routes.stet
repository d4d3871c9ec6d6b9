// The routes that show the machine and each day's part.
import json { Json }
import time { Date }
import server/http { Anyone, Request }
import server/verbs { Verbs }
import ./booking { Lesson, Title }
import ./days
import ./geometry { Point }
import ./machine { Obstacle, Punch, Tool }
import ./paging { Page }
import ./part { Angle, Length }
import ./puzzle { Puzzle }
import ./sequence { Score, Step }
import ./state { State, database }
import ./unsaved

pub fn add_routes(edit router: http.Router<Text>) {
  router.read("GET /machine", show_machine)
  router.read("GET /parts", list)
  router.read("GET /parts/:day", show)
}

pub type Millimeters = Decimal(3)
pub data Position is Json { x: Millimeters, y: Millimeters }

fn positions(points: [Point]) -> List<Position> {
  points.map(it => Position { x: Millimeters.units(it.x), y: Millimeters.units(it.y) })
}

data ToolReply is Json { tool: Tool, outline: List<Position> }
data SetupReply is Json { punch: Punch, tools: List<ToolReply> }
data MachineReply is Json { sheet_thickness: Int, setups: List<SetupReply> }

// The tools with each punch fitted, as they stand when it first touches a flat sheet.
fn show_machine(_: Anyone) -> MachineReply {
  setups = Punch.all.map(punch => {
    SetupReply { punch, tools: machine.obstacles(punch, 0).map(tool_reply) }
  })

  MachineReply { sheet_thickness: machine.thickness_mm, setups }
}

fn tool_reply(obstacle: Obstacle) -> ToolReply {
  ToolReply { tool: obstacle.tool, outline: positions(obstacle.outline) }
}

pub data PartReply {
  day: Date,
  title: Title?,
  is_open: Bool,
  closes: Moment,
  flanges: List<Length>,
  bends: List<Angle>,
  side_view: List<Position>,
  par: Score,
  solution: List<Step>?,
  lesson: Lesson?,
}

PartReply is Json { writes_null = true }

fn part_reply(day: Date, puzzle: Puzzle, now: Moment) -> PartReply {
  PartReply {
    day,
    title: puzzle.title,
    is_open: puzzle.is_open(now),
    closes: puzzle.closes,
    flanges: puzzle.part.flanges,
    bends: puzzle.part.bends,
    side_view: positions(puzzle.part.side_view()),
    par: puzzle.par(),
    solution: puzzle.revealed_solution(),
    lesson: puzzle.revealed_lesson(),
  }
}

fn show(_: Anyone, day: Str) -> PartReply {
  now = unsaved.settled_now()
  named_part(database.state(), day, now)
}

// privacy.stet proves that this keeps the secrets, so put any new logic here and not in `show`.
pub fn named_part(state: State, name: Str, now: Moment) -> PartReply {
  found = days.find(state, name, now)
  part_reply(found.day, found.puzzle, now)
}

data PartsReply { parts: List<PartReply>, next: Text? }
PartsReply is Json { writes_null = true }

fn list(_: Anyone, request: Request, wanted: Page) -> PartsReply {
  now = unsaved.settled_now()
  database.read(request, state => newest_parts(state, wanted, now))
}

fn newest_parts(state: State, wanted: Page, now: Moment) -> PartsReply {
  // It lists no part before its morning, and shows no more of one than its own route does.
  claim every listed in result.parts {
    state.puzzles.row(listed.day) is some(puzzle)
      and puzzle.opens <= now
      and listed == part_reply(listed.day, puzzle, now)
  }

  page = state.puzzles.all().reversed().page(wanted.from, wanted.limit, (day, puzzle) => {
    if puzzle.is_published(now) { some(part_reply(day, puzzle, now)) } else { none }
  })

  PartsReply { parts: page.items, next: page.next }
}
