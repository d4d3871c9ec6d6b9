// Reads a side view from its SVG, as an apprentice would. It shares nothing with the code that
// draws one.
import ./part { Part }

// The numbers in these attributes of a tag, in order.
pub fn numbers_in(tag: Str, names: [Str]) -> List<Int> {
  names.flat_map(name => {
    rest = tag.cut_text(" {name}=\"").1 else panic("the tag has that attribute")
    rest.cut('"').0.replace(",", " ").words().map(it => it.to_int() else panic("that's a number"))
  })
}

data Spot { x: F64, y: F64 }

// One whose ends are the same stands for a point.
data Stroke { from: Spot, to: Spot }

fn dot(at: Spot) -> Stroke { Stroke { from: at, to: at } }

fn spots_in(tag: Str, names: [Str]) -> List<Spot> {
  numbers_in(tag, names).chunks(2).map(it => Spot { x: F64(it[0]), y: F64(it[1]) })
}

fn Spot.distance(self, stroke: Stroke) -> F64 {
  (dx, dy) = (stroke.to.x - stroke.from.x, stroke.to.y - stroke.from.y)
  (px, py) = (@x - stroke.from.x, @y - stroke.from.y)
  along = if stroke.from == stroke.to { 0.0 } else { (px * dx + py * dy) / (dx * dx + dy * dy) }
  share = along.clamp(0.0, 1.0)
  ((px - share * dx).powi(2) + (py - share * dy).powi(2)).sqrt()
}

fn Stroke.side_of(self, spot: Spot) -> F64 {
  (@to.x - @from.x) * (spot.y - @from.y) - (@to.y - @from.y) * (spot.x - @from.x)
}

fn Stroke.distance(self, other: Stroke) -> F64 {
  crosses = @side_of(other.from) * @side_of(other.to) < 0.0
    and other.side_of(@from) * other.side_of(@to) < 0.0
  if crosses { return 0.0 }

  min(
    min(@from.distance(other), @to.distance(other)),
    min(other.from.distance(self), other.to.distance(self)),
  )
}

type Kind = length | disc | angle | sheet_end | caption

// The box that a label takes up. A disc's text is its number.
data Mark { kind: Kind, text: Text, left: F64, top: F64, right: F64, bottom: F64 }

fn Mark.center(self) -> Spot {
  Spot { x: (@left + @right) / 2.0, y: (@top + @bottom) / 2.0 }
}

fn Mark.distance(self, stroke: Stroke) -> F64 {
  if @left <= stroke.from.x <= @right and @top <= stroke.from.y <= @bottom { return 0.0 }

  corners = [(@left, @top), (@right, @top), (@right, @bottom), (@left, @bottom)].map(
    ((x, y)) => Spot { x, y }
  )
  var least = F64.infinity()
  for at, from in corners {
    least = min(least, stroke.distance(Stroke { from, to: corners[(at + 1) % 4] }))
  }

  least
}

fn Mark.touches(self, other: Mark) -> Bool {
  @left <= other.right and other.left <= @right and @top <= other.bottom and other.top <= @bottom
}

// In ems. These widths, and the height below, are at least those of DejaVu Sans and Verdana, which
// are the widest of the usual sans-serif fonts.
table advance(character: Char) -> F64 {
  'm'                                    => 0.98
  'i' or 'l' or 'f' or ' ' or ',' or '.' => 0.37
  'r' or 't'                             => 0.43
  's' or '°'                             => 0.55
  else                                   => 0.64
}

fn text_mark(tag: Str, text: Str) -> Mark {
  (baseline, size) = (spots_in(tag, ["x", "y"])[0], F64(numbers_in(tag, ["font-size"])[0]))
  half_width = text.char_list().sum(advance) * size / 2.0
  kind: Kind = if text.to_int() is not none {
    :length
  } else if text.ends_with("°") {
    :angle
  } else if text == "start" or text == "end" {
    :sheet_end
  } else {
    :caption
  }

  Mark {
    kind,
    text,
    left: baseline.x - half_width,
    top: baseline.y - 0.93 * size,
    right: baseline.x + half_width,
    bottom: baseline.y + 0.24 * size,
  }
}

// `metal` has each stroke of the sheet and of its top face, with half of its width. Each of `lines`
// runs from a label to what that names.
type Picture {
  view: List<Int> = [],
  corners: List<Spot> = [],
  metal: List<(Stroke, F64)> = [],
  marks: List<Mark> = [],
  lines: List<Stroke> = [],
}

fn strokes(spots: [Spot]) -> List<Stroke> {
  List.filled_by(spots.size - 1, at => Stroke { from: spots[at], to: spots[at + 1] })
}

fn Picture.new(svg: Str) -> Picture {
  var picture = Picture {}
  for tag in svg.split('<') {
    match tag.cut(' ').0 {
      "svg" => picture.view = numbers_in(tag, ["viewBox"])
      "polyline" => {
        (spots, width) = (spots_in(tag, ["points"]), F64(numbers_in(tag, ["stroke-width"])[0]))
        if picture.corners.is_empty() { picture.corners = spots }
        picture.metal.append(strokes(spots).map(it => (it, width / 2.0)))
      }
      "line" => picture.lines.append(strokes(spots_in(tag, ["x1", "y1", "x2", "y2"])))
      "circle" => {
        (Spot { x, y }, r) = (spots_in(tag, ["cx", "cy"])[0], F64(numbers_in(tag, ["r"])[0]))
        picture.marks.push(Mark {
          kind: :disc,
          text: "",
          left: x - r,
          top: y - r,
          right: x + r,
          bottom: y + r,
        })
      }
      "text" => {
        mark = text_mark(tag, tag.cut('>').1 else "")
        if tag.contains(`fill="white"`) {
          edit disc = picture.marks.last() else panic("a number follows its disc")
          expect disc.kind is :disc and disc.center().distance(dot(mark.center())) < 3.0
          disc.text = mark.text
        } else {
          picture.marks.push(mark)
        }
      }
      else => {}
    }
  }

  picture
}

// The label that a line begins at.
fn Picture.source_of(self, line: Stroke) -> Mark? {
  mark = try @marks.min_by(it => it.distance(dot(line.from)))
  if mark.distance(dot(line.from)) <= 25.0 { copy mark } else { none }
}

// Each label that touches something or leaves the picture.
fn Picture.clashes(self) -> List<Text> {
  [left, top, width, height] = @view.map(it => F64(it)) else panic("a view has four numbers")
  var found = List<Text>()
  for at, mark in @marks {
    for other in @marks[..at] {
      if mark.touches(other) { found.push("{mark.text} touches {other.text}") }
    }

    if @metal.any(((stroke, reach)) => mark.distance(stroke) <= reach) {
      found.push("{mark.text} touches the sheet")
    }

    if @lines.any(it => @source_of(it) != mark and mark.distance(it) <= 2.0) {
      found.push("{mark.text} has a line through it")
    }

    if not (left < mark.left and mark.right < left + width)
        or not (top < mark.top and mark.bottom < top + height) {
      found.push("{mark.text} leaves the picture")
    }
  }

  found
}

// Which of `things` a label names: the one that its line ends on, or else the one that's nearest,
// both to its middle and to its edge.
fn Picture.named_by(self, mark: Mark, things: [Stroke]) -> Int? {
  if @lines.first_where(it => @source_of(it) == mark) is some(line) {
    return things.find_where(it => line.to.distance(it) < 3.0)
  }

  nearest = try things.find_min_by(it => mark.center().distance(it))
  if things.find_min_by(it => mark.distance(it)) == nearest { nearest } else { none }
}

// What's written for each of `things`. If one has several labels, they're joined by "&".
fn Picture.labels_of(self, kind: Kind, things: [Stroke]) -> List<Text> {
  marks = @marks.filter(it => it.kind == kind).map(it => (it.text, @named_by(it, things)))
  List.filled_by(things.size, at => marks.filter(it => it.1 == at).map(it => it.0).join("&"))
}

// Each label that's missing, or that seems to name the wrong thing.
fn Picture.misreadings(self, part: Part) -> List<Text> {
  (last, numbers) = (@corners.size - 1, List.filled_by(part.bends.size, at => "{at + 1}"))
  discs = @marks.filter(it => it.kind is :disc).sorted_by(it => it.text[..])
  readings: List<(List<Text>, List<Text>)> = [
    (@labels_of(:length, strokes(@corners)), part.flanges.map(it => "{it}")),
    (@labels_of(:disc, @corners[1..last].map(dot)), numbers),
    (@labels_of(:angle, discs.map(it => dot(it.center()))), part.bends.map(it => "{it.abs()}°")),
    (@labels_of(:sheet_end, [dot(@corners[0]), dot(@corners[last])]), ["start", "end"]),
  ]

  readings
    .filter(((seen, meant)) => seen != meant)
    .map(((seen, meant)) => "{meant} reads as {seen}")
}

// No such part can be made, and nothing could tell two corners apart that are in the same place.
fn Picture.runs_into_itself(self) -> Bool {
  flanges = strokes(@corners)
  for at in 2..flanges.size {
    if flanges[..at - 1].any(it => it.distance(flanges[at]) < 15.0) { return true }
  }

  false
}

// All that's wrong with this side view of the part.
pub fn flaws(svg: Str, part: Part) -> List<Text> {
  picture = Picture(svg)
  expect picture.marks.size == 3 * part.bends.size + 5
  picture.clashes() + if picture.runs_into_itself() { [] } else { picture.misreadings(part) }
}
