// Finds a place for each label of a side view, where it touches nothing and it's plain what it
// names. Distances are in microns and directions in half degrees, as in geometry.stet.
import ./geometry { BoundingBox, Microns, Point, Segment, microns_per_mm, right_angle, trig_scale }
import ./part { Part }

// `size` is that of the text. The usual `distance` is from what the label names to its middle.
pub table Kind | size: Microns | distance: Microns {
  disc         | 4_000         | 6_000
  angle        | 3_200         | 8_000
  sheet_end    | 3_600         | 7_000
  length       | 3_600         | 6_000
}

pub const disc_radius = 3_000

// Between any two things that mustn't touch.
const gap = 400

// From the middle of the sheet, which is 2 mm thick and has a stripe along its top face.
const sheet_gap = 1_300 + gap

// How much further off anything else has to be, for a label to be plainly nearest to its own.
const margin = 2_000

// What a label names: a flange, or else a point, which is a corner, a sheet's end or a disc's
// middle.
pub type Target = flange(Segment) | point(Point)

// A `leader` is a line from the label to its target, and `box` is the room that it takes.
pub data Label {
  kind: Kind,
  text: Text,
  center: Point,
  box: BoundingBox,
  target: Target,
  leader: Segment? = none,
}

// The viewer picks the font. None of the usual sans-serif ones has digits over two thirds of an em
// wide, or lines over 1.2 em high, and our words are narrower than as many digits.
pub fn text_box(center: Point, text: Str, size: Microns) -> BoundingBox {
  center.box(text.char_count() * size / 3, size * 3 / 5)
}

// It stands on the ray, `extra` further along than is usual for its kind.
fn Label.new(kind: Kind, text: Str, target: Target, ray: Ray, extra: Microns) -> Label {
  center = ray.from.toward(ray.direction, kind.distance + extra)
  box = if kind is :disc {
    center.box(disc_radius, disc_radius)
  } else {
    text_box(center, text, kind.size)
  }

  Label { kind, text, center, box, target }
}

// The leader runs back along the ray, from the label's edge.
fn Label.add_leader(edit self, ray: Ray) {
  to_side = (@box.high.x - @center.x) * trig_scale / max(geometry.cosine(ray.direction).abs(), 1)
  to_top = (@box.high.y - @center.y) * trig_scale / max(geometry.sine(ray.direction).abs(), 1)
  to_edge = if @kind is :disc { disc_radius } else { min(to_side, to_top) }
  @leader = Segment { from: @center.toward(ray.direction, -to_edge), to: ray.from }
}

// The distance to the label's middle, and to its edge.
fn Label.distances(self, thing: Target) -> (Int, Int) {
  match thing {
    :flange(line) => (line.distance_to(@center), line.distance_to_box(@box))
    :point(at) => (at.distance_to(@center), at.distance_to_box(@box))
  }
}

fn Label.is_nearer_to_target_than(self, rival: Target) -> Bool {
  (own, other) = (@distances(@target), @distances(rival))
  own.0 + margin <= other.0 and own.1 + margin <= other.1
}

fn Label.is_clear_of(self, line: Segment, distance: Microns) -> Bool {
  line.box().is_apart(distance, @box) or line.distance_to_box(@box) >= distance
}

// Whether this can still be read as it's meant, with `other` in the picture.
fn Label.allows(self, other: Label) -> Bool {
  if @leader is some(leader) {
    // A word may stop short of its box, and the leader mustn't then seem to begin at `other`.
    return other.is_clear_of(leader, 2 * gap) and leader.from.distance_to_box(other.box) >= 3_000
  }

  if @kind == other.kind {
    return other.distances(@target).0 > @distances(@target).0 + gap
  }

  if @kind is not :angle or other.kind is not :disc { return true }

  @target == :point(other.center) or @is_nearer_to_target_than(:point(other.center))
}

// Something to be labeled. `rivals` are the others of its kind, and `rays` say where its label may
// go, with the best first. A disc takes its `angle` along with it.
data Subject {
  kind: Kind,
  text: Text,
  target: Target,
  rivals: List<Target> = [],
  rays: List<Ray>,
  angle: Text? = none,
}

data Ray { from: Point, direction: Int }

// The rest of the way to the label's middle.
fn Ray.beyond(self, distance: Microns, label: Label) -> Segment {
  Segment { from: @from.toward(@direction, distance), to: label.center }
}

// Every 15 degrees, from `direction` round both ways to its opposite.
fn fan(from: Point, direction: Int) -> List<Ray> {
  List.filled_by(24, i => Ray { from, direction: direction + outward(i) * 30 })
}

// Straight out from either side of a flange, beginning at its middle, and then at a slant.
fn comb(start: Point, direction: Int, length: Microns, side: Int) -> List<Ray> {
  var rays = List<Ray>()
  for slant in 0..5 {
    for turn in [side, -side] {
      for shift in 0..5 {
        from = start.toward(direction, length / 2 + outward(shift) * length / 6)
        rays.push(Ray { from, direction: direction + turn + outward(slant) * 60 })
      }
    }
  }

  rays
}

// 0, 1, -1, 2, -2 and so on.
fn outward(index: Int) -> Int {
  if index % 2 == 1 { (index + 1) / 2 } else { -index / 2 }
}

// The side of a flange that its neighbors lean away from.
fn roomy_side(part: Part, flange_index: Int) -> Int {
  adjoining = part.bends[max(flange_index - 1, 0)..min(flange_index + 1, part.bends.size)]
  if adjoining.sum() > 0 { -right_angle } else { right_angle }
}

// In order along the sheet, and then its two ends.
fn subjects_of(part: Part, points: [Point], flanges: [Segment]) -> List<Subject> {
  (corners, sides) = (points[1..points.size - 1].map(Target.point), flanges.map(Target.flange))
  var subjects = List<Subject>()
  for at, length in part.flanges {
    if at > 0 {
      angle = part.bends[at - 1]
      halfway = (part.direction(at - 1) + part.direction(at)) / 2
      subjects.push(Subject {
        kind: :disc,
        text: "{at}",
        target: corners[at - 1],
        rivals: corners[..at - 1] + corners[at..],
        rays: fan(points[at], halfway - angle.sign() * right_angle),
        angle: "{angle.abs()}°",
      })
    }

    subjects.push(Subject {
      kind: :length,
      text: "{length}",
      target: sides[at],
      rivals: sides[..at] + sides[at + 1..],
      rays: comb(points[at], part.direction(at), length * microns_per_mm, roomy_side(part, at)),
    })
  }

  (start, end) = (points[0], points[points.size - 1])
  subjects + [
    sheet_end("start", start, part.direction(0) + 2 * right_angle, end),
    sheet_end("end", end, part.direction(part.flanges.size - 1), start),
  ]
}

fn sheet_end(text: Str, at: Point, direction: Int, other_end: Point) -> Subject {
  Subject {
    kind: :sheet_end,
    text,
    target: :point(at),
    rivals: [:point(other_end)],
    rays: fan(at, direction),
  }
}

// The ways to place a label, from best to worst. Each tries distances that are `from` to `to` more
// than usual, and all but the first draw a leader. The last is so that there's always a drawing: it
// looks further than the other labels could fill, and lets the leader cross anything.
table Reach     | cost: Int | from: Microns | to: Microns | step: Microns {
  beside        | 0         | 0             | 2_000       | 1_000
  short_line    | 2         | 7_000         | 16_000      | 3_000
  long_line     | 3         | 20_000        | 40_000      | 4_000
  across_sheet  | 6         | 7_000         | 40_000      | 3_000
  across_labels | 1_000     | 7_000         | 400_000     | 3_000
}

// The labels that have been placed so far.
type Layout { flanges: List<Segment>, labels: List<Label> = [] }

// Adds the subject's label in the best way that has room for it.
fn Layout.place(edit self, subject: Subject) -> Reach {
  for reach in Reach.all {
    if @add(subject, reach) { return reach }
  }

  panic("there's room far from the sheet")
}

// Adds the subject's label at the first place that suits it, if any does.
fn Layout.add(edit self, subject: Subject, reach: Reach) -> Bool {
  for ray in subject.rays {
    for extra in reach.from..=reach.to by reach.step {
      var label = Label(subject.kind, subject.text, subject.target, ray, extra)
      if reach is not :beside { label.add_leader(ray) }
      if not @suits(label, subject.rivals, ray, reach) { continue }

      around = Ray { from: label.center, direction: ray.direction }
      @labels.push(label)
      angle = subject.angle else return true
      if @add_angle(angle, around, subject.rivals) { return true }
      _ = @labels.pop()
    }
  }

  false
}

// An angle always stands beside its disc, which is where `usual` begins.
fn Layout.add_angle(edit self, text: Str, usual: Ray, other_corners: [Target]) -> Bool {
  reach = Reach.beside
  for ray in fan(usual.from, usual.direction) {
    for extra in reach.from..=reach.to by reach.step {
      label = Label(:angle, text, :point(ray.from), ray, extra)
      if @suits(label, other_corners, ray, reach) {
        @labels.push(label)
        return true
      }
    }
  }

  false
}

fn Layout.suits(self, label: Label, rivals: [Target], ray: Ray, reach: Reach) -> Bool {
  // One with a leader stands well back, so as not to seem to name what's next to it.
  clearance = if reach is :beside { sheet_gap } else { 3 * sheet_gap }
  is_clear = @flanges.all(it => label.is_clear_of(it, clearance))
    and @labels.all(it => label.box.is_apart(gap, it.box))
  if not is_clear or reach is :across_labels { return is_clear }

  @labels.all(it => it.allows(label) and label.allows(it))
    and (reach is not :beside or rivals.all(it => label.is_nearer_to_target_than(it)))
    and if reach is :across_sheet {
      @misses_corners(label, ray)
    } else {
      @has_clear_sight(label, ray)
    }
}

// A leader that passed over a corner would seem to end there.
fn Layout.misses_corners(self, label: Label, ray: Ray) -> Bool {
  way = ray.beyond(3_000, label)
  not @flanges.any(
    it => way.passes_within(sheet_gap, it.from) or way.passes_within(sheet_gap, it.to)
  )
}

// Whether neither the sheet nor another label's leader comes between a label and its target.
fn Layout.has_clear_sight(self, label: Label, ray: Ray) -> Bool {
  (whole, outer) = (ray.beyond(0, label), ray.beyond(4_000, label))
  @flanges.all(flange => {
    is_own = flange.passes_within(gap, ray.from)
    not flange.is_within(sheet_gap, if is_own { outer } else { whole })
  }) and not @labels.any(it => it.leader is some(leader) and leader.is_within(gap, whole))
}

const max_rounds = 8

// Each flange's length, each bend's disc and angle, and "start" and "end".
pub fn labels(part: Part) -> List<Label> {
  points = part.side_view()
  flanges =
    List.filled_by(part.flanges.size, at => Segment { from: points[at], to: points[at + 1] })
  subjects = subjects_of(part, points, flanges)

  // Those that have the least choice go first. Any that then needs a leader goes first in the next
  // round, and the best round is kept.
  var order = List.filled_by(subjects.size, at => at).sorted_by(at => Int(subjects[at].kind))
  var best = List<List<Label>>(), least_cost = Int.max_value()
  for _ in 0..max_rounds {
    var layout = Layout { flanges }, placed = List.filled(subjects.size, List<Label>())
    var costs = List.filled(subjects.size, 0)
    for at in order {
      count = layout.labels.size
      costs[at] = layout.place(subjects[at]).cost
      placed[at] = copy layout.labels[count..]
    }

    if costs.sum() < least_cost { (best, least_cost) = (placed, costs.sum()) }
    if least_cost == 0 { break }
    order.sort_by(at => -costs[at])
  }

  best.flat_map(it => copy it)
}
