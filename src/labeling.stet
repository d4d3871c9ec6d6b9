// Finds a place for each label of a side view, where it touches nothing and it's plain what it
// names. Distances are in microns and directions in half degrees, as in geometry.stet.
import ./geometry { BoundingBox, Microns, Point, Segment, microns_per_mm, right_angle, trig_scale }
import ./part { Part }

// `size` is that of the text. The usual `distance` is from what the label names to its middle. The
// kinds that have the least choice of places take the earliest `turn`, and an angle goes with its
// disc.
pub table Kind | size: Microns | distance: Microns | turn: Int {
  disc         | 4_000         | 6_000             | 1
  angle        | 3_200         | 8_000             | 1
  sheet_end    | 3_600         | 7_000             | 2
  length       | 3_600         | 6_000             | 3
}

pub const disc_radius = 3_000

// Between any two things that mustn't touch.
const gap = 400

// From the middle of the sheet, which is 2 mm thick and has a stripe along its top face.
const sheet_clearance = 1_300 + gap

// A label that has a leader stands well back, so as not to seem to name what's next to it.
const leader_clearance = 3 * sheet_clearance

// Between the start of a leader and any label but its own.
const leader_start_gap = 3_000

// The part of a leader that's nearest its target, and so may be close to a corner there.
const leader_tip = 3_000

// The way to a label begins on the sheet, and after this far has to be clear of its own flanges
// too.
const own_flange_reach = 4_000

// How much further off anything else has to be, for a label to be plainly nearest to its own.
const margin = 2_000

// What a label names: a flange, or else a point, which is a corner, a sheet's end or a disc's
// middle.
pub type Target = flange(Segment) | point(Point)

// A `leader` is a line from the label to its target, and `box` is the room that it takes.
pub data Label {
  kind: Kind,
  text: Text,
  center: Point,
  box: BoundingBox,
  target: Target,
  leader: Segment? = none,
}

// The viewer picks the font. None of the usual sans-serif ones has digits over two thirds of an em
// wide, or lines over 1.2 em high, and our words are narrower than as many digits.
pub fn text_box(center: Point, text: Str, size: Microns) -> BoundingBox {
  center.box(text.char_count() * size / 3, size * 3 / 5)
}

// It stands on the ray, `extra` further along than is usual for its kind.
fn Label.new(kind: Kind, text: Str, target: Target, ray: Ray, extra: Microns) -> Label {
  center = ray.from.toward(ray.direction, kind.distance + extra)
  box = if kind is :disc {
    center.box(disc_radius, disc_radius)
  } else {
    text_box(center, text, kind.size)
  }

  Label { kind, text, center, box, target }
}

// The leader runs back along the ray, from the label's edge.
fn Label.add_leader(edit self, ray: Ray) {
  to_side = (@box.high.x - @center.x) * trig_scale / max(geometry.cosine(ray.direction).abs(), 1)
  to_top = (@box.high.y - @center.y) * trig_scale / max(geometry.sine(ray.direction).abs(), 1)
  to_edge = if @kind is :disc { disc_radius } else { min(to_side, to_top) }
  @leader = Segment { from: @center.toward(ray.direction, -to_edge), to: ray.from }
}

data Distances { to_middle: Int, to_edge: Int }

// How far the thing is from the label.
fn Label.distances(self, thing: Target) -> Distances {
  match thing {
    :flange(line) => Distances {
      to_middle: line.distance_to(@center),
      to_edge: line.distance_to_box(@box),
    }
    :point(at) => Distances {
      to_middle: at.distance_to(@center),
      to_edge: at.distance_to_box(@box),
    }
  }
}

fn Label.is_nearer_to_target_than(self, rival: Target) -> Bool {
  (own, other) = (@distances(@target), @distances(rival))
  own.to_middle + margin <= other.to_middle and own.to_edge + margin <= other.to_edge
}

fn Label.is_clear_of(self, line: Segment, distance: Microns) -> Bool {
  line.box().is_apart(distance, @box) or line.distance_to_box(@box) >= distance
}

// Whether this can still be read as it's meant, with `other` in the picture. A reader follows its
// leader if it has one, and otherwise goes by what's nearest.
fn Label.allows(self, other: Label) -> Bool {
  match @leader {
    some(leader) => other.keeps_off(leader)
    none => not other.could_pass_for(self) and not @is_by_wrong_disc(other)
  }
}

// A word may stop short of its box, and its leader mustn't then seem to begin at this label.
fn Label.keeps_off(self, leader: Segment) -> Bool {
  @is_clear_of(leader, 2 * gap) and leader.from.distance_to_box(@box) >= leader_start_gap
}

// Whether this could be taken for the label of `other`'s target.
fn Label.could_pass_for(self, other: Label) -> Bool {
  @kind == other.kind
    and @distances(other.target).to_middle <= other.distances(other.target).to_middle + gap
}

// Whether this is an angle that could be taken to go with `other`, which is another bend's disc.
fn Label.is_by_wrong_disc(self, other: Label) -> Bool {
  @kind is :angle
    and other.kind is :disc
    and @target != :point(other.center)
    and not @is_nearer_to_target_than(:point(other.center))
}

// Something to be labeled. `rivals` are the others of its kind, and `rays` say where its label may
// go, with the best first. A disc takes its `angle` along with it.
data Subject {
  kind: Kind,
  text: Text,
  target: Target,
  rivals: List<Target> = [],
  rays: List<Ray>,
  angle: Text? = none,
}

data Ray { from: Point, direction: Int }

// The rest of the way to the label's middle.
fn Ray.beyond(self, distance: Microns, label: Label) -> Segment {
  Segment { from: @from.toward(@direction, distance), to: label.center }
}

const fan_step = right_angle / 6

// All the way round, from `direction` both ways to its opposite.
fn fan(from: Point, direction: Int) -> List<Ray> {
  List.filled_by(4 * right_angle / fan_step, i => Ray {
    from,
    direction: direction + outward(i) * fan_step,
  })
}

// A comb's teeth are evenly spaced along a flange, and each can stand straight or lean either way.
const comb_teeth = 5
const comb_slants = 5
const slant_step = right_angle / 3

// Straight out from either side of a flange, beginning at its middle, and then at a slant.
fn comb(start: Point, direction: Int, length: Microns, side: Int) -> List<Ray> {
  var rays = List<Ray>()
  for slant in 0..comb_slants {
    for turn in [side, -side] {
      for tooth in 0..comb_teeth {
        from = start.toward(direction, length / 2 + outward(tooth) * length / (comb_teeth + 1))
        rays.push(Ray { from, direction: direction + turn + outward(slant) * slant_step })
      }
    }
  }

  rays
}

// 0, 1, -1, 2, -2 and so on.
fn outward(index: Int) -> Int {
  if index % 2 == 1 { (index + 1) / 2 } else { -index / 2 }
}

// The side of a flange that its neighbors lean away from.
fn roomy_side(part: Part, flange_index: Int) -> Int {
  adjoining = part.bends[max(flange_index - 1, 0)..min(flange_index + 1, part.bends.size)]
  if adjoining.sum() > 0 { -right_angle } else { right_angle }
}

// In order along the sheet, and then its two ends.
fn subjects_of(part: Part, points: [Point], flanges: [Segment]) -> List<Subject> {
  (corners, sides) = (points[1..points.size - 1].map(Target.point), flanges.map(Target.flange))
  var subjects = List<Subject>()
  for at, length in part.flanges {
    if at > 0 {
      angle = part.bends[at - 1]
      halfway = (part.direction(at - 1) + part.direction(at)) / 2
      subjects.push(Subject {
        kind: :disc,
        text: "{at}",
        target: corners[at - 1],
        rivals: corners[..at - 1] + corners[at..],
        rays: fan(points[at], halfway - angle.sign() * right_angle),
        angle: "{angle.abs()}°",
      })
    }

    subjects.push(Subject {
      kind: :length,
      text: "{length}",
      target: sides[at],
      rivals: sides[..at] + sides[at + 1..],
      rays: comb(points[at], part.direction(at), length * microns_per_mm, roomy_side(part, at)),
    })
  }

  (start, end) = (points[0], points[points.size - 1])
  subjects + [
    sheet_end("start", start, part.direction(0) + 2 * right_angle, end),
    sheet_end("end", end, part.direction(part.flanges.size - 1), start),
  ]
}

fn sheet_end(text: Str, at: Point, direction: Int, other_end: Point) -> Subject {
  Subject {
    kind: :sheet_end,
    text,
    target: :point(at),
    rivals: [:point(other_end)],
    rays: fan(at, direction),
  }
}

// The ways to place a label, from best to worst. Each tries distances that are `from` to `to` more
// than usual, and all but the first draw a leader. The last is so that there's always a drawing: it
// looks further than the other labels could fill, and lets the leader cross anything.
table Reach     | cost: Int | from: Microns | to: Microns | step: Microns {
  beside        | 0         | 0             | 2_000       | 1_000
  short_line    | 2         | 7_000         | 16_000      | 3_000
  long_line     | 3         | 20_000        | 40_000      | 4_000
  across_sheet  | 6         | 7_000         | 40_000      | 3_000
  across_labels | 1_000     | 7_000         | 400_000     | 3_000
}

// The labels that have been placed so far.
type Layout { flanges: List<Segment>, labels: List<Label> = [] }

// Adds the subject's label in the best way that has room for it.
fn Layout.place(edit self, subject: Subject) -> Reach {
  for reach in Reach.all {
    if @add(subject, reach) { return reach }
  }

  panic("there's room far from the sheet")
}

// Adds the subject's label at the first place that suits it, if any does.
fn Layout.add(edit self, subject: Subject, reach: Reach) -> Bool {
  for ray in subject.rays {
    for extra in reach.from..=reach.to by reach.step {
      var label = Label(subject.kind, subject.text, subject.target, ray, extra)
      if reach is not :beside { label.add_leader(ray) }
      if not @suits(label, subject.rivals, ray, reach) { continue }

      around = Ray { from: label.center, direction: ray.direction }
      @labels.push(label)
      angle = subject.angle else return true
      if @add_angle(angle, around, subject.rivals) { return true }
      _ = @labels.pop()
    }
  }

  false
}

// An angle always stands beside its disc, which is where `usual` begins.
fn Layout.add_angle(edit self, text: Str, usual: Ray, other_corners: [Target]) -> Bool {
  reach = Reach.beside
  for ray in fan(usual.from, usual.direction) {
    for extra in reach.from..=reach.to by reach.step {
      label = Label(:angle, text, :point(ray.from), ray, extra)
      if @suits(label, other_corners, ray, reach) {
        @labels.push(label)
        return true
      }
    }
  }

  false
}

fn Layout.suits(self, label: Label, rivals: [Target], ray: Ray, reach: Reach) -> Bool {
  @has_room_for(label) and match reach {
    :beside => {
      @stays_readable_with(label)
        and rivals.all(it => label.is_nearer_to_target_than(it))
        and @has_clear_sight(label, ray)
    }
    :short_line | :long_line => @stays_readable_with(label) and @has_clear_sight(label, ray)
    :across_sheet => @stays_readable_with(label) and @misses_corners(label, ray)
    :across_labels => true
  }
}

fn Layout.has_room_for(self, label: Label) -> Bool {
  clearance = if label.leader is none { sheet_clearance } else { leader_clearance }
  @flanges.all(it => label.is_clear_of(it, clearance))
    and @labels.all(it => label.box.is_apart(gap, it.box))
}

fn Layout.stays_readable_with(self, label: Label) -> Bool {
  @labels.all(it => it.allows(label) and label.allows(it))
}

// A leader that passed over a corner would seem to end there.
fn Layout.misses_corners(self, label: Label, ray: Ray) -> Bool {
  way = ray.beyond(leader_tip, label)
  not @flanges.any(
    it => way.passes_within(sheet_clearance, it.from) or way.passes_within(sheet_clearance, it.to)
  )
}

// Whether neither the sheet nor another label's leader comes between a label and its target.
fn Layout.has_clear_sight(self, label: Label, ray: Ray) -> Bool {
  (whole, outer) = (ray.beyond(0, label), ray.beyond(own_flange_reach, label))
  @flanges.all(flange => {
    is_own = flange.passes_within(gap, ray.from)
    not flange.is_within(sheet_clearance, if is_own { outer } else { whole })
  }) and not @labels.any(it => it.leader is some(leader) and leader.is_within(gap, whole))
}

// The labels that the subject at index `at` was given in one round, and the cost of their reach.
data Placement { at: Size, labels: List<Label>, cost: Int }

// One round, which places every subject afresh. `order` has their indexes.
fn place_all(flanges: [Segment], subjects: [Subject], order: [Size]) -> List<Placement> {
  var layout = Layout { flanges }
  order.map(at => {
    earlier = layout.labels.size
    cost = layout.place(subjects[at]).cost
    Placement { at, labels: layout.labels[earlier..], cost }
  })
}

const max_rounds = 8

// Each flange's length, each bend's disc and angle, and "start" and "end".
pub fn labels(part: Part) -> List<Label> {
  points = part.side_view()
  flanges =
    List.filled_by(part.flanges.size, at => Segment { from: points[at], to: points[at + 1] })
  subjects = subjects_of(part, points, flanges)

  // Any subject that needs a leader goes first in the next round, and the best round is kept.
  var order = List.filled_by<Size>(subjects.size, at => at).sorted_by(at => subjects[at].kind.turn)
  var best = List<Placement>()
  for _ in 0..max_rounds {
    var round = place_all(flanges, subjects, order)
    round.sort_by(it => -it.cost)
    order = round.map(it => it.at)
    if best.is_empty() or total_cost(round) < total_cost(best) { best = round }
    if total_cost(best) == 0 { break }
  }

  best.sort_by(it => it.at)
  best.flat_map(it => copy it.labels)
}

fn total_cost(round: [Placement]) -> Int { round.sum(it => it.cost) }
