// The outline of some overlapping circles, cut into pieces. A crease is where two rims meet on it.
import math { tau }
import vectors { vec2 }
import ./obstacles { Obstacle, crossings }
import ./plane { Vec }

// Part of a rim, between two angles.
pub data Arc { circle: Obstacle, start: F64, end: F64 }

// The rim's direction from the center, at a share of the way along the arc.
pub fn Arc.outward(self, share: F64) -> Vec { direction(@start + (@end - @start) * share) }

pub fn Arc.position(self, share: F64) -> Vec { on_rim(@circle, @start + (@end - @start) * share) }

fn direction(angle: F64) -> Vec { vec2(angle.cos(), angle.sin()) }

fn on_rim(circle: Obstacle, angle: F64) -> Vec { circle.center + direction(angle) * circle.radius }

// Its radius is that of the smaller of its two circles.
data Crease { position: Vec, radius: F64 }

pub type Outline { arcs: List<Arc>, creases: List<Crease> }

// No circle may lie inside another. The outline includes the edge of any air that they shut in.
pub fn Outline.new(circles: [Obstacle]) -> Outline {
  bare = circles.flat_map(circle => bare_arcs(circle, circles.filter(other => other != circle)))
  Outline { arcs: bare.map(each => each.0), creases: bare.map(each => each.1) }
}

// The parts of a circle's rim that no other covers, each with the crease at which it starts.
fn bare_arcs(circle: Obstacle, others: [Obstacle]) -> List<(Arc, Crease)> {
  var cuts = List<(F64, Crease)>()
  for other in others {
    for position in crossings(circle, other) else continue {
      offset = position - circle.center
      cuts.push(
        (offset.y.atan2(offset.x), Crease { position, radius: min(circle.radius, other.radius) })
      )
    }
  }

  // Rounding can leave a rim with no crossing, and then it's all one arc.
  if cuts.is_empty() {
    cuts.push((0.0, Crease { position: on_rim(circle, 0.0), radius: circle.radius }))
  }

  cuts.sort_by(cut => cut.0)

  var bare = List<(Arc, Crease)>()
  for i, (start, crease) in cuts {
    arc = Arc { circle, start, end: cuts.get(i + 1)?.0 else (cuts[0].0 + tau) }
    middle = arc.position(0.5)
    if start < arc.end and not others.any(other => other.covers(middle)) {
      bare.push((arc, crease))
    }
  }

  bare
}

// How far a position is from the nearest crease, in that crease's radii.
pub fn Outline.crease_distance(self, position: Vec) -> F64 {
  @creases.map(crease => (position - crease.position).length() / crease.radius).min()
    else F64.infinity()
}

// The flow changes fastest at a crease, so pieces are short there, and grow with their distance
// from it. These are in radii. The last limits how many a huge circle needs beside a tiny one.
const longest_piece = 0.5
const piece_at_crease = 0.01
const shortest_piece = 1e-4

// How long a piece of this circle's rim should be at an angle, in radians.
pub fn Outline.piece_size(self, circle: Obstacle, angle: F64) -> F64 {
  position = on_rim(circle, angle)
  var length = longest_piece * circle.radius
  for crease in @creases {
    length = min(length, piece_at_crease * crease.radius + (position - crease.position).length())
  }

  max(length / circle.radius, shortest_piece)
}

// Returns the whole outline, in pieces whose sizes change smoothly along each arc.
pub fn Outline.pieces(self) -> List<Arc> { @arcs.flat_map(arc => @pieces_of(arc)) }

const steps_per_piece = 4.0

fn Outline.pieces_of(self, arc: Arc) -> List<Arc> {
  // It walks the arc in steps that follow the size, and then shares those steps out evenly.
  var marks: List<F64> = [arc.start], angle = arc.start, step = 0.0
  while angle < arc.end {
    halfway = angle + @piece_size(arc.circle, angle) / steps_per_piece / 2.0
    step = @piece_size(arc.circle, halfway) / steps_per_piece
    angle += step
    marks.push(angle)
  }

  steps = F64(marks.size - 1) - (angle - arc.end) / step
  count = (steps / steps_per_piece).ceil().to_int(0) else panic("an arc has a few steps")
  List.filled_by(count, i => Arc {
    circle: arc.circle,
    start: interpolated(marks, steps * F64(i) / F64(count)),
    end: interpolated(marks, steps * F64(i + 1) / F64(count)),
  })
}

// The value at an index that may lie between two of the list's.
fn interpolated(values: [F64], index: F64) -> F64 {
  before = index.floor().to_int_clamped(0, values.size - 2)
  values[before] + (values[before + 1] - values[before]) * (index - F64(before))
}
