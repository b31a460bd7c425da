// The velocity of the air at one instant.
//
// Air goes round an obstacle by the circle theorem: each whirlpool has an opposite image inside it,
// and the two cancel across the rim. That's exact for one obstacle. Images have no images of their
// own, so with several it's close, and `outside` stops what little would leak in. Circles that
// overlap make a shape, whose flow is fitted instead.
import math { tau }
import vectors { vec2 }
import ./layout { Layout, Owner }
import ./obstacles { Obstacle, outside }
import ./plane { Vec }
import ./shape { Shape }
import ./vortex { Vortex, point_vortex }
import ./whirlpools { Whirlpool }

// All that the flow depends on, apart from the whirlpools.
pub data Air { strength_unit: F64, breeze: Vec = Vec.zero(), layout: Layout = Layout([]) }

pub fn Air.swirl(self, whirlpool: Whirlpool) -> F64 {
  F64(whirlpool.strength) * @strength_unit / tau
}

fn Air.vortex(self, whirlpool: Whirlpool) -> Vortex {
  radius_squared = whirlpool.radius * whirlpool.radius
  Vortex { center: whirlpool.position, swirl: @swirl(whirlpool), radius_squared }
}

// The same air, once its obstacles have traveled for some seconds.
pub fn Air.after(self, seconds: F64) -> Air {
  Air { strength_unit: @strength_unit, breeze: @breeze, layout: @layout.after(seconds) }
}

// The breeze, as an obstacle feels it.
pub fn Air.wind(self, obstacle: Obstacle) -> Vec { @breeze - obstacle.velocity }

// The images that lie near an obstacle's center are summed into one short power series, so each
// obstacle costs a dozen terms, and not another vortex for every whirlpool. An image that's this
// share of the radius from the center loses about 1e-5 of its effect on the rim.
const term_count = 12
const series_reach = 0.4

// Treating vectors as complex numbers, the velocity is the sum of terms[k] * s^(k + 1), where s is
// radius * offset / |offset|^2.
data Series { owner: Owner, center: Vec, radius: F64, terms: Terms }

type Terms = [Vec; term_count]

// A vortex of the flow, with the obstacle that it belongs to. A whirlpool belongs to none.
data Member { vortex: Vortex, owner: Owner? = none }

// The vortices that are fitted to a shape, by the index of the first among the flow's members.
type Barrier { shape: Frozen<Shape>, first: Size }

pub type Flow { pub readonly air: Air, members: List<Member>, series: List<Series> }

// Each obstacle turns aside the air as those before it have left it, or one inside a ring would
// stir it with a breeze that isn't there. A shape is then fitted again to those that came after.
pub fn Flow.new(air: Air, whirlpools: [Whirlpool]) -> Flow {
  members = whirlpools.map(whirlpool => Member { vortex: air.vortex(whirlpool) })
  var flow = Flow { air, members, series: [] }
  barriers = flow.add_shapes(air.layout.shapes)
  if barriers.size > 1 { flow.refit(barriers) }

  circles = air.layout.unfitted()
  if not circles.is_empty() {
    flow.add_circles(circles)
    flow.refit(barriers)
  }

  flow
}

fn Flow.add(edit self, vortices: [Vortex], owner: Owner) {
  for vortex in vortices { @members.push(Member { vortex, owner }) }
}

// Adds each shape's images of the whirlpools, which are all that the flow has so far. Then adds
// each one's barrier, and returns those.
fn Flow.add_shapes(edit self, shapes: [Frozen<Shape>]) -> List<Barrier> {
  if shapes.is_empty() { return [] }

  whirlpools = @members.map(member => member.vortex)
  for i, shape in shapes {
    @add(shape.balanced(shallow_images(whirlpools, shape)), :shape(i))
  }

  var barriers = List<Barrier>()
  for i, shape in shapes {
    barriers.push(Barrier { shape, first: @members.size })
    @add(shape.barrier(@velocities_round(shape)), :shape(i))
  }

  barriers
}

// Adds each circle's images of all that's in the flow so far. Circles don't reflect one another.
fn Flow.add_circles(edit self, circles: [Obstacle]) {
  met = @members.map(member => member.vortex)
  for i, circle in circles {
    (terms, shallow) = reflect(@air.wind(circle), met, circle)
    @series.push(Series { owner: :circle(i), center: circle.center, radius: circle.radius, terms })
    @add(shallow, :circle(i))
  }
}

// Adds to each shape's barrier what it takes to stop the air that still crosses its outline.
fn Flow.refit(edit self, barriers: [Barrier]) {
  for barrier in barriers {
    for i, more in barrier.shape.barrier(@velocities_round(barrier.shape)) {
      @members[barrier.first + i].vortex.swirl += more.swirl
    }
  }
}

// The flow that's left when these obstacles add nothing to it.
fn Flow.without(self, ignored: [Owner]) -> Flow {
  Flow {
    air: @air,
    members: @members.filter(member => not (member.owner is some(owner) and ignored.has(owner))),
    series: @series.filter(series => not ignored.has(series.owner)),
  }
}

// The air's velocity at each of a shape's probes, as seen from the shape.
//
// It leaves out any obstacle that's passing through the shape. That one's flow has no limit inside
// it, and the air that it displaces could only get out by the creases, as jets all round the shape.
pub fn Flow.velocities_round(self, shape: Shape) -> List<Vec> {
  (positions, passing) =
    (shape.probes.map(probe => probe.position), @air.layout.passing_through(shape))
  velocities = if passing.is_empty() {
    @velocities_in_the_open(positions)
  } else {
    @without(passing).velocities_in_the_open(positions)
  }

  velocities.map(velocity => velocity - shape.velocity())
}

// A fit is too coarse for a whirlpool that's close, so that has an image in each rim that it faces.
fn shallow_images(whirlpools: [Vortex], shape: Shape) -> List<Vortex> {
  var images = List<Vortex>()
  for vortex in whirlpools {
    for circle in shape.circles {
      mirrored = image(vortex, circle)
      offset = mirrored.center - circle.center
      if offset.length() <= series_reach * circle.radius { continue }
      facing = circle.center + offset * (circle.radius / offset.length())
      if not shape.circles.any(other => other != circle and other.covers(facing)) {
        images.push(mirrored)
      }
    }
  }

  images
}

// Returns the terms of an obstacle's series, and the images that are too near its rim for that.
fn reflect(wind: Vec, met: [Vortex], obstacle: Obstacle) -> (Terms, List<Vortex>) {
  var terms = [Vec.zero(); term_count], shallow = List<Vortex>()
  terms[1] = -conjugate(wind)
  for vortex in met {
    mirrored = image(vortex, obstacle)
    place = conjugate(mirrored.center - obstacle.center) / obstacle.radius

    // Each image is balanced at the center, so that the obstacle isn't a whirlpool itself.
    var term = vec2(0.0, mirrored.swirl / obstacle.radius)
    if place.length_squared() > series_reach * series_reach {
      shallow.push(mirrored)
      terms[0] -= term
    } else {
      for k in 1..term_count {
        term = term.rotate(place)
        terms[k] += term
      }
    }
  }

  (terms, shallow)
}

fn conjugate(vector: Vec) -> Vec { vec2(vector.x, -vector.y) }

// A whirlpool's soft core puts its image a little deeper than the usual inverse point. That core,
// scaled down as the distance is, stands for the image's depth.
fn image(vortex: Vortex, obstacle: Obstacle) -> Vortex {
  offset = vortex.center - obstacle.center
  (distance, radius) = (offset.length(), obstacle.radius)
  near = ((distance - radius) * (distance - radius) + vortex.radius_squared).sqrt()
  far = ((distance + radius) * (distance + radius) + vortex.radius_squared).sqrt()
  scale = 2.0 * radius / (near + far)
  center = obstacle.center + offset * (scale * scale)
  point_vortex(center, -vortex.swirl, vortex.radius_squared * scale * scale)
}

// Inside an obstacle, the velocity is that at its rim, less any part that leads further in. So a
// leaf that has strayed inside slides out again, and isn't run over.
pub fn Flow.velocities(self, positions: [Vec]) -> List<Vec> {
  clear = positions.map(position => outside(@air.layout.obstacles, position))
  var velocities = @velocities_in_the_open(clear)
  if clear == positions { return velocities }

  circles = @air.layout.shown()
  for i, position in positions {
    if clear[i] == position { continue }
    outward = (clear[i] - position).normalize_or_zero()
    rim = circles.min_by(circle => circle.distance_to(clear[i])) else panic("one covers it")
    velocities[i] -= outward * min((velocities[i] - rim.velocity).dot(outward), 0.0)
  }

  velocities
}

const lanes = 16

// The same, for positions that no obstacle covers. Nearly all of a step's time is spent here, so
// they're worked on side by side.
pub simd fn Flow.velocities_in_the_open(self, positions: [Vec]) -> List<Vec> {
  var out = List<Vec>()
  out.reserve(positions.size)
  for group in positions.chunks(lanes) {
    // Spare lanes repeat the last position.
    var x = [0.0; lanes], y = [0.0; lanes]
    for k in 0..lanes {
      position = group[min(k, group.size - 1)]
      (x[k], y[k]) = (position.x, position.y)
    }

    var u = [@air.breeze.x; lanes], v = [@air.breeze.y; lanes]
    for i in 0..@members.size / 2 {
      add_vortices(@members[2 * i].vortex, @members[2 * i + 1].vortex, x, y, edit u, edit v)
    }

    // An odd one gets a partner that does nothing.
    if @members.size % 2 == 1 {
      idle = Vortex { ..@members[0].vortex, swirl: 0.0 }
      add_vortices(@members[@members.size - 1].vortex, idle, x, y, edit u, edit v)
    }

    for series in @series { add_series(series, x, y, edit u, edit v) }
    for k in 0..group.size { out.push(vec2(u[k], v[k])) }
  }

  out
}

type Row = [F64; lanes]

// Division is the slowest part, so two vortices share one.
inline fn add_vortices(a: Vortex, b: Vortex, x: Row, y: Row, edit u: Row, edit v: Row) {
  for k in 0..lanes {
    (a_x, a_y) = (x[k] - a.center.x, y[k] - a.center.y)
    (b_x, b_y) = (x[k] - b.center.x, y[k] - b.center.y)
    a_squared = a_x * a_x + a_y * a_y + a.radius_squared
    b_squared = b_x * b_x + b_y * b_y + b.radius_squared
    inverse = 1.0 / (a_squared * b_squared)
    (a_spin, b_spin) = (a.swirl * b_squared * inverse, b.swirl * a_squared * inverse)
    u[k] -= a_y * a_spin + b_y * b_spin
    v[k] += a_x * a_spin + b_x * b_spin
  }
}

// Far from 0, rounding can bring a shape's probe to the very center of a tiny circle that travels
// with it. This keeps the flow finite there, and is too small to change it anywhere else.
const core_squared = 1e-100

inline fn add_series(series: Series, x: Row, y: Row, edit u: Row, edit v: Row) {
  var s_x = [0.0; lanes], s_y = [0.0; lanes], sum_x = [0.0; lanes], sum_y = [0.0; lanes]
  for k in 0..lanes {
    (dx, dy) = (x[k] - series.center.x, y[k] - series.center.y)
    scale = series.radius / (dx * dx + dy * dy + core_squared)
    (s_x[k], s_y[k]) = (dx * scale, dy * scale)
  }

  for term in reverse series.terms {
    for k in 0..lanes {
      (a, b) = (sum_x[k] + term.x, sum_y[k] + term.y)
      (sum_x[k], sum_y[k]) = (a * s_x[k] - b * s_y[k], a * s_y[k] + b * s_x[k])
    }
  }

  for k in 0..lanes {
    u[k] += sum_x[k]
    v[k] += sum_y[k]
  }
}
