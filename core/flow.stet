// The velocity of the air at one instant.
//
// Air goes round an obstacle by the circle theorem: each whirlpool has an opposite image inside it,
// and the two cancel across the rim. That's exact for one obstacle. Images have no images of their
// own, so with several it's close, and `outside` stops what little would leak in. Circles that
// overlap make a shape, whose flow is fitted instead.
import math { tau }
import vectors { vec2 }
import ./layout { Layout, Owner }
import ./obstacles { Obstacle, outside }
import ./plane { Vec }
import ./shape { Shape }
import ./vortex { Vortex }
import ./whirlpools { Whirlpool }

// All that the flow depends on, apart from the whirlpools.
pub data Air { strength_unit: F64, breeze: Vec = Vec.zero(), layout: Layout = Layout([]) }

pub fn Air.swirl(self, whirlpool: Whirlpool) -> F64 {
  F64(whirlpool.strength) * @strength_unit / tau
}

// The same air, once its obstacles have traveled for some seconds.
pub fn Air.after(self, seconds: F64) -> Air {
  Air { strength_unit: @strength_unit, breeze: @breeze, layout: @layout.after(seconds) }
}

// The breeze, as an obstacle feels it.
pub fn Air.wind(self, obstacle: Obstacle) -> Vec { @breeze - obstacle.velocity }

// The images that lie near an obstacle's center are summed into one short power series, so each
// obstacle costs a dozen terms, and not another vortex for every whirlpool. An image that's this
// share of the radius from the center loses about 1e-5 of its effect on the rim.
const term_count = 12
const series_reach = 0.4

// Treating vectors as complex numbers, the velocity is the sum of terms[k] * s^(k + 1), where s is
// radius * offset / |offset|^2.
data Series { center: Vec, radius: F64, terms: [Vec; term_count] }

pub type Flow {
  pub readonly air: Air,
  vortices: List<Vortex>,
  // The obstacle that each vortex belongs to. A whirlpool belongs to none.
  owners: List<Owner?>,
  series: List<Series>,
}

pub fn Flow.new(air: Air, whirlpools: [Whirlpool]) -> Flow {
  real = whirlpools.map(whirlpool => Vortex {
    center: whirlpool.position,
    swirl: air.swirl(whirlpool),
    radius_squared: whirlpool.radius * whirlpool.radius,
  })

  var flow = Flow { air, vortices: copy real, owners: real.map(_ => none), series: [] }
  shapes = air.layout.shapes
  for i, shape in shapes {
    flow.add(shape.balanced(shallow_images(real, shape)), :shape(i))
  }

  // Each obstacle turns aside the air as those before it have left it, or one inside a ring would
  // stir it with a breeze that isn't there. A shape is then fitted again to those that came after.
  first_barrier = flow.vortices.size
  for i, shape in shapes {
    flow.add(shape.barrier(flow.velocities_round(shape)), :shape(i))
  }

  if shapes.size > 1 { flow.refit(first_barrier) }

  met = copy flow.vortices
  for i, obstacle in air.layout.lone {
    (series, shallow) = reflect(air.wind(obstacle), met, obstacle)
    flow.series.push(series)
    flow.add(shallow, :lone(i))
  }

  if not air.layout.lone.is_empty() { flow.refit(first_barrier) }
  flow
}

fn Flow.add(edit self, vortices: [Vortex], owner: Owner) {
  @vortices.extend(vortices)
  @owners.grow_by(vortices.size, owner)
}

// The flow that's left when these obstacles add nothing to it.
fn Flow.without(self, ignored: [Owner]) -> Flow {
  var rest = Flow { air: @air, vortices: [], owners: [], series: [] }
  for i, owner in @owners {
    if owner is some(obstacle) and ignored.has(obstacle) { continue }
    rest.vortices.push(@vortices[i])
    rest.owners.push(owner)
  }

  for i, series in @series {
    if not ignored.has(:lone(i)) { rest.series.push(series) }
  }

  rest
}

// Adds to each shape's barrier what it takes to stop the air that still crosses its outline. The
// barriers lie one after another in the vortices, from this index.
fn Flow.refit(edit self, first_barrier: Int) {
  var at = first_barrier
  for shape in copy @air.layout.shapes {
    for more in shape.barrier(@velocities_round(shape)) {
      @vortices[at].swirl += more.swirl
      at += 1
    }
  }
}

// The air's velocity at each of a shape's probes, as seen from the shape.
//
// It leaves out any obstacle that's passing through the shape. That one's flow has no limit inside
// it, and the air that it displaces could only get out by the creases, as jets all round the shape.
pub fn Flow.velocities_round(self, shape: Shape) -> List<Vec> {
  (positions, passing) =
    (shape.probes.map(probe => probe.position), @air.layout.passing_through(shape))
  velocities = if passing.is_empty() {
    @velocities_in_the_open(positions)
  } else {
    @without(passing).velocities_in_the_open(positions)
  }

  velocities.map(velocity => velocity - shape.velocity())
}

// A fit is too coarse for a whirlpool that's close, so that has an image in each rim that it faces.
fn shallow_images(real: [Vortex], shape: Shape) -> List<Vortex> {
  var images = List<Vortex>()
  for vortex in real {
    for circle in shape.circles {
      mirrored = image(vortex, circle)
      offset = mirrored.center - circle.center
      if offset.length() <= series_reach * circle.radius { continue }
      facing = circle.center + offset * (circle.radius / offset.length())
      if not shape.circles.any(other => other != circle and other.covers(facing)) {
        images.push(mirrored)
      }
    }
  }

  images
}

// Returns an obstacle's series, and the images that are too near its rim for that.
fn reflect(wind: Vec, met: [Vortex], obstacle: Obstacle) -> (Series, List<Vortex>) {
  var terms = [Vec.zero(); term_count], shallow = List<Vortex>()
  terms[1] = -conjugate(wind)
  for vortex in met {
    mirrored = image(vortex, obstacle)
    place = conjugate(mirrored.center - obstacle.center) / obstacle.radius

    // Each image is balanced at the center, so that the obstacle isn't a whirlpool itself.
    var term = vec2(0.0, mirrored.swirl / obstacle.radius)
    if place.length_squared() > series_reach * series_reach {
      shallow.push(mirrored)
      terms[0] -= term
    } else {
      for k in 1..term_count {
        term = term.rotate(place)
        terms[k] += term
      }
    }
  }

  (Series { center: obstacle.center, radius: obstacle.radius, terms }, shallow)
}

fn conjugate(vector: Vec) -> Vec { vec2(vector.x, -vector.y) }

// A whirlpool's soft core puts its image a little deeper than the usual inverse point. The image
// needs no core, but has a tiny one so that rounding can't make it infinite on the rim.
fn image(vortex: Vortex, obstacle: Obstacle) -> Vortex {
  offset = vortex.center - obstacle.center
  (distance, radius) = (offset.length(), obstacle.radius)
  near = ((distance - radius) * (distance - radius) + vortex.radius_squared).sqrt()
  far = ((distance + radius) * (distance + radius) + vortex.radius_squared).sqrt()
  scale = 2.0 * radius / (near + far)
  Vortex {
    center: obstacle.center + offset * (scale * scale),
    swirl: -vortex.swirl,
    radius_squared: vortex.radius_squared * scale * scale * 1e-8,
  }
}

// Inside an obstacle, the velocity is that at its rim, less any part that leads further in. So a
// leaf that has strayed inside slides out again, and isn't run over.
pub fn Flow.velocities(self, positions: [Vec]) -> List<Vec> {
  clear = positions.map(position => outside(@air.layout.obstacles, position))
  var velocities = @velocities_in_the_open(clear)
  for i, position in positions {
    if clear[i] == position { continue }
    outward = (clear[i] - position).normalize_or_zero()
    rim = @air.layout.circles.min_by(circle => circle.distance_to(clear[i]))
      else panic("one covers it")
    velocities[i] -= outward * min((velocities[i] - rim.velocity).dot(outward), 0.0)
  }

  velocities
}

const lanes = 16

// The same, for positions that no obstacle covers. Nearly all of a step's time is spent here, so
// they're worked on side by side.
pub simd fn Flow.velocities_in_the_open(self, positions: [Vec]) -> List<Vec> {
  var out = List<Vec>()
  out.reserve(positions.size)
  for group in positions.chunks(lanes) {
    // Spare lanes repeat the last position.
    var x = [0.0; lanes], y = [0.0; lanes]
    for k in 0..lanes {
      position = group[min(k, group.size - 1)]
      (x[k], y[k]) = (position.x, position.y)
    }

    var u = [@air.breeze.x; lanes], v = [@air.breeze.y; lanes]
    for i in 0..@vortices.size / 2 {
      add_vortices(@vortices[2 * i], @vortices[2 * i + 1], x, y, edit u, edit v)
    }

    // An odd one gets a partner that does nothing.
    if @vortices.size % 2 == 1 {
      idle = Vortex { ..@vortices[0], swirl: 0.0 }
      add_vortices(@vortices[@vortices.size - 1], idle, x, y, edit u, edit v)
    }

    for series in @series { add_series(series, x, y, edit u, edit v) }
    for k in 0..group.size { out.push(vec2(u[k], v[k])) }
  }

  out
}

type Row = [F64; lanes]

// Division is the slowest part, so two vortices share one.
inline fn add_vortices(a: Vortex, b: Vortex, x: Row, y: Row, edit u: Row, edit v: Row) {
  for k in 0..lanes {
    (a_x, a_y) = (x[k] - a.center.x, y[k] - a.center.y)
    (b_x, b_y) = (x[k] - b.center.x, y[k] - b.center.y)
    a_squared = a_x * a_x + a_y * a_y + a.radius_squared
    b_squared = b_x * b_x + b_y * b_y + b.radius_squared
    inverse = 1.0 / (a_squared * b_squared)
    (a_spin, b_spin) = (a.swirl * b_squared * inverse, b.swirl * a_squared * inverse)
    u[k] -= a_y * a_spin + b_y * b_spin
    v[k] += a_x * a_spin + b_x * b_spin
  }
}

// Far from 0, rounding can bring a shape's probe to the very center of a tiny circle that travels
// with it. This keeps the flow finite there, and is too small to change it anywhere else.
const core_squared = 1e-100

inline fn add_series(series: Series, x: Row, y: Row, edit u: Row, edit v: Row) {
  var s_x = [0.0; lanes], s_y = [0.0; lanes], sum_x = [0.0; lanes], sum_y = [0.0; lanes]
  for k in 0..lanes {
    (dx, dy) = (x[k] - series.center.x, y[k] - series.center.y)
    scale = series.radius / (dx * dx + dy * dy + core_squared)
    (s_x[k], s_y[k]) = (dx * scale, dy * scale)
  }

  for term in reverse series.terms {
    for k in 0..lanes {
      (a, b) = (sum_x[k] + term.x, sum_y[k] + term.y)
      (sum_x[k], sum_y[k]) = (a * s_x[k] - b * s_y[k], a * s_y[k] + b * s_x[k])
    }
  }

  for k in 0..lanes {
    u[k] += sum_x[k]
    v[k] += sum_y[k]
  }
}
