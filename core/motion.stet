// Carries things with the air through one short stretch of time, by the midpoint method.
import ./flow { Air, Flow }
import ./layout { Layout }
import ./obstacles { Obstacle, is_outside, outside }
import ./plane { Vec }
import ./whirlpools { Whirlpool }

// The whirlpools and obstacles move too, so the flow halfway through is not the flow at the start.
pub type Motion {
  pub readonly seconds: F64,
  at_start: Flow,
  halfway: Flow,
  pub readonly at_end: Air,
}

pub fn Motion.new(air: Air, whirlpools: [Whirlpool], seconds: F64) -> Motion {
  claim result.at_end.layout.has_traveled_from(air.layout)
  claim identical(result.at_end.breeze, air.breeze) and identical(result.seconds, seconds)

  (at_start, halfway) = (Flow(air, whirlpools), air.after(seconds / 2.0))
  starts = whirlpools.map(whirlpool => whirlpool.position)
  var moved = copy whirlpools
  for i, position in advanced(starts, at_start.velocities(starts), halfway, seconds / 2.0) {
    moved[i].position = position
  }

  Motion { seconds, at_start, halfway: Flow(halfway, moved), at_end: air.after(seconds) }
}

pub fn Motion.obstacles_at_start(self) -> [Obstacle] { @at_start.air.layout.obstacles }
pub fn Motion.obstacles_at_end(self) -> [Obstacle] { @at_end.layout.obstacles }
pub fn Motion.unfitted_at_end(self) -> List<Obstacle> { @at_end.layout.unfitted() }

// The breeze, as a circle feels it. That's the same all through the motion.
pub fn Motion.wind(self, circle: Obstacle) -> Vec { @at_end.wind(circle) }

pub fn Motion.velocities_halfway(self, positions: [Vec]) -> List<Vec> {
  @halfway.velocities(positions)
}

// Returns where the air takes each of these positions.
pub fn Motion.carry(self, starts: [Vec]) -> List<Vec> {
  claim result.size == starts.size
  claim every position in result { is_outside(@obstacles_at_end(), position) }

  midpoints = advanced(starts, @at_start.velocities(starts), @halfway.air, @seconds / 2.0)
  advanced(starts, @halfway.velocities_in_the_open(midpoints), @at_end, @seconds)
}

// Moves each start in a straight line, and then out of any obstacle.
fn advanced(starts: [Vec], velocities: [Vec], air: Air, seconds: F64) -> List<Vec> {
  List.filled_by(
    starts.size,
    i => outside(air.layout.obstacles, starts[i] + velocities[i] * seconds),
  )
}

// A point that turns further than this in one stretch spirals out of a whirlpool's core.
const max_radians = 0.25

// The longest stretch that still follows the air round every whirlpool and obstacle. It's infinite
// if there are none.
pub fn longest_accurate_seconds(air: Air, whirlpools: [Whirlpool]) -> F64 {
  var fastest = spins(air, whirlpools).max() else 0.0

  // An obstacle has to be followed round in the wind that there would be without it.
  open_air = Flow(Air { ..air, layout: Layout([]) }, whirlpools)
  circles = air.layout.shown()
  for i, velocity in open_air.velocities(circles.map(circle => circle.center)) {
    fastest = max(fastest, (velocity - circles[i].velocity).length() / circles[i].radius)
  }

  // Air passes a lone circle at twice that wind, but can pass the end of a shape far faster.
  if not air.layout.shapes.is_empty() {
    flow = Flow(air, whirlpools)
    for shape in air.layout.shapes {
      for i, velocity in flow.velocities_round(shape) {
        fastest = max(fastest, velocity.length() / 2.0 / shape.probes[i].radius)
      }
    }
  }

  max_radians / fastest
}

// The most that the air can turn in a second at each whirlpool. Cores that overlap add up.
simd fn spins(air: Air, whirlpools: [Whirlpool]) -> List<F64> {
  positions = whirlpools.map(whirlpool => whirlpool.position)
  var out = List.filled(positions.size, 0.0)
  for whirlpool in whirlpools {
    core = whirlpool.radius * whirlpool.radius
    weight = air.swirl(whirlpool).abs() * core
    for i, position in positions {
      spread = (position - whirlpool.position).length_squared() + core
      out[i] += weight / (spread * spread)
    }
  }

  out
}
