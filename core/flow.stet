// The velocity of the air at one instant.
//
// Air goes round an obstacle by the circle theorem: each whirlpool has an opposite image inside it,
// and the two cancel across the rim. That's exact for one obstacle. Images have no images of their
// own, so with several it's close, and `outside` stops what little would leak in.
import math { tau }
import ./obstacles { Obstacle, outside }
import ./plane { Vec }
import ./whirlpools { Whirlpool }

// All that the flow depends on, apart from the whirlpools.
pub data Air { strength_unit: F64, breeze: Vec = Vec.zero(), obstacles: List<Obstacle> = [] }

pub fn Air.swirl(self, whirlpool: Whirlpool) -> F64 {
  F64(whirlpool.strength) * @strength_unit / tau
}

// A whirlpool or an image. At a distance d, it moves the air sideways at a speed of
// swirl * d / (d^2 + radius^2).
data Vortex { center: Vec, swirl: F64, radius_squared: F64 }

pub type Flow { pub readonly air: Air, vortices: List<Vortex> }

pub fn Flow.new(air: Air, whirlpools: [Whirlpool]) -> Flow {
  real = whirlpools.map(whirlpool => Vortex {
    center: whirlpool.position,
    swirl: air.swirl(whirlpool),
    radius_squared: whirlpool.radius * whirlpool.radius,
  })

  var vortices = copy real
  for obstacle in air.obstacles {
    for vortex in real { vortices.push(image(vortex, obstacle)) }

    // This cancels the images from afar, so that the obstacle doesn't act as a whirlpool itself.
    swirl = real.sum(vortex => vortex.swirl)
    vortices.push(Vortex { center: obstacle.center, swirl, radius_squared: 0.0 })
  }

  Flow { air, vortices }
}

// A whirlpool's soft core puts its image a little deeper than the usual inverse point. The image
// needs no core, but has a tiny one so that rounding can't make it infinite on the rim.
fn image(vortex: Vortex, obstacle: Obstacle) -> Vortex {
  offset = vortex.center - obstacle.center
  (distance, radius) = (offset.length(), obstacle.radius)
  near = ((distance - radius) * (distance - radius) + vortex.radius_squared).sqrt()
  far = ((distance + radius) * (distance + radius) + vortex.radius_squared).sqrt()
  scale = 2.0 * radius / (near + far)
  Vortex {
    center: obstacle.center + offset * (scale * scale),
    swirl: -vortex.swirl,
    radius_squared: vortex.radius_squared * scale * scale * 1e-8,
  }
}

// Inside an obstacle, the velocity is that at its rim, less any part that leads further in. So a
// leaf that has strayed inside slides out again.
pub fn Flow.velocities(self, positions: [Vec]) -> List<Vec> {
  clear = positions.map(position => outside(@air.obstacles, position))
  var velocities = clear.map(position => @velocity_in_the_open(position))
  for i, position in positions {
    if clear[i] == position { continue }
    outward = (clear[i] - position).normalize_or_zero()
    velocities[i] -= outward * min(velocities[i].dot(outward), 0.0)
  }

  velocities
}

fn Flow.velocity_in_the_open(self, position: Vec) -> Vec {
  var velocity = @air.breeze
  for vortex in @vortices {
    offset = position - vortex.center
    spin = vortex.swirl / (offset.length_squared() + vortex.radius_squared)
    velocity += offset.perpendicular() * spin
  }

  // The breeze's own image, which parts it around the obstacle.
  for obstacle in @air.obstacles {
    offset = position - obstacle.center
    squared = offset.length_squared()
    mirrored = @air.breeze - offset * (2.0 * @air.breeze.dot(offset) / squared)
    velocity += mirrored * (obstacle.radius * obstacle.radius / squared)
  }

  velocity
}
