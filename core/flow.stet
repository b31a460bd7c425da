// The velocity of the air at one instant.
import math { tau }
import ./plane { Vec }
import ./whirlpools { Whirlpool }

// A whirlpool as the flow needs it. At a distance d, it moves the air sideways at a speed of
// swirl * d / (d^2 + radius^2).
data Vortex { center: Vec, swirl: F64, radius_squared: F64 }

pub type Flow { breeze: Vec, vortices: List<Vortex> }

pub fn swirl(whirlpool: Whirlpool, strength_unit: F64) -> F64 {
  F64(whirlpool.strength) * strength_unit / tau
}

pub fn Flow.new(breeze: Vec, whirlpools: [Whirlpool], strength_unit: F64) -> Flow {
  vortices = whirlpools.map(whirlpool => Vortex {
    center: whirlpool.position,
    swirl: swirl(whirlpool, strength_unit),
    radius_squared: whirlpool.radius * whirlpool.radius,
  })

  Flow { breeze, vortices }
}

pub fn Flow.velocities(self, positions: [Vec]) -> List<Vec> {
  positions.map(position => {
    var velocity = @breeze
    for vortex in @vortices {
      offset = position - vortex.center
      spin = vortex.swirl / (offset.length_squared() + vortex.radius_squared)
      velocity += offset.perpendicular() * spin
    }

    velocity
  })
}
