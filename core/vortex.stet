// What the flow is made of: a whirlpool, or something inside an obstacle that turns the air aside.
import ./plane { Vec }

// At a distance d, it moves the air sideways at a speed of swirl * d / (d^2 + radius^2).
pub data Vortex { center: Vec, swirl: F64, radius_squared: F64 }

// One that lies at some depth inside an obstacle needs no core. It has a tiny one, so that rounding
// can't make it infinite on the rim.
pub fn point_vortex(center: Vec, swirl: F64, depth_squared: F64) -> Vortex {
  Vortex { center, swirl, radius_squared: depth_squared * 1e-8 }
}

pub fn Vortex.velocity_at(self, position: Vec) -> Vec {
  offset = position - @center
  offset.perpendicular() * (@swirl / (offset.length_squared() + @radius_squared))
}
