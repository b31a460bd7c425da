// Round obstacles, and keeping things out of them. They may overlap.
import math { tau }
import vectors { vec2 }
import ./plane { Vec }

pub data Obstacle { center: Vec, radius: F64 }

fn Obstacle.covers(self, position: Vec) -> Bool {
  (position - @center).length_squared() < @radius * @radius
}

// A position on a rim counts as outside.
pub spec fn is_outside(obstacles: [Obstacle], position: Vec) -> Bool {
  opaque
  every obstacle in obstacles {
    (dx, dy) = (position.x - obstacle.center.x, position.y - obstacle.center.y)
    not (dx * dx + dy * dy < obstacle.radius * obstacle.radius)
  }
}

// Whether something ends up clear of the obstacles, and has only moved if it had to.
pub spec fn is_pushed_aside(obstacles: [Obstacle], from: Vec, to: Vec) -> Bool {
  is_outside(obstacles, to) and if is_outside(obstacles, from) { identical(to, from) }
}

// Returns the position itself if it's clear of the obstacles, and otherwise a clear one close by.
pub fn outside(obstacles: [Obstacle], position: Vec) -> Vec {
  claim is_pushed_aside(obstacles, position, result)

  obstacle = obstacles.first_where(each => each.covers(position)) else return position
  way_out(obstacles, obstacle, position)
}

const directions = 16

// The first try is straight out through this obstacle's rim. Another may be in the way there, so
// the search goes on in all directions, in rings that double in size.
fn way_out(obstacles: [Obstacle], obstacle: Obstacle, position: Vec) -> Vec {
  offset = position - obstacle.center
  outward = offset.normalize() else vec2(1.0, 0.0)

  // The margin keeps rounding from leaving the first try just inside.
  var reach = max(obstacle.radius - offset.length(), 0.0) + obstacle.radius * 1e-9
  for _ in 0..128 {
    for turn in 0..directions {
      angle = tau * F64(turn) / F64(directions)
      candidate = position + outward.rotate(vec2(angle.cos(), angle.sin())) * reach
      if not obstacles.any(each => each.covers(candidate)) { return candidate }
    }

    reach *= 2.0
  }

  panic("the last ring is wider than the range that obstacles may be in")
}
