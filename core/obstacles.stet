// Round obstacles, and keeping things out of them. They may overlap.
import vectors { vec2 }
import ./plane { Vec }

pub data Obstacle { center: Vec, radius: F64, velocity: Vec = Vec.zero() }

pub fn Obstacle.covers(self, position: Vec) -> Bool {
  (position - @center).length_squared() < @radius * @radius
}

// How far a position is outside the rim.
pub fn Obstacle.distance_to(self, position: Vec) -> F64 { (position - @center).length() - @radius }

// Circles that only touch don't overlap.
pub fn Obstacle.overlaps(self, other: Obstacle) -> Bool {
  @grown(other.radius).covers(other.center)
}

pub fn Obstacle.is_moving(self) -> Bool { @velocity != Vec.zero() }

// The same circle, some seconds later.
pub fn Obstacle.after(self, seconds: F64) -> Obstacle {
  Obstacle { ..self, center: @center + @velocity * seconds }
}

// A position on a rim counts as outside.
pub spec fn is_outside(obstacles: [Obstacle], position: Vec) -> Bool {
  opaque
  every obstacle in obstacles {
    (dx, dy) = (position.x - obstacle.center.x, position.y - obstacle.center.y)
    not (dx * dx + dy * dy < obstacle.radius * obstacle.radius)
  }
}

// Whether something ends up clear of the obstacles, and has only moved if it had to.
pub spec fn is_pushed_aside(obstacles: [Obstacle], from: Vec, to: Vec) -> Bool {
  is_outside(obstacles, to) and if is_outside(obstacles, from) { identical(to, from) }
}

// Returns the position itself if it's clear of the obstacles, and otherwise the nearest that is.
pub fn outside(obstacles: [Obstacle], position: Vec) -> Vec {
  claim is_pushed_aside(obstacles, position, result)

  obstacle = obstacles.first_where(each => each.covers(position)) else return position
  way_out(obstacles, obstacle, position)
}

// The nearest clear place is straight out through one rim, or where two rims cross. The search
// starts with one obstacle, and adds another only when it covers the best exit from those so far.
fn way_out(obstacles: [Obstacle], first: Obstacle, position: Vec) -> Vec {
  // Exits lie this far beyond their rims, so that rounding can't leave one just inside.
  margin = 1e-12 * obstacles.sum(each => each.center.max_abs_component() + each.radius)

  var met = List<Obstacle>(), exits = List<Vec>(), next = first
  for _ in obstacles {
    exits.retain(exit => not next.covers(exit))
    rim = next.grown(margin)
    outward = (position - rim.center).normalize() else vec2(1.0, 0.0)
    var found: List<Vec> = [rim.center + outward * rim.radius]
    for other in met {
      if crossings(rim, other.grown(margin)) is some(pair) { found.extend(pair) }
    }

    met.push(next)
    exits.extend(found.filter(exit => not met.any(each => each.covers(exit))))
    nearest = exits.min_by(exit => (exit - position).length_squared())
      else panic("any circles have an outer rim")
    next = obstacles.first_where(each => each.covers(nearest)) else return nearest
  }

  panic("no exit is inside an obstacle that's been met, so each pass meets a new one")
}

fn Obstacle.grown(self, margin: F64) -> Obstacle { Obstacle { ..self, radius: @radius + margin } }

// Returns the two places where the rims cross, if they do.
pub fn crossings(a: Obstacle, b: Obstacle) -> [Vec; 2]? {
  // Measuring from the smaller circle loses less to rounding.
  (small, large) = if a.radius <= b.radius { (a, b) } else { (b, a) }
  offset = large.center - small.center
  gap = offset.length()
  if gap <= large.radius - small.radius or gap > large.radius + small.radius { return none }

  along = ((gap - large.radius) * (gap + large.radius) + small.radius * small.radius) / (2.0 * gap)
  across = max(small.radius * small.radius - along * along, 0.0).sqrt()
  toward = offset / gap
  [
    small.center + toward.rotate(vec2(along, across)),
    small.center + toward.rotate(vec2(along, -across)),
  ]
}
