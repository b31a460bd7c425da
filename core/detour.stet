// Gets a segment round a lone circle that it lies across.
//
// Halving it won't do. Near the center, its middle is pushed out along the line, and lands on one
// of its ends. And a segment that spans a small circle isn't halved at all.
import ./lines { shortest_length }
import ./motion { Motion }
import ./obstacles { Obstacle }
import ./plane { Vec }

// A segment may come this near to the center, in radii, as one that's half a radius long does.
const nearest = 0.968

// At this many radii a second, smoke goes from a circle's front to its back in ten frames. Any
// that's faster is left to the air, or a line that passed a tiny circle would gain a point for each
// radius of its length.
const passing_speed = 19.0

// No segment that's shorter than this needs a detour.
pub fn shortest_crossing(motion: Motion) -> F64 {
  motion.at_end.layout.lone.map(circle => circle.radius / 2.0).min() else F64.infinity()
}

// Returns the place on the rim that's beside the segment, if it has to go round by there.
pub fn detour(start: Vec, end: Vec, spacing: F64, motion: Motion) -> Vec? {
  (length, along) = ((end - start).length(), try (end - start).normalize())
  for circle in motion.at_end.layout.lone {
    offset = circle.center - start
    aside = offset.cross(along)
    if aside.abs() >= nearest * circle.radius or not (0.0 < offset.dot(along) < length) { continue }

    // One that reaches far beyond the circle is halved first, so that its ink stays even.
    if length > 2.0 * (circle.radius + spacing) or is_passing(circle, start, end, motion) {
      continue
    }

    side = along.perpendicular() * if aside < 0.0 { -1.0 } else { 1.0 }
    return circle.center + side * max(circle.radius, shortest_length(spacing))
  }

  none
}

fn is_passing(circle: Obstacle, start: Vec, end: Vec, motion: Motion) -> Bool {
  motion.velocities([start, end])
    .any(velocity => (velocity - circle.velocity).length() > passing_speed * circle.radius)
}
