// Gets smoke round a lone circle that it meets head on.
//
// The air stops dead at a circle's very front and back, and a line of smoke has no width to spill
// round it. So just there, smoke is given a least speed: aside in front, and away behind. That goes
// by how the air moved it, and not by where it is, so a crosswind carries it freely past.
//
// All is as seen from the circle, whose axis is the line of its wind through its center. Lengths
// here are in radii, and speeds in winds.
import ./flow { Air }
import ./obstacles { Obstacle, is_outside, outside }
import ./plane { Vec }

// Smoke is only steered this far along the axis from the center, and this near to it.
const reach = 1.5
const half_width = 0.05

// In front, it moves as if it were aimed at least this far aside. So a line that's aimed a
// hundredth aside is left alone.
const least_aim = 0.009

// It takes the positive side unless it's aimed further than this to the other. A line on that very
// edge could go both ways, so this is a number that nobody would type.
const tie = 0.00137

const least_speed_behind = 0.05

// A circle where it was at the start of a move, and how far its wind goes during that.
data Target { circle: Obstacle, downwind: Vec, travel: F64 }

// Returns the ends of these moves, with a little added to each that has stalled at a circle. The
// air is as it is when they end.
pub fn steered(air: Air, starts: [Vec], take ends: List<Vec>, seconds: F64) -> List<Vec> {
  require starts.size == ends.size

  claim result.size == ends.size
  claim if every end in ends { is_outside(air.layout.obstacles, end) } {
    every end in result { is_outside(air.layout.obstacles, end) }
  }

  targets = air.layout.lone.filter_map(circle => {
    wind = air.wind(circle)
    Target {
      circle: circle.after(-seconds),
      downwind: try wind.normalize(),
      travel: wind.length() * seconds,
    }
  })

  if targets.is_empty() { return ends }
  var out = ends
  for i, start in starts {
    if not targets.any(target => is_near_axis(start, target)) { continue }

    // A small circle can stand in front of a large one, and then it's the one that's met.
    met = targets.min_by(target => target.circle.distance_to(start)) else panic("one is near")
    if not is_near_axis(start, met) { continue }

    push = extra_move(met, start, out[i] - met.circle.velocity * seconds)
    out[i] = outside(air.layout.obstacles, out[i] + push)
  }

  out
}

fn is_near_axis(position: Vec, target: Target) -> Bool {
  Target { circle, downwind, .. } = target
  offset = position - circle.center
  offset.cross(downwind).abs() < half_width * circle.radius
    and offset.dot(downwind).abs() < reach * circle.radius
}

// What to add to a move near a circle's axis.
fn extra_move(target: Target, start: Vec, end: Vec) -> Vec {
  Target { circle, downwind, travel } = target
  if (start - circle.center).dot(downwind) > 0.0 {
    (moved, least) = ((end - start).dot(downwind), least_speed_behind * travel)
    return downwind * if moved.abs() < least { least - moved } else { 0.0 }
  }

  side = downwind.perpendicular()
  per_aim = travel * sideways_speed((start.mix(end, 0.5) - circle.center).length() / circle.radius)
  (moved, least) = ((end - start).dot(side), least_aim * per_aim)
  if moved.abs() >= least { return Vec.zero() }
  side * ((if moved < -tie * per_aim { -least } else { least }) - moved)
}

// How fast a line moves aside at this distance from the center, for each radius that it was aimed
// aside. That has no limit at the rim, so the last seventh of a radius counts as one distance.
fn sideways_speed(distance: F64) -> F64 {
  r = max(distance, 1.14)
  2.0 / (r * (r * r - 1.0))
}

// How far a new point may be put from this place on a line. A line turns sharply in front of a
// circle, and a point on that curve could be across the axis. It would go the other way round, and
// tear the line.
pub fn leeway(air: Air, position: Vec, spacing: F64) -> F64 {
  var most = F64.infinity()
  for circle in air.layout.lone {
    downwind = air.wind(circle).normalize() else continue
    offset = position - circle.center
    if -reach * circle.radius - 2.0 * spacing < offset.dot(downwind) < 0.0 {
      most = min(most, max(offset.cross(downwind).abs() - least_aim * circle.radius, 0.0) / 4.0)
    }
  }

  most
}
