// Gets a line of smoke round a lone circle in one piece.
//
// The air takes most lines round by itself. There are three ways in which it doesn't, and each has
// its own help:
//
// 1. A point that meets the circle head on stalls there. `carry_smoke` steers it on, to one side.
// 2. A split just in front of the circle could put its new point on the other side from its
//    neighbors. `leeway` limits how far that point is from the segment.
// 3. A segment can lie across the circle, though both its ends are clear. `detour` gives it a point
//    on the rim.
//
// So the first is part of moving the points, and the other two are part of splitting segments. The
// circles of a shape that's too large to fit count as lone here, as they do in the flow.
import ./lines { shortest_length }
import ./motion { Motion }
import ./obstacles { Obstacle, is_outside, outside }
import ./plane { Vec }

// ---- Moving points ----
//
// The air stops dead at a circle's very front and back, and a line of smoke has no width to spill
// round it. So just there, smoke is given a least speed: aside in front, and away behind. That goes
// by how the air moved it, and not by where it is, so a crosswind carries it freely past.
//
// All is as seen from the circle, whose axis is the line of its wind through its center. Lengths
// here are in radii, and speeds in winds.

// Smoke is only steered this far along the axis from the center, and this near to it.
const reach = 1.5
const half_width = 0.05

// In front, it moves as if it were aimed at least this far aside. So a line that's aimed a
// hundredth aside is left alone.
const least_aim = 0.009

// It takes the positive side unless it's aimed further than this to the other. A line on that very
// edge could go both ways, so this is a number that nobody would type.
const tie = 0.00137

const least_speed_behind = 0.05

// A circle where it was at the start of a move, and how far its wind goes during that.
data Target { circle: Obstacle, downwind: Vec, travel: F64 }

// Returns where the air takes each point of smoke, with a little added to any move that has stalled
// at a circle. A whirlpool needs no such help, since its own image moves it aside.
pub fn carry_smoke(motion: Motion, starts: [Vec]) -> List<Vec> {
  claim result.size == starts.size
  claim every position in result { is_outside(motion.obstacles_at_end(), position) }

  var ends = motion.carry(starts)
  targets = targets_of(motion)
  if targets.is_empty() { return ends }

  for i, start in starts {
    if not targets.any(target => is_near_axis(start, target)) { continue }

    // A small circle can stand in front of a large one, and then it's the one that's met.
    met = targets.min_by(target => target.circle.distance_to(start)) else panic("one is near")
    if not is_near_axis(start, met) { continue }

    push = extra_move(met, start, ends[i] - met.circle.velocity * motion.seconds)
    ends[i] = outside(motion.obstacles_at_end(), ends[i] + push)
  }

  ends
}

// A circle that has no wind has no front, and isn't a target.
fn targets_of(motion: Motion) -> List<Target> {
  motion.unfitted_at_end().filter_map(circle => {
    wind = motion.wind(circle)
    Target {
      circle: circle.after(-motion.seconds),
      downwind: try wind.normalize(),
      travel: wind.length() * motion.seconds,
    }
  })
}

fn is_near_axis(position: Vec, target: Target) -> Bool {
  Target { circle, downwind, .. } = target
  offset = position - circle.center
  offset.cross(downwind).abs() < half_width * circle.radius
    and offset.dot(downwind).abs() < reach * circle.radius
}

// What to add to a move near a circle's axis.
fn extra_move(target: Target, start: Vec, end: Vec) -> Vec {
  Target { circle, downwind, travel } = target
  if (start - circle.center).dot(downwind) > 0.0 {
    (moved, least) = ((end - start).dot(downwind), least_speed_behind * travel)
    return downwind * if moved.abs() < least { least - moved } else { 0.0 }
  }

  side = downwind.perpendicular()
  per_aim = travel * sideways_speed((start.mix(end, 0.5) - circle.center).length() / circle.radius)
  (moved, least) = ((end - start).dot(side), least_aim * per_aim)
  if moved.abs() >= least { return Vec.zero() }
  side * ((if moved < -tie * per_aim { -least } else { least }) - moved)
}

// How fast a line moves aside at this distance from the center, for each radius that it was aimed
// aside. That has no limit at the rim, so the last seventh of a radius counts as one distance.
fn sideways_speed(distance: F64) -> F64 {
  r = max(distance, 1.14)
  2.0 / (r * (r * r - 1.0))
}

// ---- Splitting segments ----

// The circles that a split has to allow for, as they are at the end of a motion.
pub type LoneCircles {
  motion: read Motion,
  circles: List<Obstacle>,
  spacing: F64,
  // No segment that's shorter than this needs a detour.
  shortest_crossing: F64,
}

pub fn LoneCircles.new(motion: Motion, spacing: F64) -> LoneCircles {
  circles = motion.unfitted_at_end()
  shortest_crossing = circles.map(circle => circle.radius / 2.0).min() else F64.infinity()
  LoneCircles { motion, circles, spacing, shortest_crossing }
}

// How far a new point may be put from this place on a line. A line turns sharply in front of a
// circle, and a point on that curve could be across the axis. It would go the other way round, and
// tear the line.
pub fn LoneCircles.leeway(self, position: Vec) -> F64 {
  var most = F64.infinity()
  for circle in @circles {
    downwind = @motion.wind(circle).normalize() else continue
    offset = position - circle.center
    if -reach * circle.radius - 2.0 * @spacing < offset.dot(downwind) < 0.0 {
      most = min(most, max(offset.cross(downwind).abs() - least_aim * circle.radius, 0.0) / 4.0)
    }
  }

  most
}

// A segment may come this near to the center, in radii, as one that's half a radius long does.
const nearest = 0.968

// At this many radii a second, smoke goes from a circle's front to its back in ten frames. Any
// that's faster is left to the air, or a line that passed a tiny circle would gain a point for each
// radius of its length.
const passing_speed = 19.0

// Returns the place on the rim that's beside the segment, if it has to go round by there.
//
// Halving it won't do. Near the center, its middle is pushed out along the line, and lands on one
// of its ends. And a segment that spans a small circle isn't halved at all.
pub inline fn LoneCircles.detour(self, start: Vec, end: Vec) -> Vec? {
  // Every segment is asked about, and this rules out nearly all of them.
  could_cross = (end - start).length_squared() > @shortest_crossing * @shortest_crossing
  if could_cross { @rim_beside(start, end) } else { none }
}

fn LoneCircles.rim_beside(self, start: Vec, end: Vec) -> Vec? {
  (length, along) = ((end - start).length(), try (end - start).normalize())
  for circle in @circles {
    offset = circle.center - start
    aside = offset.cross(along)
    if aside.abs() >= nearest * circle.radius or not (0.0 < offset.dot(along) < length) { continue }

    // One that reaches far beyond the circle is halved first, so that its ink stays even.
    if length > 2.0 * (circle.radius + @spacing) or @is_passing(circle, start, end) { continue }

    side = along.perpendicular() * if aside < 0.0 { -1.0 } else { 1.0 }
    return circle.center + side * max(circle.radius, shortest_length(@spacing))
  }

  none
}

fn LoneCircles.is_passing(self, circle: Obstacle, start: Vec, end: Vec) -> Bool {
  @motion.velocities_halfway([start, end])
    .any(velocity => (velocity - circle.velocity).length() > passing_speed * circle.radius)
}
