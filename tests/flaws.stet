// What has to be true of any scene at any time: all is finite, and clear of the obstacles.
//
// It isn't a .tests file, since the scripts in test/ use it too.
import ribbons { Obstacle, Ribbon, Scene, Vec }
import ../core/plane { is_in_range }

pub type Flaw = bad_point | bad_whirlpool | bad_flow

// Returns what's wrong with a scene that should have these circles, and has just given this smoke.
pub fn flaw_in(scene: Scene, circles: [Obstacle], smoke: [Ribbon]) -> Flaw? {
  for ribbon in smoke {
    for point in ribbon.points {
      has_age = point.age >= 0.0 and point.age.is_finite()
      if not (is_clear(circles, point.position) and has_age and is_positive(point.density)) {
        return :bad_point
      }
    }
  }

  whirlpools = scene.whirlpools()
  if not whirlpools.all(each => is_clear(circles, each.position) and is_positive(each.radius)) {
    return :bad_whirlpool
  }

  // The flow is likeliest to divide by 0 at a center. One that has left the range can't be sampled.
  centers = circles.map(each => each.center) + whirlpools.map(each => each.position)
  velocities = scene.flow_at_each(centers.filter(is_in_range) + [Vec.zero()])
  if velocities.all(Vec.is_finite) { none } else { :bad_flow }
}

// Whether a position is finite, and inside none of the circles.
pub fn is_clear(circles: [Obstacle], position: Vec) -> Bool {
  position.is_finite() and circles.all(each => (position - each.center).length() >= each.radius)
}

fn is_positive(number: F64) -> Bool { number > 0.0 and number.is_finite() }
