import math { tau }
import vectors { vec2 }
import ./fixtures { circle }

fn whirlpool(x: F64, strength: Int, radius: F64) -> Whirlpool {
  Whirlpool { position: vec2(x, 0.0), strength, radius }
}

test "the fastest core sets the substep, whichever way it spins" {
  sign = each(1, -1)
  air = Air { strength_unit: tau }

  // These turn by 25 and 2 radians a second, and the slow one adds a little to the fast one.
  (fast, slow) = (whirlpool(0.0, sign * 100, 2.0), whirlpool(50.0, each(200, -200), 10.0))
  seconds = 0.25 / (25.0 + 2.0 / (26.0 * 26.0))
  expect longest_accurate_seconds(air, [fast, slow]).is_near(seconds, 1e-12)
  expect longest_accurate_seconds(air, [slow, fast]).is_near(seconds, 1e-12)
  expect longest_accurate_seconds(air, [slow]).is_near(0.125, 1e-12)
  expect longest_accurate_seconds(air, []) == F64.infinity()
}

test "in a substep, the breeze crosses at most a quarter of the smallest obstacle's radius" {
  radii = each([2.0, 40.0], [40.0, 2.0])
  obstacles = radii.map(radius => Obstacle { center: vec2(0.0, 2.0 * radius), radius })
  air = Air { strength_unit: tau, breeze: vec2(-30.0, 40.0), layout: Layout(obstacles) }
  expect longest_accurate_seconds(air, []).is_near(0.01, 1e-12)
  expect longest_accurate_seconds(air, [whirlpool(90.0, 100, 1.0)]).is_near(0.0025, 1e-12)
}

type Crowd = List<(i8, i8, u8)> where 1 <= it.size <= 16

test "in a substep, the air turns by at most a quarter of a radian at any whirlpool" (
  crowd: Crowd,
) {
  sign = each(1, -1)
  air = Air { strength_unit: tau }
  whirlpools = crowd.map(((x, y, strength)) => Whirlpool {
    position: vec2(F64(x), F64(y)) / 8.0,
    strength: sign * (Int(strength) + 1),
    radius: 4.0 + F64(strength % 16),
  })

  // How fast the air turns is measured from the flow itself.
  (flow, seconds) = (Flow(air, whirlpools), longest_accurate_seconds(air, whirlpools))
  for pool in whirlpools {
    v = flow.velocities(
      [vec2(0.0, 0.0), vec2(1e-6, 0.0), vec2(0.0, 1e-6)].map(offset => pool.position + offset)
    )
    spin = ((v[1].y - v[0].y) - (v[2].x - v[0].x)) / 2e-6
    expect spin.abs() * seconds < 0.2501
  }
}

test "an obstacle gets the same substep in a wind, whatever makes it" (wind: (i8, i8), radius: u8) {
  velocity = vec2(F64(wind.0), F64(wind.1) + 0.5)
  obstacles = [Obstacle { center: Vec.zero(), radius: F64(radius) + 1.0 }]
  breezy = Air { strength_unit: tau, breeze: velocity, layout: Layout(obstacles) }

  // At its radius, a whirlpool's speed is its strength over twice that radius.
  wide = Whirlpool {
    position: velocity.perpendicular() / velocity.length() * 1e6,
    strength: (velocity.length() * 2e6).to_int() else panic("it's small"),
    radius: 1e6,
  }

  seconds = longest_accurate_seconds(Air { strength_unit: tau, layout: Layout(obstacles) }, [wide])
  expect (seconds / longest_accurate_seconds(breezy, [])).is_near(1.0, 1e-5)
}

test "a position is carried the same way, however many go with it" {
  count = each(1, 2, 3, 4, 16, 17, 40)
  air = Air {
    strength_unit: tau,
    breeze: vec2(30.0, 10.0),
    layout: Layout([Obstacle { center: vec2(0.0, 15.0), radius: 6.0 }]),
  }

  motion = Motion(air, [whirlpool(-5.0, 300, 4.0), whirlpool(5.0, -200, 3.0)], 0.02)
  starts = List.filled_by(count, i => vec2(F64(i).cos(), F64(i).sin()) * F64(i + 1))
  expect motion.carry(starts) == starts.map(start => motion.carry([start])[0])
}

test "a small circle that's hidden in a large one doesn't shorten the substep" {
  obstacles = [2.0, 40.0].map(radius => Obstacle { center: Vec.zero(), radius })
  air = Air { strength_unit: tau, breeze: vec2(-30.0, 40.0), layout: Layout(obstacles) }
  expect longest_accurate_seconds(air, []).is_near(0.2, 1e-12)
}

test "in a substep, the air at a wall's end goes no further than at a lone circle's side" {
  wall = List.filled_by(9, i => Obstacle { center: vec2(0.0, F64(i) * -25.0), radius: 20.0 })
  air = Air { strength_unit: tau, breeze: vec2(200.0, 0.0), layout: Layout(wall) }
  speed = Flow(air, []).velocities([vec2(0.0, 20.0)])[0].length()
  expect speed > 700.0 and (speed * longest_accurate_seconds(air, [])).is_near(10.0, 0.2)
}

test "an obstacle that moves gets the substep of one that stands in its wind" {
  count = each(1, 5)
  standing = List.filled_by(count, i => circle(0.0, F64(i) * 25.0, 20.0))
  moving = standing.map(each => Obstacle { ..each, velocity: vec2(-150.0, 30.0) })
  windy = Air { strength_unit: tau, breeze: vec2(200.0, 0.0), layout: Layout(standing) }
  calm = Air { strength_unit: tau, breeze: vec2(50.0, 30.0), layout: Layout(moving) }
  expect longest_accurate_seconds(calm, []).is_near(longest_accurate_seconds(windy, []), 1e-12)
}
