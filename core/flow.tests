// The plain version: one position at a time, with every image taken by itself.
fn plain_velocity(air: Air, whirlpools: [Whirlpool], position: Vec) -> Vec {
  var velocity = air.breeze
  for whirlpool in whirlpools {
    circulation = F64(whirlpool.strength) * air.strength_unit
    velocity += circling(position - whirlpool.position, circulation, whirlpool.radius)
    for obstacle in air.layout.obstacles {
      offset = whirlpool.position - obstacle.center
      (r, d) = (obstacle.radius, offset.length())
      sum = r * r + d * d + whirlpool.radius * whirlpool.radius
      inside = offset * (2.0 * r * r / (sum + (sum * sum - 4.0 * r * r * d * d).sqrt()))
      velocity -= circling(position - obstacle.center - inside, circulation, 0.0)
      velocity += circling(position - obstacle.center, circulation, 0.0)
    }
  }

  for obstacle in air.layout.obstacles {
    offset = position - obstacle.center
    outward = offset / offset.length()
    mirrored = air.breeze - outward * (2.0 * air.breeze.dot(outward))
    velocity += mirrored * (obstacle.radius / offset.length()).powi(2)
  }

  velocity
}

fn circling(offset: Vec, circulation: F64, radius: F64) -> Vec {
  vec2(-offset.y, offset.x) * (circulation / tau / (offset.length_squared() + radius * radius))
}

data Spot { x: i8, y: i8 }

fn Spot.position(self) -> Vec { vec2(F64(@x), F64(@y)) }

test "the tuned flow matches the plain one" (
  breeze: Spot,
  circles: List<Spot>,
  pools: List<(Spot, i8)>,
  count: u8,
) {
  // The plain version is of circles that stand apart.
  var obstacles = List<Obstacle>()
  for spot in circles {
    obstacle = Obstacle { center: spot.position(), radius: 25.0 }
    if obstacles.size < 3 and not obstacles.any(each => each.overlaps(obstacle)) {
      obstacles.push(obstacle)
    }
  }

  air = Air { strength_unit: 40.0, breeze: breeze.position(), layout: Layout(obstacles) }
  whirlpools = pools.map(((spot, strength)) => Whirlpool { position: spot.position(), strength })

  // Up to two and a half groups of lanes, on a spiral.
  positions = List.filled_by(Int(count) % 41, i => {
    outside(obstacles, vec2(F64(i).cos(), F64(i).sin()) * F64(4 * i))
  })

  velocities = Flow(air, whirlpools).velocities(positions)
  expect velocities.size == positions.size
  tolerance = 1e-9 + 1e-3 * F64(obstacles.size * whirlpools.size)
  for i, position in positions {
    expect (velocities[i] - plain_velocity(air, whirlpools, position)).length() <= tolerance
  }
}
