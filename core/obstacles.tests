fn circle(x: F64, y: F64, radius: F64) -> Obstacle { Obstacle { center: vec2(x, y), radius } }

test "a clear position stays, and a covered one goes to the nearest part of the rim" {
  obstacles = [circle(1.0, 1.0, 10.0)]
  expect outside(obstacles, vec2(11.0, 1.0)) == vec2(11.0, 1.0)
  expect (outside(obstacles, vec2(4.0, -3.0)) - vec2(7.0, -7.0)).length() < 1e-6
  expect (outside(obstacles, vec2(1.0, 1.0)) - vec2(11.0, 1.0)).length() < 1e-6
}

test "in the crease between two obstacles, a position isn't thrown across either" {
  obstacles = [circle(-8.0, 0.0, 10.0), circle(8.0, 0.0, 10.0)]
  expect (outside(obstacles, vec2(0.0, 5.5)) - vec2(0.0, 6.0)).length() < 1.0
}

type Circles = List<(i8, i8, u8)> where it.size <= 8

test "however obstacles overlap, no clear place on a rim is nearer than the one that's found" (
  circles: Circles,
  start: (i8, i8),
) {
  obstacles = circles.map(((x, y, radius)) => circle(F64(x), F64(y), F64(radius) + 1.0))
  position = vec2(F64(start.0), F64(start.1))
  distance = (outside(obstacles, position) - position).length()
  for obstacle in obstacles {
    for n in 0..200 {
      place = obstacle.center + vec2(F64(n).cos(), F64(n).sin()) * (obstacle.radius + 1e-6)
      if obstacles.any(each => each.covers(place)) { continue }
      expect distance <= (place - position).length() + 1e-6
    }
  }
}

test "there's a way out of the smallest obstacle inside the largest" {
  obstacles = [circle(1e9, 1e9, 1e-9), circle(1e9, 1e9, 1e9)]
  expect (outside(obstacles, vec2(1e9, 1e9)) - vec2(1e9, 1e9)).length() >= 1e9
}
