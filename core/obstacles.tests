import ./fixtures { circle }

test "a clear position stays, and a covered one goes to the nearest part of the rim" {
  obstacles = [circle(1.0, 1.0, 10.0)]
  expect outside(obstacles, vec2(11.0, 1.0)) == vec2(11.0, 1.0)
  expect (outside(obstacles, vec2(4.0, -3.0)) - vec2(7.0, -7.0)).length() < 1e-6
  expect (outside(obstacles, vec2(1.0, 1.0)) - vec2(11.0, 1.0)).length() < 1e-6
}

test "in the crease between two obstacles, a position isn't thrown across either" {
  obstacles = [circle(-8.0, 0.0, 10.0), circle(8.0, 0.0, 10.0)]
  expect (outside(obstacles, vec2(0.0, 5.5)) - vec2(0.0, 6.0)).length() < 1.0
}

type Circles = List<(i8, i8, u8)> where it.size <= 8

test "however obstacles overlap, no clear place on a rim is nearer than the one that's found" (
  circles: Circles,
  start: (i8, i8),
) {
  obstacles = circles.map(((x, y, radius)) => circle(F64(x), F64(y), F64(radius) + 1.0))
  position = vec2(F64(start.0), F64(start.1))
  distance = (outside(obstacles, position) - position).length()
  for obstacle in obstacles {
    for n in 0..200 {
      place = obstacle.center + vec2(F64(n).cos(), F64(n).sin()) * (obstacle.radius + 1e-6)

      // Where two rims touch, the sliver between them gets too thin to hold a rounded position.
      if obstacles.any(each => each.grown(1e-8).covers(place)) { continue }
      expect distance <= (place - position).length() + 1e-6
    }
  }
}

test "there's a way out of the smallest obstacle inside the largest" {
  obstacles = [circle(1e9, 1e9, 1e-9), circle(1e9, 1e9, 1e9)]
  expect (outside(obstacles, vec2(1e9, 1e9)) - vec2(1e9, 1e9)).length() >= 1e9
}

// Each number is a small whole one times a power of ten, so many rims touch, or nearly do.
data Number { digit: Int where -3 <= it <= 3, power: Int where -9 <= it <= 8 }

fn Number.value(self) -> F64 { F64(@digit) * (10.0).powi(@power) }

type MixedCircles = List<[Number; 5]> where it.size <= 8

test "there's a way out of obstacles of very different sizes" (
  circles: MixedCircles,
  start: [Number; 2],
) {
  obstacles = circles.map(numbers => {
    [x, more_x, y, radius, more_radius] = numbers
    circle(
      x.value() + more_x.value(),
      y.value(),
      max((radius.value() + more_radius.value()).abs(), 1e-9),
    )
  })

  for position in obstacles.map(each => each.center) + [vec2(start[0].value(), start[1].value())] {
    clear = outside(obstacles, position)
    expect clear.is_finite() and not obstacles.any(each => each.covers(clear))
  }
}
