import vectors { vec2 }
import ./fixtures { circle }

test "of repeated circles the first stays, and the rest keep their order" {
  (a, b, c) = (circle(30.0, 0.0, 5.0), circle(0.0, 0.0, 5.0), circle(4.0, 0.0, 2.0))
  expect Layout([a, circle(3.0, 0.0, 2.0), b, a, c, b]).shown() == [a, b, c]
}

// Whole numbers in a small range, so that many circles touch or are repeated.
data Spot { x: Int where -6 <= it <= 6, y: Int where -6 <= it <= 6, radius: Int where 1 <= it <= 5 }

fn Spot.circle(self) -> Obstacle { circle(F64(@x), F64(@y), F64(@radius)) }

fn Spot.gap_squared(self, other: Spot) -> Int { (@x - other.x).pow(2) + (@y - other.y).pow(2) }

fn Spot.holds(self, other: Spot) -> Bool {
  @radius > other.radius and @gap_squared(other) <= (@radius - other.radius).pow(2)
}

test "a circle is left out just if it's a repeat, or another holds it" (spots: List<Spot>) {
  shown = Set.of(spots).keys().filter(spot => not spots.any(other => other.holds(spot)))
  expect Layout(spots.map(Spot.circle)).shown() == shown.map(Spot.circle)
}

test "circles that overlap through others are one shape, and those that only touch are not" {
  (left, middle, right) = (circle(0.0, 0.0, 5.0), circle(9.0, 0.0, 5.0), circle(18.0, 0.0, 5.0))
  touching = circle(0.0, 7.0, 2.0)
  layout = Layout([right, touching, left, middle])
  expect layout.unfitted() == [touching]
    and layout.shapes.map(shape => shape.circles) == [[left, middle, right]]
}

test "a shape has at most 32 circles, not counting repeats" {
  (count, shapes) = each((32, 1), (33, 0))
  row = List.filled_by(count, i => circle(F64(i), 0.0, 20.0))
  layout = Layout(row + row)
  expect layout.shapes.size == shapes and layout.unfitted().size == count - 32 * shapes
}

test "circles make a shape, or hide one another, only if their velocities are equal" {
  (velocity, shown, shapes) = each((vec2(3.0, 0.0), 2, 1), (vec2(3.0, 1e-9), 3, 0))
  big = Obstacle { ..circle(0.0, 0.0, 5.0), velocity: vec2(3.0, 0.0) }
  others =
    [circle(6.0, 0.0, 2.0), circle(-1.0, 0.0, 2.0)].map(each => Obstacle { ..each, velocity })
  layout = Layout([big] + others[..])
  expect layout.shown().size == shown and layout.shapes.size == shapes
}

test "a body starts with its first circle that isn't hidden" {
  (hidden, apart) = (circle(9.0, 0.0, 1.0), circle(50.0, 0.0, 5.0))
  layout = Layout([hidden, apart, circle(9.0, 0.0, 5.0), apart, circle(0.0, 0.0, 5.0)])
  expect layout.bodies == [[1], [2, 4]]
}
