import vectors { vec2 }
import ./lines { source_id }

fn node(x: F64, y: F64, ink: u8, age: F64 = 0.0, source: Int = 0) -> Node {
  Node { position: vec2(x, y), age, specks: Int(ink) * 1_000_000_000, source: source_id(source) }
}

fn smoke_of(nodes: [Node], lifetime: F64 = F64.infinity()) -> Smoke {
  Smoke { budget: nodes.size, spacing: 1000.0, lifetime, nodes }
}

fn densities_seen(smoke: Smoke) -> List<List<F64>> {
  smoke.ribbons().map(ribbon => ribbon.points.map(point => point.density))
}

test "an inner point has the average density of its two segments, and an end has its one's" {
  // The segments' densities are 4, 1 and 2, and then 8 in a line of its own.
  first = [node(0.0, 0.0, 0), node(2.0, 0.0, 8), node(5.0, 4.0, 5), node(5.0, 7.0, 6)]
  second = [node(9.0, 9.0, 0, source: 1), node(9.0, 11.0, 16, source: 1)]
  smoke = smoke_of(first[..] + second)
  expect densities_seen(smoke) == [[4.0, 2.5, 1.5, 2.0], [8.0, 8.0]]
  expect smoke.ribbons().map(ribbon => ribbon.source) == [source_id(0), source_id(1)]
}

test "a segment fades by the age of its middle, and no further than to nothing" {
  (oldest, density) = each((2.0, 3.0), (6.0, 2.0), (14.0, 0.0), (99.0, 0.0))
  smoke = smoke_of([node(0.0, 0.0, 0, oldest), node(2.0, 0.0, 8, 2.0)], lifetime: 8.0)
  expect densities_seen(smoke) == [[density, density]]
}

test "a segment counts as at least a thousandth of the spacing long" {
  (length, density) = each((0.0, 8.0), (0.5, 8.0), (2.0, 4.0))
  expect densities_seen(smoke_of([node(0.0, 0.0, 0), node(length, 0.0, 8)])) == [[density, density]]
}

test "the extent reaches just as far as the smoke on every side" (spots: List<(i8, i8)>) {
  extent = smoke_of(spots.map(((x, y)) => node(F64(x), F64(y), 1))).extent()
  expect (extent is none) == spots.is_empty()

  area = extent else return
  (xs, ys) = (spots.map(spot => F64(spot.0)), spots.map(spot => F64(spot.1)))
  expect xs.min() == area.low.x and xs.max() == area.high.x
  expect ys.min() == area.low.y and ys.max() == area.high.y
}
