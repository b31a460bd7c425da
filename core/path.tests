import vectors { vec2 }
import ./lines { source_id }

fn line(path: [Vec], specks: Specks, spacing: F64 = 4.0, most: Int = 10_000) -> List<Node> {
  line_along(path, specks, spacing, source_id(0), most)
}

fn shares(xs: [F64], specks: Specks) -> List<Int> {
  line(xs.map(x => vec2(x, 0.0)), specks)[1..].map(node => Int(node.specks))
}

test shares {
  [0.0, 8.0], 10                 => [5, 5]
  [0.0, 8.001], 10               => [3, 3, 4]
  [0.0, 0.0, 6.0, 6.0, 5.0], 700 => [300, 300, 100]
  // A piece that's far too short for a speck gets one, wherever it is.
  [0.0, 5e-324, 4.0], 100        => [1, 99]
  [4.0, 0.0, 1e-200, 4.0], 100   => [50, 1, 49]
  [4.0, 0.0, 1e-12, 0.0], 100    => [98, 1, 1]
  [0.0, 5e-324], 100             => [100]
  // There's just enough for a speck each, and then too little.
  [0.0, 8.0, 8.1], 3             => [1, 1, 1]
  [0.0, 24.0], 2                 => [0, 0, 1, 0, 0, 1]
}

// In floats, 21 / 1.4 is a little over 15.
expect line([Vec.zero(), vec2(21.0, 0.0)], 100, spacing: 1.4).size == 16

type Corners = List<(i8, i8)> where it.size <= 8

test "a line has the fewest equal segments, and shares all its ink by length" (
  corners: Corners,
  amount: u32,
  shift: u8,
  tenths: u8,
) {
  path = [vec2(0.5, 0.0), Vec.zero()] + corners.map(((x, y)) => vec2(F64(x), F64(y)))
  (specks, spacing) = (Int(amount) >> (shift % 32), F64(tenths) / 10.0 + 1.0)
  nodes = line(path, specks, spacing)
  expect nodes.sum(node => node.specks) == specks
  expect nodes[0].position == path[0] and nodes[0].specks == 0
  expect nodes.all(node => node.age == 0.0 and not node.is_head)
  if specks >= nodes.size - 1 { expect nodes[1..].all(node => node.specks > 0) }

  // Walks the path, and finds each piece's count by trying them in turn.
  var at = 0, lengths = List<F64>()
  for i in 1..path.size {
    chord = path[i] - path[i - 1]
    if chord == Vec.zero() { continue }
    var count = 1
    while chord.length() / F64(count) > spacing { count += 1 }
    for _ in 0..count {
      at += 1
      expect (nodes[at].position - nodes[at - 1].position - chord / F64(count)).length() < 1e-9
      lengths.push(chord.length() / F64(count))
    }

    expect nodes[at].position == path[i]
  }

  expect at == nodes.size - 1

  // Each is within a speck of its share, unless some have had to be topped up to one.
  fair = lengths.map(length => F64(specks) * length / lengths.sum())
  if specks < lengths.size or fair.all(each => each >= 1.0) {
    for i, each in fair { expect F64(nodes[i + 1].specks).is_near(each, 1.001) }
  }
}
