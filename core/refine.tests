import vectors { vec2 }
import ./flow { Air }
import ./lines { source_id }

const forever = F64.infinity()
const still = Motion(Air { strength_unit: 1.0 }, [], 0.02)

fn line(positions: [Vec], specks: Size) -> List<Node> {
  List.filled_by(positions.size, i => Node {
    position: positions[i],
    age: F64(positions.size - i),
    specks: if i == 0 { 0 } else { specks },
    source: source_id(0),
  })
}

fn arc(radius: F64, angles: [F64]) -> List<Node> {
  line(angles.map(angle => vec2(angle.cos(), angle.sin()) * radius), 100)
}

test "a long segment is halved, with its odd speck, and a short one is left" {
  nodes = refined(line([vec2(0.0, 0.0), vec2(6.0, 0.0), vec2(10.0, 0.0)], 7), 4.0, forever, still)
  expect nodes.map(node => (node.position.x, node.age, Int(node.specks)))
    == [(0.0, 3.0, 0), (3.0, 2.5, 3), (6.0, 2.0, 4), (10.0, 1.0, 7)]
}

test "a short segment is halved if its ends' ages are over an eighth of a lifetime apart" {
  nodes = line([vec2(0.0, 0.0), vec2(each(0.0, 0.5, 3.0), 0.0)], 8)
  expect refined(nodes, 4.0, 8.0, still) == nodes
  expect refined(nodes, 4.0, 7.9, still).map(node => (node.position, node.age, Int(node.specks)))
    == [(Vec.zero(), 2.0, 0), (nodes[1].position / 2.0, 1.5, 4), (nodes[1].position, 1.0, 4)]
}

test "new points follow the curve, however unevenly the old ones lie" {
  nodes = refined(arc(50.0, [0.0, 0.1, 0.4, 0.6]), 4.0, forever, still)
  expect nodes.size == 7 and nodes.all(node => node.position.length().is_near(50.0, 0.01))
}

test "a tight curl gains points before it's long, but not without end" {
  way = each(1.0, -1.0)
  angles = [0.0, 0.8, 1.6, 2.4].map(angle => angle * way)
  expect refined(arc(3.0, angles), 4.0, forever, still).size == 7
  expect refined(arc(1.0, angles), 4.0, forever, still).size == 4
}

test "where a line changes its bend, a split follows both neighbors alike" {
  zigzag = [vec2(-3.0, -4.0), vec2(0.0, 0.0), vec2(6.0, 0.0), vec2(9.0, 4.0)]
  expect split_position(line(zigzag, each(1, 8)), 2, 4.0, forever, LoneCircles(still, 4.0))
    == vec2(3.0, 0.0)
}

test "separate lines aren't joined, and don't bend each other" {
  nodes = line([vec2(0.0, 0.0), vec2(6.0, 0.0)], 8) + line([vec2(9.0, 50.0), vec2(15.0, 50.0)], 8)
  expect refined(nodes, 4.0, forever, still).map(node => (node.position.x, node.position.y))
    == [(0.0, 0.0), (3.0, 0.0), (6.0, 0.0), (9.0, 50.0), (12.0, 50.0), (15.0, 50.0)]
}

test "a split makes a segment shorter, even in a fold or beside a repeated point" (
  corners: [(i8, i8); 4],
) {
  nodes = line(corners.map(((x, y)) => vec2(F64(x), F64(y))), 8)
  middle = split_position(nodes, 2, 0.5, forever, LoneCircles(still, 0.5)) else return
  (start, end) = (nodes[1].position, nodes[2].position)
  expect (middle - start).length() <= 0.56 * (end - start).length()
  expect (middle - start).length().is_near((middle - end).length(), 1e-9)
}
