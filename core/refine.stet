// Adds points to lines of smoke where they stretch.
import ./lines { Node, Specks, total_specks }
import ./obstacles { Obstacle, outside }

// Splits each segment that's longer than `spacing` in two.
pub fn refined(nodes: [Node], spacing: F64, obstacles: [Obstacle]) -> List<Node> {
  claim total_specks(result) == total_specks(nodes)

  var out = List<Node>()
  for i, end in nodes {
    invariant total_specks(out) == total_specks(nodes[..i])

    if i == 0 or end.specks == 0 or (end.position - nodes[i - 1].position).length() <= spacing {
      out.push(end)
      continue
    }

    start = nodes[i - 1]
    (first, second) = halves(end.specks)
    position = outside(obstacles, start.position.mix(end.position, 0.5))
    out.push(Node { position, age: (start.age + end.age) / 2.0, specks: first, source: end.source })
    out.push(Node { ..end, specks: second })
  }

  out
}

fn halves(specks: Specks) -> (Specks, Specks) {
  claim result.0 + result.1 == specks and 0 <= result.1 - result.0 <= 1

  (specks / 2, specks - specks / 2)
}
