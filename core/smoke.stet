// All of a scene's smoke, and the ribbons that callers see of it.
import ./budget { brightest, only_kept }
import ./lines { Node, Puff, SourceId, Specks, add_puffs, are_outside, drift, specks_per_ink }
import ./motion { Motion }
import ./obstacles { Obstacle, is_outside, outside }
import ./plane { Rectangle, Vec }
import ./refine { refined }

pub data Source {
  position: Vec,
  // If this equals the speed of the air there, fresh smoke has a density of 1. At 0, it's off.
  ink_per_second: F64 = 50.0,
}

pub data Point {
  position: Vec,
  // Seconds since this smoke left its source.
  age: F64,
  // Ink for each unit of length, faded by age, and averaged over the segments that meet here.
  density: F64,
  // The ink on the segment from the point before, in billionths. A ribbon's first point has 0.
  specks: Specks,
}

// An unbroken line of two or more points, from its oldest smoke to its newest.
pub data Ribbon { source: SourceId, points: List<Point> }

pub spec fn point_count(ribbons: [Ribbon]) -> Int { ribbons.sum(ribbon => ribbon.points.size) }

pub type Smoke {
  pub readonly budget: Size,
  spacing: F64,
  lifetime: F64,
  pub readonly nodes: List<Node> = [],
}
  claim @nodes.size <= @budget

pub fn Smoke.new(budget: Size, spacing: F64, lifetime: F64) -> Smoke {
  Smoke { budget, spacing, lifetime }
}

pub fn Smoke.advance(edit self, motion: Motion, sources: Map<SourceId, Source>) {
  claim are_outside(motion.obstacles(), @nodes)

  drift(edit @nodes, motion.carry(@nodes.map(node => node.position)), motion.seconds)
  add_puffs(edit @nodes, puffs(sources, motion))
  nodes = refined(@nodes, @spacing, motion.obstacles())
  @nodes = only_kept(nodes, brightest(densities(nodes, @spacing, @lifetime), @budget))
}

pub fn Smoke.move_out_of(edit self, obstacles: [Obstacle]) {
  claim are_outside(obstacles, @nodes)

  for edit node in @nodes { node.position = outside(obstacles, node.position) }
}

// The smallest rectangle that holds all the smoke, if there is any.
pub fn Smoke.extent(self) -> Rectangle? {
  var low = (try @nodes.first()).position, high = low
  for node in @nodes {
    (low, high) = (low.min(node.position), high.max(node.position))
  }

  Rectangle { low, high }
}

fn puffs(sources: Map<SourceId, Source>, motion: Motion) -> List<Puff> {
  claim every puff in result {
    is_outside(motion.obstacles(), puff.start) and is_outside(motion.obstacles(), puff.end)
  }

  starts = sources.map((_, source) => outside(motion.obstacles(), source.position))
  ends = motion.carry(starts)
  var out = List<Puff>()
  for i, entry in sources.entry_list() {
    amount = (entry.value.ink_per_second * motion.seconds * specks_per_ink).round()
    specks = amount.to_int(0) else panic("a source's ink is checked against the longest substep")
    if specks == 0 { continue }
    out.push(Puff {
      source: entry.key,
      start: starts[i],
      end: ends[i],
      seconds: motion.seconds,
      specks,
    })
  }

  out
}

// Returns the density of the segment that ends at each node, or 0 if there's none.
fn densities(nodes: [Node], spacing: F64, lifetime: F64) -> List<F64> {
  // In still air, smoke piles up on one spot. This keeps its density finite.
  shortest = spacing / 1000.0
  List.filled_by(nodes.size, i => {
    if i == 0 { return 0.0 }
    (start, end) = (nodes[i - 1], nodes[i])
    length = max((end.position - start.position).length(), shortest)
    freshness = max(1.0 - (start.age + end.age) / 2.0 / lifetime, 0.0)
    F64(end.specks) / specks_per_ink / length * freshness
  })
}

pub fn Smoke.ribbons(self) -> List<Ribbon> {
  claim point_count(result) <= @budget

  density_to = densities(@nodes, @spacing, @lifetime)
  var ribbons = List<Ribbon>(), points = List<Point>()
  for i, node in @nodes {
    invariant point_count(ribbons) + points.size == i

    is_last = i + 1 == @nodes.size or @nodes[i + 1].specks == 0
    before = density_to[i]
    after = if is_last { before } else { density_to[i + 1] }
    density = if node.specks == 0 { after } else { (before + after) / 2.0 }
    points.push(Point { position: node.position, age: node.age, density, specks: node.specks })
    if is_last {
      ribbons.push(Ribbon { source: node.source, points: points.take() })
    }
  }

  ribbons
}
