// All of a scene's smoke, and the ribbons that callers see of it.
import ./budget { are_brightest, brightest, dropped_specks, kept_nodes, only_kept }
import ./getting_round { carry_smoke }
import ./lines {
  Node, SourceId, Specks, are_outside, are_whole_lines, drift, middle_age, shortest_length,
  specks_per_ink, total_specks,
}
import ./motion { Motion }
import ./obstacles { Obstacle, is_pushed_aside, outside }
import ./path { is_fresh, is_shared_exactly, line_along, most_segments, segments_along }
import ./plane { Rectangle, Vec }
import ./refine { refined }
import ./sources { Pens, Source, specks_given }

pub data Point {
  position: Vec,
  // Seconds since this smoke left its source, or was laid.
  age: F64,
  // Ink for each unit of length, faded by age, and averaged over the segments that meet here.
  density: F64,
  // The ink on the segment from the point before, in billionths. A ribbon's first point has 0.
  specks: Specks,
}

// An unbroken line of two or more points, from its oldest smoke to its newest. One that was laid
// runs the way that its path did, and has that line's id as its `source`.
pub data Ribbon { source: SourceId, points: List<Point> }

pub spec fn point_count(ribbons: [Ribbon]) -> Int { ribbons.sum(ribbon => ribbon.points.size) }

pub spec fn speck_count(ribbons: [Ribbon]) -> Int {
  ribbons.sum(ribbon => ribbon.points.sum(point => point.specks))
}

// Whether these are two or more points, with ink between each and the next, and none before.
spec fn is_unbroken(points: [Point]) -> Bool {
  points.size >= 2 and every at, point in points { (point.specks == 0) == (at == 0) }
}

// The density of the segment that ends at a node: its ink for each unit of length, faded by age.
spec fn segment_density(nodes: [Node], at: Int, spacing: F64, lifetime: F64) -> F64 {
  opaque
  if at <= 0 or at >= nodes.size { return 0.0 }
  length = max((nodes[at].position - nodes[at - 1].position).length(), spacing / 1000.0)
  age = (nodes[at - 1].age + nodes[at].age) / 2.0
  F64(nodes[at].specks) / 1e9 / length * max(1.0 - age / lifetime, 0.0)
}

spec fn segment_densities(nodes: [Node], spacing: F64, lifetime: F64) -> [F64] {
  range_list(0, nodes.size).map(at => segment_density(nodes, at, spacing, lifetime))
}

// One substep's smoke once it had been moved, fed and split, and which of its segments were kept.
// Only proofs have these.
pub spec data Trim { nodes: List<Node>, kept: List<Bool> }

spec fn specks_dropped(trims: [Trim]) -> Int {
  trims.sum(trim => dropped_specks(trim.nodes, trim.kept))
}

pub type Smoke {
  pub readonly budget: Size,
  pub readonly spacing: F64,
  pub readonly lifetime: F64,
  pub readonly nodes: List<Node> = [],
  pens: Pens = Pens(),
}
  claim @nodes.size <= @budget
  claim are_whole_lines(@nodes)

// Whether this smoke came from `before` by these substeps, in each of which the sources gave off
// `given` specks. The only ink that's gone is on the segments that were dropped.
pub spec fn Smoke.comes_from(self, before: [Node], trims: [Trim], given: Int) -> Bool {
  total_specks(@nodes) == total_specks(before) + trims.size * given - specks_dropped(trims)
    and (every trim in trims {
      are_brightest(trim.kept, segment_densities(trim.nodes, @spacing, @lifetime), @budget)
    })
    and identical(
      @nodes,
      if trims.last() is some(last) { kept_nodes(last.nodes, last.kept) } else { before },
    )
}

// Whether the ribbons have all of this smoke, in order, with a ribbon for each line.
pub spec fn Smoke.is_shown_by(self, ribbons: [Ribbon]) -> Bool {
  points = ribbons.flat_map(ribbon => ribbon.points)
  points.size == @nodes.size
    and (every at, point in points { @is_shown_at(at, point) })
    and every ribbon in ribbons { is_unbroken(ribbon.points) }
}

// A point's density is the average over the segments that meet there.
spec fn Smoke.is_shown_at(self, at: Int, point: Point) -> Bool {
  node = @nodes.get(at) else return false
  before = segment_density(@nodes, at, @spacing, @lifetime)
  after = segment_density(@nodes, at + 1, @spacing, @lifetime)
  goes_on = @nodes.get(at + 1) is some(next) and next.specks > 0
  density = if node.specks == 0 { after } else if goes_on { (before + after) / 2.0 } else { before }

  identical(point, Point { position: node.position, age: node.age, density, specks: node.specks })
}

pub fn Smoke.new(budget: Size, spacing: F64, lifetime: F64) -> Smoke {
  Smoke { budget, spacing, lifetime }
}

// Takes one substep. `substeps_left` counts this one and the rest of its step.
pub fn Smoke.advance(
  edit self,
  motion: Motion,
  sources: Map<SourceId, Source>,
  substeps_left: Int,
) -> ProofOnly<Trim> {
  claim @comes_from(old @nodes, [result], specks_given(sources, motion.seconds))
  claim are_outside(motion.obstacles_at_end(), @nodes)

  drift(edit @nodes, carry_smoke(motion, @nodes.map(node => node.position)), motion.seconds)
  drawn = @pens.draw(@nodes.take(), sources, motion, substeps_left, @spacing)
  @keep_brightest(refined(drawn, @spacing, @lifetime, motion))
}

// Whether this smoke is `before`, just as it was, and a new line, less what the budget dropped.
pub spec fn Smoke.is_laid_after(
  self,
  before: [Node],
  trim: Trim,
  path: [Vec],
  specks: Int,
  id: SourceId,
) -> Bool {
  if trim.nodes.size < before.size { return false }
  line = trim.nodes[before.size..]
  segments = segments_along(path, @spacing)
  identical(trim.nodes[..before.size], before)
    and is_fresh(line, id)
    and (if segments <= @budget + 100_000 { is_shared_exactly(line, segments, specks) })
    and @comes_from(before, [trim], total_specks(line))
}

// Adds a line of fresh smoke, and then drops the faintest segments, old or new, to meet the budget.
pub fn Smoke.lay(
  edit self,
  path: [Vec],
  specks: Specks,
  id: SourceId,
  obstacles: [Obstacle],
) -> ProofOnly<Trim> {
  claim @is_laid_after(old @nodes, result, path, specks, id)
  claim if are_outside(obstacles, old @nodes) { are_outside(obstacles, @nodes) }

  var line = line_along(path, specks, @spacing, id, most_segments(@budget))
  for edit node in line { node.position = outside(obstacles, node.position) }
  @keep_brightest(@nodes + line)
}

// Makes these nodes the smoke, less the segments that have faded away or don't fit the budget.
fn Smoke.keep_brightest(edit self, take nodes: List<Node>) -> ProofOnly<Trim> {
  kept = brightest(densities(nodes, @spacing, @lifetime), ages(nodes), @budget)
  @nodes = only_kept(nodes, kept)
  proof_only(Trim { nodes, kept })
}

// Whether this is the same smoke as `before`, apart from the positions that the obstacles covered.
pub spec fn Smoke.is_pushed_from(self, before: [Node], obstacles: [Obstacle]) -> Bool {
  @nodes.size == before.size and every at, node in @nodes {
    identical(node, Node { ..before[at], position: node.position })
      and is_pushed_aside(obstacles, before[at].position, node.position)
  }
}

pub fn Smoke.move_out_of(edit self, obstacles: [Obstacle]) {
  claim @is_pushed_from(old @nodes, obstacles)
  claim total_specks(@nodes) == total_specks(old @nodes)

  for edit node in @nodes { node.position = outside(obstacles, node.position) }
}

// The smallest rectangle that holds all the smoke, if there is any.
pub fn Smoke.extent(self) -> Rectangle? {
  var low = (try @nodes.first()).position, high = low
  for node in @nodes {
    (low, high) = (low.min(node.position), high.max(node.position))
  }

  Rectangle { low, high }
}

// Returns the density of the segment that ends at each node, or 0 if there's none.
fn densities(nodes: [Node], spacing: F64, lifetime: F64) -> List<F64> {
  claim result.size == nodes.size
  claim every at, density in result {
    identical(density, segment_density(nodes, at, spacing, lifetime))
  }

  claim every at, density in result {
    if density > 0.0 { at > 0 and nodes[at].specks > 0 }
  }

  shortest = shortest_length(spacing)
  List.filled_by(nodes.size, i => {
    if i == 0 { return 0.0 }
    (start, end) = (nodes[i - 1], nodes[i])
    length = max((end.position - start.position).length(), shortest)
    freshness = max(1.0 - middle_age(start, end) / lifetime, 0.0)
    F64(end.specks) / specks_per_ink / length * freshness
  })
}

// Returns the age of the middle of the segment that ends at each node.
fn ages(nodes: [Node]) -> List<F64> {
  List.filled_by(nodes.size, i => if i == 0 { 0.0 } else { middle_age(nodes[i - 1], nodes[i]) })
}

pub fn Smoke.ribbons(self) -> List<Ribbon> {
  claim @is_shown_by(result)
  claim point_count(result) == @nodes.size and speck_count(result) == total_specks(@nodes)

  density_to = densities(@nodes, @spacing, @lifetime)
  var ribbons = List<Ribbon>(), points = List<Point>()
  for i, node in @nodes {
    invariant point_count(ribbons) + points.size == i
    invariant speck_count(ribbons) + points.sum(point => point.specks) == total_specks(@nodes[..i])
    invariant ribbons.flat_map(ribbon => ribbon.points).size + points.size == i
    invariant every at, point in ribbons.flat_map(ribbon => ribbon.points) + points {
      @is_shown_at(at, point)
    }

    invariant every ribbon in ribbons { is_unbroken(ribbon.points) }
    invariant every at, point in points { (point.specks == 0) == (at == 0) }
    invariant points.is_empty() == (i == @nodes.size or @nodes[i].specks == 0)

    is_last = i + 1 == @nodes.size or @nodes[i + 1].specks == 0
    before = density_to[i]
    density = if is_last {
      before
    } else if node.specks == 0 {
      density_to[i + 1]
    } else {
      (before + density_to[i + 1]) / 2.0
    }

    points.push(Point { position: node.position, age: node.age, density, specks: node.specks })
    if is_last {
      ribbons.push(Ribbon { source: node.source, points: points.take() })
    }
  }

  ribbons
}
