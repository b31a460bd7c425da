// Adds points to lines of smoke where they stretch, curl or pile up.
import ./getting_round { LoneCircles }
import ./lines { Node, are_outside, exceeds, middle_age, shortest_length, total_specks }
import ./motion { Motion }
import ./obstacles { outside }
import ./plane { Vec }

// A segment that turns by more than this many radians would show as a corner.
const max_turn = 0.5

// A fold gets sharper without end, so a segment this many times shorter than the spacing stays.
const max_crowding = 4.0

// A new point is at most this share of the spacing from the segment that it splits.
const max_bulge = 0.25

// A segment fades and goes as a whole, so its ends' ages differ by at most this share of a
// lifetime.
const max_age_gap = 0.125

// Splits in two each segment that's too long or too curved, holds smoke of too many ages, or lies
// across a lone circle. The nodes are as they are at the end of the motion.
pub fn refined(nodes: [Node], spacing: F64, lifetime: F64, motion: Motion) -> List<Node> {
  spec obstacles = motion.obstacles_at_end()

  claim total_specks(result) == total_specks(nodes)
  claim if are_outside(obstacles, nodes) { are_outside(obstacles, result) }

  circles = LoneCircles(motion, spacing)
  var out = List<Node>()
  for i, end in nodes {
    if i == 0 or end.specks == 0 {
      out.push(end)
      continue
    }

    start = nodes[i - 1]
    on_rim = circles.detour(start.position, end.position)
    if (on_rim else split_position(nodes, i, spacing, lifetime, circles)) is some(position) {
      (first, second) = split(start, end, outside(motion.obstacles_at_end(), position))
      out.push(first)
      out.push(second)
    } else {
      out.push(end)
    }
  }

  out
}

// Returns the two nodes that take the place of `end`.
fn split(start: Node, end: Node, position: Vec) -> (Node, Node) {
  claim result.0.specks + result.1.specks == end.specks
  claim 0 <= result.1.specks - result.0.specks <= 1

  half = end.specks / 2
  middle = Node { position, age: middle_age(start, end), specks: half, source: end.source }
  (middle, Node { ..end, specks: end.specks - half })
}

// Returns where to split the segment that ends at node i, if it needs it. That's on the arc that
// its neighbors suggest, since a point on the chord would leave a flat spot for the flow to
// stretch. It's equally far from both ends, so that the halves are equally dense.
fn split_position(
  nodes: [Node],
  i: Int,
  spacing: F64,
  lifetime: F64,
  circles: LoneCircles,
) -> Vec? {
  require 0 < i < nodes.size

  (start, end) = (nodes[i - 1].position, nodes[i].position)
  chord = end - start
  length = chord.length()
  is_mixed = exceeds(nodes[i - 1].age - nodes[i].age, lifetime * max_age_gap)
  if length * max_crowding <= spacing {
    return if is_mixed { start.mix(end, 0.5) } else { none }
  }

  var curvatures = 0.0, neighbors = 0.0
  if i >= 2 and nodes[i - 1].specks > 0 {
    curvatures += curvature(start - nodes[i - 2].position, chord, spacing)
    neighbors += 1.0
  }

  if i + 1 < nodes.size and nodes[i + 1].specks > 0 {
    curvatures += curvature(chord, nodes[i + 1].position - end, spacing)
    neighbors += 1.0
  }

  turn = if neighbors > 0.0 { length * curvatures / neighbors } else { 0.0 }
  if not exceeds(length, spacing) and turn.abs() <= max_turn and not is_mixed { return none }

  // A corner at the end of a long segment suggests a wide arc, where there never was any smoke.
  middle = start.mix(end, 0.5)
  most = min(max_bulge * spacing, circles.leeway(middle)) / length
  middle - chord.perpendicular() * (turn / 8.0).clamp(-most, most)
}

// The signed curvature of the circle through the ends of two joined segments. Both are chords of
// it, so neither turns by more than 2 here, however sharp the fold. If two of the three ends are on
// one spot, any such circle would come from rounding, so there's none.
fn curvature(a: Vec, b: Vec, spacing: F64) -> F64 {
  (first, second, across) = (a.length_squared(), b.length_squared(), (a + b).length_squared())
  least = shortest_length(spacing).powi(2)
  if first < least or second < least or across < least { return 0.0 }
  2.0 * a.cross(b) / (first * second * across).sqrt()
}
