// Lines of smoke, kept one after another in a single list of nodes, each from oldest to newest.
import ./obstacles { Obstacle, is_outside }
import ./plane { Vec }

// Ink is counted in whole specks, so that it can be divided with nothing lost.
pub type Specks = Int where it >= 0

pub const specks_per_ink = 1e9

// In still air, smoke piles up on one spot. A segment counts as at least this long, which keeps its
// density finite.
pub fn shortest_length(spacing: F64) -> F64 { spacing / 1000.0 }

// Whether a segment's length or age is over a limit, by more than rounding. Segments are often made
// right at their limit, so the slack is a number that nobody would type, of just under a
// thousandth.
pub fn exceeds(amount: F64, limit: F64) -> Bool { amount > limit * 1.000937 }

pub type SourceId { number: Int }

pub SourceId is Equal

pub spec fn id_number(id: SourceId) -> Int { id.number }

pub fn source_id(number: Int) -> SourceId { SourceId { number } }

pub data Node {
  position: Vec,
  age: F64,
  // The ink on the segment from the node before. If it's 0, there's no segment, and a line starts.
  specks: Specks,
  source: SourceId,
  // Whether this is the end of a line that its source is still drawing.
  is_head: Bool = false,
}

// A segment's age is that of its middle.
pub fn middle_age(start: Node, end: Node) -> F64 { (start.age + end.age) / 2.0 }

pub spec fn total_specks(nodes: [Node]) -> Int { nodes.sum(node => node.specks) }

// Whether each node is an end of some segment, and each segment has a node to start from.
pub spec fn are_whole_lines(nodes: [Node]) -> Bool {
  every at, node in nodes {
    if node.specks > 0 { at > 0 } else { at + 1 < nodes.size and nodes[at + 1].specks > 0 }
  }
}

pub spec fn are_outside(obstacles: [Obstacle], nodes: [Node]) -> Bool {
  every node in nodes { is_outside(obstacles, node.position) }
}

// Gives each node its new position.
pub fn drift(edit nodes: [Node], positions: [Vec], seconds: F64) {
  require positions.size == nodes.size

  claim total_specks(nodes) == total_specks(old nodes)
  claim every i, node in nodes { identical(node.position, positions[i]) }

  for i, position in positions {
    nodes[i].position = position
    nodes[i].age += seconds
  }
}
