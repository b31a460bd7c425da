// Lines of smoke, kept one after another in a single list of nodes, each from oldest to newest.
import ./obstacles { Obstacle, is_outside }
import ./plane { Vec }

// Ink is counted in whole specks, so that it can be divided with nothing lost.
pub type Specks = Int where it >= 0

pub const specks_per_ink = 1e9

// In still air, smoke piles up on one spot. A segment counts as at least this long, which keeps its
// density finite.
pub fn shortest_length(spacing: F64) -> F64 { spacing / 1000.0 }

// Whether a segment's length or age is over a limit, by more than rounding. Segments are often made
// right at their limit, so the slack is a number that nobody would type, of just under a
// thousandth.
pub fn exceeds(amount: F64, limit: F64) -> Bool { amount > limit * 1.000937 }

pub type SourceId { number: Int }

pub SourceId is Equal

pub spec fn id_number(id: SourceId) -> Int { id.number }

pub fn source_id(number: Int) -> SourceId { SourceId { number } }

pub data Node {
  position: Vec,
  age: F64,
  // The ink on the segment from the node before. If it's 0, there's no segment, and a line starts.
  specks: Specks,
  source: SourceId,
  // Whether this is the end of a line that its source is still drawing.
  is_head: Bool = false,
}

pub spec fn total_specks(nodes: [Node]) -> Int { nodes.sum(node => node.specks) }

// Whether each node is an end of some segment, and each segment has a node to start from.
pub spec fn are_whole_lines(nodes: [Node]) -> Bool {
  every at, node in nodes {
    if node.specks > 0 { at > 0 } else { at + 1 < nodes.size and nodes[at + 1].specks > 0 }
  }
}

pub spec fn are_outside(obstacles: [Obstacle], nodes: [Node]) -> Bool {
  every node in nodes { is_outside(obstacles, node.position) }
}

// What a source gave off in one substep. The last of it is at `start`, and the first has drifted to
// `end`.
pub data Puff {
  source: SourceId,
  // Where the source has got to. That's `start`, unless an obstacle covers it.
  reached: Vec,
  start: Vec,
  end: Vec,
  seconds: F64,
  specks: Specks,
}

// Gives each node its new position.
pub fn drift(edit nodes: [Node], positions: [Vec], seconds: F64) {
  require positions.size == nodes.size

  claim total_specks(nodes) == total_specks(old nodes)
  claim every i, node in nodes { identical(node.position, positions[i]) }

  for i, position in positions {
    nodes[i].position = position
    nodes[i].age += seconds
  }
}

// Before the puffs are added, leaves a point in place of each head that's beside a long stretch of
// line, and follows it with an empty head. Pulling that one back to its source cuts no corner.
pub fn with_corners(nodes: [Node], puffs: [Puff], spacing: F64) -> List<Node> {
  claim total_specks(result) == total_specks(nodes)
  claim every node in result {
    any before in nodes { identical(node.position, before.position) }
  }

  starts = Map.of(puffs.filter(puff => puff.specks > 0), puff => (puff.source, puff.start))
  var out = List<Node>()
  for node in nodes {
    is_corner = node.is_head
      and starts.get(node.source) is some(start)
      and out.last() is some(previous)
      and exceeds(
        max((start - node.position).length(), (node.position - previous.position).length()),
        spacing,
      )

    if is_corner {
      out.push(Node { ..node, is_head: false })
      out.push(Node { ..node, specks: 0 })
    } else {
      out.push(node)
    }
  }

  out
}

// A head is held at its source, and its segment takes each puff's ink. That segment stretches and
// is split like any other, so a line gains points by its length, and not by the frame rate.
pub fn add_puffs(edit nodes: List<Node>, puffs: [Puff]) {
  claim total_specks(nodes) == total_specks(old nodes) + puffs.sum(puff => puff.specks)
  claim every node in nodes {
    (any before in old nodes { identical(node.position, before.position) }) or any puff in puffs {
      identical(node.position, puff.start) or identical(node.position, puff.end)
    }
  }

  heads = let_go_of_heads(edit nodes)
  for puff in puffs {
    // With no ink to draw with, the head waits where it is for the next puff.
    if puff.specks == 0 {
      if heads.get(puff.source) is some(at) { nodes[at].is_head = true }
      continue
    }

    head = Node {
      position: puff.start,
      age: 0.0,
      specks: puff.specks,
      source: puff.source,
      is_head: true,
    }

    if heads.get(puff.source) is some(at)
        and nodes[at].specks.checked_add(puff.specks) is some(specks) {
      nodes[at] = Node { ..head, specks }
    } else {
      nodes.push(Node { position: puff.end, age: puff.seconds, specks: 0, source: puff.source })
      nodes.push(head)
    }
  }
}

// Returns where each source's head was. A line whose source has stopped then drifts free.
fn let_go_of_heads(edit nodes: [Node]) -> Map<SourceId, Int> {
  claim nodes.size == (old nodes).size
  claim every i, node in nodes { identical(node, Node { ..(old nodes)[i], is_head: false }) }

  var heads = Map<SourceId, Int>()
  for i in 0..nodes.size {
    if nodes[i].is_head { heads[nodes[i].source] = i }
    nodes[i].is_head = false
  }

  heads
}
