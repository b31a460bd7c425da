// How sources draw their lines.
//
// In each substep, a source that's on travels one leg of the way to its position, and gives off one
// puff of smoke. The puff is added to the head of its line, which is held at the source.
import ./getting_round { carry_smoke }
import ./lines { Node, SourceId, Specks, are_outside, exceeds, specks_per_ink, total_specks }
import ./motion { Motion }
import ./obstacles { is_outside, outside }
import ./plane { Vec }

pub data Source {
  position: Vec,
  // If this equals the speed of the air there, fresh smoke has a density of 1. At 0, it's off.
  ink_per_second: F64 = 50.0,
}

// What the sources give off in one substep. Each one's ink is rounded to a whole speck.
pub spec fn specks_given(sources: Map<SourceId, Source>, seconds: F64) -> Int {
  sources.entry_list()
    .sum(entry => (entry.value.ink_per_second * seconds * 1e9).round().to_int(0) else 0)
}

// Where each source that was on in the last substep had got to by its end. Obstacles make no
// difference to that: they only move its smoke.
pub type Pens { reached: Map<SourceId, Vec> = Map() }

pub fn Pens.new() -> Pens { Pens {} }

// Returns the lines, with what the sources draw in one substep. The nodes are as they are at the
// end of the motion, and `substeps_left` counts this one and the rest of its step.
pub fn Pens.draw(
  edit self,
  nodes: [Node],
  sources: Map<SourceId, Source>,
  motion: Motion,
  substeps_left: Int,
  spacing: F64,
) -> List<Node> {
  spec obstacles = motion.obstacles_at_end()

  claim total_specks(result) == total_specks(nodes) + specks_given(sources, motion.seconds)
  claim if are_outside(obstacles, nodes) { are_outside(obstacles, result) }

  legs = @next_legs(sources, motion.seconds, substeps_left)
  @reached = Map.of(legs, leg => (leg.source, leg.to))
  puffs = puffs_along(legs, motion)
  var drawn = with_corners(nodes, puffs, spacing)
  add_puffs(edit drawn, puffs, motion.seconds)
  drawn
}

// How a source travels in one substep, and the ink that it gives on the way.
data Leg { source: SourceId, from: Vec, to: Vec, specks: Specks }

// Each source that's on has a leg, even if the time is too short for it to give a speck.
fn Pens.next_legs(
  self,
  sources: Map<SourceId, Source>,
  seconds: F64,
  substeps_left: Int,
) -> List<Leg> {
  claim result.sum(leg => leg.specks) == specks_given(sources, seconds)

  var legs = List<Leg>()
  for entry in sources.entry_list() {
    Source { position: goal, ink_per_second } = entry.value
    amount = (ink_per_second * seconds * specks_per_ink).round()
    specks = amount.to_int(0) else panic("a source's ink is checked against the longest substep")
    if ink_per_second * specks_per_ink < 1.0 and specks == 0 { continue }

    // It goes an equal share of the way in each. One that's new, or was off, is there already.
    from = @reached.get(entry.key) else goal
    to = if substeps_left > 1 { from + (goal - from) / F64(substeps_left) } else { goal }
    legs.push(Leg { source: entry.key, from, to, specks })
  }

  legs
}

// The smoke of one leg, as it lies at the end of the substep. Its oldest has drifted from where the
// leg began, and its newest is at the source.
data Puff { source: SourceId, oldest: Vec, newest: Vec, specks: Specks }

fn puffs_along(legs: [Leg], motion: Motion) -> List<Puff> {
  claim result.sum(puff => puff.specks) == legs.sum(leg => leg.specks)
  claim every puff in result {
    is_outside(motion.obstacles_at_end(), puff.oldest)
      and is_outside(motion.obstacles_at_end(), puff.newest)
  }

  // A source that's covered smokes from the rim, which may have moved on since the puff began.
  drifted = carry_smoke(motion, legs.map(leg => outside(motion.obstacles_at_start(), leg.from)))
  List.filled_by(legs.size, i => Puff {
    source: legs[i].source,
    oldest: drifted[i],
    newest: outside(motion.obstacles_at_end(), legs[i].to),
    specks: legs[i].specks,
  })
}

// Before the puffs are added, leaves a point in place of each head that's beside a long stretch of
// line, and follows it with an empty head. Pulling that one back to its source cuts no corner.
fn with_corners(nodes: [Node], puffs: [Puff], spacing: F64) -> List<Node> {
  claim total_specks(result) == total_specks(nodes)
  claim every node in result {
    any before in nodes { identical(node.position, before.position) }
  }

  newest = Map.of(puffs.filter(puff => puff.specks > 0), puff => (puff.source, puff.newest))
  var out = List<Node>()
  for node in nodes {
    is_corner = node.is_head
      and newest.get(node.source) is some(next)
      and out.last() is some(previous)
      and exceeds(
        max((next - node.position).length(), (node.position - previous.position).length()),
        spacing,
      )

    if is_corner {
      out.push(Node { ..node, is_head: false })
      out.push(Node { ..node, specks: 0 })
    } else {
      out.push(node)
    }
  }

  out
}

// A head is held at its source, and its segment takes each puff's ink. That segment stretches and
// is split like any other, so a line gains points by its length, and not by the frame rate.
fn add_puffs(edit nodes: List<Node>, puffs: [Puff], seconds: F64) {
  claim total_specks(nodes) == total_specks(old nodes) + puffs.sum(puff => puff.specks)
  claim every node in nodes {
    (any before in old nodes { identical(node.position, before.position) }) or any puff in puffs {
      identical(node.position, puff.newest) or identical(node.position, puff.oldest)
    }
  }

  heads = let_go_of_heads(edit nodes)
  for puff in puffs {
    // With no ink to draw with, the head waits where it is for the next puff.
    if puff.specks == 0 {
      if heads.get(puff.source) is some(at) { nodes[at].is_head = true }
      continue
    }

    head = Node {
      position: puff.newest,
      age: 0.0,
      specks: puff.specks,
      source: puff.source,
      is_head: true,
    }

    if heads.get(puff.source) is some(at)
        and nodes[at].specks.checked_add(puff.specks) is some(specks) {
      nodes[at] = Node { ..head, specks }
    } else {
      nodes.push(Node { position: puff.oldest, age: seconds, specks: 0, source: puff.source })
      nodes.push(head)
    }
  }
}

// Returns where each source's head was. A line whose source has stopped then drifts free.
fn let_go_of_heads(edit nodes: [Node]) -> Map<SourceId, Int> {
  claim nodes.size == (old nodes).size
  claim every i, node in nodes { identical(node, Node { ..(old nodes)[i], is_head: false }) }

  var heads = Map<SourceId, Int>()
  for i in 0..nodes.size {
    if nodes[i].is_head { heads[nodes[i].source] = i }
    nodes[i].is_head = false
  }

  heads
}
