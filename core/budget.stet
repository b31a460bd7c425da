// Drops the faintest segments, to keep the smoke within its budget of points.
//
// Each list here has an item for each node, which is about the segment that ends at that node.
import sorted
import ./lines { Node, are_whole_lines, total_specks }

// A node is needed as long as the segment on either side of it is kept.
spec fn is_needed(kept: [Bool], at: Int) -> Bool {
  0 <= at < kept.size and (kept[at] or (at + 1 < kept.size and kept[at + 1]))
}

pub spec fn points_needed(kept: [Bool]) -> Int {
  range_list(0, kept.size).count(at => is_needed(kept, at))
}

spec fn above(ranks: [Int], floor: Int) -> [Bool] { ranks.map(rank => rank > floor) }

// Decides which segments stay. Those with a density of 0 never do.
pub fn brightest(densities: [F64], budget: Size) -> List<Bool> {
  spec visible = densities.map(density => density > 0.0)

  claim result.size == densities.size and points_needed(result) <= budget
  claim if points_needed(visible) <= budget { result == visible }
  claim every at in 0..result.size {
    if result[at] { densities[at] > 0.0 }
  }

  // No segment is dropped while a fainter one stays.
  claim every stays in 0..result.size {
    every goes in 0..result.size {
      if result[stays] and not result[goes] { not (densities[stays] < densities[goes]) }
    }
  }

  levels = densities.map(level)
  edge = cutoff(levels, budget)
  prove above(levels, 0) == visible
  if edge == 0 { return levels.map(each => each > 0) }

  // If all the segments at the edge went, an even line would vanish at once. So they're ranked by
  // their place, and the earlier ones go first. In one line, those are the older.
  ranks = List.filled_by(levels.size, at => {
    if levels[at] > edge { levels.size } else if levels[at] == edge { at } else { 0 }
  })

  last_to_go = cutoff(ranks, budget)
  ranks.map(rank => rank > last_to_go)
}

// Returns a whole number that's in the same order as the densities, and 0 for one that's unseen.
fn level(density: F64) -> Int {
  if density > 0.0 { Int(density.ordered_bits() - (1 << 63)) } else { 0 }
}

// Returns the lowest rank such that the segments above it fit the budget.
fn cutoff(ranks: [Int], budget: Size) -> Int {
  claim result >= 0 and points_needed(above(ranks, result)) <= budget
  claim if points_needed(above(ranks, 0)) <= budget { result == 0 }

  var points = List.filled_by(ranks.size, at => {
    if at + 1 < ranks.size { max(ranks[at], ranks[at + 1]) } else { ranks[at] }
  })

  spec in_line_order = points
  proof needed_by_rank(above(ranks, 0), points, 0)
  if points.count(rank => rank > 0) <= budget { return 0 }

  // The highest of the rest is points[budget], but the library only proves that none is lost.
  sorted.select_nth(edit points, budget, (a, b) => a > b)
  highest = points[budget..].max() else panic("there are more points than the budget")
  prove points[budget..].count(rank => rank > highest) == 0
  proof needed_by_rank(above(ranks, highest), in_line_order, highest)
  highest
}

proof fn needed_by_rank(kept: [Bool], points: [Int], floor: Int) {
  require points.size == kept.size
  require every at in 0..kept.size { is_needed(kept, at) == (points[at] > floor) }

  claim points_needed(kept) == points.count(rank => rank > floor)
}

spec fn kept_specks(nodes: [Node], kept: [Bool], count: Int) -> Int {
  range_list(0, count)
    .sum(at => if kept.get(at) == true { nodes.get(at)?.specks else 0 } else { 0 })
}

// Returns the lines with just the segments that are kept. A line breaks where one is left out.
pub fn only_kept(nodes: [Node], kept: [Bool]) -> List<Node> {
  require kept.size == nodes.size

  claim result.size == points_needed(kept)
  claim total_specks(result) == kept_specks(nodes, kept, nodes.size)
  claim if every at in 0..kept.size {
    if kept[at] { at > 0 and nodes[at].specks > 0 }
  } {
    are_whole_lines(result)
  }

  claim every node in result {
    any before in nodes { identical(node.position, before.position) }
  }

  var out = List<Node>()
  for at, node in nodes {
    invariant if every i in 0..kept.size {
      if kept[i] { i > 0 and nodes[i].specks > 0 }
    } {
      (if kept.get(at) == true and at > 0 { out.size > 0 }) and every i, each in out {
        if each.specks > 0 {
          i > 0
        } else if i + 1 < out.size {
          out[i + 1].specks > 0
        } else {
          kept.get(at) == true
        }
      }
    }

    if kept[at] {
      out.push(node)
    } else if at + 1 < kept.size and kept[at + 1] {
      out.push(Node { ..node, specks: 0 })
    }
  }

  out
}
