// Drops the faintest segments, to keep the smoke within its budget of points.
//
// Each list here has an item for each node, which is about the segment that ends at that node.
import sorted
import ./drop_order { Band, level, top_rank }
import ./lines { Node, are_whole_lines, total_specks }

// A node is needed as long as the segment on either side of it is kept.
spec fn is_needed(kept: [Bool], at: Int) -> Bool {
  0 <= at < kept.size and (kept[at] or (at + 1 < kept.size and kept[at + 1]))
}

pub spec fn points_needed(kept: [Bool]) -> Int {
  range_list(0, kept.size).count(at => is_needed(kept, at))
}

spec fn above(ranks: [Int], floor: Int) -> [Bool] { ranks.map(rank => rank > floor) }

// Whether the segments that are kept are the brightest that fit the budget.
pub spec fn are_brightest(kept: [Bool], densities: [F64], budget: Int) -> Bool {
  kept.size == densities.size
    and points_needed(kept) <= budget
    and (every at in 0..kept.size {
      if kept[at] { densities[at] > 0.0 }
    })
    and faintest_go_first(kept, densities)
    and (kept == visible(densities)
      or any at in 0..kept.size { is_one_too_many(kept, densities, budget, at) })
}

spec fn visible(densities: [F64]) -> [Bool] { densities.map(density => density > 0.0) }

// Whether one density is more than a thousandth fainter than another.
spec fn is_fainter(density: F64, other: F64) -> Bool { density * 1.001 < other }

spec fn faintest_go_first(kept: [Bool], densities: [F64]) -> Bool {
  kept.size == densities.size and every stays in 0..kept.size {
    every goes in 0..kept.size {
      if kept[stays] and not kept[goes] { not is_fainter(densities[stays], densities[goes]) }
    }
  }
}

// Whether this segment could be the next to stay, but there's no room for it.
spec fn is_one_too_many(kept: [Bool], densities: [F64], budget: Int, at: Int) -> Bool {
  0 <= at < kept.size == densities.size
    and not kept[at]
    and densities[at] > 0.0
    and (every goes in 0..kept.size {
      kept[goes] or not is_fainter(densities[at], densities[goes])
    })
    and points_needed(kept.with_item_at(at, true)) > budget
}

// Decides which segments stay, by the order in drop_order.stet. Those with a density of 0 never do.
pub fn brightest(densities: [F64], ages: [F64], budget: Size) -> List<Bool> {
  require ages.size == densities.size

  claim are_brightest(result, densities, budget)
  claim if points_needed(visible(densities)) <= budget { result == visible(densities) }

  // Smoke that could be seen only goes when the budget is full. A lone segment takes two points.
  claim result == visible(densities) or points_needed(result) >= budget - 1

  // First, at what density does the room run out?
  levels = densities.map(level)
  marginal = cutoff(levels, budget)
  prove above(levels, 0) == visible(densities)
  if marginal == 0 { return levels.map(each => each > 0) }

  // Then, of the segments that are even with that, which is the last that has to go?
  band = Band.around(densities[levels.find(marginal) else panic("it's some segment's")], densities)
  ranks = List.filled_by(densities.size, at => band.rank(densities[at], ages[at]))

  // The segments above the band fit, and with all those in it they don't. So the last to go is in
  // it.
  proof no_more_points(above(levels, marginal - 1), above(ranks, 0))
  proof no_more_points(above(ranks, top_rank - 1), above(levels, marginal))
  last = last_to_go(ranks, budget)
  kept = List.filled_by(ranks.size, at => (ranks[at], at) > (ranks[last], last))
  prove kept == outlasting(ranks, last)
  prove ranks[last] < top_rank by {
    if ranks[last] == top_rank {
      no_more_points(kept.with_item_at(last, true), above(ranks, top_rank - 1))
    }
  }

  // None that stays is below the band, and none that goes is above it.
  prove band.low <= densities[last]
  prove every at in 0..kept.size {
    if kept[at] { band.low <= densities[at] } else { not (band.high < densities[at]) }
  }

  prove every a in densities {
    every b in densities {
      if band.low <= a and not (band.high < b) { not is_fainter(a, b) }
    }
  } by {
    even_within(band, a, b)
  }

  prove is_one_too_many(kept, densities, budget, last)
  proof two_points_at_most(kept, last)
  kept
}

// The segments that are left when this one has gone, if they go by rank and then by place.
spec fn outlasting(ranks: [Int], gone: Int) -> [Bool] {
  rank = ranks.get(gone) else 0
  range_list(0, ranks.size).map(at => ranks[at] > rank or (ranks[at] == rank and at > gone))
}

// Returns the last segment that has to go, for the rest to fit.
fn last_to_go(ranks: [Int], budget: Size) -> Int {
  proved require points_needed(above(ranks, 0)) > budget

  claim 0 <= result < ranks.size and ranks[result] > 0
  claim points_needed(outlasting(ranks, result)) <= budget
  claim points_needed(outlasting(ranks, result).with_item_at(result, true)) > budget

  // There's room for those above this rank, but not for all that have it. They go one by one.
  tied = cutoff(ranks, budget)
  var kept = ranks.map(rank => rank >= tied)
  var points = count_points(kept), last = -1
  while points > budget {
    invariant -1 <= last < ranks.size and kept.size == ranks.size and points == points_needed(kept)
    invariant every at, rank in ranks { kept[at] == (rank > tied or (rank == tied and at > last)) }
    invariant if points <= budget {
      last >= 0 and ranks[last] == tied and points_needed(kept.with_item_at(last, true)) > budget
    }

    last += 1
    if ranks[last] != tied { continue }
    kept[last] = false
    points -= points_freed(kept, last)
  }

  prove kept == outlasting(ranks, last)
  last
}

// A point stays as long as either of its segments does.
fn has_point(kept: [Bool], at: Int) -> Bool { kept[at] or (at + 1 < kept.size and kept[at + 1]) }

fn count_points(kept: [Bool]) -> Int {
  claim result == points_needed(kept)

  var count = 0
  for at in 0..kept.size {
    if has_point(kept, at) { count += 1 }
  }

  count
}

// How many of its two ends went with a segment that has just been dropped.
fn points_freed(kept: [Bool], dropped: Int) -> Int {
  require 0 <= dropped < kept.size and not kept[dropped]

  claim result == points_needed(kept.with_item_at(dropped, true)) - points_needed(kept)

  proof points_added(kept, dropped, kept.size)
  start = if dropped > 0 and not has_point(kept, dropped - 1) { 1 } else { 0 }
  end = if has_point(kept, dropped) { 0 } else { 1 }
  start + end
}

// Returns the lowest rank such that the segments above it fit the budget.
fn cutoff(ranks: [Int], budget: Size) -> Int {
  claim result >= 0 and points_needed(above(ranks, result)) <= budget
  claim if points_needed(above(ranks, 0)) <= budget { result == 0 }
  claim result == 0 or points_needed(above(ranks, result - 1)) > budget

  // A point has the higher of its two segments' ranks.
  var points = List.filled_by(ranks.size, at => {
    if at + 1 < ranks.size { max(ranks[at], ranks[at + 1]) } else { ranks[at] }
  })

  spec in_line_order = points
  proof needed_by_rank(above(ranks, 0), points, 0)
  if points.count(rank => rank > 0) <= budget { return 0 }

  // The highest of the rest is points[budget], but the library only proves that none is lost. So
  // its order is checked here.
  sorted.select_nth(edit points, budget, (a, b) => a > b)
  highest = points[budget..].max() else panic("there are more points than the budget")
  if points[..budget].any(rank => rank < highest) { panic("select_nth puts the highest first") }
  prove points[budget..].count(rank => rank > highest) == 0
  prove points[..budget].count(rank => rank > highest - 1) == budget
  prove points[budget..].count(rank => rank > highest - 1) >= 1
  prove points.count(rank => rank > highest - 1) > budget
  proof needed_by_rank(above(ranks, highest - 1), in_line_order, highest - 1)
  proof needed_by_rank(above(ranks, highest), in_line_order, highest)
  highest
}

proof fn even_within(band: Band, stays: F64, goes: F64) {
  require 0.0 < band.low <= stays, band.high <= band.low * 1.001, not (band.high < goes)

  claim not is_fainter(stays, goes)
}

proof fn no_more_points(fewer: [Bool], more: [Bool]) {
  require fewer.size == more.size,
    every at in 0..fewer.size {
      if fewer[at] { more[at] }
    }

  claim points_needed(fewer) <= points_needed(more)
}

// Of the first `count` points, keeping one more segment adds just those of its ends that are new.
proof fn points_added(kept: [Bool], added: Int, count: Int) {
  require 0 <= added < kept.size, 0 <= count <= kept.size

  claim range_list(0, count).count(at => is_needed(kept.with_item_at(added, true), at))
    == range_list(0, count).count(at => is_needed(kept, at))
      + (if 0 < added <= count and not is_needed(kept, added - 1) { 1 } else { 0 })
      + (if added < count and not is_needed(kept, added) { 1 } else { 0 })

  if count > 0 { points_added(kept, added, count - 1) }
}

proof fn two_points_at_most(kept: [Bool], added: Int) {
  require 0 <= added < kept.size

  claim points_needed(kept.with_item_at(added, true)) <= points_needed(kept) + 2
}

proof fn needed_by_rank(kept: [Bool], points: [Int], floor: Int) {
  require points.size == kept.size
  require every at in 0..kept.size { is_needed(kept, at) == (points[at] > floor) }

  claim points_needed(kept) == points.count(rank => rank > floor)
}

// The ink on the segments that aren't kept.
pub spec fn dropped_specks(nodes: [Node], kept: [Bool]) -> Int {
  range_list(0, nodes.size)
    .sum(at => if kept.get(at) == true { 0 } else { nodes.get(at)?.specks else 0 })
}

// What's left of the nodes: the end of each kept segment, and its start without that one's ink.
pub spec fn kept_nodes(nodes: [Node], kept: [Bool]) -> [Node] {
  last = nodes.last() else return []
  at = nodes.size - 1
  before = kept_nodes(nodes[..at], kept)
  if not is_needed(kept, at) { return before }
  before + [if kept[at] { last } else { Node { ..last, specks: 0 } }]
}

spec fn keeps_only_segments(nodes: [Node], kept: [Bool]) -> Bool {
  every at, node in nodes {
    if kept.get(at) == true { at > 0 and node.specks > 0 }
  }
}

// Like `are_whole_lines`, but if a segment comes next, its start is the last of these nodes.
spec fn are_whole_so_far(nodes: [Node], is_segment_next: Bool) -> Bool {
  not (is_segment_next and nodes.is_empty()) and every at, node in nodes {
    starts_segment = if at + 1 < nodes.size { nodes[at + 1].specks > 0 } else { is_segment_next }
    if node.specks > 0 { at > 0 } else { starts_segment }
  }
}

// Returns the lines with just the segments that are kept. A line breaks where one is left out.
pub fn only_kept(nodes: [Node], kept: [Bool]) -> List<Node> {
  require kept.size == nodes.size

  claim result.size == points_needed(kept)
  claim identical(result, kept_nodes(nodes, kept))
  claim total_specks(result) == total_specks(nodes) - dropped_specks(nodes, kept)
  claim if keeps_only_segments(nodes, kept) { are_whole_lines(result) }
  claim every node in result {
    any before in nodes { identical(node.position, before.position) }
  }

  var out = List<Node>()
  for at, node in nodes {
    invariant identical(out, kept_nodes(nodes[..at], kept))
    invariant if keeps_only_segments(nodes, kept) { are_whole_so_far(out, kept.get(at) == true) }

    if kept[at] {
      out.push(node)
    } else if at + 1 < kept.size and kept[at + 1] {
      out.push(Node { ..node, specks: 0 })
    }
  }

  out
}
