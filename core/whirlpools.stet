// Whirlpools, their dying away, and merging them to stay within a budget.
import ./obstacles { Obstacle, is_pushed_aside, outside }
import ./plane { Rectangle, Vec }
import ./roster { Entry, Roster }

pub data Whirlpool {
  position: Vec,
  // A positive strength turns the x axis toward the y axis.
  strength: Int,
  // The air is fastest at this distance from the center, and slows to a stop inside it.
  radius: F64 = 12.0,
}

// Opposite spins are never merged, so each needs a place.
pub type WhirlpoolBudget = Int where it >= 2

pub type Whirlpools { pub readonly budget: WhirlpoolBudget, roster: Roster = Roster() }
  claim @roster.whirlpools.size <= @budget
  claim every whirlpool in @roster.whirlpools { whirlpool.strength != 0 }

pub fn Whirlpools.list(self) -> [Whirlpool] { @roster.whirlpools }

pub spec fn strengths(list: [Whirlpool]) -> [Int] { list.map(each => each.strength) }
pub spec fn positive_total(list: [Whirlpool]) -> Int { list.sum(each => max(each.strength, 0)) }
pub spec fn negative_total(list: [Whirlpool]) -> Int { list.sum(each => min(each.strength, 0)) }

// Whether the total of this strength's spin would still fit in an Int, with it added.
pub spec fn totals_fit(list: [Whirlpool], strength: Int) -> Bool {
  if strength > 0 {
    positive_total(list) + strength <= Int.max_value()
  } else {
    negative_total(list) + strength >= Int.min_value()
  }
}

pub fn Whirlpools.new(budget: WhirlpoolBudget) -> Whirlpools { Whirlpools { budget } }

// Whether this strength and all the others of its sign would fit in an Int, if they were merged.
pub fn Whirlpools.has_room_for(self, strength: Int) -> Bool {
  claim result == totals_fit(@list(), strength)

  others = @list().filter(each => (each.strength > 0) == (strength > 0))
  Int.of(others.sum(each => i128(each.strength)) + strength) is not none
}

// Adds a whirlpool, and merges two if that would go over the budget. It spares those near `smoke`.
pub fn Whirlpools.add(edit self, whirlpool: Whirlpool, smoke: Rectangle?) {
  // If opposite spins were merged, they would cancel, and both totals would shrink.
  claim positive_total(@list()) == positive_total(old @list()) + max(whirlpool.strength, 0)
  claim negative_total(@list()) == negative_total(old @list()) + min(whirlpool.strength, 0)
  claim @budget == old @budget
  claim @list().size == min(old @list().size + if whirlpool.strength == 0 { 0 } else { 1 }, @budget)
  claim if whirlpool.strength != 0 and old @list().size < @budget {
    identical(@list(), old @list() + [whirlpool])
  }

  if whirlpool.strength == 0 { return }
  @roster.push(Entry { whirlpool, curve: F64(whirlpool.strength) })
  if @roster.whirlpools.size <= @budget { return }

  (first, second) = cheapest_merge(@roster.whirlpools, smoke)
  absorbed = @roster.remove(second)
  @roster.set(first, merged_entry(@roster.entry(first), absorbed))
}

pub fn Whirlpools.retain(edit self, keep: fn(Whirlpool) -> Bool) {
  var kept = Roster()
  for i, whirlpool in @list() {
    if keep(whirlpool) { kept.push(@roster.entry(i)) }
  }

  @roster = kept
}

// Leaves each whirlpool this share of its strength, and removes those that have died away.
pub fn Whirlpools.weaken(edit self, share: F64) {
  claim positive_total(@list()) <= positive_total(old @list())
  claim negative_total(@list()) >= negative_total(old @list())
  claim every whirlpool in @list() {
    any before in old @list() {
      identical(whirlpool, Whirlpool { ..before, strength: whirlpool.strength })
        and is_no_stronger(whirlpool.strength, before.strength)
    }
  }

  var left = Roster()
  for i, whirlpool in @list() {
    curve = @roster.entry(i).curve * share
    strength = weakened(whirlpool.strength, curve)
    if strength != 0 {
      left.push(Entry { whirlpool: Whirlpool { ..whirlpool, strength }, curve })
    }
  }

  @roster = left
}

// Whether a strength is no further from 0 than it was, and hasn't changed its sign.
spec fn is_no_stronger(strength: Int, before: Int) -> Bool {
  0 <= strength <= before or before <= strength <= 0
}

// A whirlpool has to be gone when its true curve is under a half. A merged one's curve can be a
// quarter above that, so they all go a little sooner.
const weakest_curve = 2.0 / 3.0

// The strength that a whirlpool has once it's come down to this curve, or 0 if it has died away.
fn weakened(strength: Int, curve: F64) -> Int {
  claim is_no_stronger(result, strength)

  if curve.abs() < weakest_curve { return 0 }

  // A curve can round to more than the strength, if that's merged or is too large for a float.
  curve.round().to_int_clamped(min(strength, 0), max(strength, 0))
}

// Gives each whirlpool its new position.
pub fn Whirlpools.move_to(edit self, positions: [Vec]) {
  require positions.size == @list().size

  claim strengths(@list()) == strengths(old @list()) and @budget == old @budget
  claim every i, whirlpool in @list() {
    identical(whirlpool, Whirlpool { ..(old @list())[i], position: positions[i] })
  }

  for i, position in positions { @roster.move(i, position) }
}

// Whether these are the same whirlpools as `before`, apart from the positions that the obstacles
// covered.
pub spec fn Whirlpools.are_pushed_from(self, before: [Whirlpool], obstacles: [Obstacle]) -> Bool {
  @list().size == before.size and every at, whirlpool in @list() {
    identical(whirlpool, Whirlpool { ..before[at], position: whirlpool.position })
      and is_pushed_aside(obstacles, before[at].position, whirlpool.position)
  }
}

pub fn Whirlpools.move_out_of(edit self, obstacles: [Obstacle]) {
  claim @are_pushed_from(old @list(), obstacles)

  @move_to(@list().map(whirlpool => outside(obstacles, whirlpool.position)))
}

pub fn Whirlpools.positions(self) -> List<Vec> { @list().map(each => each.position) }

spec fn spin_alike(a: Whirlpool, b: Whirlpool) -> Bool { (a.strength > 0) == (b.strength > 0) }

// Finds the two of one spin whose merging would disturb the smoke least. That cost has two parts:
//
// - Moving them to one spot. This grows with their gap squared, over the sum of their strengths'
//   reciprocals, and falls with the cube of their distance from the smoke. Without that last part,
//   those that had blown away would hold the whole budget.
// - Giving them one radius, which is `cost_of_radii`. It's 0 if their radii are equal.
fn cheapest_merge(list: [Whirlpool], smoke: Rectangle?) -> (Int, Int) {
  require list.size >= 3

  claim 0 <= result.0 < result.1 < list.size and spin_alike(list[result.0], list[result.1])

  lightness = list.map(each => 1.0 / F64(each.strength).abs())
  distances = list.map(each => smoke.map(area => area.distance_to(each.position)) else 0.0)
  remoteness = List.filled_by(list.size, at => (distances[at] + list[at].radius).powi(3))

  var best: (Int, Int)? = none, best_cost = F64.infinity()
  for second, b in list {
    for first, a in list[..second] {
      if (a.strength > 0) != (b.strength > 0) { continue }
      ease = (lightness[first] + lightness[second]) * min(remoteness[first], remoteness[second])
      var cost = (a.position - b.position).length_squared() / ease

      // Few pairs are close enough to be worth the rest of the sum.
      if best is not none and cost >= best_cost { continue }
      cost += cost_of_radii(a, b, distances[if a.radius < b.radius { first } else { second }])
      if best is none or cost < best_cost { (best, best_cost) = ((first, second), cost) }
    }
  }

  best else panic("of any three whirlpools, two spin the same way")
}

// How much it changes the flow at the smoke to give these two one radius, even if they're on one
// spot. `distance` is from the smaller one to the smoke, which feels it most at that one's radius.
fn cost_of_radii(a: Whirlpool, b: Whirlpool, distance: F64) -> F64 {
  (weight_a, weight_b) = (F64(a.strength).abs(), F64(b.strength).abs())
  r = max(distance, min(a.radius, b.radius))
  (spread_a, spread_b) = (r * r + a.radius * a.radius, r * r + b.radius * b.radius)

  // A whirlpool's speed is its weight * r / spread. This is the two's, less the merged one's.
  difference = a.radius * a.radius - b.radius * b.radius
  r * difference * difference / (spread_a * spread_b * (spread_a / weight_b + spread_b / weight_a))
}

// What was rounded off the two's strengths is kept, or one that merged in every frame would never
// weaken. But it mustn't pile up, since the whirlpool goes on from the sum of the strengths.
fn merged_entry(a: Entry, b: Entry) -> Entry {
  proved require a.whirlpool.strength != 0 and b.whirlpool.strength != 0
  proved require spin_alike(a.whirlpool, b.whirlpool)

  whirlpool = merged(a.whirlpool, b.whirlpool)
  sum = F64(whirlpool.strength)
  Entry { whirlpool, curve: (a.curve + b.curve).clamp(sum - 0.5, sum + 0.5) }
}

// The result lies at the two's center of strength, and is as spread out as they were. If it kept
// a small radius, each merge would make it spin faster.
fn merged(a: Whirlpool, b: Whirlpool) -> Whirlpool {
  proved require a.strength != 0 and b.strength != 0 and spin_alike(a, b)

  claim result.strength == a.strength + b.strength

  strength = a.strength + b.strength
  (share_a, share_b) = (F64(a.strength) / F64(strength), F64(b.strength) / F64(strength))
  spread = share_a * share_b * (a.position - b.position).length_squared()
  Whirlpool {
    position: a.position.mix(b.position, share_b),
    strength,
    radius: (share_a * a.radius * a.radius + share_b * b.radius * b.radius + spread).sqrt(),
  }
}
