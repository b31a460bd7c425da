import vectors { vec2 }

fn at(x: F64, strength: Int) -> Whirlpool {
  Whirlpool { position: vec2(x, 0.0), strength, radius: 1.0 }
}

fn after_adding(budget: WhirlpoolBudget, added: [Whirlpool]) -> List<Whirlpool> {
  var whirlpools = Whirlpools(budget)
  for whirlpool in added { whirlpools.add(whirlpool, none) }
  whirlpools.list()
}

test "a merged whirlpool is at the center of strength, and covers both" {
  expect after_adding(2, [at(0.0, -30), at(500.0, 7), at(4.0, -10)])
    == [Whirlpool { position: vec2(1.0, 0.0), strength: -40, radius: 2.0 }, at(500.0, 7)]
}

test "opposite spins stay apart even if they touch, and a distant pair merges instead" {
  list = after_adding(2, [at(0.0, 5), at(0.0, -5), at(9000.0, 1)])
  expect list.map(each => each.strength) == [6, -5]
}

test "of equal pairs the closer merges, and of equally close pairs the weaker" {
  closer = after_adding(3, [at(0.0, 1), at(9.0, 1), at(100.0, -1), at(102.0, -1)])
  expect closer.map(each => each.strength) == [1, 1, -2]
  weaker = after_adding(3, [at(0.0, 1), at(9.0, 1), at(100.0, -50), at(109.0, -50)])
  expect weaker.map(each => each.strength) == [2, -50, -50]
}

test "a whirlpool of no strength takes no place" {
  expect after_adding(2, [at(0.0, 1), at(5.0, 1), at(9.0, 0)]) == [at(0.0, 1), at(5.0, 1)]
}

test "merging keeps the center of strength" (added: List<(i8, i8)>) {
  whirlpools = added.map(((x, strength)) => at(F64(x), strength))
  before = whirlpools.sum(each => each.position.x * F64(each.strength))
  after = after_adding(3, whirlpools).sum(each => each.position.x * F64(each.strength))
  expect after.is_near(before, 1e-6)
}

test "a merged whirlpool is as spread out as the two were, wherever they lie" {
  a = Whirlpool { position: vec2(10.0, 20.0), strength: 3, radius: 5.0 }
  b = Whirlpool { position: vec2(10.0, 28.0), strength: 1, radius: 7.0 }
  (first, second) = each((a, b), (b, a))

  // They lie 2 and 6 from the center, and (3 * (25 + 4) + (49 + 36)) / 4 is 43.
  expect merged(first, second)
    == Whirlpool { position: vec2(10.0, 22.0), strength: 4, radius: (43.0).sqrt() }
}

test "a pair that's twice as far from the smoke may be up to the root of 8 times as wide" {
  (gap, expected) = each((2.8, [1, 1, -2]), (2.9, [2, -1, -1]))
  var whirlpools = Whirlpools(3)
  for whirlpool in [at(99.0, 1), at(100.0, 1), at(199.0, -1), at(199.0 + gap, -1)] {
    whirlpools.add(whirlpool, Rectangle { low: vec2(-50.0, -50.0), high: vec2(0.0, 50.0) })
  }

  expect whirlpools.list().map(each => each.strength) == expected
}

// Two of one spin, of any sizes, whose centers are within the smaller one's radius.
data Couple { distance: u8, strengths: (u8, u8), radii: (u8, u8), gap: u8 }

// From 1 to about 250, and as often under 16 as over.
fn scale(power: u8) -> F64 { (F64(power) / 32.0).exp2() }

fn Couple.whirlpools(self, sign: Int) -> (Whirlpool, Whirlpool) {
  (x, first, second) = (10.0 * (scale(@distance) - 1.0), scale(@radii.0), scale(@radii.1))
  gap = min(first, second) * F64(@gap) / 255.0
  (
    Whirlpool { ..at(x, sign * (Int(@strengths.0) + 1).pow(2)), radius: first },
    Whirlpool { ..at(x + gap, sign * (Int(@strengths.1) + 1).pow(2)), radius: second },
  )
}

// The most that merging these changes the flow, anywhere that's as far from the first as x = 0 is.
fn measured_change(a: Whirlpool, b: Whirlpool) -> F64 {
  both = merged(a, b)
  changes = List.filled_by(28, n => a.position.x + (1.25).powi(n) - 1.0).flat_map(distance => {
    [vec2(-1.0, 0.0), vec2(-0.6, 0.8), vec2(0.0, 1.0)][..].map(direction => {
      place = a.position + direction * distance
      (flow_of(a, place) + flow_of(b, place) - flow_of(both, place)).length()
    })
  })

  changes.max() else panic("there are some")
}

fn flow_of(whirlpool: Whirlpool, place: Vec) -> Vec {
  offset = place - whirlpool.position
  spread = offset.length_squared() + whirlpool.radius * whirlpool.radius
  offset.perpendicular() * (F64(whirlpool.strength) / spread)
}

test "whatever their radii, the pair that merges doesn't disturb the smoke far more than the other" (
  couples: (Couple, Couple),
) {
  ((a, b), (c, d)) = (couples.0.whirlpools(1), couples.1.whirlpools(-1))
  smoke = Rectangle { low: vec2(-1000.0, -1000.0), high: vec2(0.0, 1000.0) }
  (chosen, spared) = if cheapest_merge([a, b, c, d], smoke) == (0, 1) {
    (measured_change(a, b), measured_change(c, d))
  } else {
    (measured_change(c, d), measured_change(a, b))
  }

  // The choice goes by estimates, which are from a quarter of the true change to seven times it.
  expect chosen <= 30.0 * spared + 1e-9
}

test "a merged whirlpool dies away from the sum, however each of the two was rounded" (
  strengths: (u8, u8),
  share: u8,
) {
  sign = each(1, -1)
  var whirlpools = Whirlpools(2)
  for strength in [strengths.0, strengths.1] {
    whirlpools.add(at(0.0, sign * (Int(strength) % 9 + 2)), none)
  }

  whirlpools.weaken(0.4 + F64(share) / 500.0)
  whirlpools.add(at(0.0, -sign * 1_000_000), none)

  var curve = F64(whirlpools.list()[0].strength)
  for _ in 0..100 {
    whirlpools.weaken(0.95)
    curve *= 0.95
    left = whirlpools.list().sum(each => max(each.strength * sign, 0)) * sign
    expect F64(left).is_near(curve, 1.0) and (left == 0 or curve.abs() >= 0.5)
  }
}

test "a whirlpool that merges in every substep still dies away" {
  var whirlpools = Whirlpools(2), curve = 1000.0
  for strength in [1000, -1000] { whirlpools.add(at(0.0, strength), none) }
  for _ in 0..1000 {
    whirlpools.weaken(0.9998)
    whirlpools.add(at(0.0, 1), none)
    curve = curve * 0.9998 + 1.0
  }

  expect F64(whirlpools.list()[0].strength).is_near(curve, 1.0)
}

test "removing one whirlpool leaves the others on their own curves" {
  var whirlpools = Whirlpools(3)
  for strength in [800, -80, 10] { whirlpools.add(at(0.0, strength), none) }
  whirlpools.weaken(0.96)
  whirlpools.retain(each => each.strength > 0)
  whirlpools.weaken(0.96)
  expect whirlpools.list().map(each => each.strength) == [737, 9]
}

test "a strength at the end of an Int's range gets no stronger by rounding" {
  strength = each(Int.max_value(), Int.max_value() - 1, Int.min_value(), Int.min_value() + 1)
  var whirlpools = Whirlpools(2)
  whirlpools.add(at(0.0, strength), none)
  whirlpools.weaken(1.0)
  expect whirlpools.list() == [at(0.0, strength)]
}
