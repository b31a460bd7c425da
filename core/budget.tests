fn brightest_of_one_age(densities: [F64], budget: Size) -> List<Bool> {
  brightest(densities, densities.map(_ => 1.0), budget)
}

test brightest_of_one_age {
  [0.0, 3.0, 1.0, 2.0], 4           => [false, true, true, true]
  [0.0, 1.0, 3.0, 2.0], 3           => [false, false, true, true]
  // Dropping the middle segment frees no point, so the next faintest goes too.
  [0.0, 3.0, 1.0, 2.0], 3           => [false, true, false, false]
  [0.0, 1.0, 1.0, 1.0], 3           => [false, false, true, true]
  [0.0, 9.0, 0.0, 1.0, 2.0, 0.0], 9 => [false, true, false, true, true, false]
  [0.0, 1.0], 1                     => [false, false]
  [], 0                             => []
}

fn points_in(kept: [Bool]) -> Int {
  var ends = Set<Int>()
  for at, is_kept in kept {
    if is_kept { ends.extend([at - 1, at]) }
  }

  ends.size
}

// Densities are whole numbers, but for up to a millionth.
data Segment { shade: Int where 0 <= it <= 4, excess: u8, age: Int where 0 <= it <= 3 }

test "it's the same as dropping the faintest segment, and the oldest of those, until the rest fit" (
  drawn: List<Segment>,
  room: u8,
) {
  segments = [Segment { shade: 0, excess: 0, age: 0 }] + drawn
  densities = segments.map(each => F64(each.shade) * (1.0 + F64(each.excess) / 256e6))
  budget = Int(room) % (densities.size + 2)
  var model = densities.map(density => density > 0.0)
  for at in segments.sorted_indexes((a, b) => (a.shade, -a.age) < (b.shade, -b.age)) {
    if points_in(model) > budget { model[at] = false }
  }

  expect brightest(densities, segments.map(each => F64(each.age)), budget) == model
}
