test brightest {
  [0.0, 3.0, 1.0, 2.0], 4           => [false, true, true, true]
  [0.0, 1.0, 3.0, 2.0], 3           => [false, false, true, true]
  // Dropping the middle segment frees no point, so the next faintest goes too.
  [0.0, 3.0, 1.0, 2.0], 3           => [false, true, false, false]
  [0.0, 1.0, 1.0, 1.0], 3           => [false, false, true, true]
  [0.0, 9.0, 0.0, 1.0, 2.0, 0.0], 9 => [false, true, false, true, true, false]
  [0.0, 1.0], 1                     => [false, false]
  [], 0                             => []
}

fn count_points(kept: [Bool]) -> Int {
  var ends = Set<Int>()
  for at, is_kept in kept {
    if is_kept { ends.extend([at - 1, at]) }
  }

  ends.size
}

type Shade = Int where 0 <= it <= 4

test "it's the same as dropping the faintest segment until the rest fit" (
  shades: List<Shade>,
  room: u8,
) {
  densities = ([0] + shades).map(shade => F64(shade))
  budget = Int(room) % (densities.size + 2)
  var model = densities.map(density => density > 0.0)
  for at in densities.sorted_indexes((a, b) => a < b) {
    if count_points(model) > budget { model[at] = false }
  }

  expect brightest(densities, budget) == model
}
