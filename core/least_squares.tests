test "a straight line is fitted through points that are near one" {
  fit = LeastSquares([[1.0, 1.0, 1.0], [0.0, 1.0, 2.0]])
  amounts = fit.solve([6.0, 0.0, 0.0])
  expect amounts[0].is_near(5.0, 1e-6) and amounts[1].is_near(-3.0, 1e-6)
}

test "equal columns share the work, and an empty one gets none" {
  amounts = LeastSquares([[1.0, 2.0], [0.0, 0.0], [1.0, 2.0]]).solve([4.0, 8.0])
  expect amounts[0].is_near(2.0, 1e-5) and amounts[1] == 0.0 and amounts[2].is_near(2.0, 1e-5)
}

type Entry = Int where -3 <= it <= 3

test "no column could reduce what's left over" (entries: List<[Entry; 4]>, wanted: [Entry; 4]) {
  columns = entries.map(column => column.map(entry => F64(entry)))
  var left = wanted.map(entry => F64(entry))
  for i, amount in LeastSquares(columns).solve(left) {
    for k in 0..4 { left[k] -= columns[i][k] * amount }
  }

  expect columns.all(column => dot(column, left).abs() < 1e-4)
}
