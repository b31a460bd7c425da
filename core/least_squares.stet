// Finds the mix of some fixed columns of numbers that comes nearest to a target. Most of the work
// is done once, so that each target is cheap.
import math { dot }

// Each column's amount costs a little. So columns that are alike, or all zero, share the work and
// don't get huge amounts that cancel. It's also far above any rounding, so each root is real.
// Columns should have numbers of about 1.
const damping = 1e-9

pub type LeastSquares {
  columns: List<List<F64>>,
  // The Cholesky factor of the columns' dot products, as rows that end at the diagonal.
  factor: List<List<F64>>,
}

// The columns are all of one size. The time grows with that size, times their number squared.
pub fn LeastSquares.new(take columns: List<List<F64>>) -> LeastSquares {
  var factor = List<List<F64>>()
  for i, column in columns {
    var row = divided(columns[..i].map(other => dot(column, other)), factor)
    own = dot(column, column)
    row.push((own - dot(row, row) + damping * (own + 1.0)).sqrt())
    factor.push(row)
  }

  LeastSquares { columns, factor }
}

// Returns how much of each column to take.
pub fn LeastSquares.solve(self, target: [F64]) -> List<F64> {
  var amounts = divided(@columns.map(column => dot(column, target)), @factor)
  for i, row in reverse @factor {
    amount = amounts[i] / row[i]
    amounts[i] = amount
    for k in 0..i { amounts[k] -= row[k] * amount }
  }

  amounts
}

// Returns the numbers that the factor would turn into these.
fn divided(numbers: [F64], factor: [List<F64>]) -> List<F64> {
  var out = List<F64>()
  for i, row in factor { out.push((numbers[i] - dot(row[..i], out)) / row[i]) }
  out
}
