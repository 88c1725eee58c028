// Weighted linear least squares, for equations that each involve only nearby unknowns. Their normal
// equations form a band matrix, which is solved by Cholesky's method.
import math

// A pivot that has shrunk to this fraction of its diagonal entry is mostly rounding error.
const smallest_pivot = 1e-12

pub data Term { unknown: Int, coefficient: F64 }

// `band` holds the matrix's lower band, with `reach + 1` entries for each row, ending at its
// diagonal.
pub type Problem { reach: Size, band: List<F64>, right_side: List<F64> }

// `reach` is the most by which the indexes of two unknowns in one equation may differ.
pub fn Problem.new(unknowns: Size, reach: Size) -> Problem {
  Problem {
    reach,
    band: List.filled(unknowns * (reach + 1), 0.0),
    right_side: List.filled(unknowns, 0.0),
  }
}

fn Problem.index(self, row: Int, column: Int) -> Int {
  require 0 <= row - column <= @reach

  (row + 1) * @reach + column
}

// Adds `weight * (the sum of the terms - target)^2` to what's minimized.
pub fn Problem.add_equation(edit self, terms: [Term], target: F64, weight: F64) {
  for row in terms {
    @right_side[row.unknown] += weight * row.coefficient * target
    for column in terms {
      if column.unknown > row.unknown { continue }
      index = @index(row.unknown, column.unknown)
      @band[index] += weight * row.coefficient * column.coefficient
    }
  }
}

// Replaces the matrix with the L for which it equals L times L transposed. Returns false if the
// matrix is singular, or too nearly so.
fn Problem.factor(edit self) -> Bool {
  for row in 0..@right_side.size {
    first = max(row - @reach, 0)
    for column in first..=row {
      index = @index(row, column)
      diagonal = @index(column, column)
      remainder = @band[index]
        - math.dot(@band[@index(row, first)..index], @band[@index(column, first)..diagonal])
      if column < row {
        @band[index] = remainder / @band[diagonal]
      } else if remainder > smallest_pivot * @band[diagonal] {
        @band[diagonal] = remainder.sqrt()
      } else {
        return false
      }
    }
  }

  true
}

// Returns none if the equations don't determine every unknown.
pub fn Problem.solve(take self) -> List<F64>? {
  if not @factor() { return none }

  var values = copy @right_side
  for row in 0..values.size {
    first = max(row - @reach, 0)
    known = math.dot(@band[@index(row, first)..@index(row, row)], values[first..row])
    values[row] = (values[row] - known) / @band[@index(row, row)]
  }

  for row in reverse 0..values.size {
    values[row] /= @band[@index(row, row)]
    for column in max(row - @reach, 0)..row {
      values[column] -= @band[@index(row, column)] * values[row]
    }
  }

  if values.all(value => value.is_finite()) { values } else { none }
}
