// Linear least squares in up to n unknowns.
//
// Each row is rotated into the triangle of a QR factorization as it arrives. So no rows are stored,
// and nearly parallel columns keep the digits that the normal equations would lose.

// A column whose own part is a smaller fraction of it than this can't be told from rounding.
const least_independence = 1e-12

// A row's entries past the number of unknowns are ignored in an argument, and zero in a result.
pub type LeastSquares<n> {
  unknowns: Int,
  triangle: [[F64; n]; n] = [[0.0; n]; n],
  rotated_targets: [F64; n] = [0.0; n],
  // The sum of the squared residuals that the solution leaves.
  pub readonly leftover: F64 = 0.0,
} where 1 <= unknowns <= n

pub fn LeastSquares.new(unknowns: Int) -> LeastSquares<n> {
  require 1 <= unknowns <= n

  LeastSquares { unknowns }
}

// Asks that the row times the solution be near the target.
pub fn LeastSquares.add(edit self, row: [F64; n], target: F64) {
  var entries = copy row, rest = target

  // These loops count to n so that they're unrolled, which makes a fit a tenth faster.
  for i in 0..n {
    if i == @unknowns { break }

    // An entry whose square underflows would give a wrong length, and counts as zero.
    square = entries[i] * entries[i]
    if square < F64.smallest_normal() { continue }
    length = (@triangle[i][i] * @triangle[i][i] + square).sqrt()

    // An infinite length would make the cosine and the sine zero, and erase the earlier rows.
    if length == F64.infinity() { @triangle[i][i] = F64.nan() }
    cosine = @triangle[i][i] / length
    sine = entries[i] / length
    for j in i..n {
      if j < @unknowns { rotate(edit @triangle[i][j], edit entries[j], cosine, sine) }
    }

    rotate(edit @rotated_targets[i], edit rest, cosine, sine)
  }

  @leftover += rest * rest
}

fn rotate(edit x: F64, edit y: F64, cosine: F64, sine: F64) {
  turned = cosine * x + sine * y
  y = cosine * y - sine * x
  x = turned
}

// Returns none if the rows don't determine every unknown.
pub fn LeastSquares.solution(self) -> [F64; n]? {
  if not @is_determined() { return none }
  var solution = [0.0; n]
  for i in reverse 0..@unknowns {
    var rest = @rotated_targets[i]
    for j in i + 1..@unknowns { rest -= @triangle[i][j] * solution[j] }
    solution[i] = rest / @triangle[i][i]
  }

  solution
}

// Returns how much of the targets' sum of squares the solution accounts for.
pub fn LeastSquares.explained(self) -> F64 { sum_of_squares(@rotated_targets) }

// Returns the targets' whole sum of squares.
pub fn LeastSquares.total(self) -> F64 { @explained() + @leftover }

// Returns the standard error of `weights` times the solution, if each target's own is 1. It's
// infinite if the rows don't determine every unknown.
pub fn LeastSquares.standard_error(self, weights: [F64; n]) -> F64 {
  if not @is_determined() { return F64.infinity() }
  var parts = [0.0; n]
  for i in 0..@unknowns {
    var rest = weights[i]
    for j in 0..i { rest -= @triangle[j][i] * parts[j] }
    parts[i] = rest / @triangle[i][i]
  }

  sum_of_squares(parts).sqrt()
}

fn LeastSquares.is_determined(self) -> Bool {
  for i in 0..@unknowns {
    length = @triangle.sum(row => row[i] * row[i]).sqrt()
    is_independent = @triangle[i][i] > least_independence * length
    if not is_independent { return false }
  }

  true
}

fn sum_of_squares(row: [F64]) -> F64 { row.sum(entry => entry * entry) }
