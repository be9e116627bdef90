test "a straight line has the textbook's slope, intercept and errors" {
  var line = LeastSquares<3>.new(2)
  for x, y in [1.0, 3.0, 2.0, 6.0] { line.add([1.0, F64(x), 99.0], y) }
  [intercept, slope, unused] = line.solution() else panic("two columns are independent")
  expect intercept.is_near(0.9, 1e-14) and slope.is_near(1.4, 1e-14) and unused == 0.0
  expect line.leftover.is_near(4.2, 1e-13)
  expect line.explained().is_near(50.0 - 4.2, 1e-13)

  // These are the errors of the slope, of the intercept, and of the line's height at the mean x.
  expect line.standard_error([0.0, 1.0, 0.0]).is_near((0.2).sqrt(), 1e-14)
  expect line.standard_error([1.0, 0.0, 0.0]).is_near((0.7).sqrt(), 1e-14)
  expect line.standard_error([1.0, 1.5, 0.0]).is_near(0.5, 1e-14)
}

test "a parabola is recovered from nearly parallel columns" (a: i8, b: i8, c: i8) {
  var parabola = LeastSquares<3>.new(3)
  for step in 0..10 {
    x = 1000.0 + F64(step)
    parabola.add([1.0, x, x * x], F64(a) + F64(b) * x + F64(c) * x * x)
  }

  found = parabola.solution() else panic("three columns are independent")
  expect found[0].is_near(F64(a), 0.05)
  expect found[1].is_near(F64(b), 1e-4)
  expect found[2].is_near(F64(c), 1e-7)
}

test "a cubic has four unknowns" {
  var cubic = LeastSquares<4>.new(4)
  for x in [-2.0, -1.0, 0.0, 1.0, 2.0] { cubic.add([1.0, x, x * x, x * x * x], 4.0 - x * x * x) }
  found = cubic.solution() else panic("four columns are independent")
  for at, expected in [4.0, 0.0, 0.0, -1.0] { expect found[at].is_near(expected, 1e-14) }
  expect cubic.standard_error([0.0, 0.0, 0.0, 1.0]).is_near((10.0 / 144.0).sqrt(), 1e-14)
}

test "columns that are parallel, zero or not numbers determine nothing" {
  factor = each(0.1, 0.0, F64.nan(), F64.infinity())
  var system = LeastSquares<3>.new(2)
  for x in [1.0, 3.0, 7.0] { system.add([x, factor * x, 0.0], x) }
  expect system.solution() is none
  expect system.standard_error([1.0, 0.0, 0.0]) == F64.infinity()
}

test "fewer rows than unknowns determine nothing" {
  var system = LeastSquares<3>.new(2)
  expect system.solution() is none
  system.add([1.0, 2.0, 0.0], 3.0)
  expect system.solution() is none
}

test "a column whose length overflows determines nothing, and doesn't lose its earlier rows" {
  var system = LeastSquares<3>.new(1)
  for target in [5.0, 5.0, 1.0] { system.add([1e154, 0.0, 0.0], target) }
  expect system.solution() is none
}

fn is_determined_by_columns_that_differ_by(difference: F64) -> Bool {
  var system = LeastSquares<3>.new(2)
  for sign in [1.0, -1.0] { system.add([1.0, 1.0 + sign * difference, 0.0], 1.0) }
  system.solution() is not none
}

test is_determined_by_columns_that_differ_by {
  1e-11 => true
  1e-13 => false
}

test "an entry whose square underflows leaves its whole target unexplained" {
  var system = LeastSquares<3>.new(1)
  system.add([3e-162, 0.0, 0.0], 2.0)
  expect system.leftover == 4.0 and system.explained() == 0.0
}
