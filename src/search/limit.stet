// Holds a curve against its law's limit, in which the fouling takes no time.

import math
import ./curves { Minimum, Problem, limiting_decline, sum_of_squares }
import ./least_squares { LeastSquares }

// A descent toward the limit gains less and less, until it looks as if it has converged. So a curve
// only counts as a minimum if it's closer than the limit. If the limit is the closer one, it's
// returned, since a rejected law's score still counts against the support for another.
pub fn unless_limit_is_as_close(problem: Problem, minimum: Minimum) -> Minimum {
  proved require problem.is_truly_reported(minimum)

  claim problem.is_truly_reported(result)

  limit = limit_of(problem) else return minimum
  if not problem.tolerance().is_negligible_gain(limit.squares(), minimum.squares()) {
    return minimum
  }

  if problem.tolerance().is_negligible_gain(minimum.squares(), limit.squares()) {
    return Minimum { ..minimum, has_converged: false }
  }

  limit
}

// Returns the curve at `limiting_decline`, with the residuals of the closest curve that's at least
// that fast.
fn limit_of(problem: Problem) -> Minimum? {
  claim if result is some(limit) { problem.is_truly_reported(limit) and not limit.has_converged }

  parameters = (try problem.best_with_decline(limiting_decline)).parameters
  var limit = problem.stop_at(parameters, problem.linearize(parameters), has_converged: false)

  // The other curves no longer change shape by now, but this one grows as the logarithm of the
  // fouling. A faster decline adds a jump at the origin, and in the end leaves only the jump.
  if problem.law == :intermediate_blocking and problem.quantity == :volume {
    for has_growth in [true, false] {
      residuals = residuals_with_jump(problem, has_growth) else continue
      if sum_of_squares(residuals) < limit.squares() { limit.residuals = residuals }
    }
  }

  limit
}

// Fits a volume that jumps at the origin, and may grow as intermediate blocking's does at
// `limiting_decline`. Returns none if the jump opposes the growth, which is a slower curve.
fn residuals_with_jump(problem: Problem, has_growth: Bool) -> List<F64>? {
  claim if result is some(residuals) { residuals.size == problem.samples.size }

  var system = LeastSquares<3>.new(if has_growth { 3 } else { 2 })
  for sample in problem.samples { system.add(jump_terms(problem, sample.time), sample.reading) }
  weights = try system.solution()
  [_, jump, growth] = weights
  if jump * growth < 0.0 { return none }
  problem.samples.map(
    sample => sample.reading - math.dot(weights, jump_terms(problem, sample.time))
  )
}

fn jump_terms(problem: Problem, time: F64) -> [F64; 3] {
  elapsed = (time - problem.direction.origin).abs()
  [1.0, if elapsed == 0.0 { 0.0 } else { 1.0 }, (limiting_decline * elapsed).log1p()]
}
