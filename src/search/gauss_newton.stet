// Descends from a curve to the nearest minimum, by Gauss-Newton.

import ../laws { stays_finite }
import ./curves { Minimum, Parameters, Problem, Trial, sum_of_squares }
import ./least_squares { LeastSquares }

// Most descents take fewer than ten steps. This stops one whose minimum is very flat, or whose best
// curve is a limit that it never reaches, such as a cake on a membrane that has no resistance.
const max_steps = 200

// A step that still gains too little at about 1e-12 of its length ends the descent.
const step_fractions: List<F64> = List.filled_by(40, halvings => (0.5).powi(halvings))

pub fn descend(problem: Problem, start: Parameters<F64>) -> Minimum {
  proved require stays_finite(problem.law, start.decline)

  claim problem.is_truly_reported(result)

  var parameters = start, linearized = problem.linearize(parameters)
  for _ in 0..max_steps {
    [flux, decline, volume] = linearized.solution() else break
    if problem.tolerance().is_negligible_gain(linearized.total(), linearized.leftover) {
      return problem.stop_at(parameters, linearized, has_converged: true)
    }

    step = Parameters { flux, decline, volume }
    parameters = take_step(problem, parameters, step, linearized) else break
    linearized = problem.linearize(parameters)
  }

  problem.stop_at(parameters, linearized, has_converged: false)
}

// Halves the step until it gains a quarter of what the linear problem promises. If any gain would
// do, a law that fits badly could overshoot back and forth until it ran out of steps.
fn take_step(
  problem: Problem,
  from: Parameters<F64>,
  step: Parameters<F64>,
  linearized: LeastSquares<3>,
) -> Parameters<F64>? {
  claim if result is some(next) { stays_finite(problem.law, next.decline) }

  for fraction in step_fractions {
    next = from + step * fraction
    if not laws.holds_at(problem.law, next.decline) { continue }
    if next.decline < problem.least_decline { continue }
    promised = fraction * (2.0 - fraction) * linearized.explained()
    goal = linearized.total() - 0.25 * promised
    if sum_of_squares(problem.residuals(next)) <= goal { return next }

    // Under heavy fouling the good curves lie in a narrow, bent valley, and a straight step of any
    // useful length leaves it. Refitting the linear parameters goes back down to its floor.
    if problem.best_with_decline(next.decline) is some(refitted) and refitted.squares <= goal {
      return refitted.parameters
    }
  }

  none
}

// Says whether the Gauss-Newton step from a trial adds to its decline, if there is a step.
pub fn leads_faster(problem: Problem, trial: Trial) -> Bool? {
  [_, decline, _] = try problem.linearize(trial.parameters).solution()
  decline > 0.0
}
