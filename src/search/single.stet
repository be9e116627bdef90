// Finds the parameters with which a single law best fits a run. This has the order of the search,
// and the modules beside it have its steps.

import ./bisection
import ./curves { Minimum, Problem, sum_of_squares }
import ./gauss_newton
import ./limit { unless_limit_is_as_close }
import ./profile
import ./survey
import ./tolerance { perfect_scatter, relative_tolerance }

// Two descents to minima that tie can stop a few tolerances apart. So a rising curve's squares have
// to be lower by this fraction, before it counts over a falling one.
const tie_margin = 20.0 * relative_tolerance

// Gauss-Newton only finds the nearest minimum, and samples that are uneven or noisy can have
// several. So this surveys the declines, descends from each dip, and keeps the lowest result. It
// then looks between the trials, wherever there could still be a closer curve.
pub fn minimize(problem: Problem) -> Minimum {
  require problem.samples.size > problem.quantity.parameter_count and problem.direction == :forward

  claim problem.is_truly_reported(result)

  var lowest = unless_limit_is_as_close(problem, descend_from_dips(problem) else survey_is_empty())
  if problem.is_part { return lowest }

  // Whatever beats a perfect fit has only fitted rounding, which mustn't get the law rejected.
  if steady_if_perfect(problem) is some(steady) {
    return if lowest.has_converged and lowest.parameters.decline >= 0.0 { lowest } else { steady }
  }

  if rules_out_rising(problem, lowest) { return lowest }

  backward = Problem { ..problem, direction: :backward }
  if descend_from_dips(backward) is some(rising) {
    // In a tie, as on readings that are the same backward, a falling curve counts.
    handicap = if lowest.parameters.decline < 0.0 { 1.0 } else { 1.0 + tie_margin }
    if not problem.tolerance().is_negligible_gain(lowest.squares(), rising.squares() * handicap) {
      lowest = rising
    }
  }

  unless_limit_is_as_close(backward, lowest)
}

fn descend_from_dips(problem: Problem) -> Minimum? {
  require problem.samples.size >= 2

  claim if result is some(lowest) { problem.is_truly_reported(lowest) }

  trials = survey.first_trials(problem)
  var minima = List<Minimum>()
  for at, trial in trials {
    invariant every minimum in minima { problem.is_truly_reported(minimum) }

    if not profile.is_dip(trials, at) { continue }

    // Both surveys begin with the steady curve, and the forward one has dealt with a fall from it.
    is_covered = problem.direction == :backward
      and at == 0
      and gauss_newton.leads_faster(problem, trial) != true

    // A part's survey has gone as far as there was anything to gain.
    if is_covered or (problem.is_part and profile.is_on_plateau(trials, at, problem.tolerance())) {
      minima.push(
        problem.stop_at(trial.parameters, problem.linearize(trial.parameters), has_converged: false)
      )
    } else {
      minima.push(gauss_newton.descend(problem, trial.parameters))
    }
  }

  lowest = try minima.min_by(minimum => minimum.squares())
  bisection.close_in_on_dips(problem, survey.filled_in(problem, trials, lowest.squares()), lowest)
}

// The trial with no decline is never missing, since the samples span some time. That isn't proved,
// so this is the one panic that the package's claims allow.
pub fn survey_is_empty() -> never { panic("a survey has a lowest trial") }

// Returns none if nothing flows, since any decline would then be as perfect.
fn steady_if_perfect(problem: Problem) -> Minimum? {
  claim if result is some(steady) { problem.is_truly_reported(steady) }

  parameters = (try problem.best_with_decline(0.0)).parameters
  scatter = (sum_of_squares(problem.residuals(parameters)) / F64(problem.samples.size)).sqrt()
  if not (scatter <= perfect_scatter(problem.reading_rounding)) { return none }
  linearized = problem.linearize(parameters)
  if linearized.solution() is none { return none }
  problem.stop_at(parameters, linearized, has_converged: true)
}

// This saves a run with clear fouling the second survey. No rising curve is nearer to a falling one
// than the best steady curve is. So by the triangle inequality, none can beat a falling curve whose
// residuals are a third of the steady curve's.
fn rules_out_rising(problem: Problem, minimum: Minimum) -> Bool {
  steady = problem.best_with_decline(0.0) else return false
  minimum.parameters.decline >= 0.0 and 9.0 * minimum.squares() <= steady.squares
}
