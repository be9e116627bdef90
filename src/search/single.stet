// Finds the parameters with which a single law best fits a run. This has the order of the search,
// and the modules beside it have its steps.

import ../laws { stays_finite }
import ./bisection
import ./curves { Minimum, Problem, Trial, sum_of_squares }
import ./gauss_newton
import ./limit { unless_limit_is_as_close }
import ./profile
import ./survey
import ./tolerance { perfect_scatter, relative_tolerance }

// Two descents to minima that tie can stop a few tolerances apart. So a rising curve's squares have
// to be lower by this fraction, before it counts over a falling one.
const tie_margin = 20.0 * relative_tolerance

// Searches forward for a falling curve, and then backward for a rising one, unless that can't
// count. The result of each is held against the law's limit in that direction.
pub fn minimize(problem: Problem) -> Minimum {
  require problem.samples.size > problem.quantity.parameter_count and problem.direction == :forward

  claim problem.is_truly_reported(result) or is_perfectly_steady(problem, result)

  forward = unless_limit_is_as_close(problem, search_forward(problem))
  if steady_if_perfect(problem) is some(steady) { return falling_or_steady(forward, steady) }
  if rules_out_rising(problem, forward) { return forward }

  reversed = Problem { ..problem, direction: :backward }
  closest = forward_unless_beaten(problem, forward, search_backward(reversed))
  unless_limit_is_as_close(reversed, closest)
}

// Fits one part of a combined law, which may not rise. So nothing is searched backward, and there's
// no rejection for a perfect steady curve to prevent. The score's floor only matters to a combined
// law afterward, when its fit is scored and held against its parts.
pub fn minimize_part(part: Problem) -> Minimum {
  require part.samples.size > part.quantity.parameter_count and part.direction == :forward

  claim part.is_truly_reported(result)

  problem = Problem { ..part, least_decline: 0.0 }
  var surveyed = survey.first_trials(problem)
  survey.extend_toward_limit(problem, edit surveyed)

  // That survey has gone as far as there was anything to gain.
  lowest = search(problem, surveyed, (trials, at) => {
    not profile.is_on_plateau(trials, at, problem.tolerance())
  })

  unless_limit_is_as_close(problem, lowest else survey_is_empty())
}

fn search_forward(problem: Problem) -> Minimum {
  require problem.samples.size >= 2

  claim problem.is_truly_reported(result)

  search(problem, survey.first_trials(problem), (_, _) => true) else survey_is_empty()
}

fn search_backward(reversed: Problem) -> Minimum? {
  require reversed.samples.size >= 2

  claim if result is some(lowest) { reversed.is_truly_reported(lowest) }

  // Both surveys begin with the steady curve, and the forward one has dealt with a fall from it.
  search(reversed, survey.first_trials(reversed), (trials, at) => {
    at > 0 or gauss_newton.leads_faster(reversed, trials[at]) == true
  })
}

// Gauss-Newton only finds the nearest minimum, and samples that are uneven or noisy can have
// several. So this descends from each dip of a survey, and keeps the lowest result. It then looks
// between the trials, wherever there could still be a closer curve.
fn search(
  problem: Problem,
  take surveyed: List<Trial>,
  needs_descent: pure fn([Trial], Size) -> Bool,
) -> Minimum? {
  proved require every trial in surveyed { stays_finite(problem.law, trial.parameters.decline) }

  claim if result is some(lowest) { problem.is_truly_reported(lowest) }

  lowest = try descend_from_dips(problem, surveyed, needs_descent)
  trials = survey.filled_in(problem, surveyed, lowest.squares())
  bisection.close_in_on_dips(problem, trials, lowest)
}

// Returns the lowest curve that's reached from a dip. A dip that needs no descent counts as it is.
fn descend_from_dips(
  problem: Problem,
  trials: [Trial],
  needs_descent: pure fn([Trial], Size) -> Bool,
) -> Minimum? {
  proved require every trial in trials { stays_finite(problem.law, trial.parameters.decline) }

  claim if result is some(lowest) { problem.is_truly_reported(lowest) }

  var minima = List<Minimum>()
  for at, trial in trials {
    invariant every minimum in minima { problem.is_truly_reported(minimum) }

    if not profile.is_dip(trials, at) { continue }
    start = trial.parameters
    if needs_descent(trials, at) {
      minima.push(gauss_newton.descend(problem, start))
    } else {
      minima.push(problem.stop_at(start, problem.linearize(start), has_converged: false))
    }
  }

  lowest_at = try minima.find_min_by(minimum => minimum.squares())
  minima.swap_remove(lowest_at)
}

// The trial with no decline is never missing, since the samples span some time. That isn't proved,
// so this is the one panic that the package's claims allow.
pub fn survey_is_empty() -> never { panic("a survey has a lowest trial") }

// Returns none if nothing flows, since any decline would then be as perfect.
fn steady_if_perfect(problem: Problem) -> Minimum? {
  claim if result is some(steady) { is_perfectly_steady(problem, steady) }

  parameters = (try problem.best_with_decline(0.0)).parameters
  scatter = (sum_of_squares(problem.residuals(parameters)) / F64(problem.samples.size)).sqrt()
  if not (scatter <= perfect_scatter(problem.reading_rounding)) { return none }
  linearized = problem.linearize(parameters)
  if linearized.solution() is none { return none }
  problem.stop_at(parameters, linearized, has_converged: true)
}

// Whatever beats a perfect fit has only fitted rounding, which mustn't get the law rejected.
fn falling_or_steady(take found: Minimum, take steady: Minimum) -> Minimum {
  if found.has_converged and found.parameters.decline >= 0.0 { found } else { steady }
}

// This saves a run with clear fouling the second survey. No rising curve is nearer to a falling one
// than the best steady curve is. So by the triangle inequality, none can beat a falling curve whose
// residuals are a third of the steady curve's.
fn rules_out_rising(problem: Problem, minimum: Minimum) -> Bool {
  steady = problem.best_with_decline(0.0) else return false
  minimum.parameters.decline >= 0.0 and 9.0 * minimum.squares() <= steady.squares
}

// In a tie, as on readings that are the same backward, a falling curve counts.
fn forward_unless_beaten(
  problem: Problem,
  take forward: Minimum,
  take backward: Minimum?,
) -> Minimum {
  rising = backward else return forward
  handicap = if forward.parameters.decline < 0.0 { 1.0 } else { 1.0 + tie_margin }
  is_as_close =
    problem.tolerance().is_negligible_gain(forward.squares(), rising.squares() * handicap)
  if is_as_close { forward } else { rising }
}

// Says that a minimum is a steady curve and a perfect fit, which counts as converged whatever
// another step would gain.
spec fn is_perfectly_steady(problem: Problem, minimum: Minimum) -> Bool {
  scatter = (sum_of_squares(minimum.residuals) / F64(problem.samples.size)).sqrt()
  problem.is_own_curve(minimum)
    and minimum.parameters.decline == 0.0
    and scatter <= max(1e-12, problem.reading_rounding)
}
