// Closes in on the minima that a Gauss-Newton descent misses, or stops short of.

import ../laws { stays_finite }
import ./curves { Minimum, Problem, Trial }
import ./gauss_newton { descend, leads_faster }
import ./profile

// This narrows a gap to about 1e-12 of its width.
const halving_count = 40

// Returns `found`, unless a dip holds a closer curve, or the minimum that its descent stopped short
// of.
pub fn close_in_on_dips(problem: Problem, trials: [Trial], take found: Minimum) -> Minimum {
  proved require problem.is_truly_reported(found)
  proved require every trial in trials { stays_finite(problem.law, trial.parameters.decline) }

  claim problem.is_truly_reported(result)

  var lowest = take found
  for at in 0..trials.size {
    if not profile.is_dip(trials, at) or not may_improve_on(problem, lowest, trials, at) {
      continue
    }

    other = close_in(problem, trials, at) else continue
    if problem.tolerance().is_closer(other.squares(), lowest.squares())
        or (problem.tolerance().is_level(other.squares(), lowest.squares())
          and not lowest.has_converged) {
      lowest = other
    }
  }

  lowest
}

// Says whether a dip is worth closing in on, which costs as much as a few surveys.
fn may_improve_on(problem: Problem, lowest: Minimum, trials: [Trial], at: Size) -> Bool {
  require at < trials.size

  if profile.is_on_plateau(trials, at, problem.tolerance()) { return false }
  if problem.tolerance().is_closer(trials[at].squares, lowest.squares()) { return true }
  if not profile.surrounds(trials, at, lowest.parameters.decline) {
    return problem.tolerance().is_closer(profile.bottom_around(trials, at), lowest.squares())
  }

  not lowest.has_converged or is_flat(lowest, trials[max(at - 1, 0)..min(at + 2, trials.size)])
}

// Says whether the squares rise toward some trials by under a tenth of what Gauss-Newton expects.
// A step then promises far less than there is to gain, so a descent can converge too soon.
fn is_flat(minimum: Minimum, nearby: [Trial]) -> Bool {
  spread = minimum.linearized.standard_error([0.0, 1.0, 0.0])
  expected =
    nearby.sum(trial => ((trial.parameters.decline - minimum.parameters.decline) / spread).powi(2))
  squares = minimum.squares()
  nearby.sum(trial => trial.squares - squares) < 0.1 * expected
}

// Finds the minimum between a dip and a neighbor, by bisection. Where the residuals are large, a
// Gauss-Newton step can be hundreds of times too short or too long, but it still leads the right
// way.
fn close_in(problem: Problem, trials: [Trial], at: Size) -> Minimum? {
  proved require at < trials.size and stays_finite(problem.law, trials[at].parameters.decline)

  claim if result is some(minimum) { problem.is_truly_reported(minimum) }

  var start = trials[at].parameters
  is_faster = try leads_faster(problem, trials[at])
  neighbor = try trials.get(if is_faster { at + 1 } else { at - 1 })
  room = neighbor.parameters.decline - start.decline
  for halvings in 1..=halving_count {
    trial = problem.best_with_decline(start.decline + room * (0.5).powi(halvings)) else break
    if leads_faster(problem, trial) == is_faster { start = trial.parameters }
  }

  descend(problem, start)
}
