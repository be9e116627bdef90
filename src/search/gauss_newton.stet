// Finds the parameters with which a law best fits a run, by Gauss-Newton.

import ../laws { stays_finite }
import ./curves { Minimum, Parameters, Problem, Trial, limiting_decline, sum_of_squares }
import ./least_squares { LeastSquares }
import ./profile

// Most fits take fewer than ten steps. These stop one whose minimum is very flat, or whose best
// curve is a limit that it never reaches, such as a cake on a membrane that has no resistance.
pub const max_steps = 200
const max_halvings = 40

// A minimum can be too narrow for a survey to show, or share a dip with another. So this halves
// each gap that could hide a closer curve than the one with `squares`, until none could.
pub fn filled_in(problem: Problem, take surveyed: List<Trial>, squares: F64) -> List<Trial> {
  proved require every trial in surveyed { stays_finite(problem.law, trial.parameters.decline) }

  claim every trial in result { stays_finite(problem.law, trial.parameters.decline) }

  var trials = take surveyed, lowest = squares, from: Size = 0
  for _ in 0..max_steps {
    at = next_doubtful_gap(problem, trials, from, lowest) else break
    position = (trials[at].position + trials[at + 1].position) / 2.0
    middle = problem.best_with_decline(position.expm1()) else break
    trials.insert(at + 1, middle)
    lowest = min(lowest, middle.squares)

    // The new trial also changes the curvatures near the gaps before this one.
    from = max(at - 4, 0)
  }

  trials
}

fn next_doubtful_gap(problem: Problem, trials: [Trial], from: Size, squares: F64) -> Size? {
  claim if result is some(at) { at < trials.size - 1 }

  for at in from..trials.size - 1 {
    if problem.tolerance().is_closer(profile.bottom(trials, at), squares)
        and not profile.is_in_bowl(trials, at) {
      return at
    }
  }

  none
}

// Says whether a trial is no different from the fastest, so that only rounding can make it a dip.
pub fn is_on_plateau(problem: Problem, trials: [Trial], at: Size) -> Bool {
  require at < trials.size

  problem.tolerance().is_level(trials[at].squares, trials[trials.size - 1].squares)
}

// Returns `found`, unless a dip holds a closer curve, or the minimum that its descent stopped short
// of.
pub fn close_in_on_dips(problem: Problem, trials: [Trial], take found: Minimum) -> Minimum {
  proved require problem.is_truly_reported(found)
  proved require every trial in trials { stays_finite(problem.law, trial.parameters.decline) }

  claim problem.is_truly_reported(result)

  var lowest = take found
  for at in 0..trials.size {
    if not profile.is_dip(trials, at) or not may_improve_on(problem, lowest, trials, at) {
      continue
    }

    other = close_in(problem, trials, at) else continue
    if problem.tolerance().is_closer(other.squares(), lowest.squares())
        or (problem.tolerance().is_level(other.squares(), lowest.squares())
          and not lowest.has_converged) {
      lowest = other
    }
  }

  lowest
}

// Says whether a dip is worth closing in on, which costs as much as a few surveys.
fn may_improve_on(problem: Problem, lowest: Minimum, trials: [Trial], at: Size) -> Bool {
  require at < trials.size

  if is_on_plateau(problem, trials, at) { return false }
  if problem.tolerance().is_closer(trials[at].squares, lowest.squares()) { return true }
  if not profile.surrounds(trials, at, lowest.parameters.decline) {
    return problem.tolerance().is_closer(profile.bottom_around(trials, at), lowest.squares())
  }

  not lowest.has_converged or is_flat(lowest, trials[max(at - 1, 0)..min(at + 2, trials.size)])
}

// Says whether the squares rise toward some trials by under a tenth of what Gauss-Newton expects.
// A step then promises far less than there is to gain, so a descent can converge too soon.
fn is_flat(minimum: Minimum, nearby: [Trial]) -> Bool {
  spread = minimum.linearized.standard_error([0.0, 1.0, 0.0])
  expected =
    nearby.sum(trial => ((trial.parameters.decline - minimum.parameters.decline) / spread).powi(2))
  squares = minimum.squares()
  nearby.sum(trial => trial.squares - squares) < 0.1 * expected
}

// Finds the minimum between a dip and a neighbor, by bisection. Where the residuals are large, a
// Gauss-Newton step can be hundreds of times too short or too long, but it still leads the right
// way.
fn close_in(problem: Problem, trials: [Trial], at: Size) -> Minimum? {
  proved require at < trials.size and stays_finite(problem.law, trials[at].parameters.decline)

  claim if result is some(minimum) { problem.is_truly_reported(minimum) }

  var start = trials[at].parameters
  is_faster = try leads_faster(problem, trials[at])
  neighbor = try trials.get(if is_faster { at + 1 } else { at - 1 })
  room = neighbor.parameters.decline - start.decline
  for halvings in 1..=max_halvings {
    trial = problem.best_with_decline(start.decline + room * (0.5).powi(halvings)) else break
    if leads_faster(problem, trial) == is_faster { start = trial.parameters }
  }

  descend(problem, start)
}

// Says whether the Gauss-Newton step from a trial adds to its decline, if there is a step.
pub fn leads_faster(problem: Problem, trial: Trial) -> Bool? {
  [_, decline, _] = try problem.linearize(trial.parameters).solution()
  decline > 0.0
}

pub fn descend(problem: Problem, start: Parameters<F64>) -> Minimum {
  proved require stays_finite(problem.law, start.decline)

  claim problem.is_truly_reported(result)

  var parameters = start, linearized = problem.linearize(parameters)
  for _ in 0..max_steps {
    [flux, decline, volume] = linearized.solution() else break
    if problem.tolerance().is_negligible_gain(linearized.total(), linearized.leftover) {
      return problem.stop_at(parameters, linearized, has_converged: true)
    }

    step = Parameters { flux, decline, volume }
    parameters = take_step(problem, parameters, step, linearized) else break
    linearized = problem.linearize(parameters)
  }

  problem.stop_at(parameters, linearized, has_converged: false)
}

// Tries no decline, and then ever faster ones until the fouling is over well within the gap at the
// origin. Each is √2 times the one before.
pub fn survey(problem: Problem) -> List<Trial> {
  require problem.samples.size >= 2

  claim every trial in result { stays_finite(problem.law, trial.parameters.decline) }

  gap = match problem.direction {
    :forward => problem.samples[1].time
    :backward => 1.0 - problem.samples[problem.samples.size - 2].time
  }

  var declines: List<F64> = [0.0]
  for step in -2..160 {
    decline = (0.5 * F64(step)).exp2()
    if decline * gap > 100.0 { break }
    declines.push(decline)
  }

  var trials = declines.filter_map(decline => problem.best_with_decline(decline))
  if problem.is_part { survey_toward_limit(problem, edit trials) }
  trials
}

// Adds ever faster trials, for as long as they come closer. A descent can take hundreds of steps to
// go as far, which is too slow for a part, since that's fitted dozens of times over.
fn survey_toward_limit(problem: Problem, edit trials: List<Trial>) {
  proved require every trial in trials { stays_finite(problem.law, trial.parameters.decline) }

  claim every trial in trials { stays_finite(problem.law, trial.parameters.decline) }

  for _ in 0..max_steps {
    [before, last] = trials.last_items(2) else return
    if not problem.tolerance().is_closer(last.squares, before.squares) { return }
    decline = last.parameters.decline.pow(1.25)
    if decline > limiting_decline { return }
    trials.push(problem.best_with_decline(decline) else return)
  }
}

// Halves the step until it gains a quarter of what the linear problem promises. If any gain would
// do, a law that fits badly could overshoot back and forth until it ran out of steps.
fn take_step(
  problem: Problem,
  from: Parameters<F64>,
  step: Parameters<F64>,
  linearized: LeastSquares<3>,
) -> Parameters<F64>? {
  claim if result is some(next) { stays_finite(problem.law, next.decline) }

  for halvings in 0..max_halvings {
    fraction = (0.5).powi(halvings)
    next = from + step * fraction
    if not laws.holds_at(problem.law, next.decline) { continue }
    if next.decline < 0.0 and problem.is_part { continue }
    promised = fraction * (2.0 - fraction) * linearized.explained()
    goal = linearized.total() - 0.25 * promised
    if sum_of_squares(problem.residuals(next)) <= goal { return next }

    // Under heavy fouling the good curves lie in a narrow, bent valley, and a straight step of any
    // useful length leaves it. Refitting the linear parameters goes back down to its floor.
    if problem.best_with_decline(next.decline) is some(refitted) and refitted.squares <= goal {
      return refitted.parameters
    }
  }

  none
}
