// Chooses the declines to try, so that each minimum shows as a dip among the trials.

import ../laws { stays_finite }
import ./curves { Problem, Trial, limiting_decline }
import ./profile

// Two timestamps can be as little as 2^-64 of a run apart. That gap ends the first trials by
// step 142, so this bound never cuts them short.
const max_survey_step = 160

// Toward the limit, a curve's shape only follows the decline's logarithm. Adding a quarter to that
// at each trial goes from 100 to `limiting_decline` in under twenty trials.
const power_toward_limit = 1.25

// Extending a survey, or filling it in, stops when there's nothing more to gain. This bounds the
// work of each, whatever the readings.
const max_added_trials = 200

// Tries no decline, and then ever faster ones until the fouling is over well within the gap at the
// origin. Each is √2 times the one before.
pub fn first_trials(problem: Problem) -> List<Trial> {
  require problem.samples.size >= 2

  claim every trial in result { stays_finite(problem.law, trial.parameters.decline) }

  gap = match problem.direction {
    :forward => problem.samples[1].time
    :backward => 1.0 - problem.samples[problem.samples.size - 2].time
  }

  var declines: List<F64> = [0.0]
  for step in -2..max_survey_step {
    decline = (0.5 * F64(step)).exp2()
    if decline * gap > 100.0 { break }
    declines.push(decline)
  }

  declines.filter_map(decline => problem.best_with_decline(decline))
}

// Adds ever faster trials, for as long as they come closer. A descent can take hundreds of steps to
// go as far, which is too slow for a part, since that's fitted dozens of times over.
pub fn extend_toward_limit(problem: Problem, edit trials: List<Trial>) {
  proved require every trial in trials { stays_finite(problem.law, trial.parameters.decline) }

  claim every trial in trials { stays_finite(problem.law, trial.parameters.decline) }

  for _ in 0..max_added_trials {
    [before, last] = trials.last_items(2) else return
    if not problem.tolerance().is_closer(last.squares, before.squares) { return }
    decline = last.parameters.decline.pow(power_toward_limit)
    if decline > limiting_decline { return }
    trials.push(problem.best_with_decline(decline) else return)
  }
}

// A minimum can be too narrow for a survey to show, or share a dip with another. So this halves
// each gap that could hide a closer curve than the one with `squares`, until none could.
pub fn filled_in(problem: Problem, take surveyed: List<Trial>, squares: F64) -> List<Trial> {
  proved require every trial in surveyed { stays_finite(problem.law, trial.parameters.decline) }

  claim every trial in result { stays_finite(problem.law, trial.parameters.decline) }

  var trials = take surveyed, lowest = squares, from: Size = 0
  for _ in 0..max_added_trials {
    at = next_doubtful_gap(problem, trials, from, lowest) else break
    position = (trials[at].position + trials[at + 1].position) / 2.0
    middle = problem.best_with_decline(position.expm1()) else break
    trials.insert(at + 1, middle)
    lowest = min(lowest, middle.squares)
    from = profile.first_gap_changed_by_halving(at)
  }

  trials
}

fn next_doubtful_gap(problem: Problem, trials: [Trial], from: Size, squares: F64) -> Size? {
  claim if result is some(at) { at < trials.size - 1 }

  for at in from..trials.size - 1 {
    if problem.tolerance().is_closer(profile.bottom(trials, at), squares)
        and not profile.is_in_bowl(trials, at) {
      return at
    }
  }

  none
}
