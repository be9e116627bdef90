// Fits one law to a run, and decides whether the result is accepted.

import ./laws { Mechanism, SingleLaw }
import ./run { Run }
import ./solution { Estimate, Solution }

// A fit is accepted if it has no rejection. A rejected one keeps its solution, to show what went
// wrong, unless there were too few points to find one.
pub data Fit { mechanism: Mechanism, solution: Solution?, rejection: Rejection? }

pub type Rejection =
  // This holds the number of points that the law needs.
  | too_few_points(Int)
  | negative_resistance
  | negative_rate_constant
  | not_converged
  | out_of_range

Rejection is Shown {
  fn text(self) -> Text {
    match self {
      :too_few_points(needed) => "the law needs at least {needed} points"
      :negative_resistance => "the resistance is negative, so the filtrate flows backward"
      :negative_rate_constant => "the rate constant is negative, so the flux is rising"
      :not_converged => "the readings don't settle on one best curve"
      :out_of_range => "a result is too large or too small for a float"
    }
  }
}

pub fn Fit.is_accepted(self) -> Bool { @rejection is none }

pub fn fit_law(run: Run, law: SingleLaw) -> Fit {
  claim result.mechanism == law.mechanism and result.is_fairly_judged(run)
  claim if result.solution is some(found) { found.has_shape_of(run, false) }
  claim if result.solution is some(found) { found.has_possible_warnings(law.mechanism) }

  mechanism = law.mechanism
  needed = run.quantity.parameter_count + 1
  if run.points.size < needed {
    return Fit { mechanism, solution: none, rejection: :too_few_points(needed) }
  }

  found = solution.solve(run, law)
  rejection = judge(found)
  Fit { mechanism, solution: found, rejection }
}

// Returns the first reason to reject a solution, if there is one.
fn judge(found: Solution) -> Rejection? {
  if found.resistance.value < 0.0 { return :negative_resistance }
  if found.rate_constant.value < 0.0 { return :negative_rate_constant }
  if not found.has_converged { return :not_converged }
  if not is_in_range(found) { return :out_of_range }
  none
}

fn is_in_range(found: Solution) -> Bool {
  is_finite(found.resistance)
    and is_finite(found.rate_constant)
    and is_finite(found.initial_flux)
    and (found.initial_volume.map(is_finite) else true)
    and found.residuals.all(residual => residual.is_finite())
    and found.score.is_finite()
}

fn is_finite(estimate: Estimate) -> Bool {
  estimate.value.is_finite() and estimate.standard_error.is_finite()
}

// Says that a fit is rejected for the first of its faults, and accepted if it has none.
pub spec fn Fit.is_fairly_judged(self, run: Run) -> Bool {
  needed = match run.quantity {
    :flux => 3
    :volume => 4
  }

  if run.points.size < needed {
    return @solution is none and @rejection is some(:too_few_points(n)) and n == needed
  }

  found = @solution else return false
  flows_backward = found.resistance.value < 0.0
  is_negative = flows_backward or found.rate_constant.value < 0.0
  match @rejection {
    none => not is_negative and found.has_converged and has_only_finite_numbers(found)
    some(:too_few_points(_)) => false
    some(:negative_resistance) => flows_backward
    some(:negative_rate_constant) => is_negative and not flows_backward
    some(:not_converged) => not is_negative and not found.has_converged
    some(:out_of_range) =>
      not is_negative and found.has_converged and not has_only_finite_numbers(found)
  }
}

// This shares nothing with `is_in_range`, so that a number which that leaves out fails the proof.
spec fn has_only_finite_numbers(found: Solution) -> Bool {
  is_known(found.resistance)
    and is_known(found.rate_constant)
    and is_known(found.initial_flux)
    and (if found.initial_volume is some(volume) { is_known(volume) })
    and (every residual in found.residuals { residual.is_finite() })
    and found.score.is_finite()
}

spec fn is_known(estimate: Estimate) -> Bool {
  estimate.value.is_finite() and estimate.standard_error.is_finite()
}
