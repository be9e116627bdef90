// Fits a law to a run, and decides whether the result is accepted.

import ./laws { Mechanism, is_part_of }
import ./run { Run }
import ./search/tolerance { relative_tolerance }
import ./solution { Estimate, Solution }

// A fit is accepted if it has no rejection. A rejected one keeps its solution, to show what went
// wrong, unless there were too few points to find one.
pub data Fit { mechanism: Mechanism, solution: Solution?, rejection: Rejection? }

pub type Rejection =
  // This holds the number of points that the law needs.
  | too_few_points(Int)
  | negative_resistance
  | negative_rate_constant
  // A combined law is no closer to the readings than one of its parts.
  | adds_nothing
  | not_converged
  | out_of_range
  // The clean resistance is above the curve's total at the last timestamp.
  | negative_fouling_resistance

Rejection is Shown {
  fn text(self) -> Text {
    match self {
      :too_few_points(needed) => "the law needs at least {needed} points"
      :negative_resistance => "the resistance is negative, so the filtrate flows backward"
      :negative_rate_constant => "the rate constant is negative, so the flux is rising"
      :adds_nothing => "it adds nothing, since one of its parts fits as closely alone"
      :not_converged => "the readings don't settle on one best curve"
      :out_of_range => "a result is too large or too small for a float"
      :negative_fouling_resistance =>
        "the fouling resistance is negative, so the clean resistance is too high for this curve"
    }
  }
}

pub fn Fit.is_accepted(self) -> Bool { @rejection is none }

// A combined law is held against its parts' fits of the same run, which have to be in `singles`. A
// single law needs none.
pub fn fit_law(run: Run, mechanism: Mechanism, singles: [Fit]) -> Fit {
  claim result.mechanism == mechanism and result.is_fairly_judged(run, singles)
  claim if result.solution is some(found) { found.has_shape_of(run, mechanism.is_combined()) }
  claim if result.solution is some(found) { found.has_possible_warnings(mechanism) }

  needed = laws.points_needed(mechanism, run.quantity)
  if run.points.size < needed {
    return Fit { mechanism, solution: none, rejection: :too_few_points(needed) }
  }

  found = solution.solve(run, mechanism)
  adds_nothing = mechanism.is_combined() and not beats_its_parts(found, mechanism, run, singles)
  rejection = judge(found, adds_nothing)
  Fit { mechanism, solution: found, rejection }
}

fn beats_its_parts(found: Solution, mechanism: Mechanism, run: Run, singles: [Fit]) -> Bool {
  require run.points.size > 0

  // With a rate constant of zero, the curve is one of a part's own, and any gain is rounding.
  if found.rate_constant.value == 0.0 or found.second_rate_constant?.value == 0.0 { return false }
  floor = solution.scatter_floor(run)
  singles.all(
    single => not mechanism.has_part(single.mechanism) or gains_on_part(found, single, floor)
  )
}

// This asks for more than the search does when it calls a curve closer. The gain also has to be
// over the score's floor.
fn gains_on_part(found: Solution, single: Fit, floor: F64) -> Bool {
  part = single.solution else return false
  gain = part.scatter - found.scatter
  found.scatter < part.scatter and gain > floor and gain > relative_tolerance * part.scatter
}

// Returns the first reason to reject a solution, if there is one.
fn judge(found: Solution, adds_nothing: Bool = false) -> Rejection? {
  if found.resistance.value < 0.0 { return :negative_resistance }
  if found.rate_constant.value < 0.0 { return :negative_rate_constant }
  if found.second_rate_constant is some(second) and second.value < 0.0 {
    return :negative_rate_constant
  }

  if adds_nothing { return :adds_nothing }
  if not found.has_converged { return :not_converged }
  if not is_in_range(found) { return :out_of_range }

  // This comes last, so that a doubtful clean resistance doesn't hide a fault of the curve itself.
  if found.fouling_resistance is some(fouling) and fouling.value < 0.0 {
    return :negative_fouling_resistance
  }

  none
}

fn is_in_range(found: Solution) -> Bool {
  is_finite(found.resistance)
    and (found.fouling_resistance.map(is_finite_or_plus_infinity) else true)
    and is_finite(found.rate_constant)
    and (found.second_rate_constant.map(is_finite) else true)
    and (found.plugging_share.map(share => share.is_finite()) else true)
    and is_finite(found.initial_flux)
    and (found.initial_volume.map(is_finite) else true)
    and found.residuals.all(residual => residual.is_finite())
    and found.score.is_finite()
}

fn is_finite(estimate: Estimate) -> Bool {
  estimate.value.is_finite() and estimate.standard_error.is_finite()
}

// A membrane that has plugged completely ends with more resistance than a float can hold, and that
// says nothing against its curve. NaN and minus infinity are still out of range.
fn is_finite_or_plus_infinity(estimate: Estimate) -> Bool {
  [estimate.value, estimate.standard_error].all(
    number => number.is_finite() or number == F64.infinity()
  )
}

// Says that a fit is rejected for the first of its faults, and accepted if it has none.
pub spec fn Fit.is_fairly_judged(self, run: Run, singles: [Fit]) -> Bool {
  needed = match run.quantity {
    :flux => if @mechanism.is_combined() { 4 } else { 3 }
    :volume => if @mechanism.is_combined() { 5 } else { 4 }
  }

  if run.points.size < needed {
    return @solution is none and @rejection is some(:too_few_points(n)) and n == needed
  }

  found = @solution else return false
  flows_backward = found.resistance.value < 0.0
  is_negative = flows_backward
    or found.rate_constant.value < 0.0
    or (found.second_rate_constant is some(second) and second.value < 0.0)
  is_needless = @mechanism.is_combined() and not adds_something(found, @mechanism, run, singles)
  is_plausible = not is_negative and not is_needless
  is_usable = is_plausible and found.has_converged and has_usable_numbers(found)
  ends_below_clean = found.fouling_resistance is some(fouling) and fouling.value < 0.0
  match @rejection {
    none => is_usable and not ends_below_clean
    some(:too_few_points(_)) => false
    some(:negative_resistance) => flows_backward
    some(:negative_rate_constant) => is_negative and not flows_backward
    some(:adds_nothing) => not is_negative and is_needless
    some(:not_converged) => is_plausible and not found.has_converged
    some(:out_of_range) => is_plausible and found.has_converged and not has_usable_numbers(found)
    some(:negative_fouling_resistance) => is_usable and ends_below_clean
  }
}

spec fn adds_something(found: Solution, mechanism: Mechanism, run: Run, singles: [Fit]) -> Bool {
  found.rate_constant.value != 0.0
    and (if found.second_rate_constant is some(second) { second.value != 0.0 })
    and run.points.size > 0
    and every single in singles {
      if is_part_of(single.mechanism, mechanism) {
        single.solution is some(part)
          and found.scatter < part.scatter
          and part.scatter - found.scatter > solution.scatter_floor(run)
          and part.scatter - found.scatter > 1e-11 * part.scatter
      }
    }
}

// This shares nothing with `is_in_range`, so that a number which that leaves out fails the proof.
// All are finite, but for a fouling resistance or its standard error, which may be positive
// infinity.
spec fn has_usable_numbers(found: Solution) -> Bool {
  is_known(found.resistance)
    and (if found.fouling_resistance is some(fouling) {
      -F64.infinity() < fouling.value and -F64.infinity() < fouling.standard_error
    })
    and is_known(found.rate_constant)
    and (if found.second_rate_constant is some(second) { is_known(second) })
    and (if found.plugging_share is some(share) { share.is_finite() })
    and is_known(found.initial_flux)
    and (if found.initial_volume is some(volume) { is_known(volume) })
    and (every residual in found.residuals { residual.is_finite() })
    and found.score.is_finite()
}

spec fn is_known(estimate: Estimate) -> Bool {
  estimate.value.is_finite() and estimate.standard_error.is_finite()
}
