// Fits fouling laws to constant-pressure filtration runs, and says which is best supported.

pub module

must only panic explicitly

import ./src/choice
import ./src/fit
import ./src/laws
import ./src/run
import ./src/search/single
import ./src/solution

pub type Run = run.Run
pub type Point = run.Point
pub type Quantity = run.Quantity
pub type InvalidRun = run.InvalidRun
pub type Mechanism = laws.Mechanism
pub type SingleLaw = laws.SingleLaw
pub type Fit = fit.Fit
pub type Rejection = fit.Rejection
pub type Solution = solution.Solution
pub type Estimate = solution.Estimate
pub type Choice = choice.Choice
pub type Rival = choice.Rival
pub type MixtureSupport = choice.MixtureSupport
pub type Support = choice.Support

pub data Analysis {
  // These are in the order of `Mechanism.all`, so the four single laws come first. The combined
  // ones follow if the run asked for them.
  fits: List<Fit>,
  // This is none if every fit was rejected.
  choice: Choice?,
}

// Fits the laws to a run, and chooses the accepted fit with the lowest score.
pub fn analyze(measured: Run) -> Analysis fails InvalidRun {
  claim terminates
  claim never panics except [single.survey_is_empty]
  claim succeeds == measured.is_sound()
  claim if fails InvalidRun(fault) { measured.has_fault(fault) }
  claim if succeeds { is_right_for(result, measured) }

  run.validate(measured)
  singles = SingleLaw.all.map(law => fit.fit_law(measured, law.mechanism, []))
  asked = if measured.combined_laws { Mechanism.all[singles.size..] } else { [] }
  fits = singles + asked.map(mechanism => fit.fit_law(measured, mechanism, singles))
  chosen = choice.choose(fits)
  Analysis { fits, choice: chosen }
}

pub type Outcome = analyzed(Analysis) | refused(InvalidRun)

// Analyzes each run by itself, so that one bad run doesn't cost the others their results.
pub fn analyze_all(runs: [Run]) -> List<Outcome> {
  claim terminates
  claim never panics except [single.survey_is_empty]
  claim result.size == runs.size
  claim every at, outcome in result { is_outcome_for(outcome, runs[at]) }

  runs.map(outcome_of)
}

fn outcome_of(measured: Run) -> Outcome {
  claim is_outcome_for(result, measured)

  analysis = analyze(measured) catch fault { return :refused(fault) }
  :analyzed(analysis)
}

// The claims above are written in terms of these definitions, which are never compiled.

spec fn is_outcome_for(outcome: Outcome, measured: Run) -> Bool {
  match outcome {
    :analyzed(analysis) => measured.is_sound() and is_right_for(analysis, measured)
    :refused(fault) => not measured.is_sound() and measured.has_fault(fault)
  }
}

spec fn is_right_for(analysis: Analysis, measured: Run) -> Bool {
  analysis.fits.size == (if measured.combined_laws { 8 } else { 4 })
    and (every at, each_fit in analysis.fits {
      each_fit.mechanism == Mechanism.all[at]
        and each_fit.is_fairly_judged(measured, analysis.fits[..4])
        and (if each_fit.solution is some(found) {
          found.has_shape_of(measured, each_fit.mechanism.is_combined())
            and found.has_possible_warnings(each_fit.mechanism)
        })
    })
    and choice.is_right_choice(analysis.choice, analysis.fits)
    and never_advises_the_impossible(analysis)
    and every each_fit in analysis.fits {
      if each_fit.rejection is none { earns_its_parts(each_fit, analysis.fits) }
    }
}

// This is the harm to rule out, whatever is marked accepted: a membrane is cleaned for a mechanism
// whose fit has a negative number in it, or no number at all.
spec fn never_advises_the_impossible(analysis: Analysis) -> Bool {
  chosen = analysis.choice else return true
  every each_fit in analysis.fits {
    if each_fit.mechanism == chosen.mechanism {
      each_fit.solution is some(found)
        and 0.0 <= found.resistance.value < F64.infinity()
        and 0.0 <= found.rate_constant.value < F64.infinity()
        and (if found.fouling_resistance is some(added) { 0.0 <= added.value })
    }
  }
}

// This is the harm that combined laws could add: a second cleaning for a mechanism that isn't
// there, or that doesn't bring the curve any closer to the readings.
spec fn earns_its_parts(accepted: Fit, fits: [Fit]) -> Bool {
  if not accepted.mechanism.is_combined() { return true }
  accepted.solution is some(found)
    and 0.0 < found.rate_constant.value < F64.infinity()
    and found.second_rate_constant is some(second)
    and 0.0 < second.value < F64.infinity()
    and every other in fits {
      if laws.is_part_of(other.mechanism, accepted.mechanism) {
        other.solution is some(part) and found.scatter < part.scatter
      }
    }
}

// Whatever the clean resistance, each law gets the same curve, residuals and score.
pub proof fn clean_resistance_changes_no_fit(measured: Run, clean: F64?, at: Size) {
  spec other = Run { ..measured, clean_resistance_per_m: clean }
  claim if analyze(measured) returns plain {
    if analyze(other) returns given {
      if at < plain.fits.size and plain.fits[at].solution is some(found) {
        given.fits[at].solution is some(again) and again.has_curve_of(found)
      }
    }
  }

  if Mechanism.all.get(at) is some(law)
      and measured.points.size >= laws.points_needed(law, measured.quantity) {
    solution.clean_resistance_changes_no_curve(measured, clean, law)
  }
}
