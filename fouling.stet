// Fits fouling laws to constant-pressure filtration runs, and says which is best supported.

pub module

import ./src/choice
import ./src/fit
import ./src/laws
import ./src/run
import ./src/solution

pub type Run = run.Run
pub type Point = run.Point
pub type Quantity = run.Quantity
pub type InvalidRun = run.InvalidRun
pub type Mechanism = laws.Mechanism
pub type Fit = fit.Fit
pub type Rejection = fit.Rejection
pub type Solution = solution.Solution
pub type Estimate = solution.Estimate
pub type Choice = choice.Choice
pub type Rival = choice.Rival
pub type Support = choice.Support

pub data Analysis {
  // There's one for each mechanism, in the order of `Mechanism.all`.
  fits: List<Fit>,
  // This is none if every fit was rejected.
  choice: Choice?,
}

// Fits every law to a run, and chooses the accepted fit with the lowest score.
pub fn analyze(measured: Run) -> Analysis fails InvalidRun {
  run.validate(measured)
  fits = Mechanism.all.map(mechanism => Fit.of(measured, mechanism))
  chosen = choice.choose(fits)
  Analysis { fits, choice: chosen }
}

pub type Outcome = analyzed(Analysis) | refused(InvalidRun)

// Analyzes each run by itself, so that one bad run doesn't cost the others their results.
pub fn analyze_all(runs: [Run]) -> List<Outcome> { runs.map(outcome_of) }

fn outcome_of(measured: Run) -> Outcome {
  analysis = analyze(measured) catch fault { return :refused(fault) }
  :analyzed(analysis)
}
