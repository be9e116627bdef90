// Fits fouling laws to constant-pressure filtration runs, and says which is best supported.

pub module

import ./src/fit
import ./src/laws
import ./src/run
import ./src/solution

pub type Run = run.Run
pub type Point = run.Point
pub type Quantity = run.Quantity
pub type InvalidRun = run.InvalidRun
pub type Mechanism = laws.Mechanism
pub type Fit = fit.Fit
pub type Rejection = fit.Rejection
pub type Solution = solution.Solution
pub type Estimate = solution.Estimate
