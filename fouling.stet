// Fits fouling laws to constant-pressure filtration runs, and says which is best supported.

pub module

import ./src/laws
import ./src/run

pub type Run = run.Run
pub type Point = run.Point
pub type Quantity = run.Quantity
pub type InvalidRun = run.InvalidRun
pub type Mechanism = laws.Mechanism
