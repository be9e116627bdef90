// What the scripts here share: a square meter of membrane, with a reading each second.

import fouling { Choice, Estimate, Point, Quantity, Run, Solution }
import random

pub const initial_flux = 2e-4
const pressure_pa = 1e5
const clean_resistance_per_m = 4.5e11

// The errors' standard deviation is `noise` times the exact reading at the end.
pub fn run_of(quantity: Quantity, count: Size, noise: F64, reading_at: fn(F64) -> F64) -> Run {
  var rng = random.new(1)
  deviation = noise * reading_at(F64(count))
  points = List.filled_by(count, i => Point {
    time_ms: i * 1000,
    reading: reading_at(F64(i)) + deviation * rng.normal(),
  })

  Run { quantity, points, area_m2: 1.0, pressure_pa, clean_resistance_per_m }
}

// Returns a run's choice and its solution, if the support is strong.
pub fn strong_choice(run: Run) -> (Choice, Solution)? {
  analysis = fouling.analyze(run)
  chosen = try analysis.choice
  if chosen.support != :strong { return none }
  (chosen, try analysis.fits[Int(chosen.mechanism)].solution)
}

pub fn fouling_resistance_at(flux: F64) -> F64 {
  pressure_pa / 1.002e-3 / flux - clean_resistance_per_m
}

pub fn is_within(fraction: F64, estimate: Estimate?, truth: F64) -> Bool {
  estimate is some(found) and found.value.is_near(truth, fraction * truth)
}
