// Analyzes runs of 100,000 points in a built program, where rounding has the most room to add up.

import fouling { Mechanism, Point, Quantity, Run }
import random

const count = 100_000
const initial_flux = 2e-4
const rate_constant = 0.1
const clean_resistance = 4.5e11

// Returns a reading of intermediate blocking on one square meter.
fn reading_at(quantity: Quantity, seconds: F64) -> F64 {
  growth = 1.0 + rate_constant * initial_flux * seconds
  match quantity {
    :flux => initial_flux / growth
    :volume => growth.ln() / rate_constant
  }
}

fn run_of(quantity: Quantity, reading: fn(F64) -> F64) -> Run {
  points = List.filled_by(count, i => Point { time_ms: i * 1000, reading: reading(F64(i)) })
  Run { quantity, points, area_m2: 1.0, pressure_pa: 1e5, clean_resistance_per_m: clean_resistance }
}

fn finds_the_law(quantity: Quantity) -> Bool {
  var rng = random.new(1)
  noise = 0.005 * reading_at(quantity, F64(count))
  run = run_of(quantity, seconds => reading_at(quantity, seconds) + noise * rng.normal())
  analysis = fouling.analyze(run)
  chosen = analysis.choice else return false
  found = analysis.fits[Int(chosen.mechanism)].solution else return false
  added = 1e5 / 1.002e-3 / reading_at(:flux, F64(count - 1)) - clean_resistance
  chosen.mechanism == Mechanism.intermediate_blocking
    and chosen.support == :strong
    and found.rate_constant.value.is_near(rate_constant, 1e-3 * rate_constant)
    and found.fouling_resistance is some(reported)
    and reported.value.is_near(added, 1e-3 * added)
}

fn accepts_a_steady_flux(quantity: Quantity) -> Bool {
  run = run_of(quantity, seconds => initial_flux * if quantity == :flux { 1.0 } else { seconds })
  analysis = fouling.analyze(run)
  analysis.fits.all(fit => fit.is_accepted()) and analysis.choice?.support == :inconclusive
}

fn main() {
  for quantity in Quantity.all {
    if not finds_the_law(quantity) { panic("a long run's law wasn't found") }
    if not accepts_a_steady_flux(quantity) { panic("a long steady run wasn't accepted") }
  }
}
