// Analyzes runs of 100,000 points in a built program, where rounding has the most room to add up.

import fouling { Quantity }
import ./plant { initial_flux, is_within }

const count = 100_000
const rate_constant = 0.1

// Returns a reading of intermediate blocking on one square meter.
fn reading_at(quantity: Quantity, seconds: F64) -> F64 {
  growth = 1.0 + rate_constant * initial_flux * seconds
  match quantity {
    :flux => initial_flux / growth
    :volume => growth.ln() / rate_constant
  }
}

fn finds_the_law(quantity: Quantity) -> Bool {
  run = plant.run_of(quantity, count, 0.005, seconds => reading_at(quantity, seconds))
  (chosen, found) = plant.strong_choice(run) else return false
  added = plant.fouling_resistance_at(reading_at(:flux, F64(count - 1)))
  chosen.mechanism == :intermediate_blocking
    and is_within(1e-3, found.rate_constant, rate_constant)
    and is_within(1e-3, found.fouling_resistance, added)
}

fn accepts_a_steady_flux(quantity: Quantity) -> Bool {
  run = plant.run_of(quantity, count, 0.0, seconds => {
    initial_flux * if quantity == :flux { 1.0 } else { seconds }
  })

  analysis = fouling.analyze(run)
  analysis.fits.all(fit => fit.is_accepted()) and analysis.choice?.support == :inconclusive
}

fn main() {
  for quantity in Quantity.all {
    if not finds_the_law(quantity) { panic("a long run's law wasn't found") }
    if not accepts_a_steady_flux(quantity) { panic("a long steady run wasn't accepted") }
  }
}
