// Fits the combined laws to runs of 10,000 points in a built program.

import fouling { Quantity, Run }
import ./plant { initial_flux, is_within }

const count = 10_000
const plugging = 1e-4
const cake = 25_000.0

// Returns a reading of complete-cake on one square meter.
fn reading_at(quantity: Quantity, seconds: F64) -> F64 {
  decline = cake * initial_flux * initial_flux
  growth = (1.0 + 2.0 * decline * seconds).sqrt()
  open = (-plugging * (growth - 1.0) / decline).exp()
  match quantity {
    :flux => initial_flux * open / growth
    :volume => initial_flux * (1.0 - open) / plugging
  }
}

fn noisy_run(quantity: Quantity) -> Run {
  run = plant.run_of(quantity, count, 0.001, seconds => reading_at(quantity, seconds))
  Run { ..run, combined_laws: true }
}

fn finds_the_law(quantity: Quantity) -> Bool {
  (chosen, found) = plant.strong_choice(noisy_run(quantity)) else return false
  added = plant.fouling_resistance_at(reading_at(:flux, F64(count - 1)))
  chosen.mechanism == :complete_cake
    and chosen.mixture_support?.support == :strong
    and is_within(0.01, found.rate_constant, plugging)
    and is_within(0.01, found.second_rate_constant, cake)
    and is_within(0.01, found.fouling_resistance, added)
}

// The closest curves are then limits, which the search is slowest to reach.
fn doubts_a_missing_first_volume() -> Bool {
  var run = Run { ..noisy_run(:volume), clean_resistance_per_m: none }
  for edit point in run.points[1..] { point.reading += 100.0 }
  chosen = fouling.analyze(run).choice else return true
  chosen.support == :inconclusive
    and (chosen.mixture_support?.support else :inconclusive) == :inconclusive
}

fn main() {
  for quantity in Quantity.all {
    if not finds_the_law(quantity) { panic("a long run's combined law wasn't found") }
  }

  if not doubts_a_missing_first_volume() { panic("a missing first volume was trusted") }
}
