// Fits the combined laws to runs of 10,000 points in a built program.

import fouling { Point, Quantity, Run }
import random

const count = 10_000
const initial_flux = 2e-4
const plugging = 1e-4
const cake = 25_000.0
const clean_resistance = 4.5e11

// Returns a reading of complete-cake on one square meter.
fn reading_at(quantity: Quantity, seconds: F64) -> F64 {
  decline = cake * initial_flux * initial_flux
  growth = (1.0 + 2.0 * decline * seconds).sqrt()
  open = (-plugging * (growth - 1.0) / decline).exp()
  match quantity {
    :flux => initial_flux * open / growth
    :volume => initial_flux * (1.0 - open) / plugging
  }
}

fn run_of(quantity: Quantity) -> Run {
  var rng = random.new(1)
  noise = 0.001 * reading_at(quantity, F64(count))
  points = List.filled_by(count, i => Point {
    time_ms: i * 1000,
    reading: reading_at(quantity, F64(i)) + noise * rng.normal(),
  })

  Run { quantity, points, area_m2: 1.0, pressure_pa: 1e5, combined_laws: true }
}

fn finds_the_law(quantity: Quantity) -> Bool {
  analysis = fouling.analyze(Run { ..run_of(quantity), clean_resistance_per_m: clean_resistance })
  chosen = analysis.choice else return false
  found = analysis.fits[Int(chosen.mechanism)].solution else return false
  added = 1e5 / 1.002e-3 / reading_at(:flux, F64(count - 1)) - clean_resistance
  chosen.mechanism == :complete_cake
    and chosen.support == :strong
    and chosen.mixture_support?.support == :strong
    and found.rate_constant.value.is_near(plugging, 0.01 * plugging)
    and found.second_rate_constant is some(second)
    and second.value.is_near(cake, 0.01 * cake)
    and found.fouling_resistance is some(reported)
    and reported.value.is_near(added, 0.01 * added)
}

// The closest curves are then limits, which the search is slowest to reach.
fn doubts_a_missing_first_volume() -> Bool {
  var run = run_of(:volume)
  for edit point in run.points[1..] { point.reading += 100.0 }
  chosen = fouling.analyze(run).choice else return true
  chosen.support == :inconclusive
    and (chosen.mixture_support?.support else :inconclusive) == :inconclusive
}

fn main() {
  for quantity in Quantity.all {
    if not finds_the_law(quantity) { panic("a long run's combined law wasn't found") }
  }

  if not doubts_a_missing_first_volume() { panic("a missing first volume was trusted") }
}
