// The runs that tests of several rules share, and short ways to read an analysis.

import random
import /fouling {
  Analysis, Choice, Estimate, Mechanism, Quantity, Run, SingleLaw, Solution, analyze,
}
import /src/bench

// How many more points a run has than a single law has parameters.
pub type Spare = Int where 1 <= it <= 30

// Returns the curve of a single law that starts at 2e-4 m/s.
pub fn with_constant(law: SingleLaw, rate_constant: F64) -> bench.Curve {
  bench.Curve { ..bench.curve(law, 1.0), rate_constant }
}

pub fn complete_cake(plugging: F64, cake: F64) -> bench.Pair {
  bench.Pair {
    first: with_constant(:complete_blocking, plugging),
    second: with_constant(:cake_filtration, cake),
  }
}

pub table typical_constant(law: SingleLaw) -> F64 {
  :complete_blocking     => 5e-4
  :standard_blocking     => 2.0
  :intermediate_blocking => 3.0
  :cake_filtration       => 25_000.0
}

// Returns exact readings of any of the eight laws, with its typical constants.
pub fn typical_run(law: Mechanism, quantity: Quantity, count: Size, seconds_apart: Int) -> Run {
  first = with_constant(law.first, typical_constant(law.first))
  times_ms = List.filled_by(count, i => i * seconds_apart * 1000)
  part = law.second else return first.run_at(quantity, times_ms)
  second = with_constant(part, typical_constant(part))
  bench.Pair { first, second }.run_at(quantity, times_ms)
}

// Returns an hour of fluxes that are too high and too low in turn, by 1% of the initial flux.
pub fn zigzag_run(flux_at: fn(F64) -> F64) -> Run {
  fluxes = List.filled_by(121, i => flux_at(30.0 * F64(i)) + 2e-6 * (-1.0).powi(i))
  bench.run_of(:flux, fluxes, seconds_apart: 30)
}

// Draws a combined law, and severities for its parts that range from slight to overwhelming.
pub fn random_pair(edit rng: random.Rng) -> bench.Pair {
  (_, first, second) = bench.pairs[rng.below(4)]
  bench.Pair {
    first: bench.curve(first, (10.0).pow(3.5 * rng.float() - 2.0)),
    second: bench.curve(second, (10.0).pow(5.0 * rng.float() - 2.0)),
  }
}

// The last reading may have been taken during a backwash, and a loose wire gives only noise. A
// logger writes 0 when it has no reading, which is far from the others if a totalizer is old.
pub type Trouble =
  | no_trouble
  | last_reading_jumps
  | only_noise
  | coarse_meter
  | first_reading_missing
  | last_reading_missing

pub fn poor_run(
  quantity: Quantity,
  spare: Spare,
  trouble: Trouble,
  edit rng: random.Rng,
  reading_at: fn(F64) -> F64,
) -> Run {
  count = quantity.parameter_count + spare
  var times_ms = List<Int>(), next_ms = 0
  for _ in 0..count {
    times_ms.push(next_ms)
    next_ms += (1 + rng.below(9)) * (10).pow(2 + rng.below(4))
  }

  var readings = times_ms.map(time_ms => reading_at(F64(time_ms) / 1000.0))
  largest = max(readings[0], readings[count - 1])
  earlier_total = largest * (10.0).pow(6.0 * rng.float() - 1.0)
  for at, edit reading in readings {
    reading += 0.01 * largest * rng.normal()
    is_last = at == count - 1
    match trouble {
      :no_trouble => {}
      :last_reading_jumps => if is_last { reading += 4.0 * largest * rng.float() }
      :only_noise => reading = largest * rng.normal()
      :coarse_meter => reading = (3.0 * reading / largest).round() * largest / 3.0
      :first_reading_missing => reading = if at == 0 { 0.0 } else { reading + earlier_total }
      :last_reading_missing => reading = if is_last { 0.0 } else { reading + earlier_total }
    }
  }

  bench.run_at(quantity, times_ms, readings)
}

// Returns 1 or -1 times a power of ten, whose exponent is drawn evenly from a range.
pub fn either_way(edit rng: random.Rng, low: F64, high: F64) -> F64 {
  sign = if rng.below(2) == 0 { 1.0 } else { -1.0 }
  sign * (10.0).pow(low + (high - low) * rng.float())
}

pub fn with_clean(measured: Run, resistance: F64 = 4.5e11) -> Run {
  Run { ..measured, clean_resistance_per_m: resistance }
}

pub fn analyze_combined(measured: Run) -> Analysis {
  analyze(Run { ..measured, combined_laws: true })
}

pub fn choice_of(analysis: Analysis) -> Choice { analysis.choice else panic("no law was accepted") }

pub fn lead_of(chosen: Choice) -> F64 { chosen.rival?.lead else panic("the choice has no rival") }

pub fn solution_of(analysis: Analysis, law: Mechanism) -> Solution {
  analysis.fits[Int(law)].solution else panic("the run has too few points")
}

pub fn fouling_of(analysis: Analysis, law: Mechanism) -> Estimate {
  solution_of(analysis, law).fouling_resistance else panic("the run gives no clean resistance")
}
