// A law's best curve for a run, in the run's own units.

import math
import ./gauss_newton { Problem, Sample, Sloped }
import ./laws { Mechanism, SingleLaw }
import ./least_squares { LeastSquares }
import ./run { Run }

// Residuals that are a smaller fraction of the readings than this are rounding, and all score the
// same. Otherwise a perfect fit would score minus infinity, and luck would rank two of them.
const smallest_scatter = 1e-12

// The standard error is infinite if the run doesn't determine the value.
pub data Estimate { value: F64, standard_error: F64 }

// "Initial" means at the run's first timestamp.
pub data Solution {
  // The pressure divided by the viscosity and the initial flux, in 1/m.
  resistance: Estimate,
  // This is in the mechanism's `rate_unit`.
  rate_constant: Estimate,
  // In m/s. It's the same parameter as the resistance, in another form.
  initial_flux: Estimate,
  // In m³. Only a run of volumes has one.
  initial_volume: Estimate?,
  // Each reading less the curve's value for it, in the reading's unit.
  residuals: List<F64>,
  // Schwarz's criterion, n ln(RSS / n) + p ln n. Lower is better, among fits of the same run.
  score: F64,
  // How much each residual repeats the one before it, from 0 for fresh errors to nearly 1.
  drift: F64,
  // This is a blocking law that has under a tenth of its initial flux left at the second point.
  missed_start: Bool,
  // The number of points less the number of parameters.
  degrees_of_freedom: Size,
  has_converged: Bool,
}

// The search sees each time as a fraction of `seconds`, and each reading as `zero` plus a multiple
// of `reading`. So it behaves the same for a test cell and for a plant.
data Scale { seconds: F64, zero: F64, reading: F64 }

pub fn solve(run: Run, law: SingleLaw) -> Solution {
  require run.points.size > run.quantity.parameter_count

  claim result.has_shape_of(run) and result.has_possible_warnings(law.mechanism)

  scale = Scale.of(run)
  samples = scale.samples(run)
  minimum = Problem { law, quantity: run.quantity, samples, rounding: scale.rounding() }.minimize()

  count = F64(samples.size)
  degrees_of_freedom = samples.size - run.quantity.parameter_count
  squares = minimum.squares()
  scatter = (squares / count).sqrt()
  floor = max(smallest_scatter, scale.rounding())
  errors = Errors {
    linearized: minimum.linearized,
    of_reading: (squares / F64(degrees_of_freedom)).sqrt(),
  }

  fitted = minimum.read_forward(law)
  flux_unit = match run.quantity {
    :flux => scale.reading
    :volume => scale.reading / scale.seconds / run.area_m2
  }

  Solution {
    resistance: errors.estimate(
      1.0 / fitted.flux,
      run.pressure_pa / run.viscosity_pa_s / flux_unit,
    ),
    rate_constant: errors.estimate(
      fitted.decline / fitted.flux.powi(law.flux_power),
      1.0 / scale.seconds / flux_unit.powi(law.flux_power),
    ),
    initial_flux: errors.estimate(fitted.flux, flux_unit),
    initial_volume: match run.quantity {
      :flux => none
      :volume => errors.estimate(fitted.volume + scale.zero / scale.reading, scale.reading)
    },
    residuals: minimum.residuals.map(residual => residual * scale.reading),
    score: 2.0 * count * (max(scatter, floor).ln() + scale.reading.ln())
      + F64(run.quantity.parameter_count) * count.ln(),
    drift: if scatter <= floor { 0.0 } else { drift_of(minimum.residuals) },
    missed_start: misses_start(law, fitted.decline.v * samples[1].time),
    degrees_of_freedom,
    has_converged: minimum.has_converged,
  }
}

// Give this the scaled residuals. In the readings' own unit, a float may not hold their squares.
fn drift_of(residuals: [F64]) -> F64 {
  require residuals.size > 0

  neighbors = math.dot(residuals[..residuals.size - 1], residuals[1..])
  correlation = neighbors / math.dot(residuals, residuals)
  if correlation > 0.0 { correlation } else { 0.0 }
}

// `fouling` is the curve's at the second point. A blocking law that has done nearly all of its work
// by then may only be chasing a wild first reading.
fn misses_start(law: SingleLaw, fouling: F64) -> Bool {
  match law {
    :complete_blocking | :standard_blocking | :intermediate_blocking =>
      laws.flux(law, fouling) < 0.1
    // A thick slurry really does lose its flux that fast.
    :cake_filtration => false
  }
}

fn Scale.of(run: Run) -> Scale {
  require run.points.size > 0

  zero = match run.quantity {
    :flux => 0.0
    :volume => run.points[0].reading
  }

  var largest = 0.0
  for point in run.points { largest = max(largest, (point.reading - zero).abs()) }
  Scale {
    seconds: seconds_between(run.points[0].time_ms, run.points[run.points.size - 1].time_ms),
    zero,
    // If nothing flowed, any unit will do.
    reading: if largest == 0.0 { 1.0 } else { largest },
  }
}

// Taking away a totalizer's zero doesn't bring back the digits that it cost each reading. This
// allows for a reading that was rounded a few times, as when its unit was converted.
fn Scale.rounding(self) -> F64 { 2.0 * F64.epsilon() * (@zero / @reading).abs() }

fn Scale.samples(self, run: Run) -> List<Sample> {
  require run.points.size > 0

  start_ms = run.points[0].time_ms
  run.points.map(point => Sample {
    time: seconds_between(start_ms, point.time_ms) / @seconds,
    reading: (point.reading - @zero) / @reading,
  })
}

// The difference is taken before it's rounded, so a late clock loses no milliseconds.
fn seconds_between(from_ms: Int, to_ms: Int) -> F64 { F64(i128(to_ms) - i128(from_ms)) / 1000.0 }

// How the scatter of the readings carries over to the parameters.
data Errors { linearized: LeastSquares<3>, of_reading: F64 }

// Converts a function of the scaled parameters to a real unit, with its standard error.
fn Errors.estimate(self, scaled: Sloped, unit: F64) -> Estimate {
  per_reading = @linearized.standard_error(scaled.d)
  error = if per_reading == F64.infinity() { per_reading } else { per_reading * @of_reading * unit }
  value = scaled.v * unit

  // A value that's too small for a float mustn't pass for zero, since it may be negative.
  has_vanished = value == 0.0 and scaled.v != 0.0
  Estimate { value: if has_vanished { F64.nan() } else { value }, standard_error: error }
}

// Says that a solution accounts for every point, and for the parameters that its run has.
pub spec fn Solution.has_shape_of(self, run: Run) -> Bool {
  @residuals.size == run.points.size and match run.quantity {
    :flux => @degrees_of_freedom == run.points.size - 2 and @initial_volume is none
    :volume => @degrees_of_freedom == run.points.size - 3 and @initial_volume is not none
  }
}

// A negative drift would add to the support, and a cake never misses the start.
pub spec fn Solution.has_possible_warnings(self, law: Mechanism) -> Bool {
  @drift >= 0.0 and not (law == :cake_filtration and @missed_start)
}
