// A law's best curve for a run, in the run's own units.

import math
import extra/dual { Dual }
import ./laws { Mechanism, SingleLaw }
import ./run { Run }
import ./search/combined
import ./search/curves { Problem, Sample, sum_of_squares }
import ./search/least_squares { LeastSquares }
import ./search/single
import ./search/tolerance

// The standard error is infinite if the run doesn't determine the value.
pub data Estimate { value: F64, standard_error: F64 }

// "Initial" means at the run's first timestamp.
pub data Solution {
  // The pressure divided by the viscosity and the initial flux, in 1/m.
  resistance: Estimate,
  // The curve's total resistance at the last timestamp less the run's clean resistance, in 1/m.
  // Only a run that gives a clean resistance has one. If it's too large for a float, both it and
  // its standard error are infinite.
  fouling_resistance: Estimate? = none,
  // This is in the mechanism's `rate_unit`. In a combined law, it's the first part's.
  rate_constant: Estimate,
  // This is in the mechanism's `second_rate_unit`. Only a combined law has one.
  second_rate_constant: Estimate? = none,
  // The first part's share of the fouling at the last point, from 0 to 1. Only a combined law has
  // one.
  plugging_share: F64? = none,
  // In m/s. It's the same parameter as the resistance, in another form.
  initial_flux: Estimate,
  // In m³. Only a run of volumes has one.
  initial_volume: Estimate?,
  // Each reading less the curve's value for it, in the reading's unit.
  residuals: List<F64>,
  // The root mean square of the residuals.
  scatter: F64,
  // Schwarz's criterion, n ln(RSS / n) + p ln n. Lower is better, among fits of the same run.
  score: F64,
  // How much each residual repeats the one before it, from 0 for fresh errors to nearly 1.
  drift: F64,
  // This is a blocking or combined law that has under a tenth of its initial flux left at the
  // second point.
  missed_start: Bool,
  // The number of points less the number of parameters.
  degrees_of_freedom: Size,
  has_converged: Bool,
}

// The search sees each time as a fraction of `seconds`, and each reading as `zero` plus a multiple
// of `reading`. So it behaves the same for a test cell and for a plant.
data Scale { seconds: F64, zero: F64, reading: F64 }

// What a search found, in scaled units. Each number has its derivatives over the n parameters.
data Curve<n> {
  flux: Dual<F64, n>,
  final_flux: Dual<F64, n>,
  volume: Dual<F64, n>,
  first: Part<n>,
  second: Part<n>?,
  plugging_share: F64?,
  residuals: List<F64>,
  linearized: LeastSquares<n>,
  has_converged: Bool,
  missed_start: Bool,
}

data Part<n> { law: SingleLaw, decline: Dual<F64, n> }

pub fn solve(run: Run, mechanism: Mechanism) -> Solution {
  require run.points.size >= laws.points_needed(mechanism, run.quantity)

  claim result.has_shape_of(run, mechanism.is_combined())
    and result.has_possible_warnings(mechanism)

  scale = Scale.of(run)
  quantity = run.quantity
  samples = scale.samples(run)
  reading_rounding = scale.reading_rounding()
  parameter_count = laws.parameter_count(mechanism, quantity)
  match mechanism.second {
    none => {
      problem = Problem { law: mechanism.first, quantity, samples, reading_rounding }
      single_curve(problem).in_units_of(run, scale, parameter_count)
    }
    some(second) => {
      problem = combined.Problem {
        first: mechanism.first,
        second,
        quantity,
        samples,
        reading_rounding,
      }

      combined_curve(problem).in_units_of(run, scale, parameter_count)
    }
  }
}

fn single_curve(problem: Problem) -> Curve<3> {
  require problem.samples.size > problem.quantity.parameter_count and problem.direction == :forward

  law = problem.law
  minimum = single.minimize(problem)
  fitted = minimum.read_forward(law)
  Curve {
    flux: fitted.flux,
    final_flux: minimum.final_flux(law),
    volume: fitted.volume,
    first: Part { law, decline: fitted.decline },
    second: none,
    plugging_share: none,
    residuals: take minimum.residuals,
    linearized: minimum.linearized,
    has_converged: minimum.has_converged,
    missed_start: can_miss_start(law)
      and misses_start(laws.flux(law, fitted.decline.v * problem.samples[1].time)),
  }
}

fn combined_curve(problem: combined.Problem) -> Curve<4> {
  require problem.samples.size > problem.quantity.combined_parameter_count()

  minimum = problem.minimize()
  fitted = minimum.parameters.as_variables()
  Curve {
    flux: fitted.flux,
    final_flux: fitted.flux * problem.fraction_left(fitted, 1.0),
    volume: fitted.volume,
    first: Part { law: problem.first, decline: fitted.plugging },
    second: Part { law: problem.second, decline: fitted.slowing },
    plugging_share: problem.plugging_share(minimum.parameters),
    residuals: take minimum.residuals,
    linearized: minimum.linearized,
    has_converged: minimum.has_converged,
    missed_start: misses_start(problem.fraction_left(minimum.parameters, problem.samples[1].time)),
  }
}

fn Curve.in_units_of(self, run: Run, scale: Scale, parameter_count: Size) -> Solution {
  require @residuals.size > parameter_count

  count = F64(@residuals.size)
  degrees_of_freedom = @residuals.size - parameter_count
  squares = sum_of_squares(@residuals)
  scatter = (squares / count).sqrt()
  floor = scale.perfect_scatter()
  errors = Errors {
    linearized: @linearized,
    of_reading: (squares / F64(degrees_of_freedom)).sqrt(),
  }

  flux_unit = match run.quantity {
    :flux => scale.reading
    :volume => scale.reading / scale.seconds / run.area_m2
  }

  resistance_unit = run.pressure_pa / run.viscosity_pa_s / flux_unit
  Solution {
    resistance: errors.estimate(1.0 / @flux, resistance_unit),
    fouling_resistance: run.clean_resistance_per_m.map(
      clean => errors.fouling_resistance(@final_flux, resistance_unit, clean, floor)
    ),
    rate_constant: errors.rate_constant(@first, @flux, flux_unit, scale.seconds),
    second_rate_constant: @second.map(
      part => errors.rate_constant(part, @flux, flux_unit, scale.seconds)
    ),
    plugging_share: @plugging_share,
    initial_flux: errors.estimate(@flux, flux_unit),
    initial_volume: match run.quantity {
      :flux => none
      :volume => errors.estimate(@volume + scale.zero / scale.reading, scale.reading)
    },
    residuals: @residuals.map(residual => residual * scale.reading),
    scatter: scatter * scale.reading,
    score: 2.0 * count * (max(scatter, floor).ln() + scale.reading.ln())
      + F64(parameter_count) * count.ln(),
    drift: if scatter <= floor { 0.0 } else { drift_of(@residuals) },
    missed_start: @missed_start,
    degrees_of_freedom,
    has_converged: @has_converged,
  }
}

// Returns the scatter under which a run's fits are perfect, in the readings' unit.
pub fn scatter_floor(run: Run) -> F64 {
  require run.points.size > 0

  scale = Scale.of(run)
  scale.perfect_scatter() * scale.reading
}

// Give this the scaled residuals. In the readings' own unit, a float may not hold their squares.
fn drift_of(residuals: [F64]) -> F64 {
  require residuals.size > 0

  neighbors = math.dot(residuals[..residuals.size - 1], residuals[1..])
  correlation = neighbors / math.dot(residuals, residuals)
  if correlation > 0.0 { correlation } else { 0.0 }
}

// `fraction_left` is of the curve's initial flux, at the second point. A blocking law that has done
// nearly all of its work by then may only be chasing a wild first reading.
fn misses_start(fraction_left: F64) -> Bool { fraction_left < 0.1 }

fn can_miss_start(law: SingleLaw) -> Bool {
  match law {
    :complete_blocking | :standard_blocking | :intermediate_blocking => true
    // A thick slurry really does lose its flux that fast.
    :cake_filtration => false
  }
}

fn Scale.of(run: Run) -> Scale {
  require run.points.size > 0

  zero = match run.quantity {
    :flux => 0.0
    :volume => run.points[0].reading
  }

  var largest = 0.0
  for point in run.points { largest = max(largest, (point.reading - zero).abs()) }
  Scale {
    seconds: seconds_between(run.points[0].time_ms, run.points[run.points.size - 1].time_ms),
    zero,
    // If nothing flowed, any unit will do.
    reading: if largest == 0.0 { 1.0 } else { largest },
  }
}

// Taking away a totalizer's zero doesn't bring back the digits that it cost each reading. This
// allows for a reading that was rounded a few times, as when its unit was converted.
fn Scale.reading_rounding(self) -> F64 { 2.0 * F64.epsilon() * (@zero / @reading).abs() }

fn Scale.perfect_scatter(self) -> F64 { tolerance.perfect_scatter(@reading_rounding()) }

fn Scale.samples(self, run: Run) -> List<Sample> {
  require run.points.size > 0

  start_ms = run.points[0].time_ms
  run.points.map(point => Sample {
    time: seconds_between(start_ms, point.time_ms) / @seconds,
    reading: (point.reading - @zero) / @reading,
  })
}

// The difference is taken before it's rounded, so a late clock loses no milliseconds.
fn seconds_between(from_ms: Int, to_ms: Int) -> F64 { F64(i128(to_ms) - i128(from_ms)) / 1000.0 }

// How the scatter of the readings carries over to the parameters.
data Errors<n> { linearized: LeastSquares<n>, of_reading: F64 }

// Converts a function of the scaled parameters to a real unit, with its standard error.
fn Errors.estimate(self, scaled: Dual<F64, n>, unit: F64) -> Estimate {
  per_reading = @linearized.standard_error(scaled.d)
  error = if per_reading == F64.infinity() { per_reading } else { per_reading * @of_reading * unit }
  value = scaled.v * unit

  // A value that's too small for a float mustn't pass for zero, since it may be negative.
  has_vanished = value == 0.0 and scaled.v != 0.0
  Estimate { value: if has_vanished { F64.nan() } else { value }, standard_error: error }
}

// `floor` is the fraction of a resistance that may be only rounding.
fn Errors.fouling_resistance(
  self,
  final_flux: Dual<F64, n>,
  unit: F64,
  clean: F64,
  floor: F64,
) -> Estimate {
  size = final_flux.v.abs()
  if not (unit / size).is_finite() {
    return Estimate { value: unit / final_flux.v, standard_error: F64.infinity() }
  }

  // A plugged membrane's flux can be too small to square, so its size is moved into the unit.
  total = @estimate(1.0 / (final_flux / size), unit / size)
  added = total.value - clean

  // Rounding mustn't give a membrane that stayed clean a negative resistance.
  Estimate { ..total, value: if added.abs() <= floor * clean { 0.0 } else { added } }
}

fn Errors.rate_constant(
  self,
  part: Part<n>,
  flux: Dual<F64, n>,
  flux_unit: F64,
  seconds: F64,
) -> Estimate {
  power = part.law.flux_power
  @estimate(part.decline / flux.powi(power), 1.0 / seconds / flux_unit.powi(power))
}

// Says that a solution accounts for every point, and for the parameters that its run and its law
// have.
pub spec fn Solution.has_shape_of(self, run: Run, is_combined: Bool) -> Bool {
  parameter_count = run.points.size - @degrees_of_freedom
  @residuals.size == run.points.size
    and (@fouling_resistance is not none) == (run.clean_resistance_per_m is not none)
    and (@second_rate_constant is not none) == is_combined
    and (@plugging_share is not none) == is_combined
    and match run.quantity {
      :flux => parameter_count == (if is_combined { 3 } else { 2 }) and @initial_volume is none
      :volume =>
        parameter_count == (if is_combined { 4 } else { 3 }) and @initial_volume is not none
    }
}

// A negative drift would add to the support, and a cake never misses the start.
pub spec fn Solution.has_possible_warnings(self, law: Mechanism) -> Bool {
  @drift >= 0.0 and not (law == :cake_filtration and @missed_start)
}

// Says that two solutions are the same in all but their fouling resistance.
pub spec fn Solution.has_curve_of(self, other: Solution) -> Bool {
  identical(self, Solution { ..other, fouling_resistance: @fouling_resistance })
}

// The search never sees the clean resistance, since the scale and the samples don't depend on it.
pub proof fn clean_resistance_changes_no_curve(run: Run, clean: F64?, law: Mechanism) {
  require run.points.size >= laws.points_needed(law, run.quantity)

  spec other = Run { ..run, clean_resistance_per_m: clean }
  claim if solve(run, law) returns found {
    if solve(other, law) returns again { again.has_curve_of(found) }
  }

  prove identical(Scale.of(other), Scale.of(run))
  prove identical(Scale.of(run).samples(other), Scale.of(run).samples(run))
}
