// A simulated test cell, and a plain model of a fit. It uses the published formulas in SI units,
// and shares no arithmetic with the package.

import math
import random
import ./laws { Mechanism, SingleLaw }
import ./run { Point, Quantity, Run }

// This is README.md's test cell.
pub const area_m2 = 13.4e-4
pub const pressure_pa = 1e5
pub const viscosity_pa_s = 1.002e-3

// Returns a run on the test cell. Every other way to make a run goes through this one.
pub fn run_at(quantity: Quantity, times_ms: [Int], readings: [F64]) -> Run {
  require times_ms.size == readings.size

  points = List.filled_by(readings.size, i => Point { time_ms: times_ms[i], reading: readings[i] })
  Run { quantity, points, area_m2, pressure_pa }
}

// Returns a run whose readings are evenly spaced.
pub fn run_of(quantity: Quantity, readings: [F64], seconds_apart: Int = 60) -> Run {
  run_at(quantity, List.filled_by(readings.size, i => i * seconds_apart * 1000), readings)
}

pub fn from_seconds(times: [Int]) -> List<Int> { times.map(time => time * 1000) }

pub fn from_milliliters(volumes: [F64]) -> List<F64> { volumes.map(volume => volume * 1e-6) }

pub fn from_liters_per_m2_hour(fluxes: [F64]) -> List<F64> { fluxes.map(flux => flux / 3.6e6) }

// Returns README.md's first example, which is a cake.
pub fn river_run() -> Run {
  milliliters = [0.0, 66.6, 117.8, 160.7, 198.9, 233.1, 264.8, 293.9, 321.5]
  run_of(:volume, from_milliliters(milliliters), seconds_apart: 300)
}

// Returns README.md's example of combined laws, before it asks for them.
pub fn mixed_run() -> Run {
  milliliters = [
    0.0, 69.1, 123.4, 168.8, 208.1, 242.9, 274.2, 302.7, 328.9, 353.2, 375.8, 397.0, 416.9,
  ]

  run_of(:volume, from_milliliters(milliliters), seconds_apart: 300)
}

pub data Curve { law: SingleLaw, resistance: F64, rate_constant: F64, initial_volume: F64 = 0.0 }

// Returns a curve that starts at 2e-4 m/s. At a severity of 1, its first slope would take it to
// zero in an hour.
pub fn curve(law: SingleLaw, severity: F64) -> Curve {
  flux = 2e-4
  rate_constant = severity / 3600.0 / match law {
    :complete_blocking => 1.0
    :standard_blocking | :intermediate_blocking => flux
    :cake_filtration => flux * flux
  }

  Curve { law, resistance: pressure_pa / (viscosity_pa_s * flux), rate_constant }
}

// Returns a curve whose flux falls to a fraction of its start in an hour.
pub fn curve_falling_to(law: SingleLaw, fraction: F64) -> Curve {
  severity = match law {
    :complete_blocking => -fraction.ln()
    :standard_blocking => 2.0 * (1.0 / fraction.sqrt() - 1.0)
    :intermediate_blocking => 1.0 / fraction - 1.0
    :cake_filtration => (1.0 / fraction.powi(2) - 1.0) / 2.0
  }

  curve(law, severity)
}

pub fn Curve.reading(self, quantity: Quantity, t: F64) -> F64 {
  j = pressure_pa / (viscosity_pa_s * @resistance)
  k = @rate_constant
  match quantity {
    :flux => match @law {
      :complete_blocking => j * (-k * t).exp()
      :standard_blocking => j / (1.0 + k * j * t / 2.0).powi(2)
      :intermediate_blocking => j / (1.0 + k * j * t)
      :cake_filtration => j / (1.0 + 2.0 * k * j * j * t).sqrt()
    }
    :volume => @initial_volume
      + area_m2 * match @law {
        :complete_blocking => j / k * (1.0 - (-k * t).exp())
        :standard_blocking => j * t / (1.0 + k * j * t / 2.0)
        :intermediate_blocking => (1.0 + k * j * t).ln() / k
        :cake_filtration => ((1.0 + 2.0 * k * j * j * t).sqrt() - 1.0) / (k * j)
      }
  }
}

// Returns readings that are spread over an hour.
pub fn Curve.run(self, quantity: Quantity, count: Size = 61) -> Run {
  @run_at(quantity, over_an_hour(count))
}

fn over_an_hour(count: Size) -> List<Int> {
  List.filled_by(count, i => i * 3_600_000 / max(count - 1, 1))
}

pub fn Curve.run_at(self, quantity: Quantity, times_ms: [Int]) -> Run {
  run_at(quantity, times_ms, times_ms.map(time_ms => @reading(quantity, F64(time_ms) / 1000.0)))
}

pub fn Curve.residuals(self, run: Run) -> List<F64> {
  run.points.map(point => point.reading - @reading(run.quantity, F64(point.time_ms) / 1000.0))
}

pub fn Curve.squares(self, run: Run) -> F64 { @residuals(run).sum(residual => residual * residual) }

// A combined law's curve. Its two parts have the same resistance.
pub data Pair { first: Curve, second: Curve }

// Each combined law, with its two parts.
pub const pairs: List<(Mechanism, SingleLaw, SingleLaw)> = [
  (:complete_standard, :complete_blocking, :standard_blocking),
  (:intermediate_standard, :intermediate_blocking, :standard_blocking),
  (:complete_cake, :complete_blocking, :cake_filtration),
  (:intermediate_cake, :intermediate_blocking, :cake_filtration),
]

pub fn Pair.reading(self, quantity: Quantity, t: F64) -> F64 {
  j = @first.reading(:flux, 0.0)
  u = @second.reading(:volume, t) / area_m2 / j
  match quantity {
    :flux => @first.reading(:flux, u) * @second.reading(:flux, t) / j
    :volume => @first.reading(:volume, u)
  }
}

// Returns readings that are spread over an hour.
pub fn Pair.run(self, quantity: Quantity, count: Size = 61) -> Run {
  @run_at(quantity, over_an_hour(count))
}

pub fn Pair.run_at(self, quantity: Quantity, times_ms: [Int]) -> Run {
  run_at(quantity, times_ms, times_ms.map(time_ms => @reading(quantity, F64(time_ms) / 1000.0)))
}

pub fn Pair.residuals(self, run: Run) -> List<F64> {
  run.points.map(point => point.reading - @reading(run.quantity, F64(point.time_ms) / 1000.0))
}

// Adds normal noise, whose standard deviation is a fraction of the largest reading.
pub fn with_noise(take run: Run, fraction: F64, seed: Int) -> Run {
  var noisy = take run, rng = random.new(seed), largest = 0.0
  for point in noisy.points { largest = max(largest, point.reading.abs()) }
  for edit point in noisy.points { point.reading += fraction * largest * rng.normal() }
  noisy
}

// Sums a run's volumes again from a flow meter, whose error is normal and a fraction of each step.
pub fn with_summed_noise(run: Run, fraction: F64, seed: Int) -> Run {
  var noisy = copy run, rng = random.new(seed)
  for at in 1..run.points.size {
    step = run.points[at].reading - run.points[at - 1].reading
    noisy.points[at].reading = noisy.points[at - 1].reading + step * (1.0 + fraction * rng.normal())
  }

  noisy
}

// Returns readings that are as hard to fit as any. As its rate constant changes, a law's readings
// trace a bent line. These lie `inward` radii of that bend from a curve, and `along` radii beside
// it. Near its center, at 1 and 0, many curves are almost equally close. Past it there are several
// minima, and far outside it there's a sharp one.
pub fn Curve.run_near_bend(
  self,
  quantity: Quantity,
  times_ms: [Int],
  inward: F64,
  along: F64,
) -> Run {
  [slower, exact, faster] = [0.999, 1.0, 1.001].map(factor => {
    nudged = Curve { ..self, rate_constant: factor * @rate_constant }
    readings = times_ms.map(time_ms => nudged.reading(quantity, F64(time_ms) / 1000.0))
    if quantity == :volume { centered(readings) } else { readings }
  }) else panic("there are three factors")

  count = times_ms.size
  tangent = apart_from(exact, List.filled_by(count, i => (faster[i] - slower[i]) / 2.0))
  second_differences = List.filled_by(count, i => faster[i] - 2.0 * exact[i] + slower[i])
  bend = apart_from(tangent, apart_from(exact, second_differences))
  ratio = (math.dot(tangent, tangent) / math.dot(bend, bend)).sqrt()
  run_at(quantity, times_ms, List.filled_by(count, i => {
    exact[i] + ratio * (inward * ratio * bend[i] + along * tangent[i])
  }))
}

// Returns what's left of `ys` after the closest multiple of `xs` is taken away.
fn apart_from(xs: [F64], ys: [F64]) -> List<F64> {
  slope = math.dot(xs, ys) / math.dot(xs, xs)
  List.filled_by(ys.size, i => ys[i] - slope * xs[i])
}

pub fn is_close(a: F64, b: F64, fraction: F64) -> Bool { (a - b).abs() <= fraction * b.abs() }

// Returns the scatter at which a fit is perfect, by README.md.
pub fn scatter_floor(run: Run) -> F64 {
  zero = if run.quantity == :volume { run.points[0].reading } else { 0.0 }
  var floor = (-51.0).exp2() * zero.abs()
  for point in run.points { floor = max(floor, 1e-12 * (point.reading - zero).abs()) }
  floor
}

// Returns the drift of a fit's residuals, by README.md's formula.
pub fn drift(run: Run, residuals: [F64]) -> F64 {
  floor = scatter_floor(run)
  squares = residuals.sum(residual => residual * residual)
  if squares <= F64(residuals.size) * floor * floor { return 0.0 }

  var products = 0.0
  for at in 1..residuals.size { products += residuals[at - 1] * residuals[at] }
  max(products / squares, 0.0)
}

// Returns the least sum of squares of any curve on a fine grid of those that fall or rise, over a
// run that starts at 0.
pub fn least_squares_by_search(run: Run, law: SingleLaw) -> F64 {
  seconds = run.points.map(point => F64(point.time_ms) / 1000.0)
  last = seconds[seconds.size - 1]
  seconds_left = seconds.map(t => last - t)
  var least = F64.infinity()
  for step in 0..=480 {
    speed = (10.0).pow(F64(step) / 40.0 - 3.0)

    // Three laws have a pole, which these come ever closer to. The fourth would overflow.
    rise = match law {
      :complete_blocking => -min(speed, 256.0)
      :standard_blocking => -speed / (1.0 + speed / 2.0)
      :intermediate_blocking => -speed / (1.0 + speed)
      :cake_filtration => -speed / (1.0 + speed * 2.0)
    }

    // A falling curve that's read from the run's end rises too, and never overflows.
    for (severity, times) in [(speed, seconds), (rise, seconds), (speed, seconds_left)] {
      shape = curve(law, severity * 3600.0 / last)
      values = times.map(t => shape.reading(run.quantity, t))
      least = least.min_ignoring_nan(squares_with_shape(run, values))
    }

    // This volume is ln(1 + K J t), which goes on changing shape after K J is too large for a
    // float.
    if law == :intermediate_blocking and run.quantity == :volume {
      for times in [seconds, seconds_left] {
        values = times.map(t => if t == 0.0 { 0.0 } else { 50.0 + speed + t.ln() })
        least = least.min_ignoring_nan(squares_with_shape(run, values))
      }
    }
  }

  least
}

pub fn least_squares_of_steady(run: Run) -> F64 {
  first = run.points[0].reading
  match run.quantity {
    :flux => centered(run.points.map(point => point.reading - first)).sum(rest => rest * rest)
    :volume => unexplained(
      centered(run.points.map(point => F64(point.time_ms))),
      centered(run.points.map(point => point.reading - first)),
    )
  }
}

// Returns the least sum of squares of a law's limits, in which all of the fall comes at once at the
// start, or all of the rise at the end. The run starts at 0.
pub fn least_squares_of_limit(run: Run, law: SingleLaw) -> F64 {
  seconds = run.points.map(point => F64(point.time_ms) / 1000.0)
  last = seconds[seconds.size - 1]
  var least = F64.infinity()
  for times in [seconds.map(t => t / last), seconds.map(t => (last - t) / last)] {
    jump = times.map(t => if t == 0.0 { 1.0 } else { 0.0 })
    is_cake_volume = law == :cake_filtration and run.quantity == :volume
    least = min(
      least,
      squares_with_shape(run, if is_cake_volume { times.map(t => t.sqrt()) } else { jump }),
    )

    // NOTES.md counts these as the limit from a severity of 1e100 on. The closest has the size of
    // jump that a straight-line fit gives, if that's large enough.
    if law == :intermediate_blocking and run.quantity == :volume {
      growth = times.map(t => (1e100 * t).log1p())
      least = min(least, squares_with_shape(run, growth))
      readings = centered(run.points.map(point => point.reading))
      own_growth = apart_from(centered(jump), centered(growth))
      own_jump = apart_from(centered(growth), centered(jump))
      if math.dot(own_growth, readings) * math.dot(own_jump, readings) < 0.0 {
        least = min(least, unexplained(own_growth, apart_from(centered(jump), readings)))
      }
    }
  }

  least
}

// Returns the least sum of squares that's found for a combined law, over a run that starts at 0. It
// tries a grid of the second part's severities, with a grid of the first part's for each.
pub fn least_squares_of_pair(run: Run, first: SingleLaw, second: SingleLaw) -> F64 {
  seconds = run.points.map(point => F64(point.time_ms) / 1000.0)
  last = seconds[seconds.size - 1]
  least_by_severity(slowing => {
    slower = curve(second, slowing * 3600.0 / last)
    slowed_last = slower.reading(:volume, last) / area_m2 / slower.reading(:flux, 0.0)
    least_by_severity(plugging => {
      shape = Pair { first: curve(first, plugging * 3600.0 / slowed_last), second: slower }
      squares_with_shape(run, seconds.map(t => shape.reading(run.quantity, t)))
    })
  })
}

// Tries severities from 0.001 to 10 million, and closes in on the best of them.
fn least_by_severity(squares_at: fn(F64) -> F64) -> F64 {
  var least = F64.infinity(), best = 0.0
  for step in -24..=56 {
    squares = squares_at((10.0).pow(F64(step) / 8.0))
    if squares < least {
      least = squares
      best = F64(step) / 8.0
    }
  }

  for halvings in 4..20 {
    for exponent in [best - (0.5).powi(halvings), best + (0.5).powi(halvings)] {
      squares = squares_at((10.0).pow(exponent))
      if squares < least {
        least = squares
        best = exponent
      }
    }
  }

  least
}

// Once a curve's shape is fixed, its height and its zero come from a straight-line fit.
fn squares_with_shape(run: Run, values: [F64]) -> F64 {
  readings = run.points.map(point => point.reading)
  match run.quantity {
    :flux => unexplained(values, readings)
    :volume => unexplained(centered(values), centered(readings))
  }
}

fn centered(values: [F64]) -> List<F64> {
  mean = values.sum() / F64(values.size)
  values.map(value => value - mean)
}

fn unexplained(xs: [F64], ys: [F64]) -> F64 {
  slope = math.dot(xs, ys) / math.dot(xs, xs)
  math.sum_of_pairs(xs, ys, (x, y) => (y - slope * x).powi(2))
}
