// Rounding doesn't turn a steady flow into a rising one, or change a verdict on exact readings.

import random
import /fouling { Quantity, Run, SingleLaw, analyze }
import /src/bench
import ./helpers { Spare, either_way, solution_of }

table Severity | value: F64 {
  steady       | 0.0
  slight       | 1e-6
  clear        | 2.0
}

// Returns volumes from 0, each of which is the one before plus a step.
fn summed(step: F64, count: Size) -> List<F64> {
  var volumes: List<F64> = [0.0]
  for at in 1..count { volumes.push(volumes[at - 1] + step) }
  volumes
}

test "a steady flux supports no mechanism over another" {
  readings = List.filled_by(each(4..40), i => 0.1 * F64(i))
  expect analyze(bench.run_of(:volume, readings)).choice?.support == :inconclusive
  expect analyze(bench.run_of(:flux, readings.map(_ => 0.1))).choice?.support == :inconclusive
}

test "a steady liter a minute on a plant's totalizer isn't called a rising flux" {
  volumes = [12_345.6, 12_345.601, 12_345.602, 12_345.603, 12_345.604, 12_345.605, 12_345.606]
  for each_fit in analyze(bench.run_of(:volume, volumes)).fits {
    expect each_fit.rejection is none and each_fit.solution?.rate_constant.value == 0.0
  }
}

test "a day of one liter a minute, added up second by second, is steady and not rising" {
  set_time_limit(120s)
  volumes = summed(1e-3 / 60.0, 86_401)
  analysis = analyze(Run { ..bench.run_of(:volume, volumes, seconds_apart: 1), area_m2: 1.0 })
  expect analysis.fits.all(each_fit => each_fit.is_accepted())
  expect analysis.choice?.mechanism == :complete_blocking
  expect analysis.choice?.support == :inconclusive
}

test "a flux that really rises by a billionth over a day is rejected" {
  set_time_limit(120s)
  volumes = List.filled_by(86_401, i => F64(i) * (1e-3 / 60.0) * (1.0 + 1e-9 * F64(i) / 172_800.0))
  analysis = analyze(Run { ..bench.run_of(:volume, volumes, seconds_apart: 1), area_m2: 1.0 })
  expect analysis.fits.all(each_fit => each_fit.rejection == :negative_rate_constant)
}

test "a perfect steady curve gives way to a closer one that falls, but not to one that rises" {
  change = each(-2e-12, 2e-12)
  fluxes = List.filled_by(31, i => 2e-4 * (1.0 + change * F64(i) / 30.0))
  analysis = analyze(bench.run_of(:flux, fluxes))
  expect analysis.fits.all(each_fit => each_fit.is_accepted())
  expect analysis.choice?.mechanism == :complete_blocking
  expect analysis.choice?.support == :inconclusive

  constants = SingleLaw.all.map(law => solution_of(analysis, law.mechanism).rate_constant.value)
  if change < 0.0 {
    expect constants.all(constant => constant > 0.0)
    expect bench.is_close(constants[0], 1.11e-15, 0.01)
  } else {
    expect constants.all(constant => constant == 0.0)
  }
}

// The oldest totalizers here have steps that are down at a float's last digit.
test "every single law is accepted if the steady curve is perfect, and none if the rise is real" (
  quantity: Quantity,
  spare: Spare,
  is_old: Bool,
  seed: Int,
) {
  var rng = random.new(seed)
  count = quantity.parameter_count + spare
  earlier_total = if is_old and quantity == :volume { (10.0).pow(15.5 * rng.float()) } else { 0.0 }
  rise = either_way(edit rng, -1.5, 2.0) * (4e-16 * earlier_total).clamp(1e-12, 0.005)
  measured = bench.run_of(quantity, List.filled_by(count, i => {
    t = F64(i) / F64(count - 1)
    2e-4 * if quantity == :flux { 1.0 + rise * t } else { earlier_total + t + rise * t * t / 2.0 }
  }))

  // Right at the floor, the package and the bench may round to different sides.
  floors =
    (bench.least_squares_of_steady(measured) / F64(count)).sqrt() / bench.scatter_floor(measured)
  for each_fit in analyze(measured).fits {
    if floors < 0.999 { expect each_fit.is_accepted() }
    if floors > 1.001 and rise > 0.0 { expect each_fit.rejection == :negative_rate_constant }
  }
}

// At a slight severity, the laws' curves differ by less than a perfect fit's residuals, so they
// tie.
test "where a totalizer starts doesn't change the verdict on exact readings" (
  source: SingleLaw,
  severity: Severity,
  spare: Spare,
  seed: Int,
) {
  var rng = random.new(seed)
  earlier_total = (10.0).pow(6.0 * rng.float() - 2.0)
  var measured = bench.curve(source, severity.value).run(:volume, 3 + spare)
  for edit point in measured.points {
    // The formulas of the bench lose digits when there's hardly any fouling.
    t = F64(point.time_ms) / 3.6e6
    if severity != :clear { point.reading = 1e-3 * t * (1.0 - 0.5 * severity.value * t) }
  }

  from_zero = analyze(measured)
  for edit point in measured.points { point.reading += earlier_total }
  shifted = analyze(measured)
  expect shifted.fits.map(each_fit => each_fit.rejection)
    == from_zero.fits.map(each_fit => each_fit.rejection)
  expect shifted.choice?.mechanism == from_zero.choice?.mechanism
  expect shifted.choice?.support == from_zero.choice?.support
}
