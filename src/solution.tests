import random
import ./bench { Curve, Pair, is_close }
import ./run { Quantity }

fn curve_of(law: SingleLaw, solution: Solution) -> Curve {
  Curve {
    law,
    resistance: solution.resistance.value,
    rate_constant: solution.rate_constant.value,
    initial_volume: solution.initial_volume?.value else 0.0,
  }
}

test "an exact run gives back its resistance and rate constant" {
  law = each(SingleLaw.all)
  quantity = each(Quantity.all)
  truth = bench.curve(law, each(0.05, 2.0, 40.0))
  solution = solve(truth.run(quantity), law.mechanism)
  expect solution.has_converged and solution.score.is_finite()
  expect is_close(solution.resistance.value, truth.resistance, 1e-9)
  expect is_close(solution.rate_constant.value, truth.rate_constant, 1e-8)
  expect is_close(solution.initial_flux.value, 2e-4, 1e-9)
  expect (solution.initial_volume is none) == (quantity == :flux)
}

test "the residuals and the score are those of the reported curve" (
  source: SingleLaw,
  law: SingleLaw,
  quantity: Quantity,
  seed: Int,
) {
  run = bench.with_noise(bench.curve(source, 2.0).run(quantity), 0.005, seed)
  solution = solve(run, law.mechanism)
  reported = curve_of(law, solution)
  expect solution.residuals.size == 61
  for at, residual in reported.residuals(run) {
    expect solution.residuals[at].is_near(residual, 1e-15)
  }

  expect is_close(solution.scatter, (reported.squares(run) / 61.0).sqrt(), 1e-9)
  penalty = (61.0).ln() * if quantity == :flux { 2.0 } else { 3.0 }
  expect solution.score.is_near(61.0 * (reported.squares(run) / 61.0).ln() + penalty, 1e-8)
}

test "a perfect fit scores as if its residuals were 1e-12 of the largest flux or change in volume" {
  law = each(SingleLaw.all)
  (run, largest, penalty) = each(
    (bench.run_of(:flux, [3e-4, 3e-4, 3e-4, 3e-4, 3e-4]), 3e-4, 2.0 * (5.0).ln()),
    (bench.run_of(:volume, [100.0, 102.0, 104.0, 106.0, 108.0]), 8.0, 3.0 * (5.0).ln()),
  )
  expect solve(run, law.mechanism).score
    .is_near(5.0 * (1e-12 * largest).powi(2).ln() + penalty, 1e-9)
}

test "on an old totalizer, a perfect fit scores as if its residuals were 2⁻⁵¹ of the first volume" {
  run = bench.run_of(:volume, List.filled_by(5, i => 1e6 + F64(i)))
  expected = 5.0 * (1e6 * (-51.0).exp2()).powi(2).ln() + 3.0 * (5.0).ln()
  expect solve(run, each(SingleLaw.all).mechanism).score.is_near(expected, 1e-9)
}

test "residuals that are just over 1e-12 of the largest flux count in full" {
  law = each(SingleLaw.all)
  var run = bench.curve(law, 2.0).run(:flux)
  for at, edit point in run.points {
    point.reading += 2e-4 * if at % 2 == 0 { 2e-12 } else { -2e-12 }
  }

  expect solve(run, law.mechanism).score
    .is_near(61.0 * (2e-4 * 2e-12).powi(2).ln() + 2.0 * (61.0).ln(), 0.2)
}

test "standard errors match the scatter of repeated runs" {
  law = each(SingleLaw.all)
  quantity = each(Quantity.all)
  truth = bench.curve(law, 2.0)

  // With so few points, an error that ignored the fitted parameters would be 15% to 30% too small.
  exact = Run { ..truth.run(quantity, 7), clean_resistance_per_m: 4.5e11 }
  solutions =
    List.filled_by(600, seed => solve(bench.with_noise(exact, 0.002, seed), law.mechanism))
  expect matches_scatter(solutions.map(found => found.resistance), truth.resistance)
  expect matches_scatter(solutions.map(found => found.rate_constant), truth.rate_constant)
  expect matches_scatter(solutions.map(found => found.initial_flux), 2e-4)
  expect matches_scatter(
    solutions.filter_map(found => found.fouling_resistance),
    resistance_at(truth.reading(:flux, 3600.0)) - 4.5e11,
  )
  if quantity == :volume {
    expect matches_scatter(solutions.filter_map(found => found.initial_volume), 0.0)
  }
}

fn matches_scatter(estimates: [Estimate], truth: F64) -> Bool {
  reported = estimates.sum(estimate => estimate.standard_error.powi(2)).sqrt()
  actual = estimates.sum(estimate => (estimate.value - truth).powi(2)).sqrt()
  is_close(reported, actual, 0.1)
}

test "neither the clock nor the totalizer has to start at zero" {
  law = each(SingleLaw.all)
  start_ms = each(1_800_000_000_000, Int.min_value(), Int.max_value() - 3_600_000)
  truth = Curve { ..bench.curve(law, 2.0), initial_volume: 75.0 }
  var run = truth.run(:volume)
  for edit point in run.points { point.time_ms += start_ms }
  found = curve_of(law, solve(run, law.mechanism))
  expect is_close(found.resistance, truth.resistance, 1e-8)
  expect is_close(found.rate_constant, truth.rate_constant, 1e-8)
  expect is_close(found.initial_volume, 75.0, 1e-14)
}

test "the pressure and the viscosity only scale the resistance" {
  run = bench.with_noise(bench.curve(:cake_filtration, 2.0).run(:volume), 0.005, 1)
  plain = solve(run, :cake_filtration)
  scaled = solve(Run { ..run, pressure_pa: 3e5, viscosity_pa_s: 2.004e-3 }, :cake_filtration)
  expect is_close(scaled.resistance.value, 1.5 * plain.resistance.value, 1e-14)
  expect Solution { ..scaled, resistance: plain.resistance } == plain
}

test "the area means nothing to a flux, and twice the area passes twice the volume" {
  law = each(SingleLaw.all)
  fluxes = bench.with_noise(bench.curve(law, 2.0).run(:flux), 0.005, 1)
  expect solve(Run { ..fluxes, area_m2: 35.0 }, law.mechanism) == solve(fluxes, law.mechanism)

  volumes = bench.with_noise(bench.curve(law, 2.0).run(:volume), 0.005, 1)
  var doubled = Run { ..volumes, area_m2: 2.0 * volumes.area_m2 }
  for edit point in doubled.points { point.reading *= 2.0 }
  expect solve(doubled, law.mechanism).resistance == solve(volumes, law.mechanism).resistance
  expect solve(doubled, law.mechanism).rate_constant == solve(volumes, law.mechanism).rate_constant
}

// A rejected fit can be the rival, so its score matters too.
test "a backward flow is fitted as closely as the same flow forward, however small it is" {
  law = each(SingleLaw.all)
  var forward = bench.with_noise(bench.curve(law, 2.0).run(each(Quantity.all)), 0.005, 1)
  factor = each(1.0, 1e-20)
  for edit point in forward.points { point.reading *= factor }
  var backward = copy forward
  for edit point in backward.points { point.reading = -point.reading }
  expect solve(backward, law.mechanism).score.is_near(solve(forward, law.mechanism).score, 1e-6)
}

// These were worked out apart from the package, with 60 digits, by normal equations in R and K.
test "a run of volumes has the same results as in another program" {
  (law, resistance, resistance_error, rate, rate_error, score) = each(
    (SingleLaw.complete_blocking, 6.381476e11, 2.190219e10, 4.269814e-4, 3.251517e-5, -224.496200),
    (SingleLaw.standard_blocking, 6.084188e11, 1.841368e10, 3.388753, 0.1448373, -229.441824),
    (SingleLaw.intermediate_blocking, 5.758687e11, 1.389597e10, 4.348521, 0.1612316, -236.592419),
    (SingleLaw.cake_filtration, 4.980998e11, 1.281748e9, 41748.70, 97.76600, -284.999002),
  )
  found = solve(bench.river_run(), law.mechanism)
  expect is_close(found.resistance.value, resistance, 1e-5)
  expect is_close(found.resistance.standard_error, resistance_error, 1e-5)
  expect is_close(found.rate_constant.value, rate, 1e-5)
  expect is_close(found.rate_constant.standard_error, rate_error, 1e-5)
  expect found.score.is_near(score, 1e-5)
}

test "uneven timestamps are fitted, even when the fouling is over in a moment of the run" {
  law = each(SingleLaw.all)
  quantity = each(Quantity.all)
  truth = bench.curve(law, 1e5)
  found =
    solve(truth.run_at(quantity, [0, 1, 10, 30, 100, 1000, 60_000, 86_400_000]), law.mechanism)
  expect found.has_converged
  expect is_close(found.resistance.value, truth.resistance, 1e-6)
  expect is_close(found.rate_constant.value, truth.rate_constant, 1e-6)
}

test "the lower of two minima is found, though its dip is narrow" {
  times_ms = [0, 1235, 570_749, 798_980, 799_342, 1_760_143, 1_761_585, 1_768_022]
  readings = [
    -8.528e-11, 4.741e-7, 1.15334e-5, 1.17019e-5, 1.17009e-5, 1.19401e-5, 1.19401e-5, 1.19424e-5,
  ]

  run = bench.run_at(:volume, times_ms, readings)
  found = curve_of(:complete_blocking, solve(run, :complete_blocking))
  expect found.squares(run) <= bench.least_squares_by_search(run, :complete_blocking)
}

test "the drift is the neighbors' products over all the squares, or 0 if that's negative" {
  expect drift_of([1.0, 1.0, -1.0, -1.0]) == 0.25
  expect drift_of([2.0, 2.0, 2.0, 2.0]) == 0.75
  expect drift_of([1.0, 0.0, 0.0, 1.0]) == 0.0
  expect drift_of([1.0, -1.0, 1.0, -1.0]) == 0.0
}

test "the drift is that of the reported curve's residuals, whatever the time between them" (
  source: SingleLaw,
  law: SingleLaw,
  quantity: Quantity,
  seed: Int,
) {
  var run = bench.with_noise(bench.curve(source, 2.0).run(quantity), 0.005, seed)
  run.points.remove_range(10, 30)
  found = solve(run, law.mechanism)
  expect found.drift.is_near(bench.drift(run, curve_of(law, found).residuals(run)), 1e-9)
}

test "the drift is the same in any unit, even if a float can't hold the residuals' squares" {
  law = each(SingleLaw.all)
  var run = bench.curve(law, 2.0).run(each(Quantity.all))
  for at, edit point in run.points { point.reading *= 1.0 + 0.01 * (0.5 * F64(at)).cos() }
  plain = solve(run, law.mechanism).drift
  unit = each(1e-290, 1e-160, 1e-20, 1e20, 1e160, 1e300)
  for edit point in run.points { point.reading *= unit }
  expect plain > 0.5 and solve(run, law.mechanism).drift.is_near(plain, 1e-6)
}

// The wave's root mean square is about 0.7 of its height. So at 1.2 times the floor, its crests are
// over the floor while the fit is still perfect.
test "a wave in the residuals is only drift if it's over the score's floor" {
  law = each(SingleLaw.all)
  truth = bench.curve(law, 2.0)
  (exact, floor) = each(
    (truth.run(:flux), 1e-12 * 2e-4),
    (truth.run(:volume), 1e-12 * truth.reading(:volume, 3600.0)),
    (Curve { ..truth, initial_volume: 1e4 }.run(:volume), 1e4 * (-51.0).exp2()),
  )
  (height, is_perfect) = each((0.0, true), (1.2, true), (1.7, false))
  var run = copy exact
  for at, edit point in run.points { point.reading += height * floor * (0.5 * F64(at)).cos() }
  drift = solve(run, law.mechanism).drift
  expect if is_perfect { drift == 0.0 } else { drift > 0.7 }
}

test "a blocking law misses the start if it leaves under a tenth of the flux at the second point" {
  law = each(SingleLaw.all)
  quantity = each(Quantity.all)
  (fraction_left, is_under_a_tenth) = each((0.101, false), (0.099, true), (0.001, true))
  truth = bench.curve_falling_to(law, fraction_left)

  // The gaps are uneven, and the clock doesn't start at zero.
  var run = truth.run_at(quantity, bench.from_seconds([0, 3600, 3700, 5000, 9000, 90_000]))
  for edit point in run.points { point.time_ms += 1_800_000_000_000 }
  found = solve(run, law.mechanism)
  expect found.missed_start == (is_under_a_tenth and law != :cake_filtration)
}

// The search reads this curve backward, as one that falls steeply.
test "a steep rise doesn't miss the start" {
  run = bench.run_of(:flux, [1e-8, 1e-6, 1e-4])
  expect not solve(run, each(SingleLaw.all).mechanism).missed_start
}

fn pair_of(first: SingleLaw, second: SingleLaw, solution: Solution) -> Pair {
  rate_constant = solution.second_rate_constant?.value else panic("a pair has two rate constants")
  Pair {
    first: curve_of(first, solution),
    second: Curve { law: second, resistance: solution.resistance.value, rate_constant },
  }
}

test "a combined law's residuals, score, drift and share are those of the reported curve" {
  (law, first, second) = each(bench.pairs)
  quantity = each(Quantity.all)
  truth = Pair {
    first: Curve { ..bench.curve(first, 3.0), initial_volume: 0.01 },
    second: bench.curve(second, 4.0),
  }

  var run = truth.run(quantity)
  for at, edit point in run.points { point.reading += 1e-8 * (0.5 * F64(at)).cos() }
  found = solve(run, law)
  reported = pair_of(first, second, found)
  residuals = reported.residuals(run)
  for at, residual in residuals { expect found.residuals[at].is_near(residual, 1e-15) }

  p = if quantity == :flux { 3 } else { 4 }
  squares = residuals.sum(residual => residual * residual)
  expect found.score.is_near(61.0 * (squares / 61.0).ln() + F64(p) * (61.0).ln(), 1e-6)
  expect found.degrees_of_freedom == 61 - p
    and is_close(found.scatter, (squares / 61.0).sqrt(), 1e-8)
  expect found.drift > 0.5 and found.drift.is_near(bench.drift(run, residuals), 1e-6)

  whole = reported.reading(:flux, 3600.0) / found.initial_flux.value
  slowed = reported.second.reading(:flux, 3600.0) / found.initial_flux.value
  expect found.plugging_share is some(share)
    and share.is_near((whole / slowed).ln() / whole.ln(), 1e-12)
}

test "a combined law's standard errors match the scatter of repeated runs" {
  set_time_limit(120s)
  (law, first, second) = each(bench.pairs)
  truth = Pair { first: bench.curve(first, 3.0), second: bench.curve(second, 4.0) }
  exact = Run { ..truth.run(each(Quantity.all), 7), clean_resistance_per_m: 4.5e11 }
  solutions = List.filled_by(600, seed => solve(bench.with_noise(exact, 1e-6, seed), law))
  expect matches_scatter(solutions.map(found => found.resistance), truth.first.resistance)
  expect matches_scatter(solutions.map(found => found.rate_constant), truth.first.rate_constant)
  expect matches_scatter(
    solutions.filter_map(found => found.second_rate_constant),
    truth.second.rate_constant,
  )
  expect matches_scatter(
    solutions.filter_map(found => found.fouling_resistance),
    resistance_at(truth.reading(:flux, 3600.0)) - 4.5e11,
  )
}

test "the plugging share is 1 with no slowing, and 0 with no plugging or no fouling at all" {
  (law, first, second) = each(bench.pairs)
  (source, severity, share) = each((first, 2.0, 1.0), (second, 2.0, 0.0), (first, -0.3, 0.0))
  run = bench.curve(source, severity).run(each(Quantity.all))
  expect solve(run, law).plugging_share == share
}

test "a combined law misses the start by its whole flux, though neither part takes nine tenths" {
  (law, first, second) = each(bench.pairs)
  (fraction_left, is_under_a_tenth) = each((0.101, false), (0.099, true))
  quantity = each(Quantity.all)
  slower = bench.curve_falling_to(second, 0.3)
  slowed_hours = slower.reading(:volume, 3600.0) / bench.area_m2 / 2e-4 / 3600.0
  plugger = bench.curve_falling_to(first, fraction_left / 0.3)
  truth = Pair {
    first: Curve { ..plugger, rate_constant: plugger.rate_constant / slowed_hours },
    second: slower,
  }

  var run = truth.run_at(quantity, bench.from_seconds([0, 3600, 3700, 5000, 9000, 90_000]))
  for edit point in run.points { point.time_ms += 1_800_000_000_000 }
  found = solve(run, law)
  expect found.missed_start == is_under_a_tenth
}

fn fouling_of(run: Run, law: SingleLaw, clean: F64 = 4.5e11) -> Estimate {
  found = solve(Run { ..run, clean_resistance_per_m: clean }, law.mechanism)
  found.fouling_resistance else panic("the run gives a clean resistance")
}

fn resistance_at(flux: F64) -> F64 { bench.pressure_pa / (bench.viscosity_pa_s * flux) }

test "a membrane that stayed clean has no fouling resistance, even on an old totalizer" {
  flux = each(7e-5, 1e-4, 2e-4, 3e-4)
  earlier_total = each(0.0, 12_345.6)
  volumes = List.filled_by(31, i => earlier_total + flux * bench.area_m2 * 60.0 * F64(i))
  run = each(bench.run_of(:flux, List.filled(31, flux)), bench.run_of(:volume, volumes))
  expect fouling_of(run, each(SingleLaw.all), resistance_at(flux)).value == 0.0
}

test "a fouling resistance that's just over 1e-12 of the clean one counts in full, either way" {
  clean = resistance_at(2e-4) * (1.0 + each(-2e-12, 2e-12))
  found = fouling_of(bench.run_of(:flux, [2e-4, 2e-4, 2e-4]), each(SingleLaw.all), clean)
  expect is_close(found.value, resistance_at(2e-4) - clean, 0.001)
}

test "a last flux that's too small to square still has a fouling resistance and a standard error" {
  run = bench.with_noise(bench.curve(:complete_blocking, 500.0).run(:flux, 1001), 1e-4, 1)
  found = solve(run, :complete_blocking)
  fouling = fouling_of(run, :complete_blocking)
  last_flux = curve_of(:complete_blocking, found).reading(:flux, 3600.0)
  expect is_close(fouling.value, resistance_at(last_flux), 1e-9)

  // The rate constant's error swamps the initial flux's.
  expect is_close(
    fouling.standard_error / fouling.value,
    3600.0 * found.rate_constant.standard_error,
    0.01,
  )
}

test "a last flux that's too small for a float gives an infinite fouling resistance" {
  run = bench.curve(:complete_blocking, each(700.0, 730.0, 900.0)).run(:flux, 1001)
  expect fouling_of(bench.with_noise(run, 1e-4, 1), :complete_blocking)
    == Estimate { value: F64.infinity(), standard_error: F64.infinity() }
}

test "an infinite fouling resistance has an infinite standard error, even with no residuals at all" {
  [final_flux] = Dual.variables([1e-300])
  var linearized = LeastSquares<1>.new(1)
  linearized.add([1.0], 0.0)
  expect Errors { linearized, of_reading: 0.0 }.fouling_resistance(final_flux, 5e11, 4.5e11, 1e-12)
    == Estimate { value: F64.infinity(), standard_error: F64.infinity() }
}

test "a rise that starts from too little flux for a float still has its fouling resistance" {
  run = bench.run_of(:flux, List.filled_by(1001, i => 1e-4 * F64(i - 1000).exp()))
  found = fouling_of(run, :complete_blocking)
  expect is_close(found.value, resistance_at(1e-4) - 4.5e11, 1e-9)
  expect found.standard_error < 1e-9 * found.value
}

fn total_at_end(found: Solution, clean: F64) -> F64 {
  clean + (found.fouling_resistance?.value else panic("the run gives a clean resistance"))
}

test "the fouling and clean resistances add up to the reported curve's total at the last point" (
  source: SingleLaw,
  quantity: Quantity,
  is_rising: Bool,
  seed: Int,
) {
  var rng = random.new(seed)
  severity = if is_rising { -0.45 * rng.float() } else { 5.0 * rng.float() }
  var run = bench.with_noise(bench.curve(source, severity).run(quantity, 13), 0.001, seed)
  run.points.remove_range(3, 7)
  for edit point in run.points { point.time_ms += 1_800_000_000_000 }
  clean = (10.0).pow(10.0 + 3.0 * rng.float())
  run.clean_resistance_per_m = clean

  for law in SingleLaw.all {
    found = solve(run, law.mechanism)
    last_flux = curve_of(law, found).reading(:flux, 3600.0)
    expect is_close(total_at_end(found, clean), resistance_at(last_flux), 1e-9)
  }
}

test "the fouling and clean resistances add up to a combined curve's total at the last point" {
  (law, first, second) = each(bench.pairs)
  truth = Pair {
    first: bench.curve(first, each(0.3, 3.0)),
    second: bench.curve(second, each(0.4, 40.0)),
  }

  run = bench.with_noise(truth.run(each(Quantity.all)), 1e-5, 1)
  found = solve(Run { ..run, clean_resistance_per_m: 4.5e11 }, law)
  last_flux = pair_of(first, second, found).reading(:flux, 3600.0)
  expect is_close(total_at_end(found, 4.5e11), resistance_at(last_flux), 1e-9)
}

test "a combined fit of a backward flow is the mirror image of the forward one" {
  (law, first, second) = each(bench.pairs)
  truth = Pair { first: bench.curve(first, 3.0), second: bench.curve(second, 4.0) }
  var run = bench.with_noise(truth.run(each(Quantity.all)), 1e-4, 1)
  run.clean_resistance_per_m = 4.5e11
  forward = solve(run, law)
  for edit point in run.points { point.reading = -point.reading }
  backward = solve(run, law)
  expect backward.residuals == forward.residuals.map(residual => -residual)
  expect is_close(total_at_end(backward, 4.5e11), -total_at_end(forward, 4.5e11), 1e-12)
  expect backward.fouling_resistance?.standard_error == forward.fouling_resistance?.standard_error
}
