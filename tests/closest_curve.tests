// A fit is its law's closest curve, and is only called not converged if its limit is as close.

import math
import random
import /fouling { Fit, Mechanism, Quantity, Run, SingleLaw, Solution, analyze }
import /src/bench
import /src/fit
import ./helpers {
  Spare, Trouble, analyze_combined, choice_of, either_way, fouling_of, lead_of, poor_run,
  random_pair, solution_of, with_clean,
}

// A rejected fit counts too, since its score can decide the support for another.
fn expect_no_closer_curve(measured: Run) {
  for each_fit in analyze(measured).fits { expect_closest_curve(measured, each_fit) }
}

fn expect_closest_curve(measured: Run, single: Fit) {
  found = single.solution else return
  law = single.mechanism.first
  squares = found.residuals.sum(residual => residual * residual)

  // An exact fit is left with rounding, which another curve may have less of. Nor does the search
  // go after a gain in scatter that's under a hundredth of the score's floor.
  least_gain = 0.01 * bench.scatter_floor(measured)
  rounding = 1e-26 * measured.points.sum(point => point.reading * point.reading)
    + 2.0 * F64(measured.points.size) * found.scatter * least_gain
  expect squares <= bench.least_squares_by_search(measured, law) * (1.0 + 1e-9) + rounding

  // A law is only called not converged if its limit is as close, and only accepted if it's not.
  limit = bench.least_squares_of_limit(measured, law)
  if single.rejection == :not_converged { expect limit <= squares * (1.0 + 1e-9) + rounding }
  if single.is_accepted() { expect squares < limit }
}

fn high_start(first: F64, rest: F64, count: Size) -> Run {
  fluxes = List.filled_by(count, i => if i == 0 { first } else { rest })
  bench.run_of(:flux, bench.from_liters_per_m2_hour(fluxes))
}

// This goes by the residuals, and not by the scatter that the package works out from them.
fn expect_sound_combined_fits(measured: Run) {
  analysis = analyze_combined(measured)
  rounding = 1e-12 * measured.points.sum(point => point.reading * point.reading).sqrt()
  for each_fit in analysis.fits[4..] {
    law = each_fit.mechanism
    second = law.second else panic("the last four laws are combined")
    found = solution_of(analysis, law)
    least = bench.least_squares_of_pair(measured, law.first, second)
    expect distance(found) <= least.sqrt() * (1.0 + 1e-9) + rounding
    if not each_fit.is_accepted() { continue }
    expect found.rate_constant.value > 0.0 and (found.second_rate_constant?.value else 0.0) > 0.0
    expect distance(found) < distance(solution_of(analysis, law.first.mechanism))
    expect distance(found) < distance(solution_of(analysis, second.mechanism))
  }
}

fn distance(found: Solution) -> F64 { math.dot(found.residuals, found.residuals).sqrt() }

test "no curve that a plain search finds is closer than a law's fit" (
  source: SingleLaw,
  quantity: Quantity,
  spare: Spare,
  seed: Int,
) {
  var rng = random.new(seed)
  truth = bench.curve(source, (10.0).pow(5.0 * rng.float() - 2.0))
  noise = (10.0).pow(3.0 * rng.float() - 4.0)
  measured = bench.with_noise(truth.run(quantity, quantity.parameter_count + spare), noise, seed)
  expect_no_closer_curve(measured)
}

test "a fit is its law's closest curve when the timestamps are uneven, or the readings are poor" (
  source: SingleLaw,
  quantity: Quantity,
  spare: Spare,
  trouble: Trouble,
  seed: Int,
) {
  var rng = random.new(seed)
  truth = bench.curve(source, (10.0).pow(4.0 * rng.float() - 1.0))
  expect_no_closer_curve(
    poor_run(quantity, spare, trouble, edit rng, t => truth.reading(quantity, t))
  )
}

test "a fit is its law's closest curve when a descent ends within rounding of its limit" {
  times_ms = [
    0, 20_000, 22_000, 22_800, 72_800, 572_800, 581_800, 611_800, 651_800, 652_100, 654_100,
    654_400, 654_500, 659_500, 959_500, 1_659_500,
  ]

  readings = [
    1.5117837241513998, 1.5117900773390822, 1.5117910183803702, 1.5117907705048406,
    1.5117983473749141, 1.5118021991177413, 1.5118021747614878, 1.5118018164463025,
    1.5118017213740433, 1.5118018615324076, 1.5118020183429273, 1.5118019895625587,
    1.5118020632579685, 1.5118019059811725, 1.5118016365473896, 0.0,
  ]

  expect_no_closer_curve(bench.run_at(:volume, times_ms, readings))
}

// The closest curve may then do nearly all of its rising or falling within that one gap.
test "a fit is its law's closest curve when a wild end reading is a moment from its neighbor" (
  source: SingleLaw,
  quantity: Quantity,
  spare: Spare,
  is_last: Bool,
  seed: Int,
) {
  var rng = random.new(seed)
  truth = bench.curve(source, (10.0).pow(3.0 * rng.float() - 1.0))
  count = quantity.parameter_count + spare
  var measured = bench.with_noise(truth.run(quantity, count), 0.01, seed)
  largest = max(measured.points[0].reading, measured.points[count - 1].reading)
  gap_ms = (10).pow(rng.below(5))
  if is_last {
    measured.points[count - 2].time_ms = 3_600_000 - gap_ms
  } else {
    measured.points[1].time_ms = gap_ms
  }

  measured.points[if is_last { count - 1 } else { 0 }].reading += 3.0 * largest * rng.normal()
  expect_no_closer_curve(measured)
}

// A burst of readings and a few late ones each call for their own rate constant, which gives a law
// its tightest bends.
test "a law gets the closest of several minima, however near or narrow they are" {
  set_time_limit(120s)
  law = each(SingleLaw.all)
  quantity = each(Quantity.all)
  var rng = random.new(each(0..150))
  burst = 2 + rng.below(4)
  gap_ms = (10).pow(1 + rng.below(5))
  times_ms = List.filled_by(burst + 2 + rng.below(3), i => if i < burst {
    i * gap_ms
  } else {
    (i - burst + 1) * 600_000
  })

  truth = bench.curve(law, (10.0).pow(2.0 * rng.float()))
  inward = 1.0 + (10.0).pow(2.5 * rng.float() - 1.5)
  measured =
    truth.run_near_bend(quantity, times_ms, inward, inward * either_way(edit rng, -2.0, 0.0))
  expect_closest_curve(measured, fit.single_fit(measured, law))
}

test "four quick readings and two late ones get complete blocking's closer curve" {
  times_ms = bench.from_seconds([0, 1, 2, 3, 600, 1200])
  fluxes = bench.from_liters_per_m2_hour([719.5, 710.3, 700.2, 690.7, 11.2, 0.1])
  measured = bench.run_at(:flux, times_ms, fluxes)
  analysis = analyze(with_clean(measured))
  found = solution_of(analysis, :complete_blocking)
  expect found.rate_constant.value.is_near(0.007489, 0.0000005)
  expect found.initial_flux.value.is_near(1.98102e-4, 0.000005e-4)
  expect found.score.is_near(-160.345, 0.0005)
  expect fouling_of(analysis, :complete_blocking).value.is_near(4.03e15, 0.005e15)
  chosen = choice_of(analysis)
  expect chosen.mechanism == :complete_blocking and chosen.support == :inconclusive
  expect chosen.rival?.mechanism == :standard_blocking and lead_of(chosen).is_near(0.112, 0.0005)
}

test "three quick readings and three that are hours later get complete blocking's closer curve" {
  times_ms = bench.from_seconds([0, 1, 2, 3600, 7200, 10_800])
  fluxes = bench.from_liters_per_m2_hour([720.6, 718.3, 715.8, 2.1, 0.1, 0.4])
  analysis = analyze(bench.run_at(:flux, times_ms, fluxes))
  found = solution_of(analysis, :complete_blocking)
  expect found.rate_constant.value.is_near(0.001658, 0.0000005)
  expect found.score.is_near(-181.406, 0.0005)
  expect analysis.choice?.mechanism == :complete_blocking and analysis.choice?.support == :moderate
}

test "a law gets its one best curve and converges, however flat or sharp the minimum is" {
  set_time_limit(120s)
  law = each(SingleLaw.all)
  quantity = each(Quantity.all)
  var rng = random.new(each(0..100))
  times_ms = List.filled_by(5 + rng.below(8), i => i * 300_000)
  truth = bench.curve(law, (10.0).pow(2.5 * rng.float() - 1.0))
  inward = if rng.below(4) == 0 {
    -1000.0 * rng.float()
  } else {
    1.0 + either_way(edit rng, -4.0, -1.0)
  }

  measured = truth.run_near_bend(quantity, times_ms, inward, either_way(edit rng, -6.0, -2.0))
  expect_closest_curve(measured, fit.single_fit(measured, law))
}

test "a cake is chosen for one high flux and 39 low ones, though many cakes are nearly as close" {
  analysis = analyze(high_start(720.0, 182.0, 40))
  chosen = choice_of(analysis)
  expect chosen.mechanism == :cake_filtration and chosen.support == :inconclusive
  expect chosen.score.is_near(-852.440, 0.0005) and lead_of(chosen).is_near(2.273, 0.0005)
  found = solution_of(analysis, :cake_filtration)
  expect found.initial_flux.value.is_near(1.162e-4, 0.0005e-4)
  expect found.rate_constant.value.is_near(1.87e5, 0.005e5)

  for rest in [181.0, 183.0] {
    expect analyze(high_start(720.0, rest, 40)).choice?.mechanism == :cake_filtration
  }
}

test "intermediate blocking is accepted where its best curve is barely closer than a steady one" {
  fluxes = bench.from_liters_per_m2_hour([500.0, 200.0, 0.0, 300.0, 100.0, 500.0])
  analysis = analyze(bench.run_of(:flux, fluxes))
  expect analysis.fits[Int(Mechanism.intermediate_blocking)].is_accepted()
  found = solution_of(analysis, :intermediate_blocking)
  expect found.rate_constant.value.is_near(15.9, 0.05) and found.score.is_near(-114.7011, 0.00005)
  expect analysis.choice?.mechanism == :cake_filtration
  expect analysis.choice?.support == :inconclusive
}

test "a falling curve isn't accepted when the law's closest curve is a rising one" {
  analysis = analyze(bench.run_of(:flux, [1.0, 0.2, 0.1, 0.1, 0.1, 0.1, 0.1, 1.05]))
  expect analysis.fits.all(each_fit => each_fit.rejection == :negative_rate_constant)
  expect analysis.choice is none
}

test "a backwash in the last second of an hour's cake isn't taken for complete blocking" {
  var measured = bench.curve(:cake_filtration, 2.0).run(:flux, 3601)
  measured.points[3600].reading = 40.0 * measured.points[0].reading
  analysis = analyze(measured)
  expect analysis.choice is none
  expect analysis.fits.all(each_fit => each_fit.rejection == :negative_rate_constant)
}

test "a rising curve isn't lost when the search for it overflows" {
  times_ms = [
    0, 50_000, 90_000, 90_200, 490_200, 990_200, 1_890_200, 1_960_200, 1_961_100, 1_961_600,
    1_962_600,
  ]

  readings = [
    -2.536e-7, 1.3636e-5, 1.9614e-5, 1.9791e-5, 3.6514e-5, 4.0442e-5, 4.2461e-5, 4.1304e-5,
    4.2272e-5, 4.1993e-5, 1.51013e-4,
  ]

  expect analyze(bench.run_at(:volume, times_ms, readings)).choice is none
}

// Each rising curve then has a falling mirror image that's just as close. The middle of the run is
// at the levels where the steady curve gives way to those two.
test "a flow that reads the same backward gets its closest curve, and never the rising one" {
  set_time_limit(120s)
  quantity = each(Quantity.all)
  count = each(3, 4, 5, 8)
  middle = 0.005 * F64(each(30..130))
  readings = match quantity {
    :flux => List.filled_by(count, i => if i == 0 or i == count - 1 { 1.0 } else { middle })
    :volume =>
      List.filled_by(count + 1, i => F64(i) - (1.0 - middle) * F64((i - 1).clamp(0, count - 2)))
  }

  measured = bench.run_of(quantity, readings.map(reading => 2e-4 * reading))
  for each_fit in analyze(measured).fits {
    expect_closest_curve(measured, each_fit)
    expect each_fit.rejection != :negative_rate_constant
  }
}

test "fluxes that read the same backward get a falling cake, which is closer than a steady one" {
  fluxes = bench.from_liters_per_m2_hour([720.0, 288.0, 288.0, 720.0])
  analysis = analyze(bench.run_of(:flux, fluxes))
  found = solution_of(analysis, :cake_filtration)
  expect found.rate_constant.value.is_near(6.38e4, 0.005e4)
  expect found.initial_flux.value.is_near(1.563e-4, 0.0005e-4)
  expect found.score.is_near(-74.9989, 0.00005)
  expect analysis.choice?.mechanism == :cake_filtration
  expect analysis.choice?.support == :inconclusive
}

test "the falling curve counts even if rounding lets the search for its mirror image go further" {
  half = [
    2e-4, 2.3425313814728323e-5, 2.176050417006379e-5, 1.2231649293128922e-5, 1.5240006194680466e-5,
    2.0314298082970605e-5,
  ]
  readings = half[..] + half.reversed()
  seconds = [0, 81, 143, 263, 364, 521, 641, 798, 899, 1019, 1081, 1162]
  expect analyze(bench.run_at(:flux, bench.from_seconds(seconds), readings)).fits[0].is_accepted()
}

// The plain search is slow, so these two draw a fixed number of runs.
test "a combined fit is its law's closest curve, and is only accepted if it beats both parts" {
  set_time_limit(120s)
  var rng = random.new(each(0..40))
  quantity = each(Quantity.all)
  exact = random_pair(edit rng).run(quantity, quantity.parameter_count + 2 + rng.below(20))
  expect_sound_combined_fits(
    bench.with_noise(exact, (10.0).pow(5.0 * rng.float() - 6.0), rng.below(1000))
  )
}

test "a combined fit is closest, and has to beat both parts, on uneven or poor readings" {
  set_time_limit(120s)
  var rng = random.new(each(0..8))
  quantity = each(Quantity.all)
  truth = random_pair(edit rng)
  spare = 2 + rng.below(20)
  expect_sound_combined_fits(
    poor_run(quantity, spare, each(Trouble.all), edit rng, t => truth.reading(quantity, t))
  )
}

// By itself, each part does best with no flux at all after the first point.
test "a combined fit is found where its cake is far too fast for the timestamps to follow" {
  times_ms = [0, 500, 700, 200_700, 290_700, 293_700, 363_700, 364_400, 373_400, 374_000]
  readings = [
    2.79307e-4, -2.68189e-4, 3.28045e-4, -1.62572e-4, -1.92880e-4, 1.90004e-4, -5.101e-6, 6.9946e-5,
    1.53092e-4, -2.41767e-4,
  ]

  expect_sound_combined_fits(bench.run_at(:flux, times_ms, readings))
}
