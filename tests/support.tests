// Which single law is chosen, and how its lead, its drift and a missed start grade it.

import math
import random
import /fouling { Choice, Mechanism, Quantity, Run, SingleLaw, Support, analyze }
import /src/bench { river_run }
import ./helpers { Spare, choice_of, lead_of }

// Returns the choice for an hour of fluxes that swing once about a curve, as with the temperature.
fn choice_with_swing(swing: F64, fraction_left: fn(F64) -> F64) -> Choice {
  fluxes = List.filled_by(601, i => {
    t = 6.0 * F64(i)
    2e-4 * fraction_left(t) * (1.0 + swing * (math.tau * t / 3600.0).cos())
  })

  choice_of(analyze(bench.run_of(:flux, fluxes, seconds_apart: 6)))
}

data StrongChoices { right: Int = 0, wrong: Int = 0 }

// Analyzes 400 runs, from the four laws alike, in which the flux falls to a fraction of its start.
fn strong_choices(fraction_left: F64, measure: fn(bench.Curve, Int) -> Run) -> StrongChoices {
  var strong = StrongChoices {}
  for seed in 0..400 {
    law = SingleLaw.all[seed % 4]
    chosen = analyze(measure(bench.curve_falling_to(law, fraction_left), seed)).choice else continue
    expect not chosen.missed_start
    if chosen.support != :strong { continue }
    if chosen.mechanism == law.mechanism { strong.right += 1 } else { strong.wrong += 1 }
  }

  strong
}

fn summed_volumes(truth: bench.Curve, seed: Int) -> Run {
  bench.with_summed_noise(truth.run(:volume, 601), 0.02, seed)
}

test "the law that made a noisy run is chosen, with strong support" (
  law: SingleLaw,
  quantity: Quantity,
  seed: Int,
) {
  analysis = analyze(bench.with_noise(bench.curve(law, 3.0).run(quantity), 0.001, seed))
  expect analysis.fits.map(each_fit => each_fit.mechanism)
    == SingleLaw.all.map(single => single.mechanism)
  expect analysis.choice?.mechanism == law.mechanism and analysis.choice?.support == :strong
}

// The laws' curves differ here by about 1e-9 of the readings.
test "exact readings tell the laws apart, even if there's hardly any fouling" {
  law = each(SingleLaw.all)
  chosen = analyze(bench.curve(law, 3e-4).run(each(Quantity.all))).choice
  expect chosen?.mechanism == law.mechanism and chosen?.support == :strong
}

test "README.md's example has no drift, and strong support" {
  chosen = choice_of(analyze(river_run()))
  expect chosen.mechanism == :cake_filtration and lead_of(chosen).is_near(48.41, 0.005)
  expect chosen.drift == 0.0 and not chosen.missed_start and chosen.support == :strong
  expect chosen.score.is_near(-285.00, 0.005)
}

test "a cake on a membrane with no resistance isn't chosen, and leaves no other law any support" {
  analysis = analyze(bench.run_of(:volume, List.filled_by(each(5, 9, 60), i => F64(i).sqrt())))
  expect analysis.fits[Int(Mechanism.cake_filtration)].rejection == :not_converged
  expect analysis.choice is some(chosen)
    and chosen.rival?.mechanism == :cake_filtration
    and chosen.support == :inconclusive
}

// A logger wrote 0 before it first heard from the totalizer. Intermediate blocking comes closest,
// with an initial flux that's far too large for a float.
test "a jump to the second volume gives no support to a law that another one beats" {
  liters = [0.0, 100_066.6, 100_117.8, 100_160.7, 100_198.9, 100_233.1, 100_264.8, 100_293.9]
  analysis = analyze(bench.run_of(:volume, liters.map(volume => volume * 1e-3)))
  expect analysis.choice is some(chosen)
    and chosen.rival?.mechanism == :intermediate_blocking
    and chosen.support == :inconclusive
}

// This works out README.md's rules again, in SI units, from nothing but the reported curve.
test "a choice's drift, missed start and support follow from its fit, on rough runs too" (
  source: SingleLaw,
  quantity: Quantity,
  spare: Spare,
  has_wild_start: Bool,
  seed: Int,
) {
  var rng = random.new(seed)
  truth = bench.curve(source, (10.0).pow(4.0 * rng.float() - 1.0))
  count = quantity.parameter_count + spare
  var measured = bench.with_summed_noise(truth.run(quantity, count), 0.02, seed)
  if has_wild_start {
    measured.points[0].reading += 3.0 * measured.points[1].reading * rng.normal()
  }

  analysis = analyze(measured)
  chosen = analysis.choice else return
  law = chosen.mechanism.first
  found = analysis.fits[Int(chosen.mechanism)].solution else panic("a chosen fit has a solution")
  fitted = bench.Curve {
    law,
    resistance: found.resistance.value,
    rate_constant: found.rate_constant.value,
  }

  second_flux = fitted.reading(:flux, F64(measured.points[1].time_ms) / 1000.0)
  expect chosen.missed_start
    == (law != :cake_filtration and second_flux < found.initial_flux.value / 10.0)

  drift = bench.drift(measured, found.residuals)
  expect chosen.drift.is_near(drift, 1e-9)
  evidence = lead_of(chosen) * F64(spare) / F64(count) * (1.0 - drift) / (1.0 + drift)
  grade = if chosen.missed_start { 0 } else { [2.0, 6.0, 10.0].count(least => evidence >= least) }
  expect chosen.support == Support.all[grade]
}

test "a first volume of 0 on an old totalizer misses the start, and is inconclusive" {
  var measured = river_run()
  for edit point in measured.points[1..] { point.reading += 0.01 }
  chosen = choice_of(analyze(measured))
  expect chosen.mechanism == :intermediate_blocking and lead_of(chosen).is_near(16.05, 0.005)
  expect chosen.drift.is_near(0.319, 0.0005)
  expect chosen.missed_start and chosen.support == :inconclusive
}

test "exact blocking is inconclusive if it's nine tenths over in the first minute, but no cake is" {
  (law, growth, power, missed_start, support) = each(
    (SingleLaw.intermediate_blocking, 8.0, 1.0, false, Support.strong),
    (SingleLaw.intermediate_blocking, 10.0, 1.0, true, Support.inconclusive),
    (SingleLaw.cake_filtration, 399.0, 0.5, false, Support.strong),
  )
  fluxes = List.filled_by(31, i => 2e-4 / (1.0 + growth * F64(i)).pow(power))
  chosen = choice_of(analyze(bench.run_of(:flux, fluxes)))
  expect chosen.mechanism == law.mechanism and chosen.drift == 0.0
  expect chosen.missed_start == missed_start and chosen.support == support
}

// The law that made these is complete blocking.
test "volumes that were summed from a noisy meter give the wrong law only weak support" {
  milliliters = [
    0.0, 40.0, 78.7, 119.5, 157.2, 193.9, 230.1, 264.8, 298.7, 332.9, 365.6, 398.6, 430.2, 460.2,
    489.9, 519.3, 547.4, 576.2, 604.2, 632.3, 658.9, 685.3, 711.7, 737.6, 762.0,
  ]

  measured = bench.run_of(:volume, bench.from_milliliters(milliliters), seconds_apart: 150)
  chosen = choice_of(analyze(measured))
  expect chosen.mechanism == :intermediate_blocking and lead_of(chosen).is_near(12.07, 0.005)
  expect chosen.drift.is_near(0.339, 0.0005) and chosen.support == :weak
  expect not chosen.missed_start
}

test "a slow swing on slight fouling is inconclusive, though a wrong law leads by far" {
  chosen = choice_with_swing(0.005, t => (-5e-5 * t).exp())
  expect chosen.mechanism == :cake_filtration and lead_of(chosen).is_near(648.5, 0.05)
  expect chosen.drift.is_near(0.9991, 0.00005) and chosen.support == :inconclusive
  expect not chosen.missed_start
}

test "a thick cake keeps strong support through a small swing, and loses a grade to a larger one" {
  (swing, drift, graded, support) =
    each((0.005, 0.9935, 12.36, Support.strong), (0.02, 0.9934, 7.34, Support.moderate))
  chosen = choice_with_swing(swing, t => 1.0 / (1.0 + t / 300.0).sqrt())
  expect chosen.mechanism == :cake_filtration and chosen.support == support
  expect chosen.drift.is_near(drift, 0.00005) and not chosen.missed_start
  evidence = lead_of(chosen) * 599.0 / 601.0 * (1.0 - chosen.drift) / (1.0 + chosen.drift)
  expect evidence.is_near(graded, 0.005)
}

// On the shortest of these runs, the lead alone would give strong support to a wrong law in 8% to
// 19% of cases.
test "luck seldom gives a wrong law strong support, even in a short run" {
  quantity = each(Quantity.all)
  count = quantity.parameter_count + each(1, 2, 3, 10)
  var misled = 0
  for seed in 0..400 {
    law = SingleLaw.all[seed % 4]
    noise = if quantity == :flux { 0.02 } else { 0.002 }
    measured = bench.with_noise(bench.curve(law, 1.0).run(quantity, count), noise, seed)
    chosen = analyze(measured).choice else continue
    if chosen.support == :strong and chosen.mechanism != law.mechanism { misled += 1 }
  }

  expect misled <= 4
}

test "errors that add up seldom give a wrong law strong support, when the fouling is mild" {
  set_time_limit(120s)
  expect strong_choices(5.0 / 6.0, summed_volumes).wrong < 20
}

test "errors that add up still leave the right law strong support, when the fouling is heavy" {
  set_time_limit(120s)
  expect strong_choices(0.3, summed_volumes).right > 380
}

test "independent errors leave the right law strong support" {
  set_time_limit(120s)
  strong = strong_choices(0.5, (truth, seed) => bench.with_noise(truth.run(:flux, 301), 0.01, seed))
  expect strong.right > 380
}
