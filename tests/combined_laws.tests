// What asking for combined laws adds to an analysis, and when it shows a mixture.

import random
import /fouling {
  Analysis, Choice, Mechanism, MixtureSupport, Quantity, Run, SingleLaw, Support, analyze,
}
import /src/bench { mixed_run, river_run }
import ./helpers {
  Spare, analyze_combined, choice_of, complete_cake, lead_of, solution_of, typical_constant,
  typical_run, zigzag_run,
}

fn score_behind(analysis: Analysis, law: Mechanism) -> F64 {
  (analysis.fits[Int(law)].solution?.score else F64.nan()) - (analysis.choice?.score else F64.nan())
}

fn mixture_of(chosen: Choice) -> MixtureSupport {
  chosen.mixture_support else panic("the choice isn't a combined law")
}

// Returns the choices for 400 runs of volumes, from four laws alike, with errors of 0.05 mL.
fn noisy_choices(laws: [Mechanism]) -> List<(Mechanism, Choice)> {
  List.filled_by(400, seed => {
    law = laws[seed % 4]
    var measured = typical_run(law, :volume, 121, 30), rng = random.new(seed)
    for edit point in measured.points { point.reading += 0.05e-6 * rng.normal() }
    (law, choice_of(analyze_combined(measured)))
  })
}

test "asking for combined laws adds their four fits, and leaves the single ones as they were" {
  measured = river_run()
  fits = analyze_combined(measured).fits
  expect fits[..4] == analyze(measured).fits
  expect fits[4..].map(each_fit => each_fit.mechanism)
    == [:complete_standard, :intermediate_standard, :complete_cake, :intermediate_cake]
}

test "a run that's too short for the combined laws gets the choice that it would without them" {
  (measured, needed) = each(
    (bench.run_of(:flux, [2e-4, 1.5e-4, 1.25e-4]), 4),
    (Run { ..river_run(), points: river_run().points[..4] }, 5),
  )
  analysis = analyze_combined(measured)
  expect analysis.fits[4..].all(each_fit => each_fit.rejection == :too_few_points(needed))
  expect analysis.fits[..4] == analyze(measured).fits
  expect analysis.choice is some(chosen) and analyze(measured).choice == chosen
}

test "no combined law adds anything to a rising flux, so there's still no choice" {
  fluxes = List.filled_by(31, i => 2e-4 * (1.0 + 60.0 * F64(i) / 18_000.0))
  analysis = analyze_combined(bench.run_of(:flux, fluxes))
  expect analysis.fits[4..].all(each_fit => each_fit.rejection == :adds_nothing)
  expect analysis.choice is none
}

test "README.md's example gets the same choice when it asks, though complete-cake is close behind" {
  measured = river_run()
  analysis = analyze_combined(measured)
  expect analysis.choice == analyze(measured).choice and analysis.choice?.mixture_support is none
  expect analysis.fits[Int(Mechanism.complete_cake)].is_accepted()
  expect score_behind(analysis, :complete_cake).is_near(0.3, 0.05)
}

test "intermediate blocking loses a grade to complete-cake, but not to a law that contains it" {
  measured = zigzag_run(t => 2e-4 / (1.0 + t / 1200.0))
  analysis = analyze_combined(measured)
  chosen = choice_of(analysis)
  expect chosen.mechanism == :intermediate_blocking and chosen.support == :moderate
  expect chosen.rival?.mechanism == :complete_cake and lead_of(chosen).is_near(6.60, 0.005)
  expect score_behind(analysis, :intermediate_cake).is_near(4.74, 0.005)

  unasked = analyze(measured).choice
  expect unasked?.mechanism == :intermediate_blocking and unasked?.support == :strong
}

test "rounding never makes a mixture of a single law, even on an old totalizer" (
  source: SingleLaw,
  quantity: Quantity,
  spare: Spare,
  seed: Int,
) {
  var rng = random.new(seed)
  truth = bench.Curve {
    ..bench.curve(source, (10.0).pow(2.0 * rng.float() - 1.0)),
    initial_volume: (10.0).pow(10.0 * rng.float() - 6.0),
  }

  analysis = analyze_combined(truth.run(quantity, quantity.parameter_count + 1 + spare))
  expect analysis.choice?.mechanism == source.mechanism
  for each_fit in analysis.fits {
    if each_fit.mechanism.has_part(source.mechanism) { expect each_fit.rejection == :adds_nothing }
  }
}

test "exact readings of each of the eight laws get that law, and its constants to six digits" {
  law = each(Mechanism.all)
  analysis = analyze_combined(typical_run(law, each(Quantity.all), 31, 60))
  expect analysis.choice?.mechanism == law and analysis.choice?.support == :strong
  found = solution_of(analysis, law)
  expect bench.is_close(found.initial_flux.value, 2e-4, 1e-7)
  expect bench.is_close(found.rate_constant.value, typical_constant(law.first), 1e-7)
  if law.second is some(part) {
    expect found.second_rate_constant is some(second)
      and bench.is_close(second.value, typical_constant(part), 1e-7)
  }

  for each_fit in analysis.fits {
    if each_fit.mechanism.has_part(law) { expect each_fit.rejection == :adds_nothing }
  }
}

test "each combined law has its known volume and plugging share after half an hour" {
  (law, milliliters, share) = each(
    (Mechanism.complete_standard, 259.456, 0.518),
    (Mechanism.intermediate_standard, 261.083, 0.487),
    (Mechanism.complete_cake, 233.599, 0.429),
    (Mechanism.intermediate_cake, 233.547, 0.407),
  )
  expect (typical_run(law, :volume, 31, 60).points[30].reading * 1e6).is_near(milliliters, 0.0005)
  found = solution_of(analyze_combined(typical_run(law, each(Quantity.all), 31, 60)), law)
  expect found.plugging_share is some(reported) and reported.is_near(share, 0.0005)
}

test "volumes that passed for intermediate blocking are plugged pores under a cake" {
  measured = mixed_run()
  unasked = analyze(measured).choice
  expect unasked?.mechanism == :intermediate_blocking and unasked?.support == :moderate

  analysis = analyze_combined(measured)
  chosen = choice_of(analysis)
  expect chosen.mechanism == :complete_cake and chosen.support == :strong
  expect chosen.rival?.mechanism == :intermediate_cake and lead_of(chosen).is_near(37.5, 0.05)
  expect chosen.drift.is_near(0.18, 0.005)

  found = solution_of(analysis, :complete_cake)
  expect found.rate_constant.value.is_near(2.006e-4, 0.0005e-4)
  expect found.second_rate_constant is some(second) and second.value.is_near(2.492e4, 0.0005e4)
  expect found.plugging_share is some(share) and share.is_near(0.263, 0.0005)

  mixture = mixture_of(chosen)
  expect mixture.support == :strong and mixture.single == :intermediate_blocking
  expect mixture.lead.is_near(108.5, 0.05)
  expect analysis.fits[4..6].all(each_fit => each_fit.rejection == :adds_nothing)
}

test "a mixture is found in any unit, even if a float can't hold the residuals' squares" {
  var measured =
    bench.with_noise(typical_run(:complete_standard, each(Quantity.all), 31, 60), 1e-6, 1)
  plain = choice_of(analyze_combined(measured))
  unit = each(1e-170, 1e170)
  for edit point in measured.points { point.reading *= unit }
  chosen = choice_of(analyze_combined(measured))
  expect chosen.mechanism == :complete_standard
  expect mixture_of(chosen).lead.is_near(mixture_of(plain).lead, 1e-4)
}

test "a run can show a mixture strongly, without showing which pair it is" {
  measured = zigzag_run(t => complete_cake(2e-4, 25_000.0).reading(:flux, t))
  unasked = analyze(measured).choice
  expect unasked?.mechanism == :intermediate_blocking and unasked?.support == :strong

  chosen = choice_of(analyze_combined(measured))
  expect chosen.mechanism == :complete_cake and chosen.support == :inconclusive
  expect chosen.rival?.mechanism == :intermediate_cake and lead_of(chosen).is_near(0.95, 0.005)
  mixture = mixture_of(chosen)
  expect mixture.support == :strong and mixture.single == :intermediate_blocking
  expect mixture.lead.is_near(82.6, 0.05)
}

test "both grades are inconclusive if a combined law is nine tenths over in the first minute" {
  (cake, fraction_left, support) =
    each((1.25e7, 0.120, Support.strong), (2.5e7, 0.086, Support.inconclusive))
  fluxes = List.filled_by(31, i => complete_cake(5e-3, cake).reading(:flux, 60.0 * F64(i)))
  expect (fluxes[1] / 2e-4).is_near(fraction_left, 0.0005)
  chosen = choice_of(analyze_combined(bench.run_of(:flux, fluxes)))
  expect chosen.mechanism == :complete_cake and chosen.missed_start == (fraction_left < 0.1)
  expect chosen.support == support and mixture_of(chosen).support == support
}

test "a single law keeps strong support against the combined ones, and seldom passes for a mixture" {
  set_time_limit(240s)
  choices = noisy_choices(Mechanism.all[..4])
  expect choices.count(((law, chosen)) => chosen.mechanism == law and chosen.support == :strong)
    > 360
  expect choices.count(((_, chosen)) => chosen.mixture_support?.support == :strong) < 8
}

test "a combined law gets strong support through small independent errors" {
  set_time_limit(240s)
  choices = noisy_choices(Mechanism.all[4..])
  expect choices.count(((law, chosen)) => chosen.mechanism == law and chosen.support == :strong)
    > 380
}
