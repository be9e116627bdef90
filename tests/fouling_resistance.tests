// What a clean resistance adds to a fit, and when it gets one rejected.

import random
import /fouling { Estimate, Mechanism, Quantity, Run, Solution, analyze }
import /src/bench { mixed_run, river_run }
import ./helpers {
  Trouble, analyze_combined, complete_cake, fouling_of, poor_run, random_pair, solution_of,
  typical_run, with_clean, with_constant, zigzag_run,
}

const too_large = Estimate { value: F64.infinity(), standard_error: F64.infinity() }

test "README.md's example has a fouling resistance for each law, if it gives a clean resistance" {
  analysis = analyze(with_clean(river_run()))
  expect analysis.choice?.mechanism == :cake_filtration and analysis.choice?.support == :strong
  expect solution_of(analysis, :cake_filtration).resistance.value.is_near(4.981e11, 0.0005e11)
  cake = fouling_of(analysis, :cake_filtration)
  expect cake.value.is_near(1.048e12, 0.0005e12) and cake.standard_error.is_near(1.2e9, 0.05e9)
  complete = fouling_of(analysis, :complete_blocking)
  expect complete.value.is_near(1.328e12, 0.0005e12)
  expect complete.standard_error.is_near(8.3e10, 0.05e10)

  for each_fit in analyze_combined(river_run()).fits {
    expect each_fit.solution is some(found) and found.fouling_resistance is none
  }
}

test "README.md's example of combined laws has a fouling resistance for each of them" {
  analysis = analyze_combined(with_clean(mixed_run()))
  expect analysis.choice?.mechanism == :complete_cake and analysis.choice?.support == :strong
  chosen = fouling_of(analysis, :complete_cake)
  expect chosen.value.is_near(1.625e12, 0.0005e12) and chosen.standard_error.is_near(4.1e8, 0.05e8)
  expect fouling_of(analysis, :intermediate_cake).value.is_near(1.615e12, 0.0005e12)
  expect fouling_of(analysis, :intermediate_blocking).value.is_near(1.692e12, 0.0005e12)
}

test "the clean resistance is taken as exact, and the viscosity only scales the total" {
  plain = fouling_of(analyze(with_clean(river_run())), :cake_filtration)
  cleaner = fouling_of(analyze(with_clean(river_run(), 2e11)), :cake_filtration)
  expect cleaner.value.is_near(1.298e12, 0.0005e12)
  expect cleaner.standard_error == plain.standard_error

  warmer = with_clean(Run { ..river_run(), viscosity_pa_s: 0.89e-3 })
  expect fouling_of(analyze(warmer), :cake_filtration).value.is_near(1.237e12, 0.0005e12)
}

test "twice the pressure and clean resistance double a combined fit's fouling resistance" {
  plain = analyze_combined(with_clean(mixed_run(), 4.5e11))
  doubled = analyze_combined(with_clean(Run { ..mixed_run(), pressure_pa: 200_000.0 }, 9e11))
  expect doubled.choice == plain.choice

  before = solution_of(plain, :complete_cake)
  found = solution_of(doubled, :complete_cake)
  expect found.rate_constant == before.rate_constant
  expect found.second_rate_constant == before.second_rate_constant

  added = fouling_of(doubled, :complete_cake).value
  expect added == 2.0 * fouling_of(plain, :complete_cake).value
  expect added.is_near(3.250e12, 0.0005e12)
}

test "exact fluxes and exact volumes give the same fouling resistance" {
  analysis = analyze(with_clean(typical_run(:intermediate_blocking, each(Quantity.all), 31, 60)))
  expect fouling_of(analysis, :intermediate_blocking).value.is_near(5.87924e11, 0.000005e11)
}

test "the fouling resistance comes from the curve, and not from the last reading" {
  measured = with_clean(zigzag_run(t => 2e-4 / (1.0 + t / 1200.0)))
  found = fouling_of(analyze(measured), :intermediate_blocking)
  expect found.value.is_near(1.546e12, 0.0005e12) and found.standard_error.is_near(7.3e9, 0.05e9)
  expect (1e5 / 1.002e-3 / measured.points[120].reading - 4.5e11).is_near(1.469e12, 0.0005e12)
}

test "the fouling resistance's standard error matches its scatter over 400 runs" {
  estimates = List.filled_by(400, seed => {
    var measured = typical_run(:cake_filtration, :volume, 121, 30), rng = random.new(seed)
    for edit point in measured.points { point.reading += 0.05e-6 * rng.normal() }
    fouling_of(analyze(with_clean(measured)), :cake_filtration)
  })

  mean = estimates.sum(estimate => estimate.value) / 400.0
  deviation = (estimates.sum(estimate => (estimate.value - mean).powi(2)) / 399.0).sqrt()
  mean_error = estimates.sum(estimate => estimate.standard_error) / 400.0
  expect bench.is_close(deviation, mean_error, 0.15) and mean_error.is_near(1.06e8, 0.01e8)
}

test "a clean resistance leaves every curve as it was, and ends on it, with poor readings too" {
  var rng = random.new(each(0..8))
  quantity = each(Quantity.all)
  truth = random_pair(edit rng)
  spare = 2 + rng.below(20)
  measured = poor_run(quantity, spare, each(Trouble.all), edit rng, t => truth.reading(quantity, t))
  clean = (10.0).pow(11.0 + 2.0 * rng.float())
  plain = analyze_combined(measured)
  given = analyze_combined(with_clean(measured, clean))
  for law in Mechanism.all {
    found = solution_of(given, law)

    // These are compared as text, since a rejected fit may hold a NaN.
    expect "{Solution { ..found, fouling_resistance: none }}" == "{solution_of(plain, law)}"
    if plain.fits[Int(law)].rejection is some(reason) {
      expect given.fits[Int(law)].rejection == reason
    }

    // A run of fluxes shows where its curve ends, whatever the parameters.
    if quantity == :flux {
      last = measured.points.size - 1
      last_flux = measured.points[last].reading - found.residuals[last]
      total = fouling_of(given, law).value + clean

      // A total that's far under the clean resistance loses digits when that's taken from it.
      rounding = 1e-12 * measured.points.sum(point => point.reading.abs())
        + F64.epsilon() * (clean / total * last_flux).abs()
      expect (1e5 / 1.002e-3 / total).is_near(last_flux, rounding)
    }
  }
}

// The cake's total goes from 4.98e11 to 1.498e12, and the blocking laws' totals end higher.
test "a clean resistance only rejects a fit if it's above the curve's total at the end" {
  expect analyze(with_clean(river_run(), 1.49e12)).choice == analyze(river_run()).choice

  analysis = analyze(with_clean(river_run(), 1.51e12))
  expect analysis.fits.map(each_fit => each_fit.rejection)
    == [none, none, none, some(:negative_fouling_resistance)]
  expect fouling_of(analysis, :cake_filtration).value.is_near(-0.012e12, 0.0005e12)
  expect analysis.choice is some(chosen)
    and chosen.rival?.mechanism == :cake_filtration
    and chosen.support == :inconclusive
}

test "a clean resistance that's above every curve leaves no choice, among combined laws too" {
  analysis = analyze_combined(with_clean(mixed_run(), 4.5e12))
  expect analysis.choice is none
  expect analysis.fits.map(each_fit => each_fit.rejection)
    == analyze_combined(mixed_run()).fits
      .map(each_fit => some(each_fit.rejection else :negative_fouling_resistance))
}

test "a membrane that stayed exactly clean is accepted by every single law" {
  steady = with_clean(bench.run_of(:flux, List.filled(31, 2e-4)), 1e5 / (1.002e-3 * 2e-4))
  expect analyze(steady).fits.all(each_fit => each_fit.is_accepted())
}

// Half of the curves end where the total or its standard error is just leaving a float's range.
test "a clean resistance only costs a fit its place if it's above the total, however plugged" (
  quantity: Quantity,
  is_near_overflow: Bool,
  seed: Int,
) {
  set_time_limit(120s)
  var rng = random.new(seed)
  severity = if is_near_overflow { 670.0 + 90.0 * rng.float() } else { 2000.0 * rng.float() }
  exact = bench.curve(:complete_blocking, severity).run(quantity, 201)
  measured = bench.with_noise(exact, (10.0).pow(-2.0 - 16.0 * rng.float()), seed)
  clean = (10.0).pow(11.0 + 6.0 * rng.float())
  given = analyze(with_clean(measured, clean))
  for at, plain in analyze(measured).fits {
    if not plain.is_accepted() { continue }
    found = plain.solution else panic("an accepted fit has a solution")
    last_flux = bench.Curve {
      law: plain.mechanism.first,
      resistance: found.resistance.value,
      rate_constant: found.rate_constant.value,
    }.reading(:flux, 3600.0)

    total = 1e5 / 1.002e-3 / last_flux
    expect given.fits[at].rejection
      == if clean > total { some(:negative_fouling_resistance) } else { none }
    added = fouling_of(given, plain.mechanism)
    expect if total.is_finite() {
      (added.value + clean).is_near(total, 1e-9 * total) and added.standard_error >= 0.0
    } else {
      added == too_large
    }
  }
}

test "a fouling resistance that's too large for a float doesn't reject its fit" {
  plugged = bench.with_noise(bench.curve(:complete_blocking, 900.0).run(:flux, 1001), 1e-4, 1)
  expect analyze(plugged).fits[0].is_accepted()
  analysis = analyze(with_clean(plugged))
  expect analysis.fits[0].is_accepted() and analysis.choice == analyze(plugged).choice
}

test "a logger that's left on overnight gets complete blocking, with an infinite resistance" {
  volumes = List.filled_by(721, i => 13.4e-4 * 2e-4 * 60.0 * (1.0 - (-F64(i)).exp()))
  measured = with_clean(bench.run_of(:volume, volumes))
  analysis = analyze(Run { ..measured, combined_laws: each(false, true) })
  expect analysis.choice?.mechanism == :complete_blocking and analysis.choice?.support == :strong
  expect fouling_of(analysis, :complete_blocking) == too_large

  shorter = analyze(with_clean(bench.run_of(:volume, volumes[..681])))
  expect fouling_of(shorter, :complete_blocking).value.is_near(1.043e307, 0.0005e307)
}

test "noisy fluxes that are plugged in a minute get complete blocking, with an infinite resistance" {
  set_time_limit(120s)
  fluxes = List.filled_by(3601, i => 2e-4 * ((-0.2 * F64(i)).exp() + 0.001 * (-1.0).powi(i)))
  measured = with_clean(bench.run_of(:flux, fluxes, seconds_apart: 1))
  analysis = analyze(Run { ..measured, combined_laws: each(false, true) })
  expect analysis.choice?.mechanism == :complete_blocking and analysis.choice?.support == :strong
  expect solution_of(analysis, :complete_blocking).rate_constant.value.is_near(0.20007, 0.000005)
  expect fouling_of(analysis, :complete_blocking) == too_large
}

test "a standard error that's too large for a float is infinite by itself, and rejects nothing" {
  plugged = bench.with_noise(bench.curve(:complete_blocking, 682.0).run(:flux, 1001), 2e-3, 1)
  analysis = analyze(with_clean(plugged))
  added = fouling_of(analysis, :complete_blocking)
  expect added.value.is_finite() and added.standard_error == F64.infinity()
  expect analysis.choice?.mechanism == :complete_blocking
}

test "a last flux that's too small for a float has an infinite resistance, however low the pressure" {
  [shorter, longer] = [721, 761].map(count => {
    times_ms = List.filled_by(count, i => i * 60_000)
    measured = with_constant(:complete_blocking, 1.0 / 60.0).run_at(:volume, times_ms)
    analyze(with_clean(Run { ..measured, pressure_pa: 1e-290 }, 1e-290))
  }) else panic("there are two runs")

  expect fouling_of(shorter, :complete_blocking).value.is_near(2.455e29, 0.0005e29)
  expect fouling_of(longer, :complete_blocking) == too_large
  expect shorter.fits[0].is_accepted() and longer.fits[0].is_accepted()
}

test "a combined fit isn't rejected for an infinite fouling resistance" {
  measured = with_clean(complete_cake(0.3, 2_500.0).run(:flux, 1001))
  analysis = analyze_combined(measured)
  expect analysis.choice?.mechanism == :complete_cake
  expect fouling_of(analysis, :complete_cake) == too_large
}
