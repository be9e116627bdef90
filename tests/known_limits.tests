// Runs that mislead the package, as README.md's limits warn. If one of these answers improves,
// change README.md with it.

import /fouling { Mechanism, Run, analyze }
import /src/bench
import ./helpers { choice_of, lead_of, solution_of, typical_run }

test "one high first flux passes for a cake, and the run without it gets its own law" {
  var measured = bench.run_of(:flux, List.filled_by(61, i => 2e-4 / (1.0 + F64(i) / 60.0)))
  measured.points[0].reading *= 1.3
  misled = choice_of(analyze(measured))
  expect misled.mechanism == :cake_filtration and misled.support == :strong
  expect lead_of(misled).is_near(11.706, 0.0005)

  mended = analyze(Run { ..measured, points: measured.points[1..] })
  expect mended.choice?.mechanism == :intermediate_blocking and mended.choice?.support == :strong
  expect solution_of(mended, :intermediate_blocking).rate_constant.value.is_near(1.38889, 0.000005)
}

test "two leading zeros on an old totalizer pass for complete blocking, until they're removed" {
  var measured = typical_run(:cake_filtration, :volume, 121, 30)
  for at, edit point in measured.points {
    point.reading = if at < 2 { 0.0 } else { point.reading + 1.0 }
  }

  misled = choice_of(analyze(measured))
  expect misled.mechanism == :complete_blocking and misled.support == :strong
  expect lead_of(misled).is_near(59.84, 0.005) and misled.drift == 0.0 and not misled.missed_start

  mended = analyze(Run { ..measured, points: measured.points[2..] })
  expect mended.choice?.mechanism == :cake_filtration and mended.choice?.support == :strong
  found = solution_of(mended, :cake_filtration)
  expect found.rate_constant.value.is_near(25_000.0, 0.5)
  expect found.initial_flux.value.is_near(1.88982e-4, 0.000005e-4)
}

test "a very thick cake is missed, and shows as a rival with a negative lead" {
  volumes =
    List.filled_by(121, i => 3e-7 * ((1.0 + 8350.0 * F64(i)).sqrt() - 1.0) - 5e-7 * (-1.0).powi(i))
  analysis = analyze(bench.run_of(:volume, volumes, seconds_apart: 30))
  expect analysis.fits[Int(Mechanism.cake_filtration)].rejection == :not_converged
  chosen = choice_of(analysis)
  expect chosen.mechanism == :intermediate_blocking and chosen.support == :inconclusive
  expect chosen.rival?.mechanism == :cake_filtration and lead_of(chosen).is_near(-500.09, 0.005)
}
