import ./bench
import ./run { Quantity }

test "fluxes need three points, and volumes four" {
  law = each(SingleLaw.all)
  (quantity, needed) = each((Quantity.flux, 3), (Quantity.volume, 4))
  count = each(0..6)
  fit = fit_law(bench.curve(law, 1.0).run(quantity, count), law)
  if count < needed {
    expect fit
      == Fit { mechanism: law.mechanism, solution: none, rejection: :too_few_points(needed) }
  } else {
    expect fit.is_accepted()
  }
}

test "a rising flux is rejected, and its fit still shows the negative rate constant" {
  law = each(SingleLaw.all)
  fit = fit_law(bench.curve(each(SingleLaw.all), -0.3).run(each(Quantity.all)), law)
  expect fit.rejection == :negative_rate_constant
  expect fit.solution is some(found) and found.rate_constant.value < 0.0
}

test "a rise that's too steep for a float keeps its rate constant, and starts from no flux" {
  readings = List.filled_by(1001, i => 1e-4 * F64(i - 1000).exp())
  fit = fit_law(bench.run_of(:flux, readings), :complete_blocking)
  expect fit.rejection == :negative_rate_constant
  expect fit.solution is some(found)
    and bench.is_close(found.rate_constant.value, -1.0 / 60.0, 1e-9)
    and found.initial_flux.value == 0.0
    and found.resistance.value == F64.infinity()
}

test "a flow that goes backward is rejected for its negative resistance" {
  law = each(SingleLaw.all)
  var run = bench.curve(law, 1.0).run(each(Quantity.all))
  for edit point in run.points { point.reading = -point.reading }
  fit = fit_law(run, law)
  expect fit.rejection == :negative_resistance
  expect fit.solution is some(found) and found.resistance.value < 0.0
}

test "a steady flux is accepted, since a rate constant of zero isn't negative" {
  run = each(
    bench.run_of(:flux, [1e-4, 1e-4, 1e-4]),
    bench.run_of(:volume, [0.0, 0.1, 0.2, 0.3, 0.4]),
  )
  fit = fit_law(run, each(SingleLaw.all))
  expect fit.is_accepted()
  expect fit.solution?.rate_constant.value == 0.0
}

test "a run in which nothing flows is rejected, with infinite standard errors" {
  run = each(bench.run_of(:flux, [0.0, 0.0, 0.0]), bench.run_of(:volume, [5.0, 5.0, 5.0, 5.0]))
  fit = fit_law(run, each(SingleLaw.all))
  expect fit.rejection == :not_converged
  expect fit.solution?.rate_constant.standard_error == F64.infinity()
}

// Any faster decline would fit better, so a rate constant would only say where the search stopped.
test "a flow that stops before the second point is rejected by every law" {
  run = each(
    bench.run_of(:flux, [1e-4, 0.0, 0.0, 0.0]),
    bench.run_of(:flux, [1e-4, -1e-6, 1e-6, 0.0]),
    bench.run_of(:volume, [0.0, 1.0, 1.0, 1.0, 1.0]),
  )
  expect fit_law(run, each(SingleLaw.all)).rejection == :not_converged
}

test "a search that levels off on its way to a limit isn't accepted" {
  run = bench.run_of(:flux, [1e-4, 0.0, 1e-6, 0.0, 0.0, 0.0, 0.0, 0.0])
  expect fit_law(run, :complete_blocking).rejection == :not_converged
}

test "a flow that has all but stopped by the second point is still accepted" {
  law = each(SingleLaw.all)
  run = bench.run_of(:flux, [1e-4, 1e-13, 0.0, 0.0])
  expect fit_law(run, law).is_accepted()
}

test "a cake is rejected when the volume levels off faster than any cake allows" {
  run = bench.run_of(:volume, [0.0, 0.8, 0.95, 0.99, 1.0, 1.0])
  expect fit_law(run, :cake_filtration).rejection == :not_converged
  expect fit_law(run, :complete_blocking).is_accepted()
}

test "a resistance that overflows is rejected" {
  law = each(SingleLaw.all)
  run = Run { ..bench.curve(law, 1.0).run(:flux), pressure_pa: 1e308 }
  expect fit_law(run, law).rejection == :out_of_range
}

test "a negative rate constant that underflows isn't accepted as zero" {
  run = bench.run_of(:flux, [1.0e200, 1.1e200, 1.2e200])
  expect fit_law(run, :cake_filtration).rejection == :out_of_range
}

fn sound_solution() -> Solution {
  solution.solve(bench.curve(:cake_filtration, 1.0).run(:volume), :cake_filtration)
}

test "a solution with several faults is rejected for the first of them" {
  var found = sound_solution()
  expect judge(found) is none
  found.score = F64.nan()
  expect judge(found) == :out_of_range
  found.has_converged = false
  expect judge(found) == :not_converged
  found.rate_constant.value = -1e-300
  expect judge(found) == :negative_rate_constant
  found.resistance.value = -1e-300
  expect judge(found) == :negative_resistance
}

test "any one number that isn't finite puts a solution out of range" {
  bad = each(F64.nan(), F64.infinity())
  estimate =
    each(Estimate { value: bad, standard_error: 1.0 }, Estimate { value: 1.0, standard_error: bad })
  sound = sound_solution()
  expect judge(Solution { ..sound, resistance: estimate }) == :out_of_range
  expect judge(Solution { ..sound, rate_constant: estimate }) == :out_of_range
  expect judge(Solution { ..sound, initial_flux: estimate }) == :out_of_range
  expect judge(Solution { ..sound, initial_volume: estimate }) == :out_of_range
  expect judge(Solution { ..sound, residuals: [0.0, bad, 0.0] }) == :out_of_range
  expect judge(Solution { ..sound, score: bad }) == :out_of_range
}

fn reason_in_words(rejection: Rejection) -> Text { "{rejection}" }

test reason_in_words {
  :too_few_points(4)      => "the law needs at least 4 points"
  :negative_resistance    => "the resistance is negative, so the filtrate flows backward"
  :negative_rate_constant => "the rate constant is negative, so the flux is rising"
  :not_converged          => "the readings don't settle on one best curve"
  :out_of_range           => "a result is too large or too small for a float"
}
