import ./bench
import ./laws { SingleLaw }
import ./run { Quantity }

pub fn single_fit(run: Run, law: SingleLaw) -> Fit { fit_law(run, law.mechanism, []) }

test "fluxes need three points, and volumes four" {
  law = each(SingleLaw.all)
  (quantity, needed) = each((Quantity.flux, 3), (Quantity.volume, 4))
  count = each(0..6)
  fit = single_fit(bench.curve(law, 1.0).run(quantity, count), law)
  if count < needed {
    expect fit
      == Fit { mechanism: law.mechanism, solution: none, rejection: :too_few_points(needed) }
  } else {
    expect fit.is_accepted()
  }
}

test "a rising flux is rejected, and its fit still shows the negative rate constant" {
  law = each(SingleLaw.all)
  fit = single_fit(bench.curve(each(SingleLaw.all), -0.3).run(each(Quantity.all)), law)
  expect fit.rejection == :negative_rate_constant
  expect fit.solution is some(found) and found.rate_constant.value < 0.0
}

test "a rise that's too steep for a float keeps its rate constant, and starts from no flux" {
  readings = List.filled_by(1001, i => 1e-4 * F64(i - 1000).exp())
  fit = single_fit(bench.run_of(:flux, readings), :complete_blocking)
  expect fit.rejection == :negative_rate_constant
  expect fit.solution is some(found)
    and bench.is_close(found.rate_constant.value, -1.0 / 60.0, 1e-9)
    and found.initial_flux.value == 0.0
    and found.resistance.value == F64.infinity()
}

test "a flow that goes backward is rejected for its negative resistance" {
  law = each(SingleLaw.all)
  var run = bench.curve(law, 1.0).run(each(Quantity.all))
  for edit point in run.points { point.reading = -point.reading }
  fit = single_fit(run, law)
  expect fit.rejection == :negative_resistance
  expect fit.solution is some(found) and found.resistance.value < 0.0
}

test "a steady flux is accepted, since a rate constant of zero isn't negative" {
  run = each(
    bench.run_of(:flux, [1e-4, 1e-4, 1e-4]),
    bench.run_of(:volume, [0.0, 0.1, 0.2, 0.3, 0.4]),
  )
  fit = single_fit(run, each(SingleLaw.all))
  expect fit.is_accepted()
  expect fit.solution?.rate_constant.value == 0.0
}

test "a run in which nothing flows is rejected, with infinite standard errors" {
  run = each(bench.run_of(:flux, [0.0, 0.0, 0.0]), bench.run_of(:volume, [5.0, 5.0, 5.0, 5.0]))
  fit = single_fit(run, each(SingleLaw.all))
  expect fit.rejection == :not_converged
  expect fit.solution?.rate_constant.standard_error == F64.infinity()
}

// Any faster decline would fit better, so a rate constant would only say where the search stopped.
test "a flow that stops before the second point is rejected by every law" {
  run = each(
    bench.run_of(:flux, [1e-4, 0.0, 0.0, 0.0]),
    bench.run_of(:flux, [1e-4, -1e-6, 1e-6, 0.0]),
    bench.run_of(:volume, [0.0, 1.0, 1.0, 1.0, 1.0]),
  )
  expect single_fit(run, each(SingleLaw.all)).rejection == :not_converged
}

test "a search that levels off on its way to a limit isn't accepted" {
  run = bench.run_of(:flux, [1e-4, 0.0, 1e-6, 0.0, 0.0, 0.0, 0.0, 0.0])
  expect single_fit(run, :complete_blocking).rejection == :not_converged
}

test "a flow that has all but stopped by the second point is still accepted" {
  law = each(SingleLaw.all)
  run = bench.run_of(:flux, [1e-4, 1e-13, 0.0, 0.0])
  expect single_fit(run, law).is_accepted()
}

test "a cake is rejected when the volume levels off faster than any cake allows" {
  run = bench.run_of(:volume, [0.0, 0.8, 0.95, 0.99, 1.0, 1.0])
  expect single_fit(run, :cake_filtration).rejection == :not_converged
  expect single_fit(run, :complete_blocking).is_accepted()
}

test "a resistance that overflows is rejected" {
  law = each(SingleLaw.all)
  run = Run { ..bench.curve(law, 1.0).run(:flux), pressure_pa: 1e308 }
  expect single_fit(run, law).rejection == :out_of_range
}

test "a negative rate constant that underflows isn't accepted as zero" {
  run = bench.run_of(:flux, [1.0e200, 1.1e200, 1.2e200])
  expect single_fit(run, :cake_filtration).rejection == :out_of_range
}

fn combined_fit(run: Run, mechanism: Mechanism) -> Fit {
  fit_law(run, mechanism, SingleLaw.all.map(law => single_fit(run, law)))
}

// Returns exact readings of a combined law, at the given severities of its parts.
fn combined_run(
  law: Mechanism,
  quantity: Quantity,
  first: F64,
  second: F64,
  count: Size = 61,
) -> Run {
  slower = law.second else panic("the law is a combined one")
  bench.Pair { first: bench.curve(law.first, first), second: bench.curve(slower, second) }.run(
    quantity, count,
  )
}

test "a combined law needs four fluxes, or five volumes" {
  law = each(Mechanism.all[4..])
  (quantity, needed) = each((Quantity.flux, 4), (Quantity.volume, 5))
  count = each(0..7)
  fit = combined_fit(combined_run(law, quantity, 1.0, 2.0, count), law)
  if count < needed {
    expect fit == Fit { mechanism: law, solution: none, rejection: :too_few_points(needed) }
  } else {
    expect fit.is_accepted()
  }
}

test "a gain on a part only counts if it's over the floor and rounding, even if the part is rejected" {
  run = combined_run(:complete_cake, :flux, 1.0, 2.0)
  noise = each(0.0, 0.2)
  noisy = bench.with_noise(run, noise, 2)
  found = solution.solve(noisy, :complete_cake)
  least = if noise == 0.0 { 1e-12 * 2e-4 } else { 1e-11 * found.scatter }
  (factor, is_accepted) = each((0.9, false), (1.1, true))
  var singles = SingleLaw.all.map(law => single_fit(noisy, law))
  part = each(Mechanism.complete_blocking, Mechanism.cake_filtration)
  singles[Int(part)].rejection = each(none, some(Rejection.negative_rate_constant))
  singles[Int(part)].solution = Solution { ..found, scatter: found.scatter + factor * least }
  expect fit_law(noisy, :complete_cake, singles).rejection
    == if is_accepted { none } else { :adds_nothing }
}

test "a combined law is rejected for a backward flow, and adds nothing if nothing flows" {
  law = each(Mechanism.all[4..])
  (factor, rejection) = each((-1.0, Rejection.negative_resistance), (0.0, Rejection.adds_nothing))
  var run = combined_run(law, each(Quantity.all), 1.0, 2.0)
  for edit point in run.points { point.reading *= factor }
  expect combined_fit(run, law).rejection == rejection
}

test "a combined law that beats its parts only in its limit hasn't converged" {
  volumes = List.filled_by(20, i => 1.0 - (-0.4 * F64(i).sqrt()).exp())
  expect combined_fit(bench.run_of(:volume, volumes), :complete_cake).rejection == :not_converged
}

fn sound_solution() -> Solution {
  solution.solve(bench.curve(:cake_filtration, 1.0).run(:volume), :cake_filtration)
}

test "a solution with several faults is rejected for the first of them" {
  var found = sound_solution()
  expect judge(found) is none
  found.fouling_resistance = Estimate { value: 0.0, standard_error: 1.0 }
  expect judge(found) is none
  found.fouling_resistance = Estimate { value: -1e-300, standard_error: 1.0 }
  expect judge(found) == :negative_fouling_resistance
  found.score = F64.nan()
  expect judge(found) == :out_of_range
  found.has_converged = false
  expect judge(found) == :not_converged
  expect judge(found, adds_nothing: true) == :adds_nothing
  negative = Estimate { value: -1e-300, standard_error: 1.0 }
  expect judge(Solution { ..found, second_rate_constant: negative }, adds_nothing: true)
    == :negative_rate_constant
  found.rate_constant.value = -1e-300
  expect judge(found) == :negative_rate_constant
  found.resistance.value = -1e-300
  expect judge(found) == :negative_resistance
}

test "any one number that isn't finite puts a solution out of range, but for the fouling resistance" {
  bad = each(F64.nan(), F64.infinity())
  estimate =
    each(Estimate { value: bad, standard_error: 1.0 }, Estimate { value: 1.0, standard_error: bad })
  sound = sound_solution()
  expect judge(Solution { ..sound, resistance: estimate }) == :out_of_range
  expect judge(Solution { ..sound, fouling_resistance: estimate })
    == if bad.is_nan() { some(:out_of_range) } else { none }
  expect judge(Solution { ..sound, rate_constant: estimate }) == :out_of_range
  expect judge(Solution { ..sound, second_rate_constant: estimate }) == :out_of_range
  expect judge(Solution { ..sound, plugging_share: bad }) == :out_of_range
  expect judge(Solution { ..sound, initial_flux: estimate }) == :out_of_range
  expect judge(Solution { ..sound, initial_volume: estimate }) == :out_of_range
  expect judge(Solution { ..sound, residuals: [0.0, bad, 0.0] }) == :out_of_range
  expect judge(Solution { ..sound, score: bad }) == :out_of_range
}

fn reason_in_words(rejection: Rejection) -> Text { "{rejection}" }

test reason_in_words {
  :too_few_points(4)           => "the law needs at least 4 points"
  :negative_resistance         => "the resistance is negative, so the filtrate flows backward"
  :negative_rate_constant      => "the rate constant is negative, so the flux is rising"
  :adds_nothing                => "it adds nothing, since one of its parts fits as closely alone"
  :not_converged               => "the readings don't settle on one best curve"
  :out_of_range                => "a result is too large or too small for a float"
  :negative_fouling_resistance => "the fouling resistance is negative, so the clean resistance is too high for this curve"
}
