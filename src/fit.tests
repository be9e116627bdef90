import ./bench
import ./run { Quantity }

test "fluxes need three points, and volumes four" {
  law = each(Mechanism.all)
  (quantity, needed) = each((Quantity.flux, 3), (Quantity.volume, 4))
  count = each(0..6)
  fit = fit_law(bench.curve(law, 1.0).run(quantity, count), law)
  if count < needed {
    expect fit == Fit { mechanism: law, solution: none, rejection: :too_few_points(needed) }
  } else {
    expect fit.is_accepted()
  }
}

test "a rising flux is rejected, and its fit still shows the negative rate constant" {
  law = each(Mechanism.all)
  fit = fit_law(bench.curve(each(Mechanism.all), -0.3).run(each(Quantity.all)), law)
  expect fit.rejection == :negative_rate_constant
  expect fit.solution is some(found) and found.rate_constant.value < 0.0
}

test "a flow that goes backward is rejected for its negative resistance" {
  law = each(Mechanism.all)
  var run = bench.curve(law, 1.0).run(each(Quantity.all))
  for edit point in run.points { point.reading = -point.reading }
  fit = fit_law(run, law)
  expect fit.rejection == :negative_resistance
  expect fit.solution is some(found) and found.resistance.value < 0.0
}

test "a steady flux is accepted, since a rate constant of zero isn't negative" {
  run = each(
    bench.run_of(:flux, [1e-4, 1e-4, 1e-4]),
    bench.run_of(:volume, [0.0, 0.1, 0.2, 0.3, 0.4]),
  )
  fit = fit_law(run, each(Mechanism.all))
  expect fit.is_accepted()
  expect fit.solution?.rate_constant.value == 0.0
}

test "a run in which nothing flows is rejected, with infinite standard errors" {
  run = each(bench.run_of(:flux, [0.0, 0.0, 0.0]), bench.run_of(:volume, [5.0, 5.0, 5.0, 5.0]))
  fit = fit_law(run, each(Mechanism.all))
  expect fit.rejection == :not_converged
  expect fit.solution?.rate_constant.standard_error == F64.infinity()
}

test "a resistance that overflows is rejected" {
  law = each(Mechanism.all)
  run = Run { ..bench.curve(law, 1.0).run(:flux), pressure_pa: 1e308 }
  expect fit_law(run, law).rejection == :out_of_range
}

test "a negative rate constant that underflows isn't accepted as zero" {
  run = bench.run_of(:flux, [1.0e200, 1.1e200, 1.2e200])
  expect fit_law(run, :cake_filtration).rejection == :out_of_range
}

test "a rejection gives its reason in words" {
  expect "{Rejection.too_few_points(4)}" == "the law needs at least 4 points"
}
