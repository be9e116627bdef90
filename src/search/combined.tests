import ../bench

// Returns 41 even samples of a curve.
fn samples_of(problem: Problem, truth: Parameters<F64>) -> List<Sample> {
  List
    .filled_by(41, i => F64(i) / 40.0)
    .map(time => Sample { time, reading: problem.predict(truth, time) })
}

fn minimum_for(
  pair: (SingleLaw, SingleLaw),
  quantity: Quantity,
  plugging: F64,
  slowing: F64,
) -> Minimum {
  problem = Problem { first: pair.0, second: pair.1, quantity, samples: [] }
  samples = samples_of(problem, Parameters { flux: 0.9, plugging, slowing, volume: 0.0 })
  Problem { ..problem, samples }.minimize()
}

test "each combined law recovers its own parameters, from mild fouling to heavy" {
  (plugging, slowing) = each((0.05, 0.02), (0.9, 1.8), (8.0, 0.3), (0.5, 20.0), (30.0, 300.0))
  (_, first, second) = each(bench.pairs)
  minimum = minimum_for((first, second), each(Quantity.all), plugging, slowing)
  expect minimum.has_converged and bench.is_close(minimum.parameters.flux, 0.9, 1e-7)
  expect bench.is_close(minimum.parameters.plugging, plugging, 1e-5)
  expect bench.is_close(minimum.parameters.slowing, slowing, 1e-5)
}

// With about a quarter of the decline from the cake, a little less looks much like a little more.
test "the closer of two neighboring minima is found" {
  slowing = 0.05 * F64(each(10..=26))
  minimum =
    minimum_for((:intermediate_blocking, :cake_filtration), each(Quantity.all), 2.5, slowing)
  expect minimum.has_converged and bench.is_close(minimum.parameters.slowing, slowing, 1e-6)
}

// With no plugging, a little of it looks just like more standard blocking, so there's no slope.
test "a little plugging is found beside much standard blocking" {
  first = each(SingleLaw.complete_blocking, SingleLaw.intermediate_blocking)
  minimum = minimum_for((first, :standard_blocking), each(Quantity.all), 0.02, 3.0)
  expect minimum.has_converged and bench.is_close(minimum.parameters.plugging, 0.02, 1e-5)
}

test "a part's own curve gets none of the other part, and a rising one gets none of either" {
  (plugging, slowing) = each((2.0, 0.0), (0.0, 2.0), (0.0, 0.0), (-0.2, -0.1))
  (_, first, second) = each(bench.pairs)
  minimum = minimum_for((first, second), each(Quantity.all), plugging, slowing)
  expect minimum.has_converged
  expect minimum.parameters.plugging.is_near(max(plugging, 0.0), 1e-9 * max(plugging, 0.0))
  expect minimum.parameters.slowing.is_near(max(slowing, 0.0), 1e-9 * max(slowing, 0.0))
}

test "a search doesn't converge on plugging under a cake that has no membrane to start from" {
  samples = List
    .filled_by(41, i => F64(i) / 40.0)
    .map(time => Sample { time, reading: 1.0 - (-time.sqrt()).exp() })
  minimum = Problem {
    first: :complete_blocking,
    second: :cake_filtration,
    quantity: :volume,
    samples,
  }.minimize()

  expect not minimum.has_converged and sum_of_squares(minimum.residuals) < 1e-24
}

test "a search ends, and doesn't converge, if nothing flows or the samples aren't numbers" {
  (_, first, second) = each(bench.pairs)
  reading = each(0.0, F64.nan())
  samples = List.filled_by(200, i => Sample { time: F64(i) / 199.0, reading })
  expect not Problem {
    first,
    second,
    quantity: each(Quantity.all),
    samples,
  }.minimize().has_converged
}

test "no curve that a plain search finds is closer, whichever pair made the readings" {
  set_time_limit(120s)
  (_, source_first, source_second) = each(bench.pairs)
  (_, first, second) = each(bench.pairs)
  quantity = each(Quantity.all)
  truth = bench.Pair {
    first: bench.curve(source_first, 1.5),
    second: bench.curve(source_second, 2.0),
  }

  run = bench.with_noise(truth.run(quantity, 13), 0.002, 1)
  samples = run.points.map(point => Sample {
    time: F64(point.time_ms) / 3.6e6,
    reading: point.reading * 1e3,
  })

  residuals = Problem { first, second, quantity, samples }.minimize().residuals
  expect sum_of_squares(residuals)
    <= 1e6 * bench.least_squares_of_pair(run, first, second) * (1.0 + 1e-9)
}
