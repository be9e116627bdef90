import random
import ../laws { SingleLaw }
import ../run { Quantity }
import ./curves { Direction, evenly_spaced, samples_of }

test "a curve that's found backward is reported as if it had been found forward" {
  law = each(SingleLaw.all)
  quantity = each(Quantity.all)
  truth = Parameters { flux: 0.9, decline: each(-0.4, 0.4), volume: 0.1 }
  var samples = samples_of(law, quantity, truth), rng = random.new(1)
  for edit sample in samples { sample.reading += 0.003 * rng.normal() }
  [forward, backward] = Direction.all.map(direction => {
    minimum = descend(Problem { law, quantity, samples, direction }, truth * 0.1)
    expect minimum.has_converged
    found = minimum.read_forward(law)
    [found.flux, found.decline, found.volume][..quantity.parameter_count].map(
      parameter => (parameter.v, minimum.linearized.standard_error(parameter.d))
    )
  }) else panic("there are two directions")

  for at, (value, error) in forward {
    expect backward[at].0.is_near(value, 1e-6) and backward[at].1.is_near(error, 1e-4 * error)
  }
}

// No flux is negative, so a faster decline always comes closer to the second reading.
test "a descent that stops short of a minimum hasn't converged, though it has a next step" {
  samples = evenly_spaced([1.0, -0.01, 0.01, 0.0])
  problem = Problem { law: each(SingleLaw.all), quantity: :flux, samples }
  minimum = descend(problem, Parameters { flux: 1.0, decline: 10.0, volume: 0.0 })
  expect minimum.linearized.solution() is not none
  expect not minimum.has_converged
}

test "a step doesn't cross the pole of a law, though the formula fits better beyond it" {
  law = each(SingleLaw.standard_blocking, SingleLaw.intermediate_blocking)
  beyond = Parameters { flux: 0.1, decline: -1.3 / law.order, volume: 0.0 }
  samples = samples_of(law, :flux, beyond)
  problem = Problem { law, quantity: :flux, samples }
  from = Parameters { ..beyond, decline: 0.0 }
  next = take_step(problem, from, beyond - from, problem.linearize(from))
  expect next is some(parameters) and parameters.decline * law.order > -1.0
}
