import random
import ../laws { SingleLaw }
import ../run { Quantity }
import ./curves { Parameters, samples_of, squares }

test "each law recovers its own parameters, from a rising flux to a collapsing one" {
  law = each(SingleLaw.all)
  quantity = each(Quantity.all)
  decline = each(-0.45, -0.01, 1e-5, 0.1, 2.0, 30.0, 300.0)
  truth = Parameters { flux: 0.9, decline, volume: if quantity == :volume { 0.1 } else { 0.0 } }
  samples = samples_of(law, quantity, truth)
  minimum = minimize(Problem { law, quantity, samples })
  error = minimum.parameters - truth
  expect minimum.has_converged
  expect error.flux.abs() < 1e-8 and error.volume.abs() < 1e-8
  expect (error.decline / decline).abs() < 1e-6
}

test "a steady flux has no decline at all, and not a rounding error of either sign" {
  law = each(SingleLaw.all)
  quantity = each(Quantity.all)
  samples = samples_of(law, quantity, Parameters { flux: 0.7, decline: 0.0, volume: 0.0 })
  problem = Problem { law, quantity, samples }
  minimum = minimize(problem)
  expect minimum.has_converged and minimum.parameters.decline == 0.0

  // The descents get there by themselves, before a perfect steady curve can stand in.
  lowest = search_forward(problem)
  expect lowest.has_converged and lowest.parameters.decline == 0.0
}

test "a search doesn't converge when nothing flows, since any decline would fit" {
  law = each(SingleLaw.all)
  quantity = each(Quantity.all)
  samples = samples_of(law, quantity, Parameters { flux: 0.0, decline: 0.0, volume: 0.0 })
  expect not minimize(Problem { law, quantity, samples }).has_converged
}

test "a combined law's part stops at the steady curve, and still finds a falling one" {
  law = each(SingleLaw.all)
  quantity = each(Quantity.all)
  decline = each(-0.45, -1e-5, 1e-5, 0.3, 30.0)
  samples = samples_of(law, quantity, Parameters { flux: 0.9, decline, volume: 0.0 })
  minimum = minimize_part(Problem { law, quantity, samples })
  expect minimum.direction == :forward and minimum.has_converged == (decline > 0.0)
  expect minimum.parameters.decline.is_near(max(decline, 0.0), 1e-6 * max(decline, 0.0))
}

test "a part is recovered even if its fouling is over long before the second point" {
  law = each(SingleLaw.standard_blocking, SingleLaw.intermediate_blocking)
  decline = if law == :standard_blocking { 1e6 } else { each(1e6, 1e20, 1e60) }
  flux = 1.0 / laws.mean_flux(law, decline)
  samples = samples_of(law, :volume, Parameters { flux, decline, volume: 0.0 })
  minimum = minimize_part(Problem { law, quantity: :volume, samples })
  expect minimum.has_converged and minimum.parameters.decline.is_near(decline, 1e-6 * decline)
}

test "a law is recovered from fluxes that something else has throttled" {
  law = each(SingleLaw.all)
  var samples = samples_of(law, :flux, Parameters { flux: 0.9, decline: 2.0, volume: 0.0 })
  for edit sample in samples {
    sample.throttle = 1.0 - 0.5 * sample.time
    sample.reading *= sample.throttle
  }

  found = minimize(Problem { law, quantity: :flux, samples }).parameters
  expect found.flux.is_near(0.9, 1e-12) and found.decline.is_near(2.0, 1e-12)
}

test "any law reaches a minimum on a noisy curve of any other" (
  source: SingleLaw,
  law: SingleLaw,
  quantity: Quantity,
  seed: Int,
) {
  expect_minimum(source, law, quantity, seed)
}

test "a cake reaches its limit instead, if noise makes plugged pores level off fast enough" {
  expect_minimum(:complete_blocking, :cake_filtration, :volume, 262_400)
}

fn expect_minimum(source: SingleLaw, law: SingleLaw, quantity: Quantity, seed: Int) {
  var rng = random.new(seed)
  truth = Parameters { flux: 1.0, decline: 3.0 * rng.float(), volume: 0.0 }
  var samples = samples_of(source, quantity, truth)
  for edit sample in samples { sample.reading += 0.003 * rng.normal() }
  problem = Problem { law, quantity, samples }
  minimum = minimize(problem)
  if not minimum.has_converged {
    expect (source, law, quantity) == (:complete_blocking, :cake_filtration, :volume)
    limit = problem.best_with_decline(1e100) else panic("a square root isn't a constant")
    expect minimum.squares().is_near(limit.squares, 1e-10 * limit.squares)
    expect survey.first_trials(problem).all(trial => trial.squares > limit.squares)
    return
  }

  // The search stops when a step would gain under 2e-11 of the squares, so a little may be left.
  least = squares(problem, minimum.parameters) * (1.0 - 1e-10)
  for _ in 0..20 {
    nudge = Parameters { flux: rng.normal(), decline: rng.normal(), volume: rng.normal() }
    expect squares(problem, minimum.parameters + nudge * 1e-4) > least
  }
}
