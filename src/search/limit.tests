import ../laws { SingleLaw }
import ./curves { Parameters, evenly_spaced, squares }

test "a curve gives way to its law's limit, if the limit is closer" {
  samples = evenly_spaced([1.0, 0.0, 0.0, 0.0])
  problem = Problem { law: each(SingleLaw.all), quantity: :flux, samples }
  parameters = Parameters { flux: 1.0, decline: 3.0, volume: 0.0 }
  loose = problem.stop_at(parameters, problem.linearize(parameters), has_converged: false)
  kept = unless_limit_is_as_close(problem, loose)
  expect not kept.has_converged and squares(problem, kept.parameters) < 1e-30
}
