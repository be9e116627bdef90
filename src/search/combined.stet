// Finds the parameters with which a combined law best fits a run, with neither decline negative.
//
// The first part plugs pores, and the second slows those that are still open. Once the slowing is
// fixed, what's left is the first part's own law on a slower clock, which single.stet can fit. So
// this only has to search along the slowing. Stepping in both declines at once would stall, since
// they trade off against each other along a narrow, bent valley.

import extra/dual { Dual, Elementary }
import ../laws { SingleLaw }
import ../run { Quantity }
import ./curves { Sample, limiting_decline, sum_of_squares }
import ./least_squares { LeastSquares }
import ./single
import ./tolerance { Tolerance }

// A descent that takes more steps than this hasn't settled.
const max_steps = 200

// Even the shortest first gap ends a survey in under a hundred slowings, so this never cuts one
// short.
const max_surveyed_slowings = 200

// The flux and the filtrate volume at the start, and each part's decline. A run of fluxes leaves
// the volume at 0.
pub data Parameters<T: Float> { flux: T, plugging: T, slowing: T, volume: T }

pub fn Parameters.as_variables(self) -> Parameters<Dual<F64, 4>> {
  [flux, plugging, slowing, volume] =
    Dual.variables([@flux.real(), @plugging.real(), @slowing.real(), @volume.real()])
  Parameters { flux, plugging, slowing, volume }
}

pub data Problem {
  first: SingleLaw,
  second: SingleLaw,
  quantity: Quantity,
  samples: [Sample],
  // How far a reading may be off just from having been a float.
  reading_rounding: F64 = 0.0,
}

fn Problem.tolerance(self) -> Tolerance {
  Tolerance { sample_count: @samples.size, reading_rounding: @reading_rounding }
}

// Where the search ended, and the residuals and the Jacobian there.
pub data Minimum {
  parameters: Parameters<F64>,
  residuals: List<F64>,
  linearized: LeastSquares<4>,
  has_converged: Bool,
}

// The closest curve that has a given slowing, and the sum of its squared residuals.
data Trial { slowing: F64, squares: F64, outlook: Outlook }

type Outlook =
  // The curve has no plugging, so it's one of the second part's own.
  | unplugged
  // A Gauss-Newton step would gain next to nothing.
  | settled
  // A Gauss-Newton step would add this to the slowing.
  | step(F64)
  // The plugging is only a limit, or the samples can't tell the declines apart.
  | unknown

// Where a descent ended. It isn't settled if it ran out of steps.
data Landing { trial: Trial, is_settled: Bool }

pub fn Problem.minimize(self) -> Minimum {
  require @samples.size > @quantity.combined_parameter_count()

  claim result.residuals.size == @samples.size

  // The valley runs from the first part's own best curve to the second's. A curve only displaces
  // those if it's really closer.
  alone = single.minimize_part(@part(@second, @samples)).parameters.decline
  var lowest = Landing { trial: @trial(0.0), is_settled: true }
  @keep_closer(edit lowest, Landing { trial: @trial(alone), is_settled: true })

  // Intermediate blocking with a cake often has two minima that are too near for the survey to show
  // two dips. So every trial gets to follow its slope.
  trials = @survey(alone)
  for at, trial in trials {
    slower = trials[max(at - 1, 0)]
    faster = trials[min(at + 1, trials.size - 1)]
    if @descend(slower, trial, faster) is some(landing) { @keep_closer(edit lowest, landing) }
  }

  // As for a single law, a curve only counts as a minimum if it's closer than the limit.
  has_converged = lowest.is_settled
    and lowest.trial.outlook != :unknown
    and @is_closer(lowest.trial, @trial(limiting_decline))
  Minimum { ..@best_with_slowing(lowest.trial.slowing), has_converged }
}

fn Problem.keep_closer(self, edit lowest: Landing, other: Landing) {
  if @is_closer(other.trial, lowest.trial) { lowest = other }
}

// Tries even steps up to `alone`, which is the second part's decline when it's fitted by itself.
// Poor readings can have a minimum anywhere, so it also tries ever faster ones, and the limit.
fn Problem.survey(self, alone: F64) -> List<Trial> {
  require @samples.size > @quantity.parameter_count

  var slowings = List.filled_by(9, eighths => alone * F64(eighths) / 8.0)
  gap = @samples[1].time
  var next = 0.5
  for _ in 0..max_surveyed_slowings {
    if next * gap > 1e12 { break }
    slowings.push(next)

    // Once the slowing is over well within the first gap, the curves change shape only slowly.
    next *= if next * gap < 50.0 { 2.0 } else { 32.0 }
  }

  slowings.push(limiting_decline)
  slowings.sort()
  slowings.dedup()
  slowings.map(slowing => @trial(slowing))
}

// Takes Gauss-Newton steps from a trial, between two others that close in on it. Returns none if
// the way leads past one of them that's lower, since the descent from that one will cover it.
fn Problem.descend(self, low: Trial, start: Trial, high: Trial) -> Landing? {
  require @samples.size > @quantity.parameter_count

  var slower = low, best = start, faster = high
  for _ in 0..max_steps {
    step = match best.outlook {
      :unplugged | :settled => return Landing { trial: best, is_settled: true }
      :step(step) => step
      :unknown if min(slower.squares, faster.squares) < best.squares => return none

      // With no step to go by, this searches the wider side.
      :unknown if best.slowing - slower.slowing > faster.slowing - best.slowing => -F64.infinity()
      :unknown => F64.infinity()
    }

    bound = if step < 0.0 { slower } else { faster }
    room = bound.slowing - best.slowing
    var move = if step.abs() < room.abs() / 2.0 { step } else { room / 2.0 }
    if step.abs() >= room.abs() and bound.squares < best.squares {
      if bound.outlook != :unplugged { return none }

      // An unplugged curve has no descent of its own, and a minimum may lie just short of it.
      move = 0.9 * room
    }

    // Where the valley is nearly flat, a step promises far more than there is to gain. So a
    // descent also settles when it finds level ground all the way to its bound.
    var next = @trial(best.slowing + move)
    if @is_level(best, next) and @is_level(best, bound) {
      return Landing { trial: best, is_settled: true }
    }

    if next.squares < best.squares { swap(edit next, edit best) }
    if next.slowing < best.slowing { slower = next } else { faster = next }
  }

  Landing { trial: best, is_settled: false }
}

fn Problem.trial(self, slowing: F64) -> Trial {
  require @samples.size > @quantity.parameter_count

  curve = @best_with_slowing(slowing)
  Trial { slowing, squares: sum_of_squares(curve.residuals), outlook: @outlook(curve) }
}

fn Problem.outlook(self, curve: Minimum) -> Outlook {
  if curve.parameters.plugging == 0.0 { return :unplugged }
  if not curve.has_converged { return :unknown }
  [_, _, slowing, _] = curve.linearized.solution() else return :unknown
  promises_gain = @tolerance().is_closer(curve.linearized.leftover, curve.linearized.total())
  if promises_gain { :step(slowing) } else { :settled }
}

// Fits the first part on the second part's clock, which is scaled to end at 1 like the run's own.
fn Problem.best_with_slowing(self, slowing: F64) -> Minimum {
  require @samples.size > @quantity.parameter_count

  span = laws.slowed_time(@second, slowing, 1.0)
  slowed = @samples.map(sample => Sample {
    time: laws.slowed_time(@second, slowing, sample.time) / span,
    reading: sample.reading,
    throttle: laws.flux(@second, slowing * sample.time),
  })

  found = single.minimize_part(@part(@first, slowed))
  parameters = Parameters {
    flux: match @quantity {
      :flux => found.parameters.flux
      :volume => found.parameters.flux / span
    },
    plugging: found.parameters.decline / span,
    slowing,
    volume: found.parameters.volume,
  }

  Minimum {
    parameters,
    residuals: found.residuals,
    linearized: @linearize(parameters),
    has_converged: found.has_converged,
  }
}

fn Problem.linearize(self, parameters: Parameters<F64>) -> LeastSquares<4> {
  variables = parameters.as_variables()
  var system = LeastSquares<4>.new(@quantity.combined_parameter_count())
  for sample in @samples {
    predicted = @predict(variables, sample.time)
    system.add(predicted.d, sample.reading - predicted.v)
  }

  system
}

fn Problem.predict<T: Elementary>(self, parameters: Parameters<T>, time: F64) -> T {
  match @quantity {
    :flux => parameters.flux * @fraction_left(parameters, time)
    :volume => {
      slowed_time = laws.slowed_time(@second, parameters.slowing, time)
      fouling = parameters.plugging * slowed_time
      parameters.volume + parameters.flux * slowed_time * laws.mean_flux(@first, fouling)
    }
  }
}

// Returns the flux as a fraction of the initial flux.
pub fn Problem.fraction_left<T: Elementary>(self, parameters: Parameters<T>, time: F64) -> T {
  slowed_time = laws.slowed_time(@second, parameters.slowing, time)
  laws.flux(@first, parameters.plugging * slowed_time)
    * laws.flux(@second, parameters.slowing * time)
}

// Returns the first part's share of the fall in the flux's logarithm, at the end of the run.
pub fn Problem.plugging_share(self, parameters: Parameters<F64>) -> F64 {
  if parameters.plugging == 0.0 { return 0.0 }
  slowed_time = laws.slowed_time(@second, parameters.slowing, 1.0)
  plugged = laws.log_flux(@first, parameters.plugging * slowed_time)
  plugged / (plugged + laws.log_flux(@second, parameters.slowing))
}

fn Problem.part(self, law: SingleLaw, samples: [Sample]) -> curves.Problem {
  curves.Problem { law, quantity: @quantity, samples, reading_rounding: @reading_rounding }
}

fn Problem.is_closer(self, trial: Trial, other: Trial) -> Bool {
  @tolerance().is_closer(trial.squares, other.squares)
}

fn Problem.is_level(self, trial: Trial, other: Trial) -> Bool {
  @tolerance().is_level(trial.squares, other.squares)
}
