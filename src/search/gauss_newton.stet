// Finds the parameters with which a law best fits a run, by Gauss-Newton.
//
// The tolerances here assume that times go from 0 to 1, and that the largest reading is about 1.

import math
import extra/dual { Dual, Elementary }
import ../laws { SingleLaw, stays_finite }
import ./least_squares { LeastSquares }
import ./profile { Trial }
import ./tolerance { Tolerance, perfect_scatter, relative_tolerance }
import ../run { Quantity }

// Most fits take fewer than ten steps. These stop one whose minimum is very flat, or whose best
// curve is a limit that it never reaches, such as a cake on a membrane that has no resistance.
pub const max_steps = 200
const max_halvings = 40

// Two descents to minima that tie can stop a few tolerances apart. So a rising curve's squares have
// to be lower by this fraction, before it counts over a falling one.
const tie_margin = 20.0 * relative_tolerance

// This is so fast that a law's curve stands for its limit, in which the fouling takes no time.
pub const limiting_decline = 1e100

// A rising curve is a falling one that's read backward, from the end of the run. Read forward, a
// steep one would start with a flux that's too small for a float, or end too near its pole.
pub table Direction | origin: F64 {
  forward           | 0.0
  backward          | 1.0
}

// The flux, its decline and the filtrate volume at the origin. A run of fluxes leaves the volume
// at 0.
pub data Parameters<T: Float> { flux: T, decline: T, volume: T }
pub Parameters is vector

// A number with its derivatives over the three parameters.
pub type Sloped = Dual<F64, 3>

fn Parameters.as_variables(self) -> Parameters<Sloped> {
  [flux, decline, volume] = Dual.variables([@flux.real(), @decline.real(), @volume.real()])
  Parameters { flux, decline, volume }
}

// If another mechanism slows the open pores, `throttle` is the fraction of their flux that it
// leaves. A run of volumes doesn't use it.
pub data Sample { time: F64, reading: F64, throttle: F64 = 1.0 }

pub data Problem {
  law: SingleLaw,
  quantity: Quantity,
  samples: [Sample],
  // How far a reading may be off just from having been a float.
  reading_rounding: F64 = 0.0,
  direction: Direction = :forward,
  // The law is a part of a combined one, so it may not rise. A search that would go on to a rising
  // curve stops short, and hasn't converged.
  is_part: Bool = false,
}

fn Problem.tolerance(self) -> Tolerance {
  Tolerance { sample_count: @samples.size, reading_rounding: @reading_rounding }
}

// Where the search ended, and the residuals and the Jacobian there.
pub data Minimum {
  direction: Direction,
  parameters: Parameters<F64>,
  residuals: List<F64>,
  linearized: LeastSquares<3>,
  has_converged: Bool,
}

pub fn Minimum.squares(self) -> F64 { sum_of_squares(@residuals) }

// Returns the curve's parameters when it's read forward, with their derivatives over its own.
pub fn Minimum.read_forward(self, law: SingleLaw) -> Parameters<Sloped> {
  own = @parameters.as_variables()
  match @direction {
    :forward => own
    :backward => Parameters {
      flux: own.flux * laws.flux(law, own.decline),
      decline: -own.decline / (1.0 + law.order * own.decline),
      volume: own.volume - own.flux * laws.mean_flux(law, own.decline),
    }
  }
}

// Returns the flux at the end of the run. Going by `read_forward` would lose that of a steep rise.
pub fn Minimum.final_flux(self, law: SingleLaw) -> Sloped {
  own = @parameters.as_variables()
  match @direction {
    :forward => own.flux * laws.flux(law, own.decline)
    :backward => own.flux
  }
}

// Gauss-Newton only finds the nearest minimum, and samples that are uneven or noisy can have
// several. So this surveys the declines, descends from each dip, and keeps the lowest result. It
// then looks between the trials, wherever there could still be a closer curve.
pub fn Problem.minimize(self) -> Minimum {
  require @samples.size > @quantity.parameter_count and @direction == :forward

  claim @is_truly_reported(result)

  var lowest = @unless_limit_is_as_close(@descend_from_dips() else survey_is_empty())
  if @is_part { return lowest }

  // Whatever beats a perfect fit has only fitted rounding, which mustn't get the law rejected.
  if @steady_if_perfect() is some(steady) {
    return if lowest.has_converged and lowest.parameters.decline >= 0.0 { lowest } else { steady }
  }

  if @rules_out_rising(lowest) { return lowest }

  backward = Problem { ..self, direction: :backward }
  if backward.descend_from_dips() is some(rising) {
    // In a tie, as on readings that are the same backward, a falling curve counts.
    handicap = if lowest.parameters.decline < 0.0 { 1.0 } else { 1.0 + tie_margin }
    if not @tolerance().is_negligible_gain(lowest.squares(), rising.squares() * handicap) {
      lowest = rising
    }
  }

  backward.unless_limit_is_as_close(lowest)
}

// The trial with no decline is never missing, since the samples span some time. That isn't proved,
// so this is the one panic that the package's claims allow.
pub fn survey_is_empty() -> never { panic("a survey has a lowest trial") }

fn Problem.descend_from_dips(self) -> Minimum? {
  require @samples.size >= 2

  claim if result is some(lowest) { @is_truly_reported(lowest) }

  trials = @survey()
  var minima = List<Minimum>()
  for at, trial in trials {
    invariant every minimum in minima { @is_truly_reported(minimum) }

    if not profile.is_dip(trials, at) { continue }

    // Both surveys begin with the steady curve, and the forward one has dealt with a fall from it.
    is_covered = @direction == :backward and at == 0 and @leads_faster(trial) != true

    // A part's survey has gone as far as there was anything to gain.
    if is_covered or (@is_part and @is_on_plateau(trials, at)) {
      minima.push(@stop_at(trial.parameters, @linearize(trial.parameters), has_converged: false))
    } else {
      minima.push(@descend(trial.parameters))
    }
  }

  lowest = try minima.min_by(minimum => minimum.squares())
  @close_in_on_dips(@filled_in(trials, lowest.squares()), lowest)
}

// A minimum can be too narrow for a survey to show, or share a dip with another. So this halves
// each gap that could hide a closer curve than the one with `squares`, until none could.
fn Problem.filled_in(self, take survey: List<Trial>, squares: F64) -> List<Trial> {
  proved require every trial in survey { stays_finite(@law, trial.parameters.decline) }

  claim every trial in result { stays_finite(@law, trial.parameters.decline) }

  var trials = take survey, lowest = squares, from: Size = 0
  for _ in 0..max_steps {
    at = @next_doubtful_gap(trials, from, lowest) else break
    position = (trials[at].position + trials[at + 1].position) / 2.0
    middle = @best_with_decline(position.expm1()) else break
    trials.insert(at + 1, middle)
    lowest = min(lowest, middle.squares)

    // The new trial also changes the curvatures near the gaps before this one.
    from = max(at - 4, 0)
  }

  trials
}

fn Problem.next_doubtful_gap(self, trials: [Trial], from: Size, squares: F64) -> Size? {
  claim if result is some(at) { at < trials.size - 1 }

  for at in from..trials.size - 1 {
    if @tolerance().is_closer(profile.bottom(trials, at), squares)
        and not profile.is_in_bowl(trials, at) {
      return at
    }
  }

  none
}

// Says whether a trial is no different from the fastest, so that only rounding can make it a dip.
fn Problem.is_on_plateau(self, trials: [Trial], at: Size) -> Bool {
  require at < trials.size

  @tolerance().is_level(trials[at].squares, trials[trials.size - 1].squares)
}

// Returns `found`, unless a dip holds a closer curve, or the minimum that its descent stopped short
// of.
fn Problem.close_in_on_dips(self, trials: [Trial], take found: Minimum) -> Minimum {
  proved require @is_truly_reported(found)
  proved require every trial in trials { stays_finite(@law, trial.parameters.decline) }

  claim @is_truly_reported(result)

  var lowest = take found
  for at in 0..trials.size {
    if not profile.is_dip(trials, at) or not @may_improve_on(lowest, trials, at) { continue }
    other = @close_in(trials, at) else continue
    if @tolerance().is_closer(other.squares(), lowest.squares())
        or (@tolerance().is_level(other.squares(), lowest.squares()) and not lowest.has_converged) {
      lowest = other
    }
  }

  lowest
}

// Says whether a dip is worth closing in on, which costs as much as a few surveys.
fn Problem.may_improve_on(self, lowest: Minimum, trials: [Trial], at: Size) -> Bool {
  require at < trials.size

  if @is_on_plateau(trials, at) { return false }
  if @tolerance().is_closer(trials[at].squares, lowest.squares()) { return true }
  if not profile.surrounds(trials, at, lowest.parameters.decline) {
    return @tolerance().is_closer(profile.bottom_around(trials, at), lowest.squares())
  }

  not lowest.has_converged or lowest.is_flat(trials[max(at - 1, 0)..min(at + 2, trials.size)])
}

// Says whether the squares rise toward some trials by under a tenth of what Gauss-Newton expects.
// A step then promises far less than there is to gain, so a descent can converge too soon.
fn Minimum.is_flat(self, nearby: [Trial]) -> Bool {
  spread = @linearized.standard_error([0.0, 1.0, 0.0])
  expected =
    nearby.sum(trial => ((trial.parameters.decline - @parameters.decline) / spread).powi(2))
  squares = @squares()
  nearby.sum(trial => trial.squares - squares) < 0.1 * expected
}

// Finds the minimum between a dip and a neighbor, by bisection. Where the residuals are large, a
// Gauss-Newton step can be hundreds of times too short or too long, but it still leads the right
// way.
fn Problem.close_in(self, trials: [Trial], at: Size) -> Minimum? {
  proved require at < trials.size and stays_finite(@law, trials[at].parameters.decline)

  claim if result is some(minimum) { @is_truly_reported(minimum) }

  var start = trials[at].parameters
  is_faster = try @leads_faster(trials[at])
  neighbor = try trials.get(if is_faster { at + 1 } else { at - 1 })
  room = neighbor.parameters.decline - start.decline
  for halvings in 1..=max_halvings {
    trial = @best_with_decline(start.decline + room * (0.5).powi(halvings)) else break
    if @leads_faster(trial) == is_faster { start = trial.parameters }
  }

  @descend(start)
}

// Says whether the Gauss-Newton step from a trial adds to its decline, if there is a step.
fn Problem.leads_faster(self, trial: Trial) -> Bool? {
  [_, decline, _] = try @linearize(trial.parameters).solution()
  decline > 0.0
}

// Returns none if nothing flows, since any decline would then be as perfect.
fn Problem.steady_if_perfect(self) -> Minimum? {
  claim if result is some(steady) { @is_truly_reported(steady) }

  parameters = (try @best_with_decline(0.0)).parameters
  scatter = (sum_of_squares(@residuals(parameters)) / F64(@samples.size)).sqrt()
  if not (scatter <= perfect_scatter(@reading_rounding)) { return none }
  linearized = @linearize(parameters)
  if linearized.solution() is none { return none }
  @stop_at(parameters, linearized, has_converged: true)
}

// This saves a run with clear fouling the second survey. No rising curve is nearer to a falling one
// than the best steady curve is. So by the triangle inequality, none can beat a falling curve whose
// residuals are a third of the steady curve's.
fn Problem.rules_out_rising(self, minimum: Minimum) -> Bool {
  steady = @best_with_decline(0.0) else return false
  minimum.parameters.decline >= 0.0 and 9.0 * minimum.squares() <= steady.squares
}

// A descent toward the limit gains less and less, until it looks as if it has converged. So a curve
// only counts as a minimum if it's closer than the limit. If the limit is the closer one, it's
// returned, since a rejected law's score still counts against the support for another.
fn Problem.unless_limit_is_as_close(self, minimum: Minimum) -> Minimum {
  proved require @is_truly_reported(minimum)

  claim @is_truly_reported(result)

  limit = @limit() else return minimum
  if not @tolerance().is_negligible_gain(limit.squares(), minimum.squares()) { return minimum }
  if @tolerance().is_negligible_gain(minimum.squares(), limit.squares()) {
    return Minimum { ..minimum, has_converged: false }
  }

  limit
}

// Returns the curve at `limiting_decline`, with the residuals of the closest curve that's at least
// that fast.
fn Problem.limit(self) -> Minimum? {
  claim if result is some(limit) { @is_truly_reported(limit) and not limit.has_converged }

  parameters = (try @best_with_decline(limiting_decline)).parameters
  var limit = @stop_at(parameters, @linearize(parameters), has_converged: false)

  // The other curves no longer change shape by now, but this one grows as the logarithm of the
  // fouling. A faster decline adds a jump at the origin, and in the end leaves only the jump.
  if @law == :intermediate_blocking and @quantity == :volume {
    for has_growth in [true, false] {
      residuals = @residuals_with_jump(has_growth) else continue
      if sum_of_squares(residuals) < limit.squares() { limit.residuals = residuals }
    }
  }

  limit
}

// Fits a volume that jumps at the origin, and may grow as intermediate blocking's does at
// `limiting_decline`. Returns none if the jump opposes the growth, which is a slower curve.
fn Problem.residuals_with_jump(self, has_growth: Bool) -> List<F64>? {
  claim if result is some(residuals) { residuals.size == @samples.size }

  var system = LeastSquares<3>.new(if has_growth { 3 } else { 2 })
  for sample in @samples { system.add(@jump_terms(sample.time), sample.reading) }
  weights = try system.solution()
  [_, jump, growth] = weights
  if jump * growth < 0.0 { return none }
  @samples.map(sample => sample.reading - math.dot(weights, @jump_terms(sample.time)))
}

fn Problem.jump_terms(self, time: F64) -> [F64; 3] {
  elapsed = (time - @direction.origin).abs()
  [1.0, if elapsed == 0.0 { 0.0 } else { 1.0 }, (limiting_decline * elapsed).log1p()]
}

fn Problem.descend(self, start: Parameters<F64>) -> Minimum {
  proved require stays_finite(@law, start.decline)

  claim @is_truly_reported(result)

  var parameters = start, linearized = @linearize(parameters)
  for _ in 0..max_steps {
    [flux, decline, volume] = linearized.solution() else break
    if @tolerance().is_negligible_gain(linearized.total(), linearized.leftover) {
      return @stop_at(parameters, linearized, has_converged: true)
    }

    step = Parameters { flux, decline, volume }
    parameters = @take_step(parameters, step, linearized) else break
    linearized = @linearize(parameters)
  }

  @stop_at(parameters, linearized, has_converged: false)
}

fn Problem.stop_at(
  self,
  parameters: Parameters<F64>,
  linearized: LeastSquares<3>,
  has_converged: Bool,
) -> Minimum {
  residuals = @residuals(parameters)
  Minimum { direction: @direction, parameters, residuals, linearized, has_converged }
}

// Returns each reading less the law's value for it.
fn Problem.residuals(self, parameters: Parameters<F64>) -> List<F64> {
  @samples.map(sample => sample.reading - @predict(parameters, sample))
}

pub fn sum_of_squares(residuals: [F64]) -> F64 { residuals.sum(residual => residual * residual) }

fn Problem.predict<T: Elementary>(self, parameters: Parameters<T>, sample: Sample) -> T {
  offset = sample.time - @direction.origin
  fouling = parameters.decline * offset.abs()
  match @quantity {
    :flux => parameters.flux * sample.throttle * laws.flux(@law, fouling)
    :volume => parameters.volume + parameters.flux * offset * laws.mean_flux(@law, fouling)
  }
}

// Tries no decline, and then ever faster ones until the fouling is over well within the gap at the
// origin. Each is √2 times the one before.
fn Problem.survey(self) -> List<Trial> {
  require @samples.size >= 2

  claim every trial in result { stays_finite(@law, trial.parameters.decline) }

  gap = match @direction {
    :forward => @samples[1].time
    :backward => 1.0 - @samples[@samples.size - 2].time
  }

  var declines: List<F64> = [0.0]
  for step in -2..160 {
    decline = (0.5 * F64(step)).exp2()
    if decline * gap > 100.0 { break }
    declines.push(decline)
  }

  var trials = declines.filter_map(decline => @best_with_decline(decline))
  if @is_part { @survey_toward_limit(edit trials) }
  trials
}

// Adds ever faster trials, for as long as they come closer. A descent can take hundreds of steps to
// go as far, which is too slow for a part, since that's fitted dozens of times over.
fn Problem.survey_toward_limit(self, edit trials: List<Trial>) {
  proved require every trial in trials { stays_finite(@law, trial.parameters.decline) }

  claim every trial in trials { stays_finite(@law, trial.parameters.decline) }

  for _ in 0..max_steps {
    [before, last] = trials.last_items(2) else return
    if not @tolerance().is_closer(last.squares, before.squares) { return }
    decline = last.parameters.decline.pow(1.25)
    if decline > limiting_decline { return }
    trials.push(@best_with_decline(decline) else return)
  }
}

// Once the decline is fixed, a law is linear in its other parameters. This finds the best of those.
fn Problem.best_with_decline(self, decline: F64) -> Trial? {
  claim if result is some(trial) { identical(trial.parameters.decline, decline) }
  claim if result is some(trial) { stays_finite(@law, trial.parameters.decline) }

  if not laws.holds_at(@law, decline) { return none }
  unit_curve = Parameters { flux: 1.0, decline, volume: 0.0 }
  var system = LeastSquares<3>.new(@quantity.parameter_count - 1)
  for sample in @samples {
    system.add([@predict(unit_curve, sample), 1.0, 0.0], sample.reading)
  }

  [flux, volume, _] = try system.solution()
  parameters = Parameters { flux, decline, volume }
  Trial { parameters, squares: system.leftover, position: decline.log1p() }
}

// Returns the linear problem whose solution is the Gauss-Newton step.
fn Problem.linearize(self, parameters: Parameters<F64>) -> LeastSquares<3> {
  variables = parameters.as_variables()
  var system = LeastSquares<3>.new(@quantity.parameter_count)
  for sample in @samples {
    predicted = @predict(variables, sample)
    system.add(predicted.d, sample.reading - predicted.v)
  }

  system
}

// Halves the step until it gains a quarter of what the linear problem promises. If any gain would
// do, a law that fits badly could overshoot back and forth until it ran out of steps.
fn Problem.take_step(
  self,
  from: Parameters<F64>,
  step: Parameters<F64>,
  linearized: LeastSquares<3>,
) -> Parameters<F64>? {
  claim if result is some(next) { stays_finite(@law, next.decline) }

  for halvings in 0..max_halvings {
    fraction = (0.5).powi(halvings)
    next = from + step * fraction
    if not laws.holds_at(@law, next.decline) { continue }
    if next.decline < 0.0 and @is_part { continue }
    promised = fraction * (2.0 - fraction) * linearized.explained()
    goal = linearized.total() - 0.25 * promised
    if sum_of_squares(@residuals(next)) <= goal { return next }

    // Under heavy fouling the good curves lie in a narrow, bent valley, and a straight step of any
    // useful length leaves it. Refitting the linear parameters goes back down to its floor.
    if @best_with_decline(next.decline) is some(refitted) and refitted.squares <= goal {
      return refitted.parameters
    }
  }

  none
}

// Says that a minimum is a curve of the law, with its own Jacobian. If it's called converged, the
// residuals are that curve's, the samples determine its parameters, and one more step would gain
// next to nothing or only fit the readings' rounding, or else it's a steady curve that's perfect.
spec fn Problem.is_truly_reported(self, minimum: Minimum) -> Bool {
  its_problem = Problem { ..self, direction: minimum.direction }
  count = F64(@samples.size)
  now = (minimum.linearized.total() / count).sqrt()
  after_step = (minimum.linearized.leftover / count).sqrt()
  is_perfectly_steady = minimum.parameters.decline == 0.0
    and (sum_of_squares(minimum.residuals) / count).sqrt() <= max(1e-12, @reading_rounding)
  stays_finite(@law, minimum.parameters.decline)
    and minimum.residuals.size == @samples.size
    and identical(minimum.linearized, its_problem.linearize(minimum.parameters))
    and if minimum.has_converged {
      identical(minimum.residuals, its_problem.residuals(minimum.parameters))
        and minimum.linearized.solution() is not none
        and (now - after_step <= 1e-11 * now + 1e-14
          or now <= @reading_rounding
          or is_perfectly_steady)
    }
}
