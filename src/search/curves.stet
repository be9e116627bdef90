// A single law's curves, and how far each is from a run's samples.
//
// Times go from 0 to 1, and the largest reading is about 1.

import extra/dual { Dual, Elementary }
import ../laws { SingleLaw, stays_finite }
import ../run { Quantity }
import ./least_squares { LeastSquares }
import ./tolerance { Tolerance }

// This is so fast that a law's curve stands for its limit, in which the fouling takes no time.
pub const limiting_decline = 1e100

// A rising curve is a falling one that's read backward, from the end of the run. Read forward, a
// steep one would start with a flux that's too small for a float, or end too near its pole.
pub table Direction | origin: F64 {
  forward           | 0.0
  backward          | 1.0
}

// The flux, its decline and the filtrate volume at the origin. A run of fluxes leaves the volume
// at 0.
pub data Parameters<T: Float> { flux: T, decline: T, volume: T }
pub Parameters is vector

// A number with its derivatives over the three parameters.
pub type Sloped = Dual<F64, 3>

fn Parameters.as_variables(self) -> Parameters<Sloped> {
  [flux, decline, volume] = Dual.variables([@flux.real(), @decline.real(), @volume.real()])
  Parameters { flux, decline, volume }
}

// If another mechanism slows the open pores, `throttle` is the fraction of their flux that it
// leaves. A run of volumes doesn't use it.
pub data Sample { time: F64, reading: F64, throttle: F64 = 1.0 }

pub data Problem {
  law: SingleLaw,
  quantity: Quantity,
  samples: [Sample],
  // How far a reading may be off just from having been a float.
  reading_rounding: F64 = 0.0,
  direction: Direction = :forward,
  // A descent that would go on to a lower decline stops short, and hasn't converged.
  least_decline: F64 = -F64.infinity(),
}

pub fn Problem.tolerance(self) -> Tolerance {
  Tolerance { sample_count: @samples.size, reading_rounding: @reading_rounding }
}

// Where the search ended, and the residuals and the Jacobian there.
pub data Minimum {
  direction: Direction,
  parameters: Parameters<F64>,
  residuals: List<F64>,
  linearized: LeastSquares<3>,
  has_converged: Bool,
}

pub fn Minimum.squares(self) -> F64 { sum_of_squares(@residuals) }

// Returns the curve's parameters when it's read forward, with their derivatives over its own.
pub fn Minimum.read_forward(self, law: SingleLaw) -> Parameters<Sloped> {
  own = @parameters.as_variables()
  match @direction {
    :forward => own
    :backward => Parameters {
      flux: own.flux * laws.flux(law, own.decline),
      decline: -own.decline / (1.0 + law.order * own.decline),
      volume: own.volume - own.flux * laws.mean_flux(law, own.decline),
    }
  }
}

// Returns the flux at the end of the run. Going by `read_forward` would lose that of a steep rise.
pub fn Minimum.final_flux(self, law: SingleLaw) -> Sloped {
  own = @parameters.as_variables()
  match @direction {
    :forward => own.flux * laws.flux(law, own.decline)
    :backward => own.flux
  }
}

// A curve, and the sum of its squared residuals. `position` is ln(1 + decline), along which the
// curves change shape at a fairly even pace.
pub data Trial { parameters: Parameters<F64>, squares: F64, position: F64 }

pub fn Problem.predict<T: Elementary>(self, parameters: Parameters<T>, sample: Sample) -> T {
  offset = sample.time - @direction.origin
  fouling = parameters.decline * offset.abs()
  match @quantity {
    :flux => parameters.flux * sample.throttle * laws.flux(@law, fouling)
    :volume => parameters.volume + parameters.flux * offset * laws.mean_flux(@law, fouling)
  }
}

// Returns each reading less the law's value for it.
pub fn Problem.residuals(self, parameters: Parameters<F64>) -> List<F64> {
  @samples.map(sample => sample.reading - @predict(parameters, sample))
}

pub fn sum_of_squares(residuals: [F64]) -> F64 { residuals.sum(residual => residual * residual) }

// Once the decline is fixed, a law is linear in its other parameters. This finds the best of those.
pub fn Problem.best_with_decline(self, decline: F64) -> Trial? {
  claim if result is some(trial) { identical(trial.parameters.decline, decline) }
  claim if result is some(trial) { stays_finite(@law, trial.parameters.decline) }

  if not laws.holds_at(@law, decline) { return none }
  unit_curve = Parameters { flux: 1.0, decline, volume: 0.0 }
  var system = LeastSquares<3>.new(@quantity.linear_parameter_count())
  for sample in @samples {
    system.add([@predict(unit_curve, sample), 1.0, 0.0], sample.reading)
  }

  [flux, volume, _] = try system.solution()
  parameters = Parameters { flux, decline, volume }
  Trial { parameters, squares: system.leftover, position: decline.log1p() }
}

// Returns the linear problem whose solution is the Gauss-Newton step.
pub fn Problem.linearize(self, parameters: Parameters<F64>) -> LeastSquares<3> {
  variables = parameters.as_variables()
  var system = LeastSquares<3>.new(@quantity.parameter_count)
  for sample in @samples {
    predicted = @predict(variables, sample)
    system.add(predicted.d, sample.reading - predicted.v)
  }

  system
}

pub fn Problem.stop_at(
  self,
  parameters: Parameters<F64>,
  linearized: LeastSquares<3>,
  has_converged: Bool,
) -> Minimum {
  residuals = @residuals(parameters)
  Minimum { direction: @direction, parameters, residuals, linearized, has_converged }
}

// Says that a minimum is the law's own curve, and is only called converged if one more step would
// gain next to nothing, or only fit the readings' rounding.
pub spec fn Problem.is_truly_reported(self, minimum: Minimum) -> Bool {
  count = F64(@samples.size)
  now = (minimum.linearized.total() / count).sqrt()
  after_step = (minimum.linearized.leftover / count).sqrt()
  @is_own_curve(minimum)
    and if minimum.has_converged {
      now - after_step <= 1e-11 * now + 1e-14 or now <= @reading_rounding
    }
}

// Says that a minimum is a curve of the law, with its own Jacobian. If it's called converged, the
// residuals are that curve's, and the samples determine its parameters.
pub spec fn Problem.is_own_curve(self, minimum: Minimum) -> Bool {
  its_problem = Problem { ..self, direction: minimum.direction }
  stays_finite(@law, minimum.parameters.decline)
    and minimum.residuals.size == @samples.size
    and identical(minimum.linearized, its_problem.linearize(minimum.parameters))
    and if minimum.has_converged {
      identical(minimum.residuals, its_problem.residuals(minimum.parameters))
        and minimum.linearized.solution() is not none
    }
}
