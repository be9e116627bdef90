// Hermia's four laws of fouling at constant pressure, and the pairs of them that can be combined.
//
// Each of the four solves dJ/dt = -k J^(1 + order), for a flux J that starts at 1. So in every law,
// k is the fraction of the flux that's lost per unit of time at the start. It's called the decline
// here.

import extra/dual { Elementary }
import ./run { Quantity }

// The order is 2 - n, where n is Hermia's exponent. A law's rate constant is its decline divided by
// the initial flux to the power `flux_power`, as in Bolton, LaCasse and Kuriyel (2006).
pub table SingleLaw     | order: F64 | flux_power: Int | mechanism: Mechanism {
  // Each particle plugs a pore.
  complete_blocking     | 0.0        | 0               | :complete_blocking
  // Deposits narrow the pores.
  standard_blocking     | 0.5        | 1               | :standard_blocking
  // Particles plug pores, or land on particles that already do.
  intermediate_blocking | 1.0        | 1               | :intermediate_blocking
  // A growing layer covers the membrane.
  cake_filtration       | 2.0        | 2               | :cake_filtration
}

// The unit of each single law's rate constant.
const complete_unit = "1/s"
const standard_unit = "1/m"
const intermediate_unit = "1/m"
const cake_unit = "s/m²"

// What a run can be fitted to, in the order of its fits. A combined law has a second part, which
// slows the pores that its first part hasn't plugged.
pub table Mechanism | first: SingleLaw | rate_unit: Str | second: SingleLaw? = none
    | second_rate_unit: Str? = none {
  complete_blocking     | :complete_blocking     | complete_unit
  standard_blocking     | :standard_blocking     | standard_unit
  intermediate_blocking | :intermediate_blocking | intermediate_unit
  cake_filtration       | :cake_filtration       | cake_unit
  complete_standard     | :complete_blocking     | complete_unit     | :standard_blocking | standard_unit
  intermediate_standard | :intermediate_blocking | intermediate_unit | :standard_blocking | standard_unit
  complete_cake         | :complete_blocking     | complete_unit     | :cake_filtration   | cake_unit
  intermediate_cake     | :intermediate_blocking | intermediate_unit | :cake_filtration   | cake_unit
}

// A part has its single law's unit. Callers read the units as columns, which can't be computed.
claim every mechanism: Mechanism {
  mechanism.rate_unit == mechanism.first.mechanism.rate_unit
    and mechanism.second_rate_unit == mechanism.second?.mechanism.rate_unit
}

pub fn Mechanism.is_combined(self) -> Bool { @second is not none }

pub fn parameter_count(mechanism: Mechanism, quantity: Quantity) -> Int {
  if mechanism.is_combined() {
    quantity.combined_parameter_count()
  } else {
    quantity.parameter_count
  }
}

// A fit needs one point to spare, or its residuals would say nothing about the readings' errors.
pub fn points_needed(mechanism: Mechanism, quantity: Quantity) -> Int {
  parameter_count(mechanism, quantity) + 1
}

// Says whether this is a combined law, and the other is one of its two parts.
pub fn Mechanism.has_part(self, other: Mechanism) -> Bool {
  claim result == is_part_of(other, self)

  second = @second else return false
  other == @first.mechanism or other == second.mechanism
}

// This shares nothing with the table, so that a wrong cell there fails the proof.
pub spec fn is_part_of(part: Mechanism, whole: Mechanism) -> Bool {
  match whole {
    :complete_standard => part is :complete_blocking | :standard_blocking
    :intermediate_standard => part is :intermediate_blocking | :standard_blocking
    :complete_cake => part is :complete_blocking | :cake_filtration
    :intermediate_cake => part is :intermediate_blocking | :cake_filtration
    :complete_blocking | :standard_blocking | :intermediate_blocking | :cake_filtration => false
  }
}

// In these functions, `fouling` is the decline times the time that has passed.

// A flux that rises becomes infinite after some time, and the formulas mean nothing from then on.
pub fn holds_at(law: SingleLaw, fouling: F64) -> Bool {
  claim if result { stays_finite(law, fouling) }

  1.0 + law.order * fouling > 0.0
}

// Says that a rising flux hasn't reached the pole of its formula in `flux`.
pub spec fn stays_finite(law: SingleLaw, fouling: F64) -> Bool {
  match law {
    :complete_blocking => true
    :standard_blocking => fouling > -2.0
    :intermediate_blocking => fouling > -1.0
    :cake_filtration => fouling > -0.5
  }
}

// Returns the flux as a fraction of the initial flux.
pub fn flux<T: Elementary>(law: SingleLaw, fouling: T) -> T {
  match law {
    :complete_blocking => (-fouling).exp()
    :standard_blocking => (1.0 + 0.5 * fouling).powi(-2)
    :intermediate_blocking => 1.0 / (1.0 + fouling)
    :cake_filtration => 1.0 / (1.0 + 2.0 * fouling).sqrt()
  }
}

// Returns the logarithm of `flux`, even where that's too near 0 or 1 for a float.
pub fn log_flux(law: SingleLaw, fouling: F64) -> F64 {
  if law.order == 0.0 { -fouling } else { -(law.order * fouling).log1p() / law.order }
}

// Returns the filtrate so far, as a fraction of what the initial flux would have passed.
pub fn mean_flux<T: Elementary>(law: SingleLaw, fouling: T) -> T {
  // Two of the formulas are 0/0 at zero, and near it their derivatives are lost to rounding. Their
  // series are exact to the last digit there.
  x = fouling
  is_slight = x.real().abs() < 1e-4
  match law {
    :complete_blocking if is_slight => 1.0 - x * (1.0 / 2.0 - x * (1.0 / 6.0 - x / 24.0))
    :complete_blocking => -(-x).expm1() / x
    :standard_blocking => 1.0 / (1.0 + 0.5 * x)
    :intermediate_blocking if is_slight => 1.0 - x * (1.0 / 2.0 - x * (1.0 / 3.0 - x / 4.0))
    :intermediate_blocking => x.log1p() / x
    :cake_filtration => 2.0 / (1.0 + (1.0 + 2.0 * x).sqrt())
  }
}

// Returns how long the initial flux would take to pass what a law has passed by `time`. The first
// part of a combined law runs on its second part's slowed time.
pub fn slowed_time<T: Elementary>(law: SingleLaw, decline: T, time: F64) -> T {
  time * mean_flux(law, decline * time)
}
