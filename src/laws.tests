import extra/dual

// These are on both sides of each switch between a series and a formula.
const foulings = [
  -0.4, -1.01e-4, -0.99e-4, 0.0, 1e-12, 0.99e-4, 1.01e-4, 2e-3, 0.05, 0.3, 5.0, 200.0,
]

test "every law starts at the initial flux" {
  law = each(SingleLaw.all)
  expect flux(law, 0.0) == 1.0 and mean_flux(law, 0.0) == 1.0
}

test "each flux solves Hermia's equation, dJ/dt = -J^(3 - n)" {
  (law, n) = each(
    (SingleLaw.complete_blocking, 2.0),
    (SingleLaw.standard_blocking, 1.5),
    (SingleLaw.intermediate_blocking, 1.0),
    (SingleLaw.cake_filtration, 0.0),
  )
  fouling = each(foulings)
  slope = dual.derivative(x => flux(law, x), fouling)
  expect (slope / flux(law, fouling).pow(3.0 - n)).is_near(-1.0, 1e-13)
}

test "the filtrate grows at the rate of the flux" {
  law = each(SingleLaw.all)
  fouling = each(foulings)
  expect dual.derivative(x => x * mean_flux(law, x), fouling).is_near(flux(law, fouling), 1e-14)
}

test "the derivative survives where there's almost no fouling" {
  law = each(SingleLaw.all)
  expect dual.derivative(x => mean_flux(law, x), each(-1e-15, 0.0, 1e-15)).is_near(-0.5, 1e-14)
}

test "the flux's logarithm survives where the flux itself rounds to 1 or to 0" {
  law = each(SingleLaw.all)
  fouling = each(foulings)
  expect log_flux(law, fouling).is_near(flux(law, fouling).ln(), 1e-13)
  expect log_flux(law, 1e-20) == -1e-20 and log_flux(:complete_blocking, 1e4) == -1e4
}

test holds_at {
  :complete_blocking, -50.0    => true
  :standard_blocking, -1.9     => true
  :standard_blocking, -2.0     => false
  :intermediate_blocking, -0.9 => true
  :intermediate_blocking, -1.0 => false
  :cake_filtration, -0.4       => true
  :cake_filtration, -0.5       => false
}

test "each rate constant has the unit that README.md gives" {
  expect Mechanism.all[..4].map(law => "{law.rate_unit}") == ["1/s", "1/m", "1/m", "s/m²"]
  law = each(Mechanism.all)
  expect law.rate_unit == law.first.mechanism.rate_unit
  expect law.second_rate_unit == law.second?.mechanism.rate_unit
}

test "each single law is the mechanism of the same name" {
  law = each(SingleLaw.all)
  expect law.mechanism.name == law.name and law.mechanism.first == law
}
