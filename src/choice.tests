import ./fit { Rejection }
import ./solution { Estimate }

// Returns a fit of four points, two of which are spare.
fn scoring(mechanism: Mechanism, score: F64, rejection: Rejection? = none) -> Fit {
  one = Estimate { value: 1.0, standard_error: 0.1 }
  found = Solution {
    resistance: one,
    rate_constant: one,
    initial_flux: one,
    initial_volume: none,
    residuals: [0.0, 0.0, 0.0, 0.0],
    scatter: 0.0,
    score,
    drift: 0.0,
    missed_start: false,
    degrees_of_freedom: 2,
    has_converged: true,
  }

  Fit { mechanism, solution: found, rejection }
}

test "the lowest score is chosen, and the next lowest is its rival" {
  fits = [
    scoring(:complete_blocking, 5.0),
    scoring(:standard_blocking, -10.0),
    scoring(:intermediate_blocking, -40.0),
    scoring(:cake_filtration, 0.0),
  ]

  expect choose(fits) == Choice {
    mechanism: :intermediate_blocking,
    score: -40.0,
    rival: Rival { mechanism: :standard_blocking, lead: 30.0 },
    drift: 0.0,
    missed_start: false,
    support: :strong,
  }
}

test "a tie goes to the first law, and is inconclusive" {
  chosen = choose([scoring(:standard_blocking, 1.0), scoring(:cake_filtration, 1.0)])
  expect chosen?.mechanism == :standard_blocking and chosen?.support == :inconclusive
}

test "a rejected fit isn't chosen, but its better score makes the choice inconclusive" {
  fits = [
    scoring(:complete_blocking, -99.0, :negative_resistance),
    scoring(:standard_blocking, 0.0),
    scoring(:cake_filtration, 99.0),
  ]

  expect choose(fits) == Choice {
    mechanism: :standard_blocking,
    score: 0.0,
    rival: Rival { mechanism: :complete_blocking, lead: -99.0 },
    drift: 0.0,
    missed_start: false,
    support: :inconclusive,
  }
}

test "there's no choice if no fit is accepted" {
  expect choose([]) is none
  expect choose(Mechanism.all.map(law => scoring(law, -99.0, :negative_rate_constant))) is none
}

test "a score that isn't a number is no rival" {
  fits = [scoring(:complete_blocking, F64.nan(), :out_of_range), scoring(:cake_filtration, 1.0)]
  expect choose(fits) == Choice {
    mechanism: :cake_filtration,
    score: 1.0,
    rival: none,
    drift: 0.0,
    missed_start: false,
    support: :inconclusive,
  }
}

fn drifting(fit: Fit, drift: F64) -> Fit {
  Fit { ..fit, solution: fit.solution.map(found => Solution { ..found, drift }) }
}

test "a choice reports the drift of its own fit, with a rival or without" {
  other = drifting(scoring(:complete_blocking, each(50.0, F64.nan()), :not_converged), 0.75)
  expect choose([other, drifting(scoring(:cake_filtration, 1.0), 0.25)])?.drift == 0.25
}

fn support_with_half_the_points_spare(lead: F64) -> Support? {
  choose([scoring(:complete_blocking, lead), scoring(:cake_filtration, 0.0)])?.support
}

test support_with_half_the_points_spare {
  3.9  => :inconclusive
  4.0  => :weak
  11.9 => :weak
  12.0 => :moderate
  19.9 => :moderate
  20.0 => :strong
}

// A drift of 0.6 leaves a quarter of the evidence. The rival's own drift doesn't count.
fn support_with_drift_too(lead: F64) -> Support? {
  rival = drifting(scoring(:complete_blocking, lead, :not_converged), 0.9)
  choose([rival, drifting(scoring(:cake_filtration, 0.0), 0.6)])?.support
}

test support_with_drift_too {
  -99.0 => :inconclusive
  15.9  => :inconclusive
  16.0  => :weak
  47.9  => :weak
  48.0  => :moderate
  79.9  => :moderate
  80.0  => :strong
}

fn missing_start(fit: Fit) -> Fit {
  Fit { ..fit, solution: fit.solution.map(found => Solution { ..found, missed_start: true }) }
}

test "a fit that missed the start is still chosen, and is inconclusive whatever its lead" {
  other = scoring(:cake_filtration, each(1e9, F64.nan()), :not_converged)
  best = scoring(:standard_blocking, 0.0)
  plain = choose([best, other]) else panic("one fit is accepted")
  expect choose([missing_start(best), other])
    == Choice { ..plain, missed_start: true, support: :inconclusive }
}

test "a rival that missed the start costs the choice nothing" {
  chosen =
    choose([missing_start(scoring(:standard_blocking, 99.0)), scoring(:cake_filtration, 0.0)])
  expect chosen?.missed_start == false and chosen?.support == :strong
}

test "a combined law is only its own part's rival if it scores lower" {
  part = each(Mechanism.complete_blocking, Mechanism.cake_filtration)
  (score, rival, support) = each(
    (0.1, Mechanism.standard_blocking, Support.strong),
    (0.0, Mechanism.standard_blocking, Support.strong),
    (-0.1, Mechanism.complete_cake, Support.inconclusive),
  )
  chosen = choose([
    scoring(part, 0.0),
    scoring(:standard_blocking, 50.0),
    scoring(:complete_cake, score, :not_converged),
  ])
  expect chosen?.mechanism == part
    and chosen?.rival?.mechanism == rival
    and chosen?.support == support
}

test "any other pair of laws can be rivals, even if they share a part or one adds nothing" {
  (best, other) = each(
    (Mechanism.standard_blocking, Mechanism.complete_cake),
    (Mechanism.complete_cake, Mechanism.cake_filtration),
    (Mechanism.complete_cake, Mechanism.intermediate_cake),
  )
  chosen = choose([scoring(best, 0.0), scoring(other, 1.0, :adds_nothing)])
  expect chosen?.rival == Rival { mechanism: other, lead: 1.0 }
}

// Half of the points are spare, and a drift of 0.6 leaves a quarter of the evidence.
fn mixture_support_with_a_close_pair(lead: F64) -> Support? {
  chosen = try choose([
    scoring(:complete_blocking, 999.0),
    drifting(scoring(:cake_filtration, lead, :not_converged), 0.9),
    drifting(scoring(:complete_cake, 0.0), 0.6),
    scoring(:intermediate_cake, 0.5),
  ])

  mixture = try chosen.mixture_support
  expect chosen.support == :inconclusive
    and mixture.single == :cake_filtration
    and mixture.lead == lead
  mixture.support
}

test mixture_support_with_a_close_pair {
  -99.0 => :inconclusive
  0.0   => :inconclusive
  15.9  => :inconclusive
  16.0  => :weak
  47.9  => :weak
  48.0  => :moderate
  79.9  => :moderate
  80.0  => :strong
}
