# fouling

This Stet package tells you why a membrane's flux is falling: whether its pores are being plugged, narrowed or covered by a cake. Each calls for a different cleaning.

You give it the timed volumes or fluxes of a constant-pressure run. It fits complete, standard and intermediate blocking and cake filtration by Gauss-Newton, and says which the run supports best, and how strongly. It can also fit two mechanisms at once, and say how much resistance the fouling added.

## Analyzing a run

Add this folder to your program with `stet add DIR lab/fouling`. Put this in the program's src/main.stet, and start it with `stet run`.

```stet
import lab/fouling { Point, Run }

fn main() {
  milliliters = [0.0, 66.6, 117.8, 160.7, 198.9, 233.1, 264.8, 293.9, 321.5]
  points = List.filled_by(milliliters.size, i => Point {
    time_ms: i * 300_000,
    reading: milliliters[i] * 1e-6,
  })

  run = Run { quantity: :volume, points, area_m2: 13.4e-4, pressure_pa: 100_000.0 }
  match fouling.analyze(run).choice {
    some(choice) => Console.print("{choice.mechanism}, {choice.support}")
    none => Console.print("no law was accepted")
  }
}
```

It prints `cake_filtration, strong`. To see every fit of three runs, use `stet run demo/main.stet` in this folder. Read the [limits](#limits) before you act on an answer.

## What's proved, and what's only tested

What the package does with each fit's numbers is proved, for every run:
- A faulty run is refused, and a sound one never is.
- A fit with a negative resistance or rate constant is rejected, and never chosen.
- The choice is the accepted fit with the lowest score, and there's no choice exactly when no fit is accepted.
- The choice never has more support than its lead over its rival allows.

**That the numbers are right is only tested,** on synthetic data. That goes for each curve, its standard errors, scatter, score, drift and fouling resistance, for whether it converged or missed the start, and for the score's floor. So a fit isn't proved to be its law's closest curve. The [full lists](#the-proofs-and-tests-in-detail) are at the end.

## Runs

`analyze(run)` returns the `fits` and the `choice`, if there is one. It fails with an `InvalidRun` if the timestamps don't strictly increase, a reading isn't finite, or the area, pressure, viscosity or a given clean resistance isn't finite and above zero. `analyze_all(runs)` returns `:analyzed(analysis)` or `:refused(reason)` for each run, in order.

Units are SI, apart from the timestamps. A reading is a `:flux` in m/s (L/(m² h) divided by 3.6 million) or the cumulative `:volume` in m³. `viscosity_pa_s` is that of water at 20 °C unless you set it. Time counts from the first point, so begin with the start of filtration if you want the clean membrane's resistance.

## Fits

| Mechanism | Flux at time t | Unit of K |
|-|-|-|
| `complete_blocking` | J₀ exp(−K t) | 1/s |
| `standard_blocking` | J₀ / (1 + K J₀ t / 2)² | 1/m |
| `intermediate_blocking` | J₀ / (1 + K J₀ t) | 1/m |
| `cake_filtration` | J₀ / √(1 + 2 K J₀² t) | s/m² |

A fit's `solution` has the `resistance` ΔP / (μ J₀), the `rate_constant` K and the `initial_flux` J₀, each with its standard error. Volumes are fitted to the flux's integral plus an `initial_volume`, so a single law has p = 2 parameters for fluxes and p = 3 for volumes. The solution also has the `residuals`, their root mean square or `scatter`, and the `score`. That's Schwarz's criterion for n points, n ln(RSS / n) + p ln n, and lower is better.

A fit that isn't accepted has a `rejection`, which prints as a sentence. It's the first of these that applies: `too_few_points` (under p + 1), `negative_resistance`, `negative_rate_constant`, `adds_nothing` for a combined law, `not_converged`, `out_of_range` for a float, and `negative_fouling_resistance`. The fit keeps its solution, unless there were too few points.

**A fit is perfect** when its scatter is at or under the score's floor. The floor is 1e-12 of the largest flux or change in volume, or 2⁻⁵¹ of the first volume if that's more. A perfect fit scores as if its scatter were the floor, so perfect fits with as many parameters tie. If a steady flow fits perfectly, every single law accepts it, even where rounding makes it rise a little.

## The choice

The choice is the accepted fit with the lowest score. The fits are in the order of the table above, and the first wins a tie. The choice's `rival` is the best-scoring other law, even a rejected one, with the choice's `lead` over it. Its `support` grades lead × (n − p) / n × (1 − d) / (1 + d), which discounts luck in a short run and the drift d:

| Under 2 | 2 to 6 | 6 to 10 | 10 or more |
|-|-|-|-|
| `inconclusive` | `weak` | `moderate` | `strong` |

Each solution has two warnings, and the choice repeats those of its own fit.

**`drift`** says how much each residual repeats the one before it. It's the sum of the products of neighboring residuals, whatever the time between them, divided by the sum of all their squares. It's 0 if that's negative, or if the fit is perfect. Independent errors give a drift near 0, and long waves give one near 1.

**`missed_start`** is true when the fitted flux at the second timestamp is under a tenth of the initial flux. The choice is then `inconclusive`, whatever its lead. Cake filtration alone never misses the start, since a thick slurry really does lose its flux that fast.

## Combined laws and the fouling resistance

A run can ask for either of these. This example asks for both.

```stet
import lab/fouling { Point, Run }

fn main() {
  milliliters = [
    0.0, 69.1, 123.4, 168.8, 208.1, 242.9, 274.2, 302.7, 328.9, 353.2, 375.8, 397.0, 416.9,
  ]

  points = List.filled_by(milliliters.size, i => Point {
    time_ms: i * 300_000,
    reading: milliliters[i] * 1e-6,
  })

  run = Run { quantity: :volume, points, area_m2: 13.4e-4, pressure_pa: 100_000.0 }
  analysis = fouling.analyze(Run { ..run, combined_laws: true, clean_resistance_per_m: 4.5e11 })
  choice = analysis.choice else return
  Console.print("{choice.mechanism}, {choice.support}")
  if choice.mixture_support is some(mixture) {
    Console.print("a mixture rather than {mixture.single}, {mixture.support}")
  }

  found = analysis.fits[Int(choice.mechanism)].solution else return
  if found.plugging_share is some(share) { Console.print("plugging share {share.to_fixed(3)}") }
  if found.fouling_resistance is some(added) {
    Console.print("fouling resistance {(added.value / 1e12).to_fixed(3)}e12 1/m")
  }
}
```

Without combined laws, this run is `intermediate_blocking, moderate`. Here it prints:

```text
complete_cake, strong
a mixture rather than intermediate_blocking, strong
plugging share 0.263
fouling resistance 1.625e12 1/m
```

### Combined laws

Ask for them when the feed may both plug pores and leave a deposit, when the residuals drift, or when a run comes back as intermediate blocking, which is what plugged pores under a cake usually pass for. A single law may then get a lower grade, since it has more rivals.

The laws are Bolton, LaCasse and Kuriyel's: `complete_standard`, `intermediate_standard`, `complete_cake` and `intermediate_cake`. Their fits follow the single ones, in that order. A mechanism's `first` part plugs pores, and its `second` slows those that are still open. Let u be the volume per area that the second part alone would pass by time t, divided by J₀. The volume is the first part's at time u, and the flux is J₀ F₁(u) F₂(t), where F is a part's flux divided by J₀.

The solution gains a `second_rate_constant`, so p is one higher, and each constant has its single law's unit. The fit is the closest curve with neither of them negative. It `adds_nothing` unless it's closer to the readings than the single fits of both its parts, accepted or not, by more than rounding and the score's floor. A combined law can always copy its own part, so it's only that part's rival if it scores lower.

A combined choice has two grades, and a missed start makes both inconclusive. Its `support` says whether the readings show this pair. Its `mixture_support` says whether they show two mechanisms at all, by grading its `lead` over the best-scoring `single` law, even a rejected one, in the same way.

| Support | Mixture support | What to conclude |
|-|-|-|
| high | high | The readings show this pair. |
| low | high | They show two mechanisms, but not which pair. Count on what the choice and its `rival` have in common. |
| low | low | They show no clear second mechanism, and the `single` law may be enough. |

The `plugging_share` is ln F₁ / ln(F₁ F₂) at the last timestamp, so it changes with the length of the run. Near 1, plugging caused nearly all of the fall in flux, and near 0 the second part did.

### The fouling resistance

To learn how much a cleaning has to remove, measure the membrane's resistance with clean water before the run, and give it as `clean_resistance_per_m`. Every solution then has a `fouling_resistance`, in 1/m. It's ΔP / (μ J) less the clean resistance, where J is the fitted curve's flux at the last timestamp. So whatever the membrane had gained before the first timestamp counts too.

If it's too large for a float, as when readings go on long after the membrane is plugged, it and its standard error are positive infinity. If only the standard error is too large, that alone is infinite. Neither rejects the fit. A clean resistance changes no curve, residuals or score, but a fit is rejected if its fouling resistance is negative.

## Limits

**Strong support can still be wrong.** It only compares the laws that were fitted, and assumes that the readings' errors are of one size.

| What can mislead it | What to do |
|-|-|
| Several leading zeros on an old totalizer can pass for complete blocking, with no drift and no missed start. | Remove every reading from before the logger heard from the totalizer. |
| One high first flux, as from a pump's surge, can pass for a cake. Other wild readings can mislead too, and the package drops none. | Analyze the run again without that reading, and distrust a choice that changes. |
| Readings that go on after the pump stops can pass for complete blocking, whatever the drift. | Cut the run where the pressure came off. |
| Three rounded readings can fit a wrong law by luck. | Take six or more, and keep all of the meter's digits. |
| Errors that add up, as when a totalizer sums a flow meter, cause drift. They can pass for a mixture or, rarely, a wrong law. | Pass the meter's fluxes instead. |
| A changing temperature causes drift. Warming by one degree can pass for a mixture, with little drift to warn of it. | Hold the temperature steady, or correct the readings to one viscosity. |
| Errors in proportion to the flux can pass for a mixture. | Confirm the mixture with weighed volumes. |
| A flow that starts even seconds after the first reading can pass for a mixture. | Remove the readings from before the flow began. |
| Cake with standard blocking isn't fitted, and nor is one mechanism after another. | Look at the residuals before you clean, especially if they drift. Analyze a run's stages separately. |
| Strong support for a single law doesn't rule out a little of a second mechanism. | Ask for combined laws, and look at the fits that contain it. |

Some answers are missing, weak or less exact than they look.

| What can happen | What to do |
|-|-|
| A fit that missed the start can't be trusted for its initial flux or resistance. | Check the first readings for a logger's 0. If they're sound, repeat the run with readings closer together at the start. |
| A cake with hundreds of times its membrane's resistance can be rejected as `not_converged`. It's then the `rival`, with a negative `lead`. | Suspect a cake, and repeat the run with readings closer together at the start. |
| A last reading that's far too high, as in a backwash, can leave no choice. | Remove that reading. |
| A clean resistance above a curve's last total rejects that fit, which can change the choice or leave none. On a steady flow that was summed into volumes, rounding can be enough. | Check its unit, and the viscosity. If the fouling resistance is tiny, or within a few standard errors of zero, the membrane may just have stayed clean. |
| A combined fit can be accepted, though not chosen, for a gain that's only where its part's search stopped. | Go by the choice and its mixture support. |
| Standard errors take the law as right, the clean resistance as exact and the readings' errors as independent. | If there's drift, repeat the run to see how much the numbers vary. |
| The fouling resistance and the plugging share depend on the law. | If the support is low, look at the rival's numbers too. |

Time and memory grow about in step with the points, so thin a long run if it's too slow. A run of 100,000 takes about a second, or a few if its fouling is faint or a law doesn't converge. One that's nothing but noise can take ten seconds, and now and then several times that. With combined laws, 10,000 points take two to five seconds, or up to about fifteen if they're only noise, and 100,000 take under a minute if the fouling is clear.

## The proofs and tests in detail

Run them with `stet prove --thorough` and `stet test --thorough --scripts`.

### Proved

These hold for every run, in `analyze` and `analyze_all`:
- A run is refused exactly when it has a fault that's listed under [Runs](#runs). The reason is a fault that it has, and an index is the first point with that fault. Any other run gets four fits, or eight if it asks for combined laws.
- A fit is rejected for too few points exactly when it has fewer than p + 1. Any other has a solution, with a residual for each point, and with a fouling resistance exactly when the run gives a clean resistance.
- A fit is rejected for the first reason that applies to its reported numbers, and accepted if none does. An accepted fit's estimates, standard errors, plugging share, residuals and score are finite, except that the fouling resistance and its standard error may be positive infinity.
- An accepted combined fit has both rate constants above zero, and a smaller scatter than the single fit of either part.
- The choice is the first accepted fit with the lowest score. Its rival, leads and grades are as described above, among the laws with finite scores. So `weak`, `moderate` and `strong` mean that every law that could be the rival scores worse by at least 2, 6 and 10. For mixture support, which only a combined choice has, every single law does.
- A choice reports its own fit's drift and missed start, and neither ever raises a grade. A missed start makes both grades inconclusive. The drift is never negative, and cake filtration alone never misses the start.
- The call ends, no index or integer goes out of range, and it can only panic at the one check named below.

In `analyze`, giving or changing a clean resistance changes nothing in any solution but its fouling resistance.

Two things are proved of the search for a single law's curve, in its own scaled units, and not of a combined law's:
- It never returns a rising curve whose formula reaches an infinite flux during the run. A steep rise is fitted backward from the run's end, and this is proved in that direction.
- It only says that it converged if the residuals are its curve's, and another Gauss-Newton step exists but promises next to no gain, or would only fit the readings' rounding. A steady curve that's a perfect fit counts too. Working out the residuals, the rounding and the step is only tested.

### Checked on every call

The search must have a place to start, and panics if it has none. No run is known to cause that, and the tests include the most extreme timestamps and readings.

### Only tested

- The laws are tested against Hermia's differential equation.
- Fits of all eight laws are tested against known curves and a plain search, with uneven timestamps, poor readings and several minima too. A single law is only called not converged when its best curve is a limit.
- The residuals, score, drift, missed start, plugging share and fouling resistance are worked out again from the reported curve, in SI units.
- The standard errors are tested against the scatter of repeated runs and, for the single laws' resistances and rate constants, another program.
- Rounding doesn't reject a perfect steady flow as rising, or make a mixture of a single law. Where a totalizer starts doesn't change the verdict, and asking for combined laws changes no single fit.

The tests also count how often strong support is right, on 400 runs of each kind:

| Runs | Strong support |
|-|-|
| 601 volumes summed from a meter with 2% noise, as the flux falls by a sixth | Under 5% give it to a wrong law. |
| The same, as the flux falls to 30% | Over 95% give it to the right law. |
| 301 fluxes that halve, with independent errors of 1% | Over 95% give it to the right law. |
| 121 volumes of a single law, with errors of 0.05 mL, and combined laws asked for | Over 90% give it to the right law, and under 2% to a mixture. |
| The same, of a combined law | Over 95% give it to the right law. |
