# fouling

A Stet package that reads a falling flux curve. It fits complete, standard and intermediate blocking and cake filtration to constant-pressure runs by Gauss-Newton, and says which mechanism each run supports best, and how strongly. A run can also ask for four combined laws, in which two mechanisms act at once.

## Using it

Add this folder to your program with `stet add DIR lab/fouling`.

```stet
import lab/fouling { Point, Run }

fn main() {
  milliliters = [0.0, 66.6, 117.8, 160.7, 198.9, 233.1, 264.8, 293.9, 321.5]
  points = List.filled_by(milliliters.size, i => Point {
    time_ms: i * 300_000,
    reading: milliliters[i] * 1e-6,
  })

  run = Run { quantity: :volume, points, area_m2: 13.4e-4, pressure_pa: 100_000.0 }
  match fouling.analyze(run).choice {
    some(choice) => Console.print("{choice.mechanism}, {choice.support}")
    none => Console.print("no law was accepted")
  }
}
```

This prints `cake_filtration, strong`. demo/main.stet goes on to print every fit of three runs.

| Call | What it does |
|-|-|
| `analyze(run)` | Returns the `fits` and the `choice`, if there is one. There are four fits, or eight if the run asks for combined laws. It fails with an `InvalidRun` if the timestamps don't strictly increase, a reading isn't finite, or the area, pressure, viscosity or a given clean resistance isn't finite and above zero. |
| `analyze_all(runs)` | Returns `:analyzed(analysis)` or `:refused(reason)` for each run, in order. |

**Units are SI,** apart from the timestamps. A reading is a `:flux` in m/s (L/(m² h) divided by 3.6 million) or the cumulative `:volume` in m³. `viscosity_pa_s` is that of water at 20 °C unless you set it. Time counts from the first point, so begin with the start of filtration if you want the clean membrane's resistance.

### Fits

| Mechanism | Flux at time t | Unit of K |
|-|-|-|
| `complete_blocking` | J₀ exp(−K t) | 1/s |
| `standard_blocking` | J₀ / (1 + K J₀ t / 2)² | 1/m |
| `intermediate_blocking` | J₀ / (1 + K J₀ t) | 1/m |
| `cake_filtration` | J₀ / √(1 + 2 K J₀² t) | s/m² |

A fit's `solution` has the `resistance` ΔP / (μ J₀), the `rate_constant` K and the `initial_flux` J₀, each with its standard error. Volumes are fitted to the flux's integral plus an `initial_volume`, so a single law has p = 2 parameters for fluxes and p = 3 for volumes. The solution also has the `residuals`, their root mean square or `scatter`, and the `score`, which is Schwarz's criterion for n points, n ln(RSS / n) + p ln n. Its `drift` and `missed_start` are what the choice reports if that fit is chosen.

A fit that isn't accepted has a `rejection`, which prints as a sentence: `too_few_points` (under p + 1), `negative_resistance`, `negative_rate_constant`, `adds_nothing` for a combined law, `not_converged`, `out_of_range` for a float, or `negative_fouling_resistance`. It keeps its solution, unless there were too few points. A steady flow is accepted by every single law if the steady curve fits it perfectly, by the score's floor in NOTES.md, even where rounding makes it rise a little.

### The fouling resistance

To learn how much a cleaning has to remove, measure the membrane's resistance with clean water before the run, and give it as `clean_resistance_per_m`, in 1/m. Every solution, single or combined, then has a `fouling_resistance`. Without it, none does.

```stet
import lab/fouling { Point, Run }

fn main() {
  milliliters = [0.0, 66.6, 117.8, 160.7, 198.9, 233.1, 264.8, 293.9, 321.5]
  points = List.filled_by(milliliters.size, i => Point {
    time_ms: i * 300_000,
    reading: milliliters[i] * 1e-6,
  })

  run = Run { quantity: :volume, points, area_m2: 13.4e-4, pressure_pa: 100_000.0 }
  analysis = fouling.analyze(Run { ..run, clean_resistance_per_m: 4.5e11 })
  choice = analysis.choice else return
  if analysis.fits[Int(choice.mechanism)].solution?.fouling_resistance is some(added) {
    value = (added.value / 1e12).to_fixed(4)
    error = (added.standard_error / 1e12).to_fixed(4)
    Console.print("{choice.mechanism} added ({value} ± {error})e12 1/m")
  }
}
```

This prints `cake_filtration added (1.0480 ± 0.0012)e12 1/m`.

The fouling resistance is ΔP / (μ J) less the clean resistance, in 1/m, where J is the fitted curve's flux at the last timestamp. It comes from the curve and not from the last reading, so each law has its own. The fit's `resistance` is still the total at the first timestamp, here 4.981e11. Whatever the membrane had gained by then counts as fouling too.

Its standard error takes the clean resistance as exact, and the law as right. If the support is low, look at the rival's number too.

A fouling resistance that's too large for a float is positive infinity, with an infinite standard error, as when readings go on long after the membrane is plugged. If only its standard error is too large, that alone is infinite. Neither rejects the fit.

A clean resistance changes no fit's curve, residuals or score. But **if it's above a curve's total at the last timestamp, that fit is rejected** for a `negative_fouling_resistance`, which can change the choice or leave none. The fit still shows the number. Check the clean resistance's unit, and the viscosity. If the number is within a few standard errors of zero, the membrane may just have stayed clean.

### The choice

The choice is the accepted fit with the lowest score. Its `rival` is the best-scoring other law, even a rejected one, with the choice's `lead` over it. A combined law can always copy its own part, so it's only that part's rival if it scores lower. Unless the choice missed the start, its `support` grades lead × (n − p) / n × (1 − d) / (1 + d), which discounts luck in a short run and the drift d:

| Under 2 | 2 to 6 | 6 to 10 | 10 or more |
|-|-|-|-|
| `inconclusive` | `weak` | `moderate` | `strong` |

**`drift`** says how much each residual of the chosen fit repeats the one before it. It's the sum of the products of neighboring residuals, whatever the time between them, divided by the sum of the squares of all of them. It's 0 if that's negative, or if the fit is perfect, with residuals at or under the score's floor in NOTES.md. It doesn't depend on the readings' unit.

Independent errors give a drift near 0. A drift near 1 means that the residuals move in long waves, so the points aren't fresh evidence. If it has cost the choice its support:
- The errors may add up, as when a totalizer sums a flow meter. Pass the meter's fluxes instead.
- The flux may wander, as with the temperature. Correct the readings for that, or repeat the run with the temperature held steady.
- The run may follow its law only roughly, or not at all. Look at the residuals before you clean for that mechanism.

**`missed_start`** is true when the chosen law is one of the three blocking laws or a combined law, and its fitted flux at the second timestamp is under a tenth of its initial flux, in a run of fluxes or of volumes. The choice is then `inconclusive`, whatever its lead. Cake filtration alone never misses the start, since a thick slurry really does lose its flux that fast.

If it's true, don't trust the fit's initial flux or resistance, and check the first readings: a logger may have written 0 before it heard from an old totalizer. The package drops no reading, so correct or remove a bad one yourself, and analyze the run again. If they're sound, repeat the run with readings closer together at the start.

**Strong support can still be wrong.** A wild reading can still get a wrong law strong support, and so, rarely, can errors that add up. Support only compares the laws that were fitted, and assumes that the readings' errors are of one size. The standard errors also assume that they're independent, and aren't corrected for drift. Each of these can get a wrong law strong support, and REVIEWS.md has examples:
- **Several leading zeros on an old totalizer** can pass for complete blocking, with no drift and no missed start. Remove every reading from before the logger heard from the totalizer.
- **One high first flux,** as from a pump's surge, can pass for a cake. Analyze the run again without it, and distrust a choice that changes.
- **Readings that go on after the pump stops** can pass for complete blocking, whatever the drift. Cut the run where the pressure came off.
- **Three rounded readings** can fit a wrong law by luck. Take six or more, and keep all of the meter's digits.

**A thick cake can be missed.** One that ends with hundreds of times its membrane's resistance can be rejected as `not_converged`, since the readings don't show its initial flux. It then shows up as the `rival` with a better score, so the `lead` is negative. Suspect a cake in that case, and repeat the run with readings closer together at the start.

### Combined laws

Ask for them when the feed may both plug pores and leave a deposit, so that the membrane would need both cleanings. Ask too when a run comes back as intermediate blocking, which is what plugged pores under a cake usually pass for, or when its residuals drift. They take longer, and a single law may get a lower grade, since it has more rivals.

```stet
import lab/fouling { Point, Run }

fn main() {
  milliliters = [
    0.0, 69.1, 123.4, 168.8, 208.1, 242.9, 274.2, 302.7, 328.9, 353.2, 375.8, 397.0, 416.9,
  ]

  points = List.filled_by(milliliters.size, i => Point {
    time_ms: i * 300_000,
    reading: milliliters[i] * 1e-6,
  })

  run = Run { quantity: :volume, points, area_m2: 13.4e-4, pressure_pa: 100_000.0 }
  analysis = fouling.analyze(Run { ..run, combined_laws: true })
  choice = analysis.choice else return
  Console.print("{choice.mechanism}, {choice.support}")
  if choice.mixture_support is some(mixture) {
    Console.print("a mixture rather than {mixture.single}, {mixture.support}")
  }

  if analysis.fits[Int(choice.mechanism)].solution?.plugging_share is some(share) {
    Console.print("plugging share {share.to_fixed(3)}")
  }
}
```

Without asking, this run is `intermediate_blocking, moderate`. Here it prints:

```text
complete_cake, strong
a mixture rather than intermediate_blocking, strong
plugging share 0.263
```

The laws are Bolton, LaCasse and Kuriyel's: `complete_standard`, `intermediate_standard`, `complete_cake` and `intermediate_cake`. Their fits follow the single ones, in that order. A mechanism's `first` part plugs pores, and its `second` slows those that are still open. Let u be the volume per area that the second part alone would pass by time t, divided by J₀. The volume is the first part's at time u, and the flux is J₀ F₁(u) F₂(t), where F is a part's flux divided by J₀.

So p is 3 for fluxes and 4 for volumes. The solution's `rate_constant` is the first part's and its `second_rate_constant` is the other's, each in its single law's unit. The fit is the closest curve with neither of them negative. It `adds_nothing` unless it's closer to the readings than the single fits of both its parts, accepted or not, by more than rounding and the score's floor.

**A combined choice has two grades.** Its `support` says whether the readings show this pair, against every other law. Its `mixture_support` says whether they show two mechanisms at all. That has the best-scoring `single` law, even a rejected one, the choice's `lead` over it, and that lead's `support` by the same formula. A single choice has none.

| Support | Mixture support | What the readings show |
|-|-|-|
| high | high | This pair of mechanisms. |
| low | high | Two mechanisms, but not which pair. The `rival` fits about as well, so count on what the two have in common. |
| low | low | No clear second mechanism. The `single` law may be enough. |

A combined law misses the start by its whole flux, even if one part is a cake, and then both grades are inconclusive.

**The `plugging_share`** is ln F₁ / ln(F₁ F₂) at the last timestamp. Near 1, plugging caused nearly all of the fall in flux, and near 0 the second part did. It changes with the length of the run and depends on the pair, so if the support is low, look at the rival's share too.

**Combined laws have limits of their own:**
- Strong support for a single law doesn't rule out a little of a second mechanism.
- Errors that add up, as when a totalizer sums a flow meter, can pass for a mixture.
- So can a run that warms by a degree, with little drift to warn of it. Hold the temperature steady, or correct the readings to one viscosity first.
- So can errors in proportion to the flux, as from a meter that's off by a percentage of its reading. Confirm the mixture with weighed volumes, whose errors are of one size.
- So can a flow that starts after the first reading, even by seconds. Remove the readings from before the flow began.
- Cake with standard blocking isn't fitted, and nor is one mechanism after another.

## What's proved

The proofs cover what's done with each fit's numbers: which runs are refused, which fits are rejected, and how the choice is made and graded. **That the numbers are right is only tested.** That goes for the curve, its standard errors, scatter, score, drift and fouling resistance, and for whether it converged or missed the start. So the choice is proved to have the lowest reported score, but a fit isn't proved to be its law's closest curve.

For every run, in `analyze` and `analyze_all`:
- A run is refused exactly when it has one of the faults listed above. The reason is a fault that it has, and an index is the first point with that fault. Any other run gets one fit for each single law, and one for each combined law exactly when it asks.
- A fit is rejected for too few points exactly when it has fewer than p + 1. Any other has a solution, with a residual for each point, and with a fouling resistance exactly when the run gives a clean resistance.
- A fit that has a solution is accepted exactly when it passes all of these checks, and is otherwise rejected for the first that it fails:
  1. Its resistance isn't negative.
  2. No rate constant is negative.
  3. If it's combined, it adds something.
  4. It's marked as converged.
  5. Its estimates, standard errors, plugging share, residuals and score are finite, except that the fouling resistance and its standard error may be positive infinity.
  6. Its fouling resistance, if it has one, isn't negative.
- An accepted combined fit has both rate constants above zero, and a smaller scatter than the single fit of either part.
- The choice is the first accepted fit with the lowest score, and there's no choice exactly when no fit is accepted. Its resistance and rate constant are finite and not negative, and any fouling resistance is zero or more.
- The rival is the other law with the lowest finite score. A combined law that contains the choice only counts if it scores lower. The lead is the difference in score, and the support follows the table of grades. So `weak`, `moderate` and `strong` mean that every other law that counts scores worse by at least 2, 6 and 10.
- Only a combined choice has mixture support, and it does whenever a single law has a finite score. It's graded by the same table, against the best-scoring single law. So `weak`, `moderate` and `strong` mean that every finite score of a single law is worse by at least 2, 6 and 10.
- A choice reports its own fit's drift and missed start, and neither ever raises a grade. A missed start makes both grades inconclusive. The drift is never negative, and cake filtration alone never misses the start.
- The call ends, no index or integer goes out of range, and it can only panic at the one check named below.

In `analyze`, giving or changing a clean resistance changes nothing in any solution but its fouling resistance. It can still get a fit rejected, and so change the choice.

Two things are proved of the search for a single law's curve. They hold in the search's own scaled units, and aren't proved of the search for a combined law:
- It never returns a rising curve whose formula reaches an infinite flux during the run. A steep rise is fitted backward from the run's end, and this is proved in that direction.
- It only says that it converged if the residuals are its curve's, and another Gauss-Newton step exists but promises next to no gain, or would only fit the readings' rounding. A steady curve that's a perfect fit counts too. Working out the residuals, the rounding and the step is only tested. A quite different curve may still be closer.

## What's checked on every call

The search must have a place to start, and panics if it has none. No run is known to cause that, and the tests include the most extreme timestamps and readings.

## What's only tested

The numbers themselves, including the steps that turn the search's result into SI units at the run's first point, and so that a good run's fits are accepted. All of the test data is synthetic. The tests cover:
- The laws, against Hermia's differential equation.
- That a fit, accepted or not, is its law's closest curve, against known curves and a plain search of falling and rising ones, with uneven timestamps and poor readings too, and with readings that are made to have several minima. The choice and its support rely on this.
- That the falling curve counts when its rising mirror image is just as close.
- The same for the combined laws, against known curves and a plain search of falling ones, and their plugging shares.
- That asking for combined laws changes no single fit, and that rounding doesn't make a mixture of a single law.
- That every single law is accepted when the steady curve is a perfect fit, and none when the flux rises by more than that.
- That where a totalizer starts doesn't change the verdict.
- That a law whose best curve is only a limit is rejected, and that no other single law is called not converged, however flat or sharp its minimum.
- The residuals and the score, against the reported curve, and the floor under a perfect fit's score.
- That the fouling and clean resistances add up to the reported curve's total at the last timestamp, on rising and fully plugged curves too, and that rounding doesn't make a clean membrane's negative.
- That a clean resistance only gets a fit rejected when it's above that total, however plugged the membrane is.
- The drift and a missed start, against the reported curve, and on both sides of the floor and of the tenth. The drift is also tried in very large and very small units.
- How often strong support is right, on 400 runs of each kind. On 601 volumes summed from a meter with 2% noise, under 5% give it to a wrong law if the flux falls by a sixth, and over 95% give it to the right law if the flux falls to 30%. So do over 95% of runs of 301 fluxes that halve, with independent errors of 1%.
- How often it's right with combined laws, on 121 volumes with independent errors of 0.05 mL. Of 400 runs of single laws, over 90% give it to the right law, and under 2% to a mixture. Of 400 runs of combined laws, over 95% give it to the right law.
- The standard errors, against the scatter of repeated runs and, for the single laws' resistances and rate constants, another program.

Time and memory grow about in step with the points. A run of 100,000 takes about a second, or a few if a law doesn't converge. One whose fouling barely stands out from its noise takes about twice as long as a clear one. One that's nothing but noise can take ten seconds, and now and then several times that. With combined laws, a run of 10,000 takes two to five seconds, or up to about fifteen if it's nothing but noise, and one of 100,000 takes under a minute if its fouling is clear.
