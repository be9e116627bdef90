# fouling

A Stet package that reads a falling flux curve. It fits complete, standard and intermediate blocking and cake filtration to constant-pressure runs by Gauss-Newton, and says which mechanism each run supports best, and how strongly.

## Using it

Add this folder to your program with `stet add DIR lab/fouling`.

```stet
import lab/fouling { Point, Run }

fn main() {
  milliliters = [0.0, 66.6, 117.8, 160.7, 198.9, 233.1, 264.8, 293.9, 321.5]
  points = List.filled_by(milliliters.size, i => Point {
    time_ms: i * 300_000,
    reading: milliliters[i] * 1e-6,
  })

  run = Run { quantity: :volume, points, area_m2: 13.4e-4, pressure_pa: 100_000.0 }
  match fouling.analyze(run).choice {
    some(choice) => Console.print("{choice.mechanism}, {choice.support}")
    none => Console.print("no law was accepted")
  }
}
```

This prints `cake_filtration, strong`. demo/main.stet goes on to print every fit of three runs.

| Call | What it does |
|-|-|
| `analyze(run)` | Returns the four `fits` and the `choice`, if there is one. It fails with an `InvalidRun` if the timestamps don't strictly increase, a reading isn't finite, or the area, pressure or viscosity isn't finite and above zero. |
| `analyze_all(runs)` | Returns `:analyzed(analysis)` or `:refused(reason)` for each run, in order. |

**Units are SI,** apart from the timestamps. A reading is a `:flux` in m/s (L/(m² h) divided by 3.6 million) or the cumulative `:volume` in m³. `viscosity_pa_s` is that of water at 20 °C unless you set it. Time counts from the first point, so begin with the start of filtration if you want the clean membrane's resistance.

### Fits

| Mechanism | Flux at time t | Unit of K |
|-|-|-|
| `complete_blocking` | J₀ exp(−K t) | 1/s |
| `standard_blocking` | J₀ / (1 + K J₀ t / 2)² | 1/m |
| `intermediate_blocking` | J₀ / (1 + K J₀ t) | 1/m |
| `cake_filtration` | J₀ / √(1 + 2 K J₀² t) | s/m² |

A fit's `solution` has the `resistance` ΔP / (μ J₀), the `rate_constant` K and the `initial_flux` J₀, each with its standard error. Volumes are fitted to the flux's integral plus an `initial_volume`, so a law has p = 2 parameters for fluxes and p = 3 for volumes. The solution also has the `residuals` and the `score`, which is Schwarz's criterion for n points, n ln(RSS / n) + p ln n. Its `drift` and `missed_start` are what the choice reports if that fit is chosen.

A fit that isn't accepted has a `rejection`, which prints as a sentence: `too_few_points` (under p + 1), `negative_resistance`, `negative_rate_constant`, `not_converged`, or `out_of_range` for a float. It keeps its solution, unless there were too few points.

### The choice

The choice is the accepted fit with the lowest score. Its `rival` is the best-scoring other law, even a rejected one, with the choice's `lead` over it. Unless the choice missed the start, its `support` grades lead × (n − p) / n × (1 − d) / (1 + d), which discounts luck in a short run and the drift d:

| Under 2 | 2 to 6 | 6 to 10 | 10 or more |
|-|-|-|-|
| `inconclusive` | `weak` | `moderate` | `strong` |

**`drift`** says how much each residual of the chosen fit repeats the one before it. It's the sum of the products of neighboring residuals, whatever the time between them, divided by the sum of the squares of all of them. It's 0 if that's negative, or if the fit is perfect, with residuals at or under the score's floor in NOTES.md. It doesn't depend on the readings' unit.

Independent errors give a drift near 0. A drift near 1 means that the residuals move in long waves, so the points aren't fresh evidence. If it has cost the choice its support:
- The errors may add up, as when a totalizer sums a flow meter. Pass the meter's fluxes instead.
- The flux may wander, as with the temperature. Correct the readings for that, or repeat the run with the temperature held steady.
- The run may follow its law only roughly, or not at all. Look at the residuals before you clean for that mechanism.

**`missed_start`** is true when the chosen law is one of the three blocking laws, and its fitted flux at the second timestamp is under a tenth of its initial flux, in a run of fluxes or of volumes. The choice is then `inconclusive`, whatever its lead. Cake filtration never misses the start, since a thick slurry really does lose its flux that fast.

If it's true, don't trust the fit's initial flux or resistance, and check the first readings: a logger may have written 0 before it heard from an old totalizer. The package drops no reading, so correct or remove a bad one yourself, and analyze the run again. If they're sound, repeat the run with readings closer together at the start.

**Strong support can still be wrong.** A wild reading can still get a wrong law strong support, and so, rarely, can errors that add up. Support only compares the four laws, and assumes that the readings' errors are of one size. The standard errors also assume that they're independent, and aren't corrected for drift.

## What's proved

For every run, in `analyze` and `analyze_all`:
- A run is refused exactly when it has one of the faults listed above. The reason is a fault that it has, and an index is the first point with that fault. Any other run gets one fit for each law.
- A fit is rejected for too few points exactly when it has fewer than p + 1. Any other has a solution, with a residual for each point.
- That fit is accepted exactly when its resistance and rate constant aren't negative, it's marked as converged, and its estimates, standard errors, residuals and score are finite. Otherwise its rejection is the first of those that fails.
- The chosen mechanism is the first accepted fit with the lowest score, and there's no choice exactly when no fit is accepted. Its resistance and rate constant are finite and not negative.
- The rival is the other law with the lowest finite score, the lead is the difference in score, and the support follows the table above. So `weak`, `moderate` and `strong` mean that every other finite score is worse by at least 2, 6 and 10.
- A choice reports its own fit's drift, which is never negative, and whether that fit missed the start, which a cake never does. A choice that missed the start is inconclusive, and none has more support than lead × (n − p) / n alone would give it. Working out the drift, and whether a blocking law missed the start, is only tested.
- The call ends, no index or integer goes out of range, and it can only panic at the one check named below.

Those proofs take a solution's numbers as they come. Of the search that finds them, which works in scaled units, it's proved that:
- It never returns a curve that reaches its formula's pole during the run. It reads a steep rise backward, from the run's end, and this is proved for the curve as it's read.
- It only says that it converged if the residuals are those of the curve that it returns, and the linear problem there has a solution. That solution must promise next to no gain, unless the residuals are already within the readings' rounding. Working out the residuals, the rounding and that problem is only tested.

## What's checked on every call

The search must have a place to start, and panics if it has none. No run is known to cause that, and the tests include the most extreme timestamps and readings.

## What's only tested

The numbers themselves, including the steps that turn the search's result into SI units at the run's first point, and so that a good run's fits are accepted. All of the test data is synthetic. The tests cover:
- The laws, against Hermia's differential equation.
- That a fit, accepted or not, is its law's closest curve, against known curves and a plain search of falling and rising ones, with uneven timestamps and poor readings too. The support relies on this.
- That where a totalizer starts doesn't change the verdict.
- That a law whose best curve is only a limit is rejected.
- The residuals and the score, against the reported curve, and the floor under a perfect fit's score.
- The drift and a missed start, against the reported curve, and on both sides of the floor and of the tenth. The drift is also tried in very large and very small units.
- How often strong support is right, on 400 runs of each kind. On 601 volumes summed from a meter with 2% noise, under 5% give it to a wrong law if the flux falls by a sixth, and over 95% give it to the right law if the flux falls to 30%. So do over 95% of runs of 301 fluxes that halve, with independent errors of 1%.
- The standard errors, against the scatter of repeated runs and another program.

Time and memory grow about in step with the points. A run of 100,000 takes about a second, or a few if a law doesn't converge. One whose fouling barely stands out from its noise takes about twice as long as a clear one. One that's nothing but noise can take ten seconds, and now and then several times that.
