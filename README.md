# fouling

A Stet package that reads a falling flux curve. It fits complete, standard and intermediate blocking and cake filtration to constant-pressure runs by Gauss-Newton, and says which mechanism each run supports best, and how strongly.

## Using it

Add this folder to your program with `stet add DIR lab/fouling`.

```stet
import lab/fouling { Point, Run }

fn main() {
  milliliters = [0.0, 66.6, 117.8, 160.7, 198.9, 233.1, 264.8, 293.9, 321.5]
  points = List.filled_by(milliliters.size, i => Point {
    time_ms: i * 300_000,
    reading: milliliters[i] * 1e-6,
  })

  run = Run { quantity: :volume, points, area_m2: 13.4e-4, pressure_pa: 100_000.0 }
  match fouling.analyze(run).choice {
    some(choice) => Console.print("{choice.mechanism}, {choice.support}")
    none => Console.print("no law was accepted")
  }
}
```

This prints `cake_filtration, strong`. demo/main.stet goes on to print every fit of three runs.

| Call | What it does |
|-|-|
| `analyze(run)` | Returns the four `fits` and the `choice`, if there is one. It fails with an `InvalidRun` if the timestamps don't strictly increase, a reading isn't finite, or the area, pressure or viscosity isn't finite and above zero. |
| `analyze_all(runs)` | Returns `:analyzed(analysis)` or `:refused(reason)` for each run, in order. |

**Units are SI,** apart from the timestamps. A reading is a `:flux` in m/s (L/(m² h) divided by 3.6 million) or the cumulative `:volume` in m³. `viscosity_pa_s` is that of water at 20 °C unless you set it. Time counts from the first point, so begin with the start of filtration if you want the clean membrane's resistance.

### Fits

| Mechanism | Flux at time t | Unit of K |
|-|-|-|
| `complete_blocking` | J₀ exp(−K t) | 1/s |
| `standard_blocking` | J₀ / (1 + K J₀ t / 2)² | 1/m |
| `intermediate_blocking` | J₀ / (1 + K J₀ t) | 1/m |
| `cake_filtration` | J₀ / √(1 + 2 K J₀² t) | s/m² |

A fit's `solution` has the `resistance` ΔP / (μ J₀), the `rate_constant` K and the `initial_flux` J₀, each with its standard error. Volumes are fitted to the flux's integral plus an `initial_volume`, so a law has p = 2 parameters for fluxes and p = 3 for volumes. The solution also has the `residuals` and the `score`, which is Akaike's criterion for n points, n ln(RSS / n) + 2p.

A fit that isn't accepted has a `rejection`, which prints as a sentence: `too_few_points` (under p + 1), `negative_resistance`, `negative_rate_constant`, `not_converged`, or `out_of_range` for a float. It keeps its solution, unless there were too few points.

### The choice

The choice is the accepted fit with the lowest score. Its `rival` is the best-scoring other law, even a rejected one, with the choice's `lead` over it. The `support` grades lead × (n − p) / n, which discounts luck in a short run:

| Under 2 | 2 to 6 | 6 to 10 | 10 or more |
|-|-|-|-|
| `inconclusive` | `weak` | `moderate` | `strong` |

Support only compares the four laws, and like the standard errors, it assumes that the readings' errors are independent and of one size. Residuals that drift in long waves mean that no law fits, or that the errors add up, as when volumes are summed from a flow meter. In that case, pass the fluxes.

## What's proved

For every run, in `analyze` and `analyze_all`:
- A run is refused exactly when it has one of the faults listed above. The reason is a fault that it has, and an index is the first point with that fault. Any other run gets one fit for each law.
- A fit is rejected for too few points exactly when it has fewer than p + 1. Any other has a solution, with a residual for each point.
- That fit is accepted exactly when its resistance and rate constant aren't negative, it's marked as converged, and all of its numbers are finite. Otherwise its rejection is the first of those that fails.
- The chosen mechanism is the first accepted fit with the lowest score, and there's no choice exactly when no fit is accepted. Its resistance and rate constant are finite and not negative.
- The rival is the other law with the lowest finite score, the lead is the difference in score, and the support follows the table above. So `weak`, `moderate` and `strong` mean that every other finite score is worse by at least 2, 6 and 10.
- The call ends, no index or integer goes out of range, and it can only panic at the one check named below.

Those proofs take a solution's numbers as they come. Of the search that finds them, which works in scaled units, it's proved that:
- It never returns a curve that reaches its formula's pole during the run. It reads a steep rise backward, from the run's end, and this is proved for the curve as it's read.
- It only says that it converged if the residuals are those of the curve that it returns, and the linear problem there has a solution. That solution must promise next to no gain, unless the residuals are already within the readings' rounding. Working out the residuals, the rounding and that problem is only tested.

## What's checked on every call

The search must have a place to start, and panics if it has none. No run is known to cause that, and the tests include the most extreme timestamps and readings.

## What's only tested

The numbers themselves, including the steps that turn the search's result into SI units at the run's first point, and so that a good run's fits are accepted. All of the test data is synthetic. The tests cover:
- The laws, against Hermia's differential equation.
- That a fit, accepted or not, is its law's closest curve, against known curves and a plain search of falling and rising ones, with uneven timestamps and poor readings too. The support relies on this.
- That where a totalizer starts doesn't change the verdict.
- That a law whose best curve is only a limit is rejected.
- The residuals and the score, against the reported curve, and the floor under a perfect fit's score.
- The standard errors, against the scatter of repeated runs and another program.

Time and memory grow about in step with the points. A run of 100,000 takes about a second, or a few if a law doesn't converge. One whose fouling barely stands out from its noise takes about twice as long as a clear one. One that's nothing but noise can take ten seconds, and now and then several times that.
