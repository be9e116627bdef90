# fouling

A Stet package that reads a falling flux curve. It fits complete, standard and intermediate blocking and cake filtration to constant-pressure runs by Gauss-Newton, and says which mechanism each run supports best, and how strongly.

## Using it

Add this folder to your program with `stet add DIR lab/fouling`.

```stet
import lab/fouling { Point, Run }

fn main() {
  milliliters = [0.0, 66.6, 117.8, 160.7, 198.9, 233.1, 264.8, 293.9, 321.5]
  points = List.filled_by(milliliters.size, i => Point {
    time_ms: i * 300_000,
    reading: milliliters[i] * 1e-6,
  })

  run = Run { quantity: :volume, points, area_m2: 13.4e-4, pressure_pa: 100_000.0 }
  match fouling.analyze(run).choice {
    some(choice) => Console.print("{choice.mechanism}, {choice.support}")
    none => Console.print("no law was accepted")
  }
}
```

This prints `cake_filtration, strong`. demo/main.stet goes on to print every fit of three runs.

| Call | What it does |
|-|-|
| `analyze(run)` | Returns the four `fits` and the `choice`, if there is one. It fails with an `InvalidRun` if the timestamps don't strictly increase, a reading isn't finite, or the area, pressure or viscosity isn't finite and above zero. |
| `analyze_all(runs)` | Returns `:analyzed(analysis)` or `:refused(reason)` for each run, in order. |

**Units are SI,** apart from the timestamps. A reading is a `:flux` in m/s (L/(m² h) divided by 3.6 million) or the cumulative `:volume` in m³. `viscosity_pa_s` is that of water at 20 °C unless you set it. Time counts from the first point, so begin with the start of filtration if you want the clean membrane's resistance.

### Fits

| Mechanism | Flux at time t | Unit of K |
|-|-|-|
| `complete_blocking` | J₀ exp(−K t) | 1/s |
| `standard_blocking` | J₀ / (1 + K J₀ t / 2)² | 1/m |
| `intermediate_blocking` | J₀ / (1 + K J₀ t) | 1/m |
| `cake_filtration` | J₀ / √(1 + 2 K J₀² t) | s/m² |

A fit's `solution` has the `resistance` ΔP / (μ J₀), the `rate_constant` K and the `initial_flux` J₀, each with its standard error. Volumes are fitted to the flux's integral plus an `initial_volume`, so a law has p = 2 parameters for fluxes and p = 3 for volumes. The solution also has the `residuals` and the `score`, which is Akaike's criterion for n points, n ln(RSS / n) + 2p.

A fit that isn't accepted has a `rejection`, which prints as a sentence: `too_few_points` (under p + 1), `negative_resistance`, `negative_rate_constant`, `not_converged`, or `out_of_range` for a float. It keeps its solution, unless there were too few points.

### The choice

The choice is the accepted fit with the lowest score. Its `rival` is the best-scoring other law, even a rejected one, with the choice's `lead` over it. The `support` grades lead × (n − p) / n, which discounts luck in a short run:

| Under 2 | 2 to 6 | 6 to 10 | 10 or more |
|-|-|-|-|
| `inconclusive` | `weak` | `moderate` | `strong` |

Support only compares the four laws, and like the standard errors, it assumes that the readings' errors are independent and of one size. Residuals that drift in long waves mean that no law fits, or that the errors add up, as when volumes are summed from a flow meter. In that case, pass the fluxes.

## What's proved

For every run, in `analyze` and `analyze_all`:
- A run is refused exactly when it has one of the faults listed above. Any other gets one fit for each law.
- A fit is rejected for too few points exactly when it has fewer than p + 1.
- A fit that reports a negative resistance or rate constant is rejected, and the chosen mechanism's are finite and not negative.
- The chosen mechanism is an accepted fit with the lowest score, and there's no choice exactly when no fit is accepted.
- The support is inconclusive whenever another law has a finite score that's as low.
- The call ends, and no index or integer goes out of range.

## What's only tested

The numbers themselves, and so that a good run's fits are accepted. The tests compare the laws with Hermia's differential equation, the fits with known curves and a plain search, and the standard errors with the scatter of repeated runs and with another program. They also cover the rival and the grades of support. All of the test data is synthetic. The search for each law's best curve isn't proved to find it, and one assumption in it, that it has a place to start, is checked on every call.

Time and memory grow about in step with the points. A run of 100,000 takes about a second, or a few if a law doesn't converge.
