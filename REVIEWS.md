# Reviews

## 2027-01-07, of 8ad17ba

Three bugs were found. All are rare, and none was seen to give a wrong law strong support. Below, fluxes are in L/(m² h), so divide them by 3.6 million. The area is 13.4e-4 m², the pressure is 100,000 Pa and the viscosity is the default, unless a case says otherwise.

### Bugs, worst first

**1. Complete blocking's accepted fit isn't always its closest curve, so the wrong law can be chosen.** It was seen with a few quick readings at the start, and then a few more once the membrane is nearly plugged. Of 200,000 noisy runs of that shape, 23 had it.

Input: at 0, 1, 2, 3, 600 and 1,200 s, the fluxes are 719.5, 710.3, 700.2, 690.7, 11.2 and 0.1. The clean resistance is 4.5e11 1/m, and only matters to the fouling resistance.

| Complete blocking | J₀, m/s | K, 1/s | Scatter, m/s | Score | Fouling resistance, 1/m | The choice |
|-|-|-|-|-|-|-|
| Right | 1.98102e-4 | 0.0074895 | 1.1675e-6 | −160.345 | 4.03e15 | `complete_blocking` |
| The program, accepted | 1.99670e-4 | 0.0128284 | 1.2436e-6 | −159.587 | 2.42e18 | `standard_blocking`, at −160.233 |

NOTES.md's rule 5 says that an accepted fit is its law's least-squares fit, and the first curve is closer. Both rows were confirmed in 50-digit arithmetic. The choice is inconclusive either way.

A second input: at 0, 1, 2, 3,600, 7,200 and 10,800 s, the fluxes are 720.6, 718.3, 715.8, 2.1, 0.1 and 0.4. The right K is 0.0016583 1/s, which scores −181.406. The program chooses complete blocking, `weak`, with twice that K, 0.0033056, and a score of −179.210. Its fouling resistance is 1.6e27 in place of 3.0e19.

**2. A law that has one best curve can be rejected as `not_converged`, and a worse law chosen.** It was seen mostly where the first flux is about four or five times the rest, in about 30 of 200,000 runs that start with a steep drop.

Input: 40 fluxes a minute apart. The first is 720, and the other 39 are 182.

Right: cake filtration is accepted and chosen, as it is when the 39 are 181 or 183. Its closest curve has J₀ = 1.1618e-4 m/s and K = 1.872e5 s/m², and scores −852.440, the lowest of the four. That's a true minimum and not a limit, which is the only cause of this rejection that NOTES.md gives. In 50-digit arithmetic, half of K J₀² scores −852.360, twice it −852.337, and the limit −785.0.

The program shows nearly that curve, with that score, but rejects it because "the readings don't settle on one best curve". It chooses `intermediate_blocking`, inconclusive, at −850.167.

**3. A steady flow that was summed into volumes can be rejected as a rising flux.** This costs little, since the right answer is inconclusive.

Input: a day of one liter a minute on 1 m², as 86,401 volumes a second apart. Start at 0, and add `1e-3 / 60.0` to a float for each one.

Right: every single law is accepted, and the choice is inconclusive, as it is when volume i is `i * (1e-3 / 60.0)`. NOTES.md says that a steady flux is accepted by every single law, and that perfect fits tie. The steady curve is a perfect fit here, with a scatter of 3.8e-13 of the change in volume.

The program rejects all four laws because "the rate constant is negative, so the flux is rising", and makes no choice. Complete blocking's K is −1.04e-16 1/s.

### Gaps for the owner to decide

README.md or NOTES.md allows each of these, but they could hurt a user. Each run starts at a flux of 720, except the short one.

- **One high first flux can get cake filtration strong support, with no missed start.** Take 61 exact fluxes a minute apart, of intermediate blocking that halves in the hour, and make the first 1.5 times too high, as a pump's surge might. That's `cake_filtration, strong`. So is complete blocking with K = 1/3,600 1/s and a first flux that's 3 times too high. Should a cake that rests on one reading be marked?
- **A correct clean resistance can cost the right law its choice.** Take 721 exact volumes a minute apart, of complete blocking with K = 1/60 1/s, as from a logger that's left on overnight. That's `complete_blocking, strong`. With a clean resistance of 4.5e11, it's `out_of_range`, and the choice is `standard_blocking, inconclusive`. Should only the fouling resistance be lost?
- **A negative fouling resistance rejects a fit,** which is NOTES.md's open question. In README.md's first example, a clean resistance of 1.6e12 turns `cake_filtration, strong` into `intermediate_blocking, inconclusive`, which has a believable fouling resistance of 1.7e10. A membrane that stays clean, with 1% noise on 61 fluxes and its true clean resistance, had no choice in 249 of 400 runs. Noise that looks like a rise accounts for about half of all such runs by itself.
- **Cake with standard blocking passes for other mechanisms.** Take 121 volumes 30 s apart with errors of 0.05 mL, of standard blocking with 1.39 1/m under a cake with 13,900 s/m². All 40 runs were `intermediate_blocking, strong`. With combined laws, 18 gave strong support to plugged pores under a cake. Should that pair be fitted?
- **Errors that add up can pass for a mixture.** Of 400 runs of single laws, each 121 volumes summed from a meter with 2% noise, 24 had strong mixture support and 24 more had moderate.
- **Rounded readings in a very short run can fit a wrong law by luck.** The fluxes 72, 63 and 56, ten minutes apart, came from a cake, rounded to whole numbers. They're `intermediate_blocking, strong`. Of 2,000 such three-point runs, 45 had strong support, and 16 of those were wrong. None was wrong with six or eight points.

### What was tried

All of it went through a built caller that isn't committed.

- Fits against a separate search of curves that don't rise: all eight laws on 29,000 runs, the single laws on 600,000 more, and complete blocking alone on another 200,000. They were exact, noisy, rounded, unevenly timed or had a wild reading. Only bugs 1 and 2 came up, and no combined fit missed its closest curve.
- The score, resistances, rate constants and standard errors of 7,115 accepted fits, against a separate calculation. All agreed.
- 6,000 steady runs on a clean membrane, some on old totalizers. All but 18 were accepted with no fouling. Those were on very old totalizers, and in the four that were looked at, steps in volume were down at a float's last digit.
- Totalizers that reset, stick, start late or run backward, a clock that jumps, the widest timestamps, and an empty run. Nothing crashed or hung. With combined laws, 10,000 points took at most 4 s. Without them, 100,000 took at most 11 s.
- README.md's three examples print what it says.

## 2027-01-07, a second review, of bccea1a

The code hasn't changed since the review above, so its three bugs are still open. This one found one more, which costs next to nothing. The gaps below matter more, since ordinary runs meet them. The units and defaults are as above.

### Bug

**4. On fluxes that read the same backward, cake filtration can be accepted with K = 0 when that isn't its closest curve.** It was seen in 2 of 58,656 runs of small whole numbers, and never on noisy readings.

Input: at 0, 60, 120 and 180 s, the fluxes are 720, 288, 288 and 720.

Right: by NOTES.md's rule 5, the cake has J₀ = 1.56267e-4 m/s and K = 63,816 s/m², and scores −74.9989, which was confirmed in 50-digit arithmetic. That's the lowest of the four, so it's the choice, as it is when the last flux is 719. Its rising mirror image ties with it, and no curve is closer.

The program accepts the cake with J₀ = 1.4e-4 m/s, K = 0 and a score of −74.9967, and chooses `complete_blocking`. The choice is inconclusive either way.

**Bug 2 isn't only the cake's.** The fluxes 500, 200, 0, 300, 100 and 500, a minute apart, get intermediate blocking rejected as `not_converged`, though it has one best curve, with K near 16 1/m. The choice doesn't change.

### Gaps for the owner to decide

README.md allows each of these, but they could hurt a user. Unless a case says otherwise, it has 121 volumes 30 s apart, J₀ is 2e-4 m/s, the errors are independent with a standard deviation of 0.05 mL, and "the cake" has 25,000 s/m².

- **Two leading zeros on an old totalizer give `complete_blocking, strong`, with no warning.** Add 1 m³ to exact volumes of the cake, and make the first two 0. The drift is 0 and `missed_start` is false, while the initial flux is 19 m/s and the scatter is 51 L in a run that passed half a liter. Three or five zeros do the same, and so do runs of standard or intermediate blocking. With one zero, it's inconclusive and has missed the start, as README.md says. Should a logger that waits one more reading be caught too?
- **A run that warms by 1 °C passes for a mixture.** Take intermediate blocking that halves in the hour, and multiply its flux by a factor that goes evenly from 1 to 1.025. With combined laws, all of 400 runs had strong mixture support, and 259 were `intermediate_cake, strong`. With no warming, none did. The drift was never over 0.23, since the second part absorbs the warming, so README.md's advice on temperature isn't reached. Should its limits of combined laws name this?
- **A logger that's left on after the pump stops turns a cake into `complete_blocking, strong`.** Take 3,601 volumes a second apart with errors of 1 mL, of the cake, and let the flow stop at 20 minutes. All of 100 runs got that answer, with a drift of about 0.98. Cut at 20 minutes, all were `cake_filtration, strong`. Should so high a drift cap the support, however large the lead?
- **Errors in proportion to the flux pass for a mixture.** Take 121 fluxes of standard blocking with 25 1/m, each with an error of 1% of itself. With combined laws, 81 of 400 runs had strong mixture support, and none did with errors of one size. README.md names that assumption, but a meter's error is often a percentage of its reading.
- **So does a flow that starts a moment after the first reading.** Start the cake 5 s late. With combined laws, all of 400 runs chose `intermediate_cake`, inconclusive, and 70 had strong mixture support. With no delay, 395 were `cake_filtration, strong`, and none had it.
- **A cake that far outweighs its membrane is often rejected, and a blocking law chosen.** Take 300 mL in the hour with errors of 0.5 mL, and a cake that ends with 1,000 times the membrane's resistance. In 105 of 400 runs the cake was `not_converged`, and the choice was `intermediate_blocking, inconclusive`. Only J₀ is unknown in such a run. Should it still get the cake, and its fouling resistance?

### What was tried

All of it went through a separate program that added the package with `stet add`, and isn't committed. That program also passes `stet prove deps` and `stet release`.

- The single laws' fits and rejections, against a separate search that has rising curves and limits too, on 110,000 runs. Those had every short list of a few whole numbers, for the ties, and runs played backward, very thick cakes, and errors down to a float's last digits. Besides the cases above, three fits that were already rejected fell short of their closest curve, in runs that missed the start.
- 60,000 runs of combined laws, many with a quick burst of readings and then slow ones, as in bug 1. No fit was farther from the readings than the curve that made them. On 24,000 exact runs of all eight laws, a wrong law only had strong support where it fitted to about the readings' rounding.
- 8,000 runs mirrored, rescaled, or moved to another clock or totalizer. No curve changed beyond rounding. Five choices did, and the one that was looked at was a tie.
- The residuals, drift, missed start, plugging share and fouling resistance of 47,000 converged fits, rejected ones too, against their reported curves, over a wide range of areas, pressures and viscosities. All agreed, apart from one rejected fit with a 40,000-fold rise.
- Backwashes, plateaus, slow starts, held readings, a run pasted twice, and 30,000 runs in one call with bad ones among them. Nothing crashed or hung. With combined laws, 100,000 points took 24 to 70 s with two running at once, and the slowest took 56 s alone.
