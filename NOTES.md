# Notes

## Open questions
- **Should support be withheld when the errors add up, or no law fits?** It isn't: support only compares the four scores. On 600 volumes summed from a flow meter with 2% noise, and a flux that falls by about a sixth, a wrong law got strong support in 55% of trials. The alternative is to call a choice inconclusive when its residuals drift in long waves, which would also hit real runs that follow a law only roughly.
- **Should a wild reading, or an absurd initial flux, be caught?** Neither is: every reading counts, and a fit is only rejected for the reasons in README.md. If a logger writes 0 for the first volume of a cake run on an old totalizer, intermediate blocking can be chosen with strong support and an initial flux of 1e32 m/s. The alternative is to reject a fit whose initial flux is smaller than its standard error, or is far above any that was measured.
- **Is the mechanism chosen for each run, or once for all of them?** For each run. Scores of different runs can't be compared, and runs at different pressures may foul in different ways.
- **Were laws with more parameters meant too, such as blocking followed by a cake?** Only the four that SPEC.md names are fitted. On any one run they have the same number of parameters, so the score's penalty never changes their order.
- **Which viscosity turns a flux into a resistance?** SPEC.md gives a run none. A run may state one, and otherwise it's that of water at 20 °C. It scales the resistance and nothing else.
- **Where does a run begin?** At its first timestamp, so that a clock and a totalizer needn't start at zero. The volume at that moment is fitted like any other parameter, so a run of volumes needs four points where a run of fluxes needs three.

## Rules that must always hold
1. A run whose timestamps don't strictly increase is refused, and a sound run never is.
2. A run with fewer points than a law's parameters plus one is rejected for that law, with the reason.
3. A fit with a negative resistance or rate constant is marked rejected, and is never chosen.
4. The chosen mechanism has the lowest score of the accepted fits, and there's no choice exactly when none is accepted.
5. An accepted fit is the least-squares fit of its law, and its residuals, standard errors and score are that curve's.
6. A choice is never called well supported when another law fits about as well, or better.
7. No run, however odd, crashes or hangs the program that passed it in.

## Other rules
- A rate constant of exactly zero isn't negative, so a steady flux is accepted by every law.
- A law is rejected if its closest curve is a rising one, even when a falling curve comes nearly as close. So a last reading that's far too high, as in a backwash, can leave a run with no choice. If the rise is too steep for a float, the rejected fit has an initial flux of zero and an infinite resistance.
- A fit with several faults is rejected for the first of these: its resistance, its rate constant, not converging, a number out of range.
- If scores tie, the first law in the order complete, standard, intermediate, cake is chosen, and the support is inconclusive.
- Residuals under 1e-12 of the largest flux, or of the largest change in volume, count as that much in the score. So do residuals under 2⁻⁵¹ of the first volume, which are only the rounding of a totalizer's readings, and aren't fitted any further. So a perfect fit has a finite score, and perfect fits tie.
- A law whose best curve is only a limit is rejected as not converged, and keeps the last curve that was tried, or the limit if that's closer. That happens to cake filtration when the volume levels off faster than any cake allows, and to every law when nothing flows or the flow has stopped by the second point.
- A curve whose first slope would take its flux to zero within 1e-100 of the run counts as the limit. A limit's residuals and score are those of the closest such curve, and its parameters mean nothing.
