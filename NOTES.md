# Notes

## Open questions
None.

## Rules that must always hold
1. A run whose timestamps don't strictly increase is refused, and a sound run never is.
2. A run with fewer points than a law's parameters plus one is rejected for that law, with the reason.
3. A fit with a negative resistance or rate constant is marked rejected, and is never chosen. That includes its fouling resistance.
4. The chosen mechanism has the lowest score of the accepted fits, and there's no choice exactly when none is accepted.
5. An accepted fit is the least-squares fit of its law, and its residuals, standard errors and score are that curve's. For a combined law, that's among the curves with neither rate constant negative. A single law that has one best curve gets that curve, and isn't rejected as not converged. The one exception is that a perfect steady curve stands in for a closer one that would be rejected, as below.
6. A choice is never supported while another law fits about as well or better, and nor is a mixture while a single law does. The one exception is a combined law that contains the choice, and doesn't score lower.
7. No run, however odd, crashes or hangs the program that passed it in.
8. Neither the support nor the mixture support is more than its lead, discounted for the drift, allows, and a missed start makes both inconclusive. Drift and a missed start only ever lower those grades. They drop no reading, and change no fit, rejection or score, nor the chosen mechanism, its rival or a lead.
9. An accepted combined fit has both rate constants above zero, and is closer to the readings than either of its parts alone.
10. A run that doesn't ask for combined laws is fitted, judged and graded by the four single laws alone, and their fits are the same whether or not it asks.
11. A solution has a fouling resistance exactly when its run gives a clean resistance. The two add up to the curve's total resistance at the last timestamp, apart from rounding, and if that total is too large for a float, the fouling resistance and its standard error are positive infinity. A clean resistance changes no curve, residuals or score, and only gets a fit rejected when it's above that total.

## Other rules
- A run with several faults is refused for the first of these: its area, pressure, viscosity, clean resistance, timestamps, readings.
- A rate constant of exactly zero isn't negative, but a combined fit that has one adds nothing.
- When something flows and the steady curve is a perfect fit, a single law gets that curve in place of a closer one that rises or is only a limit. It keeps a closer one that falls.
- A single law is rejected if its closest curve is a rising one, even when a falling curve comes nearly as close. In a tie, as on fluxes that read the same backward, the falling curve counts. Two minima tie if their scatters are within about 1e-10 of each other, as a fraction. If the rise is too steep for a float, the rejected fit has an initial flux of zero and an infinite resistance.
- A combined fit of a backward flow is the mirror image of a forward one, as a single law's is. It's rejected for its negative resistance, and may show a negative rate constant.
- A scatter of at most 2⁻⁵¹ of the first volume is only the rounding of a totalizer's readings, and isn't fitted any further. A combined fit's gain on a part is how much it lowers the scatter, and only counts if it's over the score's floor, and over 1e-11 of the part's own scatter.
- A fouling resistance whose size is at most 1e-12 times the clean resistance is rounding and is reported as 0. On an old totalizer, that fraction is 2⁻⁵¹ of the first volume over the largest change in volume, if that's more. So a membrane that stayed exactly clean is accepted.
- A curve whose last flux is under about 5e-324 of the run's own scale has an infinite fouling resistance, however low the pressure.
- A combined fit with no plugging has a plugging share of 0, even if there's no fouling at all.
- Apart from a perfectly steady run, a law whose best curve is only a limit is rejected as not converged, and keeps the last curve that was tried, or the limit if that's closer. That happens to cake filtration when the volume levels off faster than any cake allows, and to every law when nothing flows or the flow has stopped by the second point. A combined law whose limit is no closer than one of its parts is rejected for adding nothing, which comes first.
- A curve whose first slope would take its flux to zero within 1e-100 of the run counts as the limit. A limit's residuals and score are those of the closest such curve, and its parameters mean nothing.
