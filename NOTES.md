# Notes

## Open questions about the spec
- **Is the laser's power the same at every voltage?** One total height is fitted to the whole file.
  If the power drifts, divide each spectrum by a power monitor's reading first.
- **Is it a pure phase modulator?** The fit assumes so: the depth is proportional to the voltage,
  and orders n and -n are equally tall. Heights are optical powers on a linear scale, not decibels.
- **What is a "division of light"?** It's taken as the percentage of all the light in each named peak.
- **What is "comparably well"?** It's taken as a chi-square within 9 (three standard deviations) of
  the best. The margin grows when the peaks scatter more than their stated noise.

## Rules that must always hold
1. I'm never told to set a voltage above my equipment's limit.
2. I'm never told to set a voltage between my generator's whole steps.
3. A peak below the noise floor only says "no taller than the floor". The number that I wrote for it
   changes nothing, and it counts only against calibrations that predict a taller peak.
4. Every calibration that was found to fit comparably well is shown to me.
5. If my peaks don't fit the model, or my division of light can't be had, I'm told so.
