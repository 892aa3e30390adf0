# Notes

## Rules that must always hold
1. I'm never told to set a voltage above my equipment's limit.
2. I'm never told to set a voltage between my generator's whole steps.
3. A peak below the noise floor only says "no taller than the floor". The number that I wrote for it
   changes nothing, and it counts only against calibrations that predict a taller peak.
4. Every calibration that was found to fit comparably well is shown to me.
5. When a stretch of calibrations fits equally well, I'm given its middle, and it fits as well as any
   of them.
6. If my peaks don't fit the model, or my division of light can't be had, I'm told so.
7. I'm told "Set" only if the fit isn't poor, no range is cut off at either end of the search, and one
   voltage meets the division over the whole range of every calibration. Whether my bound or the
   default one cuts a range off, its division is "uncertain" in place of "met", and "missed" stays
   "missed".
8. A change of power between labeled spectra never by itself makes a poor fit, or loses the true
   calibration. The one limit is that faint spectra that are kept can tip a close contest.
9. A spectrum that's left out, as every dark one is, is always named. It changes nothing else in the
   report, not even the default range of Vpi.
10. Every poor-fit warning names one peak, and no other peak adds more to calibration 1's chi-square.
11. Rivals' forecasts for a pair of peaks never differ just because their totals do.
12. My labels are never ignored just for capitals or spaces around their heading.

## Other rules
These are the ones that neither SPEC.md nor README.md gives.

### The input
- A height equal to the floor counts as seen. A blank height is refused: write 0 for an unseen peak.
- A file is refused if every peak is under the floor, if every voltage is 0, or if every spectrum is
  left out.
- `--limit` and `--step` have at most 9 decimal places, and a step above the limit is refused.
  Measured voltages may be above the limit or between steps.
- To keep the arithmetic finite, orders go up to 10,000, depths are searched up to 10,000 rad, and
  heights and measured voltages go up to 1e30. The floor, and a voltage that isn't 0, are at least 1e-30.

### Labels
- Without the `spectrum` column, one total height is fitted to the whole file.
- A label is refused if it's blank, or has a control character other than tabs around it. Labels are
  trimmed of any Unicode space, and then compared exactly.
- A Unicode space, around a label or its heading, is what Unicode calls white space. A zero-width
  space isn't one.
- A height also reaches the floor plus three times `--noise` if it reaches that sum to 15 figures, so
  that rounding can't leave out a spectrum with just that height.

### The fit
- The modulator is a pure phase modulator: the depth is proportional to the voltage, and orders n and
  -n are equally tall.
- A height's standard deviation is `--noise` and `--scatter` added in quadrature, and at least a
  billionth of the height. Voltages are taken as exact.
- No total height is chosen to suit a share under 1e-100 of the light.
- If the best chi-square is above its degrees of freedom (the seen peaks, less one for each total
  height and one for Vpi, and at least 1), the margin of 9 for "comparably well" grows in that ratio.
- Each dip in the chi-square is a calibration of its own, unless the ridge beside it is under 0.01.
  They're listed best first, and in a tie the higher Vpi comes first.
- A dip's bottom is level where its chi-square is the same apart from rounding. Only the level part
  that was searched counts toward its middle, and the total height, forecast and drive voltage come
  from there. If a ridge under 0.01 parts two level stretches, the calibration is the middle of one of
  them. A stretch under a hundredth of the search's spacing counts as one lowest point.

### A poor fit
- A fit is poor if noise 10% above the stated one would give its chi-square less than once in 1,000.
  That allows for faint peaks that noise lifted over the floor, but unseen peaks alone excuse nothing.
- Of peaks that tie for worst, the one in the earlier spectrum is named, and then the earlier row.
- The worst peak's order has a minus sign if my file has one, and its expected height comes from its
  own spectrum's total. The voltage and the heights have four figures.

### The drive voltage
- The drive voltage is at the lowest dip in the error that's within `--tolerance`, or else the
  closest of all. With several `--want`s, the error is the largest of theirs. Of two dips that are
  very close, with every step between them within `--tolerance`, it may be at either.

### The next measurement
- A single peak may be proposed at 0 V.
- The voltages that are tried, for a peak or a pair, are one step or at most 0.5% apart. They run up
  to the limit, but stop where adding the measurement would take a rival out of the next run's search:
  at ten times the lowest rival's Vpi, or with `--min-vpi`, at a depth of 10,000 rad for that Vpi.
- In a pair's forecast, an expected height under the floor counts as the floor, and a range that
  starts under the floor, with its noise, starts at 0.
- A tie between pairs goes to the lower voltage, and then the lower orders.
- A pair is proposed even if it would be dark at the total that it's forecast at.
