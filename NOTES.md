# Notes

## Open questions about the spec
1. Should a pair of peaks be proposed if it would be dark at the total that it's forecast at? With the
   rows `0,0,981.6,a`, `2.2,0,41.2,a`, `0.8,0,6.2,b` and `0.8,1,0.4,b`, a floor of 3 and `--min-vpi 1.2`,
   the pair at 1.03 V settles it at a's power. At b's power it's left out, and so is asked for again.
   For now it's proposed, and README.md says to raise the power.

## Rules that must always hold
1. I'm never told to set a voltage above my equipment's limit.
2. I'm never told to set a voltage between my generator's whole steps.
3. A peak below the noise floor only says "no taller than the floor". The number that I wrote for it
   changes nothing, and it counts only against calibrations that predict a taller peak.
4. Every calibration that was found to fit comparably well is shown to me.
5. If my peaks don't fit the model, or my division of light can't be had, I'm told so.
6. When a stretch of calibrations fits equally well, I'm given its middle, and it fits as well as any
   of them.
7. I'm never told "Set" in a report that says a range is cut off.
8. A change of power between labeled spectra never by itself makes a poor fit, or loses the true
   calibration. The one limit is that faint spectra that are kept can tip a close contest.
9. A spectrum that's left out is always named, and changes nothing else in the report.
10. A file without the `spectrum` column pays nothing for it, in its report or in speed.
11. Every poor-fit warning names one peak, and no other peak adds more to calibration 1's chi-square.
12. Naming that peak changes nothing else in the report, and doesn't change the exit code.
13. Adding labeled spectra whose heights are all below the floor plus three times the noise changes
    nothing but the line that names what's left out.
14. Rivals' forecasts for a pair of peaks never differ just because their totals do.
15. My labels are never ignored just for capitals or spaces around their heading.

## Other rules
- Rows with the same label in the `spectrum` column are one spectrum, wherever they are in the file
  and whatever their voltages. Each spectrum gets its own total height, all share one Vpi, and their
  chi-squares add up. Without the column, one total height is fitted to the whole file.
- A label is refused if it's blank, or has a control character other than tabs around it. Labels are
  trimmed of any Unicode space, and then compared exactly.
- A Unicode space, around a label or its heading, is what Unicode calls white space. A zero-width
  space isn't one.
- A labeled spectrum is left out if all its heights are below the floor plus three times `--noise`,
  or all its peaks are at 0 V, or all have one voltage and one order, ignoring sign. Its rows count
  toward nothing, not even the default range of Vpi. A file with no spectrum left is refused. Spectra
  are listed in order of first appearance.
- A height also reaches the floor plus three times `--noise` if it reaches that sum to 15 figures, so
  that rounding can't leave out a spectrum with just that height.
- The modulator is a pure phase modulator: the depth is proportional to the voltage, and orders n and
  -n are equally tall. Heights are optical powers on a linear scale, not decibels.
- A division of light is the percentage of all the light in each named peak.
- "Comparably well" is a chi-square within 9 (three standard deviations) of the best. If the best one
  is above its degrees of freedom (the seen peaks, less one for each total height and one for Vpi,
  and at least 1), the margin grows in that ratio.
- `--scatter` is a percentage of the measured height.
- A height equal to the floor counts as seen. A blank height is refused: write 0 for an unseen peak.
- A height's standard deviation is `--noise` and `--scatter` added in quadrature, and at least a
  billionth of the height. Voltages are taken as exact.
- A file is refused if every peak is under the floor, or if every voltage is 0.
- Each dip in the chi-square is a calibration of its own, unless the ridge beside it is under 0.01.
  They're listed best first, and in a tie the higher Vpi comes first.
- Where a dip's bottom is level, with the same chi-square apart from rounding, the calibration is
  halfway in rad/V between the ends of the level part that was searched. Its total height, forecast
  and drive voltage come from there. If a ridge under 0.01 parts two level stretches, it's the middle
  of one of them. A stretch under a hundredth of the search's spacing counts as one lowest point.
- A fit is poor if noise 10% above the stated one would give its chi-square less than once in 1,000.
  That allows for faint peaks that noise lifted over the floor, but unseen peaks alone excuse nothing.
  The fitted Vpi isn't corrected for such peaks.
- Of peaks that tie for worst, the one in the earlier spectrum is named, and then the earlier row.
  Peaks tie if what they add differs by at most a billionth of it, so that rounding doesn't choose.
- The worst peak is given by its order, with a minus sign if my file has one, its voltage, any label,
  its height and the height that calibration 1 predicts from its spectrum's total. The voltage and
  the heights have four figures. A report without the warning names no peak.
- The drive voltage is at the lowest dip in the error that's within `--tolerance`, or else the
  closest of all. With several `--want`s, the error is the largest of theirs. Of two dips that are
  very close, with every step between them within `--tolerance`, it may be at either.
- The report says "Set" only if the fit isn't poor, and one voltage meets the division over the whole
  range of every calibration.
- A calibration whose range is cut off at either end of the search has its division called
  "uncertain" in place of "met", whether the bound is mine or the default. "missed" stays "missed".
- The separating measurement is of order 0, 1, 2 or one in the file, and may be at 0 V. The voltages
  that are tried for it are one step or at most 0.5% apart. They run up to the limit, but stop where
  adding the peak would take a rival out of the next run's search: at ten times the lowest rival's
  Vpi, or with `--min-vpi`, at a depth of 10,000 rad for that Vpi.
- With the `spectrum` column, it's two of the orders 0, 1 and 2 at one of those voltages. It's at
  0 V only if there's no other to try, since that spectrum would be left out. The forecast is the
  lower order's percentage of their sum. Every rival is forecast at one total, the least of their
  lowest totals. An expected height under the floor counts as the floor, and a range that starts under
  the floor, with its noise, starts at 0. Ties go to the lower voltage, and then the lower orders.
- `--limit` and `--step` have at most 9 decimal places, and steps are counted from 0 V. Measured
  voltages may be above the limit or between steps.
- To keep the arithmetic finite, orders go up to 10,000, depths are searched up to 10,000 rad, and
  heights and measured voltages go up to 1e30. The floor, and a voltage that isn't 0, are at least 1e-30.
