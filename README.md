# Laser sideband calibration

Infers a phase modulator's strength from the heights of its spectral peaks. It shows every calibration that fits, a measurement that would tell them apart, and the drive voltage for a wanted division of the light.

The peak of order n at V volts is fitted as `total × J_n(π V / Vpi)²`, with J_n from the GNU C library's `jn`.

## Running it

`stet build` writes tmp/main, which needs the folder main.foreign beside it. Building takes a C compiler.

Put the peaks in a CSV file. Order 0 is the carrier, and heights are powers in any linear unit (not dB). Use one convention for all voltages, such as amplitude or peak to peak.

    volts,order,height
    0,0,981.6
    2.2,0,41.2

Give the noise floor, the equipment's limit and the generator's step. `--want 0=0` asks for 0% of the light in the carrier.

    $ tmp/main examples/carrier.csv --floor 3 --limit 5 --step 0.01 --min-vpi 1.2 --want 0=0
    Fitted 2 peaks (0 under the floor), trying Vpi from 1.200 V to 2200 V.

    3 calibrations fit comparably well:
      #  Vpi (V)       range (V)   rad/V  total height  chi-square
      1    3.400  3.367 to 3.433  0.9241         981.6        0.00
      2    2.426  2.401 to 2.450   1.295         981.6        0.00
      3    1.406  1.396 to 1.417   2.234         981.6        0.00

    To tell them apart, measure the carrier (order 0) at 4.34 V, add it to the file and run again:
      #  expected height           range
      1            154.3  138.9 to 170.4
      2  under the floor     up to 5.004
      3            48.12  38.96 to 57.63
    No two of these ranges overlap.

    For the wanted division of light:
      #   drive  order  wanted   expected          range  division
      1   2.6 V      0      0%  0.000123%  0% to 0.0182%       met
      2  1.86 V      0      0%  0.000480%  0% to 0.0230%       met
      3  1.08 V      0      0%   0.00180%  0% to 0.0178%       met
    The voltage depends on which calibration is right, so settle that first.

A calibration's range is what fits within three standard deviations. Add the proposed peak, and one is left. This ends with `Set 2.6 V.`:

    (cat examples/carrier.csv; echo 4.34,0,155.0) | tmp/main - --floor 3 --limit 5 --step 0.01 --min-vpi 1.2 --want 0=0

A peak under the floor can leave a stretch of Vpi that fits equally well, and the calibration is then its middle in rad/V. So you can also raise the drive until the carrier vanishes. This ends with `Set 2.6 V.` too:

    printf 'volts,order,height\n0,0,1000\n2.6,0,0\n' | tmp/main - --floor 3 --limit 5 --step 0.01 --min-vpi 2 --want 0=0

A wanted share is for one peak, so this makes the carrier and each first sideband equal:

    tmp/main examples/sweep.csv --floor 3 --limit 5 --step 0.01 --want 0=30 --want 1=30

A share may be off by one percentage point, which `--tolerance` changes. Under 0.1, the division's percentages have six figures in place of three. Since the tolerance is in points, a wanted share within it of 0 can be "met" by no light, even at 0 V.

Light that passes unmodulated isn't modeled, so measure near the voltage that you'll set.

Heights are taken to be uncertain by a third of the floor and by 2%, which `--noise` and `--scatter` change. `--scatter` is a percentage of the measured height, so above about 10%, good data is sometimes called a poor fit.

The fit isn't corrected for faint peaks that noise lifts over the floor. Tens of sidebands that are all near the floor already pull Vpi low by more than its range, so drive harder.

Only the range of Vpi on the report's first line is searched, which `--min-vpi` and `--max-vpi` change. If that cuts off a calibration's range, its division is at best "uncertain", and the report doesn't say "Set". A Vpi outside the search, or a bad reading among very few peaks, can give wrong calibrations with no warning.

`--help` lists the options, and NOTES.md has the assumptions.

It exits with 1 if no calibration fits within the noise, 2 for bad input and 3 if the report couldn't be written.

## If the laser's power drifts

Add a `spectrum` column, and give the same label to rows that were measured at the same power. They needn't be adjacent, or at one voltage. Each spectrum then gets its own total height, and they all share one Vpi.

    volts,order,height,spectrum
    1,-1,170.8,a
    1,0,642.8,a
    1,1,170.9,a
    1,3,-0.1,a
    2,-1,272.4,b
    2,0,79.5,b
    2,1,283.9,b
    2,3,9.6,b
    3,-1,206.1,c
    3,0,34.9,c
    3,1,203.4,c
    3,3,82.6,c

A heading that differs from `spectrum` only in capitals, or in Unicode spaces around it such as a no-break space, is refused, even beside the right one. Plain spaces and tabs around it are fine, and other columns are ignored.

If the fit is poor, the table of spectra shows which to retake.

    $ tmp/main examples/drifting.csv --floor 3 --limit 5 --step 0.01 --want 0=50
    Fitted 12 peaks (1 under the floor) in 3 spectra, trying Vpi from 0.3000 V to 3000 V.

    One calibration survives:
      #  Vpi (V)       range (V)   rad/V  lowest total  chi-square
      1    3.401  3.384 to 3.419  0.9236         819.6        2.99

    Each spectrum, by calibration 1:
      spectrum  peaks  total height  chi-square
             a      4          1000        0.33
             b      4         819.6        2.36
             c      4          1163        0.29

    For the wanted division of light:
      #   drive  order  wanted  expected           range  division
      1  1.22 V      0   50.0%     50.0%  49.6% to 50.4%       met
    Set 1.22 V.

A spectrum is left out, and named on the report's second line, if it's dark: every height in it is below the floor plus three times `--noise`, which by default is twice the floor. Faint spectra that are kept can still tip a close contest between rivals.

It's also left out if all its peaks are at 0 V, or all have one voltage and one order, ignoring sign. So the carrier-null method needs both readings under one label, and the power has to hold between them:

    printf 'volts,order,height,spectrum\n0,0,1000,a\n2.6,0,0,a\n' | tmp/main - --floor 3 --limit 5 --step 0.01 --min-vpi 2 --want 0=0

To tell rivals apart, the report asks for two peaks as one new spectrum, and forecasts the lower order's height as a percentage of their sum. Every rival is forecast at one total, the least in the "lowest total" column. A spectrum at 0 V would be left out, so it's only asked for if there's no other voltage to try. If the new spectrum is left out for being dark, raise the power and measure it again.

## If the fit is poor

The warning names the peak that adds most to calibration 1's chi-square. Here 283.9 was misread as 400:

    $ sed s/283.9/400/ examples/drifting.csv | tmp/main - --floor 3 --limit 5 --step 0.01
    Fitted 12 peaks (1 under the floor) in 3 spectra, trying Vpi from 0.3000 V to 3000 V.

    Warning: no calibration fits these peaks within their noise, so don't rely on what follows.
    Check the peaks, --noise, --scatter and --min-vpi.
    Worst peak by calibration 1: order 1 at 2.000 V in spectrum b, measured 400.0, expected 303.0.
    ...

This is only a pointer: a reading that's far too low, or a mistyped voltage, can drag the fit, so that a good peak is named. With 28.39 in place of 400, it names order -1.

If the peak is under the floor, the line says "measured under the floor", since the number that you wrote for it changes nothing.

## What's proved

These hold for any run that prints a report, whatever `jn` returns. They all rest on some jobs that are only tested: reading the command line and the CSV, accepting good input, working out each height's standard deviation, and putting the best calibration first. The report's wording, figures and layout are only tested too.

- **Voltages.** Every recommended voltage, to drive or to measure at, is a whole number of the generator's steps from 0 up to the limit.
- **The noise floor.** Each row of the file becomes a peak, unless its spectrum is left out. A peak below the floor keeps no height. It counts against a calibration only if that calibration predicts it above the floor, and then by the excess. Choosing the best total height is only tested.
- **Spectra.** A labeled spectrum has just the rows with its label. It's left out exactly when the rule under "If the laser's power drifts" says so, and then it's named in the report and none of its rows are fitted. Each other spectrum's chi-square is that of its own peaks at its own total, and a calibration's is their sum. That spectra are listed once each, in order of first appearance, is only tested. So is working out the floor plus three times the noise, and that a change of power makes no poor fit and loses no calibration.
- **Rivals.** Of the dips in the chi-square that the search found, each one within 9 of the best is listed as a calibration. Finding the dips and their ranges, and widening that margin for noisy peaks, are only tested.
- **"Set".** You're told to set a voltage only if the fit wasn't judged poor, every calibration gives that voltage, and no calibration's range stops at an end of the search. Each wanted share's bounds, over each calibration's whole range, also have to be within the tolerance. That those bounds hold the true share is only tested.
- **Warnings.** If the fit is judged poor, the report has the warning, and its exit code is 1. A division is called out of reach exactly when, by the predicted shares, no calibration's voltage gives it. Judging the fit, predicting the shares, finding the best voltage and exiting with that code are only tested.
- **The worst peak.** A poor fit's warning names one peak, and no other report does. By calibration 1's predicted heights, no peak adds more to the chi-square than that one. Peaks within a billionth of the most count as a tie, and the first is named. The order, voltage, label and heights that are given are that peak's own. That these predictions match the fit's, which needs `jn` to repeat its answers, is only tested. So is that the rest of the report is unchanged.
- **The next measurement.** One is proposed whenever there are rivals. The search for it picks order 0, 1, 2 or one in the file. With labeled spectra, it picks two different orders from 0, 1 and 2, and picks 0 V only if it may not try even one step. How high it may go, the forecasts, and that the measurement in the report is the one that best separates the rivals are only tested.
- **Options.** The floor, noise, scatter, limit, step, wanted shares, tolerance and range of Vpi reach the analysis as they were read, and the report of that analysis is what's printed. That the search covers that range of Vpi is only tested.

## What's tested or checked

- `jn` is compared with Bessel's integral. It runs in a sandbox, and each answer is checked at run time to be from -1 to 1. It's skipped where a high order's share would round to 0, which is tested at generated orders.
- The calibrations are compared with a plain scan on noisy simulated peaks, with and without drift. An exact fit has to be found beside a peak's null, with voltages as little as 0.01% apart, and between high orders that have as little as 1e-100 of the light.
- The middle of a level stretch is compared with the points where a vanished peak crosses the floor, and a dip with one lowest point has to keep it. That the middle fits as well as the lowest point found, apart from rounding, is checked on every call.
- The drive voltage is compared with trying every step, at tolerances down to 0, and "met" with a scan across the calibration's range.
- The proposed measurement is compared with trying every step and order, on generators of up to 400 steps. Making it leaves only the true calibration, in a case with three rivals, and it never takes a rival out of the next run's search. Its forecasts come from five strengths in each range, so they're close estimates and not strict bounds.
- A proposed pair of peaks is compared with trying every step and pair, on generators of up to 255 steps. Measuring it at another power leaves only the true calibration, in a case with three rivals. Of the rivals' totals, only the least may change it.
- Exact spectra whose powers differ by up to twelve decades have to keep the true calibration, and not be a poor fit. So do nearly all of 100 noisy sweeps with 5% drift. Spectra that say nothing are mixed into a file, and may only add their line to the report. So are dark ones, at generated floors and noises.
- The worst peak is compared with working out each row's part of the chi-square, on generated files with bad readings.
- Simulated noise seldom makes a poor fit at the default `--scatter`, and listing unseen peaks doesn't hide one.
- The printed report is read back on generated input, for every rival and for voltages that the generator can give, and for no "Set" or "met" from a range that it says is cut off. Its cautions and the refusals of bad input are tested on examples.

All the test data is simulated. Tens of peaks take hundredths of a second, and a sweep of 10,000 takes a few seconds, as one spectrum or as 500. A sweep of 500 readings takes under a second for order 100, two seconds for order 2,000 and ten for order 5,000. Hundreds of different orders can take half a minute or more. So can a wide range of Vpi that's left open by thousands of repeats, or by a sweep of a high order.
