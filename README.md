# Laser sideband calibration

Infers a phase modulator's strength from the heights of its spectral peaks. It shows every calibration that fits, a measurement that would tell them apart, and the drive voltage for a wanted division of the light.

The peak of order n at V volts is fitted as `total × J_n(π V / Vpi)²`, with J_n from the GNU C library's `jn`.

## Running it

`stet build` writes tmp/main, which needs the folder main.foreign beside it. Building takes a C compiler.

Put the peaks in a CSV file. Order 0 is the carrier, and heights are powers in any linear unit (not dB). Use one convention for all voltages, such as amplitude or peak to peak.

    volts,order,height
    0,0,981.6
    2.2,0,41.2

Give the noise floor, the equipment's limit and the generator's step. `--want 0=0` asks for 0% of the light in the carrier.

    $ tmp/main examples/carrier.csv --floor 3 --limit 5 --step 0.01 --min-vpi 1.2 --want 0=0
    Fitted 2 peaks (0 under the floor), trying Vpi from 1.200 V to 2200 V.

    3 calibrations fit comparably well:
      #  Vpi (V)       range (V)   rad/V  total height  chi-square
      1    3.400  3.367 to 3.433  0.9241         981.6        0.00
      2    2.426  2.401 to 2.450   1.295         981.6        0.00
      3    1.406  1.396 to 1.417   2.234         981.6        0.00

    To tell them apart, measure the carrier (order 0) at 4.34 V, add it to the file and run again:
      #  expected height           range
      1            154.3  138.9 to 170.4
      2  under the floor     up to 5.004
      3            48.12  38.96 to 57.63
    No two of these ranges overlap.

    For the wanted division of light:
      #   drive  order  wanted   expected          range  division
      1   2.6 V      0      0%  0.000123%  0% to 0.0182%       met
      2  1.86 V      0      0%  0.000480%  0% to 0.0230%       met
      3  1.08 V      0      0%   0.00180%  0% to 0.0178%       met
    The voltage depends on which calibration is right, so settle that first.

A calibration's range is what fits within three standard deviations. Add the proposed peak, and one is left. This ends with `Set 2.6 V.`:

    (cat examples/carrier.csv; echo 4.34,0,155.0) | tmp/main - --floor 3 --limit 5 --step 0.01 --min-vpi 1.2 --want 0=0

A peak under the floor can leave a stretch of Vpi that fits equally well, and the calibration is then its middle in rad/V. So you can also raise the drive until the carrier vanishes. This ends with `Set 2.6 V.` too:

    printf 'volts,order,height\n0,0,1000\n2.6,0,0\n' | tmp/main - --floor 3 --limit 5 --step 0.01 --min-vpi 2 --want 0=0

A wanted share is for one peak, so this makes the carrier and each first sideband equal:

    tmp/main examples/sweep.csv --floor 3 --limit 5 --step 0.01 --want 0=30 --want 1=30

Heights are taken to be uncertain by a third of the floor and by 2%, which `--noise` and `--scatter` change. `--scatter` is a percentage of the measured height, so above about 10%, good data is sometimes called a poor fit.

Only the range of Vpi on the report's first line is searched, which `--min-vpi` and `--max-vpi` change. If that cuts off a calibration's range, its division is at best "uncertain", and the report doesn't say "Set". `--help` lists the options, and NOTES.md has the assumptions.

It exits with 1 if no calibration fits within the noise, 2 for bad input and 3 if the report couldn't be written.

## What's proved

These hold whatever `jn` returns, for any run that finishes.

- **Voltages.** Every voltage that the analysis recommends, to drive or to measure at, is a whole number of the generator's steps from 0 up to the limit. Writing out its digits is only tested.
- **The noise floor.** Each row of the file becomes a peak, and one below the floor keeps no height. In each calibration's chi-square, such a peak counts only if that calibration predicts it above the floor, and then by the excess. Reading the CSV, each height's standard deviation and choosing the best total height are only tested.
- **Rivals.** Of the dips that the search found, each one whose chi-square is within 9 of the best becomes a calibration, and gets a row for the report's table. Finding the dips and their ranges, widening that margin, the order of the rows, their figures and laying out the table are only tested.
- **"Set".** A voltage is only called settled if the fit wasn't judged poor, it's the voltage of every calibration, no calibration's range stops at an end of the search, and each wanted share's bounds over each calibration's whole range are within the tolerance. That those bounds hold the true share, and the wording of the verdict and of the cautions, are only tested.
- **Warnings.** If the fit is judged poor, the report has the warning, and the exit code that goes with the report is 1. A division is called out of reach exactly when no calibration's voltage gives it by the predicted shares, and the report has that verdict. Judging the fit, predicting the shares and finding the best voltage are only tested.
- **The next measurement.** There's one whenever there are rivals, and it's of order 0, 1, 2 or one in the file. No peak that was tried separates more pairs. That all of the right peaks are tried, the forecasts and the count of pairs are only tested.
- **Options.** The floor, noise, scatter, limit, step, wanted shares, tolerance and range of Vpi are passed to the analysis as they were parsed, and the report of that analysis is what's printed. Parsing the command line, turning the range of Vpi into strengths to search, and exiting are only tested.

## What's tested or checked

- `jn` is compared with Bessel's integral. It runs in a sandbox, and each answer is checked at run time to be from -1 to 1.
- The calibrations are compared with a plain scan on noisy simulated peaks. An exact fit has to be found beside a peak's null, with voltages as little as 0.01% apart.
- The middle of a level stretch is compared with the points where a vanished peak crosses the floor, and a dip with one lowest point has to keep it. That the middle fits as well as the lowest point found, apart from rounding, is checked on every call.
- The drive voltage is compared with trying every step, at tolerances down to 0, and "met" with a scan across the calibration's range.
- The proposed measurement is compared with trying every step and order, on generators of up to 400 steps. Making it leaves only the true calibration, in a case with three rivals, and it never takes a rival out of the next run's search. Its forecasts come from five strengths in each range, so they're close estimates and not strict bounds.
- Simulated noise seldom makes a poor fit at the default `--scatter`, and listing unseen peaks doesn't hide one.
- The printed report is read back on generated input, for every rival and for voltages that the generator can give, and for no "Set" or "met" from a range that it says is cut off. Its cautions and the refusals of bad input are tested on examples.

All the test data is simulated. Tens of peaks take hundredths of a second, and a sweep of 10,000 takes a few seconds. Hundreds of different orders, or thousands of repeats that leave Vpi open, can take half a minute or more.
