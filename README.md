# Laser sideband calibration

This command works out how strong a laser's phase modulator is from the heights of its spectral peaks, and tells you which drive voltage divides the light as you want. If several calibrations fit your peaks, it shows them all, with a measurement that would tell them apart.

A modulator splits the light into evenly spaced peaks. The **carrier** is the peak at the laser's own frequency, and a **sideband** is any of the peaks on either side of it. A peak's **order** counts from the carrier, which is order 0, so the nearest sidebands are orders -1 and 1.

**Vpi** is the drive voltage that modulates the light's phase by π radians, so a stronger modulator has a lower Vpi. A **calibration** is a Vpi that fits your peaks. The peak of order n at V volts is fitted as `total × J_n(π V / Vpi)²`. The total is the height that all the light would have in one peak, and the Bessel function J_n comes from the GNU C library's `jn`.

## Finding a voltage to set

Run `stet build`, which takes a C compiler. It writes tmp/main, which needs the folder main.foreign beside it. Then try it on the sample peaks:

    $ tmp/main examples/sweep.csv --floor 3 --limit 5 --step 0.01 --want 0=30 --want 1=30
    Fitted 20 peaks (2 under the floor), trying Vpi from 0.3100 V to 3100 V.

    One calibration survives:
      #  Vpi (V)         range (V)    rad/V  total height  chi-square
      1   3.4058  3.3898 to 3.4220  0.92241          1003       12.35

    For the wanted division of light:
      #   drive  order  wanted  expected           range  division
      1  1.56 V      0   30.0%     29.8%  29.4% to 30.2%       met
      1  1.56 V      1   30.0%     30.1%  30.0% to 30.2%       met
    Set 1.56 V.

- `--floor` is the noise floor. A peak below it only counts as "no taller than the floor".
- `--limit` is the highest voltage that your equipment can take, and `--step` is your generator's step.
- Each `--want` asks for a percentage of all the light in one peak, and together they are the wanted division. Here the carrier and each first sideband get 30%.

The chi-square says how badly a calibration fits, and the calibration's range is what fits within three standard deviations. The division is "met" if it holds over that whole range.

To use your own peaks, put them in a CSV file like examples/sweep.csv, which begins with the rows below. Give `-` in place of the file's name to read standard input.

    volts,order,height
    0.5,-2,0.7
    0.5,-1,51.2
    0.5,0,889.2

Heights are optical powers in any linear unit (not dB). Use one convention for all voltages, such as amplitude or peak to peak.

`--help` lists all the options. These are the other ones:

- `--tolerance` is how many percentage points a share may be off, and is 1 by default. Under 0.1, the division's percentages have six figures in place of three.
- `--noise` and `--scatter` say how uncertain a height is. By default that's a third of the floor, and 2% of the measured height.
- `--min-vpi` and `--max-vpi` change the range of Vpi that's searched, which is on the report's first line. If the search cuts off a calibration's range, its division is at best "uncertain", and the report doesn't say "Set".

The command exits with 1 if no calibration fits within the noise, 2 for bad input and 3 if the report couldn't be written. Before you rely on a voltage, read the [limits](#limits).

## If several calibrations fit

Calibrations that fit comparably well are called rivals. examples/carrier.csv has only the carrier, at 0 V and at 2.2 V, which leaves three. `--want 0=0` asks for no light in the carrier.

    $ tmp/main examples/carrier.csv --floor 3 --limit 5 --step 0.01 --min-vpi 1.2 --want 0=0
    Fitted 2 peaks (0 under the floor), trying Vpi from 1.200 V to 2200 V.

    3 calibrations fit comparably well:
      #  Vpi (V)       range (V)   rad/V  total height  chi-square
      1    3.400  3.367 to 3.433  0.9241         981.6        0.00
      2    2.426  2.401 to 2.450   1.295         981.6        0.00
      3    1.406  1.396 to 1.417   2.234         981.6        0.00

    To tell them apart, measure the carrier (order 0) at 4.34 V, add it to the file and run again:
      #  expected height           range
      1            154.3  138.9 to 170.4
      2  under the floor     up to 5.004
      3            48.12  38.96 to 57.63
    No two of these ranges overlap.

    For the wanted division of light:
      #   drive  order  wanted   expected          range  division
      1   2.6 V      0      0%  0.000123%  0% to 0.0182%       met
      2  1.86 V      0      0%  0.000480%  0% to 0.0230%       met
      3  1.08 V      0      0%   0.00180%  0% to 0.0178%       met
    The voltage depends on which calibration is right, so settle that first.

Add the proposed peak, and one is left. This ends with `Set 2.6 V.`:

    (cat examples/carrier.csv; echo 4.34,0,155.0) | tmp/main - --floor 3 --limit 5 --step 0.01 --min-vpi 1.2 --want 0=0

A peak under the floor can leave a level stretch of Vpi, all of which fits equally well, and the calibration is then its middle in rad/V. So you can also raise the drive until the carrier vanishes. This ends with `Set 2.6 V.` too:

    printf 'volts,order,height\n0,0,1000\n2.6,0,0\n' | tmp/main - --floor 3 --limit 5 --step 0.01 --min-vpi 2 --want 0=0

## If the laser's power drifts

Add a `spectrum` column, and give the same label to rows that were measured at the same power. They needn't be adjacent, or at one voltage. Each spectrum then gets its own total height, and they all share one Vpi. This is examples/drifting.csv:

    volts,order,height,spectrum
    1,-1,170.8,a
    1,0,642.8,a
    1,1,170.9,a
    1,3,-0.1,a
    2,-1,272.4,b
    2,0,79.5,b
    2,1,283.9,b
    2,3,9.6,b
    3,-1,206.1,c
    3,0,34.9,c
    3,1,203.4,c
    3,3,82.6,c

A heading that differs from `spectrum` only in capitals, or in Unicode spaces around it such as a no-break space, is refused, even beside the right one. Plain spaces and tabs around it are fine, and other columns are ignored.

The report gains a table of the spectra, which shows which to retake if the fit is poor.

    $ tmp/main examples/drifting.csv --floor 3 --limit 5 --step 0.01 --want 0=50
    Fitted 12 peaks (1 under the floor) in 3 spectra, trying Vpi from 0.3000 V to 3000 V.

    One calibration survives:
      #  Vpi (V)       range (V)   rad/V  lowest total  chi-square
      1    3.401  3.384 to 3.419  0.9236         819.6        2.99

    Each spectrum, by calibration 1:
      spectrum  peaks  total height  chi-square
             a      4          1000        0.33
             b      4         819.6        2.36
             c      4          1163        0.29

    For the wanted division of light:
      #   drive  order  wanted  expected           range  division
      1  1.22 V      0   50.0%     50.0%  49.6% to 50.4%       met
    Set 1.22 V.

A spectrum is left out, and named on the report's second line, in any of these cases:

- It's dark: every height in it is below the floor plus three times `--noise`. By default that sum is twice the floor.
- All its peaks are at 0 V.
- All its peaks have one voltage and one order, ignoring sign.

So if you raise the drive until the carrier vanishes, put both readings under one label:

    printf 'volts,order,height,spectrum\n0,0,1000,a\n2.6,0,0,a\n' | tmp/main - --floor 3 --limit 5 --step 0.01 --min-vpi 2 --want 0=0

To tell rivals apart, the report asks for two peaks as one new spectrum, and forecasts the lower order's height as a percentage of their sum. Every rival is forecast at one total, the least in the "lowest total" column. A spectrum at 0 V would be left out, so it's only asked for if there's no other voltage to try.

## If the fit is poor

If no calibration fits within the noise, the report has a warning. It names the peak that adds most to calibration 1's chi-square. Here 283.9 was misread as 400:

    $ sed s/283.9/400/ examples/drifting.csv | tmp/main - --floor 3 --limit 5 --step 0.01
    Fitted 12 peaks (1 under the floor) in 3 spectra, trying Vpi from 0.3000 V to 3000 V.

    Warning: no calibration fits these peaks within their noise, so don't rely on what follows.
    Check the peaks, --noise, --scatter and --min-vpi.
    Worst peak by calibration 1: order 1 at 2.000 V in spectrum b, measured 400.0, expected 303.0.
    ...

If the peak is under the floor, the line says "measured under the floor", since the number that you wrote for it changes nothing.

## Limits

**The model**

- All the test data is simulated.
- Light that passes unmodulated isn't modeled, so measure near the voltage that you'll set.
- The fit isn't corrected for faint peaks that noise lifts over the floor. Tens of sidebands that are all near the floor already pull Vpi low by more than its range, so drive harder.
- `--scatter` is a percentage of the measured height, so above about 10%, good data is sometimes called a poor fit.
- The power has to hold within one spectrum, as between the two readings that show the carrier vanish.

**The answers**

- Only the range of Vpi on the report's first line is searched. A Vpi outside it, or a bad reading among very few peaks, can give wrong calibrations with no warning.
- Faint spectra that are kept can still tip a close contest between rivals.
- Since the tolerance is in points, a wanted share within it of 0 can be "met" by no light, even at 0 V.
- The worst peak is only a pointer. A reading that's far too low, or a mistyped voltage, can drag the fit, so that a good peak is named. With 28.39 in place of 400 in the example above, the warning names order -1.
- A proposed measurement's forecasts come from five values of Vpi in each range, so they're close estimates and not strict bounds.
- A proposed pair of peaks may be left out for being dark. If so, raise the power and measure it again.

**Speed**

| Input | Time |
|-|-|
| Tens of peaks | Hundredths of a second |
| A sweep of 10,000 peaks, as one spectrum or as 500 | A few seconds |
| A sweep of 500 readings of order 100 | Under a second |
| The same for order 2,000 | Two seconds |
| The same for order 5,000 | Ten seconds |
| Hundreds of different orders | Can be half a minute or more |
| A wide range of Vpi that's left open by thousands of repeats, or by a sweep of a high order | Can be half a minute or more |

## What's proved, and what's only tested

What's proved holds for any run that prints a report, whatever `jn` returns. It all rests on some jobs that are only tested: reading the command line and the CSV, accepting good input, working out each height's standard deviation, and putting the best calibration first. The report's wording, figures and layout are only tested too.

**Voltages**

- Proved: Every recommended voltage, to drive or to measure at, is a whole number of the generator's steps from 0 up to the limit.

**The noise floor**

- Proved: Each row of the file becomes a peak, unless its spectrum is left out. A peak below the floor keeps no height. It counts against a calibration only if that calibration predicts it above the floor, and then by the excess.
- Only tested: The best total height is chosen.

**Spectra**

- Proved: A labeled spectrum has just the rows with its label. It's left out exactly when the rule under "If the laser's power drifts" says so, and then it's named in the report and none of its rows are fitted. Each other spectrum's chi-square is that of its own peaks at its own total, and a calibration's is their sum.
- Only tested: Spectra are listed once each, in order of first appearance. The floor plus three times the noise is worked out correctly. A change of power makes no poor fit and loses no calibration.

**Rivals**

- Proved: Of the dips in the chi-square that the search found, each one within 9 of the best is listed as a calibration.
- Only tested: The dips and their ranges are found, and that margin is widened for noisy peaks.

**"Set"**

- Proved: You're told to set a voltage only if the fit wasn't judged poor, every calibration gives that voltage, and no calibration's range stops at an end of the search. Each wanted share's bounds, over each calibration's whole range, also have to be within the tolerance.
- Only tested: Those bounds hold the true share.

**Warnings**

- Proved: If the fit is judged poor, the report has the warning, and its exit code is 1. A division is called out of reach exactly when, by the predicted shares, no calibration's voltage gives it.
- Only tested: The fit is judged and the shares are predicted correctly, the best voltage is found, and the command exits with that code.

**The worst peak**

- Proved: A poor fit's warning names one peak, and no other report does. By calibration 1's predicted heights, no peak adds more to the chi-square than that one. Peaks within a billionth of the most count as a tie, and the first is named. The order, voltage, label and heights that are given are that peak's own.
- Only tested: These predictions match the fit's, which needs `jn` to repeat its answers. The rest of the report is unchanged.

**The next measurement**

- Proved: One is proposed whenever there are rivals. The search for it picks order 0, 1, 2 or one in the file. With labeled spectra, it picks two different orders from 0, 1 and 2, and picks 0 V only if it may not try even one step.
- Only tested: That search stops at the right voltage, the forecasts are right, and the measurement in the report is the one that best separates the rivals.

**Options**

- Proved: The floor, noise, scatter, limit, step, wanted shares, tolerance and range of Vpi reach the analysis as they were read, and the report of that analysis is what's printed.
- Only tested: The search covers that range of Vpi.

### Checked on every call

- `jn` runs in a sandbox, and each of its answers is checked to be from -1 to 1.
- The middle of a level stretch is checked to fit as well as the lowest point found, apart from rounding.

### How it's tested

- **`jn`** is compared with Bessel's integral. It's skipped where a high order's share would round to 0, which is tested at generated orders.
- **The calibrations** are compared with a plain scan on noisy simulated peaks, with and without drift. An exact fit has to be found beside a voltage where a peak vanishes, with voltages as little as 0.01% apart, and between high orders that have as little as 1e-100 of the light.
- **The middle of a level stretch** is compared with the points where a vanished peak crosses the floor, and a dip with one lowest point has to keep it.
- **The drive voltage** is compared with trying every step, at tolerances down to 0, and "met" with a scan across the calibration's range.
- **A proposed peak** is compared with trying every step and order, on generators of up to 400 steps. Measuring it leaves only the true calibration, in a case with three rivals, and it never takes a rival out of the next run's search.
- **A proposed pair** is compared with trying every step and pair, on generators of up to 255 steps. Measuring it at another power leaves only the true calibration, in a case with three rivals. Of the rivals' totals, only the least may change it.
- **Drifting spectra** have to keep the true calibration, and not be a poor fit. That's asked of exact ones whose powers differ by up to twelve decades, and of nearly all of 100 noisy sweeps with 5% drift.
- **Spectra that say nothing** are mixed into a file, and may only add their line to the report. So are dark ones, at generated floors and noises.
- **The worst peak** is compared with working out each row's part of the chi-square, on generated files with bad readings.
- **A poor fit** seldom comes from simulated noise at the default `--scatter`, and listing unseen peaks doesn't hide one.
- **The printed report** is read back on generated input, for every rival and for voltages that the generator can give, and for no "Set" or "met" from a range that it says is cut off. Its cautions and the refusals of bad input are tested on examples.

## Working on the code

`stet prove` proves the claims, and `stet test --scripts` runs the tests. NOTES.md has the rules that must always hold, and the finer ones that this page leaves out.

Start reading at src/main.stet, and then src/analysis.stet, which calls the other jobs in turn.

| Job | Modules in src/ |
|-|-|
| Reading the peaks, and leaving spectra out | peaks_file, peaks, noise, screening |
| Scoring one Vpi against the peaks | scoring, misfit, bessel |
| Finding the calibrations | calibration, search |
| Judging the fit | judging, worst_peak |
| Proposing the next measurement | separation |
| Choosing the drive voltage | drive, generator |
| Writing the report | report, figures |

A module's tests are in it or beside it. src/end_to_end/ tests the whole command, with a file for each topic, and the scripts in test/ run the built program.
