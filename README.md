# Laser sideband calibration

Infers a phase modulator's strength from the heights of its spectral peaks. It shows every calibration that fits, a measurement that would tell them apart, and the drive voltage for a wanted division of the light.

The peak of order n at V volts is fitted as `total × J_n(π V / Vpi)²`, with J_n from the GNU C library's `jn`.

## Running it

`stet build` writes tmp/main, which needs the folder main.foreign beside it. Building takes a C compiler.

Put the peaks in a CSV file. Order 0 is the carrier, and heights are powers in any linear unit (not dB). Use one convention for all voltages, such as amplitude or peak to peak.

    volts,order,height
    0,0,981.6
    2.2,0,41.2

Give the noise floor, the equipment's limit and the generator's step. `--want 0=0` asks for 0% of the light in the carrier.

    $ tmp/main examples/carrier.csv --floor 3 --limit 5 --step 0.01 --min-vpi 1.2 --want 0=0
    Fitted 2 peaks (0 under the floor), trying Vpi from 1.200 V to 2200 V.

    3 calibrations fit comparably well:
      #  Vpi (V)       range (V)   rad/V  total height  chi-square
      1    3.400  3.367 to 3.433  0.9241         981.6        0.00
      2    2.426  2.401 to 2.450   1.295         981.6        0.00
      3    1.406  1.396 to 1.417   2.234         981.6        0.00

    To tell them apart, measure the carrier (order 0) at 4.34 V, add it to the file and run again:
      #  expected height           range
      1            154.3  138.9 to 170.4
      2  under the floor     up to 5.004
      3            48.12  38.96 to 57.63
    No two of these ranges overlap.

    For the wanted division of light:
      #   drive  order  wanted   expected          range  division
      1   2.6 V      0      0%  0.000123%  0% to 0.0182%       met
      2  1.86 V      0      0%  0.000480%  0% to 0.0230%       met
      3  1.08 V      0      0%   0.00180%  0% to 0.0178%       met
    The voltage depends on which calibration is right, so settle that first.

A calibration's range is what fits within three standard deviations. Add the proposed peak, and one is left. This ends with `Set 2.6 V.`:

    (cat examples/carrier.csv; echo 4.34,0,155.0) | tmp/main - --floor 3 --limit 5 --step 0.01 --min-vpi 1.2 --want 0=0

A wanted share is for one peak, so this makes the carrier and each first sideband equal:

    tmp/main examples/sweep.csv --floor 3 --limit 5 --step 0.01 --want 0=30 --want 1=30

Heights are taken to be uncertain by a third of the floor and by 2%, which `--noise` and `--scatter` change. Only the range of Vpi on the report's first line is searched, which `--min-vpi` and `--max-vpi` change. `--help` lists the options, and NOTES.md has the assumptions.

It exits with 1 if no calibration fits within the noise, 2 for bad input and 3 if the report couldn't be written.

## What's proved

- Every voltage that the analysis recommends, to drive or to measure at, is a whole number of the generator's steps from 0 up to the limit, whatever `jn` returns. Printing it is only tested.
- A height below the floor is kept only as "under the floor". Its error is zero for a prediction at or below the floor, and positive above it. Adding those errors into the fit is only tested.
- Of the dips that the search found, each one within the chi-square threshold becomes a calibration. Finding the dips, setting the threshold, and sorting and printing the calibrations are only tested.
- An analysis has a measurement to make whenever it has rivals, and as many drive voltages as calibrations whenever a division is wanted.

## What's tested or checked

- `jn` is compared with Bessel's integral. It runs in a sandbox, and each answer is checked at run time to be from -1 to 1.
- The calibrations are compared with a plain scan on noisy simulated peaks, and the drive voltage with trying every step.
- Making the proposed measurement leaves only the true calibration, in a case with three rivals.
- The warnings about a poor fit, a loose calibration and a division that can't be had are tested on examples.

All the test data is simulated. Tens of peaks take hundredths of a second, and 10,000 take a few seconds.
