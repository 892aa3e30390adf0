#!/bin/sh
# Gives the built program sweeps of one high order. None should take over a few seconds.
set -eu

# Calibrates 500 readings of the order $1, for a Vpi of 12 V over that order, with --min-vpi $2.
# The heights are 10000 J_n^2, from Bessel's integral.
calibrate() {
  awk -v n="$1" 'BEGIN {
    pi = atan2(0, -1)
    points = 2 * n
    print "volts,order,height"
    for (i = 1; i <= 500; i++) {
      depth = pi * (i / 100) / (12 / n)
      jn = 0
      for (k = 0.5; k < points; k++) {
        angle = pi * k / points
        jn += cos(n * angle - depth * sin(angle)) / points
      }
      printf "%g,%d,%.1f\n", i / 100, n, 10000 * jn * jn
    }
  }' > sweep.csv

  timeout 30 "$PROGRAM" sweep.csv --floor 3 --limit 5 --step 0.01 --min-vpi "$2" > report
}

calibrate 100 0.1
diff report - <<END
Fitted 500 peaks (369 under the floor), trying Vpi from 0.1000 V to 5000 V.

One calibration survives:
  #   Vpi (V)             range (V)    rad/V  total height  chi-square
  1  0.120000  0.119989 to 0.120011  26.1799         10000        0.05
END

# This search goes to a depth of 5,000 radians.
calibrate 300 0.003
grep -q 'One calibration survives' report
grep -q '^  1  0\.0400000 ' report

calibrate 2000 0.005
grep -q 'One calibration survives' report
grep -q '^  1  0\.00600000 ' report
