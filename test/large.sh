#!/bin/sh
# Gives the built program far more peaks, steps and rivals than a lab would.
set -eu

# 9,000 peaks, whose heights are within 1% of 1000 J_n(b)^2 for b = 1 and 2. Vpi is pi volts.
awk 'BEGIN {
  print "volts,order,height"
  for (i = 0; i < 1800; i++) {
    gain = 1 + (i % 3 - 1) / 100
    print "1,0," 585.527 * gain "\n1,1," 193.645 * gain "\n1,4,0"
    print "2,0," 50.127 * gain "\n2,-2," 124.492 * gain
  }
}' > many.csv

"$PROGRAM" many.csv --floor 1 --limit 1000 --step 0.000000001 --want 0=0 > report
grep -q 'One calibration survives' report
grep -q '^  1  *3\.141[56]' report
grep -q '^Set 2\.404[0-9]* V\.$' report

# 3 J_0(b)^2 = J_1(b)^2 has 636 roots in the 1,000 radians searched, by a count with mpmath.
printf 'volts,order,height\n2,0,100\n2,1,300\n' > ambiguous.csv
"$PROGRAM" ambiguous.csv --floor 3 --limit 5 --step 0.001 --min-vpi 0.006283 > report
grep -q '^636 calibrations fit comparably well' report
test "$(grep -c '^  *636  ' report)" = 2  # It has a calibration and a forecast.
