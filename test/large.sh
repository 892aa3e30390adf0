#!/bin/sh
# Gives the built program far more peaks, steps and rivals than a lab would.
set -eu

# 9,000 peaks, whose heights are within 1% of 1000 J_n(b)^2 for b = 1 and 2. Vpi is pi volts.
awk 'BEGIN {
  print "volts,order,height"
  for (i = 0; i < 1800; i++) {
    gain = 1 + (i % 3 - 1) / 100
    print "1,0," 585.527 * gain "\n1,1," 193.645 * gain "\n1,4,0"
    print "2,0," 50.127 * gain "\n2,-2," 124.492 * gain
  }
}' > many.csv

"$PROGRAM" many.csv --floor 1 --limit 1000 --step 0.000000001 --want 0=0 > report
grep -q 'One calibration survives' report
grep -q '^  1  *3\.141[56]' report
grep -q '^Set 2\.404[0-9]* V\.$' report

# 3 J_0(b)^2 = J_1(b)^2 has 636 roots in the 1,000 radians searched, by a count with mpmath.
printf 'volts,order,height\n2,0,100\n2,1,300\n' > ambiguous.csv
"$PROGRAM" ambiguous.csv --floor 3 --limit 5 --step 0.001 --min-vpi 0.006283 > report
grep -q '^636 calibrations fit comparably well' report
test "$(grep -c '^  *636  ' report)" = 2  # It has a calibration and a forecast.

# 500 spectra of 21 peaks, from J_n's power series, whose totals run from 500 to 1500. Vpi is pi volts.
awk 'BEGIN {
  print "volts,order,height,spectrum"
  for (i = 1; i <= 500; i++) {
    half = i / 200
    for (order = -10; order <= 10; order++) {
      n = order < 0 ? -order : order
      term = 1
      for (k = 1; k <= n; k++) term *= half / k
      jn = 0
      for (k = 1; k <= 30; k++) { jn += term; term *= -half * half / (k * (k + n)) }
      gain = 1 + ((i + order + 10) % 3 - 1) / 100
      print i / 100 "," order "," (500 + i * 37 % 1001) * jn * jn * gain ",scan " i
    }
  }
}' > drifting.csv

"$PROGRAM" drifting.csv --floor 3 --limit 5 --step 0.005 --want 0=0 > report
grep -q '^Fitted 10,500 peaks .* in 500 spectra' report
grep -q 'One calibration survives' report
grep -q '^  1  *3\.141[56]' report
test "$(grep -c ' scan [0-9]*  *21  ' report)" = 500
grep -qx 'Set 2.405 V.' report

# One reading among them is twice as tall as it should be, and is named. The rest scatter by 0.8%.
awk -F, -v OFS=, '$1 == 2 && $2 == -1 { $3 = 600 } { print }' drifting.csv > spoiled.csv
code=0
"$PROGRAM" spoiled.csv --floor 3 --limit 5 --step 0.005 --scatter 0.8 > report || code=$?
test "$code" = 1
grep -q '^Worst peak .*: order -1 at 2.000 V in spectrum scan 200, measured 600.0,' report
