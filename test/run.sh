#!/bin/sh
# Runs the built program, $PROGRAM, with its C library. It starts in an empty folder.
set -eu

# The heights are 1000 J_n(b)^2 from printed tables, for b = 1 and 2, so Vpi is pi volts.
cat > peaks.csv <<END
volts,order,height
1,0,585.527
1,1,193.645
1,2,13.203
1,3,0
2,0,50.127
2,1,332.612
2,-2,124.492
END

options='--floor 1 --limit 5 --step 0.005 --want 0=0'
"$PROGRAM" peaks.csv $options > report
grep -q 'One calibration survives' report
grep -q '^  1  *3\.142 ' report
grep -qx 'Set 2.405 V.' report  # J_0's first zero is 2.4048.

"$PROGRAM" - $options < peaks.csv | diff report -

code=0
"$PROGRAM" peaks.csv $options > /dev/full 2> errors || code=$?
test "$code" = 3
