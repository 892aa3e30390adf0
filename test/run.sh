#!/bin/sh
# Runs the built program, $PROGRAM, with its C library. It starts in an empty folder.
set -eu

# The heights are 1000 J_n(b)^2 from printed tables, for b = 1 and 2, so Vpi is pi volts.
cat > peaks.csv <<END
volts,order,height
1,0,585.527
1,1,193.645
1,2,13.203
1,3,0
2,0,50.127
2,1,332.612
2,-2,124.492
END

"$PROGRAM" peaks.csv --floor 1 > report
grep -q 'One calibration survives' report
grep -q '^  1  *3\.142 ' report

"$PROGRAM" - --floor 1 < peaks.csv | diff report -

code=0
"$PROGRAM" peaks.csv --floor 1 > /dev/full 2> errors || code=$?
test "$code" = 3
