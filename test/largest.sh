#!/bin/sh
# Runs the built program, $PROGRAM, on the largest tank.
set -eu

# The body and the neck are at the largest size allowed. The tank fills before its neck overflows,
# and by the formulas for a cylinder and an ellipsoid it then holds about 1,832,596,000 L.
cat > huge <<'END'
body cylinder length=100000 diameter=100000 ends=ellipsoid:100000
tilt toward-drain=10 to-right=45
opening along=100000 diameter=100 neck=100000
stick square
END
"$PROGRAM" huge pictures > table
grep -q 'The stick is 200,000.0 mm' table
grep -Eq 'overflows above 1,832,(5[7-9]|6[01])[0-9],' table
test -s pictures/strips-228.svg

# One leg fills the largest tank, and ends at the meter's highest reading.
echo 'metered dips=empty:8100000000,full:10000000000' >> huge
"$PROGRAM" huge pictures > table
grep -q 'overflows above 1,900,000,000.0 L' table

# The largest tank is filled to a pipe that's level with its middle, and so holds half as much.
grep -v metered huge > half
echo 'overflow at=50000,0,50000' >> half
"$PROGRAM" half pictures > table
grep -Eq 'The overflow pipe runs above 916,(2[7-9]|3[01])[0-9],' table
test -s pictures/strips-228.svg
