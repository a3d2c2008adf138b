#!/bin/sh
# Checks the last mark that the built program, $PROGRAM, gives the largest tanks.
set -eu

# The largest trough holds exactly 544,000,000 L at this pipe, and that's its last mark.
cat > trough <<'END'
body trough length=100000 widths=0:100000,100000:20000
opening along=500 diameter=300
overflow at=0,0,80000
END
"$PROGRAM" trough pictures --step 1000000 > table
tail -n 1 table | grep -q '^544,000,000     80,000.0$'

# So is half of the largest box, at the steepest tilt. With 2 mL less room, it isn't.
cat > cube <<'END'
body box length=100000 width=100000 height=100000
tilt toward-drain=45 to-right=45
opening along=50000 diameter=300
overflow at=50000,0,50000
stick square
END
"$PROGRAM" cube pictures --step 1000000 > table
tail -n 1 table | grep -q '^500,000,000     50,000.0$'
echo 'obstruction box from=0,-10,0 to=10,10,10' >> cube
"$PROGRAM" cube pictures --step 1000000 > table
tail -n 1 table | grep -q '^499,000,000 '
