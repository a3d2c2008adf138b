#!/bin/sh
# Runs the built program, $PROGRAM, on the most marks and the most metered runs.
set -eu

# Each tenth of a millimeter holds a liter, and so has a mark.
cat > tall <<'END'
body box length=100000 width=100 height=100000
opening along=500 diameter=50
END
"$PROGRAM" tall pictures --step 1 > table 2> warnings
test "$(wc -l < table)" -eq 1000006
grep -q ' 1,000,000    100,000.0$' table
grep -q 'under 1.0 mm apart' warnings
test -s pictures/strips-114.svg
test ! -e pictures/strips-115.svg

# The most runs: one for each tenth of a millimeter, listed from the top down, and all 10% under.
awk 'BEGIN {
  for (at = 1000000; at > 0; at--) printf "metered dips=%.1f:0,%.1f:0.9\n", at / 10, (at - 1) / 10
}' | cat tall - > metered
"$PROGRAM" metered pictures > table 2> warnings
grep -q 'overflows above 900,000.0 L, at 100,000.0 mm' table
test "$(grep -c '^From ' table)" -eq 1000000
test "$(grep -c 'by more than 5%' warnings)" -eq 1000000
grep -q 'class="metered"' pictures/strips-114.svg

# A pipe at the tall tank's last tenth of a millimeter but one, as far from the stick as it can be.
echo 'overflow at=-100000,100000,99999.9' >> tall
"$PROGRAM" tall pictures --step 1 > table 2> warnings
grep -q 'The overflow pipe runs above 999,999.0 L, at 99,999.9 mm' table
tail -n 1 table | grep -q ' 999,999     99,999.9$'
test -s pictures/strips-114.svg
