#!/bin/sh
# Runs the built program, $PROGRAM, in an empty folder.
set -eu

cat > plan.json <<'PLAN'
{"name": "Fair", "boundary": [[0, 0], [1000, 0], [1000, 1000], [0, 1000]], "camps": [],
 "taps": [{"name": "Gate", "at": [500, 500]}]}
PLAN
"$PROGRAM" map plan.json -o map.png > report
grep -q 'Whole site  4,000,000  1,000,000 ' report
grep -q 'Checked 100,000 of 4,000,000 pixels' report
