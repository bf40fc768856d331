#!/bin/sh
# Maps the sample site with the built program, $PROGRAM, at its usual size and at the largest.
set -eu

# Fails unless the taps' pixels, areas and campers add up to the row for the whole site.
check_totals() {
  tr -d , < "$1" | awk '
    $1 ~ /^[0-9]+$/ && $2 != "x" { taps++; pixels += $(NF-5); area += $(NF-4); campers += $(NF-3) }
    $1 == "Whole" { adds_up = (pixels == $3 && area == $4 && campers == $5) }
    END { exit !(adds_up && taps >= 200) }'
  grep -q '^Checked 100,000 of .* against an exhaustive search' "$1"
}

timeout 10 "$PROGRAM" sample -o sample.png --save-plan plan.json > sample.txt
check_totals sample.txt

"$PROGRAM" map plan.json -o again.png > again.txt
cmp sample.txt again.txt
cmp sample.png again.png

"$PROGRAM" sample -o largest.png --size 16384 > largest.txt
check_totals largest.txt
