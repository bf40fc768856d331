#!/bin/sh
# Maps the sample site with the built program, $PROGRAM, at its usual size and at the largest, and
# suggests taps for it.
set -eu

# Fails unless the taps' pixels, areas and campers add up to the row for the whole site.
check_totals() {
  tr -d , < "$1" | awk '
    $1 ~ /^[0-9]+$/ && $2 != "x" { taps++; pixels += $(NF-5); area += $(NF-4); campers += $(NF-3) }
    $1 == "Whole" { adds_up = (pixels == $3 && area == $4 && campers == $5) }
    END { exit !(adds_up && taps >= 200) }'
  grep -q '^Checked 100,000 of .* against an exhaustive search' "$1"
}

timeout 10 "$PROGRAM" sample -o sample.png --save-plan plan.json > sample.txt
check_totals sample.txt

"$PROGRAM" map plan.json -o again.png > again.txt
cmp sample.txt again.txt
cmp sample.png again.png

"$PROGRAM" sample -o largest.png --size 16384 > largest.txt
check_totals largest.txt

# New taps take a few seconds at most, and the saved plan has the report that follows their table.
for limit in 100 50 10; do
  timeout 10 "$PROGRAM" suggest plan.json -o better.png --limit "$limit" --save-plan better.json > better.txt
  "$PROGRAM" map better.json -o again.png --limit "$limit" > again.txt
  sed '1,/^$/d' better.txt | cmp - again.txt
  check_totals again.txt
done

# The last of those needed more taps than may be added.
test "$(grep -c '"New ' better.json)" = 1000

"$PROGRAM" suggest plan.json -o largest.png --size 16384 | sed '1,/^$/d' > largest.txt
check_totals largest.txt
