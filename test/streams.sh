#!/bin/sh
# Tries outputs that are also standard output, which the simulated machine doesn't have.
set -eu

# Gives the file $2 to the option $1. The report would be mixed with it, or lost when it's replaced.
refused() {
  code=0
  "$PROGRAM" sample $1 "$2" 2> error.txt || code=$?
  echo "$1 $2: exit $code" >&2
  test "$code" = 2 || touch failed  # A pipeline would hide this function's own exit code.
  grep -qx "tapmap: $2 is standard output, where the report goes" error.txt || touch failed
}

ln -s printed link
for option in "-o" "-o map.png --save-plan"; do
  for name in /dev/stdout /dev/fd/1 printed link; do
    refused "$option" "$name" > printed
    test ! -s printed
  done

  refused "$option" /dev/stdout | cat > printed
  test ! -s printed
done

test ! -e failed
test ! -e map.png

# Both may be thrown away, and the map may go down a pipe of its own.
"$PROGRAM" sample -o /dev/null > /dev/null
"$PROGRAM" sample -o map.png > report.txt
"$PROGRAM" sample -o /dev/fd/3 3>&1 > again.txt | cmp - map.png
cmp report.txt again.txt

# The report isn't appended to the plan, and no map is written.
"$PROGRAM" sample -o /dev/null --save-plan fair.json > /dev/null
cp fair.json fair.before
code=0
"$PROGRAM" map fair.json -o fair.png >> fair.json 2> error.txt || code=$?
cmp fair.json fair.before
test "$code" = 2
test ! -e fair.png
grep -qx "tapmap: fair.json is standard output, where the report goes" error.txt
