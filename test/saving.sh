#!/bin/sh
# Gives `suggest --save-plan` other names for the plan, the image and standard output.
set -eu

"$PROGRAM" sample -o map.png --size 300 --save-plan plan.json > /dev/null
cp plan.json plan.before
cp map.png map.before

# Runs `suggest` with the arguments after $1, and expects exit code 2 and a message that has $1.
refused() {
  words=$1
  shift
  code=0
  "$PROGRAM" suggest --size 300 "$@" 2> error.txt || code=$?
  echo "$*: exit $code" >&2
  test "$code" = 2 || touch failed  # A pipeline would hide this function's own exit code.
  grep -q "$words" error.txt || touch failed
  cmp plan.json plan.before >&2 || touch failed
  cmp map.png map.before >&2 || touch failed
}

ln -s . here
for file in plan.json map.png; do
  ln "$file" "$file.hard"
  ln -s "$file" "$file.soft"
  for name in "$PWD/$file" "here/$file" "$file.hard" "$file.soft"; do
    refused overwrite plan.json -o map.png --save-plan "$name" > printed
    test ! -s printed
  done

  rm "$file.hard"
done

refused overwrite /dev/stdin -o map.png --save-plan plan.json < plan.json
refused "standard output" plan.json -o map.png >> plan.json

# Neither output exists yet.
refused overwrite plan.json -o new --save-plan here/new > printed
test ! -s printed
test ! -e new
ln -s new dangling
refused overwrite plan.json -o new --save-plan dangling > printed
test ! -s printed

for name in /dev/stdout /dev/fd/1 printed; do
  refused "standard output" plan.json -o map.png --save-plan "$name" > printed
  test ! -s printed
done

refused "standard output" plan.json -o map.png --save-plan /dev/stdout > /dev/null
refused "standard output" plan.json -o map.png --save-plan /dev/stdout | cat > printed
test ! -s printed
test ! -e failed

# The plan may come from a pipe, and go down another.
"$PROGRAM" suggest plan.json -o map.png --size 300 --save-plan better.json > report.txt
cat plan.json | "$PROGRAM" suggest /dev/stdin -o /dev/null --size 300 --save-plan /dev/fd/3 \
  3>&1 > again.txt | cmp - better.json
cmp report.txt again.txt
