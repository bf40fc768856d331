#!/bin/sh
# Points -o and --save-plan at the plan being read, at each other and at standard output, under the
# names that only a real system has. appending_to_plan.py tries a shell's `>> plan`.
set -eu

"$PROGRAM" sample -o map.png --size 300 --save-plan plan.json > /dev/null
cp plan.json plan.before
cp map.png map.before

# Runs the program with the arguments after $1, and expects exit code 2, a message that matches $1,
# and no change to the plan or the image.
refused() {
  message=$1
  shift
  code=0
  "$PROGRAM" "$@" --size 300 2> error.txt || code=$?
  echo "$*: exit $code" >&2
  test "$code" = 2 || touch failed  # A pipeline would hide this function's own exit code.
  grep -qx "tapmap: $message" error.txt || touch failed
  cmp plan.json plan.before >&2 || touch failed
  cmp map.png map.before >&2 || touch failed
}

overwrites=".* would overwrite .*"
is_stdout="is standard output, where the report goes"

# The saved plan is the plan being read, or the image.
ln -s . here
for file in plan.json map.png; do
  ln "$file" "$file.hard"
  ln -s "$file" "$file.soft"
  for name in "$PWD/$file" "here/$file" "$file.hard" "$file.soft"; do
    refused "$overwrites" suggest plan.json -o map.png --save-plan "$name" > printed
    test ! -s printed
  done

  rm "$file.hard"
done

refused "$overwrites" suggest /dev/stdin -o map.png --save-plan plan.json < plan.json

# The saved plan is the image, and neither exists yet.
refused "$overwrites" suggest plan.json -o new --save-plan here/new > printed
test ! -s printed
test ! -e new
ln -s new dangling
refused "$overwrites" suggest plan.json -o new --save-plan dangling > printed
test ! -s printed

# An output is standard output. The report would be mixed with it, or lost when it's replaced.
ln -s printed link
for command in "sample -o" "sample -o unwritten.png --save-plan" \
  "suggest plan.json -o map.png --save-plan"; do
  for name in /dev/stdout /dev/fd/1 printed link; do
    refused "$name $is_stdout" $command "$name" > printed
    test ! -s printed
  done

  refused "/dev/stdout $is_stdout" $command /dev/stdout | cat > printed
  test ! -s printed
done

refused "/dev/stdout $is_stdout" suggest plan.json -o map.png --save-plan /dev/stdout > /dev/null
test ! -e unwritten.png
test ! -e failed

# These don't clash. The image and the report may both be thrown away, or the image may go down a
# pipe of its own.
"$PROGRAM" sample -o /dev/null > /dev/null
"$PROGRAM" sample -o map.png > report.txt
"$PROGRAM" sample -o /dev/fd/3 3>&1 > again.txt | cmp - map.png
cmp report.txt again.txt

# And the plan may come from a pipe, and go down another.
"$PROGRAM" suggest plan.json -o map.png --size 300 --save-plan better.json > report.txt
cat plan.json | "$PROGRAM" suggest /dev/stdin -o /dev/null --size 300 --save-plan /dev/fd/3 \
  3>&1 > again.txt | cmp - better.json
cmp report.txt again.txt
