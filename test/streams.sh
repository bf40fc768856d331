#!/bin/sh
# Tries outputs that are also standard output, which the simulated machine doesn't have.
set -eu

# The report would be inside the image, so this is refused.
code=0
"$PROGRAM" sample -o /dev/stdout > both.png 2> error.txt || code=$?
echo "exit $code, with $(wc -c < both.png) bytes printed"
test "$code" = 2
test ! -s both.png
grep -qx 'tapmap: /dev/stdout is standard output, where the report goes' error.txt
