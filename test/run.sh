#!/bin/sh
# Runs the built program, $PROGRAM, on each example, and on input that it has to refuse.
set -e

for scenario in "$(dirname "$0")"/../examples/*.txt; do
  "$PROGRAM" "$scenario" > out
  diff "${scenario%.txt}.out" out
done

code=0
echo 'cell a = a' | "$PROGRAM" > out 2> err || code=$?
test "$code" = 1
test ! -s out
grep -qxF 'notebook: line 1: a depends on itself: a -> a' err

"$PROGRAM" --help | grep -q usage
