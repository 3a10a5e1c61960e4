#!/bin/sh
# Runs the built program, $PROGRAM, on deep notebooks, wide ones and long runs of edits.
set -e
seconds=20  # Of CPU time for each run. It's always at least ten times what the run needs.

# Runs the scenario on standard input. Every cell has to end up to date, and the last one with this value.
expect_last_cell() {
  (ulimit -t $seconds; "$PROGRAM" > out)
  if grep -q 'out of date\|has no value' out; then echo "a cell didn't catch up"; exit 1; fi
  tail -n 1 out | grep -q "^  $1 \[" || { echo "expected $1, got: $(tail -n 1 out | cut -c 1-80)"; exit 1; }
}

awk 'BEGIN {
  print "source c0 = 0"
  for (i = 1; i <= 100000; i++) print "cell c" i " = c" (i - 1) " + 1"
  print "at 5 set c0 = 7"
}' | expect_last_cell 'c100000 = 100007'

awk 'BEGIN {
  print "delay 1..20"
  for (i = 0; i < 10000; i++) print "source s" i " = 1"
  printf "cell total = 0"
  for (i = 0; i < 10000; i++) printf " + s%d", i
  print ""
  for (i = 0; i < 100; i++) print "at " (50 + i) " set s" i " = 2"
}' | expect_last_cell 'total = 10100'

# Each row's share of a total, and the sum of those shares. Every edit changes all of them.
awk 'BEGIN {
  for (i = 0; i < 800; i++) {
    print "source s" i " = 1\ncell share" i " = s" i " * 8100 / total"
    rows = rows " + s" i
    shares = shares " + share" i
  }
  print "cell total = 0" rows "\ncell check = 0" shares
  for (i = 0; i < 10; i++) print "at " (10 * i + 10) " set s" i " = 2"
}' | expect_last_cell 'check = 8100'

# One path is always behind on x and the other on y, so the chart has to wait until the edits stop.
awk 'BEGIN {
  print "source x = 0\nsource y = 0\ncell sum = x + y\ncell gap = x - y\ncell chart = sum * gap"
  print "delay x -> sum 5\ndelay y -> gap 5"
  for (i = 1; i <= 50000; i++) print "at " (i + 20) " set x = " (2 * i) "\nat " (i + 20) " set y = " i
  print "at 30000 crash chart\nat 31000 restart chart"
}' | expect_last_cell 'chart = 7500000000'

# The same, while the chart follows each edit of a third source.
awk 'BEGIN {
  print "source x = 0\nsource y = 0\nsource z = 0"
  print "cell sum = x + y\ncell gap = x - y\ncell chart = sum * gap + z"
  print "delay x -> sum 5\ndelay y -> gap 5"
  for (i = 1; i <= 50000; i++) {
    print "at " (i + 20) " set x = " (2 * i) "\nat " (i + 20) " set y = " i "\nat " (i + 20) " set z = " i
  }
}' | expect_last_cell 'chart = 7500050000'

# A slow total of 10,000 rows that never change, and of a live feed that reaches it by two paths.
live_feed() {
  awk -v shape="$1" 'BEGIN {
    print "source x = 0\ncell fee = x * 2"
    for (i = 0; i < 10000; i++) {
      print (shape == "rows_down" ? "cell s" i " = 1 on far" : "source s" i " = 1")
      rows = rows " + s" i
    }

    for (t = 1; t <= 100000; t++) print "at " t " set x = " t
    if (shape == "direct") print "cell total = x + fee" rows " takes 1000"
    if (shape == "subtotal") print "cell rows = 0" rows "\ncell total = rows + x + fee takes 1000"
    if (shape == "rows_down") print "at 0 crash far\nat 100001 restart far\ncell total = x" rows
  }'
}

seconds=5
live_feed direct | expect_last_cell 'total = 310000'
live_feed subtotal | expect_last_cell 'total = 310000'
seconds=2
live_feed rows_down | expect_last_cell 'total = 110000'

# The table of shares, with the sum of all the shares so far in each row.
seconds=60
awk 'BEGIN {
  for (i = 0; i < 800; i++) {
    rows = rows " + s" i
    shares = shares " + share" i
    print "source s" i " = 1\ncell share" i " = s" i " * 12900 / total"
    if (i == 799) print "cell total = 0" rows
    print "cell upto" i " = 0" shares
  }
  for (i = 0; i < 10; i++) print "at " (1000 * i + 1000) " set s" i " = 50"
}' | expect_last_cell 'upto799 = 12900'
