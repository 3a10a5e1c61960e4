#!/bin/sh
# Runs the built program, $PROGRAM, on deep notebooks, wide ones and long runs of edits.
set -e
. "$(dirname "$0")/helpers.sh"

# expect_last_cell 'NAME = VALUE' SECONDS
#
# Runs the scenario on standard input, within that much CPU time. Every cell has to end up to date,
# and the last one with that value.
expect_last_cell() {
  (ulimit -t "$2"; "$PROGRAM" > out)
  expect_caught_up
  tail -n 1 out | grep -q "^  $1 \[" || { echo "expected $1, got: $(tail -n 1 out | cut -c 1-80)"; exit 1; }
}

# A total of 10,000 sources, of which 100 are edited.
wide_total() {
  awk 'BEGIN {
    print "delay 1..20"
    for (i = 0; i < 10000; i++) print "source s" i " = 1"
    printf "cell total = 0"
    for (i = 0; i < 10000; i++) printf " + s%d", i
    print ""
    for (i = 0; i < 100; i++) print "at " (50 + i) " set s" i " = 2"
  }'
}

# One path is always behind on x and the other on y, so the chart can't use them until the edits
# stop. Meanwhile it either `crashes`, or `follows_z`, a third source that's edited as often.
crossed_feeds() {
  awk -v chart="$1" 'BEGIN {
    has_z = chart == "follows_z"
    print "source x = 0\nsource y = 0" (has_z ? "\nsource z = 0" : "")
    print "cell sum = x + y\ncell gap = x - y\ncell chart = sum * gap" (has_z ? " + z" : "")
    print "delay x -> sum 5\ndelay y -> gap 5"
    for (i = 1; i <= 50000; i++) {
      print "at " (i + 20) " set x = " (2 * i) "\nat " (i + 20) " set y = " i
      if (has_z) print "at " (i + 20) " set z = " i
    }

    if (chart == "crashes") print "at 30000 crash chart\nat 31000 restart chart"
  }'
}

# shares SUMS NUMBER GAP
#
# Each of 800 rows has its share of their total. The `last_row` or `every_row` also has the sum of
# the shares so far. Ten rows are set to NUMBER, GAP ticks apart, and each edit reaches every share.
# Shares are out of ten times the final total, so that none ends up rounded.
shares() {
  awk -v sums="$1" -v number="$2" -v gap="$3" 'BEGIN {
    count = 800; whole = 10 * (count + 10 * (number - 1))
    for (i = 0; i < count; i++) {
      rows = rows " + s" i
      shares = shares " + share" i
      print "source s" i " = 1\ncell share" i " = s" i " * " whole " / total"
      if (i == count - 1) print "cell total = 0" rows
      if (i == count - 1 || sums == "every_row") print "cell upto" i " = 0" shares
    }

    for (i = 0; i < 10; i++) print "at " (gap * i + gap) " set s" i " = " number
  }'
}

# Each limit is at least ten times what its run needs.
chain                                          | expect_last_cell 'c100000 = 100007'   20
wide_total                                     | expect_last_cell 'total = 10100'      20
crossed_feeds crashes                          | expect_last_cell 'chart = 7500000000' 20
crossed_feeds follows_z                        | expect_last_cell 'chart = 7500050000' 20
live_feed 10000 100000 plain directly          | expect_last_cell 'chart = 310000'     5
live_feed 10000 100000 plain by_total          | expect_last_cell 'chart = 310000'     5
live_feed 10000 100000 constants_down one_path | expect_last_cell 'chart = 110000'     2
shares last_row 2 10                           | expect_last_cell 'upto799 = 8100'     20
shares every_row 50 1000                       | expect_last_cell 'upto799 = 12900'    60
