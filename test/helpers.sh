# What cost.sh and large.sh share.

# The run that printed the file `out` has to have ended, with every cell up to date.
expect_caught_up() {
  if grep -q 'out of date\|has no value' out; then echo "a cell didn't catch up" >&2; exit 1; fi
  grep -q '^Nothing more happens' out || { echo "the run didn't end" >&2; exit 1; }
}

# Each of 100,000 cells adds 1 to the one before.
chain() {
  awk 'BEGIN {
    print "source c0 = 0\nat 5 set c0 = 7"
    for (i = 1; i <= 100000; i++) print "cell c" i " = c" (i - 1) " + 1"
  }'
}

# live_feed ROW_COUNT EDIT_COUNT ROWS READS
#
# The cell `chart` reads many quiet rows, and a source x that's edited at every tick.
#
#   ROWS   plain           Each row is a source.
#          constants_down  Each is a constant, and is down until the edits end.
#          own_sources     Each reads a source of its own.
#          one_rate        Each also reads the source `rate`, as it does in the rest of these.
#          scattered       Delays are random.
#          silent          All but one row are down from the start.
#          behind          All but one are down when the rate changes.
#          ahead           Just one is.
#   READS  one_path        The chart adds up x and the rows at once. In the rest, it's slow.
#          directly        It adds a fee on x too, as it does in the rest.
#          by_total        It reads the rows through their total.
#          by_totals       It reads them through two totals.
#          by_slow_total   It reads them through a slow total that includes x.
live_feed() {
  awk -v count="$1" -v last="$2" -v rows="$3" -v reads="$4" 'BEGIN {
    # With the feed elsewhere, a chart that waits for rows would print its whole wait at every tick.
    feed = rows == "silent" || rows == "behind" ? " on chart" : ""
    print "source rate = 1\nsource x = 0" feed "\ncell fee = x * 2" feed
    for (t = 1; t <= last; t++) print "at " t " set x = " t
    for (i = 0; i < count; i++) {
      if (rows == "plain") print "source row" i " = 1"
      else if (rows == "constants_down") print "cell row" i " = 1 on far"
      else {
        print "source s" i " = 1"
        print "cell row" i " = s" i (rows == "own_sources" ? "" : " * rate") " on " (i ? "near" : "far")
      }
      sum = sum " + row" i
    }

    if (rows == "constants_down") print "at 0 crash far\nat " (last + 1) " restart far"
    if (rows == "silent") print "at 0 crash near\nat " last " restart near"
    if (rows == "behind") print "at 10 crash near\nat 20 set rate = 2\nat " last " restart near"
    if (rows == "ahead") print "at 10 crash far\nat 20 set rate = 2\nat " last " restart far"
    if (rows == "scattered") print "delay 1..10"
    if (reads == "one_path") print "cell chart = x" sum
    if (reads == "directly") print "cell chart = x + fee" sum " takes 1000"
    if (reads == "by_total") print "cell total = 0" sum "\ncell chart = total + x + fee takes 1000"
    if (reads == "by_totals") {
      print "cell a = 0" sum "\ncell b = 1" sum "\ncell chart = a + b + x + fee takes 1000"
    }
    if (reads == "by_slow_total") {
      print "cell total = x" sum " takes 1000\ncell chart = total + x + fee takes 1000"
    }
  }'
}
