#!/bin/sh
# Checks how the time that the built program, $PROGRAM, takes grows with a notebook. Each run's CPU
# time is compared with a baseline's, so that a slow or busy machine doesn't fail it. There are two:
#
# - Most runs have to take time in proportion to what they read and print, so their baseline is a
#   plain chain's time for each byte. They try each kind of wide notebook with each kind of timing,
#   quiet rows beside a live feed, each way for notices to pile up, many watchers and many moves.
# - A column of cumulative shares sends far more messages than it prints lines. Its baseline is the
#   whole time of a column that sends as many, but whose rows are all constants except one.
set -e
. "$(dirname "$0")/helpers.sh"

allowed=8  # Times the baseline.
failed=0

# Runs the file `scenario`, and prints the nanoseconds that it took.
cpu_time() {
  ("$PROGRAM" scenario > out; times > used)
  expect_caught_up
  tail -n 1 used | tr ms '  ' | awk '{ printf "%.0f", ($1 * 60 + $2 + $3 * 60 + $4) * 1e9 }'
}

# The same for each byte that it read or printed.
cost() {
  time=$(cpu_time) || exit 1
  echo $((time / $(cat scenario out | wc -c)))
}

# compare NAME TOOK BASELINE UNIT
compare() {
  echo "$1: $2 $4, and its baseline took $3"
  if [ "$2" -gt $((allowed * $3)) ]; then echo "  That's too slow."; failed=1; fi
}

expect_proportionate() {
  took=$(cost)
  compare "$1" "$took" "$chain_cost" "ns a byte"
}

# The cell `chart` reads every row, and each edit changes all that depend on that source.
wide_notebook() {
  awk -v rows="$1" -v timing="$2" 'BEGIN {
    count = rows == "shares" ? 500 : 12000
    print "source x = 1\nsource y = 1"
    if (rows == "shares" || rows == "own_sources") for (i = 0; i < count; i++) print "source s" i " = 1"
    if (rows == "shares") {
      printf "cell total = x + y"
      for (i = 0; i < count; i++) printf " + s%d", i
      print ""
    }

    for (i = 0; i < count; i++) {
      if (rows == "one_source") formula = "x + " i
      if (rows == "two_sources") formula = (i < count / 2 ? "x + " : "y + ") i
      if (rows == "own_sources") formula = "s" i " * x"
      if (rows == "shares") formula = "s" i " * 10000 / total"
      print "cell row" i " = " formula
      if (timing == "reversed") print "delay row" i " -> chart " int(20 * (count - i) / count)
    }

    printf "cell chart = 0"
    for (i = 0; i < count; i++) printf " + row%d", i
    print " takes 5"

    if (timing == "scattered") print "delay 1.." (rows == "shares" ? 500 : 20)
    if (timing == "overlapping") print "delay 1..20"
    if (timing == "row_down") print "at 1 crash row" (count - 1) "\nat 9000 restart row" (count - 1)
    for (edit = 1; edit <= 3; edit++) {
      time = 2000 + edit * (timing == "overlapping" ? 3 : 2000)
      if (rows == "own_sources") for (i = 0; i < count; i++) print "at " time " set s" i " = " (edit * 100)
      else print "at " time " set x = " (edit * 100) "\nat " time " set y = " (edit * 100)
      if (timing == "restarts") print "at " (time + 50) " crash chart\nat " (time + 60) " restart chart"
    }
  }'
}

# A message mustn't cost anything for the sources on its label that haven't changed.
cumulative() {
  awk -v rows="$1" -v share="$2" -v timing="$3" 'BEGIN {
    print "source scale = 10000"
    for (i = 0; i < 300; i++) {
      kind = rows == "sources" || i == 0 ? "source" : "cell"
      print kind " s" i " = 1"
      if (share == "weighted") print kind " weight" i " = 10000"
      factor = share == "weighted" ? "weight" i : share == "scaled" ? "scale" : 10000
      sum = sum " + s" i; shares = shares " + share" i
      print "cell share" i " = s" i " * " factor " / total\ncell upto" i " = 0" shares
    }

    print "cell total = 0" sum
    for (edit = 1; edit <= 10; edit++) {
      print "at " (timing == "overlapping" ? 1000 + edit : 1000 * edit) " set s0 = " (edit * 10)
    }

    if (timing == "overlapping") print "delay 1..3"
  }'
}

# The chart can't use what `sum` and `gap` send until the edits stop, but can use each edit of z,
# whether that reaches it by one path or two.
piled_up() {
  awk -v cause="$1" -v paths="$2" 'BEGIN {
    print "source x = 0\nsource y = 0\nsource z = 0"
    print "cell sum = x + y\ncell gap = x - y\ncell twice = z * 2"
    print "cell chart = sum * gap + z" (paths == "two_paths" ? " + twice" : "")
    if (cause == "crossing") print "delay x -> sum 5\ndelay y -> gap 5"
    if (cause == "slow_link") print "at 10 delay gap -> chart 20000"
    if (cause == "worker_down") print "at 10 crash gap\nat 30000 restart gap"
    for (i = 20; i < 20000; i++) print "at " i " set x = " i "\nat " i " set y = " i "\nat " i " set z = " i
  }'
}

# Watching mustn't cost anything for each watcher at each deferred edit, or for each pair of cells.
watched() {
  awk -v shape="$1" 'BEGIN {
    print "source x = 0\npatience 1000000"
    count = 20000
    for (i = 1; i <= count; i++) {
      if (shape == "chain") print "cell c" i " = " (i == 1 ? "x" : "c" (i - 1)) "\nwatch c" i
      if (shape == "slow_watchers") print "cell c" i " = x takes 50000\nwatch c" i
      if (shape == "many_sources") print "source s" i " = 0\nat 5 set s" i " = 1\nat 5 set s" i " = 2"
    }

    if (shape == "many_sources") {
      printf "watch chart\ncell chart = x"
      for (i = 1; i <= count; i++) printf " + s%d", i
      print " takes 20000"
    }

    # A chain confirms one cell at a time, so a deferred edit would print a long wait at every tick.
    if (shape == "chain") print "at 30000 set x = 1"
    else for (i = 1; i <= 40000; i++) print "at " i " set x = " i
  }'
}

# A move mustn't cost anything for the other cells on its workers, or for the edits that they hold.
# Every source goes from east to west, last first, while these workers are down.
moved() {
  awk -v down="$1" 'BEGIN {
    print "source spare = 0 on west"
    count = 60000
    if (down ~ /east/) print "at 1 crash east\nat 4 restart east"
    if (down ~ /west/) print "at 1 crash west\nat 4 restart west"
    for (i = 1; i <= count; i++) print "source s" i " = 0 on east\nat 2 set s" i " = 1"
    for (i = count; i >= 1; i--) print "at 3 move s" i " to west"
  }'
}

chain > scenario
chain_cost=$(cost)

for rows in one_source two_sources own_sources shares; do
  for timing in together reversed scattered overlapping row_down restarts; do
    wide_notebook $rows $timing > scenario
    expect_proportionate "$rows, $timing"
  done
done

# An edit of x mustn't cost anything for the rows that have nothing to do with x, whatever state
# they're in and however the chart reads them.
for rows in own_sources one_rate scattered silent behind ahead; do
  for reads in directly by_totals by_slow_total; do
    live_feed 4000 20000 $rows $reads > scenario
    expect_proportionate "live feed, $rows, $reads"
  done
done

for share in plain scaled weighted; do
  for timing in apart overlapping; do
    cumulative constants $share $timing > scenario
    short=$(cpu_time)
    cumulative sources $share $timing > scenario
    long=$(cpu_time)
    compare "cumulative, $share, $timing" "$long" "$short" ns
  done
done

for cause in crossing slow_link worker_down; do
  for paths in one_path two_paths; do
    piled_up $cause $paths > scenario
    expect_proportionate "piled up, $cause, $paths"
  done
done

for shape in chain slow_watchers many_sources; do
  watched $shape > scenario
  expect_proportionate "watched, $shape"
done

for down in neither east west "east and west"; do
  moved "$down" > scenario
  expect_proportionate "moved, $down down"
done

exit $failed
