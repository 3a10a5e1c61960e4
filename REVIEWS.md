# Reviews

## 2027-01-07, at 2fbd389

One bug, which is about speed. I found no wrong value, lost edit or panic.

### What I tried

- 60,000 random scenarios against a model that I wrote for this review. They had watches, crashes,
  moves, ranged delays, `--until`, keywords as names and numbers at the 64-bit limits. Every line
  matched, including messages and waits. No patience of a million ticks ran out with every worker up.
- Malformed lines, unknown names, cycles, CR LF, a byte-order mark, times of 2^56 and a formula
  nested a million deep. Input through a link, a named pipe and the program itself, and output to a
  full disk.
- Timing 1,500 small random notebooks under 10,000 ticks of edits, all under 0.3 s, and a dozen
  large shapes with long feeds, outages and moves.

### Bug: a large total takes minutes when a live source reaches it by two paths

A slow cell adds up 10,000 sources that never change, a live source `x`, and a fee on `x`:

    awk 'BEGIN {
      print "source x = 0\ncell fee = x * 2"
      for (i = 0; i < 10000; i++) { print "source s" i " = 1"; rows = rows " + s" i }
      print "cell total = x + fee" rows " takes 1000"
      for (t = 1; t <= 100000; t++) print "at " t " set x = " t
    }' > /tmp/feed.txt
    time tmp/main /tmp/feed.txt > /dev/null

**The right answer** is a few seconds. It reads 2.5 MB, prints 20 MB, and calculates `total` only
102 times. With `cell fee = 2`, it calculates as often and takes 1.1 s. README.md says that time
usually follows what's read and printed, and this is none of the three shapes that the owner has
accepted: just one source is edited or read twice, and no path lags by more than a tick.

**The program** took 111 s and 144 s in two runs, though its last value was right. With a tenth, a
quarter and a half of the sources and edits, it took 1.5 s, 9 s and 32 s.

Two related inputs are slow too, with the same 10,000 rows and 100,000 edits:

- The two paths meet in a cell with only three inputs, `cell total = s0 + … + s9999` and
  `cell d = total + x + fee takes 1000`: 91 s.
- `total = x + s0 + … + s9999` is only waiting, since its rows are formulas on a worker that's down
  from tick 0 until the edits end: 12 s, for 5 MB of output.

### For the owner to decide

- **Does the accepted "one path lags far behind" cover a burst of held edits?** Take `a = x + 1`,
  `b = x * 2` and `chart = a + b + x`, and make a million edits while `x` is down. After the restart,
  the run takes 247 s with `delay 1..10`, and 2.7 s with `delay 5`. No link is slower than another,
  but the paths are many edits apart for a few ticks, so I didn't count it as a bug.
- **Should a move to a worker that's down end a calculation?** It's the open question in NOTES.md.
  With `west` down, `at 10 move slow to west` and then `at 10 move slow to east` delayed a result from
  tick 51 to 62, and no line said that the calculation was lost. The ticket says that a move doesn't
  disturb one.
- **Should README.md warn that any cell on the way to a watcher can slow the others?** It warns only
  of a watcher that's down. With `a = x`, `p = a` and `q = x`, watch `p` and `q`, and crash `a`. Both
  watchers are up, but `q` gets a new version only when the patience of 1,000 ticks runs out.
- **Should a CR alone be refused?** NOTES.md says that it doesn't end a comment. So a file with only
  CR line ends that begins with a comment runs as an empty notebook, and exits with 0.

## 2027-01-07, second review, at 12c5149

Two new bugs: a watched chart that freezes, and a slow table. I found no wrong value, lost edit or
panic. The code hasn't changed since the review above, so its bug and its questions are still open.

### What I tried

- Watched charts with 10 to 1,000 live sources, edited in turn and at random.
- Time and memory of about 100 wide notebooks under live edits, with ranged delays, mixed `takes`,
  watches and outages. Also dense tables, and edits that change no value.
- 10,000 random scenarios with no `move`, of up to 31 cells, against a build from before moves
  (cf0a873). Every byte matched, and three large ones took about as long. Adding moves to a cell's
  own worker, reordering the ticks' lines or leaving off `--messages` changed no other line.
- 10,000 each of small graphs (a cycle's path and line were right) and scenarios with damaged or
  unusual characters, and about 100,000 formulas against Python's parser.
- Odd options and file names, closed or unusable standard streams, pipes that stall for 70 s at
  either end, a non-blocking pipe, SIGINT and SIGTERM.

### Bug 1: a watched chart freezes for as long as edits go on, with ample patience and nothing down

A hundred feeds on two workers come online 15 ticks apart, and each is then edited every 100 ticks.
Each worker adds them up, and a watched chart reads both sums:

    awk 'BEGIN {
      for (i = 0; i < 100; i++) {
        print "source s" i " = 0 on " (i % 2 ? "west" : "east"); rows = rows " + s" i
        for (t = 1000 + 15 * i; t < 100000; t += 100) print "at " t " set s" i " = " t
      }
      print "cell a = 0" rows " on east\ncell b = 0" rows " on west"
      print "cell chart = a + b on east\nwatch chart\ndelay 20"
    }' > /tmp/feeds.txt
    tmp/main /tmp/feeds.txt | grep '[0-9]  chart = ' | cut -c 1-30

**The right answer** is a chart that keeps moving. README.md says that `watch` "has a formula cell
keep up while edits go on", and NOTES.md that watched cells have to. The README gives two exceptions,
a watcher that's down and patience that's shorter than a round trip, and neither applies. A round
trip here is 40 ticks, and the patience is the default of 1,000.

**The program** shows the chart at tick 40, and next at tick 101,030, after the last edit. In between
it prints 8,967 releases `without chart`. With edits up to tick 300,000 it's frozen until they end
too. The last value is right. With `patience 5000`, or with the feeds starting 5 ticks apart, the
chart shows thousands of values. It also freezes with 20 feeds that start 60 ticks apart and
`delay 100`, and with 10 that start 100 apart and `delay 300`.

I saw no release that breaks the watch ticket's rules, so the owner may have to choose between
changing those rules and promising less.

### Bug 2: cumulative shares of a total take minutes

This is the README's table of 800 rows' shares, with a column for the sum of the shares so far, as a
spreadsheet's `SUM(B$1:B7)` would give. It has ten edits, 1,000 ticks apart:

    awk 'BEGIN {
      for (i = 0; i < 800; i++) {
        rows = rows " + s" i; shares = shares " + share" i
        print "source s" i " = 1\ncell share" i " = s" i " * 10000 / total"
        print "cell upto" i " = 0" shares
      }
      print "cell total = 0" rows
      for (i = 0; i < 10; i++) print "at " (1000 * i + 1000) " set s" i " = 50"
    }' > /tmp/shares.txt
    time tmp/main /tmp/shares.txt > /dev/null

**The right answer** is seconds. It reads 3.5 MB and prints 113 MB. Written as
`upto7 = upto6 + share7`, the table prints 107 MB in 4 s. With the long formulas kept, but `s0` the
only source and the other rows constants, it sends as many messages and takes 6 s.

**The program** took 385 s. With 200 and 400 rows it took 5 s and 50 s, so the time grows at least as
the cube of the rows, while what's read and printed grows as the square. The nearest accepted shape
has one cell, all its sources edited, and quadratic time. Unlike the first review's bug, this needs
no live feed: each edit settles long before the next.

### For the owner to decide

- **May edits that change nothing take gigabytes?** Take 10,000 sources that are all 1, and
  `total = s0 + … + s9999`. Setting them all to 2 at tick 10 takes 0.1 s and 22 MB of memory, and
  prints 1.5 MB. Setting them all to 1 again takes 18 s and **5 GB of memory**, and prints 790 MB,
  since `total` gets an `unchanged` line with its whole label for each source. The memory grows as
  the square (0.3 GB for 2,500 sources, 1.3 GB for 5,000). Spread over 10,000 ticks, the same edits
  print as much in 24 MB of memory. The lines follow the rules and the run finished, so I didn't
  count it as a bug, but README.md doesn't warn of it.
