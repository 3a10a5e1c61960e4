# Reviews

## 2027-01-07, at 2fbd389

One bug, which is about speed. I found no wrong value, lost edit or panic.

### What I tried

- 60,000 random scenarios against a model that I wrote for this review. They had watches, crashes,
  moves, ranged delays, `--until`, keywords as names and numbers at the 64-bit limits. Every line
  matched, including messages and waits. No patience of a million ticks ran out with every worker up.
- Malformed lines, unknown names, cycles, CR LF, a byte-order mark, times of 2^56 and a formula
  nested a million deep. Input through a link, a named pipe and the program itself, and output to a
  full disk.
- Timing 1,500 small random notebooks under 10,000 ticks of edits, all under 0.3 s, and a dozen
  large shapes with long feeds, outages and moves.

### Bug: a large total takes minutes when a live source reaches it by two paths

A slow cell adds up 10,000 sources that never change, a live source `x`, and a fee on `x`:

    awk 'BEGIN {
      print "source x = 0\ncell fee = x * 2"
      for (i = 0; i < 10000; i++) { print "source s" i " = 1"; rows = rows " + s" i }
      print "cell total = x + fee" rows " takes 1000"
      for (t = 1; t <= 100000; t++) print "at " t " set x = " t
    }' > /tmp/feed.txt
    time tmp/main /tmp/feed.txt > /dev/null

**The right answer** is a few seconds. It reads 2.5 MB, prints 20 MB, and calculates `total` only
102 times. With `cell fee = 2`, it calculates as often and takes 1.1 s. README.md says that time
usually follows what's read and printed, and this is none of the three shapes that the owner has
accepted: just one source is edited or read twice, and no path lags by more than a tick.

**The program** took 111 s and 144 s in two runs, though its last value was right. With a tenth, a
quarter and a half of the sources and edits, it took 1.5 s, 9 s and 32 s.

Two related inputs are slow too, with the same 10,000 rows and 100,000 edits:

- The two paths meet in a cell with only three inputs, `cell total = s0 + … + s9999` and
  `cell d = total + x + fee takes 1000`: 91 s.
- `total = x + s0 + … + s9999` is only waiting, since its rows are formulas on a worker that's down
  from tick 0 until the edits end: 12 s, for 5 MB of output.

### For the owner to decide

- **Does the accepted "one path lags far behind" cover a burst of held edits?** Take `a = x + 1`,
  `b = x * 2` and `chart = a + b + x`, and make a million edits while `x` is down. After the restart,
  the run takes 247 s with `delay 1..10`, and 2.7 s with `delay 5`. No link is slower than another,
  but the paths are many edits apart for a few ticks, so I didn't count it as a bug.
- **Should a move to a worker that's down end a calculation?** It's the open question in NOTES.md.
  With `west` down, `at 10 move slow to west` and then `at 10 move slow to east` delayed a result from
  tick 51 to 62, and no line said that the calculation was lost. The ticket says that a move doesn't
  disturb one.
- **Should README.md warn that any cell on the way to a watcher can slow the others?** It warns only
  of a watcher that's down. With `a = x`, `p = a` and `q = x`, watch `p` and `q`, and crash `a`. Both
  watchers are up, but `q` gets a new version only when the patience of 1,000 ticks runs out.
- **Should a CR alone be refused?** NOTES.md says that it doesn't end a comment. So a file with only
  CR line ends that begins with a comment runs as an empty notebook, and exits with 0.
