# notebook

This command simulates a data notebook whose cells run on separate machines. It shows how edits can
spread between them without any cell showing a result that mixes old and new data. You give it a
scenario, with the cells and any edits, delays, crashes and moves. It prints each value that a cell
shows, and what each waiting cell still needs.

It keeps three promises:

1. No cell combines values that come from different versions of the same source.
2. A cell whose input values are unchanged passes the news on without recalculating.
3. Once edits stop and messages arrive, every value matches what a single machine would calculate.

## How it works

Each cell runs on a machine, which is called a *worker*. A *source* is a cell that you edit. It
starts at version 0, and each edit makes a new version. Any other cell has a formula, and the cells
that the formula names are its *inputs*.

Every value carries a *label*, which lists the version of each source that the value reflects. The
label `[price@1]` means that the value reflects the price after its first edit.

Whenever its label changes, a cell sends a *notice* of its value and label to its *dependents*, the
cells that read it. A cell keeps the notices that it gets until it has one from each input, with
labels that agree on every source that they share. There is no coordinator.

## Running it

Build the program, and run it on a scenario:

    stet build
    tmp/main examples/diamond.txt

In that scenario, a chart depends on the price through a fast path and a slow one:

    source price = 10                   on laptop
    cell fast    = price + 1            on east
    cell slow    = price * 3 / 3        on west takes 20
    cell chart   = fast - slow          on laptop
    cell caption = chart * 100          on laptop

    at 50 set price = 70

An event's line begins with its time in ticks. After the cells' first values, the run prints this:

       50  price = 70 [price@1] edited
       51  slow calculates until 71
       51  fast = 71 [price@1] calculated
       52  chart waits for slow [price@1]
       71  slow = 70 [price@1] calculated
       72  chart = 1 [price@1] calculated
       72  caption = 100 [price@1] unchanged

    Nothing more happens after tick 72:
      price = 70 [price@1] up to date
      fast = 71 [price@1] up to date
      slow = 70 [price@1] up to date
      chart = 1 [price@1] up to date
      caption = 100 [price@1] up to date

The chart waits for the slow path, so it never shows 71 - 10. The caption learns that it's still
right without recalculating.

examples/crash.txt adds crashes. With no file, the command reads standard input. It has three
options:

    tmp/main examples/diamond.txt --until 52    # stop after tick 52, and see who is waiting
    tmp/main examples/crash.txt --messages      # print each message too
    tmp/main --seed 7 < examples/crash.txt      # the seed picks delays that are given as ranges

It exits with 1 for a mistake in the scenario, with 2 for a wrong option or an unreadable file, and
with 3 if output was lost. A closed pipe, as with `| head`, ends it quietly with 141.

## Scenarios

Lines can come in any order, and `#` starts a comment. A line and its comment end at LF, CR LF or a
CR alone. Time is counted in ticks.

| Line | Meaning |
|-|-|
| `source NAME = NUMBER [on WORKER]` | A cell that can be edited. With no `on`, a cell has a worker of its own, with the same name. |
| `cell NAME = FORMULA [on WORKER] [takes TICKS]` | A formula, of numbers, names, `+ - * /` and parentheses. It can't depend on itself. |
| `watch CELL` | Has a formula cell keep up while edits go on. See below. |
| `patience TICKS` | The longest that any source defers an edit for its watchers. It's 1000 by default. |
| `delay TICKS`, `delay LOW..HIGH` | How long a message takes between workers. It's 1 by default, and 0 within a worker. |
| `delay WORKER -> WORKER TICKS` | The same for one link in one direction, which can have a range too. |
| `at TICK set NAME = NUMBER` | Edits a source. |
| `at TICK delay …` | Changes a delay for messages that are sent from then on. |
| `at TICK crash WORKER`, `at TICK restart WORKER` | A worker that's down loses its calculations, its unused notices and the messages that reach it. |
| `at TICK move CELL to WORKER` | Puts a source or a formula cell on any worker that some cell is declared on. See below. |

Numbers are whole and have 64 bits, and `/` rounds toward zero. A calculation can give `#DIV/0` or
`#OVERFLOW`, which flows downstream.

## Keeping a chart moving

While edits keep coming, a cell's slow inputs may each skip different versions, and then it shows
nothing new until the edits stop. `watch chart` has the chart's sources go at its pace.

A source's *watchers* are the watched cells that depend on it, however indirectly. Its *paced*
dependents are those that are watched or lead to a watched cell. They only get the versions that it
has *released*, and its other dependents get every edit at once. A watcher sends `seen` when it
shows a new version. Until all have confirmed the last release, the source *defers* edits: it makes
and shows them, but doesn't release them. Then it releases only the newest. These are some of the
lines that examples/watch.txt prints:

       10  x = 1 [x@1] edited
       11  x = 2 [x@2] edited
       11  x waits for chart [x@1]
       15  chart = 4 [x@1] calculated
       16  x = 7 [x@7] edited
       16  x releases [x@7]
       21  chart = 22 [x@7] calculated

If its patience runs out first, the source releases anyway, and prints a line such as
`x releases [x@7] without chart`. After a crash it still knows its last release, and asks its
watchers to confirm again.

Sources that keep giving up do so together. If a source's last release was `without` someone, its
next patience runs out at the first multiple of the patience that's later than the tick when it
starts. So with `patience 10`, a deferral from 16 ends at 20, and one from 30 at 40. After any
other release, or a crash, patience lasts in full.

- **A chart can still stall while its feeds come online,** until they've fallen into step. With 100
  feeds that start 15 ticks apart from tick 1,000, and `delay 20`, one first moves at tick 3,610.
- **A watcher that's down, or any cell that's down on the way to one, slows the other watchers
  too.** All the paced dependents of that watcher's sources get a new version only each time that
  the patience runs out.
- **Patience that's shorter than a round trip can bring the freeze back.** A round trip is the time
  from a release, through the slowest path to a watcher, until its `seen` reaches the source.

## Moving a cell

`at 100 move slow to east` prints `slow moves to east`, and takes no time. The cell keeps its value,
its versions, and any calculation or patience that's under way. Messages that are already on their
way keep their due time, and reach it wherever it is. From then on it has its new worker's delays,
and crashes and restarts with that worker.

A cell is down just when the worker that it's on is down:

- **Moving it from a worker that's down to one that's up restarts it at once.** It shows its saved
  value, and any edits that were held for it are made.
- **Moving it to a worker that's down is a crash for that cell.** It loses its calculation or its
  patience, and waits for that worker to restart, or for another move.

## What's proved

The three promises are proved for every notebook, with any edits, delays, crashes, moves and watched
cells. "A single machine" is defined in src/single_machine.stet.

1. **No cell mixes versions.** A value's label has exactly the versions of the inputs that it came
   from, and every value that's shown is what a single machine would calculate from those versions.
2. **No cell recalculates needlessly.** A cell starts a calculation only if it has no value yet or
   an input's value has changed. Otherwise it keeps its value, and tells its dependents of its new
   label.
3. **Every cell ends up right.** Once nothing is left to happen and every cell's worker is up, each
   cell shows what a single machine would calculate from the scenario's last edits. None of a
   source's edits is lost, repeated or put out of order, even one that was held while its worker was
   down, or deferred for a watcher.

These are proved too:

- **Values.** A cell's inputs are the cells that its formula names, and each step of its arithmetic
  is exact, or gives `#DIV/0` or `#OVERFLOW`. It never goes back to an older version of a source. It
  counts as up to date exactly when it reflects every edit so far to its sources, and then it has a
  single machine's value, even after `--until` or with workers down.
- **Notices.** A cell shows and sends only its own values, and never mistakes one input's notice for
  another's. While it's up, it's either calculating, or shows the result of its newest notices that
  agree. Short of a crash, it drops a notice only if that's a repeat, or no newer than ones that
  already agree.
- **Waits.** A formula cell's wait lists just the inputs that have sent nothing or are behind
  another. It names just the sources that each is behind on, at the newest version that another
  input has reached. If no input is behind, their latest notices agree. A source's wait names its
  last release, and just the watchers that it counts as unconfirmed.
- **Watching.** A source sends its paced dependents only its last release, and the others every
  edit. Unless its patience runs out, it releases a version only when each of its watchers has got
  as far as showing the previous release. It defers an edit only while it counts some watcher as
  unconfirmed.
- **Patience.** While a source is up and deferring, its patience is running, and a further edit
  doesn't start that again. The tick that's worked out for its end is never more than the patience
  away.
- **Crashes and moves.** A worker's crash or restart changes only the cells that are on it at the
  time, and a cell counts as down exactly when its worker is. A move puts its cell on the new
  worker, and leaves every other cell as it was. If the two workers are both up or both down, it
  changes no value, calculation, patience or message.

The proofs say nothing of a run that panics or never ends. Two things that they rely on are checked
as the program runs, and it would panic if either failed. One is that any two notices from one input
can be put in order of age. The other is that the cells of a notebook with no cycle can be put in an
order with inputs first.

## What's only tested

- **Ending.** Runs end, and don't panic. The same scenario and seed print the same run.
- **Reading.** Scenarios and formulas are read as they're meant, including their line ends and the
  operators' precedence. Mistakes get their messages and exit codes.
- **Printing.** The lines are worded rightly and come in order. Each value gets a line with the
  right remark, and a wait gets one when it's new or has changed.
- **Timing.** Messages take their delays, which after a move are the new worker's, and calculations
  take their time. Edits happen when the scenario says, and `--until` stops where it should.
- **Crashes and moves.** Each `crash`, `restart` and `move` line is carried out at its tick, on the
  cell and worker that it names. A message to a cell that's down is lost. A worker's cells restart
  in their declared order, and different sources' held edits are made in the scenario's order. A
  worker that stays down leaves out of date only the cells that depend on it.
- **Watching.** A source's watchers and paced dependents are the right cells. Messages and watchers
  come in the right order, and the right names follow `without`. Confirmations get through and are
  counted, even after a crash, so a source needn't wait for its patience to run out.
- **Patience.** A source that's up gives up at just the tick when its patience should end, whether
  that lasts in full or ends at a multiple.
- **Keeping up.** With nothing down, and patience longer than a round trip, a watched cell doesn't
  stay frozen while its sources are edited. That's tried on random feeds that start at odd times.

Small notebooks are run through every order of edits, deliveries and crashes. Random ones, with up
to six operands in a formula and with or without watched cells and moves, are run to the end,
stopped at a random tick, or left with workers down. Each value, each release, each message's delay,
each `waits for` line and each cell's closing line is then checked against a separate model. So are
some with totals of about 70 sources.

## Speed

A run's time is usually in proportion to what it reads and prints, and to the messages that it
sends, which test/cost.sh checks. A message costs next to nothing for the inputs and the sources
that it doesn't concern. Each of these takes about a second or less:

- A chain of 100,000 cells.
- Ten edits that each change all 10,000 inputs of one cell.
- A slow total of 10,000 rows, under 100,000 edits of a feed that reaches it by two paths.
- A table of 800 rows' shares of their total. With a column of `share0 + … + shareN` too, ten edits
  send 3.5 million messages, and take about 6 seconds.

Two shapes can take quadratic time, which the owner has accepted:

| Shape | Size | Seconds |
|-|-|-|
| One cell reads each of many sources through two inputs, and all are edited | 5,000 sources | 0.2 |
| One path lags far behind another, over a run that's twice as long | 100,000 edits behind | 7 |

The second includes a burst of held edits under a ranged delay. The owner has also accepted that
the column of `share0 + … + shareN` takes cubic time when every row is edited at once. Ten such
rounds on 300 rows take 35 seconds. Writing each sum as the one before plus a share avoids that.

In two cases the output itself is quadratic:

- **Reloading a table that hasn't changed prints as the square of its rows.** A total passes on each
  row's new version in an `unchanged` line, with its whole label. For 10,000 rows that's 790 MB,
  though the run needs only tens of megabytes of memory.
- A source's wait is printed in full whenever it changes. So it adds up if thousands of watchers
  each confirm in a different tick.

## Finding your way in the code

Start with src/node.stet, which has the rules that each cell's node follows. NOTES.md lists the
rules that must always hold, and the finer ones that aren't given here.

| To see | Read |
|-|-|
| How a notice gets from its arrival to a match | The top of src/inbox.stet |
| When a cell calculates, and when a source releases an edit | src/cell.stet and src/source.stet |
| How a scenario is run, and how that's printed | src/simulation.stet and src/report.stet |
| The three promises' claims, in order | `Simulation.step`, `Cell.advance` and `print_run` |
| The claims about all the nodes together | src/cluster.stet |
| The longer lists of terms and lemmas for the claims | src/terms/ and src/lemmas/ |
| The tests of the whole command, by subject | src/main.tests and src/end_to_end/ |
| The random tests, and their model | src/report.tests and src/model/ |

`stet prove` checks the proofs, and `stet test --scripts` runs the tests and the scripts in test/.
