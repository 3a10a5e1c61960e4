# notebook

Simulates a data notebook whose cells run on separate machines, and never shows a result that mixes
old and new data. You give it edits, delays and crashes. It prints each value that a cell shows, and
what each waiting cell still needs.

A cell sends its dependents a notice with its value and the source versions that it reflects, even
if the value hasn't changed. A cell holds notices until it has one from each input that all agree on
the sources that they share. There is no coordinator. The rules of a node are in src/node.stet.

## Running it

    stet build
    tmp/main examples/diamond.txt

That scenario has a fast and a slow path from one source:

    source price = 10                   on laptop
    cell fast    = price + 1            on east
    cell slow    = price * 3 / 3        on west takes 20
    cell chart   = fast - slow          on laptop
    cell caption = chart * 100          on laptop

    at 50 set price = 70

From the edit on, it prints the lines below. `price@1` is the price after its first edit. The chart
never shows 71 - 10, and the caption learns that it's still right without recalculating.

       50  price = 70 [price@1] edited
       51  slow calculates until 71
       51  fast = 71 [price@1] calculated
       52  chart waits for slow [price@1]
       71  slow = 70 [price@1] calculated
       72  chart = 1 [price@1] calculated
       72  caption = 100 [price@1] unchanged

It ends with the state of each cell. examples/crash.txt adds crashes.

    tmp/main examples/diamond.txt --until 52    # stop after tick 52, and see who is waiting
    tmp/main examples/crash.txt --messages      # print each message too
    tmp/main --seed 7 < examples/crash.txt      # the seed picks delays that are given as ranges

It exits with 1 for a mistake in the scenario, with 2 for a wrong option or an unreadable file, and
with 3 if output was lost.

## Scenarios

Lines can come in any order, and `#` starts a comment. Time is counted in ticks.

| Line | Meaning |
|-|-|
| `source NAME = NUMBER [on WORKER]` | A cell that can be edited. With no `on`, a cell has a worker of its own, with the same name. |
| `cell NAME = FORMULA [on WORKER] [takes TICKS]` | A formula, of numbers, names, `+ - * /` and parentheses. It can't depend on itself. |
| `delay TICKS`, `delay LOW..HIGH` | How long a message takes between workers. It's 1 by default, and 0 within a worker. |
| `delay WORKER -> WORKER TICKS` | The same for one link in one direction, which can have a range too. |
| `at TICK set NAME = NUMBER` | Edits a source. |
| `at TICK delay …` | Changes a delay for messages that are sent from then on. |
| `at TICK crash WORKER`, `at TICK restart WORKER` | A worker that's down loses its calculations, its unused notices and the messages that reach it. |

Numbers are whole and have 64 bits, and `/` rounds toward zero. A calculation can give `#DIV/0` or
`#OVERFLOW`, which flows downstream.

## What's proved

These hold for each formula cell, whatever notices it gets, in any order and through any crashes.

- It never combines values from different versions of one source, and the versions on its value are
  exactly those of the inputs that it used.
- Its value is its formula's result for those inputs. So if they were what a single machine would
  have at those versions, its own value is too.
- It starts a calculation only if it has no value yet or an input's value has changed. Otherwise it
  takes the new versions and keeps its value.
- It never goes back to an older version of a source.
- It finds the newest inputs that fit together among the notices that it holds. It lists an input as
  needed exactly when that input has sent nothing or is behind another, and if none is, it has
  matched the latest notice from each.

That one input's notices never contradict each other's order is checked as each is stored.

## What's only tested

Everything between the cells is only tested: that notices are sent and reach the right input, that a
restart recovers what was lost, and so **that every value matches a single-machine calculation once
edits stop**. Small notebooks are run through every order of edits, deliveries and crashes, and the
output for random ones is checked against a separate single-machine model. Also only tested are the
arithmetic, reading scenarios, the printed text, which versions a wait names, and that runs end.

## Speed

A chain of 100,000 cells, a sum of 10,000 sources and a run of 200,000 edits each take under a
second. Three shapes take quadratic time, and need 2 to 4 seconds at these sizes: ten edits that
each change all 5,000 inputs of one cell, one path that lags 100,000 edits behind another, and two
inputs that disagree for 5,000 ticks of edits while a third keeps changing.
