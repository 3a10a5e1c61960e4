# Notes

## Open questions about the spec

- **Must a cell keep up while edits go on?** The spec only promises the right values once edits
  stop, and that's what is built. If two inputs keep seeing different mixes of edits (one is always
  ahead on `x` and the other on `y`, or two slow cells skip different versions), the cell that
  reads both keeps its last value until they agree. That takes very little: if `a` and `b` each take
  2 ticks, `b`'s link is one tick slower, and their source is edited at every tick, `a + b` shows
  nothing new until the edits stop. Doing better needs slow cells to skip the same versions or none,
  and for several sources, one order for all edits, and so a coordinator or waiting on sources that
  haven't changed.
- **How large a scenario has to be quick?** The spec gives no sizes. README.md lists three shapes that
  take quadratic time. Curing them needs an index of which inputs share each source, a search that
  follows it, and another kind of queue.
- **What survives a crash?** The spec doesn't say. Here a cell saves each value, with the inputs
  that it came from, before it shows or sends it. Everything else is lost.
- **Can the network lose messages?** The spec names only delays and crashes. Here messages can be
  late and out of order, and one is lost only if its worker is down when it arrives.

## Rules that must always hold

1. I never see a value that mixes two versions of one source. Each value is what a single machine
   would calculate from the source versions that are printed beside it.
2. A cell whose input values haven't changed passes the news on, and doesn't recalculate.
3. Once I stop editing, and every worker is up and every message has arrived, each cell shows what
   a single machine would calculate from my last edits. No crash loses an edit.
4. A cell never goes back to an older version of a source, even after a crash.
5. A cell waits only when it has to. It takes the newest inputs that fit together, and when it
   waits, it names just the inputs that are behind.
6. The same scenario and seed always print the same run.

## Other rules that a user would notice

- Every edit makes a new version, even if it sets the same number.
- An edit to a source whose worker is down is held, and made in order when the worker restarts. Until
  then the source and its dependents are listed as out of date.
- A cell has no value until it has heard from all its inputs.
- A cell finishes the calculation that it has begun, and then skips to the newest inputs. Cells on
  one worker calculate side by side, and passing on an unchanged value takes no time.
- A restarted cell shows its saved value again, marked `restored`. Messages that it sent before the
  crash still arrive.
- A wait is printed at the end of a tick, if it's new or has changed. `waits for slow [price@1]`
  means that `slow` has to reflect that version or a later one. A cell that hasn't heard of an edit
  isn't waiting, and only the closing summary says that it's out of date.
- All cells start at tick 0, before any `at 0` line. Within a tick, the scenario's lines come first,
  in their order, and then messages and calculations in the order that they were set off.
- Crashing a worker that's down, or restarting one that's up, is a mistake in the scenario.
- If two `delay` lines with no `at` set the same thing, the later line wins.
- A line ends at LF or CR LF. A CR alone doesn't end a line, or its comment.
- If both sides of an operator are errors, the result is the left one.
- Names are ASCII letters, digits and `_`, and can't begin with a digit. A time, a delay or a
  duration is at most 2^56 ticks.
