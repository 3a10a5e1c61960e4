# Notes

## Rules that must always hold

1. I never see a value that mixes two versions of one source. Each value is what a single machine
   would calculate from the source versions that are printed beside it.
2. A cell whose input values haven't changed passes the news on, and doesn't recalculate.
3. Once I stop editing, and every worker is up and every message has arrived, each cell shows what
   a single machine would calculate from my last edits. No crash, watch or move loses an edit.
4. A cell never goes back to an older version of a source, even after a crash.
5. A formula cell waits only when it has to. It takes the newest inputs that fit together, and when
   it waits, it names just the inputs that are behind.
6. The same scenario and seed always print the same run.
7. A source never releases a version until every watcher has shown its previous release, unless its
   patience has run out. Its paced dependents only ever get versions that it has released.
8. While its worker is up, a source defers no edit for longer than the patience.
9. After a move, only the new worker's links and crashes affect the cell.
10. With nothing down, and patience longer than a round trip, no watched cell stays frozen for good
    while its sources are edited.

## Other rules that a user would notice

### Scenarios

- Names are ASCII letters, digits and `_`, and can't begin with a digit. A time, a delay or a
  duration is at most 2^56 ticks.
- It's a mistake to name an unknown cell or worker, to watch a source, to watch a cell twice, to
  give `patience` twice, to crash a worker that's down, or to restart one that's up.
- If two `delay` lines with no `at` set the same thing, the later line wins.
- `patience` with no `watch` does nothing, and a move to the cell's own worker only prints its line.
- A worker with no cells left can still crash, restart and be given cells.

### Values and waits

- Every edit makes a new version, even if it sets the same number.
- A cell has no value until it has heard from all its inputs.
- If both sides of an operator are errors, the result is the left one.
- A wait is printed at the end of a tick, if it's new or has changed. `waits for slow [price@1]`
  means that `slow` has to reflect that version or a later one. A cell that hasn't heard of an edit
  isn't waiting, and only the closing summary says that it's out of date.

### Timing

- All cells start at tick 0, before any `at 0` line. Within a tick, the scenario's lines come first,
  in their order, and then messages, calculations and ends of patience in the order that they were
  set off. One message can overtake another.
- A cell finishes the calculation that it has begun, and then skips to the newest inputs. Cells on
  one worker calculate side by side, and passing on an unchanged value takes no time.

### Crashes and moves

- A cell saves each value, with the inputs that it came from, before it shows or sends it, so a
  crash loses neither. Messages that it has already sent still arrive.
- A worker's cells restart in the order that they're declared, however they got there. Each shows
  its saved value again, marked `restored`.
- An edit to a source that's down is held, and follows the source if it moves. Until it's made, the
  source and its dependents are listed as out of date. Once all the restarting cells are back, their
  held edits are made in the scenario's order, wherever they were first held.
- A move between two workers that are up keeps a cell's unused notices and a source's confirmations.
- A cell that a move restarts does so right after the `moves to` line. One that a move crashes gets
  no further line.

### Watching

- A watched cell sends its notices, and then `seen` to each source whose version is new on its
  label, in the label's order. When it's restored, it confirms every source before it asks for
  resends. If it has a value, it answers `please confirm`, to that source alone.
- A confirmation counts only if it's of the last release. Version 0 is a release, and needs
  confirming like any other.
- Patience starts when deferring starts, and afresh at a restart, in each case after that event's
  messages. Further edits don't extend it. Once a release or a crash has canceled it, it doesn't
  lengthen the run. With `patience 0`, an edit is deferred until later in the same tick.
- A restarted source shows its newest version, sends each dependent what it may have, and then sends
  each watcher `please confirm`.
- A source that's deferring waits for its unconfirmed watchers, in the order that they're
  declared. If it's down at the end, its closing line waits for all its watchers.
