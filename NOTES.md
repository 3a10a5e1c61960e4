# Notes

## Open questions about the spec

- **Must a cell keep up while edits go on?** The spec only promises the right values once edits
  stop, and that's what is built. If two inputs keep seeing different mixes of edits (one is always
  ahead on `x` and the other on `y`, or two slow cells skip different versions), the cell that
  reads both keeps its last value until they agree. Doing better needs one order for all edits, and
  so a coordinator or waiting on sources that haven't changed.
- **What survives a crash?** The spec doesn't say. Here a cell saves each value, with the inputs
  that it came from, before it shows or sends it. Everything else is lost.
- **Can the network lose messages?** The spec names only delays and crashes. Here messages can be
  late and out of order, and one is lost only if its worker is down when it arrives.

## Rules that must always hold

1. I never see a value that mixes two versions of one source. Each value is what a single machine
   would calculate from the source versions that are printed beside it.
2. A cell whose input values haven't changed passes the news on, and doesn't recalculate.
3. Once I stop editing, and every worker is up and every message has arrived, each cell shows what
   a single machine would calculate from my last edits. No crash loses an edit.
4. A cell never goes back to an older version of a source, even after a crash.
5. A cell waits only when it has to. It takes the newest inputs that fit together, and when it
   waits, it names just the inputs that are behind.
6. The same scenario and seed always print the same run.
