// What a scenario's `watch` lines mean for each cell. Like the wiring, it's fixed before the run.
import ./label { CellId }
import ./notebook { Notebook }

pub type Watching {
  watched: Set<CellId>,
  paced: Set<CellId>,
  watchers: Map<CellId, List<CellId>>,  // For each source that has any.
}

pub fn Watching.new(notebook: Notebook, watched: Set<CellId>) -> Watching {
  paced = reachable(watched, cell => notebook.cells[cell].inputs)
  var watchers = Map<CellId, List<CellId>>()
  for source in paced {
    if notebook.cells[source].content is not :source(_) { continue }

    // A search from each watcher would be quadratic in a long chain of them. This way, a cell is
    // visited once for each source on its label.
    downstream = reachable(Set.of([source]), cell => {
      notebook.cells[cell].dependents.filter(dependent => paced.has(dependent))
    })

    watchers[source] = downstream.keys().filter(cell => watched.has(cell)).sorted()
  }

  Watching { watched, paced, watchers }
}

pub fn Watching.is_watched(self, cell: CellId) -> Bool { @watched.has(cell) }

// Whether the cell is watched, or leads to one that is.
pub fn Watching.is_paced(self, cell: CellId) -> Bool { @paced.has(cell) }

// The watched cells that depend on the source, directly or not, in the order that they're declared.
pub fn Watching.watchers_of(self, source: CellId) -> List<CellId> { @watchers.get(source) else [] }

// The first cells, and all that any number of steps lead to from them.
fn reachable(first: Set<CellId>, step: fn(CellId) -> List<CellId>) -> Set<CellId> {
  var found = copy first, done = 0
  while done < found.size {
    found.extend(step(found.key_at(done)))
    done += 1
  }

  found
}
