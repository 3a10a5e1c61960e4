// The terms that the claims about a simulation use. None of this runs.
part of simulation

pub spec fn Simulation.waits_for(self, cell: CellId, wait: Wait) -> Bool {
  @cluster.nodes.get(cell) is some(node) and is_wait_of(wait, node)
}

// This holds between events. It isn't a claim of the type, since it's broken while one is handled.
pub spec fn Simulation.is_on_track(self) -> Bool { @is_on_track_but_for(none) }

// The edits so far, and then those that are still to come.
pub spec fn Simulation.all_edits(self) -> [Edit] { @edits + edits_in(@queue.commands) }

// The cell is on the same worker and in the same state, and nothing of its own has been canceled.
spec fn Simulation.leaves_alone(self, before: Simulation, cell: CellId) -> Bool {
  @placement.workers.get(cell) == before.placement.workers.get(cell)
    and identical(@cluster.nodes.get(cell), before.cluster.nodes.get(cell))
    and @cluster.ledger.down.has(cell) == before.cluster.ledger.down.has(cell)
    and @crash_counts.get(cell) == before.crash_counts.get(cell)
}

// Nothing is left to happen, and every worker that has a cell is up.
pub spec fn Simulation.has_settled(self) -> Bool {
  @next_time() is none and every cell in 0..@notebook.cells.size { not @is_down(cell) }
}

// The cell reflects every edit so far, and has the value that a single machine has after them.
pub spec fn Simulation.is_final(self, cell: CellId) -> Bool {
  @cluster.nodes.get(cell) is some(node)
    and node.shown() is some(shown)
    and is_final(@notebook, @edits, cell, shown)
}
