// What a crash, a restart or a move does to a simulation's cells.
part of simulation

fn Simulation.crash(edit self, worker: WorkerId) {
  proved require @is_on_track()
  claim @is_on_track()
  claim every cell, home in @placement.workers {
    if home == worker { @is_down(cell) } else { @leaves_alone(old self, cell) }
  }

  @entries.push(:crashed(worker))
  @placement.crash(worker)
  @crash_cells(@placement.cells_on(worker))
}

fn Simulation.restart(edit self, worker: WorkerId) {
  proved require @is_on_track()
  claim @is_on_track()
  claim every cell, home in @placement.workers {
    if home == worker { not @is_down(cell) } else { @leaves_alone(old self, cell) }
  }

  @entries.push(:restarted(worker))
  @placement.restart(worker)
  @restart_cells(@placement.cells_on(worker))
}

// A cell is down just when its worker is, so a move may crash or restart it.
fn Simulation.move(edit self, cell: CellId, worker: WorkerId) {
  proved require @is_on_track()
  claim @is_on_track()
  claim @placement.worker_of(cell) == worker
    and @is_down(cell) == old @placement.is_worker_down[worker]
  claim @placement.is_worker_down == old @placement.is_worker_down
  claim every other in 0..@notebook.cells.size { other == cell or @leaves_alone(old self, other) }

  // Unless it goes down or comes back up, nothing else changes: no value, calculation, patience or
  // message.
  claim if @is_down(cell) == (old self).is_down(cell) {
    identical(self, Simulation { ..old self, placement: @placement, entries: @entries })
  }

  @entries.push(:moved(cell, worker))
  was_down = @is_down(cell)
  @placement.move(cell, worker)
  if @is_down(cell) == was_down { return }
  if was_down { @restart_cells([cell]) } else { @crash_cells([cell]) }
}

fn Simulation.crash_cells(edit self, cells: [CellId]) {
  proved require @has_lost_nothing_but(none)
  claim @has_lost_nothing_but(none)
  claim every id: CellId {
    @cluster.ledger.down.has(id) == ((old @cluster).ledger.down.has(id) or cells.has(id))
  }

  claim every id in 0..@notebook.cells.size { cells.has(id) or @leaves_alone(old self, id) }

  for done, cell in cells {
    // A new crash count cancels only the events that the cell no longer counts on.
    invariant identical(@cluster.edits, old @cluster.edits) and @has_queued_all_but(none)
    invariant every id: CellId {
      @cluster.ledger.down.has(id) == ((old @cluster).ledger.down.has(id) or cells[..done].has(id))
    }

    invariant every id in 0..@notebook.cells.size { cells.has(id) or @leaves_alone(old self, id) }

    @cluster.crash(cell)
    @crash_counts[cell] += 1
    @reported_waits.forget(cell)
  }
}

fn Simulation.restart_cells(edit self, cells: [CellId]) {
  proved require @has_lost_nothing_but(none)
  claim @has_lost_nothing_but(none)
  claim every id: CellId {
    @cluster.ledger.down.has(id) == ((old @cluster).ledger.down.has(id) and not cells.has(id))
  }

  claim every id in 0..@notebook.cells.size { cells.has(id) or @leaves_alone(old self, id) }

  for done, cell in cells {
    invariant every id: CellId {
      @cluster.ledger.down.has(id)
        == ((old @cluster).ledger.down.has(id) and not cells[..done].has(id))
    }

    invariant every id in 0..@notebook.cells.size { cells.has(id) or @leaves_alone(old self, id) }

    @perform(cell, @cluster.restart(cell))
  }

  spec down = @cluster.ledger.down
  held = @held_edits.remove(cells)
  for done, change in held {
    invariant @has_queued_all_but(none) and identical(@cluster.ledger.down, down)
    invariant @cluster.edits == old @cluster.edits + held[..done]
    invariant every id in 0..@notebook.cells.size { cells.has(id) or @leaves_alone(old self, id) }

    @apply_edit(change)
  }

  prove every source: CellId {
    numbers_set(@cluster.edits, source)
      == numbers_set(old @cluster.edits, source) + numbers_set(held, source)
  }
}
