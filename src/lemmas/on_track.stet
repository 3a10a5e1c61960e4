// What a simulation keeps true, so that its cluster gets every event and edit that it counts on.
part of simulation

spec fn Simulation.is_on_track_but_for(self, current: Task?) -> Bool {
  @knows_who_is_down() and @has_lost_nothing_but(current)
}

// Every other task is in the queue, and every edit has been applied or is held.
spec fn Simulation.has_lost_nothing_but(self, current: Task?) -> Bool {
  @has_queued_all_but(current)
    and are_counted(@edits, @edit_counts)
    and are_held_while_down(@held_edits, @cluster.ledger.down)
    and are_applied_or_held(@held_edits, @edits, @cluster.edits)
}

spec fn are_counted(edits: [Edit], counts: [Size]) -> Bool {
  every source in 0..counts.size { counts[source] == numbers_set(edits, source).size }
}

// Edits are held only for sources that are down.
spec fn are_held_while_down(held: HeldEdits, down: SpecSet<CellId>) -> Bool {
  every source: CellId { down.has(source) or held.numbers_for(source).size == 0 }
}

// No edit is lost, repeated or put out of order.
spec fn are_applied_or_held(held: HeldEdits, made: [Edit], applied: [Edit]) -> Bool {
  every source: CellId {
    numbers_set(made, source) == numbers_set(applied, source) + held.numbers_for(source)
  }
}

// Each task that the nodes count on is in the queue, unless it's the one that's being done.
spec fn Simulation.has_queued_all_but(self, current: Task?) -> Bool {
  every task: Task {
    if @cluster.ledger.owes(task) { @is_queued(task) or identical(current, task) }
  }
}

spec fn Simulation.is_queued(self, task: Task) -> Bool {
  @queue.has(event_for(task, @crash_counts))
}

spec fn event_for(task: Task, crash_counts: [Size]) -> Event {
  match task {
    :start(cell) => :start(cell)
    :arrival(envelope) => :arrival(envelope)
    :calculation(cell) => :calculation_done(cell, crash_counts.get(cell) else 0)
    :patience(cell, release) => :patience_over(cell, crash_counts.get(cell) else 0, release)
  }
}

spec fn task_of(event: Event) -> Task? {
  match event {
    :start(cell) => Task.start(cell)
    :command(_) => none
    :arrival(envelope) => Task.arrival(envelope)
    :calculation_done(cell, _) => Task.calculation(cell)
    :patience_over(cell, _, release) => Task.patience(cell, release)
  }
}

spec fn Simulation.knows_who_is_down(self) -> Bool {
  every cell: CellId {
    @cluster.ledger.down.has(cell) == (cell < @notebook.cells.size and @is_down(cell))
  }
}

// A message that's on its way is one that its sender could have sent.
spec fn is_possible(event: Event, cluster: Cluster) -> Bool {
  if event is :arrival(envelope) { cluster.could_carry(envelope) }
}

// What's right for the edits that have been applied is right for all that have been made.
proof fn shown_fits_edits(simulation: Simulation, cell: CellId) {
  require simulation.is_on_track()
  claim if simulation.cluster.nodes.get(cell) is some(node) and node.shown() is some(shown) {
    (every source, _ in shown.versions() {
      history(simulation.notebook, simulation.edits, source).size
        == numbers_set(simulation.edits, source).size + 1
    }) and is_latest(simulation.notebook, simulation.edits, shown) == simulation.is_final(cell)
  }

  (notebook, edits) = (simulation.notebook, simulation.edits)
  shown = simulation.cluster.nodes.get(cell)?.shown() else return
  shown_is_right(simulation.cluster, cell)
  stays_right(notebook, simulation.cluster.edits, edits, cell, shown)
}

// An event that has been canceled isn't for any task that's owed.
proof fn nobody_counts_on(simulation: Simulation, event: Event) {
  require if event is :calculation_done(cell, _) | :patience_over(cell, _, _) {
    cell < simulation.crash_counts.size
  }

  require simulation.is_canceled(event)
  claim every task: Task {
    if simulation.cluster.ledger.owes(task) {
      not identical(event_for(task, simulation.crash_counts), event)
    }
  }
}

pub proof fn settles_as_one_machine_would(simulation: Simulation) {
  require simulation.is_on_track()
  claim if simulation.has_settled() {
    simulation.edits == simulation.all_edits()
      and every cell in 0..simulation.notebook.cells.size { simulation.is_final(cell) }
  }

  if not simulation.has_settled() { return }
  prove if simulation.queue.commands.first() is some(command) {
    simulation.queue.commands.count_of(command) > 0
  }

  prove every task in simulation.cluster.ledger.tasks {
    simulation.cluster.ledger.owes(task) and simulation.is_queued(task)
  }

  prove every source: CellId {
    numbers_set(simulation.edits, source) == numbers_set(simulation.cluster.edits, source)
  }

  prove every cell in 0..simulation.notebook.cells.size { simulation.is_final(cell) } by {
    catches_up_when_quiet(simulation.cluster, cell)
    shown_fits_edits(simulation, cell)
  }
}
