// Runs a scenario's nodes on a simulated clock and network, and records what they do.
part lemmas/on_track, outages, terms/simulation

import ./cluster { Cluster, Envelope, Task, asks_for, catches_up_when_quiet, shown_is_right }
import ./event_queue { Event, EventQueue, edits_at, edits_in }
import ./held { HeldEdits }
import ./label { CellId, Version }
import ./node { Action, Cause }
import ./notebook { Edit, Notebook, WorkerId }
import ./notice { Notice }
import ./placement { Placement }
import ./scenario { Command, Link, Scenario, edits_of }
import ./single_machine {
  history, is_final, is_latest, is_right, numbers_set, one_more_edit, stays_right,
}
import ./timing { Timing }
import ./tokens { Time }
import ./waits { ReportedWaits, Wait, is_wait_of }
import ./watching { Watching }

// Something that happened.
pub type Entry =
  | shown(CellId, Notice, Cause)
  | calculating(CellId, until: Time)
  | waiting(CellId, Wait)
  | released(CellId, Version, without: List<CellId>)
  | sent(Envelope, arrival: Time)
  | lost(Envelope)
  | held(Edit)
  | crashed(WorkerId)
  | restarted(WorkerId)
  | moved(CellId, to: WorkerId)

pub type Simulation {
  pub readonly notebook: Notebook,
  pub readonly cluster: Cluster,
  pub readonly placement: Placement,
  pub readonly timing: Timing,
  queue: EventQueue = EventQueue(),
  crash_counts: List<Size>,  // For each cell. A new count cancels its calculation or its patience.
  // All the edits so far, including those that are held, and how many each cell has had.
  pub readonly edits: ProofOnly<List<Edit>> = proof_only([]),
  edit_counts: List<Size>,
  held_edits: HeldEdits = HeldEdits(),
  entries: List<Entry> = [],  // What has happened in this step.
  reported_waits: ReportedWaits,
}
  claim every method except [drop_canceled, step] {
    identical(@queue.commands, old @queue.commands)
  }
  claim every method except [make_edit, obey, handle, step] { identical(@edits, old @edits) }
  claim identical(@cluster.notebook, @notebook)
  claim @crash_counts.size == @notebook.cells.size
    and @placement.workers.size == @notebook.cells.size
  claim @placement.cells.size == @notebook.worker_names.size
  claim every method { identical(@notebook, old @notebook) }
  claim every method except [move, obey, handle, step] {
    identical(@placement.workers, old @placement.workers)
  }
  claim every method except [crash, restart, move, obey, handle, step] {
    identical(@placement, old @placement)
  }
  claim every queued in @queue.items() { is_possible(queued.event, @cluster) }
  claim every entry in @entries {
    entry is not :waiting(_, _)
      and if entry is :shown(cell, notice, _) { @cluster.could_send(cell, notice) }
  }

pub fn Simulation.new(scenario: Scenario, seed: Int) -> Simulation {
  proved require scenario.is_sorted()
  claim result.is_on_track() and result.all_edits() == scenario.edits()
  claim identical(result.notebook, scenario.notebook)

  cells = scenario.notebook.cells
  var simulation = Simulation {
    notebook: scenario.notebook,
    cluster: Cluster(scenario.notebook, Watching(scenario.notebook, scenario.watched)),
    placement: Placement(scenario.notebook),
    timing: Timing(scenario, seed),
    crash_counts: List.filled(cells.size, 0),
    edit_counts: List.filled(cells.size, 0),
    reported_waits: ReportedWaits(cells.size),
  }

  for id in 0..cells.size {
    invariant simulation.queue.commands.size == 0 and simulation.edits.size == 0

    simulation.queue.push(0, :start(id))
  }

  for done, scheduled in scenario.schedule {
    // The queue has the edits that have been scheduled so far, in their order.
    invariant simulation.edits.size == 0
      and edits_in(simulation.queue.commands)
        == scenario.schedule[..done].flat_map(each => edits_of(each.command))

    invariant every started in 0..cells.size { simulation.queue.has(:start(started)) }

    spec earlier = simulation.queue.commands
    simulation.queue.push(scheduled.time, :command(scheduled.command))

    // This step makes the proof many times quicker.
    prove edits_in(simulation.queue.commands) == edits_in(earlier) + edits_of(scheduled.command)
  }

  // The only tasks so far are the starts, and no edit has been made.
  prove every task: Task {
    if simulation.cluster.ledger.owes(task) { task is :start(cell) and cell < cells.size }
  }

  prove simulation.has_queued_all_but(none)

  simulation
}

// None once nothing is left to happen.
pub fn Simulation.next_time(self) -> Time? { @queue.peek()?.time }

// Runs the next event, and returns what happened. The last event of a tick brings its waits too.
pub fn Simulation.step(edit self) -> List<Entry> {
  proved require @is_on_track()
  claim @is_on_track() and @all_edits() == (old self).all_edits()
  claim every entry in result {
    if entry is :shown(cell, notice, _) { is_right(@notebook, @cluster.edits, cell, notice) }
  }

  claim every entry in result {
    if entry is :waiting(cell, wait) { @waits_for(cell, wait) }
  }

  queued = @queue.pop() else return []
  prove (old self).all_edits() == @edits + edits_at(queued.event) + edits_in(@queue.commands)
  @timing.advance_to(queued.time)
  if @is_canceled(queued.event) {
    proof nobody_counts_on(self, queued.event)
  } else {
    @handle(queued.event)
  }

  @drop_canceled()
  var entries = replace(edit @entries, [])
  if @next_time() == @timing.now { return entries }
  for (cell, wait) in @reported_waits.end_tick(@cluster.nodes) {
    entries.push(:waiting(cell, wait))
  }

  entries
}

// Otherwise a run would seem to go on until a lost calculation or a canceled patience was due.
fn Simulation.drop_canceled(edit self) {
  proved require @is_on_track()
  claim @is_on_track() and @all_edits() == (old self).all_edits()

  while @queue.peek() is some(next) and @is_canceled(next.event) {
    proof nobody_counts_on(self, next.event)
    _ = @queue.pop()
  }
}

// Whether the cell reflects every edit so far. Only the simulation can know this, and no node does.
pub fn Simulation.is_up_to_date(self, cell: CellId) -> Bool {
  proved require @is_on_track()
  claim result == @is_final(cell)

  proof shown_fits_edits(self, cell)
  shown = @cluster.nodes[cell].shown() else return false
  shown.label.entries().all(((source, version)) => version == @edit_counts[source])
}

pub fn Simulation.is_down(self, cell: CellId) -> Bool { @placement.is_down(cell) }

fn Simulation.is_canceled(self, event: Event) -> Bool {
  match event {
    :calculation_done(cell, crash_count) => crash_count != @crash_counts[cell]
    :patience_over(cell, crash_count, release) =>
      crash_count != @crash_counts[cell] or @cluster.nodes[cell].last_release() != release
    :start(_) | :command(_) | :arrival(_) => false
  }
}

fn Simulation.handle(edit self, event: Event) {
  proved require is_possible(event, @cluster)
  proved require @is_on_track_but_for(task_of(event))
  claim @is_on_track() and @edits == old @edits + edits_at(event)

  match event {
    :start(cell) => @perform(cell, @cluster.start(cell))
    :command(command) => @obey(command)
    :arrival(envelope) => @deliver(envelope)
    :calculation_done(cell, _) => @perform(cell, @cluster.finish_calculation(cell))
    :patience_over(cell, _, _) => @perform(cell, @cluster.lose_patience(cell))
  }
}

fn Simulation.obey(edit self, command: Command) {
  proved require @is_on_track()
  claim @is_on_track() and @edits == old @edits + edits_of(command)

  match command {
    :set(change) => @make_edit(change)
    :delay(change) => @timing.change_delay(change)
    :crash(worker) => @crash(worker)
    :restart(worker) => @restart(worker)
    :move(cell, worker) => @move(cell, worker)
  }
}

fn Simulation.make_edit(edit self, change: Edit) {
  proved require @is_on_track()
  claim @is_on_track() and @edits == old @edits + [change]

  proof one_more_edit(@edits, change)
  proof one_more_edit(@cluster.edits, change)
  @edits = proof_only(@edits + [change])
  @edit_counts[change.source] += 1
  if not @is_down(change.source) { return @apply_edit(change) }
  @held_edits.add(change)
  @entries.push(:held(change))
}

fn Simulation.apply_edit(edit self, change: Edit) {
  proved require @has_queued_all_but(none)
  claim @has_queued_all_but(none) and identical(@cluster.ledger.down, old @cluster.ledger.down)
  claim @cluster.edits == old @cluster.edits + [change]
  claim every id in 0..@notebook.cells.size { id == change.source or @leaves_alone(old self, id) }

  @perform(change.source, @cluster.set(change))
}

fn Simulation.deliver(edit self, envelope: Envelope) {
  proved require @cluster.could_carry(envelope)
  proved require @is_on_track_but_for(Task.arrival(envelope))
  claim @is_on_track()

  if @is_down(envelope.to) {
    @cluster.lose(envelope)
    return @entries.push(:lost(envelope))
  }

  @perform(envelope.to, @cluster.deliver(envelope))
}

fn Simulation.perform(edit self, cell: CellId, actions: [Action]) {
  proved require @cluster.could_tell(cell, actions)
  proved require every task: Task {
    if @cluster.ledger.owes(task) { @is_queued(task) or asks_for(cell, actions, task) }
  }

  claim @has_queued_all_but(none)

  @reported_waits.touch(cell)
  for done, action in actions {
    invariant @queue.has_all_of(old @queue)
    invariant every task: Task {
      if asks_for(cell, actions[..done], task) { @is_queued(task) }
    }

    match action {
      :show(notice, cause) => @entries.push(:shown(cell, notice, cause))
      :send(to, message) => @send(Envelope { from: cell, to, message })
      :calculate => @start_calculation(cell)
      :start_patience(release, patience) => {
        end = @timing.end_of(patience)
        @queue.push(end, :patience_over(cell, @crash_counts[cell], release))
      }
      :release(version, without) => @entries.push(:released(cell, version, without))
    }
  }
}

fn Simulation.send(edit self, envelope: Envelope) {
  proved require @cluster.could_carry(envelope)

  link = Link { from: @placement.worker_of(envelope.from), to: @placement.worker_of(envelope.to) }
  arrival = @timing.next_arrival(link)
  @entries.push(:sent(envelope, arrival))
  @queue.push(arrival, :arrival(envelope))
}

fn Simulation.start_calculation(edit self, cell: CellId) {
  :formula(_, duration) = @notebook.cells[cell].content else panic("a source doesn't calculate")
  until = @timing.now + duration
  if duration > 0 { @entries.push(:calculating(cell, until)) }
  @queue.push(until, :calculation_done(cell, @crash_counts[cell]))
}
