// Runs a scenario's nodes on a simulated clock and network, and records what they do.
import ./cluster { Cluster, Envelope, Task, asks_for, catches_up_when_quiet, shown_is_right }
import ./inbox { Need }
import ./network { Network }
import ./node { Action, Cause }
import ./notebook { Edit, Notebook, WorkerId }
import ./notice { CellId, Notice }
import ./scenario { Command, Link, Scenario }
import ./single_machine {
  are_followed_by, history, is_final, is_latest, is_right, latest_is_final, numbers_set,
  one_more_edit, stays_right,
}

// Wider than Ticks, so that a long chain of the longest delays can't overflow it.
pub type Time = i128

// Something that happened.
pub type Entry =
  | shown(CellId, Notice, Cause)
  | calculating(CellId, until: Time)
  | waiting(CellId, List<Need>)
  | sent(Envelope, arrival: Time)
  | lost(Envelope)
  | held(Edit)
  | crashed(WorkerId)
  | restarted(WorkerId)

pub data Machine {
  is_down: Bool = false,
  crash_count: Size = 0,
  held_edits: List<Edit> = [],  // Made while it was down. The editor keeps them until it's back.
}

type Event =
  | start(CellId)
  | command(Command)
  | arrival(Envelope)
  | calculation_done(CellId, crash_count: Size)

// Events that are due at the same time happen in the order that they were queued.
type Queued { time: Time, order: Size, event: Event }

fn is_earlier(a: Queued, b: Queued) -> Bool { (a.time, a.order) < (b.time, b.order) }

pub type Simulation {
  pub readonly notebook: Notebook,
  pub readonly cluster: Cluster,
  machines: List<Machine>,  // For each worker.
  pub readonly now: Time = 0,
  network: Network,
  queue: Heap<Queued> = Heap(),
  queued_count: Size = 0,
  edit_counts: List<Size>,           // For each cell.
  reported_needs: List<List<Need>>,  // For each cell.
  touched: Set<CellId> = Set(),      // The cells that have had an event in this tick.
  entries: List<Entry> = [],         // What has happened in this tick.
  // All so far, including those that are held.
  pub readonly edits: ProofOnly<List<Edit>> = proof_only([]),
}
  claim identical(@cluster.notebook, @notebook) and @machines.size == @notebook.workers.size
  claim every method except [machine_of] { identical(@notebook, old @notebook) }
  claim every queued in @queue.items() { is_possible(queued.event, @cluster) }
  claim every entry in @entries {
    if entry is :shown(cell, notice, _) { @cluster.could_send(cell, notice) }
  }

// A message that's on its way is one that its sender could have sent.
spec fn is_possible(event: Event, cluster: Cluster) -> Bool {
  if event is :arrival(envelope) { cluster.could_carry(envelope) }
}

pub fn Simulation.new(scenario: Scenario, seed: Int) -> Simulation {
  claim result.is_on_track()

  cells = scenario.notebook.cells
  var simulation = Simulation {
    notebook: scenario.notebook,
    cluster: Cluster(scenario.notebook),
    machines: List.filled(scenario.notebook.workers.size, Machine {}),
    network: Network(seed),
    edit_counts: List.filled(cells.size, 0),
    reported_needs: List.filled(cells.size, []),
  }

  for change in scenario.first_delays { simulation.network.change(change) }
  for id in 0..cells.size {
    invariant every started in 0..id { simulation.has_queued(:start(started)) }

    simulation.enqueue(0, :start(id))
  }

  for scheduled in scenario.schedule {
    invariant every started in 0..cells.size { simulation.has_queued(:start(started)) }

    simulation.enqueue(scheduled.time, :command(scheduled.command))
  }

  simulation
}

// None once nothing is left to happen.
pub fn Simulation.next_time(self) -> Time? { @queue.peek()?.time }

// Runs all the events of the next tick that has any, and returns what happened.
pub fn Simulation.run_tick(edit self) -> List<Entry> {
  proved require @is_on_track()
  claim @is_on_track()
  claim every entry in result {
    if entry is :shown(cell, notice, _) { is_right(@notebook, @cluster.edits, cell, notice) }
  }

  @now = @next_time() else return []
  while @next_time() == @now and @queue.pop(is_earlier) is some(queued) {
    invariant @is_on_track()

    if not @is_canceled(queued.event) { @handle(queued.event) }
  }

  // Otherwise a run would seem to go on until a lost calculation was due.
  while @queue.peek() is some(next) and @is_canceled(next.event) {
    invariant @is_on_track()

    @queue.pop(is_earlier)
  }

  @report_needs()
  replace(edit @entries, [])
}

// Whether the cell reflects every edit so far. Only the simulation can know this, and no node does.
pub fn Simulation.is_up_to_date(self, cell: CellId) -> Bool {
  proved require @is_on_track()
  claim result == @is_final(cell)

  proof shown_fits_edits(self, cell)
  shown = @cluster.nodes[cell].shown() else return false
  shown.versions.all((source, version) => version == @edit_counts[source])
}

pub fn Simulation.machine_of(self, cell: CellId) -> edit Machine {
  @machines[@notebook.cells[cell].worker]
}

fn Simulation.is_canceled(self, event: Event) -> Bool {
  event is :calculation_done(cell, crash_count) and crash_count != @machine_of(cell).crash_count
}

fn Simulation.enqueue(edit self, time: Time, take event: Event) {
  proved require is_possible(event, @cluster)
  claim @has_queued(event) and @keeps_queue_of(old self)

  @queue.push(Queued { time, order: @queued_count, event }, is_earlier)
  @queued_count += 1
}

fn Simulation.handle(edit self, event: Event) {
  proved require is_possible(event, @cluster)
  proved require @is_on_track_but_for(task_of(event))
  claim @is_on_track()

  match event {
    :start(cell) => @perform(cell, @cluster.start(cell))
    :command(command) => @obey(command)
    :arrival(envelope) => @deliver(envelope)
    :calculation_done(cell, _) => @perform(cell, @cluster.finish_calculation(cell))
  }
}

fn Simulation.obey(edit self, command: Command) {
  proved require @is_on_track()
  claim @is_on_track()

  match command {
    :set(source, number) => @make_edit(Edit { source, number })
    :delay(change) => @network.change(change)
    :crash(worker) => @crash(worker)
    :restart(worker) => @restart(worker)
  }
}

fn Simulation.make_edit(edit self, change: Edit) {
  proved require @is_on_track()
  claim @is_on_track() and @edits == old @edits + [change]

  proof one_more_edit(@edits, change)
  proof one_more_edit(@cluster.edits, change)
  proof one_more_edit(held_for(@notebook, @machines, change.source), change)
  @edits = proof_only(@edits + [change])
  @edit_counts[change.source] += 1
  edit machine = @machine_of(change.source)
  if not machine.is_down { return @apply_edit(change) }
  machine.held_edits.push(change)
  @entries.push(:held(change))
}

fn Simulation.apply_edit(edit self, change: Edit) {
  proved require @has_queued_all_but(none)
  claim @has_queued_all_but(none) and identical(@cluster.ledger.down, old @cluster.ledger.down)
  claim @cluster.edits == old @cluster.edits + [change]

  @perform(change.source, @cluster.set(change))
}

fn Simulation.crash(edit self, worker: WorkerId) {
  proved require @is_on_track()
  claim @is_on_track()

  @entries.push(:crashed(worker))
  @machines[worker].is_down = true
  @machines[worker].crash_count += 1
  for done, cell in @notebook.workers[worker].cells {
    invariant identical(@cluster.edits, old @cluster.edits)
    invariant every task: Task {
      if @cluster.ledger.owes(task) {
        (old @cluster).ledger.owes(task)
          and not (task is :calculation(id) and @notebook.workers[worker].cells[..done].has(id))
      }
    }

    invariant every id: CellId {
      @cluster.ledger.down.has(id)
        == ((old @cluster).ledger.down.has(id) or @notebook.workers[worker].cells[..done].has(id))
    }

    @cluster.crash(cell)
    @reported_needs[cell] = []
  }
}

fn Simulation.restart(edit self, worker: WorkerId) {
  proved require @is_on_track()
  claim @is_on_track()

  @entries.push(:restarted(worker))
  @machines[worker].is_down = false
  for done, cell in copy @notebook.workers[worker].cells {
    invariant @has_queued_all_but(none) and identical(@cluster.edits, old @cluster.edits)
    invariant every id: CellId {
      @cluster.ledger.down.has(id)
        == ((old @cluster).ledger.down.has(id)
          and not @notebook.workers[worker].cells[..done].has(id))
    }

    @perform(cell, @cluster.restart(cell))
  }

  held = replace(edit @machines[worker].held_edits, [])
  for done, change in held {
    invariant @has_queued_all_but(none) and @knows_who_is_down()
    invariant @cluster.edits == old @cluster.edits + held[..done]

    @apply_edit(change)
  }

  prove every source: CellId {
    numbers_set(@cluster.edits, source)
      == numbers_set(old @cluster.edits, source) + numbers_set(held, source)
  }

  prove every source: CellId {
    @notebook.cells.get(source)?.worker == worker or numbers_set(held, source).size == 0
  }
}

fn Simulation.deliver(edit self, envelope: Envelope) {
  proved require @cluster.could_carry(envelope)
  proved require @is_on_track_but_for(Task.arrival(envelope))
  claim @is_on_track()

  if @machine_of(envelope.to).is_down {
    @cluster.lose(envelope)
    return @entries.push(:lost(envelope))
  }

  @perform(envelope.to, @cluster.deliver(envelope))
}

fn Simulation.perform(edit self, cell: CellId, actions: [Action]) {
  proved require @cluster.could_tell(cell, actions)
  proved require every task: Task {
    if @cluster.ledger.owes(task) { @is_queued(task) or asks_for(cell, actions, task) }
  }

  claim @has_queued_all_but(none)

  @touched.add(cell)
  for done, action in actions {
    invariant identical(@cluster, old @cluster)
      and identical(@machines, old @machines)
      and identical(@notebook, old @notebook)
    invariant @keeps_queue_of(old self)
    invariant every task: Task {
      if asks_for(cell, actions[..done], task) { @is_queued(task) }
    }

    match action {
      :show(notice, cause) => @entries.push(:shown(cell, notice, cause))
      :send(to, message) => @send(Envelope { from: cell, to, message })
      :calculate => @start_calculation(cell)
    }
  }
}

fn Simulation.send(edit self, envelope: Envelope) {
  proved require @cluster.could_carry(envelope)

  link = Link {
    from: @notebook.cells[envelope.from].worker,
    to: @notebook.cells[envelope.to].worker,
  }

  arrival = @now + @network.next_delay(link)
  @entries.push(:sent(envelope, arrival))
  @enqueue(arrival, :arrival(envelope))
}

fn Simulation.start_calculation(edit self, cell: CellId) {
  :formula(_, duration) = @notebook.cells[cell].content else panic("a source doesn't calculate")
  until = @now + duration
  if duration > 0 { @entries.push(:calculating(cell, until)) }
  @enqueue(until, :calculation_done(cell, @machine_of(cell).crash_count))
}

// This comes at the end of a tick, since a wait that began and ended within one isn't worth a line.
fn Simulation.report_needs(edit self) {
  proved require @is_on_track()
  claim @is_on_track()

  for cell in replace(edit @touched, Set()).keys().sorted() {
    if @machine_of(cell).is_down { continue }
    needs = @cluster.nodes[cell].needs()
    if not needs.is_empty() and needs != @reported_needs[cell] {
      @entries.push(:waiting(cell, needs))
    }

    @reported_needs[cell] = needs
  }
}

// This holds between events. It isn't a claim of the type, since it's broken while one is handled.
pub spec fn Simulation.is_on_track(self) -> Bool { @is_on_track_but_for(none) }

spec fn Simulation.is_on_track_but_for(self, current: Task?) -> Bool {
  @has_queued_all_but(current)
    and @knows_who_is_down()
    and are_counted(@edits, @edit_counts)
    and are_held_while_down(@notebook, @machines)
    and are_applied_or_held(@notebook, @machines, @edits, @cluster.edits)
}

spec fn are_counted(edits: [Edit], counts: [Size]) -> Bool {
  every source in 0..counts.size { counts[source] == numbers_set(edits, source).size }
}

// A machine holds edits only while it's down, and only for its own cells.
spec fn are_held_while_down(notebook: Notebook, machines: [Machine]) -> Bool {
  every worker, machine in machines {
    (machine.is_down or machine.held_edits.size == 0)
      and every change in machine.held_edits { notebook.cells.get(change.source)?.worker == worker }
  }
}

// No edit is lost, repeated or put out of order.
spec fn are_applied_or_held(
  notebook: Notebook,
  machines: [Machine],
  made: [Edit],
  applied: [Edit],
) -> Bool {
  every source: CellId {
    numbers_set(made, source)
      == numbers_set(applied, source) + numbers_set(held_for(notebook, machines, source), source)
  }
}

spec fn held_for(notebook: Notebook, machines: [Machine], source: CellId) -> [Edit] {
  if machine_at(notebook, machines, source) is some(machine) { machine.held_edits } else { [] }
}

// Each task that the nodes count on is in the queue, unless it's the one that's being done.
spec fn Simulation.has_queued_all_but(self, current: Task?) -> Bool {
  every task: Task {
    if @cluster.ledger.owes(task) { @is_queued(task) or identical(current, task) }
  }
}

spec fn Simulation.is_queued(self, task: Task) -> Bool {
  @has_queued(event_for(task, @notebook, @machines))
}

spec fn event_for(task: Task, notebook: Notebook, machines: [Machine]) -> Event {
  match task {
    :start(cell) => :start(cell)
    :arrival(envelope) => :arrival(envelope)
    :calculation(cell) =>
      :calculation_done(cell, machine_at(notebook, machines, cell)?.crash_count else 0)
  }
}

spec fn task_of(event: Event) -> Task? {
  match event {
    :start(cell) => Task.start(cell)
    :command(_) => none
    :arrival(envelope) => Task.arrival(envelope)
    :calculation_done(cell, _) => Task.calculation(cell)
  }
}

spec fn Simulation.has_queued(self, event: Event) -> Bool { has_event(@queue.items(), event) }

spec fn has_event(queue: [Queued], event: Event) -> Bool {
  any queued in queue { identical(queued.event, event) }
}

spec fn Simulation.keeps_queue_of(self, before: Simulation) -> Bool {
  every event: Event {
    if before.has_queued(event) { @has_queued(event) }
  }
}

spec fn machine_at(notebook: Notebook, machines: [Machine], cell: CellId) -> Machine? {
  machines.get((try notebook.cells.get(cell)).worker)
}

spec fn Simulation.knows_who_is_down(self) -> Bool {
  every cell in 0..@notebook.cells.size {
    machine_at(@notebook, @machines, cell) is some(machine)
      and machine.is_down == @cluster.ledger.down.has(cell)
  }
}

// Nothing is left to happen, and every worker is up.
pub spec fn Simulation.has_settled(self) -> Bool {
  @next_time() is none and every machine in @machines { not machine.is_down }
}

// The cell reflects every edit so far, and has the value that a single machine has after them.
pub spec fn Simulation.is_final(self, cell: CellId) -> Bool {
  @cluster.nodes.get(cell) is some(node)
    and node.shown() is some(shown)
    and is_final(@notebook, @edits, cell, shown)
}

pub proof fn settles_as_one_machine_would(simulation: Simulation) {
  require simulation.is_on_track(), simulation.has_settled()
  claim every cell in 0..simulation.notebook.cells.size { simulation.is_final(cell) }

  prove every task in simulation.cluster.ledger.tasks {
    simulation.cluster.ledger.owes(task) and simulation.is_queued(task)
  }

  prove every source: CellId {
    numbers_set(simulation.edits, source) == numbers_set(simulation.cluster.edits, source)
  }

  prove every cell in 0..simulation.notebook.cells.size { simulation.is_final(cell) } by {
    catches_up_when_quiet(simulation.cluster, cell)
    shown_fits_edits(simulation, cell)
  }
}

// What's right for the edits that have been applied is right for all that have been made.
proof fn shown_fits_edits(simulation: Simulation, cell: CellId) {
  require simulation.is_on_track()
  claim if simulation.cluster.nodes.get(cell) is some(node) and node.shown() is some(shown) {
    (every source, _ in shown.versions {
      history(simulation.notebook, simulation.edits, source).size
        == numbers_set(simulation.edits, source).size + 1
    }) and is_latest(simulation.notebook, simulation.edits, shown) == simulation.is_final(cell)
  }

  (notebook, edits) = (simulation.notebook, simulation.edits)
  shown = simulation.cluster.nodes.get(cell)?.shown() else return
  shown_is_right(simulation.cluster, cell)
  prove are_followed_by(simulation.cluster.edits, edits)
  stays_right(notebook, simulation.cluster.edits, edits, cell, shown)
  if is_latest(notebook, edits, shown) { latest_is_final(notebook, edits, cell, shown) }
}
