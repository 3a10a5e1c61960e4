// Runs a scenario's nodes on a simulated clock and network, and records what they do.
import ./inbox { Need }
import ./network { Network }
import ./node { Action, Cause, Message, Node }
import ./notebook { Notebook }
import ./notice { CellId, Notice }
import ./scenario { Command, Link, Scenario }

// Wider than Ticks, so that a long chain of the longest delays can't overflow it.
pub type Time = i128

pub data Envelope { from: CellId, to: CellId, message: Message }

// Something that happened.
pub type Entry =
  | shown(CellId, Notice, Cause)
  | calculating(CellId, until: Time)
  | waiting(CellId, List<Need>)
  | sent(Envelope, arrival: Time)

type Event = start(CellId) | command(Command) | arrival(Envelope) | calculation_done(CellId)

// Events that are due at the same time happen in the order that they were queued.
type Queued { time: Time, order: Size, event: Event }

fn is_earlier(a: Queued, b: Queued) -> Bool { (a.time, a.order) < (b.time, b.order) }

pub type Simulation {
  pub readonly notebook: Notebook,
  pub readonly nodes: List<Node>,
  pub readonly now: Time = 0,
  network: Network,
  queue: Heap<Queued> = Heap(),
  queued_count: Size = 0,
  edit_counts: List<Size>,           // For each cell.
  reported_needs: List<List<Need>>,  // For each cell.
  touched: Set<CellId> = Set(),      // The cells that have had an event in this tick.
  entries: List<Entry> = [],         // What has happened in this tick.
}

pub fn Simulation.new(scenario: Scenario, seed: Int) -> Simulation {
  cells = scenario.notebook.cells
  var simulation = Simulation {
    notebook: scenario.notebook,
    nodes: List.filled_by(cells.size, id => Node(id, cells[id])),
    network: Network(seed),
    edit_counts: List.filled(cells.size, 0),
    reported_needs: List.filled(cells.size, []),
  }

  for change in scenario.first_delays { simulation.network.change(change) }
  for id in 0..cells.size { simulation.enqueue(0, :start(id)) }
  for scheduled in scenario.schedule {
    simulation.enqueue(scheduled.time, :command(scheduled.command))
  }

  simulation
}

// None once nothing is left to happen.
pub fn Simulation.next_time(self) -> Time? { @queue.peek()?.time }

// Runs all the events of the next tick that has any, and returns what happened.
pub fn Simulation.run_tick(edit self) -> List<Entry> {
  @now = @next_time() else return []
  while @next_time() == @now and @queue.pop(is_earlier) is some(queued) { @handle(queued.event) }
  @report_needs()
  replace(edit @entries, [])
}

// Whether the cell reflects every edit so far. Only the simulation can know this, and no node does.
pub fn Simulation.is_up_to_date(self, cell: CellId) -> Bool {
  shown = @nodes[cell].shown() else return false
  shown.versions.all((source, version) => version == @edit_counts[source])
}

fn Simulation.enqueue(edit self, time: Time, take event: Event) {
  @queue.push(Queued { time, order: @queued_count, event }, is_earlier)
  @queued_count += 1
}

fn Simulation.handle(edit self, event: Event) {
  match event {
    :start(cell) => @perform(cell, @nodes[cell].start())
    :command(command) => @obey(command)
    :arrival(envelope) => @deliver(envelope)
    :calculation_done(cell) => @perform(cell, @nodes[cell].finish_calculation())
  }
}

fn Simulation.obey(edit self, command: Command) {
  match command {
    :set(source, number) => @edit_source(source, number)
    :delay(change) => @network.change(change)
  }
}

fn Simulation.edit_source(edit self, source: CellId, number: Int) {
  @edit_counts[source] += 1
  @perform(source, @nodes[source].set(number))
}

fn Simulation.deliver(edit self, envelope: Envelope) {
  @perform(envelope.to, @nodes[envelope.to].receive(envelope.from, envelope.message))
}

fn Simulation.perform(edit self, cell: CellId, actions: [Action]) {
  @touched.add(cell)
  for action in actions {
    match action {
      :show(notice, cause) => @entries.push(:shown(cell, notice, cause))
      :send(to, message) => @send(Envelope { from: cell, to, message })
      :calculate => @start_calculation(cell)
    }
  }
}

fn Simulation.send(edit self, envelope: Envelope) {
  link = Link {
    from: @notebook.cells[envelope.from].worker,
    to: @notebook.cells[envelope.to].worker,
  }

  arrival = @now + @network.next_delay(link)
  @entries.push(:sent(envelope, arrival))
  @enqueue(arrival, :arrival(envelope))
}

fn Simulation.start_calculation(edit self, cell: CellId) {
  :formula(_, duration) = @notebook.cells[cell].content else panic("a source doesn't calculate")
  until = @now + duration
  if duration > 0 { @entries.push(:calculating(cell, until)) }
  @enqueue(until, :calculation_done(cell))
}

// This comes at the end of a tick, since a wait that began and ended within one isn't worth a line.
fn Simulation.report_needs(edit self) {
  for cell in replace(edit @touched, Set()).keys().sorted() {
    needs = @nodes[cell].needs()
    if not needs.is_empty() and needs != @reported_needs[cell] {
      @entries.push(:waiting(cell, needs))
    }

    @reported_needs[cell] = needs
  }
}
