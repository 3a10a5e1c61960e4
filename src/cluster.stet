// All of a notebook's nodes together. This only passes each event to its node. It's here to carry
// the claims about the nodes as a whole, which hold whatever order the events come in.
part lemmas/pacing, lemmas/progress, lemmas/soundness

import ./cell { shows_last_sent }
import ./label { CellId, Label, Version }
import ./node { Action, Message, Node, calculates, releases, sends, starts_patience, tells }
import ./notebook { Edit, Notebook }
import ./notice { Notice, no_newer_is_transitive }
import ./outcome { Outcome }
import ./single_machine {
  are_followed_by, is_latest, history, is_right, result_is_right, source_is_right, stays_right,
}
import ./watching { Watching }

pub data Envelope { from: CellId, to: CellId, message: Message }

// Something that the nodes count on their host to do, at any time and in any order.
pub type Task =
  | start(CellId)
  | arrival(Envelope)
  | calculation(CellId)
  | patience(CellId, release: Version)

// The tasks that are owed, and the cells that are down. Only proofs see it.
pub spec data Ledger { tasks: [Task], down: SpecSet<CellId> }

pub type Cluster {
  pub readonly ledger: ProofOnly<Ledger>,
  pub readonly nodes: List<Node>,
  pub readonly notebook: ProofOnly<Notebook>,
  // Those that have reached their sources.
  pub readonly edits: ProofOnly<List<Edit>> = proof_only([]),
}
  claim @nodes.size == @notebook.cells.size
  claim is_sound(@notebook, @edits, @nodes)
  claim is_on_course(@nodes, @ledger)
  claim are_confirmations_true(@nodes)
  // A source that's up and deferring is always running out of patience, and no other cell is.
  claim every cell: CellId, release: Version {
    if @ledger.owes(:patience(cell, release)) { @nodes.get(cell)?.awaited_release() == release }
  }
  claim every cell in 0..@nodes.size {
    if @nodes[cell].awaited_release() is some(release) {
      @ledger.down.has(cell) or @ledger.owes(:patience(cell, release))
    }
  }
  // Unless its patience has run out, a source releases nothing until each watcher has shown its
  // previous release.
  claim every method except [lose_patience] {
    every id in 0..@nodes.size {
      if (old @nodes)[id].source() is some(was) and @nodes[id].source()?.released != was.released {
        every watcher in was.watchers { has_seen(old @nodes, watcher, id, was.released.version) }
      }
    }
  }
  claim every method except [crash, restart] { identical(@ledger.down, old @ledger.down) }
  claim every method { identical(@notebook, old @notebook) }
  claim every method except [set] { identical(@edits, old @edits) }
  // A message can arrive at any later time, and more than once.
  claim every method {
    every from: CellId, notice: Notice {
      if (old self).could_send(from, notice) { @could_send(from, notice) }
    }
  }
  claim every method { has_seen_as_much(@nodes, old @nodes) }

pub fn Cluster.new(notebook: Notebook, watching: Watching) -> Cluster {
  claim identical(result.notebook, notebook) and result.edits.size == 0
  claim every cell: CellId { not result.ledger.down.has(cell) }
  claim every task in result.ledger.tasks { task is :start(cell) and cell < notebook.cells.size }

  nodes = List.filled_by(notebook.cells.size, id => Node(id, notebook.cells[id], watching))
  spec ledger = Ledger { tasks: nodes.map(node => Task.start(node.id)), down: SpecSet<CellId>() }

  Cluster { nodes, notebook: proof_only(notebook), ledger: proof_only(ledger) }
}

pub fn Cluster.start(edit self, cell: CellId) -> List<Action> {
  claim @could_tell(cell, result)
  claim @ledger.follows(old @ledger, Task.start(cell), cell, result)

  actions = @nodes[cell].start()
  proof stays_sound(old self, @edits, @nodes, cell, actions)
  proof stays_paced(old self, @nodes, cell)
  @ledger = proof_only(@ledger.after(Task.start(cell), cell, actions))
  proof stays_on_course(old self, @nodes, @ledger, Task.start(cell), cell, actions)
  actions
}

pub fn Cluster.finish_calculation(edit self, cell: CellId) -> List<Action> {
  claim @could_tell(cell, result)
  claim @ledger.follows(old @ledger, Task.calculation(cell), cell, result)

  actions = @nodes[cell].finish_calculation()
  proof stays_sound(old self, @edits, @nodes, cell, actions)
  proof stays_paced(old self, @nodes, cell)
  @ledger = proof_only(@ledger.after(Task.calculation(cell), cell, actions))
  proof stays_on_course(old self, @nodes, @ledger, Task.calculation(cell), cell, actions)
  actions
}

pub fn Cluster.lose_patience(edit self, cell: CellId) -> List<Action> {
  claim @could_tell(cell, result) and releases(result)
  claim @ledger.follows(old @ledger, none, cell, result)

  actions = @nodes[cell].lose_patience()
  proof stays_sound(old self, @edits, @nodes, cell, actions)
  @ledger = proof_only(@ledger.after(none, cell, actions))
  proof stays_on_course(old self, @nodes, @ledger, none, cell, actions)
  actions
}

pub fn Cluster.deliver(edit self, envelope: Envelope) -> List<Action> {
  proved require @could_carry(envelope)
  claim @could_tell(envelope.to, result)
  claim @ledger.follows(old @ledger, Task.arrival(envelope), envelope.to, result)

  actions = @nodes[envelope.to].receive(envelope.from, envelope.message)
  proof stays_sound(old self, @edits, @nodes, envelope.to, actions)
  proof stays_paced(old self, @nodes, envelope.to)
  @ledger = proof_only(@ledger.after(Task.arrival(envelope), envelope.to, actions))
  proof stays_on_course(old self, @nodes, @ledger, Task.arrival(envelope), envelope.to, actions)
  actions
}

// A message may be dropped only if it's for a cell that's down.
pub fn Cluster.lose(edit self, envelope: Envelope) {
  proved require @ledger.down.has(envelope.to)
  claim @ledger.follows(old @ledger, Task.arrival(envelope), envelope.to, [])

  @ledger = proof_only(@ledger.after(Task.arrival(envelope), envelope.to, []))
}

pub fn Cluster.set(edit self, change: Edit) -> List<Action> {
  claim @could_tell(change.source, result)
  claim @edits == old @edits + [change]
  claim @ledger.follows(old @ledger, none, change.source, result)

  actions = @nodes[change.source].set(change.number)
  @edits = proof_only(@edits + [change])
  proof stays_sound(old self, @edits, @nodes, change.source, actions)
  proof stays_paced(old self, @nodes, change.source)
  @ledger = proof_only(@ledger.after(none, change.source, actions))
  proof stays_on_course(old self, @nodes, @ledger, none, change.source, actions)
  actions
}

pub fn Cluster.crash(edit self, cell: CellId) {
  claim @ledger.follows(old @ledger, Task.calculation(cell), cell, [])
  claim identical(@ledger.down, (old @ledger).down.with_key(cell))

  @nodes[cell].crash()
  proof stays_paced(old self, @nodes, cell)
  @ledger = proof_only(
    Ledger { ..@ledger, down: @ledger.down.with_key(cell) }.after(Task.calculation(cell), cell, [])
  )
  proof stays_on_course(old self, @nodes, @ledger, Task.calculation(cell), cell, [])
}

pub fn Cluster.restart(edit self, cell: CellId) -> List<Action> {
  claim @could_tell(cell, result)
  claim @ledger.follows(old @ledger, none, cell, result)
  claim identical(@ledger.down, (old @ledger).down.without(cell))

  actions = @nodes[cell].restart()
  proof stays_sound(old self, @edits, @nodes, cell, actions)
  proof stays_paced(old self, @nodes, cell)
  @ledger =
    proof_only(Ledger { ..@ledger, down: @ledger.down.without(cell) }.after(none, cell, actions))
  proof stays_on_course(old self, @nodes, @ledger, none, cell, actions)
  actions
}

pub spec fn Cluster.could_send(self, from: CellId, notice: Notice) -> Bool {
  is_genuine(@notebook, @edits, @nodes, from, notice)
}

pub spec fn Cluster.could_carry(self, envelope: Envelope) -> Bool {
  match envelope.message {
    :notice(notice) => @could_send(envelope.from, notice)
    :seen(version) => has_seen(@nodes, envelope.from, envelope.to, version)
    :resend | :confirm => true
  }
}

pub spec fn Cluster.could_tell(self, from: CellId, actions: [Action]) -> Bool {
  (every notice: Notice {
    if tells(actions, notice) { @could_send(from, notice) }
  })
    and every action in actions {
      if action is :send(source, :seen(version)) { has_seen(@nodes, from, source, version) }
    }
}

// The watcher has shown that version of the source, or a later one.
pub spec fn has_seen(nodes: [Node], watcher: CellId, source: CellId, version: Version) -> Bool {
  nodes.get(watcher) is some(node) and node.has_reached(source, version)
}

pub spec fn has_seen_as_much(nodes: [Node], before: [Node]) -> Bool {
  every watcher: CellId, source: CellId, version: Version {
    if has_seen(before, watcher, source, version) { has_seen(nodes, watcher, source, version) }
  }
}

pub spec fn Ledger.owes(self, task: Task) -> Bool {
  any owed in @tasks { identical(owed, task) }
}

// The cell's actions ask for the task.
pub spec fn asks_for(cell: CellId, actions: [Action], task: Task) -> Bool {
  match task {
    :start(_) => false
    :arrival(envelope) => envelope.from == cell and sends(actions, envelope.to, envelope.message)
    :calculation(id) => id == cell and calculates(actions)
    :patience(id, release) => id == cell and starts_patience(actions, release)
  }
}

// A release or a crash cancels a source's patience.
pub spec fn Ledger.cancels(self, cell: CellId, actions: [Action], task: Task) -> Bool {
  task is :patience(id, _) and id == cell and (releases(actions) or @down.has(cell))
}

// What's owed is what was owed before and wasn't just done or canceled, and what the actions ask
// for.
pub spec fn Ledger.follows(
  self,
  before: Ledger,
  done: Task?,
  cell: CellId,
  actions: [Action],
) -> Bool {
  every task: Task {
    @owes(task)
      == ((before.owes(task) and not identical(done, task) and not @cancels(cell, actions, task))
        or asks_for(cell, actions, task))
  }
}

// The notice is right for that cell, and no newer than what the cell now shows.
pub spec fn is_genuine(
  notebook: Notebook,
  edits: [Edit],
  nodes: [Node],
  from: CellId,
  notice: Notice,
) -> Bool {
  is_right(notebook, edits, from, notice)
    and nodes.get(from) is some(node)
    and node.shown() is some(shown)
    and notice.is_no_newer_than(shown)
}

// No task is owed, and no cell is down.
pub spec fn Cluster.is_quiet(self) -> Bool {
  @ledger.tasks.size == 0 and every id in 0..@nodes.size { not @ledger.down.has(id) }
}
