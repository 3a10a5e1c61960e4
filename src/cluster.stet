// All of a notebook's nodes together. This only passes each event to its node. It's here to carry
// the claims about the nodes as a whole, which hold whatever order the events come in.
part lemmas/soundness

import ./cell { Outcome }
import ./node { Action, Message, Node, tells }
import ./notebook { Edit, Notebook }
import ./notice { CellId, Notice, no_newer_is_transitive }
import ./single_machine {
  are_followed_by, history, is_right, one_more_edit, result_is_right, source_is_right, stays_right,
}

pub data Envelope { from: CellId, to: CellId, message: Message }

pub type Cluster {
  pub readonly nodes: List<Node>,
  pub readonly notebook: ProofOnly<Notebook>,
  // Those that have reached their sources.
  pub readonly edits: ProofOnly<List<Edit>> = proof_only([]),
}
  claim @nodes.size == @notebook.cells.size
  claim is_sound(@notebook, @edits, @nodes)
  claim every method { identical(@notebook, old @notebook) }
  claim every method except [set] { identical(@edits, old @edits) }
  // A message can arrive at any later time, and more than once.
  claim every method {
    every from: CellId {
      every notice: Notice {
        if (old self).could_send(from, notice) { @could_send(from, notice) }
      }
    }
  }

pub spec fn Cluster.could_send(self, from: CellId, notice: Notice) -> Bool {
  is_genuine(@notebook, @edits, @nodes, from, notice)
}

pub spec fn Cluster.could_carry(self, envelope: Envelope) -> Bool {
  if envelope.message is :notice(notice) { @could_send(envelope.from, notice) }
}

pub spec fn Cluster.could_tell(self, from: CellId, actions: [Action]) -> Bool {
  every notice: Notice {
    if tells(actions, notice) { @could_send(from, notice) }
  }
}

pub fn Cluster.new(notebook: Notebook) -> Cluster {
  claim identical(result.notebook, notebook) and result.edits.size == 0

  nodes = List.filled_by(notebook.cells.size, id => Node(id, notebook.cells[id]))
  Cluster { nodes, notebook: proof_only(notebook) }
}

pub fn Cluster.start(edit self, cell: CellId) -> List<Action> {
  claim @could_tell(cell, result)

  actions = @nodes[cell].start()
  proof stays_sound(old self, @edits, @nodes, cell, actions)
  actions
}

pub fn Cluster.finish_calculation(edit self, cell: CellId) -> List<Action> {
  claim @could_tell(cell, result)

  actions = @nodes[cell].finish_calculation()
  proof stays_sound(old self, @edits, @nodes, cell, actions)
  actions
}

pub fn Cluster.deliver(edit self, envelope: Envelope) -> List<Action> {
  proved require @could_carry(envelope)
  claim @could_tell(envelope.to, result)

  actions = @nodes[envelope.to].receive(envelope.from, envelope.message)
  proof stays_sound(old self, @edits, @nodes, envelope.to, actions)
  actions
}

pub fn Cluster.set(edit self, change: Edit) -> List<Action> {
  claim @could_tell(change.source, result)
  claim @edits == old @edits + [change]

  actions = @nodes[change.source].set(change.number)
  proof one_more_edit(@edits, change)
  @edits = proof_only(@edits + [change])
  proof stays_sound(old self, @edits, @nodes, change.source, actions)
  actions
}

pub fn Cluster.crash(edit self, cell: CellId) {
  @nodes[cell].crash()
  proof stays_sound(old self, @edits, @nodes, cell, [])
}

pub fn Cluster.restart(edit self, cell: CellId) -> List<Action> {
  claim @could_tell(cell, result)

  actions = @nodes[cell].restart()
  proof stays_sound(old self, @edits, @nodes, cell, actions)
  actions
}

// The notice is right for that cell, and no newer than what the cell now shows.
pub spec fn is_genuine(
  notebook: Notebook,
  edits: [Edit],
  nodes: [Node],
  from: CellId,
  notice: Notice,
) -> Bool {
  is_right(notebook, edits, from, notice)
    and nodes.get(from) is some(node)
    and node.shown() is some(shown)
    and notice.is_no_newer_than(shown)
}

// The node is that cell of the notebook. If it's a source, it has had all its edits.
spec fn is_node_of(notebook: Notebook, edits: [Edit], id: CellId, node: Node) -> Bool {
  notebook.cells.get(id) is some(definition)
    and node.is_built_from(id, definition)
    and if node.source() is some(source) {
      history(notebook, edits, id).size == source.version + 1
        and history(notebook, edits, id).last() == source.number
    }
}

spec fn is_sound(notebook: Notebook, edits: [Edit], nodes: [Node]) -> Bool {
  opaque
  every id in 0..nodes.size {
    nodes.size == notebook.cells.size
      and is_node_of(notebook, edits, id, nodes[id])
      and every from: CellId {
        every notice: Notice {
          if nodes[id].keeps(from, notice) { is_genuine(notebook, edits, nodes, from, notice) }
        }
      }
  }
}
