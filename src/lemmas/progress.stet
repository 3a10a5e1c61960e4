// Why a cluster catches up with its edits.
part of cluster

// Whatever is left undone anywhere, some task is owed for it, or a cell is down.
spec fn is_on_course(nodes: [Node], ledger: Ledger) -> Bool {
  opaque
  every id in 0..nodes.size {
    (ledger.down.has(id) or ledger.owes(:start(id)) or nodes[id].is_caught_up())
      and (not nodes[id].is_calculating() or ledger.owes(:calculation(id)))
      and every from in nodes[id].inputs { is_link_on_course(nodes, ledger, from, id) }
  }
}

// A cell has heard its input's newest notice, or else it's going to. If either end is down, its
// restart will repair the link.
spec fn is_link_on_course(nodes: [Node], ledger: Ledger, from: CellId, to: CellId) -> Bool {
  sender = nodes.get(from) else return false
  newest = sender.notice_for(to) else return true
  ledger.down.has(from)
    or ledger.down.has(to)
    or (sender.source() is not none and ledger.owes(:start(from)))
    or ledger.owes(:arrival(Envelope { from, to, message: :notice(newest) }))
    or ledger.owes(:arrival(Envelope { from: to, to: from, message: :resend }))
    or (nodes.get(to) is some(receiver) and receiver.has_heard(from, newest))
}

spec fn Ledger.after(self, done: Task?, cell: CellId, actions: [Action]) -> Ledger {
  opaque

  claim result.follows(self, done, cell, actions) and identical(result.down, @down)

  asked = actions.filter_map(action => task_for(cell, action))
  left = @tasks.filter(task => not identical(done, task) and not @cancels(cell, actions, task))
  Ledger { tasks: left + asked, down: @down }
}

spec fn task_for(cell: CellId, action: Action) -> Task? {
  match action {
    :show(_, _) | :release(_, _) => none
    :send(to, message) => Task.arrival(Envelope { from: cell, to, message })
    :calculate => Task.calculation(cell)
    :start_patience(release, _) => Task.patience(cell, release)
  }
}

// One node has had an event, which did the task `done` and gave these actions.
proof fn stays_on_course(
  before: Cluster,
  nodes: [Node],
  ledger: Ledger,
  done: Task?,
  id: CellId,
  actions: [Action],
) {
  require nodes.size == before.nodes.size
  require every other in 0..nodes.size {
    other == id or identical(nodes[other], before.nodes[other])
  }

  require ledger.follows(before.ledger, done, id, actions)
  require every other: CellId {
    other == id or ledger.down.has(other) == before.ledger.down.has(other)
  }

  require if nodes.get(id) is some(node) { does_its_part(before, node, ledger, done, id, actions) }
  require match done {
    none => true
    some(:start(cell)) | some(:calculation(cell)) | some(:patience(cell, _)) => cell == id
    some(:arrival(envelope)) => envelope.to == id
  }

  claim is_on_course(nodes, ledger)

  prove every to in 0..nodes.size {
    nodes[to].inputs == before.nodes[to].inputs
      and nodes[to].dependents == before.nodes[to].dependents
  }

  prove every to in 0..nodes.size, from in nodes[to].inputs {
    is_link_on_course(nodes, ledger, from, to)
  } by {
    prove from < nodes.size and from != to and nodes[from].dependents.has(to)
    prove is_link_on_course(before.nodes, before.ledger, from, to)
  }
}

// What the proof needs of a node's event. One that leaves the node down has next to nothing to do.
spec fn does_its_part(
  before: Cluster,
  node: Node,
  ledger: Ledger,
  done: Task?,
  id: CellId,
  actions: [Action],
) -> Bool {
  was = before.nodes.get(id) else return false
  if not node.is_same_cell_as(was) { return false }
  if node.is_calculating()
      and not calculates(actions)
      and (not was.is_calculating() or done is some(:calculation(_))) {
    return false
  }

  if ledger.down.has(id) { return true }
  announces = node.shown() is none or node.announces(actions)
  if before.ledger.down.has(id) {
    return node.is_caught_up()
      and announces
      and every input in node.inputs { sends(actions, input, :resend) }
  }

  (every to in node.dependents {
    node.updates(to, actions) or identical(node.notice_for(to), was.notice_for(to))
  })
    and node.has_heard_as_much_as(was)
    and (node.is_caught_up() or (identical(node, was) and done is not some(:start(_))))
    and match done {
      some(:start(_)) => announces or node.source() is none
      some(:arrival(envelope)) => match envelope.message {
        :notice(notice) => node.has_heard(envelope.from, notice)
        :resend => if node.notice_for(envelope.from) is some(notice) {
          sends(actions, envelope.from, :notice(notice))
        }
        :seen(_) | :confirm => true
      }
      some(:calculation(_)) | some(:patience(_, _)) | none => true
    }
}

// By induction on a cell's rank: its inputs show the latest versions, and it has heard them.
pub proof fn catches_up_when_quiet(cluster: Cluster, id: CellId) {
  require cluster.is_quiet(), id < cluster.nodes.size
  claim cluster.nodes[id].shown() is some(shown)
    and is_latest(cluster.notebook, cluster.edits, shown)
  decreases cluster.notebook.ranks[id]

  (notebook, node) = (cluster.notebook, cluster.nodes[id])
  prove is_node_of(notebook, cluster.edits, id, node)
  cell = node.cell() else return
  prove every from in node.inputs {
    from < cluster.nodes.size
      and cluster.nodes[from].shown() is some(shown)
      and is_latest(notebook, cluster.edits, shown)
  } by {
    catches_up_when_quiet(cluster, from)
  }

  prove every from in node.inputs {
    identical(cluster.nodes[from].notice_for(id), cluster.nodes[from].shown())
  }

  prove every a in 0..node.inputs.size, b in 0..node.inputs.size {
    a == b or node.inputs[a] != node.inputs[b]
  }

  sent = node.inputs.map(from => cluster.nodes.get(from)?.shown()
    else Notice { value: :overflow, label: Frozen.of(Label.of(id, 0)) })
  prove every position, from in node.inputs { cell.inbox.has_heard(position, sent[position]) } by {
    prove is_link_on_course(cluster.nodes, cluster.ledger, from, id)
  }

  prove every position in 0..sent.size, kept: Notice {
    if cell.keeps(position, kept) { kept.is_no_newer_than(sent[position]) }
  } by {
    prove node.keeps(node.inputs[position], kept)
  }

  prove every notice in sent { is_latest(notebook, cluster.edits, notice) }
  shows_last_sent(cell, sent)
}
