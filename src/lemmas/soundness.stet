// Why every notice in a cluster is right.
part of cluster

// The node is that cell of the notebook. If it's a source, it has had all its edits.
spec fn is_node_of(notebook: Notebook, edits: [Edit], id: CellId, node: Node) -> Bool {
  notebook.cells.get(id) is some(definition)
    and node.is_built_from(id, definition)
    and if node.source() is some(source) {
      history(notebook, edits, id).size == source.newest.version + 1
        and history(notebook, edits, id).last() == source.newest.number
        and history(notebook, edits, id).get(source.released.version) == source.released.number
    }
}

spec fn is_sound(notebook: Notebook, edits: [Edit], nodes: [Node]) -> Bool {
  opaque
  every id in 0..nodes.size {
    nodes.size == notebook.cells.size
      and is_node_of(notebook, edits, id, nodes[id])
      and every from: CellId, notice: Notice {
        if nodes[id].keeps(from, notice) { is_genuine(notebook, edits, nodes, from, notice) }
      }
  }
}

pub proof fn shown_is_right(cluster: Cluster, id: CellId) {
  require id < cluster.nodes.size
  claim if cluster.nodes[id].shown() is some(shown) {
    is_right(cluster.notebook, cluster.edits, id, shown)
  }

  if cluster.nodes[id].shown() is some(shown) {
    node_is_right(cluster.notebook, cluster.edits, id, cluster.nodes[id], shown)
  }
}

// A node that keeps only right notices shows a right one, and its calculation will give a right
// one.
proof fn node_is_right(notebook: Notebook, edits: [Edit], id: CellId, node: Node, notice: Notice) {
  require is_node_of(notebook, edits, id, node)
  require every from: CellId, kept: Notice {
    if node.keeps(from, kept) { is_right(notebook, edits, from, kept) }
  }

  require node.shows(notice) or node.has_released(notice) or node.would_calculate(notice)
  claim is_right(notebook, edits, id, notice)

  cell = node.cell() else return source_is_right(notebook, edits, id, notice)
  inputs = if node.shows(notice) { cell.shown?.inputs else [] } else { cell.calculating else [] }
  prove inputs.size == node.inputs.size
  prove every position, input in node.inputs {
    cell.keeps(position, inputs[position]) and node.keeps(input, inputs[position])
  }

  result_is_right(notebook, edits, id, Outcome { notice, inputs })
}

// One node has had an event, which gave these actions.
proof fn stays_sound(before: Cluster, edits: [Edit], nodes: [Node], id: CellId, actions: [Action]) {
  require id < nodes.size, nodes.size == before.nodes.size
  require every other in 0..nodes.size {
    other == id or identical(nodes[other], before.nodes[other])
  }

  require nodes[id].is_same_cell_as(before.nodes[id]), nodes[id].is_no_older_than(before.nodes[id])
  require (identical(edits, before.edits)
      and identical(nodes[id].source()?.newest, before.nodes[id].source()?.newest))
    or (edits.last() is some(change)
      and edits == before.edits + [change]
      and change.source == id
      and before.nodes[id].source() is some(was)
      and nodes[id].source() is some(now)
      and now.newest.number == change.number
      and now.newest.version == was.newest.version + 1)
  require if nodes[id].source() is some(now) {
    now.released == now.newest or now.released == before.nodes[id].source()?.released
  }

  require every from: CellId, notice: Notice {
    if nodes[id].keeps(from, notice) {
      before.nodes[id].keeps(from, notice) or before.could_send(from, notice)
    }
  }

  require every notice: Notice {
    if tells(actions, notice) {
      (nodes[id].shows(notice)
          or nodes[id].has_released(notice)
          or before.nodes[id].shows(notice)
          or before.nodes[id].would_calculate(notice))
        and nodes[id].shown() is some(shown)
        and notice.is_no_newer_than(shown)
    }
  }

  claim is_sound(before.notebook, edits, nodes)
  claim every from: CellId, notice: Notice {
    if before.could_send(from, notice) { is_genuine(before.notebook, edits, nodes, from, notice) }
  }

  claim every notice: Notice {
    if tells(actions, notice) { is_genuine(before.notebook, edits, nodes, id, notice) }
  }

  notebook = before.notebook
  prove are_followed_by(before.edits, edits)

  prove every other in 0..nodes.size { is_node_of(notebook, edits, other, nodes[other]) }
  prove every from: CellId, notice: Notice {
    if before.could_send(from, notice) { is_genuine(notebook, edits, nodes, from, notice) }
  } by {
    stays_right(notebook, before.edits, edits, from, notice)
    if before.nodes[from].shown() is some(earlier)
        and nodes[from].shown() is some(later)
        and from == id {
      no_newer_is_transitive(notice, earlier, later)
    }
  }

  prove every notice: Notice {
    if tells(actions, notice) { is_right(notebook, edits, id, notice) }
  } by {
    // The node shows it now, or else it comes from what the node had before the event.
    if nodes[id].shows(notice) or nodes[id].has_released(notice) {
      node_is_right(notebook, edits, id, nodes[id], notice)
    } else {
      node_is_right(notebook, before.edits, id, before.nodes[id], notice)
      stays_right(notebook, before.edits, edits, id, notice)
    }
  }
}
