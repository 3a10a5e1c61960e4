// Why a source's watchers have shown its last release by the time that it makes the next.
part of cluster

// A source counts a watcher as having confirmed only if that has really shown its last release.
spec fn are_confirmations_true(nodes: [Node]) -> Bool {
  every id in 0..nodes.size { has_true_confirmations(nodes, id) }
}

spec fn has_true_confirmations(nodes: [Node], id: CellId) -> Bool {
  if nodes.get(id)?.source() is some(source) {
    every watcher in source.watchers {
      source.unconfirmed.has(watcher) or has_seen(nodes, watcher, id, source.released.version)
    }
  }
}

// One node has had an event.
proof fn stays_paced(before: Cluster, nodes: [Node], id: CellId) {
  require id < nodes.size, nodes.size == before.nodes.size
  require every other in 0..nodes.size {
    other == id or identical(nodes[other], before.nodes[other])
  }

  require nodes[id].is_no_older_than(before.nodes[id])
  claim has_seen_as_much(nodes, before.nodes)
  claim if has_true_confirmations(nodes, id) { are_confirmations_true(nodes) }
}
