// What a cell is waiting for, and which waits have been reported already.
import ./inbox { Need }
import ./label { CellId, Version }
import ./latest { NeedsMark }
import ./node { Node }
import ./source { Deferral }

// A formula cell waits for its inputs, and a source for its watchers.
pub type Wait = inputs(List<Need>) | watchers(Deferral)

pub fn wait_of(node: Node) -> Wait? {
  claim if result is some(wait) { is_wait_of(wait, node) } else { waits_for_nothing(node) }

  match node.role {
    :source(source) => :watchers(try source.deferral())
    :formula(cell) => {
      needs = cell.needs()
      if needs.is_empty() { none } else { :inputs(needs) }
    }
  }
}

// This changes just when a cell's wait does, so a long wait needn't be listed at every event. Short
// of a crash, a release's unconfirmed watchers only get fewer, so it's enough to count them.
type Mark = inputs(NeedsMark) | watchers(release: Version, unconfirmed: Size)

fn mark_of(node: Node) -> Mark? {
  match node.role {
    :source(source) if source.is_deferring() =>
      :watchers(source.released.version, source.unconfirmed.size)
    :source(_) => none
    :formula(cell) => :inputs(cell.inbox.needs_mark())
  }
}

pub type ReportedWaits {
  marks: List<Mark?>,    // For each cell, as of the end of the last tick.
  touched: Set<CellId>,  // The cells that have had an event in this tick, and are still up.
}

pub fn ReportedWaits.new(cell_count: Size) -> ReportedWaits {
  ReportedWaits { marks: List.filled(cell_count, none), touched: Set() }
}

// The cell has had an event, which may have changed its wait.
pub fn ReportedWaits.touch(edit self, cell: CellId) { @touched.add(cell) }

// The cell has crashed. It reports nothing until it restarts, and then any wait counts as new.
pub fn ReportedWaits.forget(edit self, cell: CellId) {
  @marks[cell] = none
  @touched.swap_remove(cell)
}

// Returns the waits that are new or have changed, in the order that their cells are declared. A
// wait that began and ended within the tick isn't worth a line.
pub fn ReportedWaits.end_tick(edit self, nodes: [Node]) -> List<(CellId, Wait)> {
  claim every change in result {
    nodes.get(change.0) is some(node) and is_wait_of(change.1, node)
  }

  var changes = List<(CellId, Wait)>()
  for cell in replace(edit @touched, Set()).keys().sorted() {
    mark = mark_of(nodes[cell])
    if replace(edit @marks[cell], mark) == mark { continue }
    if wait_of(nodes[cell]) is some(wait) { changes.push((cell, wait)) }
  }

  changes
}

// The rest of this file defines the terms that the claims use.

pub spec fn is_wait_of(wait: Wait, node: Node) -> Bool {
  match wait {
    :inputs(needs) =>
      needs.size > 0 and node.cell() is some(cell) and cell.inbox.needs_exactly(needs)
    :watchers(deferral) => node.source() is some(source) and source.waits_for(deferral)
  }
}

pub spec fn waits_for_nothing(node: Node) -> Bool {
  match node.role {
    :source(source) => not source.is_deferring()
    :formula(cell) => cell.inbox.needs_exactly([])
  }
}
