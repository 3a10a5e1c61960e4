// Which worker each cell is on now, and which workers are down.
import ./label { CellId }
import ./notebook { Notebook, WorkerId }

pub type Placement {
  pub readonly workers: List<WorkerId>,   // For each cell.
  pub readonly cells: List<Set<CellId>>,  // For each worker.
  pub readonly is_worker_down: List<Bool>,
}
  claim @is_worker_down.size == @cells.size
  // Each worker lists just the cells that are on it.
  claim every cell, worker in @workers { worker < @cells.size and @cells[worker].has(cell) }
  claim every worker, cells in @cells {
    every cell in cells { @workers.get(cell) == worker }
  }

// Each cell starts on the worker that it's declared on.
pub fn Placement.new(notebook: Notebook) -> Placement {
  claim result.workers == notebook.cells.map(cell => cell.worker)
  claim result.cells.size == notebook.worker_names.size

  workers = notebook.cells.map(cell => cell.worker)
  var cells = List.filled(notebook.worker_names.size, Set<CellId>())
  for cell, worker in workers { cells[worker].add(cell) }
  Placement { workers, cells, is_worker_down: List.filled(notebook.worker_names.size, false) }
}

pub fn Placement.worker_of(self, cell: CellId) -> WorkerId { @workers[cell] }

// A cell is down just when its worker is.
pub fn Placement.is_down(self, cell: CellId) -> Bool { @is_worker_down[@workers[cell]] }

pub fn Placement.crash(edit self, worker: WorkerId) { @is_worker_down[worker] = true }

pub fn Placement.restart(edit self, worker: WorkerId) { @is_worker_down[worker] = false }

// In the order that they're declared.
pub fn Placement.cells_on(self, worker: WorkerId) -> List<CellId> {
  claim every cell: CellId { result.has(cell) == (@workers.get(cell) == worker) }
  claim result.is_sorted()

  @cells[worker].keys().sorted()
}

pub fn Placement.move(edit self, cell: CellId, worker: WorkerId) {
  claim @workers.size == old @workers.size and @cells.size == old @cells.size
  claim every id, now in @workers {
    now == if id == cell { worker } else { (old @workers)[id] }
  }

  @cells[@workers[cell]].swap_remove(cell)
  @cells[worker].add(cell)
  @workers[cell] = worker
}
