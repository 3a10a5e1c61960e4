// A notebook's cells, and how they're wired together.
import graph
import scan
import ./formula { Formula, read_formula }
import ./notice { CellId }
import ./tokens { Ticks, eat_keyword, expect_name, read_number, read_ticks }

// A worker's position in its notebook.
pub type WorkerId = Size

pub type Content = source(initial: Int) | formula(formula: Formula, duration: Ticks)

// One cell, as its line declares it.
pub data Declaration { name: Text, content: Content, worker: Text }

pub data Definition {
  name: Text,
  content: Content,
  worker: WorkerId,
  inputs: List<CellId>,  // In the order of the formula's inputs.
  dependents: List<CellId>,
}

pub data Worker { name: Text, cells: List<CellId> }

// No cell depends on itself, directly or not.
pub type Notebook {
  pub readonly cells: List<Definition>,
  pub readonly workers: List<Worker>,
  cell_ids: Map<Text, CellId>,
  worker_ids: Map<Text, WorkerId>,
}

// Why the declarations don't make a notebook, and which of them is at fault.
pub data WiringError { cell: CellId, message: Text }

// A formula may name cells that are declared after it.
pub fn Notebook.new(declarations: [Declaration]) -> Notebook {
  var cell_ids = Map<Text, CellId>(), worker_ids = Map<Text, WorkerId>()
  for cell, declared in declarations {
    if cell_ids.put(declared.name, cell) is not none {
      fail WiringError { cell, message: "{declared.name} is declared twice" }
    }

    _ = worker_ids.get_or_insert(declared.worker, worker_ids.size)
  }

  var cells = declarations.map(declared => Definition {
    name: declared.name,
    content: declared.content,
    worker: worker_ids[declared.worker],
    inputs: [],
    dependents: [],
  })

  for cell, declared in declarations {
    :formula(formula, _) = declared.content else continue
    for name in formula.inputs {
      input = cell_ids.get(name) else fail WiringError { cell, message: "no cell is named {name}" }
      cells[cell].inputs.push(input)
      cells[input].dependents.push(cell)
    }
  }

  refuse_cycles(cells)

  var workers = worker_ids.keys().map(name => Worker { name, cells: [] })
  for id, cell in cells { workers[cell.worker].cells.push(id) }
  Notebook { cells, workers, cell_ids, worker_ids }
}

fn refuse_cycles(cells: [Definition]) {
  needs = graph.Graph.of_lists(cells.map(cell => cell.inputs.map(input => Int(input))))
  _ = needs.reverse_toposort() catch cycle {
    first = cycle.nodes[0]
    path = (cycle.nodes + [first]).map(cell => cells[cell].name).join(" -> ")
    fail WiringError { cell: first, message: "{cells[first].name} depends on itself: {path}" }
  }
}

pub fn Notebook.name_of(self, cell: CellId) -> Str { @cells[cell].name }

pub fn Notebook.find_cell(self, name: Str) -> CellId? { @cell_ids.get(name) }

pub fn Notebook.find_worker(self, name: Str) -> WorkerId? { @worker_ids.get(name) }

// Reads one of these, if it comes next. A cell with no `on` gets a worker with the cell's own name.
//
//     source NAME = NUMBER [on WORKER]
//     cell NAME = FORMULA [on WORKER] [takes TICKS]
pub fn read_declaration(edit input: scan.Scanner) -> Declaration? {
  is_source = eat_keyword(edit input, "source")
  if not is_source and not eat_keyword(edit input, "cell") { return none }
  name = expect_name(edit input)
  input.expect_token("=")
  if is_source {
    initial = read_number(edit input)
    return Declaration {
      name,
      content: :source(initial),
      worker: read_worker(edit input) else name,
    }
  }

  formula = read_formula(edit input)
  worker = read_worker(edit input) else name
  duration = if eat_keyword(edit input, "takes") { read_ticks(edit input) } else { 0 }
  Declaration { name, content: :formula(formula, duration), worker }
}

fn read_worker(edit input: scan.Scanner) -> Text? {
  if eat_keyword(edit input, "on") { expect_name(edit input) } else { none }
}
