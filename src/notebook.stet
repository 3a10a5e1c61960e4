// A notebook's cells, and how they're wired together.
import graph
import scan
import ./formula { Formula, read_formula }
import ./label { CellId }
import ./tokens { Ticks, eat_keyword, expect_name, read_number, read_ticks }

// A worker's position in its notebook.
pub type WorkerId = Size

pub type Content = source(initial: Int) | formula(formula: Formula, duration: Ticks)

// One cell, as its line declares it.
pub data Declaration { name: Text, content: Content, worker: Text }

pub data Definition {
  name: Text,
  content: Content,
  worker: WorkerId,      // Where it starts.
  inputs: List<CellId>,  // In the order of the formula's inputs.
  dependents: List<CellId>,
}

pub data Edit { source: CellId, number: Int }

pub type Notebook {
  pub readonly cells: List<Definition>,
  pub readonly worker_names: List<Text>,
  cell_ids: Map<Text, CellId>,
  worker_ids: Map<Text, WorkerId>,
  pub readonly ranks: ProofOnly<List<Size>>,  // For each cell.
}
  claim is_wired(@cells)
  claim is_ranked(@cells, @ranks)
  claim every cell in @cells { cell.worker < @worker_names.size }

// Each cell's inputs are the cells that its formula names, and each of those has it as a dependent.
pub spec fn is_wired(cells: [Definition]) -> Bool {
  every id, cell in cells {
    cell.inputs.size == input_names(cell.content).size and has_named_inputs(cells, id)
  }
}

spec fn has_named_inputs(cells: [Definition], id: Int) -> Bool {
  cells.get(id) is some(cell) and every position, input in cell.inputs {
    input < cells.size
      and input_names(cell.content).get(position) == cells[input].name
      and cells[input].dependents.has(id)
  }
}

pub spec fn input_names(content: Content) -> [Text] {
  if content is :formula(formula, _) { formula.inputs } else { [] }
}

// Each cell ranks above its inputs, so none depends on itself, directly or not.
pub spec fn is_ranked(cells: [Definition], ranks: [Size]) -> Bool {
  ranks.size == cells.size and every id, cell in cells {
    every input in cell.inputs { input < cells.size and ranks[input] < ranks[id] }
  }
}

// Why the declarations don't make a notebook, and which of them is at fault.
pub data WiringError { cell: CellId, message: Text }

// A formula may name cells that are declared after it.
pub fn Notebook.new(declarations: [Declaration]) -> Notebook {
  var cell_ids = Map<Text, CellId>(), worker_ids = Map<Text, WorkerId>()
  for cell, declared in declarations {
    invariant every name, id in cell_ids {
      id < declarations.size and declarations[id].name == name
    }

    invariant every _, id in worker_ids { id < worker_ids.size }

    if cell_ids.put(declared.name, cell) is not none {
      fail WiringError { cell, message: "{declared.name} is declared twice" }
    }

    _ = worker_ids.get_or_insert(declared.worker, worker_ids.size)
  }

  var cells = declarations.map(declared => Definition {
    name: declared.name,
    content: declared.content,
    worker: worker_ids[declared.worker],
    inputs: [],
    dependents: [],
  })

  connect(edit cells, cell_ids)
  ranks = rank(cells)
  worker_names = worker_ids.keys()
  Notebook { cells, worker_names, cell_ids, worker_ids, ranks: proof_only(ranks) }
}

fn connect(edit cells: List<Definition>, cell_ids: Map<Text, CellId>) {
  proved require every cell in cells { cell.inputs.is_empty() }
  proved require every name, id in cell_ids { id < cells.size and cells[id].name == name }
  claim if succeeds { is_wired(cells) }

  for cell in 0..cells.size {
    invariant is_wired_before(cells, cell, 0)
    invariant every name, id in cell_ids { id < cells.size and cells[id].name == name }

    :formula(formula, _) = cells[cell].content else continue
    for position, name in copy formula.inputs {
      invariant is_wired_before(cells, cell, position)
        and cell < cells.size
        and input_names(cells[cell].content) == formula.inputs
      invariant every known, id in cell_ids { id < cells.size and cells[id].name == known }

      input = cell_ids.get(name) else fail WiringError { cell, message: "no cell is named {name}" }
      cells[cell].inputs.push(input)
      cells[input].dependents.push(cell)
    }
  }
}

// The cells before `next` have all their inputs, and that one has `count` of its own.
spec fn is_wired_before(cells: [Definition], next: Int, count: Int) -> Bool {
  every id, cell in cells {
    has_named_inputs(cells, id)
      and cell.inputs.size
        == if id < next { input_names(cell.content).size } else if id == next { count } else { 0 }
  }
}

// Each cell's place in an order that has inputs first. It fails if there's a cycle.
fn rank(cells: [Definition]) -> List<Size> {
  claim if succeeds { is_ranked(cells, result) }

  needs = graph.Graph.of_lists(cells.map(cell => cell.inputs.map(input => Int(input))))
  order = needs.reverse_toposort() catch cycle {
    first = cycle.nodes[0]
    path = (cycle.nodes + [first]).map(cell => cells[cell].name).join(" -> ")
    fail WiringError { cell: first, message: "{cells[first].name} depends on itself: {path}" }
  }

  // Graph doesn't claim that it has the edges that it was given, so its order is checked.
  var ranks = List.filled(cells.size, Size(0))
  for place, cell in order { ranks[cell] = place }
  for id, cell in cells {
    if cell.inputs.any(input => ranks[input] >= ranks[id]) { panic("inputs come first") }
  }

  ranks
}

pub fn Notebook.name_of(self, cell: CellId) -> Str { @cells[cell].name }

pub fn Notebook.worker_name(self, worker: WorkerId) -> Str { @worker_names[worker] }

pub fn Notebook.find_cell(self, name: Str) -> CellId? { @cell_ids.get(name) }

pub fn Notebook.find_worker(self, name: Str) -> WorkerId? { @worker_ids.get(name) }

// Reads one of these, if it comes next. A cell with no `on` gets a worker with the cell's own name.
//
//     source NAME = NUMBER [on WORKER]
//     cell NAME = FORMULA [on WORKER] [takes TICKS]
pub fn read_declaration(edit input: scan.Scanner) -> Declaration? {
  is_source = eat_keyword(edit input, "source")
  if not is_source and not eat_keyword(edit input, "cell") { return none }
  name = expect_name(edit input)
  input.expect_token("=")
  if is_source {
    initial = read_number(edit input)
    return Declaration {
      name,
      content: :source(initial),
      worker: read_worker(edit input) else name,
    }
  }

  formula = read_formula(edit input)
  worker = read_worker(edit input) else name
  duration = if eat_keyword(edit input, "takes") { read_ticks(edit input) } else { 0 }
  Declaration { name, content: :formula(formula, duration), worker }
}

fn read_worker(edit input: scan.Scanner) -> Text? {
  if eat_keyword(edit input, "on") { expect_name(edit input) } else { none }
}
