// A notebook, what happens to it, and what one machine would calculate for it. The random tests
// measure the program against this, so it shares no code with the program.

// A formula starts from one cell, and applies each term to the result so far.
pub type ModelCell = source | constant(Int) | formula(first: Size, terms: List<Term>)
pub data Term { symbol: Char, operand: Size }

pub type ModelLabel = Map<Int, Int>  // A version for each source.

pub data Outage { time: Int, worker: Int, is_down: Bool }  // A crash or a restart.
pub data Move { time: Int, cell: Int, worker: Int }
pub data Span { shortest: Int, longest: Int }
pub data LinkChange { time: Int, from: Int, to: Int, delay: Span }

// Cell n is named cn, and reads only earlier cells.
pub data Model {
  cells: List<ModelCell> = [],
  histories: List<List<Int>> = [],  // For each cell that's a source, its number at each version.
  edits: List<(Int, Int)> = [],     // The time and the source of each.
  outages: List<Outage> = [],
  moves: List<Move> = [],
  echoes: List<(Int, Text)> = [],  // The time and the line of each crash, restart and move.
  usual_delay: Span = Span { shortest: 1, longest: 1 },
  link_changes: List<LinkChange> = [],
  watched: List<Int> = [],  // In the order that they're declared.
  patience: Int = 1000,
  last_time: Int = 0,
  script: Text = "",
}

// The cells that it reads, each once, in the order that its formula names them.
pub fn ModelCell.operands(self) -> List<Size> {
  :formula(first, terms) = self else return []
  Set.of([first] + terms.map(term => term.operand)).keys()
}

// None stands for a division by zero. The numbers are too small to overflow.
pub fn Model.value(self, cell: Int, versions: ModelLabel) -> Int? {
  match @cells[cell] {
    :source => @histories[cell][versions[cell]]
    :constant(number) => number
    :formula(first, terms) => {
      var total = try @value(first, versions)
      for term in terms {
        number = try @value(term.operand, versions)
        total = match term.symbol {
          '+' => total + number
          '-' => total - number
          else => try total.checked_div(number)
        }
      }

      total
    }
  }
}

pub fn Model.sources_of(self, cell: Int) -> Set<Int> {
  var sources = Set<Int>()
  if @cells[cell] is :source { sources.add(cell) }
  for operand in @cells[cell].operands() { sources.add_all(@sources_of(operand)) }
  sources
}

pub fn Model.dependents_of(self, cell: Int) -> List<Int> {
  List
    .filled_by(@cells.size, id => Int(id))
    .filter(id => @cells[id].operands().any(input => input == cell))
}

pub fn Model.watchers_of(self, cell: Int) -> List<Int> {
  @watched.filter(watcher => @sources_of(watcher).has(cell))
}

pub fn Model.is_paced(self, cell: Int) -> Bool {
  @watched.has(cell) or @dependents_of(cell).any(dependent => @is_paced(dependent))
}

// These three give the state after that tick's lines.
pub fn Model.worker_of(self, cell: Int, time: Int) -> Int {
  @moves.last_where(move => move.cell == cell and move.time <= time)?.worker else home_of(cell)
}

pub fn Model.is_worker_down(self, worker: Int, time: Int) -> Bool {
  @outages.last_where(outage => outage.worker == worker and outage.time <= time)?.is_down else false
}

pub fn Model.is_down(self, cell: Int, time: Int) -> Bool {
  @is_worker_down(@worker_of(cell, time), time)
}

// Each delay that the link between two workers has at some point in that tick.
pub fn Model.delays_of(self, from: Int, to: Int, time: Int) -> List<Span> {
  changes = @link_changes.filter(change => change.from == from and change.to == to)
  unchanged = if from == to { Span { shortest: 0, longest: 0 } } else { @usual_delay }
  first = changes.last_where(change => change.time < time)?.delay else unchanged
  [first] + changes.filter(change => change.time == time).map(change => change.delay)
}

pub fn Model.edit_count(self, source: Int, time: Int) -> Int {
  @edits.count(((made, edited)) => edited == source and made <= time)
}

pub const worker_count = 4

// The worker that the cell is declared on.
pub fn home_of(cell: Int) -> Int { cell % worker_count }
