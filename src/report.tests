// Runs random notebooks with delays and crashes, and checks what's printed against a calculation on
// one machine. The model here shares no code with the program.
import random
import ./scenario

type ModelCell = source | sum(Size, Size) | gap(Size, Size) | quotient(Size, Size)

// Cell n is named cn, and reads only earlier cells.
type Model {
  cells: List<ModelCell> = [],
  histories: List<List<Int>> = [],  // For each cell that's a source, its number at each version.
  script: Text = "",
}

fn ModelCell.operands(self) -> List<Size> {
  match self {
    :source => []
    :sum(a, b) | :gap(a, b) | :quotient(a, b) => [a, b]
  }
}

// None stands for a division by zero. The numbers are too small to overflow.
fn Model.value(self, cell: Int, versions: Map<Int, Int>) -> Int? {
  match @cells[cell] {
    :source => @histories[cell][versions[cell]]
    :sum(a, b) => (try @value(a, versions)) + (try @value(b, versions))
    :gap(a, b) => (try @value(a, versions)) - (try @value(b, versions))
    :quotient(a, b) => (try @value(a, versions)).checked_div(try @value(b, versions))
  }
}

fn Model.sources_of(self, cell: Int) -> Set<Int> {
  var sources = Set<Int>()
  if @cells[cell] is :source { sources.add(cell) }
  for operand in @cells[cell].operands() { sources.add_all(@sources_of(operand)) }
  sources
}

fn Model.add_cell(edit self, worker: Int, edit rng: random.Rng) {
  id = @cells.size
  @histories.push([rng.between(-3, 3)])
  if id == 0 or rng.below(id + 1) < 2 {
    @cells.push(:source)
    return @script.add("source c{id} = {@histories[id][0]} on w{worker}\n")
  }

  (a, b) = (Size(rng.below(id)), Size(rng.below(id)))
  (cell, symbol) = match rng.below(5) {
    0 | 1 => (ModelCell.sum(a, b), "+")
    2 | 3 => (ModelCell.gap(a, b), "-")
    else => (ModelCell.quotient(a, b), "/")
  }

  @cells.push(cell)
  @script.add("cell c{id} = c{a} {symbol} c{b} on w{worker} takes {rng.below(3) * rng.below(5)}\n")
}

const worker_count = 4

// Many things happen at the same tick. Every worker is back by the end.
fn random_model(seed: Int) -> Model {
  var rng = random.new(seed), model = Model {}
  for id in 0..rng.between(worker_count, 14) { model.add_cell(id % worker_count, edit rng) }
  model.script.add("delay 0..{rng.below(8)}\n")

  var time = 0, is_down = [false; worker_count]
  for _ in 0..rng.below(80) {
    time += rng.below(3) * rng.below(8)
    (cell, worker) = (rng.below(model.cells.size), rng.below(worker_count))
    if model.cells[cell] is :source {
      number = rng.between(-3, 3)
      model.histories[cell].push(number)
      model.script.add("at {time} set c{cell} = {number}\n")
    } else if is_down[worker] or rng.below(3) == 0 {
      model.script.add("at {time} {if is_down[worker] { "restart" } else { "crash" }} w{worker}\n")
      is_down[worker] = not is_down[worker]
    } else {
      model.script.add("at {time} delay w{worker} -> w{cell % worker_count} 0..{rng.below(30)}\n")
    }
  }

  for worker in 0..worker_count {
    if is_down[worker] {
      model.script.add("at {time + rng.below(20)} restart w{worker}\n")
    }
  }

  model
}

type Display { cell: Int, value: Text, versions: Map<Int, Int>, remark: Text }

// Reads a line such as `c3 = 5 [c0@1 c2@0] calculated`.
fn read_display(line: Str) -> Display? {
  (name, after_name) = line.cut_text(" = ")
  (value, after_value) = (try after_name).cut_text(" [")
  (listed, remark) = (try after_value).cut_text("] ")
  var versions = Map<Int, Int>()
  for word in listed.words() {
    (source, version) = word.cut('@')
    versions[try source.trim_prefix("c").to_int()] = try (try version).to_int()
  }

  Display { cell: try name.cut('c').1?.to_int(), value, versions, remark: try remark }
}

fn Model.expect_possible(self, display: Display) {
  expect Set.of(display.versions.keys()) == @sources_of(display.cell)
  expected = @value(display.cell, display.versions)
  expect display.value == if expected is some(number) { "{number}" } else { "#DIV/0" }
}

fn Model.expect_follows(self, earlier: Display, later: Display) {
  expect earlier.versions.all((source, version) => version <= later.versions[source])
  expect (later.remark == "restored") == (later.versions == earlier.versions)
  if later.remark == "restored" or @cells[later.cell] is :source { return }
  has_same_inputs = @cells[later.cell].operands().all(operand => {
    @value(operand, earlier.versions) == @value(operand, later.versions)
  })

  expect later.remark == if has_same_inputs { "unchanged" } else { "calculated" }
}

test "random notebooks never mix versions, go back or recalculate needlessly, and they end up right" (
  seed: u32,
  round: u8,
) {
  model = random_model(Int(seed) * 256 + round)
  var simulation = Simulation(scenario.parse(model.script), seed), output = ""
  print_run(edit simulation, none, false, line => output.add("{line}\n"))
  (history, some(ending)) =
    output.cut_text("\n\n") else panic("a blank line comes before the cells")

  var latest = Map<Int, Display>()
  for line in history.lines().filter(line => line.contains(" = ")) {
    display = read_display(line) else panic("can't read {line}")
    model.expect_possible(display)
    if latest.put(display.cell, display) is some(earlier) { model.expect_follows(earlier, display) }
  }

  final = ending.lines().filter_map(line => read_display(line))
  expect final.size == model.cells.size
  for cell, display in final {
    expect display == Display { ..latest[cell], remark: "up to date" }
    expect display.versions.all((source, version) => version == model.histories[source].size - 1)
  }
}
