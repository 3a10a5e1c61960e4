// Reads a scenario: a notebook, and what happens to it when. README.md describes the format.
import scan
import ./label { CellId }
import ./notebook { Declaration, Edit, Notebook, WorkerId, read_declaration }
import ./tokens { Ticks, eat_keyword, expect_name, read_name, read_number, read_ticks }

// Each message takes a random time in this range.
pub data Delay { shortest: Ticks, longest: Ticks } where shortest <= longest

pub data Link { from: WorkerId, to: WorkerId }

// With no link, it sets the delay between any two workers whose link has none of its own.
pub data DelayChange { link: Link?, delay: Delay }

pub type Command =
  | set(Edit)
  | delay(DelayChange)
  | crash(WorkerId)
  | restart(WorkerId)
  | move(CellId, to: WorkerId)

pub data Scheduled { time: Ticks, command: Command, line: Int }

const default_patience = 1000

pub type Scenario {
  pub readonly notebook: Notebook,
  pub readonly first_delays: List<DelayChange>,
  pub readonly schedule: List<Scheduled>,  // By time, and then by line.
  pub readonly watched: Set<CellId> = Set(),
  given_patience: Ticks? = none,
}

// The longest that a source defers an edit for its watchers.
pub fn Scenario.patience(self) -> Ticks { @given_patience else default_patience }

// In the order that they're made.
pub spec fn Scenario.edits(self) -> [Edit] {
  @schedule.flat_map(scheduled => edits_of(scheduled.command))
}

pub spec fn edits_of(command: Command) -> [Edit] {
  if command is :set(change) { [change] } else { [] }
}

pub spec fn Scenario.is_sorted(self) -> Bool {
  every later in 0..@schedule.size, earlier in 0..later {
    @schedule[earlier].time <= @schedule[later].time
  }
}

pub data Mistake { line: Int, column: Int? = none, message: Text }

pub fn Mistake.text(self) -> Text {
  place = if @column is some(column) { "line {@line}, column {column}" } else { "line {@line}" }
  "{place}: {@message}"
}

// It reads the cells first, so that lines can come in any order.
pub fn parse(text: Str) -> Scenario {
  claim if succeeds { result.is_sorted() }

  lines = text.trim_prefix("\u{feff}").lines().flat_map(line => line.split_in("\r"))
  var scenario = Scenario { notebook: read_notebook(lines), first_delays: [], schedule: [] }
  for_each_line(lines, (line, edit input) => {
    if read_declaration(edit input) is none { scenario.read_statement(line, edit input) }
    input.expect_end()
  })

  scenario.schedule.sort_by(scheduled => scheduled.time)
  scenario.check_crashes()
  scenario
}

// A worker's crashes and restarts have to alternate. It may stay down at the end.
fn Scenario.check_crashes(self) {
  var down = Set<WorkerId>()
  for scheduled in @schedule {
    match scheduled.command {
      :crash(worker) if down.has(worker) =>
        fail scheduled.mistake("{@notebook.worker_name(worker)} is already down")
      :restart(worker) if not down.has(worker) =>
        fail scheduled.mistake("{@notebook.worker_name(worker)} isn't down")
      :crash(worker) => down.add(worker)
      :restart(worker) => down.swap_remove(worker)
      :set(_) | :delay(_) | :move(_, _) => {}
    }
  }
}

fn Scheduled.mistake(self, problem: Str) -> Mistake {
  Mistake { line: @line, message: "{problem} at tick {@time}" }
}

// Passes on each line that has more than a comment, with its number.
fn for_each_line(lines: [Str], handle: fn(Int, edit scan.Scanner) fails scan.ParseError) {
  for index, text in lines {
    var input = scan.new(text, scan.Comments { line: "#" })
    if input.skip_to_token() is none { continue }
    handle(index + 1, edit input) catch e {
      fail Mistake { line: index + 1, column: e.column, message: e.message }
    }
  }
}

fn read_notebook(lines: [Str]) -> Notebook {
  var declarations = List<Declaration>(), line_of_cell = List<Int>()
  for_each_line(lines, (line, edit input) => {
    if read_declaration(edit input) is some(declaration) {
      input.expect_end()
      declarations.push(declaration)
      line_of_cell.push(line)
    } else if not ["at", "delay", "watch", "patience"].any(word => eat_keyword(edit input, word)) {
      fail input.error("expected source, cell, watch, patience, delay or at")
    }
  })

  Notebook(declarations) catch e {
    fail Mistake { line: line_of_cell[e.cell], message: e.message }
  }
}

fn Scenario.read_statement(edit self, line: Int, edit input: scan.Scanner) {
  if eat_keyword(edit input, "at") {
    time = read_ticks(edit input)
    @schedule.push(Scheduled { time, command: read_command(@notebook, edit input), line })
  } else if eat_keyword(edit input, "delay") {
    @first_delays.push(read_delay_change(@notebook, edit input))
  } else if eat_keyword(edit input, "watch") {
    @read_watch(edit input)
  } else {
    input.expect_token("patience")
    if @given_patience is not none {
      fail error_at_name(input, "patience", "patience is given twice")
    }

    @given_patience = read_ticks(edit input)
  }
}

fn Scenario.read_watch(edit self, edit input: scan.Scanner) {
  name = expect_name(edit input)
  cell = cell_named(@notebook, name, input)
  if @notebook.cells[cell].content is :source(_) {
    fail error_at_name(input, name, "{name} is a source, and only a formula can be watched")
  }

  if @watched.has(cell) { fail error_at_name(input, name, "{name} is watched twice") }
  @watched.add(cell)
}

fn read_command(notebook: Notebook, edit input: scan.Scanner) -> Command {
  if eat_keyword(edit input, "set") {
    source = read_source(notebook, edit input)
    input.expect_token("=")
    :set(Edit { source, number: read_number(edit input) })
  } else if eat_keyword(edit input, "delay") {
    :delay(read_delay_change(notebook, edit input))
  } else if eat_keyword(edit input, "crash") {
    :crash(read_worker(notebook, edit input))
  } else if eat_keyword(edit input, "restart") {
    :restart(read_worker(notebook, edit input))
  } else if eat_keyword(edit input, "move") {
    name = expect_name(edit input)
    cell = cell_named(notebook, name, input)
    if not eat_keyword(edit input, "to") { fail input.error("expected `to`") }
    :move(cell, read_worker(notebook, edit input))
  } else {
    fail input.error("expected set, delay, crash, restart or move")
  }
}

// [WORKER -> WORKER] TICKS[..TICKS]
fn read_delay_change(notebook: Notebook, edit input: scan.Scanner) -> DelayChange {
  var link: Link? = none
  if read_name(edit input) is some(name) {
    from = worker_named(notebook, name, input)
    input.expect_token("->")
    link = Link { from, to: read_worker(notebook, edit input) }
  }

  shortest = read_ticks(edit input)
  longest = if input.eat_token("..") { read_ticks(edit input) } else { shortest }
  if longest < shortest { fail input.error("the shorter delay has to come first") }
  DelayChange { link, delay: Delay { shortest, longest } }
}

fn read_source(notebook: Notebook, edit input: scan.Scanner) -> CellId {
  name = expect_name(edit input)
  cell = cell_named(notebook, name, input)
  if notebook.cells[cell].content is not :source(_) {
    fail error_at_name(input, name, "{name} has a formula, and only a source can be set")
  }

  cell
}

fn cell_named(notebook: Notebook, name: Str, input: scan.Scanner) -> CellId {
  notebook.find_cell(name) else fail error_at_name(input, name, "no cell is named {name}")
}

fn read_worker(notebook: Notebook, edit input: scan.Scanner) -> WorkerId {
  name = expect_name(edit input)
  worker_named(notebook, name, input)
}

fn worker_named(notebook: Notebook, name: Str, input: scan.Scanner) -> WorkerId {
  notebook.find_worker(name) else fail error_at_name(input, name, "no worker is named {name}")
}

// An error that points to the name that has just been read.
fn error_at_name(input: scan.Scanner, name: Str, message: Str) -> scan.ParseError {
  input.error_at(input.offset() - name.size, message)
}
