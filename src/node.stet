// The rules that each node follows. A node holds one cell, and knows only its own inputs and
// dependents. It has no clock and no network: each method takes an event, and returns what to do.
import ./cell { Cell }
import ./inbox { Need }
import ./notebook { Definition }
import ./notice { CellId, Notice, Version }

pub type Message = notice(Notice)

// Why a value is being shown.
pub type Cause = initial | edited | calculated | unchanged

pub type Action =
  | show(Notice, Cause)
  | send(to: CellId, Message)
  | calculate  // Call `finish_calculation` when the calculation's time is up.

type Source { number: Int, version: Version }
type Role = source(Source) | formula(Cell)

pub type Node { id: CellId, inputs: List<CellId>, dependents: List<CellId>, role: Role }

pub fn Node.new(id: CellId, definition: Definition) -> Node {
  role: Role = match definition.content {
    :source(initial) => :source(Source { number: initial, version: 0 })
    :formula(formula, _) => :formula(Cell(formula))
  }

  Node { id, inputs: definition.inputs, dependents: definition.dependents, role }
}

// None until a formula has been calculated for the first time.
pub fn Node.shown(self) -> Notice? {
  match @role {
    :source(source) => source.notice(@id)
    :formula(cell) => cell.shown?.notice
  }
}

pub fn Node.needs(self) -> List<Need> {
  if @role is :formula(cell) { cell.needs() } else { [] }
}

pub fn Node.is_calculating(self) -> Bool {
  @role is :formula(cell) and cell.calculating is not none
}

pub fn Node.start(edit self) -> List<Action> {
  if @role is :source(source) { @announce(source.notice(@id), :initial) } else { @advance() }
}

// An edit makes a new version even if the number is the same, so that version n is the nth edit.
pub fn Node.set(edit self, number: Int) -> List<Action> {
  :source(source) = edit @role else panic("only a source can be edited")
  source = Source { number, version: source.version + 1 }
  @announce(source.notice(@id), :edited)
}

pub fn Node.receive(edit self, from: CellId, message: Message) -> List<Action> {
  match message {
    :notice(notice) => {
      input = @inputs.find(from) else panic("only a cell's inputs send it notices")
      :formula(cell) = edit @role else panic("a source has no inputs")
      cell.receive(input, notice)
      @advance()
    }
  }
}

pub fn Node.finish_calculation(edit self) -> List<Action> {
  :formula(cell) = edit @role else panic("a source doesn't calculate")
  notice = cell.finish_calculation()
  @announce(notice, :calculated) + @advance()
}

fn Node.advance(edit self) -> List<Action> {
  :formula(cell) = edit @role else return []
  match cell.advance() {
    :idle => []
    :started_calculation => [:calculate]
    :unchanged(notice) => @announce(notice, :unchanged)
  }
}

// Dependents are told even when the value is the same as before, or they would wait forever for it
// to catch up with their other inputs.
fn Node.announce(self, notice: Notice, cause: Cause) -> List<Action> {
  var actions: List<Action> = [:show(notice, cause)]
  for dependent in @dependents { actions.push(:send(dependent, :notice(notice))) }
  actions
}

fn Source.notice(self, id: CellId) -> Notice {
  Notice { value: :number(@number), versions: Frozen.of(Map.of_pairs([(id, @version)])) }
}
