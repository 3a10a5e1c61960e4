// When a formula cell calculates, and what it shows.
import ./formula { Formula, Value }
import ./inbox { Inbox, Need }
import ./notice { Notice, newest_versions }

// What a cell shows, and the notices that it came from.
pub data Outcome { notice: Notice, inputs: List<Notice> }

pub type Cell {
  formula: Formula,
  pub readonly shown: Outcome?,  // Saved before anyone is told, so it survives a crash.
  inbox: Inbox,
  pub readonly calculating: List<Notice>?,  // The inputs of the calculation that's under way.
}

pub fn Cell.new(formula: Formula) -> Cell {
  Cell { formula, shown: none, inbox: Inbox(formula.inputs.size), calculating: none }
}

// `input` is the sender's position among the formula's inputs. Call `advance` afterward.
pub fn Cell.receive(edit self, input: Size, notice: Notice) { @inbox.add(input, notice) }

pub fn Cell.needs(self) -> List<Need> { @inbox.needs() }

pub type Progress =
  | idle
  | started_calculation
  | unchanged(Notice)  // The same value as before, which is now known to reflect newer versions.

// Moves on to the newest match. A calculation is never abandoned for a newer one, or steady edits
// could keep a slow cell from ever showing anything.
pub fn Cell.advance(edit self) -> Progress {
  if @calculating is not none { return :idle }
  inputs = @inbox.matched else return :idle
  if @shown is some(shown) and values_of(shown.inputs) == values_of(inputs) {
    if shown.inputs == inputs { return :idle }
    outcome = outcome_of(shown.notice.value, inputs)
    @shown = outcome
    return :unchanged(outcome.notice)
  }

  @calculating = inputs
  :started_calculation
}

// Call `advance` afterward, since more may have arrived in the meantime.
pub fn Cell.finish_calculation(edit self) -> Notice {
  inputs = @calculating.take() else panic("only a calculation that has started can finish")
  outcome = outcome_of(@formula.evaluate(values_of(inputs)), inputs)
  @shown = outcome
  outcome.notice
}

// Keeps only what was saved. The saved inputs stop the cell from going back to older versions, and
// let it see afterward that nothing has changed.
pub fn Cell.crash(edit self) {
  @calculating = none
  @inbox = if @shown is some(shown) {
    Inbox.resume(shown.inputs)
  } else {
    Inbox(@formula.inputs.size)
  }
}

fn values_of(notices: [Notice]) -> List<Value> { notices.map(notice => notice.value) }

fn outcome_of(value: Value, inputs: [Notice]) -> Outcome {
  Outcome { notice: Notice { value, versions: Frozen.of(newest_versions(inputs)) }, inputs }
}
