// What a single machine would calculate, with no messages, versions or crashes. The claims about a
// whole notebook are measured against this, and none of it runs.
import ./formula { Value }
import ./label { CellId }
import ./notebook { Edit, Notebook }
import ./notice { Notice }
import ./outcome { Outcome, is_result_of }

// The values, one for each cell, are a state that a single machine could be in: the sources have
// any values, and each formula has been calculated from its inputs.
pub spec fn is_calculated(notebook: Notebook, values: [Value]) -> Bool {
  values.size == notebook.cells.size
    and every id in 0..values.size { values[id] == recalculated(notebook, values, id) }
}

spec fn recalculated(notebook: Notebook, values: [Value], id: Int) -> Value {
  if notebook.cells.get(id) is some(cell) and cell.content is :formula(formula, _) {
    formula.value_for(cell.inputs.map(input => value_at(values, input)))
  } else {
    value_at(values, id)
  }
}

spec fn value_at(values: [Value], id: Int) -> Value { values.get(id) else :overflow }

// There is such a state for any values of the sources, so a claim about all of them isn't empty.
pub proof fn can_be_calculated(notebook: Notebook, start: [Value]) {
  require start.size == notebook.cells.size
  claim any values: List<Value> {
    is_calculated(notebook, values) and every id, cell in notebook.cells {
      if cell.content is :source(_) { values[id] == start[id] }
    }
  }

  passes = 1 << 57
  passes_settle(notebook, start, passes)
}

// A pass recalculates every cell at once.
spec fn after_passes(notebook: Notebook, start: [Value], passes: Int) -> [Value] {
  claim result.size == start.size
  claim every id in 0..start.size {
    if notebook.cells.get(id) is some(cell) and cell.content is :source(_) {
      result[id] == start[id]
    }
  }

  if passes <= 0 { return start }
  earlier = after_passes(notebook, start, passes - 1)
  range_list(0, start.size).map(id => recalculated(notebook, earlier, id))
}

proof fn passes_settle(notebook: Notebook, start: [Value], passes: Int) {
  require start.size == notebook.cells.size
  claim every id in 0..start.size {
    if notebook.ranks[id] < passes {
      after_passes(notebook, start, passes)[id]
        == recalculated(notebook, after_passes(notebook, start, passes), id)
    }
  }

  if passes <= 0 { return }
  passes_settle(notebook, start, passes - 1)
  (earlier, later) =
    (after_passes(notebook, start, passes - 1), after_passes(notebook, start, passes))
  prove every id in 0..start.size { later[id] == recalculated(notebook, earlier, id) }
}

pub spec fn numbers_set(edits: [Edit], source: CellId) -> [Int] {
  edits.filter(change => change.source == source).map(change => change.number)
}

// A source's number at each of its versions.
pub spec fn history(notebook: Notebook, edits: [Edit], source: CellId) -> [Int] {
  if notebook.cells.get(source) is some(cell) and cell.content is :source(initial) {
    [initial] + numbers_set(edits, source)
  } else {
    []
  }
}

// Each source on the notice's label has the number that it had at that version.
pub spec fn fits_label(notebook: Notebook, edits: [Edit], values: [Value], notice: Notice) -> Bool {
  every source, version in notice.versions() {
    history(notebook, edits, source).get(version) is some(number)
      and values.get(source) == Value.number(number)
  }
}

// The notice names only versions that exist, and has the value that a single machine would give
// that cell at those versions, whatever the sources that it doesn't name are set to.
pub spec fn is_right(notebook: Notebook, edits: [Edit], id: CellId, notice: Notice) -> Bool {
  opaque
  (every source, version in notice.versions() { version < history(notebook, edits, source).size })
    and every values: List<Value> {
      if is_calculated(notebook, values) and fits_label(notebook, edits, values, notice) {
        notice.value == value_at(values, id)
      }
    }
}

// Each source has the number of its last edit, or its first number if it has had none.
pub spec fn has_last_numbers(notebook: Notebook, edits: [Edit], values: [Value]) -> Bool {
  every source in 0..notebook.cells.size {
    if history(notebook, edits, source).last() is some(number) {
      values.get(source) == Value.number(number)
    }
  }
}

// The notice reflects the last edit of each source that it names.
pub spec fn is_latest(notebook: Notebook, edits: [Edit], notice: Notice) -> Bool {
  every source, version in notice.versions() {
    version + 1 == history(notebook, edits, source).size
  }
}

pub proof fn source_is_right(notebook: Notebook, edits: [Edit], id: CellId, notice: Notice) {
  require notice.versions().get(id) is some(version)
    and history(notebook, edits, id).get(version) is some(number)
    and notice.value == :number(number)
  require every source, _ in notice.versions() { source == id }
  claim is_right(notebook, edits, id, notice)
}

// A formula's result is right if the inputs that it used were.
pub proof fn result_is_right(notebook: Notebook, edits: [Edit], id: CellId, outcome: Outcome) {
  require id < notebook.cells.size
  require notebook.cells[id].content is :formula(formula, _) and is_result_of(formula, outcome)
  require outcome.inputs.size == notebook.cells[id].inputs.size
  require every position, input in notebook.cells[id].inputs {
    is_right(notebook, edits, input, outcome.inputs[position])
  }

  claim is_right(notebook, edits, id, outcome.notice)

  prove every values: List<Value> {
    if is_calculated(notebook, values) and fits_label(notebook, edits, values, outcome.notice) {
      outcome.notice.value == value_at(values, id)
    }
  } by {
    prove every used in outcome.inputs { fits_label(notebook, edits, values, used) }
  }
}

// Each source has had the same edits, and perhaps more after them.
pub spec fn are_followed_by(edits: [Edit], later: [Edit]) -> Bool {
  every source: CellId {
    numbers_set(edits, source).is_prefix_of(numbers_set(later, source))
  }
}

pub proof fn stays_right(
  notebook: Notebook,
  edits: [Edit],
  later: [Edit],
  id: CellId,
  notice: Notice,
) {
  require are_followed_by(edits, later), is_right(notebook, edits, id, notice)
  claim is_right(notebook, later, id, notice)
}

pub proof fn one_more_edit(edits: [Edit], change: Edit) {
  claim every source: CellId {
    numbers_set(edits + [change], source)
      == numbers_set(edits, source) + if source == change.source { [change.number] } else { [] }
  }
}

// The notice reflects the last edits, and has the value that a single machine has after them.
pub spec fn is_final(notebook: Notebook, edits: [Edit], id: CellId, notice: Notice) -> Bool {
  is_latest(notebook, edits, notice) and every values: List<Value> {
    if is_calculated(notebook, values) and has_last_numbers(notebook, edits, values) {
      values.get(id) == notice.value
    }
  }
}
