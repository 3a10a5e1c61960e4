// What a formula cell makes of its inputs: a value, and a label that's built from theirs.
import ./formula { Formula, Value }
import ./label { CellId, Label, Versions }
import ./notice { Notice, all_agree, all_come_from, are_no_newer }

// What a cell shows, and the notices that it came from.
pub data Outcome { notice: Notice, inputs: List<Notice> }

pub fn values_of(notices: [Notice]) -> List<Value> { notices.map(notice => notice.value) }

pub fn outcome_of(value: Value, inputs: [Notice], earlier: Outcome?) -> Outcome {
  proved require all_agree(inputs)
  proved require if earlier is some(last) {
    is_labeled_exactly(last) and are_no_newer(last.inputs, inputs)
  }

  claim result.notice.value == value
    and identical(result.inputs, inputs)
    and is_labeled_exactly(result)

  label = if earlier is some(last) { next_label(last, inputs) } else { first_label(inputs) }
  Outcome { notice: Notice { value, label }, inputs }
}

fn first_label(inputs: [Notice]) -> Frozen<Label> {
  proved require all_agree(inputs)
  claim is_label_of(result, inputs)

  if inputs is [only] { return only.label }
  label = merged_label(inputs)
  label_like(label, inputs) else Frozen.of(label)
}

// The inputs agree, so it doesn't matter which of them a source's version is taken from.
fn merged_label(inputs: [Notice]) -> Label {
  proved require all_agree(inputs)
  claim is_label_of(result, inputs)

  var versions = Versions()
  for index, input in inputs {
    invariant every source, version in versions {
      any other in inputs { other.versions().get(source) == version }
    }

    invariant every done in inputs[..index], source, _ in done.versions() { versions.has(source) }

    changes = input.changes_from(inputs.get(index - 1))
    for count, (source, version) in changes {
      invariant every done in inputs[..index], id, _ in done.versions() { versions.has(id) }
      invariant every change in changes[..count] { versions.has(change.0) }

      versions[source] = version
    }
  }

  Label(versions)
}

// It's made from the last label, so that the two share all that hasn't changed.
fn next_label(last: Outcome, inputs: [Notice]) -> Frozen<Label> {
  proved require all_agree(inputs), is_labeled_exactly(last), are_no_newer(last.inputs, inputs)
  claim is_label_of(result, inputs)

  if label_like(last.notice.label, inputs) is some(whole) { return whole }
  var label = last.notice.label.value
  for index, input in inputs {
    invariant is_partly_updated(label, last.notice.label, inputs, index)

    changes = input.changes_from(last.inputs[index])
    for count, (source, version) in changes {
      invariant every change in changes[..count] { label.versions().get(change.0) == change.1 }

      label.set(source, version)
    }
  }

  Frozen.of(label)
}

// An input that reflects all the cell's sources has the cell's label already.
fn label_like(label: Label, inputs: [Notice]) -> Frozen<Label>? {
  proved require all_agree(inputs)
  proved require every input in inputs, source, _ in input.versions() {
    label.versions().has(source)
  }

  claim if result is some(whole) { is_label_of(whole, inputs) }

  inputs.first_where(input => input.label.has_same_sources(label))?.label
}

// The rest of this file defines the terms that the claims use.

pub spec fn is_result_of(formula: Formula, outcome: Outcome) -> Bool {
  outcome.notice.value == formula.value_for(values_of(outcome.inputs))
    and is_labeled_exactly(outcome)
}

// Each input reflects just the versions that the outcome is labeled with, and the label has no
// others.
pub spec fn is_labeled_exactly(outcome: Outcome) -> Bool {
  is_label_of(outcome.notice.label, outcome.inputs)
}

spec fn is_label_of(label: Label, inputs: [Notice]) -> Bool {
  all_come_from(label, inputs) and every input in inputs {
    every source, version in input.versions() { label.versions().get(source) == version }
  }
}

// The label has the versions of the first inputs, and each of its others is the last label's or an
// input's.
spec fn is_partly_updated(label: Label, last: Label, inputs: [Notice], count: Int) -> Bool {
  (every index in 0..min(count, inputs.size), source, version in inputs[index].versions() {
    label.versions().get(source) == version
  })
    and every source: CellId {
      label.versions().get(source) == last.versions().get(source)
        or (label.versions().get(source) is some(version)
          and any input in inputs { input.versions().get(source) == version })
    }
}

pub proof fn label_follows_inputs(earlier: Outcome, later: Outcome) {
  require is_labeled_exactly(earlier),
    is_labeled_exactly(later),
    are_no_newer(earlier.inputs, later.inputs)
  claim earlier.notice.is_no_newer_than(later.notice)
}
