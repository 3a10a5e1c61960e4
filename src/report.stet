// Puts a simulation into words.
import ./cluster { Envelope }
import ./inbox { Need }
import ./label { CellId, Version }
import ./notebook { Notebook }
import ./notice { Notice }
import ./simulation { Entry, Simulation, settles_as_one_machine_would }
import ./tokens { Time }
import ./waits { Wait, wait_of }

// Runs the simulation until nothing is left to happen, or up to and including the tick `until`.
// It prints a line for each thing that happens, and then one for each cell.
pub fn print_run<E>(
  edit simulation: Simulation,
  until: Time?,
  shows_messages: Bool,
  print: fn(Str) fails E,
) {
  proved require simulation.is_on_track()
  claim if succeeds and until is none { simulation.next_time() is none }

  // Once edits stop and messages arrive, every value matches a single machine's.
  claim if succeeds and simulation.has_settled() {
    simulation.edits == (old simulation).all_edits()
      and every cell in 0..simulation.notebook.cells.size { simulation.is_final(cell) }
  }

  while simulation.next_time() is some(time) {
    invariant simulation.is_on_track() and simulation.all_edits() == (old simulation).all_edits()

    if until is some(last) and time > last {
      return print_cells(simulation, "Stopped after tick {last}:", print)
    }

    tick = "{time}".pad_start(5)
    while simulation.next_time() == time {
      for entry in simulation.step() {
        if entry is :sent(_, _) and not shows_messages { continue }
        print("{tick}  {describe(simulation.notebook, entry)}")
      }
    }
  }

  proof settles_as_one_machine_would(simulation)
  print_cells(simulation, "Nothing more happens after tick {simulation.timing.now}:", print)
}

fn print_cells<E>(simulation: Simulation, heading: Str, print: fn(Str) fails E) {
  proved require simulation.is_on_track()

  print("")
  print(heading)
  for cell in 0..simulation.cluster.nodes.size { print("  {cell_summary(simulation, cell)}") }
}

fn describe(notebook: Notebook, entry: Entry) -> Text {
  match entry {
    :shown(cell, notice, cause) =>
      "{notebook.name_of(cell)} = {notice_text(notebook, notice)} {cause.name}"
    :calculating(cell, until) => "{notebook.name_of(cell)} calculates until {until}"
    :waiting(cell, wait) => "{notebook.name_of(cell)} {wait_text(notebook, cell, wait)}"
    :released(source, version, without) => release_text(notebook, source, version, without)
    :sent(envelope, arrival) => "{envelope_text(notebook, envelope)}, due at {arrival}"
    :lost(envelope) => "{envelope_text(notebook, envelope)}, lost"
    :held(change) =>
      "the edit of {notebook.name_of(change.source)} to {change.number} is held for its worker"
    :crashed(worker) => "worker {notebook.worker_name(worker)} crashes"
    :restarted(worker) => "worker {notebook.worker_name(worker)} restarts"
    :moved(cell, worker) => "{notebook.name_of(cell)} moves to {notebook.worker_name(worker)}"
  }
}

fn cell_summary(simulation: Simulation, cell: CellId) -> Text {
  proved require simulation.is_on_track()

  notebook = simulation.notebook
  node = simulation.cluster.nodes[cell]
  var parts = List<Text>()
  if node.shown() is some(notice) {
    freshness = if simulation.is_up_to_date(cell) { "up to date" } else { "out of date" }
    parts.push("{notebook.name_of(cell)} = {notice_text(notebook, notice)} {freshness}")
  } else {
    parts.push("{notebook.name_of(cell)} has no value")
  }

  if simulation.is_down(cell) {
    parts.push("worker {notebook.worker_name(simulation.placement.worker_of(cell))} is down")
  }

  if node.is_calculating() { parts.push("calculating") }
  if wait_of(node) is some(wait) { parts.push(wait_text(notebook, cell, wait)) }
  parts.join("; ")
}

fn envelope_text(notebook: Notebook, envelope: Envelope) -> Text {
  route = "{notebook.name_of(envelope.from)} -> {notebook.name_of(envelope.to)}"
  "{route}: {message_text(notebook, envelope)}"
}

fn message_text(notebook: Notebook, envelope: Envelope) -> Text {
  match envelope.message {
    :notice(notice) => notice_text(notebook, notice)
    :resend => "please resend"
    :seen(version) => "seen {version_text(notebook, envelope.to, version)}"
    :confirm => "please confirm"
  }
}

fn wait_text(notebook: Notebook, cell: CellId, wait: Wait) -> Text {
  wanted = match wait {
    :inputs(needs) => needs.map(need => need_text(notebook, cell, need))
    :watchers(deferral) => {
      release = version_text(notebook, cell, deferral.release)
      deferral.unconfirmed.map(watcher => "{notebook.name_of(watcher)} {release}")
    }
  }

  "waits for {wanted.join(", ")}"
}

fn need_text(notebook: Notebook, cell: CellId, need: Need) -> Text {
  input = notebook.name_of(notebook.cells[cell].inputs[need.input])
  match need.lack {
    :first_value => "{input} [any value]"
    :versions(versions) => "{input} {versions_text(notebook, versions.into_list().sorted())}"
  }
}

fn release_text(notebook: Notebook, source: CellId, version: Version, without: [CellId]) -> Text {
  text = "{notebook.name_of(source)} releases {version_text(notebook, source, version)}"
  if without.is_empty() { return text }
  "{text} without {without.map(watcher => notebook.name_of(watcher)).join(", ")}"
}

fn notice_text(notebook: Notebook, notice: Notice) -> Text {
  "{notice.value.text()} {versions_text(notebook, notice.label.entries())}"
}

fn versions_text(notebook: Notebook, versions: [(CellId, Version)]) -> Text {
  var text = "["
  for index, (source, version) in versions {
    if index > 0 { text.push(' ') }
    text.add("{notebook.name_of(source)}@{version}")
  }

  text + "]"
}

fn version_text(notebook: Notebook, source: CellId, version: Version) -> Text {
  versions_text(notebook, [(source, version)])
}
