// Runs small notebooks through every possible order of edits, deliveries, calculations and crashes.
import ./notebook { notebook_of }
import ./waits { wait_of }

type Happening = delivery(from: CellId, to: CellId, Message) | calculation(CellId) | restart(CellId)

type World {
  nodes: List<Node>,
  pending: List<Happening> = [],
  edits_made: List<Size>,  // For each source.
  crashes_made: Size = 0,
}

// A notebook whose first cells are its sources, with its arithmetic written out again by hand.
type Trial {
  lines: List<Text>,
  histories: List<List<Int>>,              // Each source's number at each version.
  single_machine: fn([Int]) -> List<Int>,  // From the sources' numbers to every cell's.
  crashes: Size = 0,
  watched: List<CellId> = [],
}

fn Happening.key(self) -> Text {
  match self {
    :delivery(from, to, :notice(notice)) => "{from}>{to} {notice.label.entries()}"
    :delivery(from, to, :resend) => "{from}>{to}"
    :delivery(from, to, :seen(version)) => "{from}>{to} seen {version}"
    :delivery(from, to, :confirm) => "{from}>{to} confirm"
    :calculation(cell) => "{cell}"
    :restart(cell) => "restart {cell}"
  }
}

fn World.is_down(self, cell: CellId) -> Bool { @pending.has(:restart(cell)) }

// Carries out a node's actions, and checks each value that it shows.
fn World.act(edit self, trial: Trial, id: CellId, event: fn(edit Node) -> List<Action>) {
  var before = @nodes[id].shown()
  released_before = @nodes[id].last_release()
  for action in event(edit @nodes[id]) {
    match action {
      :send(to, message) => @pending.push(:delivery(id, to, message))
      :calculate => @pending.push(:calculation(id))
      // Patience never runs out here, so confirmations alone have to get every edit through.
      :start_patience(_, _) | :release(_, _) => {}
      :show(notice, _) => {
        numbers = List.filled_by(trial.histories.size, source => {
          trial.histories[source][notice.label.get(source) else 0]
        })

        expect notice.value == :number(trial.single_machine(numbers)[id])
        if before is some(earlier) {
          expect earlier.label.entries().all(
            ((source, version)) => notice.label.get(source) is some(later) and version <= later
          )
        }

        before = notice
      }
    }
  }

  @expect_paced(trial, id, released_before)
  @pending.sort_by(happening => happening.key())
}

// In these trials, each watched cell depends on every source.
fn World.expect_paced(self, trial: Trial, id: CellId, released_before: Version?) {
  if @nodes[id].last_release() == released_before { return }
  for watcher in trial.watched { expect @nodes[watcher].version_shown(id) == released_before }
}

fn World.successors(self, trial: Trial) -> List<World> {
  var worlds = List<World>()
  for index in 0..@pending.size {
    var next = copy self
    match next.pending.remove(index) {
      :delivery(_, to, _) if @is_down(to) => {}
      :delivery(from, to, message) =>
        next.act(trial, to, (edit node) => node.receive(from, message))
      :calculation(cell) => next.act(trial, cell, (edit node) => node.finish_calculation())
      :restart(cell) => next.act(trial, cell, (edit node) => node.restart())
    }

    worlds.push(next)
  }

  for source, history in trial.histories {
    if @is_down(source) { continue }
    number = history.get(@edits_made[source] + 1) else continue
    var next = copy self
    next.edits_made[source] += 1
    next.act(trial, source, (edit node) => node.set(number))
    worlds.push(next)
  }

  for cell in 0..@nodes.size {
    if @crashes_made == trial.crashes or @is_down(cell) { continue }
    var next = copy self
    next.crashes_made += 1
    next.pending.retain(happening => happening != :calculation(cell))
    next.pending.push(:restart(cell))
    next.act(trial, cell, (edit node) => {
      node.crash()
      []
    })

    worlds.push(next)
  }

  worlds
}

// With nothing in flight and nobody down, every cell has caught up with the edits so far.
fn World.expect_settled(self, trial: Trial) {
  numbers =
    List.filled_by(trial.histories.size, source => trial.histories[source][@edits_made[source]])
  for id, expected in trial.single_machine(numbers) {
    expect @nodes[id].shown() is some(shown)
      and shown.value == :number(expected)
      and shown.label.entries().all(((source, version)) => version == @edits_made[source])
    expect wait_of(@nodes[id]) is none and not @nodes[id].is_calculating()
  }
}

// Equal worlds have equal keys, and most others don't.
fn World.key(self) -> Text {
  cells = @nodes.map(node => "{node.shown().map(shown => shown.label.entries()) else []}")
  "{@pending.map(happening => happening.key())} {cells}"
}

// Returns the number of different states that it reached.
fn explore(trial: Trial) -> Int {
  notebook = notebook_of(trial.lines.map(line => line[..]))
  (cells, watching) = (notebook.cells, Watching(notebook, Set.of(trial.watched)))
  var first = World {
    nodes: List.filled_by(cells.size, id => Node(id, cells[id], watching)),
    edits_made: List.filled(trial.histories.size, 0),
  }

  for id in 0..cells.size { first.act(trial, id, (edit node) => node.start()) }
  var seen = Map<Text, List<World>>(), unvisited: List<World> = [first]
  while unvisited.pop() is some(world) {
    if world.pending.is_empty() { world.expect_settled(trial) }
    for next in world.successors(trial) {
      edit alike = seen.get_or_insert(next.key(), [])
      if alike.has(next) { continue }
      alike.push(next)
      unvisited.push(next)
    }
  }

  seen.values().sum(worlds => worlds.size)
}

const diamond_lines: List<Text> = [
  "source x = 1",
  "cell fast = x + 1",
  "cell slow = x / 10",
  "cell chart = fast * 100 + slow",
]

fn diamond(sources: [Int]) -> List<Int> {
  x = sources[0]
  [x, x + 1, x / 10, (x + 1) * 100 + x / 10]
}

test "a fast and a slow path from one source never mix, in any order of events" {
  expect explore(Trial { lines: diamond_lines, histories: [[1, 2, 30]], single_machine: diamond })
    > 100
}

test "a diamond recovers from a crash of any node at any moment" {
  trial = Trial { lines: diamond_lines, histories: [[1, 30]], single_machine: diamond, crashes: 1 }
  expect explore(trial) > 100
}

fn doubled(sources: [Int]) -> List<Int> { [sources[0], sources[0] * 2] }

test "a link recovers when both its ends crash, or one crashes again" {
  lines: List<Text> = ["source x = 1", "cell y = x * 2"]
  expect explore(Trial { lines, histories: [[1, 2, 2]], single_machine: doubled, crashes: 3 }) > 100
}

fn crossing(sources: [Int]) -> List<Int> {
  (x, y) = (sources[0], sources[1])
  [x, y, x + y, x - y, (x + y) * (x - y)]
}

test "two sources that reach two cells in different orders never mix" {
  lines: List<Text> = [
    "source x = 5",
    "source y = 2",
    "cell sum = x + y",
    "cell gap = x - y",
    "cell chart = sum * gap",
  ]

  expect explore(Trial { lines, histories: [[5, 11], [2, 3]], single_machine: crossing }) > 100
}

test "a watched diamond is shown each release, whichever node crashes" {
  trial = Trial {
    lines: diamond_lines,
    histories: [[1, 2, 30]],
    single_machine: diamond,
    crashes: 1,
    watched: [3],
  }

  expect explore(trial) > 100
}

test "confirmations recover when both a source and its watcher crash" {
  lines: List<Text> = ["source x = 1", "cell y = x * 2"]
  trial = Trial { lines, histories: [[1, 2, 3]], single_machine: doubled, crashes: 2, watched: [1] }
  expect explore(trial) > 100
}
