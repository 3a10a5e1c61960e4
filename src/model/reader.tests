// Reads a run's output, and checks each line against the model. It sees only the text, and shares
// no code with the program.
import ./model { Model, ModelLabel, home_of }

type Display { cell: Int, value: Text, versions: ModelLabel, remark: Text }

fn number_in(name: Str) -> Int {
  name[1..].to_int() else panic("{name} isn't a cell or a worker")
}

// Reads the part of a line that's in brackets.
fn read_label(line: Str) -> ModelLabel? {
  var versions = ModelLabel()
  for word in (try line.cut('[').1).cut(']').0.words() {
    (source, version) = word.cut('@')
    versions[number_in(source)] = try (try version).to_int()
  }

  versions
}

fn label_text(versions: ModelLabel) -> Text {
  "[{versions.keys().sorted().map(source => "c{source}@{versions[source]}").join(" ")}]"
}

// Reads a line such as `c3 = 5 [c0@1 c2@0] calculated`.
fn read_display(line: Str) -> Display? {
  [name, "=", value, .., remark] = line.words().list() else return none
  Display { cell: number_in(name), value, versions: try read_label(line), remark }
}

fn Model.expect_possible(self, display: Display) {
  expect Set.of(display.versions.keys()) == @sources_of(display.cell)
  expected = @value(display.cell, display.versions)
  expect display.value == if expected is some(number) { "{number}" } else { "#DIV/0" }
}

fn Model.expect_follows(self, earlier: Display, later: Display) {
  expect earlier.versions.all((source, version) => version <= later.versions[source])
  expect (later.remark == "restored") == (later.versions == earlier.versions)
  if later.remark == "restored" or @cells[later.cell] is :source { return }
  has_same_inputs = @cells[later.cell].operands().all(operand => {
    @value(operand, earlier.versions) == @value(operand, later.versions)
  })

  expect later.remark == if has_same_inputs { "unchanged" } else { "calculated" }
}

// What a reader of the output knows about one cell.
type View {
  shown: Display? = none,
  calculating_until: Int? = none,
  heard: Map<Int, ModelLabel> = Map(),  // The newest notice that it has from each input.
  wait: Text? = none,                   // What it waited for at the end of the last tick.
}

type Delivery { due: Int, from: Int, to: Int, versions: ModelLabel }

// What a reader knows about a source's releases.
type Gate { newest: Int = 0, released: Int = 0, unconfirmed: List<Int>, gave_up: Bool = false }

// Something that's on its way to a source, and may make it release.
type Signal { due: Int, source: Int, kind: SignalKind }
type SignalKind = seen(watcher: Int, version: Int) | patience

// Follows a run's output a tick at a time, and checks each line against the model.
type Reader {
  model: Model,
  views: List<View>,
  gates: List<Gate>,                      // For each cell.
  workers: List<Int>,                     // For each cell.
  down: Set<Int> = Set(),                 // Workers.
  held_edits: List<Int> = [],             // The source of each, in the order that they were made.
  next_displays: List<(Int, Text)> = [],  // The cell and the remark of each that a restart owes.
  deliveries: List<Delivery> = [],
  signals: List<Signal> = [],      // In the order that they were set off.
  next_messages: List<Text> = [],  // Those that the next lines have to send, in order.
}

fn Reader.read(edit self, time: Int, line: Str) {
  if not @next_messages.is_empty() {
    expect line.cut_text(", due at").0 == @next_messages.remove(0)
  }

  if read_display(line) is some(display) { return @see(time, display) }
  if line.contains(" -> ") { @check_route(time, line) }
  if is_echo(line) { expect @next_displays.is_empty() }
  match line.words().list() {
    [_, "releases", ..] => expect @next_release(time) == copy line
    [from, "->", to, "seen", _, "due", "at", tick] => {
      (watcher, source) = (number_in(from), number_in(to.trim_suffix(":")))
      version = @views[watcher].shown?.versions.get(source) else panic("nothing was seen: {line}")
      expect @model.watched.has(watcher) and line.starts_with(seen_text(watcher, source, version))
      due = tick.to_int() else panic("can't read {line}")
      @signals.push(Signal { due, source, kind: :seen(watcher, version) })
    }
    [name, "calculates", "until", tick] => @views[number_in(name)].calculating_until = tick.to_int()
    ["the", "edit", "of", name, ..] => {
      expect @is_down(number_in(name))
      @held_edits.push(number_in(name))
    }
    ["worker", name, "crashes"] => {
      @down.add(number_in(name))
      for cell in @cells_on(number_in(name)) { @crash(cell) }
    }
    ["worker", name, "restarts"] => {
      @down.swap_remove(number_in(name))
      @restart(@cells_on(number_in(name)))
    }
    [name, "moves", "to", worker] => @move(number_in(name), number_in(worker))
    [from, "->", to, .., "due", "at", tick] => if read_label(line) is some(versions) {
      expect line.starts_with(@notice_text(number_in(from), number_in(to.trim_suffix(":"))))
      @deliveries.push(Delivery {
        due: tick.to_int() else panic("can't read {line}"),
        from: number_in(from),
        to: number_in(to.trim_suffix(":")),
        versions,
      })
    }
    else => {}
  }
}

fn is_echo(line: Str) -> Bool { line.starts_with("worker ") or line.contains(" moves to ") }

fn Reader.is_down(self, cell: Int) -> Bool { @down.has(@workers[cell]) }

fn Reader.cells_on(self, worker: Int) -> List<Int> {
  List.filled_by(@workers.size, cell => Int(cell)).filter(cell => @workers[cell] == worker)
}

// A message's delay goes by where its two cells are when it's sent, and its loss by where the
// second is when it arrives.
fn Reader.check_route(self, time: Int, line: Str) {
  [sender, "->", receiver, .., last] = line.words().list() else panic("can't read {line}")
  (from, to) = (number_in(sender), number_in(receiver.trim_suffix(":")))
  if last == "lost" {
    expect @is_down(to)
    return
  }

  due = last.to_int() else panic("can't read {line}")
  expect not @is_down(from)
  delays = @model.delays_of(@workers[from], @workers[to], time)
  expect delays.any(delay => delay.shortest <= due - time <= delay.longest)
}

// A cell sends nothing but what it's showing, except that a paced cell gets a source's last
// release.
fn Reader.notice_text(self, from: Int, to: Int) -> Text {
  if @model.cells[from] is :source and @model.is_paced(to) {
    version = @gates[from].released
    return "c{from} -> c{to}: {@model.histories[from][version]} [c{from}@{version}]"
  }

  shown = @views[from].shown else panic("c{from} has nothing to send")
  "c{from} -> c{to}: {shown.value} {label_text(shown.versions)}"
}

fn seen_text(watcher: Int, source: Int, version: Int) -> Text {
  "c{watcher} -> c{source}: seen [c{source}@{version}]"
}

fn Reader.see(edit self, time: Int, display: Display) {
  @model.expect_possible(display)
  (cell, earlier) = (display.cell, @views[display.cell].shown)
  if earlier is some(before) { @model.expect_follows(before, display) }
  expect not @is_down(cell)
  if display.remark == "restored" or not @next_displays.is_empty() {
    expect @next_displays.remove(0) == (cell, display.remark)
  }

  if @views[cell].calculating_until.take() is some(until) {
    expect time == until and display.remark == "calculated"
  }

  @views[cell].shown = display
  if @model.cells[cell] is :source { @see_source(time, display) }

  is_deferred = display.remark == "edited" and @is_deferring(cell)
  @next_messages = @model.dependents_of(cell)
    .filter(to => not (is_deferred and @model.is_paced(to)))
    .map(to => @notice_text(cell, to))
  is_restored = display.remark == "restored"
  for source in display.versions.keys().sorted() {
    version = display.versions[source]
    if @model.watched.has(cell) and (is_restored or earlier?.versions.get(source) != version) {
      @next_messages.push(seen_text(cell, source, version))
    }
  }

  if is_restored {
    @next_messages += @model.cells[cell].operands().map(to => "c{cell} -> c{to}: please resend")
    @next_messages += @model.watchers_of(cell).map(to => "c{cell} -> c{to}: please confirm")
  }
}

fn Reader.is_deferring(self, cell: Int) -> Bool { @gates[cell].released < @gates[cell].newest }

fn Reader.see_source(edit self, time: Int, display: Display) {
  source = display.cell
  was_patient = @is_deferring(source) and display.remark == "edited"
  @gates[source].newest = display.versions[source]
  if display.remark == "edited" and @gates[source].unconfirmed.is_empty() { @release(source) }
  if @is_deferring(source) and not was_patient {
    var due = time + @model.patience
    if @gates[source].gave_up and @model.patience > 0 {
      due = time + 1
      while due % @model.patience != 0 { due += 1 }
    }

    @signals.push(Signal { due, source, kind: :patience })
  }
}

fn Reader.release(edit self, source: Int) {
  gate = @gates[source]
  watchers = @model.watchers_of(source)
  for watcher in watchers {
    expect gate.unconfirmed.has(watcher)
      or @views[watcher].shown?.versions.get(source) == gate.released
  }

  @gates[source] = Gate { newest: gate.newest, released: gate.newest, unconfirmed: watchers }
  @cancel_patience(source)
}

fn Reader.cancel_patience(edit self, source: Int) {
  @signals.retain(signal => signal.source != source or signal.kind != :patience)
}

// Takes the signals that are due until one makes its source release, and returns the line for that.
fn Reader.next_release(edit self, time: Int) -> Text? {
  while @signals.find_where(signal => signal.due == time) is some(position) {
    Signal { source, kind, .. } = @signals.remove(position)
    if @model.is_down(source, time) { continue }
    if kind is :seen(watcher, version) {
      if version == @gates[source].released {
        @gates[source].unconfirmed.retain(other => other != watcher)
      }

      if not @is_deferring(source) or not @gates[source].unconfirmed.is_empty() { continue }
    }

    without = @gates[source].unconfirmed.map(watcher => "c{watcher}").join(", ")
    @release(source)
    @gates[source].gave_up = kind is :patience
    @next_messages = @model.dependents_of(source)
      .filter(to => @model.is_paced(to))
      .map(to => @notice_text(source, to))
    line = "c{source} releases [c{source}@{@gates[source].released}]"
    return if kind is :patience { "{line} without {without}" } else { line }
  }

  none
}

// A cell keeps only what it shows, and the inputs that this came from.
fn Reader.crash(edit self, cell: Int) {
  var saved = View { shown: @views[cell].shown }
  if saved.shown is some(shown) {
    for input in @model.cells[cell].operands() {
      sources = @model.sources_of(input).keys()
      saved.heard[input] = Map.of(sources, source => (source, shown.versions[source]))
    }
  }

  @views[cell] = saved
  @gates[cell].unconfirmed = @model.watchers_of(cell)
  @gates[cell].gave_up = false
  @cancel_patience(cell)
}

// The cells show what they saved, and then their held edits are made.
fn Reader.restart(edit self, cells: [Int]) {
  for cell in cells {
    if @views[cell].shown is not none { @next_displays.push((cell, "restored")) }
  }

  for source in @held_edits {
    if cells.has(source) { @next_displays.push((source, "edited")) }
  }

  @held_edits.retain(source => not cells.has(source))
}

fn Reader.move(edit self, cell: Int, worker: Int) {
  if @down.has(worker) { @crash(cell) } else if @is_down(cell) { @restart([cell]) }

  @workers[cell] = worker
}

// Delivers the notices that are due, and returns the `waits for` lines that the tick should end
// with.
fn Reader.end_tick(edit self, time: Int) -> List<Text> {
  expect @next_messages.is_empty() and @next_displays.is_empty() and @next_release(time) is none
  for delivery in @deliveries {
    if delivery.due != time or @model.is_down(delivery.to, time) { continue }
    edit newest = @views[delivery.to].heard.get_or_insert(delivery.from, delivery.versions)
    if newest.values().sum() < delivery.versions.values().sum() { newest = copy delivery.versions }
  }

  @deliveries.retain(delivery => delivery.due > time)
  var lines = List<Text>()
  for cell in 0..@views.size {
    if @model.is_down(cell, time) { continue }
    wait = @wait_of(cell)
    if wait is some(text) and wait != @views[cell].wait { lines.push("c{cell} {text}") }
    @views[cell].wait = wait
    if @views[cell].calculating_until is some(until) {
      expect until > time
    } else if wait is none {
      @views[cell].expect_caught_up()
    }
  }

  lines
}

// A cell that's neither waiting nor calculating shows the newest that it has heard.
fn View.expect_caught_up(self) {
  expect @shown is some(shown) and @heard.all((_, versions) => {
    versions.all((source, version) => shown.versions[source] == version)
  })
}

fn Reader.wait_of(self, cell: Int) -> Text? {
  if @is_deferring(cell) {
    gate = @gates[cell]
    return "waits for {gate.unconfirmed.map(watcher => "c{watcher} [c{cell}@{gate.released}]").join(", ")}"
  }

  heard = @views[cell].heard
  wanted = @model.cells[cell].operands().filter_map(input => {
    own = heard.get(input) else return "c{input} [any value]"
    var missing = ModelLabel()
    for source, version in own {
      newest = heard.values().filter_map(other => other.get(source)).max() else version
      if newest > version { missing[source] = newest }
    }

    if missing.is_empty() { none } else { "c{input} {label_text(missing)}" }
  })

  if wanted.is_empty() { none } else { "waits for {wanted.join(", ")}" }
}

// The line that a cell should have in the closing summary.
fn Reader.summary(self, cell: Int, time: Int) -> Text {
  view = @views[cell]
  var text = "  c{cell} has no value"
  if view.shown is some(shown) {
    is_current = shown.versions.all((source, version) => version == @model.edit_count(source, time))
    text = "  c{cell} = {shown.value} {label_text(shown.versions)} "
    text.add(if is_current { "up to date" } else { "out of date" })
  }

  if @model.is_down(cell, time) { text.add("; worker w{@model.worker_of(cell, time)} is down") }
  if view.calculating_until is not none { text.add("; calculating") }
  if @wait_of(cell) is some(wait) { text.add("; {wait}") }
  text
}

// Checks all that a run printed with `--messages`, and returns each cell's closing line.
pub fn check_output(model: Model, output: Str, last_tick: Int, is_stopped: Bool) -> List<Text> {
  (history, some(ending)) =
    output.cut_text("\n\n") else panic("a blank line comes before the cells")

  var ticks = List.filled(last_tick + 1, List<Text>())
  for line in history.lines() {
    (tick, some(event)) = line.trim_start().cut_text("  ") else panic("can't read {line}")
    ticks[tick.to_int() else panic("can't read {line}")].push(event)
  }

  gates = List.filled_by(model.cells.size, cell => Gate { unconfirmed: model.watchers_of(cell) })
  workers = List.filled_by(model.cells.size, cell => home_of(cell))
  var reader = Reader { model, views: List.filled(model.cells.size, View {}), gates, workers }
  for time, lines in ticks {
    expect lines.filter(is_echo) == model.echoes.filter(echo => echo.0 == time).map(echo => echo.1)
    for line in lines { reader.read(time, line) }
    expect lines.filter(line => line.contains("waits for")) == reader.end_tick(time)
  }

  expect is_stopped or reader.signals.is_empty()
  summaries = ending.lines()[1..].map(line => copy line)
  expect summaries == List.filled_by(model.cells.size, cell => reader.summary(cell, last_tick))
  summaries
}
