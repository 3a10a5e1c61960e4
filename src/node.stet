// The rules that each node follows. A node has one cell, and knows only its own inputs,
// dependents and watchers. It has no clock and no network: each method takes an event, and returns
// what to do.
//
// The rules for every node come first, then a source's, and then a formula cell's.
part lemmas/reporting, terms/node

import ./cell { Cell }
import ./inbox { hears_more }
import ./label { CellId, Version }
import ./notebook { Definition }
import ./notice { Notice }
import ./outcome { Outcome, is_result_of }
import ./patience { Patience }
import ./source { Revision, Source }
import ./watching { Watching }

pub type Message =
  | notice(Notice)
  | resend  // The sender has restarted, and asks for this input's latest notice.
  | seen(Version)  // The sender is watched, and has shown this version of the source that gets it.
  | confirm  // The sender is a source that has restarted, and asks what this watcher has seen.

// Why a value is being shown.
pub type Cause = initial | edited | calculated | unchanged | restored

pub type Action =
  | show(Notice, Cause)
  | send(to: CellId, Message)
  | calculate  // Call `finish_calculation` when the calculation's time is up.
  // Call `lose_patience` when the patience is up, if that's still the source's last release.
  | start_patience(release: Version, Patience)
  | release(Version, without: List<CellId>)  // Report that a source has stopped deferring.

pub type Role = source(Source) | formula(Cell)

pub type Node {
  pub readonly id: CellId,
  pub readonly inputs: List<CellId>,
  pub readonly dependents: List<CellId>,
  is_watched: Bool,
  positions: Map<CellId, Size>,  // Of each input.
  pub readonly role: Role,
}
  claim every input, position in @positions { @inputs.get(position) == input }
  claim if @role is :source(source) {
    every dependent in @dependents { source.paced.has(dependent) or source.unpaced.has(dependent) }
  }
  claim every method { @is_same_cell_as(old self) }
  claim every method { @is_no_older_than(old self) }
  // Only an edit changes a source, so no crash loses one.
  claim every method except [set] { identical(@source()?.newest, (old self).source()?.newest) }
  claim every method {
    if @source() is some(now) {
      now.released == now.newest or now.released == (old self).source()?.released
    }
  }
  claim every method except [receive, receive_seen, lose_patience] { @counts_only(old self, none) }
  // Only a message gives a node a notice, and only a crash makes it forget one.
  claim every method except [receive, receive_notice] { @keeps_no_more_than(old self) }
  claim every method except [crash] { @has_heard_as_much_as(old self) }

pub fn Node.new(id: CellId, definition: Definition, watching: Watching) -> Node {
  claim result.is_built_from(id, definition) and not result.is_calculating()
  claim if definition.content is :source(number) {
    result.source() is some(source)
      and source.newest == Revision { number, version: 0 }
      and source.released == source.newest
      and source.awaits_all()
  } else {
    result.shown() is none
  }

  claim every from: CellId, notice: Notice { not result.keeps(from, notice) }

  role: Role = match definition.content {
    :source(initial) => :source(Source(id, initial, definition.dependents, watching))
    :formula(formula, _) => :formula(Cell(formula))
  }

  var positions = Map<CellId, Size>()
  for position, input in definition.inputs { positions[input] = position }
  Node {
    id,
    inputs: definition.inputs,
    dependents: definition.dependents,
    is_watched: watching.is_watched(id),
    positions,
    role,
  }
}

// --- The rules for every node ---

// None until a formula has been calculated for the first time.
pub fn Node.shown(self) -> Notice? {
  match @role {
    :source(source) => source.newest.notice(@id)
    :formula(cell) => cell.shown?.notice
  }
}

// The newest notice that the dependent may have.
pub fn Node.notice_for(self, dependent: CellId) -> Notice? { @release_for(dependent) else @shown() }

pub fn Node.version_shown(self, source: CellId) -> Version? { (try @shown()).label.get(source) }

pub fn Node.start(edit self) -> List<Action> {
  claim @times_its_deferral(old self, result)
  claim @moves_on((old self).is_calculating(), result)
  claim @reports(old self, result) and @is_all_that_is_told(result)
  claim @shown() is none or @cell() is not none or @announces(result)

  if @role is :source(source) { @announce(source.newest.notice(@id), :initial) } else { @advance() }
}

// The node gets no more events until `restart`, and its calculation or its patience never ends.
pub fn Node.crash(edit self) {
  claim identical(@shown(), (old self).shown()) and not @is_calculating()
  claim @source()?.released == (old self).source()?.released

  match edit @role {
    :source(source) => source.crash()
    :formula(cell) => cell.crash()
  }
}

// The node may have missed notices, so it asks for them again. It may have missed a dependent's
// request too, so it repeats its own. Whichever end of a link restarts last thus repairs that link,
// and no timer is needed. Confirmations are repaired in the same way.
pub fn Node.restart(edit self) -> List<Action> {
  claim @moves_on((old self).is_calculating(), result)
  claim @reports(old self, result)
  claim every notice: Notice {
    if tells(result, notice) {
      @shows(notice) or (old self).shows(notice) or @has_released(notice)
    }
  }

  claim @source() is none or @is_all_that_is_told(result)
  claim @times_its_deferral(old self, result)
  claim if @awaited_release() is some(release) { starts_patience(result, release) }
  claim if @source() is some(source) {
    every watcher in source.watchers { sends(result, watcher, :confirm) }
  }

  claim shows_oldest_first(result)
  claim @shown() is none or @announces(result)
  claim every input in @inputs { sends(result, input, :resend) }

  var actions = if @shown() is some(notice) {
    @announce_and_confirm(notice, :restored, none)
  } else {
    []
  }

  actions += send_to_each(@inputs, :resend)
  actions + if @role is :source(source) { resume_pacing(source) } else { @advance() }
}

pub fn Node.receive(edit self, from: CellId, message: Message) -> List<Action> {
  claim @reports(old self, result) and @is_all_that_is_told(result)
  claim @times_its_deferral(old self, result)
  claim @has_handled(old self, from, message, result)

  match message {
    :notice(notice) => @receive_notice(from, notice)
    :resend => @answer_resend(from)
    :seen(version) => @receive_seen(from, version)
    :confirm => @answer_confirm(from)
  }
}

// With nothing to show yet there's no reply, since the first value will be sent anyway.
fn Node.answer_resend(self, dependent: CellId) -> List<Action> {
  if @notice_for(dependent) is some(notice) { [:send(dependent, :notice(notice))] } else { [] }
}

// Dependents are told even when the value is the same as before, or they would wait forever for it
// to catch up with their other inputs.
fn Node.announce(self, notice: Notice, cause: Cause) -> List<Action> {
  claim identical(
    result,
    [Action.show(notice, cause)] + @dependents.map(
      dependent => Action.send(dependent, :notice(@release_for(dependent) else notice))
    ),
  )

  var actions: List<Action> = [:show(notice, cause)]
  for dependent in @dependents {
    actions.push(:send(dependent, :notice(@release_for(dependent) else notice)))
  }

  actions
}

fn send_to_each(cells: [CellId], message: Message) -> List<Action> {
  cells.map(cell => Action.send(cell, message))
}

// --- The rules for a source. source.stet decides when it releases an edit. ---

pub fn Node.set(edit self, number: Int) -> List<Action> {
  claim @moves_on((old self).is_calculating(), result)
  claim @reports(old self, result) and @is_all_that_is_told(result)
  claim @shown() is some(notice) and displays(result, notice)
  claim @announces(result) or @awaited_release() is not none
  claim @times_its_deferral(old self, result)

  // Further edits don't extend the patience.
  claim (old self).awaited_release() is none
    or every release: Version { not starts_patience(result, release) }
  claim (old self).source() is some(was)
    and @source() is some(now)
    and now.newest.number == number
    and now.newest.version == was.newest.version + 1

  :source(source) = edit @role else panic("only a source can be edited")
  was_deferring = source.is_deferring()
  source.set(number)
  notice = source.newest.notice(@id)
  if not source.is_deferring() { return @announce(notice, :edited) }
  var actions = [Action.show(notice, :edited)] + send_to_each(source.unpaced, :notice(notice))
  if not was_deferring {
    actions.push(:start_patience(source.released.version, source.patience))
  }

  actions
}

fn Node.receive_seen(edit self, watcher: CellId, version: Version) -> List<Action> {
  :source(source) = edit @role else panic("only a source gets confirmations")
  if source.confirm(watcher, version) { announce_release(@id, source, without: []) } else { [] }
}

pub fn Node.lose_patience(edit self) -> List<Action> {
  claim @reports(old self, result) and @is_all_that_is_told(result) and not calculates(result)
  claim @times_its_deferral(old self, result) and releases(result)
  claim @source() is some(source) and not source.is_deferring() and source.awaits_all()

  :source(source) = edit @role else panic("only a source has patience")
  without = source.lose_patience()
  announce_release(@id, source, without)
}

// A crash has cost the source its confirmations, and any patience that was running.
fn resume_pacing(source: Source) -> List<Action> {
  var actions = send_to_each(source.watchers, :confirm)
  if source.is_deferring() {
    actions.push(:start_patience(source.released.version, source.patience))
  }

  actions
}

// The other dependents have had this version since it was made.
fn announce_release(id: CellId, source: Source, without: List<CellId>) -> List<Action> {
  [Action.release(source.released.version, without)]
    + send_to_each(source.paced.keys(), :notice(source.released.notice(id)))
}

// The last release, if a newer version is being deferred from the dependent.
fn Node.release_for(self, dependent: CellId) -> Notice? {
  :source(source) = @role else return none
  if not source.is_deferring() or not source.paced.has(dependent) { return none }
  source.released.notice(@id)
}

pub fn Node.last_release(self) -> Version? {
  if @role is :source(source) { source.released.version } else { none }
}

// --- The rules for a formula cell. cell.stet decides when it calculates. ---

fn Node.receive_notice(edit self, from: CellId, notice: Notice) -> List<Action> {
  input = @positions.get(from) else panic("only a cell's inputs send it notices")
  :formula(cell) = edit @role else panic("a source has no inputs")
  spec earlier = cell.inbox
  cell.receive(input, notice)
  proof hears_more(earlier, cell.inbox)
  @advance()
}

fn Node.advance(edit self) -> List<Action> {
  claim @moves_on((old self).is_calculating(), result)
  claim @reports(old self, result) and @is_all_that_is_told(result)
  claim is_untimed(result) and identical(@source(), (old self).source())

  :formula(cell) = edit @role else return []
  earlier = cell.shown?.notice
  match cell.advance() {
    :idle => []
    :started_calculation => [:calculate]
    :unchanged(notice) => @announce_and_confirm(notice, :unchanged, earlier)
  }
}

pub fn Node.finish_calculation(edit self) -> List<Action> {
  claim @moves_on(false, result)
  claim @reports(old self, result) and @announces(result)
  claim shows_oldest_first(result)
  claim @source() is none and is_untimed(result)
  claim every notice: Notice {
    if tells(result, notice) { @shows(notice) or (old self).would_calculate(notice) }
  }

  earlier = @shown()
  :formula(cell) = edit @role else panic("a source doesn't calculate")
  notice = cell.finish_calculation()
  spec finished = self
  first = @announce_and_confirm(notice, :calculated, earlier)
  rest = @advance()
  proof reports_in_turn(old self, first, finished, rest, self)
  first + rest
}

// A watched cell confirms each version that wasn't on its earlier label.
fn Node.announce_and_confirm(self, notice: Notice, cause: Cause, earlier: Notice?) -> List<Action> {
  proved require @shows(notice)
  claim @announces(result)
    and @is_all_that_is_told(result)
    and is_untimed(result)
    and not calculates(result)
  claim every source: CellId, version: Version {
    sends(result, source, :seen(version))
      == (@is_watched
        and notice.versions().get(source) == version
        and earlier?.versions().get(source) != version)
  }

  actions = @announce(notice, cause)
  if not @is_watched { return actions }
  news = notice.changes_from(earlier)
  actions + news.map(((source, version)) => Action.send(source, :seen(version)))
}

fn Node.answer_confirm(self, source: CellId) -> List<Action> {
  if @version_shown(source) is some(version) { [:send(source, :seen(version))] } else { [] }
}

pub fn Node.is_calculating(self) -> Bool {
  @role is :formula(cell) and cell.calculating is not none
}
