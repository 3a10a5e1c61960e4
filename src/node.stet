// The rules that each node follows. A node has one cell, and knows only its own inputs,
// dependents and watchers. It has no clock and no network: each method takes an event, and returns
// what to do.
import ./cell { Cell }
import ./inbox { Need, hears_more }
import ./label { CellId, Version }
import ./notebook { Definition }
import ./notice { Notice }
import ./outcome { Outcome, is_result_of }
import ./source { Patience, Revision, Source }
import ./watching { Watching }

pub type Message =
  | notice(Notice)
  | resend  // The sender has restarted, and asks for this input's latest notice.
  | seen(Version)  // The sender is watched, and has shown this version of the source that gets it.
  | confirm  // The sender is a source that has restarted, and asks what this watcher has seen.

// Why a value is being shown.
pub type Cause = initial | edited | calculated | unchanged | restored

pub type Action =
  | show(Notice, Cause)
  | send(to: CellId, Message)
  | calculate  // Call `finish_calculation` when the calculation's time is up.
  // Call `lose_patience` when the patience is up, if that's still the source's last release.
  | start_patience(release: Version, Patience)
  | release(Version, without: List<CellId>)  // Report that a source has stopped deferring.

pub type Role = source(Source) | formula(Cell)

pub type Node {
  pub readonly id: CellId,
  pub readonly inputs: List<CellId>,
  pub readonly dependents: List<CellId>,
  is_watched: Bool,
  positions: Map<CellId, Size>,  // Of each input.
  pub readonly role: Role,
}
  claim every input, position in @positions { @inputs.get(position) == input }
  claim if @role is :source(source) {
    every dependent in @dependents { source.paced.has(dependent) or source.unpaced.has(dependent) }
  }
  claim every method { @is_same_cell_as(old self) }
  claim every method { @is_no_older_than(old self) }
  // Only an edit changes a source, so no crash loses one.
  claim every method except [set] { identical(@source()?.newest, (old self).source()?.newest) }
  claim every method {
    if @source() is some(now) {
      now.released == now.newest or now.released == (old self).source()?.released
    }
  }
  claim every method except [receive, lose_patience] { @counts_only(old self, none) }
  // Only a message gives a node a notice, and only a crash makes it forget one.
  claim every method except [receive] { @keeps_no_more_than(old self) }
  claim every method except [crash] { @has_heard_as_much_as(old self) }

pub fn Node.new(id: CellId, definition: Definition, watching: Watching) -> Node {
  claim result.is_built_from(id, definition) and not result.is_calculating()
  claim if definition.content is :source(number) {
    result.source() is some(source)
      and source.newest == Revision { number, version: 0 }
      and source.released == source.newest
      and source.awaits_all()
  } else {
    result.shown() is none
  }

  claim every from: CellId, notice: Notice { not result.keeps(from, notice) }

  role: Role = match definition.content {
    :source(initial) => :source(Source(id, initial, definition.dependents, watching))
    :formula(formula, _) => :formula(Cell(formula))
  }

  var positions = Map<CellId, Size>()
  for position, input in definition.inputs { positions[input] = position }
  Node {
    id,
    inputs: definition.inputs,
    dependents: definition.dependents,
    is_watched: watching.is_watched(id),
    positions,
    role,
  }
}

// None until a formula has been calculated for the first time.
pub fn Node.shown(self) -> Notice? {
  match @role {
    :source(source) => source.newest.notice(@id)
    :formula(cell) => cell.shown?.notice
  }
}

// The newest notice that the dependent may have.
pub fn Node.notice_for(self, dependent: CellId) -> Notice? { @release_for(dependent) else @shown() }

// The last release, if a newer version is being deferred from the dependent.
fn Node.release_for(self, dependent: CellId) -> Notice? {
  :source(source) = @role else return none
  if not source.is_deferring() or not source.paced.has(dependent) { return none }
  source.released.notice(@id)
}

pub fn Node.version_shown(self, source: CellId) -> Version? { (try @shown()).label.get(source) }

pub fn Node.last_release(self) -> Version? {
  if @role is :source(source) { source.released.version } else { none }
}

pub fn Node.needs(self) -> List<Need> {
  claim if @cell() is some(cell) { cell.inbox.needs_exactly(result) } else { result.is_empty() }

  if @role is :formula(cell) { cell.needs() } else { [] }
}

pub fn Node.is_calculating(self) -> Bool {
  @role is :formula(cell) and cell.calculating is not none
}

pub fn Node.start(edit self) -> List<Action> {
  claim @times_its_deferral(old self, result)
  claim @moves_on((old self).is_calculating(), result)
  claim @reports(old self, result) and @is_all_that_is_told(result)
  claim @shown() is none or @cell() is not none or @announces(result)

  if @role is :source(source) { @announce(source.newest.notice(@id), :initial) } else { @advance() }
}

// The node gets no more events until `restart`, and its calculation or its patience never ends.
pub fn Node.crash(edit self) {
  claim identical(@shown(), (old self).shown()) and not @is_calculating()
  claim @source()?.released == (old self).source()?.released

  match edit @role {
    :source(source) => source.crash()
    :formula(cell) => cell.crash()
  }
}

// The node may have missed notices, so it asks for them again. It may have missed a dependent's
// request too, so it repeats its own. Whichever end of a link restarts last thus repairs that link,
// and no timer is needed. Confirmations are repaired in the same way.
pub fn Node.restart(edit self) -> List<Action> {
  claim @moves_on((old self).is_calculating(), result)
  claim @reports(old self, result)
  claim every notice: Notice {
    if tells(result, notice) {
      @shows(notice) or (old self).shows(notice) or @has_released(notice)
    }
  }

  claim @source() is none or @is_all_that_is_told(result)
  claim @times_its_deferral(old self, result)
  claim if @awaited_release() is some(release) { starts_patience(result, release) }
  claim if @source() is some(source) {
    every watcher in source.watchers { sends(result, watcher, :confirm) }
  }

  claim shows_oldest_first(result)
  claim @shown() is none or @announces(result)
  claim every input in @inputs { sends(result, input, :resend) }

  var actions = if @shown() is some(notice) {
    @announce_and_confirm(notice, :restored, none)
  } else {
    []
  }

  actions += send_to_each(@inputs, :resend)
  if @role is :source(source) {
    actions += send_to_each(source.watchers, :confirm)
    if source.is_deferring() {
      actions.push(:start_patience(source.released.version, source.patience))
    }
  }

  actions + @advance()
}

pub fn Node.set(edit self, number: Int) -> List<Action> {
  claim @moves_on((old self).is_calculating(), result)
  claim @reports(old self, result) and @is_all_that_is_told(result)
  claim @shown() is some(notice) and displays(result, notice)
  claim @announces(result) or @awaited_release() is not none
  claim @times_its_deferral(old self, result)

  // Further edits don't extend the patience.
  claim (old self).awaited_release() is none
    or every release: Version { not starts_patience(result, release) }
  claim (old self).source() is some(was)
    and @source() is some(now)
    and now.newest.number == number
    and now.newest.version == was.newest.version + 1

  :source(source) = edit @role else panic("only a source can be edited")
  was_deferring = source.is_deferring()
  source.set(number)
  notice = source.newest.notice(@id)
  if not source.is_deferring() { return @announce(notice, :edited) }
  var actions = [Action.show(notice, :edited)] + send_to_each(source.unpaced, :notice(notice))
  if not was_deferring {
    actions.push(:start_patience(source.released.version, source.patience))
  }

  actions
}

pub fn Node.receive(edit self, from: CellId, message: Message) -> List<Action> {
  claim @reports(old self, result) and @is_all_that_is_told(result)
  claim if message is :resend {
    identical(self, old self)
      and not calculates(result)
      and if @notice_for(from) is some(notice) { sends(result, from, :notice(notice)) }
  }

  claim if message is :confirm {
    identical(self, old self)
      and not calculates(result)
      and if @version_shown(from) is some(version) { sends(result, from, :seen(version)) }
  }

  claim if message is :seen(_) { @source() is not none and not calculates(result) }
  claim @counts_only(
    old self,
    if message is :seen(version) and (old self).last_release() == version { from } else { none },
  )
  claim @times_its_deferral(old self, result)

  claim if message is :notice(notice) {
    @has_heard(from, notice) and @moves_on((old self).is_calculating(), result)
  }

  // A notice goes to the input that sent it, and to no other.
  claim if message is :notice(notice) {
    @cell() is some(cell) and (old self).cell() is some(before) and any input in 0..@inputs.size {
      @inputs[input] == from
        and cell.inbox.remembers(input, notice)
        and cell.inbox.remembers_all(before.inbox)
    }
  }

  claim every sender: CellId, kept: Notice {
    if @keeps(sender, kept) {
      (old self).keeps(sender, kept)
        or (sender == from and identical(message, Message.notice(kept)))
    }
  }

  match message {
    :notice(notice) => {
      input = @positions.get(from) else panic("only a cell's inputs send it notices")
      :formula(cell) = edit @role else panic("a source has no inputs")
      spec earlier = cell.inbox
      cell.receive(input, notice)
      proof hears_more(earlier, cell.inbox)
      @advance()
    }
    // With nothing to show yet there's no reply, since the first value will be sent anyway.
    :resend => if @notice_for(from) is some(notice) { [:send(from, :notice(notice))] } else { [] }
    :confirm => if @version_shown(from) is some(version) {
      [:send(from, :seen(version))]
    } else {
      []
    }
    :seen(version) => {
      :source(source) = edit @role else panic("only a source gets confirmations")
      if source.confirm(from, version) { announce_release(@id, source, without: []) } else { [] }
    }
  }
}

pub fn Node.finish_calculation(edit self) -> List<Action> {
  claim @moves_on(false, result)
  claim @reports(old self, result) and @announces(result)
  claim shows_oldest_first(result)
  claim @source() is none and is_untimed(result)
  claim every notice: Notice {
    if tells(result, notice) { @shows(notice) or (old self).would_calculate(notice) }
  }

  earlier = @shown()
  :formula(cell) = edit @role else panic("a source doesn't calculate")
  notice = cell.finish_calculation()
  spec finished = self
  first = @announce_and_confirm(notice, :calculated, earlier)
  rest = @advance()
  proof reports_in_turn(old self, first, finished, rest, self)
  first + rest
}

pub fn Node.lose_patience(edit self) -> List<Action> {
  claim @reports(old self, result) and @is_all_that_is_told(result) and not calculates(result)
  claim @times_its_deferral(old self, result) and releases(result)
  claim @source() is some(source) and not source.is_deferring() and source.awaits_all()

  :source(source) = edit @role else panic("only a source has patience")
  without = source.lose_patience()
  announce_release(@id, source, without)
}

fn Node.advance(edit self) -> List<Action> {
  claim @moves_on((old self).is_calculating(), result)
  claim @reports(old self, result) and @is_all_that_is_told(result)
  claim is_untimed(result) and identical(@source(), (old self).source())

  :formula(cell) = edit @role else return []
  earlier = cell.shown?.notice
  match cell.advance() {
    :idle => []
    :started_calculation => [:calculate]
    :unchanged(notice) => @announce_and_confirm(notice, :unchanged, earlier)
  }
}

// Dependents are told even when the value is the same as before, or they would wait forever for it
// to catch up with their other inputs.
fn Node.announce(self, notice: Notice, cause: Cause) -> List<Action> {
  claim identical(
    result,
    [Action.show(notice, cause)] + @dependents.map(
      dependent => Action.send(dependent, :notice(@release_for(dependent) else notice))
    ),
  )

  var actions: List<Action> = [:show(notice, cause)]
  for dependent in @dependents {
    actions.push(:send(dependent, :notice(@release_for(dependent) else notice)))
  }

  actions
}

// A watched cell confirms each version that wasn't on its earlier label.
fn Node.announce_and_confirm(self, notice: Notice, cause: Cause, earlier: Notice?) -> List<Action> {
  proved require @shows(notice)
  claim @announces(result)
    and @is_all_that_is_told(result)
    and is_untimed(result)
    and not calculates(result)
  claim every source: CellId, version: Version {
    sends(result, source, :seen(version))
      == (@is_watched
        and notice.versions().get(source) == version
        and earlier?.versions().get(source) != version)
  }

  actions = @announce(notice, cause)
  if not @is_watched { return actions }
  news = notice.changes_from(earlier)
  actions + news.map(((source, version)) => Action.send(source, :seen(version)))
}

// The other dependents have had this version since it was made.
fn announce_release(id: CellId, source: Source, without: List<CellId>) -> List<Action> {
  [Action.release(source.released.version, without)]
    + send_to_each(source.paced.keys(), :notice(source.released.notice(id)))
}

fn send_to_each(cells: [CellId], message: Message) -> List<Action> {
  cells.map(cell => Action.send(cell, message))
}

// The rest of this file defines the terms that the claims use.

pub spec fn Node.cell(self) -> Cell? {
  if @role is :formula(cell) { cell } else { none }
}

pub spec fn Node.source(self) -> Source? {
  if @role is :source(source) { source } else { none }
}

pub spec fn Node.is_built_from(self, id: CellId, definition: Definition) -> Bool {
  @id == id
    and @inputs == definition.inputs
    and @dependents == definition.dependents
    and match definition.content {
      :source(_) => @source() is not none
      :formula(formula, _) => @cell() is some(cell) and identical(cell.formula, formula)
    }
}

pub spec fn Node.is_same_cell_as(self, other: Node) -> Bool {
  @id == other.id
    and @inputs == other.inputs
    and @dependents == other.dependents
    and identical(@cell()?.formula, other.cell()?.formula)
    and @is_watched == other.is_watched
    and if @source() is some(source) { other.source() is some(its) and source.is_wired_like(its) }
}

pub spec fn Node.counts_only(self, before: Node, confirmed: CellId?) -> Bool {
  if @source() is some(now) and before.source() is some(was) { now.counts_only(was, confirmed) }
}

// The last release of a source that's deferring.
pub spec fn Node.awaited_release(self) -> Version? {
  if @source() is some(source) and source.is_deferring() { source.released.version } else { none }
}

// Patience starts with each deferral, and only for a deferral. A deferral ends only with a release.
pub spec fn Node.times_its_deferral(self, before: Node, actions: [Action]) -> Bool {
  (every release: Version {
    if starts_patience(actions, release) { @awaited_release() == release }
  })
    and if releases(actions) {
      before.awaited_release() is not none and @awaited_release() is none
    } else {
      @awaited_release() == before.awaited_release()
        or (before.awaited_release() is none
          and @awaited_release() is some(release)
          and starts_patience(actions, release))
    }
}

pub spec fn starts_patience(actions: [Action], release: Version) -> Bool {
  any action in actions { action is :start_patience(started, _) and started == release }
}

pub spec fn releases(actions: [Action]) -> Bool {
  any action in actions { action is :release(_, _) }
}

// The actions neither start nor cancel any patience.
pub spec fn is_untimed(actions: [Action]) -> Bool {
  every action in actions { action is not :start_patience(_, _) | :release(_, _) }
}

// The node shows that version of the source, or a later one.
pub spec fn Node.has_reached(self, source: CellId, version: Version) -> Bool {
  @version_shown(source) is some(shown) and version <= shown
}

pub spec fn Node.has_released(self, notice: Notice) -> Bool {
  @source() is some(source) and identical(source.released.notice(@id), notice)
}

pub spec fn Node.is_no_older_than(self, before: Node) -> Bool {
  if before.shown() is some(earlier) { @shown() is some(later) and earlier.is_no_newer_than(later) }
}

// The node has the notice, filed under the input that is that cell.
pub spec fn Node.keeps(self, from: CellId, notice: Notice) -> Bool {
  @cell() is some(cell)
    and any input in 0..@inputs.size { @inputs[input] == from and cell.keeps(input, notice) }
}

pub spec fn Node.keeps_no_more_than(self, before: Node) -> Bool {
  every from: CellId, notice: Notice {
    if @keeps(from, notice) { before.keeps(from, notice) }
  }
}

// The node has this notice from that cell, or a newer one.
pub spec fn Node.has_heard(self, from: CellId, notice: Notice) -> Bool {
  @cell() is some(cell) and any input in 0..@inputs.size {
    @inputs[input] == from and cell.inbox.has_heard(input, notice)
  }
}

pub spec fn Node.has_heard_as_much_as(self, before: Node) -> Bool {
  every from: CellId, notice: Notice {
    if before.has_heard(from, notice) { @has_heard(from, notice) }
  }
}

pub spec fn Node.is_caught_up(self) -> Bool {
  if @cell() is some(cell) { cell.is_caught_up() }
}

// The node has moved on to its newest match, and asks for a calculation just if it has begun one.
pub spec fn Node.moves_on(self, was_calculating: Bool, actions: [Action]) -> Bool {
  @is_caught_up()
    and if was_calculating {
      @is_calculating() and not calculates(actions)
    } else {
      calculates(actions) == @is_calculating()
    }
}

pub spec fn calculates(actions: [Action]) -> Bool {
  any action in actions { action is :calculate }
}

pub spec fn Node.shows(self, notice: Notice) -> Bool {
  @shown() is some(own) and identical(own, notice)
}

// The notice is the result of the calculation that's under way.
pub spec fn Node.would_calculate(self, notice: Notice) -> Bool {
  @cell() is some(cell)
    and cell.calculating is some(inputs)
    and is_result_of(cell.formula, Outcome { notice, inputs })
}

pub spec fn sends(actions: [Action], to: CellId, message: Message) -> Bool {
  any action in actions { identical(action, Action.send(to, message)) }
}

pub spec fn displays(actions: [Action], notice: Notice) -> Bool {
  any action in actions { action is :show(shown, _) and identical(shown, notice) }
}

// Where one event shows two notices, the one that's left on display is the newer.
spec fn shows_oldest_first(actions: [Action]) -> Bool {
  every later in 0..actions.size, earlier in 0..later {
    if actions[earlier] is :show(first, _) and actions[later] is :show(second, _) {
      first.is_no_newer_than(second)
    }
  }
}

// The actions show the notice, or send it to anyone.
pub spec fn tells(actions: [Action], notice: Notice) -> Bool {
  any action in actions {
    (action is :show(shown, _) and identical(shown, notice))
      or (action is :send(_, :notice(sent)) and identical(sent, notice))
  }
}

// The actions show, send and confirm nothing but what the node now has. The one exception is that a
// source sends a paced dependent nothing but its last release.
pub spec fn Node.is_all_that_is_told(self, actions: [Action]) -> Bool {
  every action in actions {
    match action {
      :show(notice, _) => @shows(notice)
      :send(to, :notice(notice)) => if @source() is some(source) and source.paced.has(to) {
        @has_released(notice)
      } else {
        @shows(notice)
      }
      :send(to, :seen(version)) => @version_shown(to) == version
      else => true
    }
  }
}

// The actions show the node's notice, and send every dependent the newest that it may have.
pub spec fn Node.announces(self, actions: [Action]) -> Bool {
  @shown() is some(notice)
    and displays(actions, notice)
    and every dependent in @dependents { @updates(dependent, actions) }
}

pub spec fn Node.updates(self, dependent: CellId, actions: [Action]) -> Bool {
  @notice_for(dependent) is some(notice) and sends(actions, dependent, :notice(notice))
}

// Any new notice is shown, and sent to each dependent once it may have it, even if only its
// versions are new. Whatever is told lies between what the node had before and what it has now, or
// else is a source's last release. Nothing is confirmed before it's shown.
pub spec fn Node.reports(self, before: Node, actions: [Action]) -> Bool {
  (identical(@shown(), before.shown()) or (@shown() is some(notice) and displays(actions, notice)))
    and (every dependent in @dependents {
      identical(@notice_for(dependent), before.notice_for(dependent))
        or @updates(dependent, actions)
    })
    and (every notice: Notice {
      if tells(actions, notice) {
        @shown() is some(newest)
          and notice.is_no_newer_than(newest)
          and (@has_released(notice)
            or if before.shown() is some(oldest) { oldest.is_no_newer_than(notice) })
      }
    })
    and every action in actions {
      if action is :send(source, :seen(version)) { @has_reached(source, version) }
    }
}

proof fn reports_in_turn(
  before: Node,
  first: [Action],
  between: Node,
  rest: [Action],
  after: Node,
) {
  require between.reports(before, first), between.announces(first), after.reports(between, rest)
  require between.dependents == after.dependents, after.is_no_older_than(between)
  require between.source() is none, after.source() is none
  claim after.reports(before, first + rest) and after.announces(first + rest)
  claim every notice: Notice {
    tells(first + rest, notice) == (tells(first, notice) or tells(rest, notice))
  }
}
