// The terms that the claims about a node use. None of this runs.
part of node

pub spec fn Node.cell(self) -> Cell? {
  if @role is :formula(cell) { cell } else { none }
}

pub spec fn Node.source(self) -> Source? {
  if @role is :source(source) { source } else { none }
}

pub spec fn Node.is_built_from(self, id: CellId, definition: Definition) -> Bool {
  @id == id
    and @inputs == definition.inputs
    and @dependents == definition.dependents
    and match definition.content {
      :source(_) => @source() is not none
      :formula(formula, _) => @cell() is some(cell) and identical(cell.formula, formula)
    }
}

pub spec fn Node.is_same_cell_as(self, other: Node) -> Bool {
  @id == other.id
    and @inputs == other.inputs
    and @dependents == other.dependents
    and identical(@cell()?.formula, other.cell()?.formula)
    and @is_watched == other.is_watched
    and if @source() is some(source) { other.source() is some(its) and source.is_wired_like(its) }
}

// What each kind of message calls for. Only a notice adds to what the node keeps, and only `seen`
// counts as a confirmation.
pub spec fn Node.has_handled(
  self,
  before: Node,
  from: CellId,
  message: Message,
  actions: [Action],
) -> Bool {
  match message {
    :notice(notice) => @has_filed(before, from, notice)
      and @moves_on(before.is_calculating(), actions)
      and @counts_only(before, none)
    :resend => identical(self, before)
      and not calculates(actions)
      and if @notice_for(from) is some(notice) { sends(actions, from, :notice(notice)) }
    :seen(version) => @source() is not none
      and not calculates(actions)
      and @keeps_no_more_than(before)
      and @counts_only(before, if before.last_release() == version { from } else { none })
    :confirm => identical(self, before)
      and not calculates(actions)
      and if @version_shown(from) is some(version) { sends(actions, from, :seen(version)) }
  }
}

// The notice has gone to the input that sent it, and to no other.
spec fn Node.has_filed(self, before: Node, from: CellId, notice: Notice) -> Bool {
  @has_heard(from, notice)
    and (@cell() is some(cell) and before.cell() is some(was) and any input in 0..@inputs.size {
      @inputs[input] == from
        and cell.inbox.remembers(input, notice)
        and cell.inbox.remembers_all(was.inbox)
    })
    and every sender: CellId, kept: Notice {
      if @keeps(sender, kept) {
        before.keeps(sender, kept) or (sender == from and identical(kept, notice))
      }
    }
}

pub spec fn Node.counts_only(self, before: Node, confirmed: CellId?) -> Bool {
  if @source() is some(now) and before.source() is some(was) { now.counts_only(was, confirmed) }
}

// The last release of a source that's deferring.
pub spec fn Node.awaited_release(self) -> Version? {
  if @source() is some(source) and source.is_deferring() { source.released.version } else { none }
}

// Patience starts with each deferral, and only for a deferral. A deferral ends only with a release.
pub spec fn Node.times_its_deferral(self, before: Node, actions: [Action]) -> Bool {
  (every release: Version {
    if starts_patience(actions, release) { @awaited_release() == release }
  })
    and if releases(actions) {
      before.awaited_release() is not none and @awaited_release() is none
    } else {
      @awaited_release() == before.awaited_release()
        or (before.awaited_release() is none
          and @awaited_release() is some(release)
          and starts_patience(actions, release))
    }
}

pub spec fn starts_patience(actions: [Action], release: Version) -> Bool {
  any action in actions { action is :start_patience(started, _) and started == release }
}

pub spec fn releases(actions: [Action]) -> Bool {
  any action in actions { action is :release(_, _) }
}

// The actions neither start nor cancel any patience.
pub spec fn is_untimed(actions: [Action]) -> Bool {
  every action in actions { action is not :start_patience(_, _) | :release(_, _) }
}

// The node shows that version of the source, or a later one.
pub spec fn Node.has_reached(self, source: CellId, version: Version) -> Bool {
  @version_shown(source) is some(shown) and version <= shown
}

pub spec fn Node.has_released(self, notice: Notice) -> Bool {
  @source() is some(source) and identical(source.released.notice(@id), notice)
}

pub spec fn Node.is_no_older_than(self, before: Node) -> Bool {
  if before.shown() is some(earlier) { @shown() is some(later) and earlier.is_no_newer_than(later) }
}

// The node has the notice, filed under the input that is that cell.
pub spec fn Node.keeps(self, from: CellId, notice: Notice) -> Bool {
  @cell() is some(cell)
    and any input in 0..@inputs.size { @inputs[input] == from and cell.keeps(input, notice) }
}

pub spec fn Node.keeps_no_more_than(self, before: Node) -> Bool {
  every from: CellId, notice: Notice {
    if @keeps(from, notice) { before.keeps(from, notice) }
  }
}

// The node has this notice from that cell, or a newer one.
pub spec fn Node.has_heard(self, from: CellId, notice: Notice) -> Bool {
  @cell() is some(cell) and any input in 0..@inputs.size {
    @inputs[input] == from and cell.inbox.has_heard(input, notice)
  }
}

pub spec fn Node.has_heard_as_much_as(self, before: Node) -> Bool {
  every from: CellId, notice: Notice {
    if before.has_heard(from, notice) { @has_heard(from, notice) }
  }
}

pub spec fn Node.is_caught_up(self) -> Bool {
  if @cell() is some(cell) { cell.is_caught_up() }
}

// The node has moved on to its newest match, and asks for a calculation just if it has begun one.
pub spec fn Node.moves_on(self, was_calculating: Bool, actions: [Action]) -> Bool {
  @is_caught_up()
    and if was_calculating {
      @is_calculating() and not calculates(actions)
    } else {
      calculates(actions) == @is_calculating()
    }
}

pub spec fn calculates(actions: [Action]) -> Bool {
  any action in actions { action is :calculate }
}

pub spec fn Node.shows(self, notice: Notice) -> Bool {
  @shown() is some(own) and identical(own, notice)
}

// The notice is the result of the calculation that's under way.
pub spec fn Node.would_calculate(self, notice: Notice) -> Bool {
  @cell() is some(cell)
    and cell.calculating is some(inputs)
    and is_result_of(cell.formula, Outcome { notice, inputs })
}

pub spec fn sends(actions: [Action], to: CellId, message: Message) -> Bool {
  any action in actions { identical(action, Action.send(to, message)) }
}

pub spec fn displays(actions: [Action], notice: Notice) -> Bool {
  any action in actions { action is :show(shown, _) and identical(shown, notice) }
}

// Where one event shows two notices, the one that's left on display is the newer.
spec fn shows_oldest_first(actions: [Action]) -> Bool {
  every later in 0..actions.size, earlier in 0..later {
    if actions[earlier] is :show(first, _) and actions[later] is :show(second, _) {
      first.is_no_newer_than(second)
    }
  }
}

// The actions show the notice, or send it to anyone.
pub spec fn tells(actions: [Action], notice: Notice) -> Bool {
  any action in actions {
    (action is :show(shown, _) and identical(shown, notice))
      or (action is :send(_, :notice(sent)) and identical(sent, notice))
  }
}

// The actions show, send and confirm nothing but what the node now has. The one exception is that a
// source sends a paced dependent nothing but its last release.
pub spec fn Node.is_all_that_is_told(self, actions: [Action]) -> Bool {
  every action in actions {
    match action {
      :show(notice, _) => @shows(notice)
      :send(to, :notice(notice)) => if @source() is some(source) and source.paced.has(to) {
        @has_released(notice)
      } else {
        @shows(notice)
      }
      :send(to, :seen(version)) => @version_shown(to) == version
      else => true
    }
  }
}

// The actions show the node's notice, and send every dependent the newest that it may have.
pub spec fn Node.announces(self, actions: [Action]) -> Bool {
  @shown() is some(notice)
    and displays(actions, notice)
    and every dependent in @dependents { @updates(dependent, actions) }
}

pub spec fn Node.updates(self, dependent: CellId, actions: [Action]) -> Bool {
  @notice_for(dependent) is some(notice) and sends(actions, dependent, :notice(notice))
}

// Any new notice is shown, and sent to each dependent once it may have it, even if only its
// versions are new. Whatever is told lies between what the node had before and what it has now, or
// else is a source's last release. Nothing is confirmed before it's shown.
pub spec fn Node.reports(self, before: Node, actions: [Action]) -> Bool {
  (identical(@shown(), before.shown()) or (@shown() is some(notice) and displays(actions, notice)))
    and (every dependent in @dependents {
      identical(@notice_for(dependent), before.notice_for(dependent))
        or @updates(dependent, actions)
    })
    and (every notice: Notice {
      if tells(actions, notice) {
        @shown() is some(newest)
          and notice.is_no_newer_than(newest)
          and (@has_released(notice)
            or if before.shown() is some(oldest) { oldest.is_no_newer_than(notice) })
      }
    })
    and every action in actions {
      if action is :send(source, :seen(version)) { @has_reached(source, version) }
    }
}
