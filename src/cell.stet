// When a formula cell calculates, and what it shows.
import ./formula { Formula }
import ./inbox { Inbox, Need }
import ./notice { Notice, all_agree, all_come_from, are_no_newer }
import ./notice_queue { has_notice }
import ./outcome { Outcome, is_result_of, label_follows_inputs, outcome_of, values_of }
import ./search { is_match }

pub type Cell {
  pub readonly formula: Formula,
  pub readonly shown: Outcome?,  // Saved before anyone is told, so it survives a crash.
  pub readonly inbox: Inbox,
  pub readonly calculating: List<Notice>?,  // The inputs of the calculation that's under way.
  has_new_match: Bool,  // Saves comparing all the inputs again for each notice that makes no match.
}
  claim @inbox.queues.size == @formula.inputs.size
  // A calculation is only ever for input values other than those behind what's shown.
  claim if @shown is some(shown) and @calculating is some(inputs) {
    not has_same_values(shown.inputs, inputs)
  }
  // No calculation combines different versions of one source.
  claim if @calculating is some(inputs) { all_agree(inputs) }
  // What's shown is the formula's value for its inputs, even if it was only passed on.
  claim if @shown is some(shown) { is_result_of(@formula, shown) }
  // Inputs move from the match to a calculation to what's shown, so each is no newer than the last.
  claim if @calculating is some(inputs) {
    @inbox.matched is some(matched) and are_no_newer(inputs, matched)
  }
  claim if @shown is some(shown) {
    @inbox.matched is some(matched) and are_no_newer(shown.inputs, matched)
  }
  claim if @shown is some(shown) and @calculating is some(inputs) {
    are_no_newer(shown.inputs, inputs)
  }
  claim if @inbox.matched is some(matched) and not @has_new_match {
    if @calculating is some(inputs) { inputs == matched } else { @shown?.inputs == matched }
  }
  claim every method { identical(@formula, old @formula) }
  claim every method except [receive] { @keeps_no_more_than(old self) }
  // Nothing, not even a crash, takes a cell back to an older version.
  claim every method {
    if (old @shown) is some(before) {
      @shown is some(after) and before.notice.is_no_newer_than(after.notice)
    }
  }

// The cell has this notice from that input: in its inbox, in a calculation or behind what it shows.
pub spec fn Cell.keeps(self, input: Size, notice: Notice) -> Bool {
  (@inbox.queues.get(input) is some(queue) and has_notice(queue, notice))
    or (@calculating is some(inputs) and identical(inputs.get(input), notice))
    or (@shown is some(shown) and identical(shown.inputs.get(input), notice))
}

pub spec fn Cell.keeps_no_more_than(self, before: Cell) -> Bool {
  every input: Size, notice: Notice {
    if @keeps(input, notice) { before.keeps(input, notice) }
  }
}

pub fn Cell.new(formula: Formula) -> Cell {
  inbox = Inbox(formula.inputs.size)
  Cell { formula, shown: none, inbox, calculating: none, has_new_match: inbox.matched is not none }
}

// `input` is the sender's position among the formula's inputs. Call `advance` afterward.
pub fn Cell.receive(edit self, input: Size, notice: Notice) {
  claim @inbox.has_only(old @inbox, input, notice)
  claim @inbox.remembers(input, notice) and @inbox.remembers_all(old @inbox)
  claim identical(@shown, old @shown) and identical(@calculating, old @calculating)

  if @inbox.add(input, notice) { @has_new_match = true }

  // These steps make the proof many times quicker.
  proof if (old @inbox).matched is some(before) and @inbox.matched is some(after) {
    if @shown is some(shown) { stay_no_newer(shown.inputs, before, after) }
    if @calculating is some(inputs) { stay_no_newer(inputs, before, after) }
  }
}

// The cell is calculating, or else nothing that it has makes a newer match than what it shows.
pub spec fn Cell.is_caught_up(self) -> Bool {
  @calculating is not none
    or if @inbox.matched is some(matched) { @shown is some(shown) and shown.inputs == matched }
}

pub proof fn shows_newest_match(cell: Cell, choice: [Notice]) {
  require cell.is_caught_up(), cell.calculating is none, is_match(choice, cell.inbox.queues)
  claim cell.shown is some(shown) and are_no_newer(choice, shown.inputs)
}

// If a cell has heard the last notice that each input has sent, and they agree, it shows their
// versions.
pub proof fn shows_last_sent(cell: Cell, sent: [Notice]) {
  require cell.is_caught_up(), cell.calculating is none
  require sent.size == cell.inbox.queues.size, all_agree(sent)
  require every input in 0..sent.size { cell.inbox.has_heard(input, sent[input]) }
  require every input in 0..sent.size, kept: Notice {
    if cell.keeps(input, kept) { kept.is_no_newer_than(sent[input]) }
  }

  claim cell.shown is some(shown) and all_come_from(shown.notice.label, sent)

  queues = cell.inbox.queues
  prove every queue in queues { queue.size > 0 }
  latest = queues.map(queue => queue[queue.size - 1])
  prove every input in 0..sent.size {
    cell.keeps(input, latest[input]) and latest[input].is_no_newer_than(sent[input])
  }

  prove every input in 0..sent.size { sent[input].is_within(latest[input]) }
  prove every input in 0..sent.size, source, version in latest[input].versions() {
    sent[input].versions().get(source) == version
  }

  prove all_agree(latest)
  shows_newest_match(cell, latest)
  shown = cell.shown else return
  prove every input in 0..sent.size {
    cell.keeps(input, shown.inputs[input]) and shown.inputs[input].is_no_newer_than(sent[input])
  }

  prove every input in 0..sent.size, source, version in shown.inputs[input].versions() {
    sent[input].versions().get(source) == version
  }
}

pub fn Cell.needs(self) -> List<Need> {
  claim @inbox.needs_exactly(result)

  @inbox.needs()
}

pub spec fn has_same_values(a: [Notice], b: [Notice]) -> Bool {
  a.size == b.size and every index in 0..a.size { a[index].value == b[index].value }
}

pub type Progress =
  | idle
  | started_calculation
  | unchanged(Notice)  // The same value as before, which is now known to reflect newer versions.

// Moves on to the newest match. A calculation is never abandoned for a newer one, or steady edits
// could keep a slow cell from ever showing anything.
pub fn Cell.advance(edit self) -> Progress {
  // When it's free and has newer inputs, it always moves on. It calculates only if their values
  // differ.
  claim if (old @calculating) is none and @inbox.matched is some(inputs) {
    if (old @shown) is some(last) and has_same_values(last.inputs, inputs) {
      @calculating is none
        and @shown is some(shown)
        and shown.inputs == inputs
        and shown.notice.value == last.notice.value
        and result == if last.inputs == inputs { Progress.idle } else { :unchanged(shown.notice) }
    } else {
      result == :started_calculation and @calculating == inputs and @shown == old @shown
    }
  } else {
    result == :idle and identical(self, old self)
  }

  claim @is_caught_up() and identical(@inbox, old @inbox)

  if @calculating is not none or not @has_new_match { return :idle }
  inputs = @inbox.matched else return :idle
  @has_new_match = false
  if @shown is some(shown) and values_of(shown.inputs) == values_of(inputs) {
    if shown.inputs == inputs { return :idle }
    outcome = outcome_of(shown.notice.value, inputs, shown)
    proof label_follows_inputs(shown, outcome)
    @shown = outcome
    return :unchanged(outcome.notice)
  }

  @calculating = inputs
  :started_calculation
}

// Call `advance` afterward, since more may have arrived in the meantime.
pub fn Cell.finish_calculation(edit self) -> Notice {
  claim @shown is some(shown) and shown.notice == result and shown.inputs == old @calculating
  claim @calculating is none and identical(@inbox, old @inbox)

  inputs = @calculating.take() else panic("only a calculation that has started can finish")
  outcome = outcome_of(@formula.evaluate(values_of(inputs)), inputs, @shown)
  if @shown is some(shown) {
    proof label_follows_inputs(shown, outcome)
  }

  @shown = outcome
  outcome.notice
}

// Keeps only what was saved. The saved inputs stop the cell from going back to older versions, and
// let it see afterward that nothing has changed.
pub fn Cell.crash(edit self) {
  claim identical(@shown, old @shown) and @calculating is none

  @calculating = none
  @inbox = if @shown is some(shown) {
    Inbox.resume(shown.inputs)
  } else {
    Inbox(@formula.inputs.size)
  }

  @has_new_match = @shown is none and @inbox.matched is not none
}

proof fn stay_no_newer(a: [Notice], b: [Notice], c: [Notice]) {
  require are_no_newer(a, b), are_no_newer(b, c)
  claim are_no_newer(a, c)
}
