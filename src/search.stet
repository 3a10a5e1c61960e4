// Looks for the newest match that a notice makes. It goes only to the inputs and the sources that
// the notice can affect, so a live feed costs nothing for a cell's quiet rows.
//
// It gathers those inputs in a `Group`, and picks the latest notice of each, or the new one for the
// sender. Then it steps back any pick that's ahead of another, until they all agree.
part lemmas/groups

import ./label { CellId, Version }
import ./latest { Latest }
import ./notice { Notice, all_agree, are_no_newer, no_newer_is_transitive, reached }
import ./notice_queue { are_last_in, has_notice, is_in_order }
import ./readers { are_readers, is_private }

// A notice for each of some inputs.
pub type Picks = Map<Size, Notice>

// Some inputs, and the shared sources that their notices differ on. It has every input that
// reflects one of those, so whichever notices it picks, they agree with the oldest of each input
// outside it.
type Group { picks: Picks = Map(), readers: Map<CellId, List<Size>> = Map() }

// Returns the match's notices for the inputs in the sender's group. The others keep their oldest.
pub fn newest_match_with(
  queues: [List<Notice>],
  latest: Latest,
  has_match: Bool,
  input: Size,
  notice: Notice,
) -> Picks? {
  proved require are_all_heard(queues, latest),
    input < queues.size,
    has_notice(queues[input], notice)
  proved require is_only_news(queues, has_match, input, notice)
  claim is_newest_match_with(result, queues, input, notice)

  group = Group(queues, latest, has_match, input)
  spec found = group
  picks = try group.settle(queues, latest, input, notice)
  proof settled_picks_match(found, queues, latest, picks)
  prove every choice: List<Notice> {
    if is_match(choice, queues) { are_no_newer(choice, with_oldest(picks, queues)) }
  } by {
    no_match_is_newer(found, queues, latest, has_match, input, notice, picks, choice)
  }

  picks
}

// The sender's group: the inputs that may have to move for the sender to be matched anew.
// Before the first match, that's all of them. Each pick starts at its input's latest notice.
fn Group.new(queues: [List<Notice>], latest: Latest, has_match: Bool, input: Size) -> Group {
  proved require are_all_heard(queues, latest), input < queues.size
  proved require if has_match { all_agree(with_oldest(Map(), queues)) }
  claim result.is_wired(queues, latest)
    and result.is_closed(queues, latest)
    and result.picks.has(input)
  claim result.has_all_disputes(queues)
  claim has_match or every other in 0..queues.size { result.picks.has(other) }

  var group = Group {}
  if has_match {
    group.add_input(queues, input)
  } else {
    // The oldest notices may not agree, so no input can be left out.
    for other in 0..queues.size {
      invariant group.is_wired(queues, latest) and every done in 0..other { group.picks.has(done) }

      group.add_input(queues, other)
    }

    for source, _ in latest.lags.behind {
      invariant every id, _ in latest.lags.behind { _rest.has(id) or group.covers(latest, id) }

      group.add_source(queues, latest, source)
    }
  }

  if latest.readers.is_any_shared() { group.grow(queues, latest) }
  proof finds_all_disputes(group, queues, latest, has_match)
  group
}

fn Group.add_input(edit self, queues: [List<Notice>], input: Size) {
  @picks[input] = queues[input][queues[input].size - 1]
}

fn Group.add_source(edit self, queues: [List<Notice>], latest: Latest, source: CellId) {
  proved require are_all_heard(queues, latest), @is_wired(queues, latest)
  claim @is_wired(queues, latest) and @extends(old self) and @covers(latest, source)

  if @readers.has(source) or not latest.readers.is_shared(source) { return }
  readers = latest.readers.of(source, latest.notices)
  for done, input in readers {
    invariant @is_wired(queues, latest) and @extends(old self)
    invariant every added in readers[..done] { @picks.has(added) }

    @add_input(queues, input)
  }

  @readers[source] = readers
}

// Adds each shared source that changes within a member's queue. Its readers join the group, and
// their own queues are gone through in turn.
fn Group.grow(edit self, queues: [List<Notice>], latest: Latest) {
  proved require are_all_heard(queues, latest), @is_wired(queues, latest)
  claim @is_wired(queues, latest) and @extends(old self) and @is_closed(queues, latest)

  var done: Size = 0
  while done < @picks.size {
    invariant every position in 0..done { @covers_changes(queues, latest, @picks.key_at(position)) }

    input = @picks.key_at(done)
    changes = queues[input][queues[input].size - 1].changes_from(queues[input][0])
    spec before = self
    for count, (source, _) in changes {
      invariant @is_wired(queues, latest) and @extends(before)
      invariant every change in changes[..count] { @covers(latest, change.0) }

      @add_source(queues, latest, source)
    }

    prove @covers_changes(queues, latest, input)
    done += 1
  }
}

// Steps back the picks that are ahead of another, until none is.
fn Group.settle(
  take self,
  queues: [List<Notice>],
  latest: Latest,
  input: Size,
  notice: Notice,
) -> Picks? {
  proved require are_all_heard(queues, latest), @is_wired(queues, latest), @picks.has(input)
  proved require has_notice(queues[input], notice)
  claim if result is some(picks) {
    (old self).is_settled_by(picks, queues) and identical(picks.get(input), notice)
  }

  claim every choice: List<Notice> {
    if is_match(choice, queues) and identical(choice[input], notice) {
      result is some(picks) and bounds(picks, choice)
    }
  }

  spec group = self
  Group { picks: first_picks, readers: all_readers } = take self
  var picks = first_picks
  picks[input] = notice
  loop {
    invariant group.could_pick(picks, queues, input, notice)

    var has_stepped = false
    for source, readers in all_readers {
      invariant group.could_pick(picks, queues, input, notice)
      invariant has_stepped
        or every id, its in all_readers { _rest.has(id) or agree_on(picks, id, its) }

      prove reflect(readers, source, queues)
      if try step_back(edit picks, queues, source, readers) { has_stepped = true }
    }

    if not notice.label.is_within(picks[input].label) { return none }
    if not has_stepped { return picks }
  }
}

// Takes the source's readers back to the oldest version that any has picked. Returns whether one
// moved, or none if one has no notice that's old enough.
fn step_back(edit picks: Picks, queues: [List<Notice>], source: CellId, readers: [Size]) -> Bool? {
  proved require are_queued(picks, queues), every queue in queues { is_in_order(queue) }
  proved require reflect(readers, source, queues), every input in readers { picks.has(input) }
  claim are_queued(picks, queues) and are_stepped_back(picks, old picks)
  claim if result == false {
    identical(picks, old picks) and agree_on(picks, source, readers)
  }

  claim every choice: List<Notice> {
    if is_match(choice, queues) and bounds(old picks, choice) {
      result is not none and bounds(picks, choice)
    }
  }

  versions = readers.map(input => version_of(picks[input], source))
  oldest = versions.min() else return false
  prove every choice: List<Notice> {
    if is_match(choice, queues) and bounds(picks, choice) {
      are_up_to(choice, readers, source, oldest)
    }
  } by {
    match_is_up_to_oldest(choice, picks, queues, readers, source, oldest)
  }

  var has_stepped = false
  for index, input in readers {
    invariant are_queued(picks, queues) and are_stepped_back(picks, old picks)
    invariant has_stepped
      or (identical(picks, old picks) and every done in 0..index { versions[done] == oldest })

    if versions[index] == oldest { continue }
    picks[input] = try latest_up_to(queues[input], source, oldest)
    has_stepped = true
  }

  has_stepped
}

// The input's latest notice that's no newer than the limit on that source.
fn latest_up_to(queue: [Notice], source: CellId, limit: Version) -> Notice? {
  proved require is_in_order(queue), every queued in queue { queued.versions().has(source) }
  claim if result is some(pick) { has_notice(queue, pick) }
  claim every queued in queue {
    if is_up_to(queued, source, limit) {
      result is some(pick) and queued.is_no_newer_than(pick)
    } else {
      if result is some(pick) { pick.is_no_newer_than(queued) }
    }
  }

  var low: Size = 0, high = queue.size
  while low < high {
    invariant every position, queued in queue {
      if is_up_to(queued, source, limit) { position < high } else { position >= low }
    }

    middle = low + (high - low) / 2
    if version_of(queue[middle], source) <= limit { low = middle + 1 } else { high = middle }
  }

  queue[..low].last()
}

fn version_of(notice: Notice, source: CellId) -> Version {
  proved require notice.versions().has(source)
  claim notice.versions().get(source) == result

  notice.label.get(source) else panic("an input's notices all reflect the same sources")
}

// The rest of this file defines the terms that the claims use.

// One notice from each queue, with no two reflecting different versions of a source.
pub spec fn is_match(choice: [Notice], queues: [List<Notice>]) -> Bool {
  is_one_of_each(choice, queues) and all_agree(choice)
}

spec fn is_one_of_each(choice: [Notice], queues: [List<Notice>]) -> Bool {
  choice.size == queues.size and every input, queue in queues { has_notice(queue, choice[input]) }
}

// The picks make the newest of all the matches. If there are none, no match has the notice.
pub spec fn is_newest_match_with(
  found: Picks?,
  queues: [List<Notice>],
  input: Size,
  notice: Notice,
) -> Bool {
  (if found is some(picks) {
    are_queued(picks, queues) and is_match(with_oldest(picks, queues), queues)
  })
    and every choice: List<Notice> {
      if is_match(choice, queues) {
        if found is some(picks) {
          are_no_newer(choice, with_oldest(picks, queues))
        } else {
          not identical(choice.get(input), notice)
        }
      }
    }
}
