// Holds the notices that a cell has received, and finds the ones that it may combine.
//
// A *match* is one notice from each input, with no two reflecting different versions of a source.
// Each input's notices only move forward, so among all the matches there's one that is newest for
// every input at once. The inbox always has that one.
import ./notice { Notice, Versions, all_agree, all_come_from, newest_versions, oldest_versions }

pub type Inbox {
  // For each input, its matched notice and all the later ones, oldest first.
  queues: List<List<Notice>>,
  pub readonly matched: List<Notice>?,
}
  claim if @matched is some(matched) { all_agree(matched) }
  claim every queue in @queues { is_in_order(queue) }
  claim if @matched is some(matched) { are_first_in(matched, @queues) }
  // Nothing that the inbox holds makes a newer match than the one that it has.
  claim every choice: List<Notice> {
    if is_match(choice, @queues) { @matched is some(matched) and are_no_newer(choice, matched) }
  }

spec fn is_in_order(queue: [Notice]) -> Bool {
  every later in 0..queue.size {
    every earlier in 0..later {
      queue[earlier].is_no_newer_than(queue[later])
        and not queue[later].is_within(queue[earlier].versions)
    }
  }
}

spec fn holds(queue: [Notice], notice: Notice) -> Bool {
  any held in queue { identical(held, notice) }
}

spec fn are_first_in(notices: [Notice], queues: [List<Notice>]) -> Bool {
  notices.size == queues.size
    and every input, queue in queues { queue.size > 0 and identical(queue[0], notices[input]) }
}

spec fn is_one_of_each(choice: [Notice], queues: [List<Notice>]) -> Bool {
  choice.size == queues.size and every input, queue in queues { holds(queue, choice[input]) }
}

spec fn is_match(choice: [Notice], queues: [List<Notice>]) -> Bool {
  is_one_of_each(choice, queues) and all_agree(choice)
}

pub spec fn are_no_newer(earlier: [Notice], later: [Notice]) -> Bool {
  earlier.size == later.size
    and every input in 0..earlier.size { earlier[input].is_no_newer_than(later[input]) }
}

// An inbox that has heard nothing. If there are no inputs to hear from, it has its match already.
pub fn Inbox.new(input_count: Size) -> Inbox {
  Inbox { queues: List.filled(input_count, []), matched: if input_count == 0 { [] } else { none } }
}

// An inbox that has only an earlier match, and so will accept nothing older.
pub fn Inbox.resume(matched: [Notice]) -> Inbox {
  proved require all_agree(matched)

  Inbox { queues: matched.map(notice => [notice]), matched }
}

// Notices may arrive in any order, and more than once.
pub fn Inbox.add(edit self, input: Size, notice: Notice) {
  claim if (old @matched) is some(before) {
    @matched is some(after) and are_no_newer(before, after)
  }

  // It holds only what it was given, under the input that sent it.
  claim @queues.size == old @queues.size and every index, queue in @queues {
    every held in queue {
      holds((old @queues)[index], held) or (index == input and identical(held, notice))
    }
  }

  // It only forgets a notice once it has a match that's at least as new.
  claim @remembers(input, notice)
  claim every index, queue in old @queues {
    every held in queue { @remembers(index, held) }
  }

  if @matched is some(matched) and notice.is_within(matched[input].versions) { return }
  if not insert_in_order(edit @queues[input], notice) { return }

  // Any newer match has to include this notice, or it would have been found before.
  matched = newest_match_with(@queues, input, notice) else return
  for index, edit queue in @queues {
    queue.remove_range(0, count_within(queue, matched[index].versions) - 1)
  }

  @matched = matched
}

spec fn Inbox.remembers(self, input: Size, notice: Notice) -> Bool {
  (@matched is some(matched) and input < matched.size and notice.is_within(matched[input].versions))
    or (@queues.get(input) is some(queue) and any held in queue {
      held.is_within(notice.versions) and notice.is_within(held.versions)
    })
}

// How many of an input's notices are within the limit. They're the first ones.
fn count_within(queue: [Notice], limit: Versions) -> Size {
  proved require is_in_order(queue)
  claim result <= queue.size
  claim every position, notice in queue { notice.is_within(limit) == (position < result) }

  queue.partition_point(notice => notice.is_within(limit))
}

// Returns false if the queue has the notice already.
fn insert_in_order(edit queue: List<Notice>, notice: Notice) -> Bool {
  proved require is_in_order(queue)
  claim is_in_order(queue)
  claim if result {
    any at in 0..queue.size {
      identical(queue, (old queue)[..at] + [notice] + (old queue)[at..])
    }
  } else {
    identical(queue, old queue) and any held in queue {
      held.is_within(notice.versions) and notice.is_within(held.versions)
    }
  }

  position = count_within(queue, notice.versions)
  if position > 0 and notice.is_within(queue[position - 1].versions) { return false }
  follows_earlier = position == 0 or queue[position - 1].is_no_newer_than(notice)
  precedes_later = position == queue.size or notice.is_no_newer_than(queue[position])
  if not (follows_earlier and precedes_later) { panic("a cell's notices only move forward") }
  queue.insert(position, notice)
  true
}

// Starts from each input's latest notice, and steps back those that are ahead of another, until
// none is.
fn newest_match_with(queues: [List<Notice>], input: Size, notice: Notice) -> List<Notice>? {
  proved require every queue in queues { is_in_order(queue) }
  proved require input < queues.size and holds(queues[input], notice)
  claim if result is some(picks) { is_match(picks, queues) and identical(picks[input], notice) }
  claim every choice: List<Notice> {
    if is_match(choice, queues) and identical(choice[input], notice) {
      result is some(picks) and are_no_newer(choice, picks)
    }
  }

  var picks = try latest_of_each(queues)
  picks[input] = notice
  loop {
    invariant is_one_of_each(picks, queues) and identical(picks[input], notice)
    invariant every choice: List<Notice> {
      if is_match(choice, queues) and identical(choice[input], notice) {
        are_no_newer(choice, picks)
      }
    }

    limit = oldest_versions(picks)
    prove every choice: List<Notice> {
      if is_match(choice, queues) and identical(choice[input], notice) {
        every chosen in choice { chosen.is_within(limit) }
      }
    } by {
      match_is_within_oldest(choice, picks, limit)
    }

    if not notice.is_within(limit) { return none }
    if picks.all(pick => pick.is_within(limit)) { return picks }
    picks = try latest_within(queues, limit)
    prove every source, version in picks[input].versions {
      notice.versions.get(source) is some(own) and version <= own
    }

    prove picks[input].is_within(notice.versions)
  }
}

// Why stepping back skips no match. Some pick has each version in the limit, and the match's notice
// from that same input is no newer.
proof fn match_is_within_oldest(choice: [Notice], picks: [Notice], limit: Versions) {
  require all_agree(choice), are_no_newer(choice, picks), all_come_from(limit, picks)
  require every pick in picks {
    every source, _ in pick.versions { limit.has(source) }
  }

  claim every chosen in choice { chosen.is_within(limit) }
}

// Each input's latest notice among those that are within the limit, if they all have one.
fn latest_within(queues: [List<Notice>], limit: Versions) -> List<Notice>? {
  proved require every queue in queues { is_in_order(queue) }
  claim if result is some(picks) {
    is_one_of_each(picks, queues) and every input, queue in queues {
      picks[input].is_within(limit) and every held in queue {
        if held.is_within(limit) { held.is_no_newer_than(picks[input]) }
      }
    }
  } else {
    any queue in queues {
      every held in queue { not held.is_within(limit) }
    }
  }

  var picks = List<Notice>()
  for queue in queues { picks.push(try queue[..count_within(queue, limit)].last()) }
  picks
}

fn latest_of_each(queues: [List<Notice>]) -> List<Notice>? {
  if queues.any(queue => queue.is_empty()) { return none }
  queues.map(queue => queue[queue.size - 1])
}

// What an input has yet to send.
pub type Lack =
  | first_value
  | versions(Versions)  // These versions or later ones, which other inputs have already reflected.

pub data Need { input: Size, lack: Lack }

// The inputs that have to send more before the cell can use the newest that it has heard.
pub fn Inbox.needs(self) -> List<Need> {
  claim every input in 0..@queues.size {
    (any need in result { need.input == input }) == is_behind(@queues[input], @queues)
  }

  newest = newest_versions(@queues.filter_map(queue => queue.last()))
  var needs = List<Need>()
  for input, queue in @queues {
    if lack_of(queue, newest) is some(lack) { needs.push(Need { input, lack }) }
  }

  needs
}

// A cell is never stuck without saying so. If it needs nothing, it has matched every latest notice.
pub proof fn matches_latest_unless_behind(inbox: Inbox) {
  require every queue in inbox.queues { not is_behind(queue, inbox.queues) }
  claim inbox.matched is some(matched) and every input, queue in inbox.queues {
    queue.last() is some(latest) and latest.is_no_newer_than(matched[input])
  }

  // The latest notices are themselves a match, and the inbox's own is no older than any.
  latest = inbox.queues.map(queue => queue[queue.size - 1])
  prove all_agree(latest)
}

// The input has sent nothing, or another input has reflected a later version of one of its sources.
spec fn is_behind(queue: [Notice], queues: [List<Notice>]) -> Bool {
  latest = queue.last() else return true
  any source, version in latest.versions {
    any other in queues {
      other.last() is some(ahead) and ahead.versions.get(source) is some(later) and later > version
    }
  }
}

fn lack_of(queue: [Notice], newest: Versions) -> Lack? {
  claim (result is none)
    == (queue.last() is some(latest) and every source, version in latest.versions {
      newest.get(source) is some(highest) and highest <= version
    })

  latest = queue.last() else return :first_value
  var missing = Versions()
  for source, version in latest.versions {
    if version < newest[source] { missing[source] = newest[source] }
  }

  if missing.is_empty() { none } else { :versions(missing) }
}
