// Searches the notices from a cell's inputs for ones that it may combine.
//
// A *queue* has one input's notices, oldest first. A *match* is one notice from each queue, with no
// two reflecting different versions of a source. Each input's notices only move forward, so among
// all the matches there's one that is newest for every input at once.
import ./label { Label }
import ./notice { Notice, all_agree, all_come_from, oldest_versions }

pub spec fn is_in_order(queue: [Notice]) -> Bool {
  every later in 0..queue.size {
    every earlier in 0..later {
      queue[earlier].is_no_newer_than(queue[later]) and not queue[later].is_within(queue[earlier])
    }
  }
}

pub spec fn holds(queue: [Notice], notice: Notice) -> Bool {
  any held in queue { identical(held, notice) }
}

spec fn is_one_of_each(choice: [Notice], queues: [List<Notice>]) -> Bool {
  choice.size == queues.size and every input, queue in queues { holds(queue, choice[input]) }
}

pub spec fn is_match(choice: [Notice], queues: [List<Notice>]) -> Bool {
  is_one_of_each(choice, queues) and all_agree(choice)
}

pub spec fn are_no_newer(earlier: [Notice], later: [Notice]) -> Bool {
  earlier.size == later.size
    and every input in 0..earlier.size { earlier[input].is_no_newer_than(later[input]) }
}

// How many of an input's notices are within the limit. They're the first ones.
pub fn count_within(queue: [Notice], limit: Label) -> Size {
  proved require is_in_order(queue)
  claim result <= queue.size
  claim every position, notice in queue { notice.label.is_within(limit) == (position < result) }

  queue.partition_point(notice => notice.label.is_within(limit))
}

// Returns false if the queue has the notice already.
pub fn insert_in_order(edit queue: List<Notice>, notice: Notice) -> Bool {
  proved require is_in_order(queue)
  claim is_in_order(queue)
  claim if result {
    any at in 0..queue.size {
      identical(queue, (old queue)[..at] + [notice] + (old queue)[at..])
    }
  } else {
    identical(queue, old queue)
      and any held in queue { held.is_within(notice) and notice.is_within(held) }
  }

  position = count_within(queue, notice.label)
  if position > 0 and notice.is_within(queue[position - 1]) { return false }
  follows_earlier = position == 0 or queue[position - 1].is_no_newer_than(notice)
  precedes_later = position == queue.size or notice.is_no_newer_than(queue[position])
  if not (follows_earlier and precedes_later) { panic("a cell's notices only move forward") }
  queue.insert(position, notice)
  true
}

// The input has sent nothing, or has yet to reach one of the notice's versions.
fn holds_up(queue: [Notice], notice: Notice) -> Bool {
  latest = queue.last() else return true
  latest.label.entries().any(((source, reached)) => {
    notice.label.get(source) is some(version) and reached < version
  })
}

// Whether some input holds the notice up. It tries the last one that did, and then looks outward
// from the sender, so one edit's n notices take n log n steps in all, whatever order they come in.
pub fn is_held_up(
  queues: [List<Notice>],
  input: Size,
  notice: Notice,
  edit last_holdup: Size,
) -> Bool {
  proved require input < queues.size and every queue in queues { is_in_order(queue) }
  claim every choice: List<Notice> {
    if result and is_match(choice, queues) { not identical(choice[input], notice) }
  }

  if holds_up(queues[last_holdup], notice) { return true }
  for distance in 1..queues.size {
    for other in [input + distance, input - distance] {
      if queues.get(other) is some(queue) and holds_up(queue, notice) {
        last_holdup = Size(other)
        return true
      }
    }
  }

  false
}

// Starts from each input's latest notice, and steps back those that are ahead of another, until
// none is.
pub fn newest_match_with(queues: [List<Notice>], input: Size, notice: Notice) -> List<Notice>? {
  proved require every queue in queues { is_in_order(queue) }
  proved require input < queues.size and holds(queues[input], notice)
  claim if result is some(picks) { is_match(picks, queues) and identical(picks[input], notice) }
  claim every choice: List<Notice> {
    if is_match(choice, queues) and identical(choice[input], notice) {
      result is some(picks) and are_no_newer(choice, picks)
    }
  }

  var picks = try latest_of_each(queues)
  picks[input] = notice
  loop {
    invariant is_one_of_each(picks, queues) and identical(picks[input], notice)
    invariant every choice: List<Notice> {
      if is_match(choice, queues) and identical(choice[input], notice) {
        are_no_newer(choice, picks)
      }
    }

    limit = oldest_versions(picks)
    prove every choice: List<Notice> {
      if is_match(choice, queues) and identical(choice[input], notice) {
        every chosen in choice { chosen.label.is_within(limit) }
      }
    } by {
      match_is_within_oldest(choice, picks, limit)
    }

    if not notice.label.is_within(limit) { return none }
    if picks.all(pick => pick.label.is_within(limit)) { return picks }
    picks = try latest_within(queues, limit)
    prove every source, version in picks[input].versions() {
      notice.versions().get(source) is some(own) and version <= own
    }

    prove picks[input].is_within(notice)
  }
}

// Why stepping back skips no match. Some pick has each version in the limit, and the match's notice
// from that same input is no newer.
proof fn match_is_within_oldest(choice: [Notice], picks: [Notice], limit: Label) {
  require all_agree(choice), are_no_newer(choice, picks), all_come_from(limit, picks)
  require every pick in picks {
    every source, _ in pick.versions() { limit.versions().has(source) }
  }

  claim every chosen in choice { chosen.label.is_within(limit) }
}

// Each input's latest notice among those that are within the limit, if they all have one.
fn latest_within(queues: [List<Notice>], limit: Label) -> List<Notice>? {
  proved require every queue in queues { is_in_order(queue) }
  claim if result is some(picks) {
    is_one_of_each(picks, queues) and every input, queue in queues {
      picks[input].label.is_within(limit) and every held in queue {
        if held.label.is_within(limit) { held.is_no_newer_than(picks[input]) }
      }
    }
  } else {
    any queue in queues {
      every held in queue { not held.label.is_within(limit) }
    }
  }

  var picks = List<Notice>()
  for queue in queues { picks.push(try queue[..count_within(queue, limit)].last()) }
  picks
}

fn latest_of_each(queues: [List<Notice>]) -> List<Notice>? {
  if queues.any(queue => queue.is_empty()) { return none }
  queues.map(queue => queue[queue.size - 1])
}
