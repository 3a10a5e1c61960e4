// Which of the notices from a cell's inputs it may combine.
//
// A *queue* has one input's notices, oldest first. A *match* is one notice from each queue, with no
// two reflecting different versions of a source. Each input's notices only move forward, so among
// all the matches there's one that is newest for every input at once.
import ./notice { Notice, all_agree }

pub spec fn is_in_order(queue: [Notice]) -> Bool {
  every later in 0..queue.size {
    every earlier in 0..later {
      queue[earlier].is_no_newer_than(queue[later]) and not queue[later].is_within(queue[earlier])
    }
  }
}

pub spec fn has_notice(queue: [Notice], notice: Notice) -> Bool {
  any queued in queue { identical(queued, notice) }
}

spec fn is_one_of_each(choice: [Notice], queues: [List<Notice>]) -> Bool {
  choice.size == queues.size and every input, queue in queues { has_notice(queue, choice[input]) }
}

pub spec fn is_match(choice: [Notice], queues: [List<Notice>]) -> Bool {
  is_one_of_each(choice, queues) and all_agree(choice)
}

pub spec fn are_no_newer(earlier: [Notice], later: [Notice]) -> Bool {
  earlier.size == later.size
    and every input in 0..earlier.size { earlier[input].is_no_newer_than(later[input]) }
}

pub spec fn are_last_in(notices: [Notice?], queues: [List<Notice>]) -> Bool {
  notices.size == queues.size
    and every input, queue in queues { identical(notices[input], queue.last()) }
}

// How many of an input's notices are within the limit. They're the first ones.
pub fn count_within(queue: [Notice], limit: Notice) -> Size {
  proved require is_in_order(queue)
  claim result <= queue.size
  claim every position, notice in queue { notice.is_within(limit) == (position < result) }

  // A notice that has just arrived is usually the newest.
  if queue.last() is some(last) and last.label.is_within(limit.label) { return queue.size }
  var low: Size = 0, high = queue.size
  while low < high {
    invariant low <= high <= queue.size
    invariant every position, notice in queue {
      if notice.is_within(limit) { position < high } else { position >= low }
    }

    middle = low + (high - low) / 2
    if queue[middle].label.is_within(limit.label) { low = middle + 1 } else { high = middle }
  }

  low
}

// Returns false if the queue has the notice already.
pub fn insert_in_order(edit queue: List<Notice>, notice: Notice) -> Bool {
  proved require is_in_order(queue)
  claim is_in_order(queue)
  claim if result {
    any at in 0..queue.size {
      identical(queue, (old queue)[..at] + [notice] + (old queue)[at..])
    }
  } else {
    identical(queue, old queue)
      and any queued in queue { queued.is_within(notice) and notice.is_within(queued) }
  }

  position = count_within(queue, notice)
  if position > 0 and notice.label.is_within(queue[position - 1].label) { return false }
  follows_earlier = position == 0 or can_precede(queue[position - 1], notice)
  precedes_later = position == queue.size or can_precede(notice, queue[position])
  if not (follows_earlier and precedes_later) { panic("a cell's notices only move forward") }
  queue.insert(position, notice)
  true
}

fn can_precede(earlier: Notice, later: Notice) -> Bool {
  earlier.label.has_same_sources(later.label) and earlier.label.is_within(later.label)
}
