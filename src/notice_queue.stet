// A *queue* has the notices from one of a cell's inputs, oldest first, whatever order they came in.
import ./notice { Notice }

// Returns false if the queue has the notice already.
pub fn insert_in_order(edit queue: List<Notice>, notice: Notice) -> Bool {
  proved require is_in_order(queue)
  claim is_in_order(queue)
  claim if result {
    any at in 0..queue.size {
      identical(queue, (old queue)[..at] + [notice] + (old queue)[at..])
    }
  } else {
    identical(queue, old queue)
      and any queued in queue { queued.is_within(notice) and notice.is_within(queued) }
  }

  position = count_within(queue, notice)
  if position > 0 and notice.label.is_within(queue[position - 1].label) { return false }
  follows_earlier = position == 0 or can_precede(queue[position - 1], notice)
  precedes_later = position == queue.size or can_precede(notice, queue[position])
  if not (follows_earlier and precedes_later) { panic("a cell's notices only move forward") }
  queue.insert(position, notice)
  true
}

fn can_precede(earlier: Notice, later: Notice) -> Bool {
  earlier.label.has_same_sources(later.label) and earlier.label.is_within(later.label)
}

pub fn drop_older(edit queue: List<Notice>, kept: Notice) {
  proved require is_in_order(queue) and has_notice(queue, kept)
  claim starts_at(queue, old queue, kept)

  queue.remove_range(0, count_within(queue, kept) - 1)
}

// How many of an input's notices are within the limit. They're the first ones.
fn count_within(queue: [Notice], limit: Notice) -> Size {
  proved require is_in_order(queue)
  claim result <= queue.size
  claim every position, notice in queue { notice.is_within(limit) == (position < result) }

  // A notice that has just arrived is usually the newest.
  if queue.last() is some(last) and last.label.is_within(limit.label) { return queue.size }
  var low: Size = 0, high = queue.size
  while low < high {
    invariant low <= high <= queue.size
    invariant every position, notice in queue {
      if notice.is_within(limit) { position < high } else { position >= low }
    }

    middle = low + (high - low) / 2
    if queue[middle].label.is_within(limit.label) { low = middle + 1 } else { high = middle }
  }

  low
}

// The rest of this file defines the terms that the claims use.

pub spec fn is_in_order(queue: [Notice]) -> Bool {
  every later in 0..queue.size {
    every earlier in 0..later {
      queue[earlier].is_no_newer_than(queue[later]) and not queue[later].is_within(queue[earlier])
    }
  }
}

pub spec fn has_notice(queue: [Notice], notice: Notice) -> Bool {
  any queued in queue { identical(queued, notice) }
}

// The queue is what's left of the earlier one, without the notices that are older than `kept`.
pub spec fn starts_at(queue: [Notice], earlier: [Notice], kept: Notice) -> Bool {
  is_in_order(queue)
    and identical(queue.first(), kept)
    and identical(queue.last(), earlier.last())
    and (every queued in queue { has_notice(earlier, queued) })
    and every queued in earlier { has_notice(queue, queued) or queued.is_within(kept) }
}

pub spec fn are_first_in(notices: [Notice], queues: [List<Notice>]) -> Bool {
  notices.size == queues.size
    and every input, queue in queues { queue.size > 0 and identical(queue[0], notices[input]) }
}

pub spec fn are_last_in(notices: [Notice?], queues: [List<Notice>]) -> Bool {
  notices.size == queues.size
    and every input, queue in queues { identical(notices[input], queue.last()) }
}
