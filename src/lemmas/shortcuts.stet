// Why an inbox has the right match and waits, though it seldom goes through all its inputs.
part of inbox

proof fn only_notice_is_new(inbox: Inbox, queues: [List<Notice>], input: Size, notice: Notice) {
  require queues.size == inbox.queues.size, input < queues.size
  require every queue in queues { queue.size > 0 and is_in_order(queue) }
  require every index, queue in queues, queued in queue {
    has_notice(inbox.queues[index], queued) or (index == input and identical(queued, notice))
  }

  require every index, queue in inbox.queues, queued in queue { has_notice(queues[index], queued) }
  require if inbox.matched is some(matched) { not notice.is_within(matched[input]) }
  claim is_only_news(queues, inbox.matched is not none, input, notice)
  claim if inbox.matched is some(matched) { are_first_in(matched, queues) }

  prove every choice: List<Notice> {
    if is_match(choice, queues) and not identical(choice.get(input), notice) {
      is_match(choice, inbox.queues)
    }
  }

  matched = inbox.matched else return
  prove every index in 0..queues.size { identical(queues[index][0], matched[index]) } by {
    prove has_notice(queues[index], inbox.queues[index][0])
    prove queues[index][0].is_no_newer_than(matched[index])
  }

  prove identical(with_oldest(Map(), queues), matched)
}

proof fn blocked_notice_has_no_match(
  queues: [List<Notice>],
  latest: Latest,
  input: Size,
  notice: Notice,
) {
  require are_all_heard(queues, latest), input < queues.size
  require any source, version in notice.versions() { is_short_of(latest, source, version) }
  claim every choice: List<Notice> {
    if is_match(choice, queues) { not identical(choice[input], notice) }
  }

  prove every other in 0..queues.size, choice: List<Notice> {
    if is_match(choice, queues) {
      choice[other].is_no_newer_than(queues[other][queues[other].size - 1])
    }
  }
}

// The queues have been cut back to a match that was the newest in them.
proof fn keeps_newest_match(
  inbox: Inbox,
  before: [List<Notice>],
  newest: [Notice],
  after: [List<Notice>],
  matched: List<Notice>?,
) {
  require is_match(newest, before),
    after.size == before.size,
    every queue in before { is_in_order(queue) }
  require every choice: List<Notice> {
    if is_match(choice, before) { are_no_newer(choice, newest) }
  }

  require every input in 0..before.size { starts_at(after[input], before[input], newest[input]) }
  require if inbox.matched is some(earlier) { are_first_in(earlier, before) }
  require matched is some(now) and are_first_in(now, after)
  claim matched is some(now) and identical(now, newest)
  claim if inbox.matched is some(earlier) { are_no_newer(earlier, newest) }
  claim every choice: List<Notice> {
    if is_match(choice, after) { are_no_newer(choice, newest) }
  }
}

proof fn lists_what_is_lacking(inbox: Inbox, missing: Map<Size, Versions>) {
  require inbox.latest.lags.lists_only_lags(missing)
  require every input: Size, source: CellId {
    if inbox.latest.lags.has(input, source) { lists(missing, input, source) }
  }

  claim every input, _ in missing {
    input < inbox.queues.size and not inbox.latest.silent.has(input)
  }

  claim every input, queue in inbox.queues {
    is_behind(queue, inbox.queues) == (inbox.latest.silent.has(input) or missing.has(input))
  }

  claim every input, versions in missing {
    is_lack_of(:versions(versions), inbox.queues[input], inbox.queues)
  }

  (latest, queues) = (inbox.latest, inbox.queues)
  prove every input in 0..queues.size, source: CellId {
    reached(latest.notices, input, source) == queues[input].last()?.versions().get(source)
  }

  prove every source, version in latest.lags.newest {
    any other in queues {
      other.last() is some(ahead) and ahead.versions().get(source) == version
    }
  } by {
    prove latest.lags.is_right_about(source, latest.notices, none)
  }

  prove every input in 0..queues.size, source: CellId {
    if queues[input].last() is some(last) and last.versions().get(source) is some(version) {
      latest.lags.newest.get(source) is some(newest)
        and version <= newest
        and lists(missing, input, source) == (version < newest)
    } else {
      not lists(missing, input, source)
    }
  } by {
    prove latest.lags.is_right_about(source, latest.notices, none)
  }
}

// The queues had the notice and all that came before. Any that's gone is no newer than the match.
proof fn remembers_what_it_kept(
  before: Inbox,
  queues: [List<Notice>],
  after: Inbox,
  input: Size,
  notice: Notice,
) {
  require queues.size == before.queues.size, queues.size == after.queues.size, input < queues.size
  require has_notice(queues[input], notice),
    every index, queue in before.queues, queued in queue { has_notice(queues[index], queued) }
  require every index, queue in queues, queued in queue {
    has_notice(after.queues[index], queued)
      or (after.matched is some(matched) and queued.is_within(matched[index]))
  }

  claim after.remembers(input, notice) and after.remembers_all(before)

  prove every index, queue in queues, queued in queue { after.remembers(index, queued) } by {
    prove queued.is_within(queued)
  }
}

pub proof fn hears_more(before: Inbox, after: Inbox) {
  require after.remembers_all(before)
  claim every input: Size, notice: Notice {
    if before.has_heard(input, notice) or after.remembers(input, notice) {
      after.has_heard(input, notice)
    }
  }
}

// A cell is never stuck without saying so. If it needs nothing, it has matched every latest notice.
pub proof fn matches_latest_unless_behind(inbox: Inbox) {
  require every queue in inbox.queues { not is_behind(queue, inbox.queues) }
  claim inbox.matched is some(matched) and every input, queue in inbox.queues {
    queue.last() is some(latest) and latest.is_no_newer_than(matched[input])
  }

  // The latest notices are themselves a match, and the inbox's own is no older than any.
  latest = inbox.queues.map(queue => queue[queue.size - 1])
  prove all_agree(latest)
}
