// Why a search within a group finds the newest match of all the inputs.
part of search

pub spec fn are_all_heard(queues: [List<Notice>], latest: Latest) -> Bool {
  are_last_in(latest.notices, queues)
    and every queue in queues { queue.size > 0 and is_in_order(queue) }
}

// Without the notice, the oldest notices are the newest match, or else there's none.
pub spec fn is_only_news(
  queues: [List<Notice>],
  has_match: Bool,
  input: Size,
  notice: Notice,
) -> Bool {
  oldest = with_oldest(Map(), queues)
  (if has_match {
    all_agree(oldest) and not identical(oldest.get(input), notice)
  })
    and every choice: List<Notice> {
      if is_match(choice, queues) and not identical(choice.get(input), notice) {
        has_match and are_no_newer(choice, oldest)
      }
    }
}

pub spec fn are_queued(picks: Picks, queues: [List<Notice>]) -> Bool {
  every input, pick in picks { queues.get(input) is some(queue) and has_notice(queue, pick) }
}

// The picks, and the oldest notice of each other input.
pub spec fn with_oldest(picks: Picks, queues: [List<Notice>]) -> [Notice] {
  opaque

  claim if every queue in queues { queue.size > 0 } {
    result.size == queues.size and every input in 0..queues.size {
      identical(result[input], picks.get(input) else queues[input][0])
    }
  }

  if any queue in queues { queue.size == 0 } { return [] }
  range_list(0, queues.size).map(input => picks.get(input) else queues[input][0])
}

spec fn oldest_version(queues: [List<Notice>], input: Int, source: CellId) -> Version? {
  if queues.get(input) is some(queue) and queue.size > 0 {
    queue[0].versions().get(source)
  } else {
    none
  }
}

// It picks its inputs' latest notices, and has every reader of each of its sources.
spec fn Group.is_wired(self, queues: [List<Notice>], latest: Latest) -> Bool {
  (every input, pick in @picks {
    queues.get(input) is some(queue) and identical(queue.last(), pick)
  })
    and every source, readers in @readers {
      are_readers(readers, source, latest.notices) and every input in readers { @picks.has(input) }
    }
}

spec fn Group.extends(self, earlier: Group) -> Bool {
  earlier.picks.size <= @picks.size
    and (every position in 0..earlier.picks.size {
      @picks.key_at(position) == earlier.picks.key_at(position)
    })
    and (every input, _ in earlier.picks { @picks.has(input) })
    and every source, _ in earlier.readers { @readers.has(source) }
}

spec fn Group.covers(self, latest: Latest, source: CellId) -> Bool {
  @readers.has(source) or is_private(source, latest.notices)
}

spec fn Group.covers_changes(self, queues: [List<Notice>], latest: Latest, input: Size) -> Bool {
  every source: CellId {
    if reached(latest.notices, input, source) is some(version) {
      oldest_version(queues, input, source) == version or @covers(latest, source)
    }
  }
}

spec fn Group.is_closed(self, queues: [List<Notice>], latest: Latest) -> Bool {
  every input, _ in @picks { @covers_changes(queues, latest, input) }
}

// It has each source that the oldest notices disagree on.
spec fn Group.has_all_disputes(self, queues: [List<Notice>]) -> Bool {
  every a: Size, b: Size, source: CellId {
    if oldest_version(queues, a, source) is some(one)
        and oldest_version(queues, b, source) is some(other) {
      one == other or @readers.has(source)
    }
  }
}

// The picks are in the group's queues, and have skipped no match that has the notice.
spec fn Group.could_pick(
  self,
  picks: Picks,
  queues: [List<Notice>],
  input: Size,
  notice: Notice,
) -> Bool {
  are_queued(picks, queues)
    and (every other: Size { picks.has(other) == @picks.has(other) })
    and (picks.get(input) is some(pick) and pick.is_no_newer_than(notice))
    and every choice: List<Notice> {
      if is_match(choice, queues) and identical(choice.get(input), notice) { bounds(picks, choice) }
    }
}

spec fn Group.is_settled_by(self, picks: Picks, queues: [List<Notice>]) -> Bool {
  are_queued(picks, queues)
    and (every input: Size { picks.has(input) == @picks.has(input) })
    and every source, readers in @readers { agree_on(picks, source, readers) }
}

spec fn bounds(picks: Picks, choice: [Notice]) -> Bool {
  every input, pick in picks {
    choice.get(input) is some(chosen) and chosen.is_no_newer_than(pick)
  }
}

spec fn are_stepped_back(picks: Picks, earlier: Picks) -> Bool {
  (every input, _ in earlier { picks.has(input) }) and every input, pick in picks {
    earlier.get(input) is some(was) and pick.is_no_newer_than(was)
  }
}

spec fn agree_on(picks: Picks, source: CellId, readers: [Size]) -> Bool {
  every a in readers, b in readers {
    picks.get(a) is some(one)
      and picks.get(b) is some(other)
      and one.versions().get(source) == other.versions().get(source)
  }
}

spec fn reflect(readers: [Size], source: CellId, queues: [List<Notice>]) -> Bool {
  every input in readers {
    queues.get(input) is some(queue) and every queued in queue { queued.versions().has(source) }
  }
}

spec fn is_up_to(notice: Notice, source: CellId, limit: Version) -> Bool {
  notice.versions().get(source) is some(version) and version <= limit
}

spec fn are_up_to(choice: [Notice], readers: [Size], source: CellId, limit: Version) -> Bool {
  every input in readers {
    choice.get(input) is some(chosen) and is_up_to(chosen, source, limit)
  }
}

// Why stepping back skips no match. Some pick has the oldest version, and the match's notice from
// that same input is no newer.
proof fn match_is_up_to_oldest(
  choice: [Notice],
  picks: Picks,
  queues: [List<Notice>],
  readers: [Size],
  source: CellId,
  oldest: Version,
) {
  require is_match(choice, queues), bounds(picks, choice), reflect(readers, source, queues)
  require any input in readers {
    picks.get(input) is some(pick) and pick.versions().get(source) == oldest
  }

  claim are_up_to(choice, readers, source, oldest)
}

// Each of an input's notices lies between its oldest and its latest.
proof fn lies_between(queues: [List<Notice>], latest: Latest, input: Size, queued: Notice) {
  require are_all_heard(queues, latest), input < queues.size, has_notice(queues[input], queued)
  claim every source: CellId {
    if queued.versions().get(source) is some(version) {
      oldest_version(queues, input, source) is some(low)
        and reached(latest.notices, input, source) is some(high)
        and low <= version <= high
    } else {
      oldest_version(queues, input, source) is none
        and reached(latest.notices, input, source) is none
    }
  }

  queue = queues[input]
  prove queue[0].is_no_newer_than(queued) and queued.is_no_newer_than(queue[queue.size - 1])
}

proof fn finds_all_disputes(group: Group, queues: [List<Notice>], latest: Latest, has_match: Bool) {
  require are_all_heard(queues, latest), group.is_closed(queues, latest)
  require if has_match {
    all_agree(with_oldest(Map(), queues))
  } else {
    (every input in 0..queues.size { group.picks.has(input) })
      and every source, _ in latest.lags.behind { group.covers(latest, source) }
  }

  claim group.has_all_disputes(queues)

  prove every a: Size, b: Size, source: CellId {
    if oldest_version(queues, a, source) is some(one)
        and oldest_version(queues, b, source) is some(other) {
      one == other or group.readers.has(source)
    }
  } by {
    lies_between(queues, latest, a, queues[a][0])
    lies_between(queues, latest, b, queues[b][0])
    if has_match {
      oldest = with_oldest(Map(), queues)
      prove identical(oldest[a], queues[a][0]) and identical(oldest[b], queues[b][0])
    } else {
      prove latest.lags.is_right_about(source, latest.notices, none)
      prove group.covers_changes(queues, latest, a) and group.covers_changes(queues, latest, b)
    }
  }
}

// On a source that's shared but isn't the group's, a notice from the group is like its input's
// oldest.
proof fn is_like_oldest(
  group: Group,
  queues: [List<Notice>],
  latest: Latest,
  input: Size,
  queued: Notice,
  source: CellId,
) {
  require are_all_heard(queues, latest),
    group.is_closed(queues, latest),
    input < queues.size,
    has_notice(queues[input], queued)
  claim if group.picks.has(input) and not group.covers(latest, source) {
    queued.versions().get(source) == oldest_version(queues, input, source)
  }

  claim queued.versions().has(source) == (reached(latest.notices, input, source) is not none)

  lies_between(queues, latest, input, queued)
}

proof fn settled_picks_match(group: Group, queues: [List<Notice>], latest: Latest, picks: Picks) {
  require are_all_heard(queues, latest),
    group.is_wired(queues, latest),
    group.is_closed(queues, latest)
  require group.has_all_disputes(queues), group.is_settled_by(picks, queues)
  claim is_match(with_oldest(picks, queues), queues)

  all = with_oldest(picks, queues)
  prove every a in 0..all.size, b in 0..all.size, source, version in all[a].versions() {
    if all[b].versions().get(source) is some(other) { other == version }
  } by {
    is_like_oldest(group, queues, latest, a, all[a], source)
    is_like_oldest(group, queues, latest, b, all[b], source)
    if group.readers.get(source) is some(readers) {
      prove readers.has(a) and readers.has(b) and agree_on(picks, source, readers)
    } else if a != b {
      prove oldest_version(queues, a, source) == version
      prove oldest_version(queues, b, source) == all[b].versions().get(source)
    }
  }
}

// A match would still be one with the group's oldest notices in it. That one doesn't have the new
// notice, so it's no newer for any input outside the group.
proof fn no_match_is_newer(
  group: Group,
  queues: [List<Notice>],
  latest: Latest,
  has_match: Bool,
  input: Size,
  notice: Notice,
  picks: Picks,
  choice: [Notice],
) {
  require are_all_heard(queues, latest),
    group.is_wired(queues, latest),
    group.is_closed(queues, latest)
  require group.picks.has(input),
    group.is_settled_by(picks, queues),
    is_only_news(queues, has_match, input, notice)
  require has_match or every other in 0..queues.size { group.picks.has(other) }
  require is_match(choice, queues),
    if identical(choice.get(input), notice) { bounds(picks, choice) }
  claim are_no_newer(choice, with_oldest(picks, queues))

  (oldest, all) = (with_oldest(Map(), queues), with_oldest(picks, queues))
  if not identical(choice.get(input), notice) {
    prove are_no_newer(choice, oldest)
    prove every other in 0..queues.size { choice[other].is_no_newer_than(all[other]) } by {
      prove oldest[other].is_no_newer_than(all[other])
      no_newer_is_transitive(choice[other], oldest[other], all[other])
    }

    return
  }

  if not has_match { return }
  mixed = range_list(0, queues.size)
    .map(other => if picks.has(other) { oldest[other] } else { choice[other] })
  prove every a in 0..mixed.size, b in 0..mixed.size, source, version in mixed[a].versions() {
    if mixed[b].versions().get(source) is some(other) { other == version }
  } by {
    is_like_oldest(group, queues, latest, a, choice[a], source)
    is_like_oldest(group, queues, latest, b, choice[b], source)
    is_like_oldest(group, queues, latest, a, oldest[a], source)
    is_like_oldest(group, queues, latest, b, oldest[b], source)
    if picks.has(a) != picks.has(b) {
      prove not group.covers(latest, source)
      prove choice[a].versions().get(source) == version
        and choice[b].versions().get(source) == mixed[b].versions().get(source)
    }
  }

  prove is_match(mixed, queues)
  prove not identical(mixed.get(input), notice)
  prove are_no_newer(mixed, oldest)
  prove every other in 0..queues.size { choice[other].is_no_newer_than(all[other]) } by {
    prove mixed[other].is_no_newer_than(oldest[other])
  }
}
