// Keeps the notices that a cell has received, and the newest match among them.
part lemmas/shortcuts

import ./blockers { Blockers, is_short_of }
import ./label { CellId, Versions }
import ./lags { lists }
import ./latest { Latest, NeedsMark }
import ./notice { Notice, all_agree, are_no_newer, reached }
import ./notice_queue {
  are_first_in, are_last_in, drop_older, has_notice, insert_in_order, is_in_order, starts_at,
}
import ./search {
  Picks, are_all_heard, are_queued, is_match, is_only_news, newest_match_with, with_oldest,
}

pub type Inbox {
  // For each input, its matched notice and all the later ones, oldest first.
  pub readonly queues: List<List<Notice>>,
  pub readonly matched: List<Notice>?,
  latest: Latest,
  blockers: Blockers = Blockers(),
}
  claim if @matched is some(matched) { all_agree(matched) }
  claim every queue in @queues { is_in_order(queue) }
  claim if @matched is some(matched) { are_first_in(matched, @queues) }
  claim are_last_in(@latest.notices, @queues)
  // Nothing that the inbox has makes a newer match than the one that it has.
  claim every choice: List<Notice> {
    if is_match(choice, @queues) { @matched is some(matched) and are_no_newer(choice, matched) }
  }

// An inbox that has heard nothing. If there are no inputs to hear from, it has its match already.
pub fn Inbox.new(input_count: Size) -> Inbox {
  Inbox {
    queues: List.filled(input_count, []),
    matched: if input_count == 0 { [] } else { none },
    latest: Latest(input_count),
  }
}

// An inbox that has only an earlier match, and so will accept nothing older.
pub fn Inbox.resume(matched: [Notice]) -> Inbox {
  proved require all_agree(matched)

  var latest = Latest(matched.size)
  for input, notice in matched {
    invariant latest.notices.size == matched.size and every index, known in latest.notices {
      if index < input { identical(known, matched[index]) } else { known is none }
    }

    latest.set(input, notice)
  }

  Inbox { queues: matched.map(notice => [notice]), matched, latest }
}

// Notices may arrive in any order, and more than once. Returns whether there's a new match.
pub fn Inbox.add(edit self, input: Size, notice: Notice) -> ignorable Bool {
  claim result or identical(@matched, old @matched)
  claim if (old @matched) is some(before) {
    @matched is some(after) and are_no_newer(before, after)
  }

  claim @has_only(old self, input, notice)
  claim @remembers(input, notice)
  claim @remembers_all(old self)

  if @matched is some(matched) and notice.label.is_within(matched[input].label) { return false }
  if not insert_in_order(edit @queues[input], notice) { return false }
  @latest.set(input, @queues[input][@queues[input].size - 1])
  spec queues = @queues
  prove has_notice(queues[input], notice) and every index, queue in old @queues {
    every queued in queue { has_notice(queues[index], queued) }
  }

  // Any newer match has to include this notice, or it would have been found before. Most notices
  // are blocked by some other input, and finding one is much quicker than a search for a match.
  if not @latest.silent.is_empty() {
    prove queues[@latest.silent.key_at(0)].size == 0
    proof remembers_what_it_kept(old self, queues, self, input, notice)
    return false
  }

  proof only_notice_is_new(old self, queues, input, notice)
  if @blockers.is_blocked(@latest, notice, @matched?.get(input)) {
    proof blocked_notice_has_no_match(queues, @latest, input, notice)
    proof remembers_what_it_kept(old self, queues, self, input, notice)
    return false
  }

  picks = newest_match_with(@queues, @latest, @matched is not none, input, notice) else {
    proof remembers_what_it_kept(old self, queues, self, input, notice)
    return false
  }

  drop_all_older(edit @queues, picks)
  if edit @matched is some(matched) {
    for other, pick in picks {
      invariant matched.size == queues.size and every index in 0..queues.size {
        identical(
          matched[index],
          if _rest.has(index) { queues[index][0] } else { @queues[index][0] },
        )
      }

      matched[other] = pick
    }
  } else {
    @matched = @queues.map(queue => queue[0])
  }

  proof keeps_newest_match(old self, queues, with_oldest(picks, queues), @queues, @matched)
  proof remembers_what_it_kept(old self, queues, self, input, notice)
  true
}

fn drop_all_older(edit queues: List<List<Notice>>, picks: Picks) {
  proved require are_queued(picks, queues),
    every queue in queues { is_in_order(queue) and queue.size > 0 }
  claim queues.size == old queues.size and every input, queue in old queues {
    starts_at(queues[input], queue, picks.get(input) else queue[0])
  }

  for input, pick in picks {
    invariant queues.size == old queues.size and every other, queue in old queues {
      if picks.get(other) is some(kept) and not _rest.has(other) {
        starts_at(queues[other], queue, kept)
      } else {
        identical(queues[other], queue)
      }
    }

    drop_older(edit queues[input], pick)
  }
}

// It has only what it had before and this notice, each under the input that sent it.
pub spec fn Inbox.has_only(self, before: Inbox, input: Size, notice: Notice) -> Bool {
  @queues.size == before.queues.size and every index, queue in @queues {
    every queued in queue {
      has_notice(before.queues[index], queued) or (index == input and identical(queued, notice))
    }
  }
}

pub spec fn Inbox.remembers_all(self, before: Inbox) -> Bool {
  every index, queue in before.queues {
    every queued in queue { @remembers(index, queued) }
  }
}

// An inbox only forgets a notice once it has a match that's at least as new.
pub spec fn Inbox.remembers(self, input: Size, notice: Notice) -> Bool {
  (@matched is some(matched) and input < matched.size and notice.is_within(matched[input]))
    or (@queues.get(input) is some(queue)
      and any queued in queue { queued.is_within(notice) and notice.is_within(queued) })
}

// The inbox has this notice from that input, or a newer one.
pub spec fn Inbox.has_heard(self, input: Size, notice: Notice) -> Bool {
  @queues.get(input) is some(queue) and any queued in queue { notice.is_within(queued) }
}

pub proof fn hears_more(before: Inbox, after: Inbox) {
  require after.remembers_all(before)
  claim every input: Size, notice: Notice {
    if before.has_heard(input, notice) or after.remembers(input, notice) {
      after.has_heard(input, notice)
    }
  }
}

// What an input has yet to send.
pub type Lack =
  | first_value
  | versions(Versions)  // These versions or later ones, which other inputs have already reflected.

pub data Need { input: Size, lack: Lack }

// The inputs that have to send more before the cell can use the newest that it has heard.
pub fn Inbox.needs(self) -> List<Need> {
  claim @needs_exactly(result)

  missing = @latest.lags.missing()
  proof lists_what_is_lacking(self, missing)
  spec unsorted = @latest.silent.keys() + missing.keys()
  inputs = (@latest.silent.keys() + missing.keys()).sorted()
  prove every input: Size {
    inputs.count_of(input) == unsorted.count_of(input) and unsorted.count_of(input) <= 1
  }

  prove every input: Size {
    inputs.has(input) == (@latest.silent.has(input) or missing.has(input))
  }

  prove every later in 1..inputs.size { inputs[later - 1] < inputs[later] }
  inputs.map(input => Need { input, lack: lack_of(input, missing) })
}

fn lack_of(input: Size, missing: Map<Size, Versions>) -> Lack {
  if missing.get(input) is some(versions) { :versions(versions) } else { :first_value }
}

// This changes just when `needs` does, and takes no time.
pub fn Inbox.needs_mark(self) -> NeedsMark { @latest.mark }

// The list has each input that's behind, once and in order, with just what that input lacks.
pub spec fn Inbox.needs_exactly(self, needs: [Need]) -> Bool {
  (every input in 0..@queues.size {
    (any need in needs { need.input == input }) == is_behind(@queues[input], @queues)
  })
    and (every later in 1..needs.size { needs[later - 1].input < needs[later].input })
    and every need in needs {
      need.input < @queues.size and is_lack_of(need.lack, @queues[need.input], @queues)
    }
}

// A wait names only versions that the input has yet to reach and that some input has reflected. No
// input has reflected a later one, and none is ahead on a source that the wait leaves out.
spec fn is_lack_of(lack: Lack, queue: [Notice], queues: [List<Notice>]) -> Bool {
  :versions(missing) = lack else return queue.size == 0
  latest = queue.last() else return false
  (every source, version in missing {
    latest.versions().get(source) is some(reached) and reached < version and any other in queues {
      other.last() is some(ahead) and ahead.versions().get(source) == version
    }
  })
    and every source, reached in latest.versions() {
      every other in queues {
        if other.last() is some(ahead) and ahead.versions().get(source) is some(version) {
          version <= (missing.get(source) else reached)
        }
      }
    }
}

// A cell is never stuck without saying so. If it needs nothing, it has matched every latest notice.
pub proof fn matches_latest_unless_behind(inbox: Inbox) {
  require every queue in inbox.queues { not is_behind(queue, inbox.queues) }
  claim inbox.matched is some(matched) and every input, queue in inbox.queues {
    queue.last() is some(latest) and latest.is_no_newer_than(matched[input])
  }

  // The latest notices are themselves a match, and the inbox's own is no older than any.
  latest = inbox.queues.map(queue => queue[queue.size - 1])
  prove all_agree(latest)
}

// The input has sent nothing, or another input has reflected a later version of one of its sources.
spec fn is_behind(queue: [Notice], queues: [List<Notice>]) -> Bool {
  latest = queue.last() else return true
  any source, version in latest.versions() {
    any other in queues {
      other.last() is some(ahead)
        and ahead.versions().get(source) is some(later)
        and later > version
    }
  }
}
