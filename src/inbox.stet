// Keeps the notices that a cell has received, and the newest match among them.
//
// A *match* is one notice from each input, with no two reflecting different versions of a source.
// Each input's notices only move forward, so one match is the newest for every input at once.
//
// A notice comes by way of `Node.receive_notice` and `Cell.receive` to `Inbox.add`, which takes it
// through three steps:
//
// 1. It's filed in its input's queue (notice_queue.stet), unless it's a repeat or out of date.
//    `Latest` (latest.stet) works out which inputs that leaves behind, and on which sources.
// 2. `find_match` looks for a match that includes it. There's none while an input is silent, or has
//    yet to reach one of its versions (blockers.stet). Only otherwise does it search (search.stet).
// 3. `move_match` makes that the inbox's match, and drops the notices that are older.
//
// Say that `fast` and `slow` are matched at x@0. `fast` sends x@1 and x@2, which are both filed,
// and both blocked by `slow`. Then `slow` sends x@1, which nothing blocks. The search starts from
// the latest notices, steps `fast` back from x@2 to x@1, and has a match. The two notices of x@0
// are dropped, and x@2 stays in its queue, so the cell now needs x@2 from `slow`.
part lemmas/shortcuts, terms/inbox

import ./blockers { Blockers, is_short_of }
import ./label { CellId, Versions }
import ./lags { lists }
import ./latest { Latest, NeedsMark }
import ./notice { Notice, all_agree, are_no_newer, reached }
import ./notice_queue {
  are_first_in, are_last_in, drop_older, has_notice, insert_in_order, is_in_order, starts_at,
}
import ./search {
  Picks, are_all_heard, are_queued, is_match, is_newest_match_with, is_only_news, newest_match_with,
  with_oldest,
}

pub type Inbox {
  // For each input, its matched notice and all the later ones, oldest first.
  pub readonly queues: List<List<Notice>>,
  pub readonly matched: List<Notice>?,
  latest: Latest,
  blockers: Blockers = Blockers(),
}
  claim if @matched is some(matched) { all_agree(matched) }
  claim every queue in @queues { is_in_order(queue) }
  claim if @matched is some(matched) { are_first_in(matched, @queues) }
  claim are_last_in(@latest.notices, @queues)
  // Nothing that the inbox has makes a newer match than the one that it has.
  claim every choice: List<Notice> {
    if is_match(choice, @queues) { @matched is some(matched) and are_no_newer(choice, matched) }
  }

// An inbox that has heard nothing. If there are no inputs to hear from, it has its match already.
pub fn Inbox.new(input_count: Size) -> Inbox {
  Inbox {
    queues: List.filled(input_count, []),
    matched: if input_count == 0 { [] } else { none },
    latest: Latest(input_count),
  }
}

// An inbox that has only an earlier match, and so will accept nothing older.
pub fn Inbox.resume(matched: [Notice]) -> Inbox {
  proved require all_agree(matched)

  var latest = Latest(matched.size)
  for input, notice in matched {
    invariant latest.notices.size == matched.size and every index, known in latest.notices {
      if index < input { identical(known, matched[index]) } else { known is none }
    }

    latest.set(input, notice)
  }

  Inbox { queues: matched.map(notice => [notice]), matched, latest }
}

// Notices may arrive in any order, and more than once. Returns whether there's a new match.
pub fn Inbox.add(edit self, input: Size, notice: Notice) -> ignorable Bool {
  claim result or identical(@matched, old @matched)
  claim if (old @matched) is some(before) {
    @matched is some(after) and are_no_newer(before, after)
  }

  claim @has_only(old self, input, notice)
  claim @remembers(input, notice)
  claim @remembers_all(old self)

  if @matched is some(matched) and notice.label.is_within(matched[input].label) { return false }
  if not insert_in_order(edit @queues[input], notice) { return false }
  @latest.set(input, @queues[input][@queues[input].size - 1])
  spec queues = @queues
  prove has_notice(queues[input], notice) and every index, queue in old @queues {
    every queued in queue { has_notice(queues[index], queued) }
  }

  proof if @latest.silent.is_empty() { only_notice_is_new(old self, queues, input, notice) }
  found = find_match(@queues, @latest, edit @blockers, @matched?.get(input), input, notice)
  if found is some(picks) {
    move_match(edit @queues, edit @matched, picks)
    proof keeps_newest_match(old self, queues, with_oldest(picks, queues), @queues, @matched)
  }

  proof remembers_what_it_kept(old self, queues, self, input, notice)
  found is not none
}

// Any newer match has to include the new notice, or it would have been found before. `matched` is
// the sender's notice in the inbox's match, if there is one.
fn find_match(
  queues: [List<Notice>],
  latest: Latest,
  edit blockers: Blockers,
  matched: Notice?,
  input: Size,
  notice: Notice,
) -> Picks? {
  proved require are_last_in(latest.notices, queues), every queue in queues { is_in_order(queue) }
  proved require input < queues.size, has_notice(queues[input], notice)
  proved require if latest.silent.is_empty() {
    is_only_news(queues, matched is not none, input, notice)
  }

  claim is_newest_match_with(result, queues, input, notice)

  if not latest.silent.is_empty() {
    prove queues[latest.silent.key_at(0)].size == 0
    return none
  }

  if blockers.is_blocked(latest, notice, matched) {
    proof blocked_notice_has_no_match(queues, latest, input, notice)
    return none
  }

  newest_match_with(queues, latest, matched is not none, input, notice)
}

// Only the inputs that have a pick are touched, once there has been a first match.
fn move_match(edit queues: List<List<Notice>>, edit matched: List<Notice>?, picks: Picks) {
  proved require are_queued(picks, queues),
    every queue in queues { is_in_order(queue) and queue.size > 0 }
  proved require if matched is some(notices) { are_first_in(notices, queues) }
  claim start_at_picks(queues, old queues, picks)
  claim matched is some(notices) and are_first_in(notices, queues)

  drop_all_older(edit queues, picks)
  if edit matched is some(notices) {
    for input, pick in picks {
      invariant notices.size == queues.size and every index in 0..queues.size {
        identical(
          notices[index],
          if _rest.has(index) { (old queues)[index][0] } else { queues[index][0] },
        )
      }

      notices[input] = pick
    }
  } else {
    matched = queues.map(queue => queue[0])
  }
}

fn drop_all_older(edit queues: List<List<Notice>>, picks: Picks) {
  proved require are_queued(picks, queues),
    every queue in queues { is_in_order(queue) and queue.size > 0 }
  claim start_at_picks(queues, old queues, picks)

  for input, pick in picks {
    invariant queues.size == old queues.size and every other, queue in old queues {
      if picks.get(other) is some(kept) and not _rest.has(other) {
        starts_at(queues[other], queue, kept)
      } else {
        identical(queues[other], queue)
      }
    }

    drop_older(edit queues[input], pick)
  }
}

// What an input has yet to send.
pub type Lack =
  | first_value
  | versions(Versions)  // These versions or later ones, which other inputs have already reflected.

pub data Need { input: Size, lack: Lack }

// The inputs that have to send more before the cell can use the newest that it has heard.
pub fn Inbox.needs(self) -> List<Need> {
  claim @needs_exactly(result)

  missing = @latest.lags.missing()
  proof lists_what_is_lacking(self, missing)
  spec unsorted = @latest.silent.keys() + missing.keys()
  inputs = (@latest.silent.keys() + missing.keys()).sorted()
  prove every input: Size {
    inputs.count_of(input) == unsorted.count_of(input) and unsorted.count_of(input) <= 1
  }

  prove every input: Size {
    inputs.has(input) == (@latest.silent.has(input) or missing.has(input))
  }

  prove every later in 1..inputs.size { inputs[later - 1] < inputs[later] }
  inputs.map(input => Need { input, lack: lack_of(input, missing) })
}

fn lack_of(input: Size, missing: Map<Size, Versions>) -> Lack {
  if missing.get(input) is some(versions) { :versions(versions) } else { :first_value }
}

// This changes just when `needs` does, and takes no time.
pub fn Inbox.needs_mark(self) -> NeedsMark { @latest.mark }
