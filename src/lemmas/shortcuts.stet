// Why an inbox has the right match and waits, though it seldom goes through all its inputs.
part of inbox

proof fn later_match_is_newer(
  inbox: Inbox,
  before: [Notice],
  queues: [List<Notice>],
  input: Size,
  after: [Notice],
) {
  require inbox.matched is some(matched) and identical(matched, before)
  require is_match(after, queues), queues.size == before.size, input < before.size
  require every index in 0..before.size {
    index == input or identical(queues[index], inbox.queues[index])
  }

  require before[input].is_no_newer_than(after[input])
  claim are_no_newer(before, after)
}

proof fn drops_only_older(before: Inbox, after: Inbox) {
  require before.queues.size == after.queues.size
  require after.matched is some(matched) and every index, queue in before.queues {
    every held in queue {
      holds(after.queues[index], held) or held.is_within(matched[index])
    }
  }

  claim after.remembers_all(before)
}

// A match with the notice would also be one with the old notice in its place, so it's no newer for
// any other input.
proof fn private_change_is_newest(
  inbox: Inbox,
  before: [Notice],
  queues: [List<Notice>],
  latest: Latest,
  input: Size,
  notice: Notice,
  after: [Notice],
) {
  require inbox.matched is some(matched) and identical(matched, before)
  require input < before.size, queues.size == before.size, after.size == before.size
  require every index in 0..before.size {
    index == input
      or (identical(after[index], before[index]) and identical(queues[index], inbox.queues[index]))
  }

  require identical(after[input], notice), before[input].is_no_newer_than(notice)
  require every held in queues[input] {
    identical(held, notice) or holds(inbox.queues[input], held)
  }

  require are_last_in(latest.notices, queues), latest.is_private_change(before[input], notice)
  require queues[input].last() is some(last) and notice.is_no_newer_than(last)
  claim all_agree(after) and are_no_newer(before, after)
  claim every choice: List<Notice> {
    if is_match(choice, queues) { are_no_newer(choice, after) }
  }

  prove every index in 0..queues.size, held in queues[index] {
    index == input or are_alike_to(held, before[input], notice)
  } by {
    if index != input {
      prove is_in_order(inbox.queues[index])
      prove queues[index].last() is some(last) and held.is_no_newer_than(last)
      private_change_is_unseen(latest, input, before[input], notice, index, held)
    }
  }

  prove every index in 0..before.size {
    index == input or are_alike_to(before[index], before[input], notice)
  } by {
    prove identical(inbox.queues[index][0], before[index])
  }

  prove every choice: List<Notice> {
    if is_match(choice, queues) { are_no_newer(choice, after) }
  } by {
    if identical(choice[input], notice) {
      swapped = range_list(0, choice.size)
        .map(index => if index == input { before[input] } else { choice[index] })
      prove all_agree(swapped)
      prove is_match(swapped, inbox.queues)
      prove are_no_newer(swapped, before)
    } else {
      prove is_match(choice, inbox.queues)
      prove are_no_newer(choice, before)
    }
  }
}

proof fn gap_is_lack(lacking: Lack?, input: Int, queues: [List<Notice>], latest: Latest) {
  require are_last_in(latest.notices, queues), 0 <= input < queues.size
  require is_gap(lacking, queues[input].last(), latest.newest)
  claim (lacking is not none) == is_behind(queues[input], queues)
  claim if lacking is some(lack) { is_lack_of(lack, queues[input], queues) }

  prove every source, version in latest.newest {
    any other in queues {
      other.last() is some(ahead) and ahead.versions().get(source) == version
    }
  }

  prove every other in queues {
    if other.last() is some(ahead) { is_within(ahead, latest.newest) }
  }
}
