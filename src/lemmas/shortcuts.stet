// Why an inbox has the right match and waits, though it seldom goes through all its inputs.
part of inbox

proof fn later_match_is_newer(
  inbox: Inbox,
  before: [Notice],
  queues: [List<Notice>],
  input: Size,
  after: [Notice],
) {
  require inbox.matched is some(matched) and identical(matched, before)
  require is_match(after, queues), queues.size == before.size, input < before.size
  require every index in 0..before.size {
    index == input or identical(queues[index], inbox.queues[index])
  }

  require before[input].is_no_newer_than(after[input])
  claim are_no_newer(before, after)
}

proof fn drops_only_older(before: Inbox, after: Inbox) {
  require before.queues.size == after.queues.size
  require after.matched is some(matched) and every index, queue in before.queues {
    every held in queue {
      holds(after.queues[index], held) or held.is_within(matched[index])
    }
  }

  claim after.remembers_all(before)
}
