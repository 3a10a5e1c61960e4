// The terms that the claims about an inbox use. None of this runs.
part of inbox

// It has only what it had before and this notice, each under the input that sent it.
pub spec fn Inbox.has_only(self, before: Inbox, input: Size, notice: Notice) -> Bool {
  @queues.size == before.queues.size and every index, queue in @queues {
    every queued in queue {
      has_notice(before.queues[index], queued) or (index == input and identical(queued, notice))
    }
  }
}

// An inbox only forgets a notice once it has a match that's at least as new.
pub spec fn Inbox.remembers(self, input: Size, notice: Notice) -> Bool {
  (@matched is some(matched) and input < matched.size and notice.is_within(matched[input]))
    or (@queues.get(input) is some(queue)
      and any queued in queue { queued.is_within(notice) and notice.is_within(queued) })
}

pub spec fn Inbox.remembers_all(self, before: Inbox) -> Bool {
  every index, queue in before.queues {
    every queued in queue { @remembers(index, queued) }
  }
}

// The inbox has this notice from that input, or a newer one.
pub spec fn Inbox.has_heard(self, input: Size, notice: Notice) -> Bool {
  @queues.get(input) is some(queue) and any queued in queue { notice.is_within(queued) }
}

// Each queue has been cut back to its input's pick, if that has one.
spec fn start_at_picks(queues: [List<Notice>], earlier: [List<Notice>], picks: Picks) -> Bool {
  queues.size == earlier.size and every input, queue in earlier {
    queue.size > 0 and starts_at(queues[input], queue, picks.get(input) else queue[0])
  }
}

// The list has each input that's behind, once and in order, with just what that input lacks.
pub spec fn Inbox.needs_exactly(self, needs: [Need]) -> Bool {
  (every input in 0..@queues.size {
    (any need in needs { need.input == input }) == is_behind(@queues[input], @queues)
  })
    and (every later in 1..needs.size { needs[later - 1].input < needs[later].input })
    and every need in needs {
      need.input < @queues.size and is_lack_of(need.lack, @queues[need.input], @queues)
    }
}

// The input has sent nothing, or another input has reflected a later version of one of its sources.
spec fn is_behind(queue: [Notice], queues: [List<Notice>]) -> Bool {
  latest = queue.last() else return true
  any source, version in latest.versions() {
    any other in queues {
      other.last() is some(ahead)
        and ahead.versions().get(source) is some(later)
        and later > version
    }
  }
}

// A wait names only versions that the input has yet to reach and that some input has reflected. No
// input has reflected a later one, and none is ahead on a source that the wait leaves out.
spec fn is_lack_of(lack: Lack, queue: [Notice], queues: [List<Notice>]) -> Bool {
  :versions(missing) = lack else return queue.size == 0
  latest = queue.last() else return false
  (every source, version in missing {
    latest.versions().get(source) is some(reached) and reached < version and any other in queues {
      other.last() is some(ahead) and ahead.versions().get(source) == version
    }
  })
    and every source, reached in latest.versions() {
      every other in queues {
        if other.last() is some(ahead) and ahead.versions().get(source) is some(version) {
          version <= (missing.get(source) else reached)
        }
      }
    }
}
