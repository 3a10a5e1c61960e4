// Why a scenario's commands leave the queue in their order, each once.
part of event_queue

// These are the commands in the queue, in the order that they're due.
spec fn are_commands_of(commands: [Queued], queue: [Queued]) -> Bool {
  opaque
  (every later in 0..commands.size, earlier in 0..later {
    is_earlier(commands[earlier], commands[later])
  })
    and every queued: Queued {
      commands.count_of(queued)
        == if queued.event is :command(_) { queue.count_of(queued) } else { 0 }
    }
}

proof fn still_commands_after_push(
  commands: [Queued],
  before: [Queued],
  added: Queued,
  after: [Queued],
) {
  require are_commands_of(commands, before), is_permutation(after, before + [added])
  require added.event is not :command(_) or every command in commands { is_earlier(command, added) }
  claim are_commands_of(
    if added.event is :command(_) { commands + [added] } else { commands },
    after,
  )
}

// A command that leaves the queue is the first of those that are left.
proof fn still_commands_after_pop(
  commands: [Queued],
  before: [Queued],
  popped: Queued,
  after: [Queued],
) {
  require are_commands_of(commands, before), is_permutation(after + [popped], before)
  require every other in before { not is_earlier(other, popped) }
  claim if popped.event is :command(_) {
    commands.size > 0
      and identical(commands, [popped] + commands[1..])
      and are_commands_of(commands[1..], after)
  } else {
    are_commands_of(commands, after)
  }

  if popped.event is not :command(_) { return }
  prove commands.count_of(popped) > 0
  prove commands.count_of(commands[0]) > 0 and before.count_of(commands[0]) > 0
}
