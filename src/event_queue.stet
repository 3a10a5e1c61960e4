// The events that a simulation has yet to run, in the order that they're due.
part lemmas/commands

import ./cluster { Envelope }
import ./label { CellId, Version }
import ./notebook { Edit }
import ./scenario { Command, edits_of }
import ./tokens { Time }

pub type Event =
  | start(CellId)
  | command(Command)
  | arrival(Envelope)
  | calculation_done(CellId, crash_count: Size)
  | patience_over(CellId, crash_count: Size, release: Version)

// Events that are due at the same time happen in the order that they were queued.
pub data Queued { time: Time, order: Size, event: Event }

fn is_earlier(a: Queued, b: Queued) -> Bool { (a.time, a.order) < (b.time, b.order) }

pub type EventQueue {
  heap: Heap<Queued> = Heap(),
  count: Size = 0,  // So far, including those that have left it.
  // The commands that are still in the queue, in order.
  pub readonly commands: ProofOnly<List<Queued>> = proof_only([]),
}
  claim is_heap(@heap.items(), is_earlier)
  claim are_commands_of(@commands, @heap.items())
  claim every command in @commands { command.order < @count }

pub fn EventQueue.new() -> EventQueue { EventQueue {} }

pub fn EventQueue.peek(self) -> read Queued? { @heap.peek() }

pub fn EventQueue.push(edit self, time: Time, take event: Event) {
  proved require event is not :command(_) or every command in @commands { command.time <= time }
  claim @has(event) and @has_all_of(old self)
  claim every queued in @items() {
    identical(queued.event, event) or (old self).has(queued.event)
  }

  claim identical(
    @commands,
    old @commands
      + if event is :command(_) { [Queued { time, order: old @count, event }] } else { [] },
  )

  queued = Queued { time, order: @count, event }
  @commands = proof_only(if queued.event is :command(_) { @commands + [queued] } else { @commands })
  spec added = queued
  @heap.push(queued, is_earlier)
  @count += 1
  proof still_commands_after_push(old @commands, old @heap.items(), added, @heap.items())
}

pub fn EventQueue.pop(edit self) -> Queued? {
  claim identical(result, (old self).items().first())
  claim (old self).has_all_of(self)
  claim every event: Event {
    if (old self).has(event) { @has(event) or identical(result?.event, event) }
  }

  claim edits_in(old @commands)
    == (if result is some(queued) { edits_at(queued.event) } else { [] }) + edits_in(@commands)

  queued = try @heap.pop(is_earlier)
  proof still_commands_after_pop(@commands, old @heap.items(), queued, @heap.items())
  @commands = proof_only(if queued.event is :command(_) { @commands[1..] } else { @commands })
  queued
}

// The rest of this file defines the terms that the claims use.

pub spec fn EventQueue.items(self) -> [Queued] { @heap.items() }

pub spec fn EventQueue.has(self, event: Event) -> Bool {
  any queued in @items() { identical(queued.event, event) }
}

pub spec fn EventQueue.has_all_of(self, other: EventQueue) -> Bool {
  every event: Event {
    if other.has(event) { @has(event) }
  }
}

pub spec fn edits_in(commands: [Queued]) -> [Edit] {
  commands.flat_map(command => edits_at(command.event))
}

pub spec fn edits_at(event: Event) -> [Edit] {
  if event is :command(command) { edits_of(command) } else { [] }
}
