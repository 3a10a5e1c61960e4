// Looks for the newest match that a notice makes. It goes only to the inputs and the sources that
// the notice can affect, so a live feed costs nothing for a cell's quiet rows.
import ./label { CellId, Version }
import ./latest { Latest }
import ./notice { Notice }

// Remembers how far each source's inputs have been searched for one that holds a notice up.
pub type Holdups { by_source: Map<CellId, Holdup> = Map() }

// Every input has reached `passed`. The one at `position` held up the last notice, and is likely to
// hold up the next. So one edit's n notices take about n steps in all, whatever order they come in.
type Holdup { passed: Version = 0, position: Size = 0 }

pub fn Holdups.new() -> Holdups { Holdups {} }

// Whether some input has yet to reach one of the notice's versions. They've all reached those that
// it has in common with the sender's matched notice.
pub fn Holdups.is_held_up(edit self, latest: Latest, notice: Notice, matched: Notice?) -> Bool {
  if latest.sources.behind.is_empty() { return false }
  for (source, version) in notice.changes_from(matched) {
    if @is_awaited(latest, source, version) { return true }
  }

  false
}

fn Holdups.is_awaited(edit self, latest: Latest, source: CellId, version: Version) -> Bool {
  lag = latest.sources.behind.get(source) else return false
  edit holdup = @by_source.get_or_insert(source, Holdup {})
  if version <= holdup.passed { return false }
  for step in 0..lag.inputs.size {
    position = (holdup.position + step) % lag.inputs.size
    if latest.notices[lag.inputs.key_at(position)]?.label.get(source) is some(reached)
        and reached < version {
      holdup.position = position
      return true
    }
  }

  holdup.passed = version
  false
}

// Some inputs, and the shared sources that their notices differ on. It has every input that
// reflects one of those, so whichever notices it picks, they agree with the oldest of each input
// outside it.
type Group { picks: Map<Size, Notice> = Map(), readers: Map<CellId, List<Size>> = Map() }

// Returns the notices that the match has for the inputs in its group. The others keep their oldest.
// No queue may be empty.
pub fn newest_match_with(
  queues: [List<Notice>],
  latest: Latest,
  has_match: Bool,
  input: Size,
  notice: Notice,
) -> Map<Size, Notice>? {
  var group = Group {}
  if has_match {
    group.add_input(queues, input)
  } else {
    // The oldest notices may not agree, so no input can be left out.
    for other in 0..queues.size { group.add_input(queues, other) }
    for source, _ in latest.sources.behind { group.add_source(queues, latest, source) }
  }

  if latest.sources.has_shared() { group.grow(queues, latest) }

  // It starts from each input's latest notice, and steps back those that are ahead of another,
  // until none is.
  group.picks[input] = notice
  loop {
    var has_stepped = false
    for source, readers in group.readers {
      if try step_back(edit group.picks, queues, source, readers) { has_stepped = true }
    }

    if not notice.is_within(group.picks[input]) { return none }
    if not has_stepped { return group.picks }
  }
}

fn Group.add_input(edit self, queues: [List<Notice>], input: Size) {
  @picks[input] = queues[input][queues[input].size - 1]
}

fn Group.add_source(edit self, queues: [List<Notice>], latest: Latest, source: CellId) {
  if @readers.has(source) { return }
  readers = latest.sharers_of(source) else return
  for input in readers { @add_input(queues, input) }
  @readers[source] = readers
}

fn Group.grow(edit self, queues: [List<Notice>], latest: Latest) {
  var done = 0
  while done < @picks.size {
    queue = queues[@picks.key_at(done)]
    for (source, _) in queue[queue.size - 1].changes_from(queue[0]) {
      @add_source(queues, latest, source)
    }

    done += 1
  }
}

// Takes the source's readers back to the oldest version that any has picked. Returns whether one
// moved, or none if one has no notice that's old enough.
fn step_back(
  edit picks: Map<Size, Notice>,
  queues: [List<Notice>],
  source: CellId,
  readers: [Size],
) -> Bool? {
  versions = readers.map(input => version_of(picks[input], source))
  oldest = versions.min() else return false
  var has_stepped = false
  for index, input in readers {
    if versions[index] == oldest { continue }
    queue = queues[input]
    picks[input] =
      try queue[..queue.partition_point(held => version_of(held, source) <= oldest)].last()
    has_stepped = true
  }

  has_stepped
}

fn version_of(notice: Notice, source: CellId) -> Version {
  notice.label.get(source) else panic("an input's notices all reflect the same sources")
}
