// Holds the notices that a cell has received, and finds the ones that it may combine.
//
// A *match* is one notice from each input, with no two reflecting different versions of a source.
// Each input's notices only move forward, so among all the matches there's one that is newest for
// every input at once. The inbox always has that one.
import ./notice { Notice, Versions, all_agree, newest_versions, oldest_versions }

pub type Inbox {
  // For each input, its matched notice and all the later ones, oldest first.
  queues: List<List<Notice>>,
  pub readonly matched: List<Notice>?,
}
  claim if @matched is some(matched) { all_agree(matched) }

// An inbox that has heard nothing. If there are no inputs to hear from, it has its match already.
pub fn Inbox.new(input_count: Size) -> Inbox {
  Inbox { queues: List.filled(input_count, []), matched: if input_count == 0 { [] } else { none } }
}

// An inbox that has only an earlier match, and so will accept nothing older.
pub fn Inbox.resume(matched: [Notice]) -> Inbox {
  proved require all_agree(matched)

  Inbox { queues: matched.map(notice => [notice]), matched }
}

// Notices may arrive in any order, and more than once.
pub fn Inbox.add(edit self, input: Size, notice: Notice) {
  if @matched is some(matched) and notice.is_within(matched[input].versions) { return }
  if not insert_in_order(edit @queues[input], notice) { return }

  // Any newer match has to include this notice, or it would have been found before.
  matched = newest_match_with(@queues, input, notice) else return
  for index, edit queue in @queues {
    queue.remove_range(0, count_within(queue, matched[index].versions) - 1)
  }

  @matched = matched
}

// How many of an input's notices are within the limit. They're the first ones.
fn count_within(queue: [Notice], limit: Versions) -> Size {
  queue.partition_point(notice => notice.is_within(limit))
}

// Returns false if the queue has the notice already.
fn insert_in_order(edit queue: List<Notice>, notice: Notice) -> Bool {
  position = count_within(queue, notice.versions)
  if position > 0 and notice.is_within(queue[position - 1].versions) { return false }
  queue.insert(position, notice)
  true
}

// Starts from each input's latest notice, and steps back those that are ahead of another, until
// none is.
fn newest_match_with(queues: [List<Notice>], input: Size, notice: Notice) -> List<Notice>? {
  claim if result is some(picks) { all_agree(picks) }

  var picks = try latest_of_each(queues)
  picks[input] = notice
  loop {
    limit = oldest_versions(picks)
    if not notice.is_within(limit) { return none }
    if picks.all(pick => pick.is_within(limit)) { return picks }
    for index, queue in queues {
      picks[index] = try queue[..count_within(queue, limit)].last()
    }
  }
}

fn latest_of_each(queues: [List<Notice>]) -> List<Notice>? {
  if queues.any(queue => queue.is_empty()) { return none }
  queues.map(queue => queue[queue.size - 1])
}

// What an input has yet to send.
pub type Lack =
  | first_value
  | versions(Versions)  // These versions or later ones, which other inputs have already reflected.

pub data Need { input: Size, lack: Lack }

// The inputs that have to send more before the cell can use the newest that it has heard.
pub fn Inbox.needs(self) -> List<Need> {
  newest = newest_versions(@queues.filter_map(queue => queue.last()))
  var needs = List<Need>()
  for input, queue in @queues {
    if lack_of(queue, newest) is some(lack) { needs.push(Need { input, lack }) }
  }

  needs
}

fn lack_of(queue: [Notice], newest: Versions) -> Lack? {
  latest = queue.last() else return :first_value
  var missing = Versions()
  for source, version in latest.versions {
    if version < newest[source] { missing[source] = newest[source] }
  }

  if missing.is_empty() { none } else { :versions(missing) }
}
