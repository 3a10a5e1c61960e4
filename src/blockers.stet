// A quick way to tell that a notice can't be in a match yet. It's *blocked* if some other input has
// yet to reach one of its versions. Most notices are, and then there's no need to search.
import ./label { CellId, Version }
import ./latest { Latest }
import ./notice { Notice, reached }

// Remembers how far the inputs that lag on each source have been searched for a blocker.
pub type Blockers { cursors: Map<CellId, Cursor> = Map() }

// Every input has reached `passed`. The one at `position` blocked the last notice, and is likely to
// block the next. So one edit's n notices take about n steps in all, whatever order they come in.
type Cursor { passed: Version = 0, position: Size = 0 }

pub fn Blockers.new() -> Blockers { Blockers {} }

// `matched` is the sender's matched notice. Every input has reached the versions on that.
pub fn Blockers.is_blocked(edit self, latest: Latest, notice: Notice, matched: Notice?) -> Bool {
  claim if result {
    any source, version in notice.versions() { is_short_of(latest, source, version) }
  }

  if latest.lags.behind.is_empty() { return false }
  for (source, version) in notice.changes_from(matched) {
    if @is_blocked_on(latest, source, version) { return true }
  }

  false
}

fn Blockers.is_blocked_on(edit self, latest: Latest, source: CellId, version: Version) -> Bool {
  claim if result { is_short_of(latest, source, version) }

  lag = latest.lags.behind.get(source) else return false
  edit cursor = @cursors.get_or_insert(source, Cursor {})
  if version <= cursor.passed { return false }
  for step in 0..lag.inputs.size {
    position = (cursor.position + step) % lag.inputs.size
    input = lag.inputs.key_at(position)
    if latest.notices[input]?.label.get(source) is some(its) and its < version {
      cursor.position = position
      return true
    }
  }

  cursor.passed = version
  false
}

// Some input has yet to reach that version of the source.
pub spec fn is_short_of(latest: Latest, source: CellId, version: Version) -> Bool {
  any input: Size {
    reached(latest.notices, input, source) is some(its) and its < version
  }
}
