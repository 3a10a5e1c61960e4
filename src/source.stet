// When a source releases an edit to its paced dependents, and when it holds one back.
import ./notice { CellId, Notice, Version }
import ./watching { Watching }

// A source's number at one of its versions.
pub data Revision { number: Int, version: Version }

pub fn Revision.notice(self, source: CellId) -> Notice {
  Notice { value: :number(@number), versions: Frozen.of(Map.of_pairs([(source, @version)])) }
}

// An edit or a release is saved before anyone is told, so only confirmations are lost in a crash.
pub type Source {
  pub readonly newest: Revision,
  pub readonly released: Revision,
  pub readonly watchers: List<CellId>,
  pub readonly unconfirmed: Set<CellId>,  // The watchers that haven't confirmed the last release.
  pub readonly paced: Set<CellId>,  // The dependents that only get what's released.
  pub readonly unpaced: List<CellId>,  // The others, so that a held edit needn't search for them.
}

pub fn Source.new(id: CellId, initial: Int, dependents: [CellId], watching: Watching) -> Source {
  first = Revision { number: initial, version: 0 }
  watchers = watching.watchers_of(id)
  Source {
    newest: first,
    released: first,
    watchers,
    unconfirmed: Set.of(watchers),
    paced: Set.of(dependents.filter(dependent => watching.is_paced(dependent))),
    unpaced: dependents.filter(dependent => not watching.is_paced(dependent)),
  }
}

pub fn Source.is_holding_back(self) -> Bool { @released.version < @newest.version }

// What a source that's holding back waits for: these watchers have yet to confirm that release.
pub data Hold { release: Version, unconfirmed: List<CellId> }

pub fn Source.hold(self) -> Hold? {
  if not @is_holding_back() { return none }
  Hold { release: @released.version, unconfirmed: @unconfirmed.keys().sorted() }
}

// An edit makes a new version even if the number is the same, so that version n is the nth edit.
pub fn Source.set(edit self, number: Int) {
  @newest = Revision { number, version: @newest.version + 1 }
  if @unconfirmed.is_empty() { @release() }
}

// Returns whether that was the last confirmation that a held edit was waiting for.
pub fn Source.confirm(edit self, watcher: CellId, version: Version) -> Bool {
  if version == @released.version { @unconfirmed.swap_remove(watcher) }
  if not @is_holding_back() or not @unconfirmed.is_empty() { return false }
  @release()
  true
}

// Releases the newest version anyway, and returns the watchers that it gave up waiting for.
pub fn Source.lose_patience(edit self) -> List<CellId> {
  hold = @hold() else panic("only a source that's holding back can lose patience")
  @release()
  hold.unconfirmed
}

pub fn Source.crash(edit self) { @unconfirmed = Set.of(@watchers) }

fn Source.release(edit self) {
  @released = @newest
  @unconfirmed = Set.of(@watchers)
}
