// When a source releases an edit to its paced dependents, and when it defers one.
//
// A deferred edit has been made and shown, and only its release has to wait. A *held* edit, in
// held.stet, is one that can't be made yet because its source is down.
import ./label { CellId, Label, Version }
import ./notice { Notice }
import ./patience { Patience }
import ./watching { Watching }

// A source's number at one of its versions.
pub data Revision { number: Int, version: Version }

pub fn Revision.notice(self, source: CellId) -> Notice {
  Notice { value: :number(@number), label: Frozen.of(Label.of(source, @version)) }
}

// An edit or a release is saved before anyone is told. A crash loses only the confirmations, and
// that the source gave up.
pub type Source {
  pub readonly newest: Revision,
  pub readonly released: Revision,
  pub readonly watchers: List<CellId>,
  pub readonly unconfirmed: Set<CellId>,  // The watchers that haven't confirmed the last release.
  pub readonly paced: Set<CellId>,        // The dependents that only get what's released.
  pub readonly unpaced: List<CellId>,     // The others, so that a deferred edit needn't find them.
  pub readonly patience: Patience = :in_full,
}
  claim @released == @newest or @released.version < @newest.version
  claim every watcher in @unconfirmed { @watchers.has(watcher) }
  claim every dependent in @unpaced { not @paced.has(dependent) }
  // An edit is deferred only while some watcher has yet to confirm.
  claim @released == @newest or not @unconfirmed.is_empty()
  claim every method { @is_wired_like(old self) }
  claim every method except [set, release] { @newest == old @newest }
  claim every method { @released == old @released or @released == @newest }
  claim every method except [lose_patience, crash, release] {
    @patience == if @released == old @released { old @patience } else { Patience.in_full }
  }

pub fn Source.new(id: CellId, initial: Int, dependents: [CellId], watching: Watching) -> Source {
  claim result.newest == Revision { number: initial, version: 0 }
    and result.released == result.newest
  claim result.awaits_all()
  claim every dependent in dependents {
    result.paced.has(dependent) or result.unpaced.has(dependent)
  }

  first = Revision { number: initial, version: 0 }
  watchers = watching.watchers_of(id)
  Source {
    newest: first,
    released: first,
    watchers,
    unconfirmed: Set.of(watchers),
    paced: Set.of(dependents.filter(dependent => watching.is_paced(dependent))),
    unpaced: dependents.filter(dependent => not watching.is_paced(dependent)),
  }
}

pub fn Source.is_deferring(self) -> Bool { @released.version < @newest.version }

// What a source that's deferring waits for: these watchers have yet to confirm that release.
pub data Deferral { release: Version, unconfirmed: List<CellId> }

pub fn Source.deferral(self) -> Deferral? {
  claim (result is not none) == @is_deferring()
  claim if result is some(deferral) { @waits_for(deferral) }

  if not @is_deferring() { return none }
  Deferral { release: @released.version, unconfirmed: @unconfirmed.keys().sorted() }
}

// An edit makes a new version even if the number is the same, so that version n is the nth edit.
pub fn Source.set(edit self, number: Int) {
  claim @newest.number == number and @newest.version == old @newest.version + 1
  claim @is_deferring() == not (old @unconfirmed).is_empty()
  claim @counts_only(old self, none)

  edited = Revision { number, version: @newest.version + 1 }
  if @unconfirmed.is_empty() { @release(edited) } else { @newest = edited }
}

// Returns whether that was the last confirmation that a deferred edit was waiting for.
pub fn Source.confirm(edit self, watcher: CellId, version: Version) -> Bool {
  claim result == ((old self).is_deferring() and not @is_deferring())
  claim result or version != @released.version or not @unconfirmed.has(watcher)
  claim result or @released == old @released
  claim @counts_only(old self, if version == old @released.version { watcher } else { none })

  if version != @released.version or not @unconfirmed.has(watcher) { return false }
  is_due = @is_deferring() and @unconfirmed.size == 1
  if is_due { @release(@newest) } else { @unconfirmed.swap_remove(watcher) }
  is_due
}

// Releases the newest version anyway, and returns the watchers that it gave up waiting for.
pub fn Source.lose_patience(edit self) -> List<CellId> {
  claim (old self).is_deferring() and not @is_deferring() and @awaits_all()
  claim @patience == :in_step

  deferral = @deferral() else panic("only a source that's deferring can lose patience")
  @release(@newest)
  @patience = :in_step
  deferral.unconfirmed
}

pub fn Source.crash(edit self) {
  claim @released == old @released and @awaits_all() and @patience == :in_full

  @unconfirmed = Set.of(@watchers)
  @patience = :in_full
}

fn Source.release(edit self, newest: Revision) {
  @newest = newest
  @released = newest
  @unconfirmed = Set.of(@watchers)
  @patience = :in_full
}

// The rest of this file defines the terms that the claims use.

pub spec fn Source.is_wired_like(self, other: Source) -> Bool {
  @watchers == other.watchers and identical(@paced, other.paced) and @unpaced == other.unpaced
}

pub spec fn Source.waits_for(self, deferral: Deferral) -> Bool {
  @is_deferring()
    and deferral.release == @released.version
    and every cell: CellId { deferral.unconfirmed.has(cell) == @unconfirmed.has(cell) }
}

pub spec fn Source.awaits_all(self) -> Bool {
  every watcher in @watchers { @unconfirmed.has(watcher) }
}

// No watcher but this one has been counted as confirming. If there has been a release, it was the
// only one left, and they all have to confirm again.
pub spec fn Source.counts_only(self, before: Source, confirmed: CellId?) -> Bool {
  is_released = @released != before.released
  (not is_released or @awaits_all()) and every watcher in before.unconfirmed {
    confirmed == watcher or (not is_released and @unconfirmed.has(watcher))
  }
}
