// Each input's latest notice, and what it lacks to catch up with the others. That's worked out as
// notices arrive, since a cell with many inputs can't go through them all at every tick.
import ./label { CellId, Label, Versions }
import ./notice { Notice }

// What an input has yet to send.
pub type Lack =
  | first_value
  | versions(Versions)  // These versions or later ones, which other inputs have already reflected.

pub type Latest {
  pub readonly notices: List<Notice?>,  // For each input.
  pub readonly lacks: List<Lack?>,      // For each input.
  pub readonly newest: Versions = Map(),
  shared: Set<CellId> = Set(),  // The sources that more than one input reflects.
}
  claim are_newest_in(@newest, @notices)
  claim has_all_shared(@shared, @notices)
  claim @lacks.size == @notices.size
    and every input, lack in @lacks { is_gap(lack, @notices[input], @newest) }

pub fn Latest.new(input_count: Size) -> Latest {
  claim result.notices.size == input_count and every notice in result.notices { notice is none }

  Latest {
    notices: List.filled(input_count, none),
    lacks: List.filled(input_count, Lack.first_value),
  }
}

pub fn Latest.set(edit self, input: Size, notice: Notice) {
  proved require input < @notices.size
  proved require if @notices[input] is some(earlier) { earlier.is_no_newer_than(notice) }
  claim @notices.size == old @notices.size and every index, now in @notices {
    if index == input { identical(now, notice) } else { identical(now, (old @notices)[index]) }
  }

  if @notices[input] is none { add_shared(edit @shared, notice.label, @newest) }
  leaves_others_behind = raise(edit @newest, notice.label, @shared)
  @notices[input] = notice
  if leaves_others_behind {
    @lacks = @notices.map(latest => lack_of(latest, @newest))
  } else {
    @lacks[input] = lack_of(notice, @newest)
  }
}

// Whether two notices from one input differ only on sources that no other input reflects.
pub fn Latest.is_private_change(self, earlier: Notice, later: Notice) -> Bool {
  later.label.changes_from(earlier.label).all(((source, _)) => not @shared.has(source))
}

// The two have the same version of each source that the observer reflects.
pub spec fn are_alike_to(observer: Notice, a: Notice, b: Notice) -> Bool {
  every source, _ in observer.versions() { a.versions().get(source) == b.versions().get(source) }
}

pub proof fn private_change_is_unseen(
  latest: Latest,
  input: Int,
  earlier: Notice,
  later: Notice,
  other: Int,
  held: Notice,
) {
  require 0 <= input < latest.notices.size, 0 <= other < latest.notices.size, input != other
  require latest.notices[input] is some(last) and later.is_no_newer_than(last)
  require latest.notices[other] is some(last) and held.is_no_newer_than(last)
  require earlier.is_no_newer_than(later), latest.is_private_change(earlier, later)
  claim are_alike_to(held, earlier, later)
}

fn add_shared(edit shared: Set<CellId>, label: Label, others: Versions) {
  claim every source: CellId {
    shared.has(source)
      == ((old shared).has(source) or (label.versions().has(source) and others.has(source)))
  }

  for (source, _) in label.entries() {
    if others.has(source) { shared.add(source) }
  }
}

// Returns whether it raised a shared source.
fn raise(edit newest: Versions, label: Label, shared: Set<CellId>) -> Bool {
  claim every source: CellId {
    newest.get(source)
      == if label.versions().get(source) is some(version) {
        max(version, (old newest).get(source) else version)
      } else {
        (old newest).get(source)
      }
  }

  claim result or every source in shared { newest.get(source) == (old newest).get(source) }

  var raised_shared = false
  for (source, version) in label.entries() {
    if newest.get(source) is some(known) and known >= version { continue }
    newest[source] = version
    if shared.has(source) { raised_shared = true }
  }

  raised_shared
}

fn lack_of(latest: Notice?, newest: Versions) -> Lack? {
  claim is_gap(result, latest, newest)

  notice = latest else return :first_value
  var missing = Versions()
  for (source, version) in notice.label.entries() {
    if version < newest[source] { missing[source] = newest[source] }
  }

  if missing.is_empty() { none } else { :versions(missing) }
}

// Each source that any of the notices reflects, at the newest version among them.
pub spec fn are_newest_in(newest: Versions, notices: [Notice?]) -> Bool {
  (every source, version in newest {
    any latest in notices {
      latest is some(notice) and notice.versions().get(source) == version
    }
  })
    and every latest in notices {
      if latest is some(notice) { is_within(notice, newest) }
    }
}

spec fn has_all_shared(shared: Set<CellId>, notices: [Notice?]) -> Bool {
  every a in 0..notices.size, b in 0..notices.size {
    if a != b and notices[a] is some(one) and notices[b] is some(other) {
      every source, _ in one.versions() { shared.has(source) or not other.versions().has(source) }
    }
  }
}

// The lack is just what lies between an input's latest notice and the newest versions.
pub spec fn is_gap(lack: Lack?, latest: Notice?, newest: Versions) -> Bool {
  notice = latest else return lack is some(:first_value)
  match lack {
    some(:first_value) => false
    none => every source, reached in notice.versions() {
      newest.get(source) is some(highest) and highest <= reached
    }
    some(:versions(missing)) => (any source, _ in missing { notice.versions().has(source) })
      and (every source, version in missing {
        newest.get(source) == version
          and notice.versions().get(source) is some(reached)
          and reached < version
      })
      and every source, reached in notice.versions() {
        newest.get(source) is some(highest) and highest <= (missing.get(source) else reached)
      }
  }
}

pub spec fn is_within(notice: Notice, newest: Versions) -> Bool {
  every source, version in notice.versions() {
    newest.get(source) is some(highest) and version <= highest
  }
}
