// Each input's latest notice, and which inputs have yet to catch up with the others. That's worked
// out from what each notice changes, since a cell can't go through all its inputs and all their
// sources at every message.
import ./label { CellId, Label, Version, Versions }
import ./notice { Notice }

pub type Latest {
  pub readonly notices: List<Notice?>,  // For each input.
  pub readonly silent: Set<Size>,       // The inputs that have sent nothing.
  pub readonly sources: Sources = Sources {},
  pub readonly mark: NeedsMark,
}
  claim every input: Size {
    @silent.has(input) == (input < @notices.size and @notices[input] is none)
  }
  claim every source: CellId { @sources.is_right_about(source, @notices, none) }

// What the latest notices say of each source.
pub type Sources {
  pub readonly newest: Versions = Map(),
  pub readonly behind: Map<CellId, Lag> = Map(),
  lag_count: Size = 0,          // So far, including those that are over.
  shared: Set<CellId> = Set(),  // Those that more than one input reflects.
  // The inputs that reflect a shared source. They're only listed once it changes, since listing
  // them all would take as long as reading every label.
  readers: Map<CellId, List<Size>> = Map(),
  // Some shared sources, at their newest versions. A first notice that has those tells nothing new
  // about them, so where many inputs have long labels that are alike, few are gone through.
  common: Label? = none,
}
  claim if @common is some(common) {
    every source, version in common.versions() {
      @shared.has(source) and @newest.get(source) == version
    }
  }

// A first notice that has no more news than this isn't worth finding the common sources again for.
const little_news = 32

// The inputs that haven't reached a source's newest version. Each new version makes a new lag, with
// a higher number than any before it.
pub data Lag { inputs: Set<Size>, number: Size }

// Shows whether a wait has changed, without listing it. Inputs only ever leave `silent`, and until
// one does, none joins a lag after it has begun. So if as many are in lags as before, either
// they're the same ones, or some are in later lags and the sum of their numbers is higher.
pub data NeedsMark { silent: Size = 0, lagging: Int = 0, sum: i128 = 0 }

pub fn Latest.new(input_count: Size) -> Latest {
  claim result.notices.size == input_count and every notice in result.notices { notice is none }

  Latest {
    notices: List.filled(input_count, none),
    silent: Set.of(List.filled_by(input_count, input => input)),
    mark: NeedsMark { silent: input_count },
  }
}

pub fn Latest.set(edit self, input: Size, notice: Notice) {
  proved require input < @notices.size
  proved require if @notices[input] is some(earlier) { earlier.is_no_newer_than(notice) }
  claim @notices.size == old @notices.size and every index, now in @notices {
    if index == input { identical(now, notice) } else { identical(now, (old @notices)[index]) }
  }

  earlier = replace(edit @notices[input], notice)
  if earlier is none {
    @silent.swap_remove(input)
    @mark.silent = @silent.size
  }

  news = if earlier is none { @sources.add_input(notice) } else { notice.changes_from(earlier) }
  prove every other: Size, source: CellId {
    reached(@notices, other, source)
      == if other == input {
        notice.versions().get(source)
      } else {
        reached(old @notices, other, source)
      }
  }

  prove every source: CellId {
    @sources.is_right_about(
      source,
      @notices,
      if news.any(change => change.0 == source) { input } else { none },
    )
  } by {
    prove (old @sources).is_right_about(source, old @notices, none)
  }

  for done, (source, version) in news {
    invariant every id: CellId {
      @sources.is_right_about(id, @notices, none)
        or (@sources.is_right_about(id, @notices, input)
          and any later in done..news.size { news[later].0 == id })
    }

    @mark.count(@sources.behind.get(source), -1)
    @sources.update(source, input, version, @notices)
    @mark.count(@sources.behind.get(source), 1)
  }

  if earlier is none and news.size > little_news { @sources.find_common(notice) }
}

fn NeedsMark.count(edit self, lag: read Lag?, sign: Int) {
  Lag { inputs, number } = lag else return
  @lagging += sign * inputs.size
  @sum += i128(sign * inputs.size) * number
}

// Returns the versions on an input's first notice that may be news.
fn Sources.add_input(edit self, first: Notice) -> List<(CellId, Version)> {
  claim identical(@newest, old @newest) and identical(@behind, old @behind) and @readers.size == 0
  claim every source in old @shared { @shared.has(source) }
  claim every change in result { first.versions().get(change.0) == change.1 }
  claim every source, version in first.versions() {
    (result.has((source, version)) or @newest.get(source) == version)
      and (@shared.has(source) or not @newest.has(source))
  }

  news = if @common is some(common) {
    first.label.changes_from(common)
  } else {
    first.label.entries()
  }

  for (source, _) in news {
    if @newest.has(source) { @shared.add(source) }
  }

  @readers = Map()
  news
}

fn Sources.find_common(edit self, notice: Notice) {
  claim identical(self, Sources { ..old self, common: @common })

  common = notice.label.entries()
    .filter(((source, version)) => { @shared.has(source) and @newest.get(source) == version })

  if not common.is_empty() { @common = Label(Map.of_pairs(common)) }
}

// The input has reached that version of the source.
fn Sources.update(edit self, source: CellId, input: Size, version: Version, notices: [Notice?]) {
  proved require reached(notices, input, source) == version
    and @is_right_about(source, notices, input)
  claim @is_right_about(source, notices, none)
  claim identical(@shared, old @shared) and every other: CellId {
    other == source
      or (@newest.get(other) == (old @newest).get(other)
        and identical(@behind.get(other), (old @behind).get(other))
        and identical(@readers.get(other), (old @readers).get(other)))
  }

  edit newest = @newest.get_or_insert(source, version)
  if version < newest {
    @behind.get_or_insert(source, Lag { inputs: Set(), number: @lag_count }).inputs.add(input)
    return
  }

  if version > newest and @shared.has(source) {
    readers = @readers.get_or_insert_by(source, () => readers_of(source, notices))
    @common = none
    @lag_count += 1
    @behind[source] = Lag { inputs: Set.of(readers), number: @lag_count }
  }

  newest = version
  edit lag = @behind.get(source) else return
  lag.inputs.swap_remove(input)
  if lag.inputs.is_empty() { @behind.swap_remove(source) }
}

fn readers_of(source: CellId, notices: [Notice?]) -> List<Size> {
  claim are_readers(result, source, notices)

  var readers = List<Size>()
  for input, latest in notices {
    if latest?.label.get(source) is not none { readers.push(input) }
  }

  readers
}

pub fn Latest.has_shared_sources(self) -> Bool {
  claim result or every source: CellId { is_private(source, @notices) }

  not @sources.shared.is_empty()
}

// The inputs that reflect the source, unless there's only one.
pub fn Latest.sharers_of(self, source: CellId) -> List<Size>? {
  claim if result is some(readers) {
    are_readers(readers, source, @notices)
  } else {
    is_private(source, @notices)
  }

  if not @sources.shared.has(source) { return none }
  @sources.readers.get(source) else readers_of(source, @notices)
}

// For each input that's behind, the versions that it has yet to reach.
pub fn Latest.missing(self) -> Map<Size, Versions> {
  claim @sources.lists_only_lags(result)
  claim every input: Size, source: CellId {
    if @sources.lags(input, source) { lists(result, input, source) }
  }

  var missing = Map<Size, Versions>()
  for source, lag in @sources.behind {
    invariant @sources.lists_only_lags(missing)
    invariant every other: Size, id: CellId {
      if @sources.lags(other, id) { _rest.has(id) or lists(missing, other, id) }
    }

    spec before = missing
    for input in lag.inputs {
      invariant @sources.lists_only_lags(missing)
      invariant every other: Size, id: CellId {
        if lists(before, other, id) { lists(missing, other, id) }
      }

      invariant every other in lag.inputs { _rest.has(other) or lists(missing, other, source) }

      missing.get_or_insert(input, Map())[source] = @sources.newest[source]
    }
  }

  missing
}

// The rest of this file defines the terms that the claims use.

// The version of the source that the input's latest notice reflects.
pub spec fn reached(notices: [Notice?], input: Int, source: CellId) -> Version? {
  if notices.get(input) is some(some(notice)) { notice.versions().get(source) } else { none }
}

// A `pending` input has a new notice, whose version of the source has yet to be taken in.
pub spec fn Sources.is_right_about(
  self,
  source: CellId,
  notices: [Notice?],
  pending: Size?,
) -> Bool {
  (if @newest.get(source) is some(newest) {
    any input: Size {
      reached(notices, input, source) is some(version) and newest <= version
    }
  })
    and (every input: Size {
      input == pending
        or if reached(notices, input, source) is some(version) {
          @newest.get(source) is some(newest)
            and version <= newest
            and @lags(input, source) == (version < newest)
        } else {
          not @lags(input, source)
        }
    })
    and (@shared.has(source) or is_private(source, notices))
    and if @readers.get(source) is some(readers) { are_readers(readers, source, notices) }
}

pub spec fn Sources.lags(self, input: Size, source: CellId) -> Bool {
  @behind.get(source) is some(lag) and lag.inputs.has(input)
}

pub spec fn Sources.lists_only_lags(self, missing: Map<Size, Versions>) -> Bool {
  every input, versions in missing {
    (any source: CellId { versions.has(source) }) and every source, version in versions {
      @lags(input, source) and @newest.get(source) == version
    }
  }
}

pub spec fn lists(missing: Map<Size, Versions>, input: Size, source: CellId) -> Bool {
  missing.get(input) is some(versions) and versions.has(source)
}

pub spec fn is_private(source: CellId, notices: [Notice?]) -> Bool {
  every a: Size, b: Size {
    a == b or reached(notices, a, source) is none or reached(notices, b, source) is none
  }
}

pub spec fn are_readers(readers: [Size], source: CellId, notices: [Notice?]) -> Bool {
  every input: Size {
    readers.has(input) == (reached(notices, input, source) is not none)
  }
}
