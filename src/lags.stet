// The newest version of each source that any of a cell's inputs has reached, and which inputs are
// still behind that.
import ./label { CellId, Version, Versions }
import ./notice { Notice, reached }
import ./readers { Readers }

pub type Lags {
  pub readonly newest: Versions = Map(),
  pub readonly behind: Map<CellId, Lag> = Map(),  // For each source that some input is behind on.
  count: Size = 0,                                // So far, including the lags that are over.
}

// The inputs that haven't reached a source's newest version. Each new version makes a new lag, with
// a higher number than any before it.
pub data Lag { inputs: Set<Size>, number: Size }

pub fn Lags.new() -> Lags { Lags {} }

// The input has reached that version of the source. Returns whether it's the first of several
// readers to do so, which leaves all the others behind.
pub fn Lags.update(
  edit self,
  source: CellId,
  input: Size,
  version: Version,
  edit readers: Readers,
  notices: [Notice?],
) -> Bool {
  proved require reached(notices, input, source) == version
  proved require @is_right_about(source, notices, input), readers.are_right(notices)
  claim @is_right_about(source, notices, none) and readers.are_right(notices)
  claim every other: CellId {
    other == source
      or (@newest.get(other) == (old @newest).get(other)
        and identical(@behind.get(other), (old @behind).get(other)))
  }

  claim every id: CellId { readers.is_shared(id) == (old readers).is_shared(id) }
  claim if readers.is_shared(source) and (old @newest).get(source) is some(before) {
    result == (@newest.get(source) != before)
  }

  edit newest = @newest.get_or_insert(source, version)
  if version < newest {
    @behind.get_or_insert(source, Lag { inputs: Set(), number: @count }).inputs.add(input)
    return false
  }

  is_first = version > newest and readers.is_shared(source)
  newest = version
  if is_first {
    readers.cache(source, notices)
    @count += 1
    @behind[source] = Lag { inputs: Set.of(readers.of(source, notices)), number: @count }
  }

  if edit @behind.get(source) is some(lag) {
    lag.inputs.swap_remove(input)
    if lag.inputs.is_empty() { @behind.swap_remove(source) }
  }

  is_first
}

// For each input that's behind, the versions that it has yet to reach.
pub fn Lags.missing(self) -> Map<Size, Versions> {
  claim @lists_only_lags(result)
  claim every input: Size, source: CellId {
    if @has(input, source) { lists(result, input, source) }
  }

  var missing = Map<Size, Versions>()
  for source, lag in @behind {
    invariant @lists_only_lags(missing)
    invariant every other: Size, id: CellId {
      if @has(other, id) { _rest.has(id) or lists(missing, other, id) }
    }

    spec before = missing
    for input in lag.inputs {
      invariant @lists_only_lags(missing)
      invariant every other: Size, id: CellId {
        if lists(before, other, id) { lists(missing, other, id) }
      }

      invariant every other in lag.inputs { _rest.has(other) or lists(missing, other, source) }

      missing.get_or_insert(input, Map())[source] = @newest[source]
    }
  }

  missing
}

// The rest of this file defines the terms that the claims use.

// A `pending` input has a new notice, whose version of the source has yet to be taken in.
pub spec fn Lags.is_right_about(self, source: CellId, notices: [Notice?], pending: Size?) -> Bool {
  (if @newest.get(source) is some(newest) {
    any input: Size {
      reached(notices, input, source) is some(version) and newest <= version
    }
  })
    and (every input: Size {
      input == pending
        or if reached(notices, input, source) is some(version) {
          @newest.get(source) is some(newest)
            and version <= newest
            and @has(input, source) == (version < newest)
        } else {
          not @has(input, source)
        }
    })
}

pub spec fn Lags.has(self, input: Size, source: CellId) -> Bool {
  @behind.get(source) is some(lag) and lag.inputs.has(input)
}

pub spec fn Lags.lists_only_lags(self, missing: Map<Size, Versions>) -> Bool {
  every input, versions in missing {
    (any source: CellId { versions.has(source) }) and every source, version in versions {
      @has(input, source) and @newest.get(source) == version
    }
  }
}

pub spec fn lists(missing: Map<Size, Versions>, input: Size, source: CellId) -> Bool {
  missing.get(input) is some(versions) and versions.has(source)
}
