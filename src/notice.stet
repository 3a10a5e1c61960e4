// What a cell tells its dependents: its value, and which version of each source that reflects.
import ./formula { Value }

// A cell's position in its notebook. Sources are cells too.
pub type CellId = Size

// A source starts at version 0, and each edit adds one.
pub type Version = Size

// A version for each source that a cell depends on, directly or not, and for no others.
pub type Versions = Map<CellId, Version>

pub data Notice { value: Value, versions: Frozen<Versions> }

// No two of the notices reflect different versions of one source.
pub spec fn all_agree(notices: [Notice]) -> Bool {
  every a in notices {
    every b in notices {
      every source, version in a.versions {
        if b.versions.get(source) is some(other) { other == version }
      }
    }
  }
}

// Each of these versions is one that some notice reflects.
pub spec fn all_come_from(versions: Versions, notices: [Notice]) -> Bool {
  every source, version in versions {
    any notice in notices { notice.versions.get(source) == version }
  }
}

// Whether each source in the notice is in `limit` too, at that version or a later one.
pub fn Notice.is_within(self, limit: Versions) -> Bool {
  every source, version in @versions { limit.get(source) is some(highest) and version <= highest }
}

// Whether the two reflect the same sources, and this one is newer on none of them.
pub fn Notice.is_no_newer_than(self, other: Notice) -> Bool {
  @is_within(other.versions) and every source, _ in other.versions { @versions.has(source) }
}

pub proof fn no_newer_is_transitive(a: Notice, b: Notice, c: Notice) {
  require a.is_no_newer_than(b), b.is_no_newer_than(c)
  claim a.is_no_newer_than(c)
}

// Each source that any of the notices reflects, at the oldest version among them.
pub fn oldest_versions(notices: [Notice]) -> Versions {
  claim all_come_from(result, notices)
  claim every notice in notices {
    every source, version in notice.versions {
      result.get(source) is some(oldest) and oldest <= version
    }
  }

  var oldest = Versions()
  for notice in notices {
    for source, version in notice.versions {
      edit known = oldest.get_or_insert(source, version)
      known = min(known, version)
    }
  }

  oldest
}

// Each source that any of the notices reflects, at the newest version among them.
pub fn newest_versions(notices: [Notice]) -> Versions {
  claim all_come_from(result, notices)
  claim every notice in notices {
    every source, version in notice.versions {
      result.get(source) is some(newest) and newest >= version
    }
  }

  var newest = Versions()
  for notice in notices {
    for source, version in notice.versions {
      edit known = newest.get_or_insert(source, version)
      known = max(known, version)
    }
  }

  newest
}
