// What a cell tells its dependents: its value, and which version of each source that reflects.
import ./formula { Value }
import ./label { CellId, Label, Version }

pub data Notice { value: Value, label: Frozen<Label> }

pub spec fn Notice.versions(self) -> SpecMap<CellId, Version> { @label.versions() }

// No two of the notices reflect different versions of one source.
pub spec fn all_agree(notices: [Notice]) -> Bool {
  every a in notices {
    every b in notices {
      every source, version in a.versions() {
        if b.versions().get(source) is some(other) { other == version }
      }
    }
  }
}

// Each version on the label is one that some notice reflects.
pub spec fn all_come_from(label: Label, notices: [Notice]) -> Bool {
  every source, version in label.versions() {
    any notice in notices { notice.versions().get(source) == version }
  }
}

// Whether each source in the notice is in the other too, at that version or a later one.
pub spec fn Notice.is_within(self, other: Notice) -> Bool {
  every source, version in @versions() {
    other.versions().get(source) is some(highest) and version <= highest
  }
}

// Whether the two reflect the same sources, and this one is newer on none of them.
pub spec fn Notice.is_no_newer_than(self, other: Notice) -> Bool {
  @is_within(other) and every source, _ in other.versions() { @versions().has(source) }
}

pub spec fn are_no_newer(earlier: [Notice], later: [Notice]) -> Bool {
  earlier.size == later.size
    and every input in 0..earlier.size { earlier[input].is_no_newer_than(later[input]) }
}

// The version of the source that the input's latest notice reflects.
pub spec fn reached(notices: [Notice?], input: Int, source: CellId) -> Version? {
  if notices.get(input) is some(some(notice)) { notice.versions().get(source) } else { none }
}

// The versions that it reflects and an earlier notice doesn't, in the order of their sources.
pub fn Notice.changes_from(self, earlier: Notice?) -> List<(CellId, Version)> {
  claim @label.lists_changes(result, earlier?.label.value)

  if earlier is some(last) { @label.changes_from(last.label) } else { @label.entries() }
}

pub proof fn no_newer_is_transitive(a: Notice, b: Notice, c: Notice) {
  require a.is_no_newer_than(b), b.is_no_newer_than(c)
  claim a.is_no_newer_than(c)
}
