// Which version of each source a value reflects.

// A cell's position in its notebook. Sources are cells too.
pub type CellId = Size

// A source starts at version 0, and each edit adds one.
pub type Version = Size

pub type Versions = Map<CellId, Version>

const block_size = 64

// A version for each source that a cell depends on, directly or not, and for no others.
//
// A cell's labels all name the same sources, and most edits change few of their versions. So a
// label shares the rest with the one that it was made from. That way thousands can wait in messages
// and inboxes, and two are compared a block at a time.
pub type Label { sources: Frozen<List<CellId>>, blocks: List<Frozen<List<Version>>> }
  claim every later in 0..@sources.size, earlier in 0..later { @sources[earlier] < @sources[later] }
  claim @blocks.size == @sources.size.ceil_div(block_size)
  claim every index, block in @blocks {
    block.size == min(block_size, @sources.size - index * block_size)
  }

pub fn Label.new(versions: Versions) -> Label {
  claim every source: CellId { result.versions().get(source) == versions.get(source) }

  sources = versions.keys().sorted()
  blocks = List.filled_by(sources.size.ceil_div(block_size), block => {
    Frozen.of(sources[block * block_size..].first_items(block_size).map(source => versions[source]))
  })

  label = Label { sources: Frozen.of(sources), blocks }
  proof means_its_entries(label)
  label
}

pub fn Label.of(source: CellId, version: Version) -> Label {
  claim every other: CellId {
    result.versions().get(other) == if other == source { version } else { none }
  }

  label = Label { sources: Frozen.of([source]), blocks: [Frozen.of([version])] }
  label
}

pub fn Label.get(self, source: CellId) -> Version? {
  claim result == @versions().get(source)

  proof means_its_entries(self)
  @version_at(try @position_of(source))
}

pub fn Label.set(edit self, source: CellId, version: Version) {
  proved require @versions().has(source)
  claim every other: CellId {
    @versions().get(other)
      == if other == source { version } else { (old self).versions().get(other) }
  }

  proof means_its_entries(self)
  position = @position_of(source) else panic("a cell's labels all name the same sources")
  @blocks[position / block_size].edit_value(block => { block[position % block_size] = version })
  proof means_its_entries(self)
}

// In the order that the sources are declared.
pub fn Label.entries(self) -> List<(CellId, Version)> {
  claim @lists_changes(result, none)

  proof means_its_entries(self)
  List.filled_by(@sources.size, position => (@sources[position], @version_at(position)))
}

// The entries that the other label doesn't have, in the same order.
pub fn Label.changes_from(self, other: Label) -> List<(CellId, Version)> {
  claim @lists_changes(result, other)

  if @sources != other.sources { return @changes_by_source(other) }
  proof means_its_entries(self)
  proof means_its_entries(other)
  var changes = List<(CellId, Version)>()
  for index, block in @blocks {
    others = other.blocks[index]
    if block == others { continue }
    for offset, version in block {
      invariant @lists_first_changes(changes, other, index * block_size + offset)

      if version != others[offset] {
        changes.push((@sources[index * block_size + offset], version))
      }
    }
  }

  changes
}

// Labels that overlap mostly do so in long runs, so it tries the other's next source first.
fn Label.changes_by_source(self, other: Label) -> List<(CellId, Version)> {
  claim @lists_changes(result, other)

  proof means_its_entries(self)
  proof means_its_entries(other)
  var changes = List<(CellId, Version)>(), next: Size = 0
  for position, source in @sources {
    invariant @lists_first_changes(changes, other, position)

    version = @version_at(position)
    if (if other.sources.get(next) == source { next } else { other.position_of(source) })
        is some(found) {
      next = found + 1
      if other.version_at(found) == version { continue }
    }

    changes.push((source, version))
  }

  changes
}

// Whether each of its sources is on the other label too, at that version or a later one.
pub fn Label.is_within(self, other: Label) -> Bool {
  claim result == every source, version in @versions() {
    other.versions().get(source) is some(highest) and version <= highest
  }

  proof means_its_entries(self)
  proof means_its_entries(other)
  if @sources != other.sources {
    for position, source in @sources {
      if not (other.get(source) is some(its) and @version_at(position) <= its) { return false }
    }

    return true
  }

  for index, block in @blocks {
    invariant every position in 0..min(index * block_size, @sources.size) {
      @version_at(position) <= other.version_at(position)
    }

    others = other.blocks[index]
    if block == others { continue }
    for offset, version in block {
      prove @versions().get(@sources[index * block_size + offset]) == version
      if version > others[offset] { return false }
    }
  }

  true
}

pub fn Label.has_same_sources(self, other: Label) -> Bool {
  claim if result {
    every source: CellId { @versions().has(source) == other.versions().has(source) }
  }

  proof means_its_entries(self)
  proof means_its_entries(other)
  @sources == other.sources
}

fn Label.position_of(self, source: CellId) -> Size? {
  claim if result is some(position) {
    @sources.get(position) == source
  } else {
    not @sources.has(source)
  }

  position = @sources.partition_point(other => other < source)
  if @sources.get(position) == source { position } else { none }
}

fn Label.version_at(self, position: Size) -> Version {
  require position < @sources.size
  claim never panics

  @blocks[position / block_size][position % block_size]
}

// The rest of this file defines the terms that the claims use.

// What the label means.
pub spec fn Label.versions(self) -> SpecMap<CellId, Version> {
  opaque

  claim every source, version in result { result.get(source) == version }

  @first_versions(@sources.size)
}

spec fn Label.first_versions(self, count: Int) -> SpecMap<CellId, Version> {
  if not (0 < count <= @sources.size) { return SpecMap() }
  @first_versions(count - 1).with_entry(@sources[count - 1], @version_at(count - 1))
}

// The list has just those of the label's entries that the other doesn't have.
pub spec fn Label.lists_changes(self, changes: [(CellId, Version)], other: Label?) -> Bool {
  (every change in changes {
    @versions().get(change.0) == change.1 and other?.versions().get(change.0) != change.1
  })
    and every source, version in @versions() {
      other?.versions().get(source) == version or changes.has((source, version))
    }
}

spec fn Label.lists_first_changes(
  self,
  changes: [(CellId, Version)],
  other: Label,
  count: Int,
) -> Bool {
  (every change in changes {
    @versions().get(change.0) == change.1 and other.versions().get(change.0) != change.1
  })
    and every position in 0..min(count, @sources.size) {
      other.versions().get(@sources[position]) == @version_at(position)
        or changes.has((@sources[position], @version_at(position)))
    }
}

proof fn means_its_entries(label: Label) {
  claim every position, source in label.sources {
    label.versions().get(source) == label.version_at(position)
  }

  claim every source, _ in label.versions() { label.sources.has(source) }

  first_entries_are_meant(label, label.sources.size)
}

proof fn first_entries_are_meant(label: Label, count: Int) {
  require 0 <= count <= label.sources.size
  claim every position in 0..count {
    label.first_versions(count).get(label.sources[position]) == label.version_at(position)
  }

  claim every source, _ in label.first_versions(count) { label.sources.has(source) }

  if count > 0 { first_entries_are_meant(label, count - 1) }
}
