// Which version of each source a value reflects.

// A cell's position in its notebook. Sources are cells too.
pub type CellId = Size

// A source starts at version 0, and each edit adds one.
pub type Version = Size

pub type Versions = Map<CellId, Version>

const block_size = 64

// A version for each source that a cell depends on, directly or not, and for no others.
//
// A cell's labels all name the same sources, and most edits change few of their versions. So a
// label shares the rest with the one that it was made from. That way thousands can wait in messages
// and inboxes, and two are compared a block at a time.
pub type Label { sources: Frozen<List<CellId>>, blocks: List<Frozen<List<Version>>> }

pub fn Label.new(versions: Versions) -> Label {
  sources = versions.keys().sorted()
  blocks = List.filled_by(sources.size.ceil_div(block_size), block => {
    Frozen.of(sources[block * block_size..].first_items(block_size).map(source => versions[source]))
  })

  Label { sources: Frozen.of(sources), blocks }
}

pub fn Label.of(source: CellId, version: Version) -> Label {
  Label { sources: Frozen.of([source]), blocks: [Frozen.of([version])] }
}

pub fn Label.get(self, source: CellId) -> Version? { @version_at(try @position_of(source)) }

// The label has to name that source already.
pub fn Label.set(edit self, source: CellId, version: Version) {
  position = @position_of(source) else panic("a cell's labels all name the same sources")
  @blocks[position / block_size].edit_value(block => { block[position % block_size] = version })
}

// In the order that the sources are declared.
pub fn Label.entries(self) -> List<(CellId, Version)> {
  List.filled_by(@sources.size, position => (@sources[position], @version_at(position)))
}

// The entries that the other label doesn't have, in the same order.
pub fn Label.changes_from(self, other: Label) -> List<(CellId, Version)> {
  if @sources != other.sources { return @changes_by_source(other) }
  var changes = List<(CellId, Version)>()
  for index, block in @blocks {
    others = other.blocks[index]
    if block == others { continue }
    for offset, version in block {
      if version != others[offset] {
        changes.push((@sources[index * block_size + offset], version))
      }
    }
  }

  changes
}

// Labels that overlap mostly do so in long runs, so it tries the other's next source first.
fn Label.changes_by_source(self, other: Label) -> List<(CellId, Version)> {
  var changes = List<(CellId, Version)>(), next: Size = 0
  for position, source in @sources {
    version = @version_at(position)
    if (if other.sources.get(next) == source { next } else { other.position_of(source) })
        is some(found) {
      next = found + 1
      if other.version_at(found) == version { continue }
    }

    changes.push((source, version))
  }

  changes
}

// Whether each of its sources is on the other label too, at that version or a later one.
pub fn Label.is_within(self, other: Label) -> Bool {
  if @sources != other.sources {
    return @entries().all(((source, version)) => other.get(source) is some(its) and version <= its)
  }

  for index, block in @blocks {
    others = other.blocks[index]
    if block == others { continue }
    for offset, version in block {
      if version > others[offset] { return false }
    }
  }

  true
}

pub fn Label.has_same_sources(self, other: Label) -> Bool { @sources == other.sources }

fn Label.position_of(self, source: CellId) -> Size? {
  position = @sources.partition_point(other => other < source)
  if @sources.get(position) == source { position } else { none }
}

fn Label.version_at(self, position: Size) -> Version {
  @blocks[position / block_size][position % block_size]
}

// What the label means, for claims.
pub spec fn Label.versions(self) -> SpecMap<CellId, Version> {
  opaque
  @first_versions(@sources.size)
}

spec fn Label.first_versions(self, count: Int) -> SpecMap<CellId, Version> {
  if not (0 < count <= @sources.size) { return SpecMap() }
  @first_versions(count - 1).with_entry(@sources[count - 1], @version_at(count - 1))
}
