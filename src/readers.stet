// Which of a cell's inputs reflect each source. Those are the source's *readers*. A source with
// several is *shared*, and it's only on a shared source that two inputs can disagree.
//
// `notices` is always the latest notice from each input.
import ./label { CellId, Version, Versions }
import ./notice { Notice, reached }

pub type Readers {
  shared: Set<CellId> = Set(),
  // A cache of some shared sources' readers. They're only listed once a source changes, since
  // listing them all would take as long as reading every label.
  cached: Map<CellId, List<Size>> = Map(),
}

pub fn Readers.new() -> Readers { Readers {} }

// An input has sent its first notice. Each source on that is in `news`, or is shared already.
// `known` has the sources that other inputs reflect.
pub fn Readers.add_input(edit self, news: [(CellId, Version)], known: Versions) {
  claim @cached.size == 0
  claim every source in old @shared { @shared.has(source) }
  claim every change in news { @shared.has(change.0) or not known.has(change.0) }

  for (source, _) in news {
    if known.has(source) { @shared.add(source) }
  }

  // Any cached list may lack the new input, even one for a source that isn't among its news.
  @cached = Map()
}

pub fn Readers.is_shared(self, source: CellId) -> Bool { @shared.has(source) }

pub fn Readers.is_any_shared(self) -> Bool { not @shared.is_empty() }

pub fn Readers.of(self, source: CellId, notices: [Notice?]) -> List<Size> {
  proved require @are_right_about(source, notices)
  claim are_readers(result, source, notices)

  if @cached.get(source) is some(readers) { return readers }
  var readers = List<Size>()
  for input, latest in notices {
    if latest?.label.get(source) is not none { readers.push(input) }
  }

  readers
}

// Makes `of` quick for this source, until the next input is added.
pub fn Readers.cache(edit self, source: CellId, notices: [Notice?]) {
  proved require @are_right(notices)
  claim @are_right(notices)

  if not @cached.has(source) { @cached[source] = @of(source, notices) }
}

// The rest of this file defines the terms that the claims use.

pub spec fn Readers.are_right(self, notices: [Notice?]) -> Bool {
  every source: CellId { @are_right_about(source, notices) }
}

pub spec fn Readers.are_right_about(self, source: CellId, notices: [Notice?]) -> Bool {
  (@shared.has(source) or is_private(source, notices))
    and if @cached.get(source) is some(readers) { are_readers(readers, source, notices) }
}

pub spec fn is_private(source: CellId, notices: [Notice?]) -> Bool {
  every a: Size, b: Size {
    a == b or reached(notices, a, source) is none or reached(notices, b, source) is none
  }
}

pub spec fn are_readers(readers: [Size], source: CellId, notices: [Notice?]) -> Bool {
  every input: Size {
    readers.has(input) == (reached(notices, input, source) is not none)
  }
}
