// Edits that were made while their sources were down. The editor keeps them until those are back.
import ./notebook { Edit }
import ./notice { CellId }

// `order` is its place among all the edits that have been held.
type HeldEdit { change: Edit, order: Size }

// They're kept by source and not by worker, so they follow a source wherever it goes.
pub type HeldEdits { by_source: Map<CellId, List<HeldEdit>>, count: Size }

pub fn HeldEdits.new() -> HeldEdits { HeldEdits { by_source: Map(), count: 0 } }

pub fn HeldEdits.add(edit self, change: Edit) {
  @by_source.get_or_insert(change.source, []).push(HeldEdit { change, order: @count })
  @count += 1
}

// Removes those sources' edits, and returns them in the order that they were made.
pub fn HeldEdits.remove(edit self, sources: [CellId]) -> List<Edit> {
  var removed = List<HeldEdit>()
  for source in sources {
    if @by_source.swap_remove(source) is some(edits) { removed += edits }
  }

  removed.sort_by_int(held => held.order)
  removed.map(held => held.change)
}

// The numbers that are held for the source, oldest first.
pub spec fn HeldEdits.numbers_for(self, source: CellId) -> [Int] {
  if @by_source.get(source) is some(edits) { edits.map(held => held.change.number) } else { [] }
}

test "edits come back once, in the order that they were made, and only for the sources asked for" {
  var held = HeldEdits()
  for number, source in [2, 0, 1, 2, 0] { held.add(Edit { source: CellId(source), number }) }
  expect held.remove([0, 2, 3]).map(change => change.number) == [0, 1, 3, 4]
  expect held.remove([0, 1]) == [Edit { source: 1, number: 2 }]
}
