// Edits to sources that are down. The editor keeps each one until its source is back.
import ./label { CellId }
import ./notebook { Edit }
import ./single_machine { numbers_set, one_more_edit }

// `order` is its place among all the edits that have been held.
type HeldEdit { change: Edit, order: Size }

// They're kept by source and not by worker, so they follow a source wherever it goes.
pub type HeldEdits { by_source: Map<CellId, List<HeldEdit>>, count: Size }
  claim every source, edits in @by_source {
    are_in_order(edits)
      and every held in edits { held.change.source == source and held.order < @count }
  }

pub fn HeldEdits.new() -> HeldEdits { HeldEdits { by_source: Map(), count: 0 } }

pub fn HeldEdits.add(edit self, change: Edit) {
  claim every source: CellId {
    @numbers_for(source)
      == (old self).numbers_for(source) + if source == change.source { [change.number] } else { [] }
  }

  @by_source.get_or_insert(change.source, []).push(HeldEdit { change, order: @count })
  @count += 1
}

// Removes those sources' edits, and returns them in the order that they were made.
pub fn HeldEdits.remove(edit self, sources: [CellId]) -> List<Edit> {
  claim every change in result { sources.has(change.source) }
  claim every source: CellId {
    if sources.has(source) {
      numbers_set(result, source) == (old self).numbers_for(source)
        and @numbers_for(source).size == 0
    } else {
      numbers_set(result, source).size == 0
        and @numbers_for(source) == (old self).numbers_for(source)
    }
  }

  var removed = List<HeldEdit>()
  for done, source in sources {
    invariant every id: CellId {
      if sources[..done].has(id) {
        identical(edits_to(removed, id), (old self).edits_for(id)) and not @by_source.has(id)
      } else {
        edits_to(removed, id).size == 0 and identical(@by_source.get(id), (old @by_source).get(id))
      }
    }

    if @by_source.swap_remove(source) is some(edits) { removed += edits }
  }

  spec unsorted = removed
  removed.sort_by_int(held => held.order)
  prove every source: CellId {
    identical(edits_to(removed, source), edits_to(unsorted, source))
  } by {
    keeps_order_of_source(removed, unsorted, source)
  }

  prove every source: CellId {
    numbers_set(removed.map(held => held.change), source)
      == edits_to(removed, source).map(held => held.change.number)
  } by {
    has_same_numbers(removed, source)
  }

  removed.map(held => held.change)
}

// The numbers that are held for the source, oldest first.
pub spec fn HeldEdits.numbers_for(self, source: CellId) -> [Int] {
  @edits_for(source).map(held => held.change.number)
}

spec fn HeldEdits.edits_for(self, source: CellId) -> [HeldEdit] {
  if @by_source.get(source) is some(edits) { edits } else { [] }
}

spec fn edits_to(edits: [HeldEdit], source: CellId) -> [HeldEdit] {
  edits.filter(held => held.change.source == source)
}

spec fn are_in_order(edits: [HeldEdit]) -> Bool {
  every later in 0..edits.size, earlier in 0..later { edits[earlier].order < edits[later].order }
}

// Sorting several sources' edits together leaves each source's own as they were.
proof fn keeps_order_of_source(sorted: [HeldEdit], unsorted: [HeldEdit], source: CellId) {
  require is_permutation(sorted, unsorted), sorted.sorted((a, b) => a.order < b.order)
  require are_in_order(edits_to(unsorted, source))
  claim identical(edits_to(sorted, source), edits_to(unsorted, source))

  permutation_sorted(
    edits_to(sorted, source),
    edits_to(unsorted, source),
    (a, b) => a.order < b.order,
  )
}

proof fn has_same_numbers(edits: [HeldEdit], source: CellId) {
  claim numbers_set(edits.map(held => held.change), source)
    == edits_to(edits, source).map(held => held.change.number)

  last = edits.last() else return
  earlier = edits[..edits.size - 1]
  has_same_numbers(earlier, source)
  one_more_edit(earlier.map(held => held.change), last.change)
}

test "edits come back once, in the order that they were made, and only for the sources asked for" {
  var held = HeldEdits()
  for number, source in [2, 0, 1, 2, 0] { held.add(Edit { source: CellId(source), number }) }
  expect held.remove([0, 2, 3]).map(change => change.number) == [0, 1, 3, 4]
  expect held.remove([0, 1]) == [Edit { source: 1, number: 2 }]
}
