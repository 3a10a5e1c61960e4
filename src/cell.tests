import ./formula { formula_of }
import ./notice { notice_of, x, y }

fn Cell.hear(edit self, input: Size, notice: Notice) -> Progress {
  @receive(input, notice)
  @advance()
}

// Shows 7, from a = 10 at version 0 of x, and b = 3 at version 0 of both x and y.
fn difference() -> Cell {
  var cell = Cell(formula_of("a - b"))
  expect cell.hear(0, notice_of(10, [(x, 0)])) == :idle
  expect cell.hear(1, notice_of(3, [(x, 0), (y, 0)])) == :started_calculation
  expect cell.finish_calculation() == notice_of(7, [(x, 0), (y, 0)])
  cell
}

test "a cell calculates once both inputs reflect an edit" {
  var cell = difference()
  expect cell.hear(0, notice_of(20, [(x, 1)])) == :idle
  expect cell.hear(1, notice_of(5, [(x, 1), (y, 0)])) == :started_calculation
  expect cell.finish_calculation() == notice_of(15, [(x, 1), (y, 0)])
  expect cell.advance() == :idle
}

test "unchanged input values are passed on once, without a calculation" {
  var cell = difference()
  expect cell.hear(1, notice_of(3, [(x, 0), (y, 1)])) == :unchanged(notice_of(7, [(x, 0), (y, 1)]))
  expect cell.hear(1, notice_of(3, [(x, 0), (y, 1)])) == :idle
  expect cell.hear(1, notice_of(3, [(x, 0), (y, 0)])) == :idle
}

test "notices that arrive during a calculation don't leak into it, and only the newest is used next" {
  var cell = difference()
  expect cell.hear(1, notice_of(4, [(x, 0), (y, 1)])) == :started_calculation
  expect cell.hear(1, notice_of(5, [(x, 0), (y, 2)])) == :idle
  expect cell.hear(1, notice_of(4, [(x, 0), (y, 3)])) == :idle
  expect cell.finish_calculation() == notice_of(6, [(x, 0), (y, 1)])
  expect cell.advance() == :unchanged(notice_of(6, [(x, 0), (y, 3)]))
}

test "a formula with no inputs is calculated once" {
  var cell = Cell(formula_of("6 * 7"))
  expect cell.advance() == :started_calculation
  expect cell.finish_calculation() == notice_of(42, [])
  expect cell.advance() == :idle
}

test "a crash loses the calculation, but old notices are still ignored and equal values passed on" {
  var cell = difference()
  expect cell.hear(1, notice_of(4, [(x, 0), (y, 1)])) == :started_calculation
  expect cell.finish_calculation() == notice_of(6, [(x, 0), (y, 1)])
  expect cell.hear(1, notice_of(5, [(x, 0), (y, 2)])) == :started_calculation
  cell.crash()
  expect cell.calculating is none and cell.advance() == :idle
  expect cell.hear(1, notice_of(3, [(x, 0), (y, 0)])) == :idle
  expect cell.hear(1, notice_of(4, [(x, 0), (y, 3)])) == :unchanged(notice_of(6, [(x, 0), (y, 3)]))
}
