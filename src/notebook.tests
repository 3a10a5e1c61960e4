pub fn notebook_of(lines: [Str]) -> Notebook {
  Notebook(lines.map(line => {
    var input = scan.new(line)
    declaration = read_declaration(edit input) else panic("not a declaration")
    input.expect_end()
    declaration
  }))
}

test "cells are wired to their inputs, whatever order they're declared in" {
  notebook = notebook_of([
    "cell chart = slow - x on laptop",
    "source x = -4 on laptop",
    "cell slow = x * x takes 20",
  ])

  expect notebook.cells.map(cell => cell.inputs) == [[2, 1], [], [1]]
  expect notebook.cells.map(cell => cell.dependents) == [[], [0, 2], [0]]
  expect notebook.cells.map(cell => cell.worker) == [0, 0, 1]
  expect notebook.worker_names == ["laptop", "slow"]
  expect notebook.cells[1].content == :source(-4)
  expect notebook.cells[2].content is :formula(_, 20)
  expect notebook.find_cell("slow") == 2 and notebook.find_worker("slow") == 1
}

test "a keyword can be a name too" {
  notebook = notebook_of(["source on = 1 on takes", "cell cell = on on on takes 2"])
  expect notebook.cells[1].inputs == [0] and notebook.worker_names == ["takes", "on"]
}

test "repeated names, unknown names and cycles are refused" {
  expect notebook_of(["source a = 1", "cell a = 2"]) fails WiringError {
    cell: 1,
    message: "a is declared twice",
  }

  expect notebook_of(["cell a = b"]) fails WiringError { cell: 0, message: "no cell is named b" }
  expect notebook_of(["cell a = a"]) fails WiringError {
    cell: 0,
    message: "a depends on itself: a -> a",
  }

  expect notebook_of(["cell a = b", "cell b = c", "cell c = b + 1"]) fails WiringError {
    cell: 1,
    message: "b depends on itself: b -> c -> b",
  }
}
