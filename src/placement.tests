import ./notebook { notebook_of }

fn example() -> Placement {
  Placement(notebook_of(["source x = 1 on laptop", "cell slow = x", "cell chart = slow on laptop"]))
}

test "cells start where they're declared" {
  placement = example()
  expect placement.workers == [0, 1, 0]
  expect placement.cells_on(0) == [0, 2] and placement.cells_on(1) == [1]
}

test "a worker's cells stay in the declared order, however they got there" {
  var placement = example()
  placement.move(2, 1)
  placement.move(0, 1)
  placement.move(0, 1)
  expect placement.workers == [1, 1, 1]
  expect placement.cells_on(0) == [] and placement.cells_on(1) == [0, 1, 2]
}
