import ./notebook { notebook_of }

fn example() -> Placement {
  Placement(notebook_of(["source x = 1 on laptop", "cell slow = x", "cell chart = slow on laptop"]))
}

test "cells start where they're declared" {
  placement = example()
  expect placement.workers == [0, 1, 0]
  expect placement.cells_on(0) == [0, 2] and placement.cells_on(1) == [1]
}
