import ./notebook { notebook_of }

fn example() -> Notebook {
  notebook_of([
    "cell map = chart + y",
    "source x = 1",
    "source y = 2",
    "source z = 3",
    "cell fast = x + 1",
    "cell slow = x * 2",
    "cell chart = fast + slow",
    "cell caption = chart + z",
    "cell title = 7",
  ])
}

test "a source's watchers are found through other cells, once each, and in the declared order" {
  watching = Watching(example(), Set.of([6, 8, 0]))
  expect watching.watchers_of(1) == [0, 6]
  expect watching.watchers_of(2) == [0]
  expect watching.watchers_of(3) == []
}

test "only the cells that are watched or lead to a watched cell are paced" {
  watching = Watching(example(), Set.of([6]))
  expect List.filled_by(9, cell => cell).filter(cell => watching.is_paced(cell)) == [1, 4, 5, 6]
  expect watching.is_watched(6) and not watching.is_watched(5)
}
