import ./notebook { notebook_of }

// Its watchers are cells 1 and 2.
fn watched_twice() -> Source {
  notebook = notebook_of(["source x = 0", "cell p = x", "cell q = x"])
  Source(0, 0, [1, 2], Watching(notebook, Set.of([1, 2])))
}

test "an edit is deferred until the last watcher confirms, however often another does" {
  var source = watched_twice()
  source.set(10)
  source.set(20)
  expect not source.confirm(2, 0) and not source.confirm(2, 0) and source.is_deferring()
  expect source.confirm(1, 0) and source.released == Revision { number: 20, version: 2 }
}

test "a confirmation of an older release doesn't count, and undoes nothing" {
  var source = watched_twice()
  expect not source.confirm(1, 0) and not source.confirm(2, 0)
  source.set(10)
  expect not source.is_deferring()
  source.set(20)
  expect not source.confirm(1, 1) and not source.confirm(1, 0) and not source.confirm(2, 0)
  expect source.confirm(2, 1)
}

test "a crash keeps the last release, and forgets its confirmations" {
  var source = watched_twice()
  expect not source.confirm(1, 0) and not source.confirm(2, 0)
  source.crash()
  source.set(10)
  expect source.is_deferring() and source.released.version == 0
}
