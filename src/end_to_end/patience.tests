// When a source gives up waiting for its watchers.
import server/scenarios
import ../main { expect_transcript, lines_with, with_tool }

test "patience runs out for a watcher that's down, and further edits don't extend it"
    with scenarios {
  expect_transcript("patience/watcher_down")
}

test "patience is 1000 ticks by default, and the new keywords can be names" with scenarios {
  expect_transcript("patience/default")
}

test "with no patience, a source gives up in the tick of each edit" with scenarios {
  expect_transcript("patience/zero")
}

test "patience ends in its turn within a tick, like a calculation begun when it started"
    with scenarios {
  input = """
    source x = 0
    source y = 0
    cell map = x + y takes 50
    cell chart = x takes 50
    cell label = x takes 1
    watch chart
    watch map
    patience 3
    delay x -> label 3
    at 10 set x = 1
    at 10 set y = 1
    at 13 set x = 2
    """

  with_tool(() => {
    expect lines_with(["13  x =", "13  label", "releases"], input) == """
      13  x = 2 [x@2] edited
      13  label calculates until 14
      13  x releases [x@2] without map, chart
      13  y releases [y@1] without map
      """
  })
}

test "after giving up, patience ends at its next multiple, until a release is confirmed"
    with scenarios {
  expect_transcript("patience/next_multiple")
}

test "a move doesn't forget that a source gave up, and a crash does" with scenarios {
  expect_transcript("patience/move_then_crash")
}

test "feeds that keep giving up fall into step, and their chart moves" with scenarios {
  expect_transcript("patience/feeds_in_step")
}
