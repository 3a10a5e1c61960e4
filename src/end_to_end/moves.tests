// Moving a cell to another worker.
import server/scenarios { run_command }
import ../main { expect_transcript, lines_with, with_tool }

test "a moved cell's messages take its new worker's delays" with scenarios {
  expect_transcript("moves/new_delays")
}

test "a move disturbs neither a message on its way nor a calculation" with scenarios {
  expect_transcript("moves/under_way", "--messages")
}

test "a move takes its turn within a tick, and `move` and `to` can be names" with scenarios {
  expect_transcript("moves/turn_in_tick", "--messages")
}

test "a moved cell crashes and restarts with its new worker, in the declared order" with scenarios {
  expect_transcript("moves/new_crashes")
}

test "a source that leaves a worker that's down restarts at once, with just its own held edits"
    with scenarios {
  input = """
    source x = 1 on east
    source y = 1 on east
    cell sum = x + y on west
    at 10 crash east
    at 11 set x = 2
    at 12 set y = 5
    at 13 set x = 3
    at 20 move x to west
    at 30 restart east
    at 40 crash east
    """

  with_tool(() => {
    expect run_command("", input: input).stdout.ends_with("""
         13  the edit of x to 3 is held for its worker
         20  x moves to west
         20  x = 1 [x@0] restored
         20  x = 2 [x@1] edited
         20  x = 3 [x@2] edited
         20  sum = 3 [x@1 y@0] calculated
         20  sum = 4 [x@2 y@0] calculated
         30  worker east restarts
         30  y = 1 [y@0] restored
         30  y = 5 [y@1] edited
         31  sum = 8 [x@2 y@1] calculated
         40  worker east crashes

      Nothing more happens after tick 40:
        x = 3 [x@2] up to date
        y = 5 [y@1] up to date; worker east is down
        sum = 8 [x@2 y@1] up to date

      """)
  })
}

test "held edits follow a source between workers that are down, and keep their order"
    with scenarios {
  input = """
    source x = 0 on east
    source y = 0 on west
    at 1 crash east
    at 1 crash west
    at 2 set x = 1
    at 3 set y = 2
    at 4 set x = 3
    at 5 move x to west
    at 6 set y = 4
    at 7 restart east
    at 8 restart west
    """

  with_tool(() => {
    expect lines_with(["moves", "restarts", "restored", "edited"], input) == """
      5  x moves to west
      7  worker east restarts
      8  worker west restarts
      8  x = 0 [x@0] restored
      8  y = 0 [y@0] restored
      8  x = 1 [x@1] edited
      8  y = 2 [y@1] edited
      8  x = 3 [x@2] edited
      8  y = 4 [y@2] edited
      """
  })
}

test "a move doesn't disturb a source's patience" with scenarios {
  expect_transcript("moves/keeps_patience")
}

test "a move to a worker that's down loses a calculation, even if the cell comes straight back"
    with scenarios {
  expect_transcript("moves/through_down_worker")
}

test "a source that a move restarts asks for confirmations before it releases its held edits"
    with scenarios {
  expect_transcript("moves/paced_source_restarts", "--messages")
}
