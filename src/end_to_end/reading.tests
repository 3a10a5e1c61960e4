// Reading a scenario: its line ends, and the mistakes that it can have.
import server/scenarios { CommandResult, run_command }
import ../main { expect_transcript, with_tool }

fn expect_mistake(input: Str, message: Str) {
  expect run_command("", input: input)
    == CommandResult { exit_code: 1, stderr: "notebook: {message}\n" }
}

test "a CR alone ends a line and its comment, and counts in line numbers" with scenarios {
  input = "# saved with CR line ends\rsource x = 1 # the input\rcell y = x + 1\rat 5 set x = 4\r"
  output = """
        0  x = 1 [x@0] initial
        0  y waits for x [any value]
        1  y = 2 [x@0] calculated
        5  x = 4 [x@1] edited
        6  y = 5 [x@1] calculated

    Nothing more happens after tick 6:
      x = 4 [x@1] up to date
      y = 5 [x@1] up to date

    """

  with_tool(() => {
    expect run_command("", input: input) == CommandResult { stdout: output }
    expect_mistake("source x = 1\r\n# a note\rcell y = z\n", "line 3: no cell is named z")
  })
}

test "the later of two `delay` lines wins, and its overtaken message still ends the run"
    with scenarios {
  expect_transcript("reading/two_delays", "--messages")
}

test "a move of an unknown cell, or to an unknown worker, is a mistake" with scenarios {
  cells = "source x = 1 on east\ncell y = x on west\n"
  with_tool(() => {
    expect_mistake("{cells}at 5 move chart to east\n", "line 3, column 11: no cell is named chart")
    expect_mistake("{cells}at 5 move y to north\n", "line 3, column 16: no worker is named north")
  })
}

test "a cycle through several cells is a mistake" with scenarios {
  input = "source x = 1\ncell a = b + x\ncell b = c\ncell c = a * 2\n"
  with_tool(() => expect_mistake(input, "line 2: a depends on itself: a -> b -> c -> a"))
}

test "crashing a worker that's down is a mistake, whatever the order of the lines" with scenarios {
  input = "source x = 1 on east\nat 9 crash east\nat 2 crash east\n"
  with_tool(() => expect_mistake(input, "line 2: east is already down at tick 9"))
}
