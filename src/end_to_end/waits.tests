// What a formula cell says that it's waiting for. A source's waits are in watching.tests.
import server/scenarios { run_command }
import ../main { expect_transcript, with_tool }

test "a run that's stopped early says what each cell still needs" with scenarios {
  with_tool(() => {
    expect run_command("diamond --until 52").stdout.ends_with("""
      Stopped after tick 52:
        price = 70 [price@1] up to date
        fast = 71 [price@1] up to date
        slow = 10 [price@0] out of date; calculating
        chart = 1 [price@0] out of date; waits for slow [price@1]
        caption = 100 [price@0] out of date

      """)
  })
}

test "a cell whose input never had a value says so at the end" with scenarios {
  with_tool(() => {
    input = "cell a = 1 takes 5\ncell b = a\nat 2 crash a"
    expect run_command("", input: input).stdout.ends_with("""
      Nothing more happens after tick 2:
        a has no value; worker a is down
        b has no value; waits for a [any value]

      """)
  })
}

test "inputs that saw two edits in opposite orders are each waited for, at the end too"
    with scenarios {
  expect_transcript("waits/crossed_edits", "--until 23")
}
