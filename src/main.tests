// These tests run the real main on a simulated machine.
import server/scenarios { CommandResult, run_command, start_command }

const diamond: [u8] = embed "../examples/diamond.txt"
const diamond_output: Str = embed "../examples/diamond.out"
const crash: Str = embed "../examples/crash.txt"
const crash_output: Str = embed "../examples/crash.out"

fn with_tool(scene: fn()) {
  scenarios.run(main, autostart: false, () => {
    scenarios.write_file("diamond", diamond)
    scene()
  })
}

test "the examples print what is saved beside them" with scenarios {
  with_tool(() => {
    expect run_command("diamond") == CommandResult { stdout: diamond_output }
    expect run_command("", input: crash) == CommandResult { stdout: crash_output }
  })
}

test "a run that's stopped early says what each cell still needs" with scenarios {
  with_tool(() => {
    expect run_command("diamond --until 52").stdout.ends_with("""
      Stopped after tick 52:
        price = 70 [price@1] up to date
        fast = 71 [price@1] up to date
        slow = 10 [price@0] out of date; calculating
        chart = 1 [price@0] out of date; waits for slow [price@1]
        caption = 100 [price@0] out of date

      """)
  })
}

test "messages are printed on request, and an error flows downstream" with scenarios {
  with_tool(() => {
    expect run_command("--messages", input: "source x = 0\ncell y = 6 / x\ncell z = y + 1").stdout
      == """
            0  x = 0 [x@0] initial
            0  x -> y: 0 [x@0], due at 1
            0  y waits for x [any value]
            0  z waits for y [any value]
            1  y = #DIV/0 [x@0] calculated
            1  y -> z: #DIV/0 [x@0], due at 2
            2  z = #DIV/0 [x@0] calculated

        Nothing more happens after tick 2:
          x = 0 [x@0] up to date
          y = #DIV/0 [x@0] up to date
          z = #DIV/0 [x@0] up to date

        """
  })
}

test "a seed repeats its run, and another seed gives another" with scenarios {
  input = "source x = 0\ncell y = x\ncell z = x + y\ndelay 0..1000"
  with_tool(() => {
    expect run_command("--seed 7", input: input) == run_command("- --seed 7", input: input)
    expect run_command("--seed 7", input: input) != run_command("--seed 8", input: input)
  })
}

test "each way to fail has its message and exit code" with scenarios {
  with_tool(() => {
    expect run_command("", input: "cell a = b")
      == CommandResult { exit_code: 1, stderr: "notebook: line 1: no cell is named b\n" }
    scenarios.write_file("binary", [0xff])
    expect run_command("binary")
      == CommandResult { exit_code: 1, stderr: "notebook: the scenario isn't UTF-8\n" }
    expect run_command("x")
      == CommandResult { exit_code: 2, stderr: "notebook: \"x\": no such file or folder\n" }
    expect run_command("diamond --until -1").exit_code == 2
  })
}

test "a reader that goes away ends the tool with 141" with scenarios {
  with_tool(() => {
    process = start_command("diamond")
    process.close_output()
    expect process.wait_for_exit(1m) == 141
  })
}

test "a cell whose input never had a value says so at the end" with scenarios {
  with_tool(() => {
    input = "cell a = 1 takes 5\ncell b = a\nat 2 crash a"
    expect run_command("", input: input).stdout.ends_with("""
      Nothing more happens after tick 2:
        a has no value; worker a is down
        b has no value; waits for a [any value]

      """)
  })
}

// The lines of a run with `--messages` that contain any of the words.
fn lines_with(words: [Str], input: Str) -> Text {
  lines = run_command("--messages", input: input).stdout.lines().map(line => copy line.trim())
  lines.filter(line => words.any(word => line.contains(word))).join("\n")
}

test "a watched cell confirms what's new after its notices, and everything when restored"
    with scenarios {
  input = """
    source x = 1
    source y = 2
    cell chart = y + x
    cell caption = chart
    watch chart
    at 10 set y = 2
    at 20 crash chart
    at 30 restart chart
    """

  with_tool(() => {
    expect lines_with(["chart =", "chart ->"], input) == """
      1  chart = 3 [x@0 y@0] calculated
      1  chart -> caption: 3 [x@0 y@0], due at 2
      1  chart -> x: seen [x@0], due at 2
      1  chart -> y: seen [y@0], due at 2
      11  chart = 3 [x@0 y@1] unchanged
      11  chart -> caption: 3 [x@0 y@1], due at 12
      11  chart -> y: seen [y@1], due at 12
      30  chart = 3 [x@0 y@1] restored
      30  chart -> caption: 3 [x@0 y@1], due at 31
      30  chart -> x: seen [x@0], due at 31
      30  chart -> y: seen [y@1], due at 31
      30  chart -> y: please resend, due at 31
      30  chart -> x: please resend, due at 31
      chart = 3 [x@0 y@1] up to date
      """
  })
}
