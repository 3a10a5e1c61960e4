// Runs the real main on a simulated machine, to test its options and exit codes. The tests of the
// notebook's rules use the helpers here. They're in end_to_end/, with a file for each subject.
import server/scenarios { CommandResult, run_command, start_command }

const diamond: [u8] = embed "../examples/diamond.txt"
const diamond_output: Str = embed "../examples/diamond.out"
const crash: Str = embed "../examples/crash.txt"
const crash_output: Str = embed "../examples/crash.out"
const watch: Str = embed "../examples/watch.txt"
const watch_output: Str = embed "../examples/watch.out"
const transcripts = embed "end_to_end/transcripts/"

// The machine has examples/diamond.txt, in a file named `diamond`.
pub fn with_tool(scene: fn()) {
  scenarios.run(main, autostart: false, () => {
    scenarios.write_file("diamond", diamond)
    scene()
  })
}

// Runs end_to_end/transcripts/NAME.txt, which has to succeed and print just what's in NAME.out.
pub fn expect_transcript(name: Str, options: Str = "") {
  (input, stdout) = (transcript_file("{name}.txt"), transcript_file("{name}.out"))
  with_tool(() => {
    expect run_command(options, input: input) == CommandResult { stdout }
  })
}

fn transcript_file(name: Str) -> Text {
  (_, bytes) = transcripts.first_where(file => file.0 == name) else panic("there's no {name}")
  bytes.utf8() else panic("{name} isn't UTF-8")
}

// The lines of a run with `--messages` that contain any of the words.
pub fn lines_with(words: [Str], input: Str) -> Text {
  lines = run_command("--messages", input: input).stdout.lines().map(line => copy line.trim())
  lines.filter(line => words.any(word => line.contains(word))).join("\n")
}

test "the examples print what is saved beside them" with scenarios {
  with_tool(() => {
    expect run_command("diamond") == CommandResult { stdout: diamond_output }
    expect run_command("", input: crash) == CommandResult { stdout: crash_output }
    expect run_command("", input: watch) == CommandResult { stdout: watch_output }
  })
}

test "a run that's stopped early says what each cell still needs" with scenarios {
  with_tool(() => {
    expect run_command("diamond --until 52").stdout.ends_with("""
      Stopped after tick 52:
        price = 70 [price@1] up to date
        fast = 71 [price@1] up to date
        slow = 10 [price@0] out of date; calculating
        chart = 1 [price@0] out of date; waits for slow [price@1]
        caption = 100 [price@0] out of date

      """)
  })
}

test "messages are printed on request, and an error flows downstream" with scenarios {
  with_tool(() => {
    expect run_command("--messages", input: "source x = 0\ncell y = 6 / x\ncell z = y + 1").stdout
      == """
            0  x = 0 [x@0] initial
            0  x -> y: 0 [x@0], due at 1
            0  y waits for x [any value]
            0  z waits for y [any value]
            1  y = #DIV/0 [x@0] calculated
            1  y -> z: #DIV/0 [x@0], due at 2
            2  z = #DIV/0 [x@0] calculated

        Nothing more happens after tick 2:
          x = 0 [x@0] up to date
          y = #DIV/0 [x@0] up to date
          z = #DIV/0 [x@0] up to date

        """
  })
}

test "a seed repeats its run, and another seed gives another" with scenarios {
  input = "source x = 0\ncell y = x\ncell z = x + y\ndelay 0..1000"
  with_tool(() => {
    expect run_command("--seed 7", input: input) == run_command("- --seed 7", input: input)
    expect run_command("--seed 7", input: input) != run_command("--seed 8", input: input)
  })
}

test "each way to fail has its message and exit code" with scenarios {
  with_tool(() => {
    expect run_command("", input: "cell a = b")
      == CommandResult { exit_code: 1, stderr: "notebook: line 1: no cell is named b\n" }
    expect run_command("", input: "source price = 1\ncell chart = price + 1\nwatch price\n")
      == CommandResult {
        exit_code: 1,
        stderr: "notebook: line 3, column 7: price is a source, and only a formula can be watched\n",
      }

    scenarios.write_file("binary", [0xff])
    expect run_command("binary")
      == CommandResult { exit_code: 1, stderr: "notebook: the scenario isn't UTF-8\n" }
    expect run_command("x")
      == CommandResult { exit_code: 2, stderr: "notebook: \"x\": no such file or folder\n" }
    expect run_command("diamond --until -1").exit_code == 2
  })
}

test "a reader that goes away ends the tool with 141" with scenarios {
  with_tool(() => {
    process = start_command("diamond")
    process.close_output()
    expect process.wait_for_exit(1m) == 141
  })
}

test "a cell whose input never had a value says so at the end" with scenarios {
  with_tool(() => {
    input = "cell a = 1 takes 5\ncell b = a\nat 2 crash a"
    expect run_command("", input: input).stdout.ends_with("""
      Nothing more happens after tick 2:
        a has no value; worker a is down
        b has no value; waits for a [any value]

      """)
  })
}

test "a move of an unknown cell, or to an unknown worker, is a mistake" with scenarios {
  cells = "source x = 1 on east\ncell y = x on west\n"
  with_tool(() => {
    expect run_command("", input: "{cells}at 5 move chart to east\n") == CommandResult {
      exit_code: 1,
      stderr: "notebook: line 3, column 11: no cell is named chart\n",
    }

    expect run_command("", input: "{cells}at 5 move y to north\n") == CommandResult {
      exit_code: 1,
      stderr: "notebook: line 3, column 16: no worker is named north\n",
    }
  })
}

test "a CR alone ends a line and its comment, and counts in line numbers" with scenarios {
  input = "# saved with CR line ends\rsource x = 1 # the input\rcell y = x + 1\rat 5 set x = 4\r"
  output = """
        0  x = 1 [x@0] initial
        0  y waits for x [any value]
        1  y = 2 [x@0] calculated
        5  x = 4 [x@1] edited
        6  y = 5 [x@1] calculated

    Nothing more happens after tick 6:
      x = 4 [x@1] up to date
      y = 5 [x@1] up to date

    """

  with_tool(() => {
    expect run_command("", input: input) == CommandResult { stdout: output }
    expect run_command("", input: "source x = 1\r\n# a note\rcell y = z\n")
      == CommandResult { exit_code: 1, stderr: "notebook: line 3: no cell is named z\n" }
  })
}

test "a slow total skips ahead with its live feed, and passes on each unchanged row"
    with scenarios {
  input = """
    source x = 0
    source s0 = 1
    source s1 = 1
    cell fee = x * 2
    cell total = x + fee + s0 + s1 takes 4
    at 1 set x = 1
    at 2 set x = 2
    at 3 set x = 3
    at 4 set x = 4
    at 5 set x = 5
    at 6 set x = 6
    at 30 set s0 = 1
    at 30 set s1 = 1
    """

  output = """
        0  x = 0 [x@0] initial
        0  s0 = 1 [s0@0] initial
        0  s1 = 1 [s1@0] initial
        0  fee waits for x [any value]
        0  total waits for x [any value], fee [any value], s0 [any value], s1 [any value]
        1  x = 1 [x@1] edited
        1  fee = 0 [x@0] calculated
        1  total waits for fee [any value]
        2  x = 2 [x@2] edited
        2  total calculates until 6
        2  fee = 2 [x@1] calculated
        2  total waits for fee [x@1]
        3  x = 3 [x@3] edited
        3  fee = 4 [x@2] calculated
        3  total waits for fee [x@2]
        4  x = 4 [x@4] edited
        4  fee = 6 [x@3] calculated
        4  total waits for fee [x@3]
        5  x = 5 [x@5] edited
        5  fee = 8 [x@4] calculated
        5  total waits for fee [x@4]
        6  x = 6 [x@6] edited
        6  total = 2 [x@0 s0@0 s1@0] calculated
        6  total calculates until 10
        6  fee = 10 [x@5] calculated
        6  total waits for fee [x@5]
        7  fee = 12 [x@6] calculated
        7  total waits for fee [x@6]
       10  total = 11 [x@3 s0@0 s1@0] calculated
       10  total calculates until 14
       14  total = 20 [x@6 s0@0 s1@0] calculated
       30  s0 = 1 [s0@1] edited
       30  s1 = 1 [s1@1] edited
       31  total = 20 [x@6 s0@1 s1@0] unchanged
       31  total = 20 [x@6 s0@1 s1@1] unchanged

    Nothing more happens after tick 31:
      x = 6 [x@6] up to date
      s0 = 1 [s0@1] up to date
      s1 = 1 [s1@1] up to date
      fee = 12 [x@6] up to date
      total = 20 [x@6 s0@1 s1@1] up to date

    """

  with_tool(() => {
    expect run_command("", input: input) == CommandResult { stdout: output }
  })
}

test "a column of cumulative shares follows an edit" with scenarios {
  input = """
    source s0 = 1
    source s1 = 1
    cell total = s0 + s1
    cell share0 = s0 * 10000 / total
    cell share1 = s1 * 10000 / total
    cell upto0 = share0
    cell upto1 = share0 + share1
    at 10 set s0 = 50
    """

  output = """
        0  s0 = 1 [s0@0] initial
        0  s1 = 1 [s1@0] initial
        0  total waits for s0 [any value], s1 [any value]
        0  share0 waits for s0 [any value], total [any value]
        0  share1 waits for s1 [any value], total [any value]
        0  upto0 waits for share0 [any value]
        0  upto1 waits for share0 [any value], share1 [any value]
        1  total = 2 [s0@0 s1@0] calculated
        1  share0 waits for total [any value]
        1  share1 waits for total [any value]
        2  share0 = 5000 [s0@0 s1@0] calculated
        2  share1 = 5000 [s0@0 s1@0] calculated
        3  upto0 = 5000 [s0@0 s1@0] calculated
        3  upto1 = 10000 [s0@0 s1@0] calculated
       10  s0 = 50 [s0@1] edited
       11  total = 51 [s0@1 s1@0] calculated
       11  share0 waits for total [s0@1]
       12  share0 = 9803 [s0@1 s1@0] calculated
       12  share1 = 196 [s0@1 s1@0] calculated
       13  upto0 = 9803 [s0@1 s1@0] calculated
       13  upto1 = 9999 [s0@1 s1@0] calculated

    Nothing more happens after tick 13:
      s0 = 50 [s0@1] up to date
      s1 = 1 [s1@0] up to date
      total = 51 [s0@1 s1@0] up to date
      share0 = 9803 [s0@1 s1@0] up to date
      share1 = 196 [s0@1 s1@0] up to date
      upto0 = 9803 [s0@1 s1@0] up to date
      upto1 = 9999 [s0@1 s1@0] up to date

    """

  with_tool(() => {
    expect run_command("", input: input) == CommandResult { stdout: output }
  })
}
