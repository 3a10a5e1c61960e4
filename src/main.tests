// Runs the real main on a simulated machine, to test its options and exit codes. The tests of the
// notebook's rules use the helpers here. They're in end_to_end/, with a file for each subject.
import server/scenarios { CommandResult, run_command, start_command }

const diamond: [u8] = embed "../examples/diamond.txt"
const diamond_output: Str = embed "../examples/diamond.out"
const crash: Str = embed "../examples/crash.txt"
const crash_output: Str = embed "../examples/crash.out"
const watch: Str = embed "../examples/watch.txt"
const watch_output: Str = embed "../examples/watch.out"
const transcripts = embed "end_to_end/transcripts/"

// The machine has examples/diamond.txt, in a file named `diamond`.
pub fn with_tool(scene: fn()) {
  scenarios.run(main, autostart: false, () => {
    scenarios.write_file("diamond", diamond)
    scene()
  })
}

// Runs end_to_end/transcripts/NAME.txt, which has to succeed and print just what's in NAME.out.
pub fn expect_transcript(name: Str, options: Str = "") {
  (input, stdout) = (transcript_file("{name}.txt"), transcript_file("{name}.out"))
  with_tool(() => {
    expect run_command(options, input: input) == CommandResult { stdout }
  })
}

fn transcript_file(name: Str) -> Text {
  (_, bytes) = transcripts.first_where(file => file.0 == name) else panic("there's no {name}")
  bytes.utf8() else panic("{name} isn't UTF-8")
}

// The lines of a run with `--messages` that contain any of the words.
pub fn lines_with(words: [Str], input: Str) -> Text {
  lines = run_command("--messages", input: input).stdout.lines().map(line => copy line.trim())
  lines.filter(line => words.any(word => line.contains(word))).join("\n")
}

test "the examples print what is saved beside them" with scenarios {
  with_tool(() => {
    expect run_command("diamond") == CommandResult { stdout: diamond_output }
    expect run_command("", input: crash) == CommandResult { stdout: crash_output }
    expect run_command("", input: watch) == CommandResult { stdout: watch_output }
  })
}

test "a run that's stopped early says what each cell still needs" with scenarios {
  with_tool(() => {
    expect run_command("diamond --until 52").stdout.ends_with("""
      Stopped after tick 52:
        price = 70 [price@1] up to date
        fast = 71 [price@1] up to date
        slow = 10 [price@0] out of date; calculating
        chart = 1 [price@0] out of date; waits for slow [price@1]
        caption = 100 [price@0] out of date

      """)
  })
}

test "messages are printed on request, and an error flows downstream" with scenarios {
  with_tool(() => {
    expect run_command("--messages", input: "source x = 0\ncell y = 6 / x\ncell z = y + 1").stdout
      == """
            0  x = 0 [x@0] initial
            0  x -> y: 0 [x@0], due at 1
            0  y waits for x [any value]
            0  z waits for y [any value]
            1  y = #DIV/0 [x@0] calculated
            1  y -> z: #DIV/0 [x@0], due at 2
            2  z = #DIV/0 [x@0] calculated

        Nothing more happens after tick 2:
          x = 0 [x@0] up to date
          y = #DIV/0 [x@0] up to date
          z = #DIV/0 [x@0] up to date

        """
  })
}

test "a seed repeats its run, and another seed gives another" with scenarios {
  input = "source x = 0\ncell y = x\ncell z = x + y\ndelay 0..1000"
  with_tool(() => {
    expect run_command("--seed 7", input: input) == run_command("- --seed 7", input: input)
    expect run_command("--seed 7", input: input) != run_command("--seed 8", input: input)
  })
}

test "each way to fail has its message and exit code" with scenarios {
  with_tool(() => {
    expect run_command("", input: "cell a = b")
      == CommandResult { exit_code: 1, stderr: "notebook: line 1: no cell is named b\n" }
    expect run_command("", input: "source price = 1\ncell chart = price + 1\nwatch price\n")
      == CommandResult {
        exit_code: 1,
        stderr: "notebook: line 3, column 7: price is a source, and only a formula can be watched\n",
      }

    scenarios.write_file("binary", [0xff])
    expect run_command("binary")
      == CommandResult { exit_code: 1, stderr: "notebook: the scenario isn't UTF-8\n" }
    expect run_command("x")
      == CommandResult { exit_code: 2, stderr: "notebook: \"x\": no such file or folder\n" }
    expect run_command("diamond --until -1").exit_code == 2
  })
}

test "a reader that goes away ends the tool with 141" with scenarios {
  with_tool(() => {
    process = start_command("diamond")
    process.close_output()
    expect process.wait_for_exit(1m) == 141
  })
}

test "a cell whose input never had a value says so at the end" with scenarios {
  with_tool(() => {
    input = "cell a = 1 takes 5\ncell b = a\nat 2 crash a"
    expect run_command("", input: input).stdout.ends_with("""
      Nothing more happens after tick 2:
        a has no value; worker a is down
        b has no value; waits for a [any value]

      """)
  })
}

test "patience runs out for a watcher that's down, and further edits don't extend it"
    with scenarios {
  input = """
    source x = 1
    cell p = x + 1
    cell q = x + 2
    watch p
    watch q
    patience 10
    at 5 crash p
    at 6 set x = 2
    at 7 set x = 3
    at 12 set x = 4
    at 20 set x = 5
    at 24 restart p
    """

  output = """
        0  x = 1 [x@0] initial
        0  p waits for x [any value]
        0  q waits for x [any value]
        1  p = 2 [x@0] calculated
        1  q = 3 [x@0] calculated
        5  worker p crashes
        6  x = 2 [x@1] edited
        7  x = 3 [x@2] edited
        7  x -> p: 2 [x@1], lost
        7  q = 4 [x@1] calculated
        7  x waits for p [x@1], q [x@1]
        8  x waits for p [x@1]
       12  x = 4 [x@3] edited
       17  x releases [x@3] without p
       18  x -> p: 4 [x@3], lost
       18  q = 6 [x@3] calculated
       20  x = 5 [x@4] edited
       20  x waits for p [x@3]
       24  worker p restarts
       24  p = 2 [x@0] restored
       26  p = 5 [x@3] calculated
       27  x releases [x@4]
       28  p = 6 [x@4] calculated
       28  q = 7 [x@4] calculated

    Nothing more happens after tick 29:
      x = 5 [x@4] up to date
      p = 6 [x@4] up to date
      q = 7 [x@4] up to date

    """

  with_tool(() => {
    expect run_command("", input: input) == CommandResult { stdout: output }
  })
}

test "patience is 1000 ticks by default, and the new keywords can be names" with scenarios {
  input = """
    source watch = 1
    cell patience = watch + 1
    watch patience
    at 0 crash patience
    at 3 set watch = 2
    """

  output = """
        0  watch = 1 [watch@0] initial
        0  worker patience crashes
        1  watch -> patience: 1 [watch@0], lost
        3  watch = 2 [watch@1] edited
        3  watch waits for patience [watch@0]
     1003  watch releases [watch@1] without patience
     1004  watch -> patience: 2 [watch@1], lost

    Nothing more happens after tick 1004:
      watch = 2 [watch@1] up to date
      patience has no value; worker patience is down; waits for watch [any value]

    """

  with_tool(() => {
    expect run_command("", input: input) == CommandResult { stdout: output }
  })
}

test "patience ends in its turn within a tick, like a calculation begun when it started"
    with scenarios {
  input = """
    source x = 0
    source y = 0
    cell map = x + y takes 50
    cell chart = x takes 50
    cell label = x takes 1
    watch chart
    watch map
    patience 3
    delay x -> label 3
    at 10 set x = 1
    at 10 set y = 1
    at 13 set x = 2
    """

  with_tool(() => {
    expect lines_with(["13  x =", "13  label", "releases"], input) == """
      13  x = 2 [x@2] edited
      13  label calculates until 14
      13  x releases [x@2] without map, chart
      13  y releases [y@1] without map
      """
  })
}

test "a move of an unknown cell, or to an unknown worker, is a mistake" with scenarios {
  cells = "source x = 1 on east\ncell y = x on west\n"
  with_tool(() => {
    expect run_command("", input: "{cells}at 5 move chart to east\n") == CommandResult {
      exit_code: 1,
      stderr: "notebook: line 3, column 11: no cell is named chart\n",
    }

    expect run_command("", input: "{cells}at 5 move y to north\n") == CommandResult {
      exit_code: 1,
      stderr: "notebook: line 3, column 16: no worker is named north\n",
    }
  })
}

test "feeds that keep giving up fall into step, and their chart moves" with scenarios {
  input = """
    source p = 0 on east
    source q = 0 on west
    source r = 0 on east
    source s = 0 on west
    cell a = p + q + r + s on east
    cell b = p + q + r + s on west
    cell chart = a + b on east
    watch chart
    delay 4
    patience 10
    at 10 set p = 1
    at 12 set p = 2
    at 13 set q = 1
    at 15 set q = 2
    at 16 set r = 1
    at 18 set r = 2
    at 19 set s = 1
    at 21 set s = 2
    at 24 set p = 3
    at 27 set q = 3
    at 30 set r = 3
    at 33 set s = 3
    at 36 set p = 4
    at 39 set q = 4
    at 42 set r = 4
    at 45 set s = 4
    at 48 set p = 5
    at 51 set q = 5
    at 54 set r = 5
    at 57 set s = 5
    """

  output = """
        0  p = 0 [p@0] initial
        0  q = 0 [q@0] initial
        0  r = 0 [r@0] initial
        0  s = 0 [s@0] initial
        0  a waits for q [any value], s [any value]
        0  b waits for p [any value], r [any value]
        0  chart waits for a [any value], b [any value]
        4  b = 0 [p@0 q@0 r@0 s@0] calculated
        4  a = 0 [p@0 q@0 r@0 s@0] calculated
        4  chart waits for b [any value]
        8  chart = 0 [p@0 q@0 r@0 s@0] calculated
       10  p = 1 [p@1] edited
       10  a = 1 [p@1 q@0 r@0 s@0] calculated
       10  chart waits for b [p@1]
       12  p = 2 [p@2] edited
       12  p waits for chart [p@1]
       13  q = 1 [q@1] edited
       13  b = 1 [p@0 q@1 r@0 s@0] calculated
       14  b = 2 [p@1 q@1 r@0 s@0] calculated
       15  q = 2 [q@2] edited
       15  q waits for chart [q@1]
       16  r = 1 [r@1] edited
       16  a = 2 [p@1 q@0 r@1 s@0] calculated
       16  chart waits for b [p@1 r@1]
       17  a = 3 [p@1 q@1 r@1 s@0] calculated
       18  r = 2 [r@2] edited
       18  r waits for chart [r@1]
       18  chart waits for b [r@1]
       19  s = 1 [s@1] edited
       19  b = 3 [p@1 q@1 r@0 s@1] calculated
       20  b = 4 [p@1 q@1 r@1 s@1] calculated
       21  s = 2 [s@2] edited
       21  s waits for chart [s@1]
       22  p releases [p@2] without chart
       22  a = 4 [p@2 q@1 r@1 s@0] calculated
       22  chart waits for b [p@2 r@1]
       23  a = 5 [p@2 q@1 r@1 s@1] calculated
       24  p = 3 [p@3] edited
       24  p waits for chart [p@2]
       24  chart waits for b [p@2]
       25  q releases [q@2] without chart
       25  b = 5 [p@1 q@2 r@1 s@1] calculated
       26  b = 6 [p@2 q@2 r@1 s@1] calculated
       27  q = 3 [q@3] edited
       27  q waits for chart [q@2]
       28  r releases [r@2] without chart
       28  a = 6 [p@2 q@1 r@2 s@1] calculated
       28  chart waits for b [p@2 r@2]
       29  a = 7 [p@2 q@2 r@2 s@1] calculated
       30  r = 3 [r@3] edited
       30  p releases [p@3] without chart
       30  q releases [q@3] without chart
       30  a = 8 [p@3 q@2 r@2 s@1] calculated
       30  b = 7 [p@2 q@3 r@1 s@1] calculated
       30  r waits for chart [r@2]
       30  chart waits for b [p@3 r@2]
       31  s releases [s@2] without chart
       31  b = 8 [p@2 q@3 r@1 s@2] calculated
       32  b = 9 [p@2 q@3 r@2 s@2] calculated
       33  s = 3 [s@3] edited
       33  s waits for chart [s@2]
       34  b = 10 [p@3 q@3 r@2 s@2] calculated
       34  a = 9 [p@3 q@3 r@2 s@1] calculated
       35  a = 10 [p@3 q@3 r@2 s@2] calculated
       36  p = 4 [p@4] edited
       36  p waits for chart [p@3]
       36  chart waits for b [p@3]
       38  chart = 20 [p@3 q@3 r@2 s@2] calculated
       38  p releases [p@4]
       38  r releases [r@3]
       38  a = 11 [p@4 q@3 r@2 s@2] calculated
       38  a = 12 [p@4 q@3 r@3 s@2] calculated
       38  chart waits for b [p@4 r@3]
       39  q = 4 [q@4] edited
       39  q waits for chart [q@3]
       40  s releases [s@3] without chart
       40  q releases [q@4] without chart
       40  b = 11 [p@3 q@3 r@2 s@3] calculated
       40  b = 12 [p@3 q@4 r@2 s@3] calculated
       42  r = 4 [r@4] edited
       42  b = 13 [p@4 q@4 r@2 s@3] calculated
       42  b = 14 [p@4 q@4 r@3 s@3] calculated
       42  r waits for chart [r@3]
       44  a = 13 [p@4 q@3 r@3 s@3] calculated
       44  a = 14 [p@4 q@4 r@3 s@3] calculated
       45  s = 4 [s@4] edited
       45  s waits for chart [s@3]
       46  chart = 28 [p@4 q@4 r@3 s@3] calculated
       46  r releases [r@4]
       46  a = 15 [p@4 q@4 r@4 s@3] calculated
       46  chart waits for b [r@4]
       48  p = 5 [p@5] edited
       48  a = 16 [p@5 q@4 r@4 s@3] calculated
       48  chart waits for b [p@5 r@4]
       50  s releases [s@4] without chart
       50  b = 15 [p@4 q@4 r@4 s@3] calculated
       50  b = 16 [p@4 q@4 r@4 s@4] calculated
       51  q = 5 [q@5] edited
       51  b = 17 [p@4 q@5 r@4 s@4] calculated
       52  b = 18 [p@5 q@5 r@4 s@4] calculated
       54  r = 5 [r@5] edited
       54  a = 17 [p@5 q@4 r@4 s@4] calculated
       54  chart = 30 [p@4 q@4 r@4 s@3] calculated
       54  r releases [r@5]
       54  a = 18 [p@5 q@4 r@5 s@4] calculated
       54  chart waits for b [p@5 r@5]
       55  a = 19 [p@5 q@5 r@5 s@4] calculated
       56  chart waits for b [r@5]
       57  s = 5 [s@5] edited
       57  s waits for chart [s@4]
       58  b = 19 [p@5 q@5 r@5 s@4] calculated
       60  s releases [s@5] without chart
       60  b = 20 [p@5 q@5 r@5 s@5] calculated
       62  chart = 38 [p@5 q@5 r@5 s@4] calculated
       64  a = 20 [p@5 q@5 r@5 s@5] calculated
       64  chart = 40 [p@5 q@5 r@5 s@5] calculated

    Nothing more happens after tick 68:
      p = 5 [p@5] up to date
      q = 5 [q@5] up to date
      r = 5 [r@5] up to date
      s = 5 [s@5] up to date
      a = 20 [p@5 q@5 r@5 s@5] up to date
      b = 20 [p@5 q@5 r@5 s@5] up to date
      chart = 40 [p@5 q@5 r@5 s@5] up to date

    """

  with_tool(() => {
    expect run_command("", input: input) == CommandResult { stdout: output }
  })
}

test "after giving up, patience ends at its next multiple, until a release is confirmed"
    with scenarios {
  input = """
    source x = 0 on east
    cell chart = x * 2 on west
    watch chart
    patience 10
    at 2 crash west
    at 3 set x = 1
    at 4 set x = 2
    at 16 set x = 3
    at 30 set x = 4
    at 42 restart west
    at 50 crash west
    at 51 set x = 5
    at 53 set x = 6
    """

  output = """
        0  x = 0 [x@0] initial
        0  chart waits for x [any value]
        1  chart = 0 [x@0] calculated
        2  worker west crashes
        3  x = 1 [x@1] edited
        4  x = 2 [x@2] edited
        4  x -> chart: 1 [x@1], lost
        4  x waits for chart [x@1]
       14  x releases [x@2] without chart
       15  x -> chart: 2 [x@2], lost
       16  x = 3 [x@3] edited
       16  x waits for chart [x@2]
       20  x releases [x@3] without chart
       21  x -> chart: 3 [x@3], lost
       30  x = 4 [x@4] edited
       30  x waits for chart [x@3]
       40  x releases [x@4] without chart
       41  x -> chart: 4 [x@4], lost
       42  worker west restarts
       42  chart = 0 [x@0] restored
       44  chart = 8 [x@4] calculated
       50  worker west crashes
       51  x = 5 [x@5] edited
       52  x -> chart: 5 [x@5], lost
       53  x = 6 [x@6] edited
       53  x waits for chart [x@5]
       63  x releases [x@6] without chart
       64  x -> chart: 6 [x@6], lost

    Nothing more happens after tick 64:
      x = 6 [x@6] up to date
      chart = 8 [x@4] out of date; worker west is down

    """

  with_tool(() => {
    expect run_command("", input: input) == CommandResult { stdout: output }
  })
}

test "a move doesn't forget that a source gave up, and a crash does" with scenarios {
  input = """
    source x = 0 on east
    cell chart = x * 2 on west
    watch chart
    source spare = 0 on north
    patience 10
    at 2 crash west
    at 3 set x = 1
    at 4 set x = 2
    at 15 move x to north
    at 16 set x = 3
    at 21 set x = 4
    at 22 crash north
    at 24 restart north
    """

  output = """
        0  x = 0 [x@0] initial
        0  spare = 0 [spare@0] initial
        0  chart waits for x [any value]
        1  chart = 0 [x@0] calculated
        2  worker west crashes
        3  x = 1 [x@1] edited
        4  x = 2 [x@2] edited
        4  x -> chart: 1 [x@1], lost
        4  x waits for chart [x@1]
       14  x releases [x@2] without chart
       15  x moves to north
       15  x -> chart: 2 [x@2], lost
       16  x = 3 [x@3] edited
       16  x waits for chart [x@2]
       20  x releases [x@3] without chart
       21  x = 4 [x@4] edited
       21  x -> chart: 3 [x@3], lost
       21  x waits for chart [x@3]
       22  worker north crashes
       24  worker north restarts
       24  x = 4 [x@4] restored
       24  spare = 0 [spare@0] restored
       24  x waits for chart [x@3]
       25  x -> chart: 3 [x@3], lost
       25  x -> chart: please confirm, lost
       34  x releases [x@4] without chart
       35  x -> chart: 4 [x@4], lost

    Nothing more happens after tick 35:
      x = 4 [x@4] up to date
      chart = 0 [x@0] out of date; worker west is down
      spare = 0 [spare@0] up to date

    """

  with_tool(() => {
    expect run_command("", input: input) == CommandResult { stdout: output }
  })
}

test "with no patience, a source gives up in the tick of each edit" with scenarios {
  input = """
    source x = 0 on east
    cell chart = x * 2 on west
    watch chart
    patience 0
    at 2 crash west
    at 3 set x = 1
    at 4 set x = 2
    at 5 set x = 3
    """

  output = """
        0  x = 0 [x@0] initial
        0  chart waits for x [any value]
        1  chart = 0 [x@0] calculated
        2  worker west crashes
        3  x = 1 [x@1] edited
        4  x = 2 [x@2] edited
        4  x -> chart: 1 [x@1], lost
        4  x releases [x@2] without chart
        5  x = 3 [x@3] edited
        5  x -> chart: 2 [x@2], lost
        5  x releases [x@3] without chart
        6  x -> chart: 3 [x@3], lost

    Nothing more happens after tick 6:
      x = 3 [x@3] up to date
      chart = 0 [x@0] out of date; worker west is down

    """

  with_tool(() => {
    expect run_command("", input: input) == CommandResult { stdout: output }
  })
}

test "a CR alone ends a line and its comment, and counts in line numbers" with scenarios {
  input = "# saved with CR line ends\rsource x = 1 # the input\rcell y = x + 1\rat 5 set x = 4\r"
  output = """
        0  x = 1 [x@0] initial
        0  y waits for x [any value]
        1  y = 2 [x@0] calculated
        5  x = 4 [x@1] edited
        6  y = 5 [x@1] calculated

    Nothing more happens after tick 6:
      x = 4 [x@1] up to date
      y = 5 [x@1] up to date

    """

  with_tool(() => {
    expect run_command("", input: input) == CommandResult { stdout: output }
    expect run_command("", input: "source x = 1\r\n# a note\rcell y = z\n")
      == CommandResult { exit_code: 1, stderr: "notebook: line 3: no cell is named z\n" }
  })
}

test "a slow total skips ahead with its live feed, and passes on each unchanged row"
    with scenarios {
  input = """
    source x = 0
    source s0 = 1
    source s1 = 1
    cell fee = x * 2
    cell total = x + fee + s0 + s1 takes 4
    at 1 set x = 1
    at 2 set x = 2
    at 3 set x = 3
    at 4 set x = 4
    at 5 set x = 5
    at 6 set x = 6
    at 30 set s0 = 1
    at 30 set s1 = 1
    """

  output = """
        0  x = 0 [x@0] initial
        0  s0 = 1 [s0@0] initial
        0  s1 = 1 [s1@0] initial
        0  fee waits for x [any value]
        0  total waits for x [any value], fee [any value], s0 [any value], s1 [any value]
        1  x = 1 [x@1] edited
        1  fee = 0 [x@0] calculated
        1  total waits for fee [any value]
        2  x = 2 [x@2] edited
        2  total calculates until 6
        2  fee = 2 [x@1] calculated
        2  total waits for fee [x@1]
        3  x = 3 [x@3] edited
        3  fee = 4 [x@2] calculated
        3  total waits for fee [x@2]
        4  x = 4 [x@4] edited
        4  fee = 6 [x@3] calculated
        4  total waits for fee [x@3]
        5  x = 5 [x@5] edited
        5  fee = 8 [x@4] calculated
        5  total waits for fee [x@4]
        6  x = 6 [x@6] edited
        6  total = 2 [x@0 s0@0 s1@0] calculated
        6  total calculates until 10
        6  fee = 10 [x@5] calculated
        6  total waits for fee [x@5]
        7  fee = 12 [x@6] calculated
        7  total waits for fee [x@6]
       10  total = 11 [x@3 s0@0 s1@0] calculated
       10  total calculates until 14
       14  total = 20 [x@6 s0@0 s1@0] calculated
       30  s0 = 1 [s0@1] edited
       30  s1 = 1 [s1@1] edited
       31  total = 20 [x@6 s0@1 s1@0] unchanged
       31  total = 20 [x@6 s0@1 s1@1] unchanged

    Nothing more happens after tick 31:
      x = 6 [x@6] up to date
      s0 = 1 [s0@1] up to date
      s1 = 1 [s1@1] up to date
      fee = 12 [x@6] up to date
      total = 20 [x@6 s0@1 s1@1] up to date

    """

  with_tool(() => {
    expect run_command("", input: input) == CommandResult { stdout: output }
  })
}

test "a column of cumulative shares follows an edit" with scenarios {
  input = """
    source s0 = 1
    source s1 = 1
    cell total = s0 + s1
    cell share0 = s0 * 10000 / total
    cell share1 = s1 * 10000 / total
    cell upto0 = share0
    cell upto1 = share0 + share1
    at 10 set s0 = 50
    """

  output = """
        0  s0 = 1 [s0@0] initial
        0  s1 = 1 [s1@0] initial
        0  total waits for s0 [any value], s1 [any value]
        0  share0 waits for s0 [any value], total [any value]
        0  share1 waits for s1 [any value], total [any value]
        0  upto0 waits for share0 [any value]
        0  upto1 waits for share0 [any value], share1 [any value]
        1  total = 2 [s0@0 s1@0] calculated
        1  share0 waits for total [any value]
        1  share1 waits for total [any value]
        2  share0 = 5000 [s0@0 s1@0] calculated
        2  share1 = 5000 [s0@0 s1@0] calculated
        3  upto0 = 5000 [s0@0 s1@0] calculated
        3  upto1 = 10000 [s0@0 s1@0] calculated
       10  s0 = 50 [s0@1] edited
       11  total = 51 [s0@1 s1@0] calculated
       11  share0 waits for total [s0@1]
       12  share0 = 9803 [s0@1 s1@0] calculated
       12  share1 = 196 [s0@1 s1@0] calculated
       13  upto0 = 9803 [s0@1 s1@0] calculated
       13  upto1 = 9999 [s0@1 s1@0] calculated

    Nothing more happens after tick 13:
      s0 = 50 [s0@1] up to date
      s1 = 1 [s1@0] up to date
      total = 51 [s0@1 s1@0] up to date
      share0 = 9803 [s0@1 s1@0] up to date
      share1 = 196 [s0@1 s1@0] up to date
      upto0 = 9803 [s0@1 s1@0] up to date
      upto1 = 9999 [s0@1 s1@0] up to date

    """

  with_tool(() => {
    expect run_command("", input: input) == CommandResult { stdout: output }
  })
}
