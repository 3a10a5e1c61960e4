// Runs the real main on a simulated machine, to test its options and exit codes. The tests of the
// notebook's rules use the helpers here. They're in end_to_end/, with a file for each subject.
import server/scenarios { CommandResult, run_command, start_command }

const diamond: [u8] = embed "../examples/diamond.txt"
const diamond_output: Str = embed "../examples/diamond.out"
const crash: Str = embed "../examples/crash.txt"
const crash_output: Str = embed "../examples/crash.out"
const watch: Str = embed "../examples/watch.txt"
const watch_output: Str = embed "../examples/watch.out"
const transcripts = embed "end_to_end/transcripts/"

// The machine has examples/diamond.txt, in a file named `diamond`.
pub fn with_tool(scene: fn()) {
  scenarios.run(main, autostart: false, () => {
    scenarios.write_file("diamond", diamond)
    scene()
  })
}

// Runs end_to_end/transcripts/NAME.txt, which has to succeed and print just what's in NAME.out.
pub fn expect_transcript(name: Str, options: Str = "") {
  (input, stdout) = (transcript_file("{name}.txt"), transcript_file("{name}.out"))
  with_tool(() => {
    expect run_command(options, input: input) == CommandResult { stdout }
  })
}

fn transcript_file(name: Str) -> Text {
  (_, bytes) = transcripts.first_where(file => file.0 == name) else panic("there's no {name}")
  bytes.utf8() else panic("{name} isn't UTF-8")
}

// The lines of a run with `--messages` that contain any of the words.
pub fn lines_with(words: [Str], input: Str) -> Text {
  lines = run_command("--messages", input: input).stdout.lines().map(line => copy line.trim())
  lines.filter(line => words.any(word => line.contains(word))).join("\n")
}

test "the examples print what is saved beside them" with scenarios {
  with_tool(() => {
    expect run_command("diamond") == CommandResult { stdout: diamond_output }
    expect run_command("", input: crash) == CommandResult { stdout: crash_output }
    expect run_command("", input: watch) == CommandResult { stdout: watch_output }
  })
}

test "a seed repeats its run, and another seed gives another" with scenarios {
  input = "source x = 0\ncell y = x\ncell z = x + y\ndelay 0..1000"
  with_tool(() => {
    expect run_command("--seed 7", input: input) == run_command("- --seed 7", input: input)
    expect run_command("--seed 7", input: input) != run_command("--seed 8", input: input)
  })
}

test "each way to fail has its message and exit code" with scenarios {
  with_tool(() => {
    expect run_command("", input: "cell a = b")
      == CommandResult { exit_code: 1, stderr: "notebook: line 1: no cell is named b\n" }
    expect run_command("", input: "source price = 1\ncell chart = price + 1\nwatch price\n")
      == CommandResult {
        exit_code: 1,
        stderr: "notebook: line 3, column 7: price is a source, and only a formula can be watched\n",
      }

    scenarios.write_file("binary", [0xff])
    expect run_command("binary")
      == CommandResult { exit_code: 1, stderr: "notebook: the scenario isn't UTF-8\n" }
    expect run_command("x")
      == CommandResult { exit_code: 2, stderr: "notebook: \"x\": no such file or folder\n" }
    expect run_command("diamond --until -1").exit_code == 2
  })
}

test "a reader that goes away ends the tool with 141" with scenarios {
  with_tool(() => {
    process = start_command("diamond")
    process.close_output()
    expect process.wait_for_exit(1m) == 141
  })
}
