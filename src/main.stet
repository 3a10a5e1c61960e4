// notebook [FILE] [--seed N] [--until TICK] [--messages]
import cli
import io
import system
import ./report
import ./scenario
import ./simulation { Simulation }
import ./tokens { Ticks }

// Runs a notebook on simulated machines, and prints each value that's shown and what each waiting
// cell needs.
data Options {
  file: cli.FileOrDash?,  // the scenario, or standard input if there's none
  seed: Int = 1,          // chooses the delays that are given as ranges
  until: Ticks?,          // stop after this tick
  messages: Bool,         // also print each message as it's sent
}

Options is cli.Cli { file as "FILE", until as "--until TICK" }

fn main() -> u8 {
  options = cli.read<Options>("notebook") catch e { return cli.report(e) }
  bytes = io.reader_or_stdin(options.file?.path()).read_all() catch e { return complain(2, "{e}") }
  text = bytes.utf8() else return complain(1, "the scenario isn't UTF-8")
  parsed = scenario.parse(text) catch mistake { return complain(1, mistake.text()) }

  var simulation = Simulation(parsed, options.seed)
  io.with_stdout(add => {
    report.print_run(edit simulation, options.until, options.messages, line => add("{line}\n"))
  }) catch e {
    return complain(3, "the output is incomplete: {e}")
  }

  0
}

fn complain(exit_code: u8, message: Str) -> u8 {
  io.report(exit_code, "notebook: {system.unquoted_line(message)}")
}
