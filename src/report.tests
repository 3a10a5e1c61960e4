// Runs random notebooks with delays, crashes and moves, and checks what's printed against a
// calculation on one machine. The model, its generators and the checks are in model/.
import random
import ./model/generators { random_model, restart_all, wide_model }
import ./model/model { Model }
import ./model/reader { check_output }
import ./scenario

// Runs the model's script, checks all that it prints, and returns each cell's closing line.
fn Model.check_run(self, seed: Int, until: Int?) -> List<Text> {
  var simulation = Simulation(scenario.parse(@script), seed), output = ""
  print_run(edit simulation, until.map(tick => Time(tick)), true, line => output.add("{line}\n"))
  check_output(self, output, until else Int(simulation.timing.now), is_stopped: until is not none)
}

test "random notebooks never mix versions, go back or recalculate needlessly, and they end up right" (
  seed: u32,
  round: u8,
) {
  var rng = random.new(Int(seed) * 256 + round)
  var model = random_model(edit rng, has_watches: each(false, true), has_moves: each(false, true))
  restart_all(edit model, edit rng)
  expect model.check_run(seed, none).all(line => line.ends_with("up to date"))
}

test "notebooks with long labels follow the same rules" (seed: u32, round: u8) {
  var rng = random.new(Int(seed) * 256 + round)
  var model = wide_model(edit rng)
  restart_all(edit model, edit rng)
  expect model.check_run(seed, none).all(line => line.ends_with("up to date"))
}

test "a run that's stopped at any tick says what's out of date and what's awaited" (
  seed: u32,
  round: u8,
) {
  var rng = random.new(Int(seed) * 256 + round)
  model = random_model(edit rng, has_watches: each(false, true), has_moves: each(false, true))
  _ = model.check_run(seed, rng.below(model.last_time + 20))
}

test "a worker that stays down holds up only the cells that depend on it" (seed: u32, round: u8) {
  var rng = random.new(Int(seed) * 256 + round)
  model = random_model(edit rng, has_watches: each(false, true), has_moves: each(false, true))
  var is_cut_off = List<Bool>()
  for cell, line in model.check_run(seed, none) {
    has_cut_off_input = model.cells[cell].operands().any(operand => is_cut_off[operand])
    is_cut_off.push(has_cut_off_input or model.is_down(cell, model.last_time))
    expect is_cut_off[cell] or line.ends_with("up to date")
  }
}
