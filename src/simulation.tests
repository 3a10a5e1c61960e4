import random

// Returns each thing that happened, with its time.
fn run_to_end(edit simulation: Simulation) -> List<(Time, Entry)> {
  var history = List<(Time, Entry)>()
  while simulation.next_time() is some(time) {
    for entry in simulation.step() { history.push((time, entry)) }
  }

  history
}

fn history_of(text: Str) -> List<(Time, Entry)> {
  var simulation = Simulation(scenario.parse(text), 1)
  run_to_end(edit simulation)
}

// Each value that a cell shows, as VALUE@TIME. Every cell has to end up to date.
fn timeline(text: Str, name: Str) -> Text {
  var simulation = Simulation(scenario.parse(text), 1), shown = List<Text>()
  for (time, entry) in run_to_end(edit simulation) {
    if entry is :shown(cell, notice, _) and simulation.notebook.name_of(cell) == name {
      shown.push("{notice.value.text()}@{time}")
    }
  }

  expect every cell in 0..simulation.cluster.nodes.size { simulation.is_up_to_date(cell) }
  shown.join(" ")
}

fn ticks_shown(text: Str, name: Str) -> List<Int> {
  timeline(text, name).words().filter_map(shown => shown.cut('@').1?.to_int())
}

test "a value arrives after its delays and its calculation's time" {
  text = "source x = 1\ncell y = x * 2 takes 10\ndelay 3\nat 20 set x = 4"
  expect timeline(text, "y") == "2@13 8@33"
}

test "a slow cell skips the edits that were replaced while it was busy" {
  text = "source x = 1\ncell y = x takes 10\nat 2 set x = 2\nat 3 set x = 3"
  expect timeline(text, "y") == "1@11 3@21"
}

test "a message that was overtaken doesn't bring back an old value" {
  text = "source x = 1\ncell y = x\ndelay 50\nat 5 delay 1\nat 5 set x = 2"
  expect timeline(text, "y") == "2@6"
}

test "the longest delays add up without overflow" {
  var text = "source c0 = 1\ndelay 72057594037927936\n"
  for index in 0..256 { text.add("cell c{index + 1} = c{index}\n") }
  expect timeline(text, "c256") == "1@18446744073709551616"
}

test "a calculation that a crash cut short starts again from the beginning" {
  text = "source x = 1\ncell y = x takes 10\nat 5 crash y\nat 6 restart y"
  expect timeline(text, "y") == "1@18"
}

test "a run doesn't go on until a lost calculation was due" {
  var simulation = Simulation(scenario.parse("cell y = 1 takes 10\nat 5 crash y"), 1)
  _ = run_to_end(edit simulation)
  expect simulation.timing.now == 5 and simulation.cluster.nodes[0].shown() is none
}

test "edits to a source that's down are made in order when it's back" {
  text = "source x = 1\nat 1 crash x\nat 2 set x = 2\nat 3 set x = 3\nat 9 restart x"
  expect timeline(text, "x") == "1@0 1@9 2@9 3@9"
}

test "a worker's held edits are made in the scenario's order, and not source by source" {
  text = """
    source x = 0 on here
    source y = 0 on here
    at 1 crash here
    at 2 set y = 1
    at 3 set x = 2
    at 4 set y = 3
    at 9 restart here
    """

  var edited = List<CellId>()
  for (_, entry) in history_of(text) {
    if entry is :shown(cell, _, :edited) { edited.push(cell) }
  }

  expect edited == [1, 0, 1]
}

test "a cell recovers though both the notice and its request for it were lost" {
  text = """
    source x = 1
    cell y = x
    at 10 crash y
    at 11 set x = 2
    at 20 crash x
    at 21 restart y
    at 30 restart x
    """

  expect timeline(text, "y") == "1@1 1@21 2@31"
}

test "a formula with no inputs starts again after a crash, though no message will come" {
  expect timeline("cell y = 4 takes 10\nat 5 crash y\nat 6 restart y", "y") == "4@16"
}

test "a wait is reported when it changes, and again after a restart" {
  text = "cell x = 1 takes 50\ncell y = x\nat 5 crash y\nat 9 restart y"
  waits = history_of(text).filter(((_, entry)) => entry is :waiting(_, _))
  expect waits.map(((time, _)) => time) == [0, 9]
}

test "a watched cell's source sends only its newest version, once the last has been shown" {
  text = """
    source x = 0
    cell chart = x
    cell label = x
    watch chart
    delay 5
    at 20 set x = 1
    at 21 set x = 2
    at 22 set x = 3
    """

  expect timeline(text, "chart") == "0@5 1@25 3@35"
  expect timeline(text, "label") == "0@5 1@25 2@26 3@27"
}

test "patience starts afresh at a restart, even in the tick of the crash" {
  text = "source x = 0\ncell y = x\nwatch y\ndelay y -> x 500\npatience 10\nat 5 set x = 1\n"
  expect timeline(text, "y") == "0@1 1@16"
  expect timeline(text + "at 8 crash x\nat 8 restart x", "y") == "0@1 1@19"
  expect timeline(text + "at 8 crash x\nat 40 restart x", "y") == "0@1 1@51"
}

test "the patience of an earlier deferral doesn't cut a later one short" {
  text = """
    source x = 0
    cell y = x
    watch y
    patience 10
    at 1 set x = 1
    at 3 delay y -> x 500
    at 5 set x = 2
    """

  expect timeline(text, "y") == "0@1 1@3 2@16"
}

test "with no patience, an edit is released later in its tick" {
  text = "source x = 0\ncell y = x\nwatch y\npatience 0\nat 1 set x = 1\nat 1 set x = 2"
  expect timeline(text, "y") == "0@1 2@2"
}

// How many values the chart shows while a slider is dragged from tick 100 to tick 1100.
fn shown_while_dragging(lines: Str) -> Int {
  var text = "source x = 0\ncell a = x takes 31\ncell b = x takes 47\ncell chart = a + b\n{lines}\n"
  text.add("delay x -> b 2\n")
  for tick in 100..1100 { text.add("at {tick} set x = {tick}\n") }
  ticks_shown(text, "chart").count(tick => 100 <= tick <= 1100)
}

test "a watched chart keeps moving while a slider is dragged, unless the patience is too short" {
  // A round trip takes 2 + 47 + 1 + 1 ticks.
  expect shown_while_dragging("watch chart") == 19
  expect shown_while_dragging("") == 1
  expect shown_while_dragging("watch chart\npatience 0") == 1
}

test "a calculation is lost only to the worker that its cell is on" {
  text =
    "source x = 1 on east\ncell y = x on west takes 10\nsource spare = 0\nat 5 move y to spare\n"
  expect timeline(text + "at 2 crash spare\nat 3 restart spare", "y") == "1@11"
  expect timeline(text + "at 6 crash west", "y") == "1@11"
  expect timeline(text + "at 6 crash spare\nat 7 restart spare", "y") == "1@19"
}

test "a calculation that a crash cut short doesn't come back with a move" {
  text = "source x = 1\ncell y = x takes 10\nat 5 crash y\n"
  expect timeline(text + "at 6 move y to x", "y") == "1@16"
  expect timeline(text + "at 6 restart y\nat 7 move y to x", "y") == "1@17"
}

test "a cell that's moved to a worker that's down is down until that restarts" {
  text = """
    source x = 1
    cell y = x takes 10
    source spare = 0
    at 2 crash spare
    at 5 move y to spare
    at 6 set x = 2
    at 20 restart spare
    """

  expect timeline(text, "y") == "2@32"
}

test "patience starts afresh only if a move takes its source to or from a worker that's down" {
  text = """
    source x = 0
    cell y = x
    source spare = 0
    watch y
    delay y -> x 500
    delay y -> spare 500
    patience 10
    at 5 set x = 1
    at 8 move x to spare

    """

  expect timeline(text + "at 2 crash spare\nat 3 restart spare\nat 9 crash x", "y") == "0@1 1@16"
  expect timeline(text + "at 7 crash x", "y") == "0@1 1@19"
  expect timeline(text + "at 7 crash spare\nat 40 restart spare", "y") == "0@1 1@51"
}

test "a move to the same worker changes nothing, even while that's down" {
  text = "source x = 1\nat 1 crash x\nat 2 set x = 2\nat 3 move x to x\nat 9 restart x"
  expect timeline(text, "x") == "1@0 1@9 2@9"
}

test "a worker that was left with no cells can crash, restart and be given them again" {
  text = """
    source x = 1
    cell y = x
    at 5 move y to x
    at 6 crash y
    at 7 set x = 2
    at 8 restart y
    at 9 move y to y
    at 10 set x = 3
    """

  expect timeline(text, "y") == "1@1 2@7 3@11"
}

test "a watched chart gets going though its hundred feeds come online one after another" {
  var text = "cell chart = a + b on east\nwatch chart\ndelay 20\n", rows = ""
  for feed in 0..100 {
    text.add("source s{feed} = 0 on {["east", "west"][feed % 2]}\n")
    rows.add(" + s{feed}")
    for tick in 1000 + 15 * feed..5000 by 100 { text.add("at {tick} set s{feed} = {tick}\n") }
  }

  text.add("cell a = 0{rows} on east\ncell b = 0{rows} on west")
  ticks = ticks_shown(text, "chart")
  expect ticks[..2] == [40, 3610]
  expect every tick in 3610..4900 { ticks.any(shown => tick < shown <= tick + 100) }
}

// Feeds on several workers start at odd times, and are edited until `last_tick`. Each worker adds
// them all up. Nothing is down, and the patience is longer than any round trip.
fn live_feeds(edit rng: random.Rng, patience: Int, last_tick: Int) -> Text {
  (workers, feeds) = (rng.between(2, 3), rng.between(4, 24))

  // A round trip is three messages, and a calculation that may have to wait for the one before.
  (longest, takes) = (patience / 4, rng.below(2) * rng.below(patience / 8))
  shortest = if rng.below(3) == 0 { rng.between(1, longest) } else { longest }
  var text = "patience {patience}\ndelay {shortest}..{longest}\n", rows = "", sums = ""
  gap = rng.between(1, 2 * patience / feeds)
  for feed in 0..feeds {
    text.add("source s{feed} = 0 on w{feed % workers}\n")
    rows.add(" + s{feed}")
    period = rng.between(patience / 8, patience / 2)
    for tick in patience + gap * feed..=last_tick by period {
      text.add("at {tick} set s{feed} = {tick}\n")
    }
  }

  for worker in 0..workers {
    text.add("cell sum{worker} = 0{rows} on w{worker} takes {takes}\n")
    sums.add(" + sum{worker}")
  }

  text + "cell chart = 0{sums} on w0\nwatch chart\n" + ["", "watch sum1"][rng.below(2)]
}

test "with nothing down and enough patience, no watched chart stays frozen while edits go on" (
  seed: u32,
  round: u8,
) {
  var rng = random.new(Int(seed) * 256 + round)
  patience = rng.between(16, 80)
  (last_tick, longest_stall) = (14 * patience, 6 * patience)
  ticks = ticks_shown(live_feeds(edit rng, patience, last_tick), "chart")
  expect every tick in 0..last_tick - longest_stall {
    ticks.any(shown => tick < shown <= tick + longest_stall)
  }
}
