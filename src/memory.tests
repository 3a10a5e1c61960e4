// A run can print far more than it keeps in memory.
import tasks
import ./report { print_run }
import ./scenario
import ./simulation { Simulation }

// Runs the script with that much memory, and returns how many bytes it prints.
fn printed_within(megabytes: Int, script: Str) -> Int {
  tasks.isolated(limits: tasks.Limits { memory: megabytes << 20 }, () => {
    var simulation = Simulation(scenario.parse(script), 1), printed = 0
    print_run(edit simulation, none, true, line => { printed += line.size })
    printed
  })
}

// In one tick, each of the total's rows is set to the number that it has.
fn reloaded_table(rows: Int) -> Text {
  var text = "cell total = 0"
  for row in 0..rows { text.add(" + s{row}") }
  for row in 0..rows { text.add("\nsource s{row} = 1\nat 10 set s{row} = 1") }
  text + "\n"
}

test "reloading a table that hasn't changed takes less memory than it prints" {
  expect printed_within(8, reloaded_table(1200)) > 8 << 20
}

test "a tick's many labels don't fill memory, wherever they have to wait" {
  readers = each(
    "cell chart = total * 2",
    "cell chart = total * 2 on total",
    "cell chart = total * 2 takes 50\ndelay 1..5",
    "cell chart = total * 2\nat 5 crash chart\nat 50 restart chart",
    "cell chart = total * 2\nwatch chart\nat 9 crash total\nat 20 restart total",
    "cell late = s0\ncell chart = total + late\ndelay late -> chart 50",
    "cell half = total / 2\ncell chart = total - half",
  )

  expect printed_within(12, reloaded_table(1200) + readers) > 12 << 20
}
