test "lines can come in any order, and commands at one time keep theirs" {
  scenario = parse("""
    at 9 set x = -3   # a comment
    at 2 delay here -> there 4..7

    delay 5
    source x = 1 on here
    cell y = x on there
    at 2 set x = 8
    """)

  slow_link = DelayChange {
    link: Link { from: 0, to: 1 },
    delay: Delay { shortest: 4, longest: 7 },
  }

  expect scenario.first_delays
    == [DelayChange { link: none, delay: Delay { shortest: 5, longest: 5 } }]
  expect scenario.schedule == [
    Scheduled { time: 2, command: :delay(slow_link), line: 2 },
    Scheduled { time: 2, command: :set(Edit { source: 0, number: 8 }), line: 7 },
    Scheduled { time: 9, command: :set(Edit { source: 0, number: -3 }), line: 1 },
  ]
}

test "watch and patience can come before the cells, and can be names too" {
  scenario = parse("watch patience\npatience 0\nsource watch = 1\ncell patience = watch")
  expect scenario.watched == Set.of([1]) and scenario.patience() == 0
}

expect parse("source x = 1").patience() == 1000

test "a file from Windows is read" {
  expect parse("\u{feff}source x = 1\r\nat 1 set x = 2\r\n").schedule.size == 1
}

type LineEnd = lf | cr | cr_lf
type Line = edit_of_x | commented_edit | comment | blank

test "each line is read and numbered, however it ends" (lines: List<(Line, LineEnd)>) {
  var text = "", edited_at = List<Int>()
  for index, (line, end) in lines {
    if line is :edit_of_x | :commented_edit { edited_at.push(index + 1) }
    text.add(match line {
      :edit_of_x => "at 1 set x = 2"
      :commented_edit => "at 1 set x = 2 # again"
      :comment => "# at 1 set x = 2"

      // With nothing between them, a CR and an LF are one line end.
      :blank => if end is :lf and text.ends_with("\r") { " " } else { "" }
    })

    text.add(match end {
      :lf => "\n"
      :cr => "\r"
      :cr_lf => "\r\n"
    })
  }

  expect parse(text + "source x = 1").schedule.map(scheduled => scheduled.line) == edited_at
}

// The line under test is the third.
fn mistake_in(line: Str) -> Text {
  _ = parse("source x = 1 on here\ncell y = x\n{line}") catch e { return e.text() }
  "no mistake"
}

test mistake_in {
  "sauce z = 1"                  => "line 3, column 1: expected source, cell, watch, patience, delay or at"
  "source 2z = 1"                => "line 3, column 8: expected a name"
  "source z = x"                 => "line 3, column 12: expected a whole number"
  "source z = 1 takes 2"         => "line 3, column 14: expected the end"
  "cell z = x +"                 => "line 3, column 13: expected a number, a name or ("
  "cell z = w"                   => "line 3: no cell is named w"
  "cell x = 1"                   => "line 3: x is declared twice"
  "at -1 set x = 2"              => "line 3, column 4: expected 0 to 2^56 ticks"
  "at 99999999999999999 delay 1" => "line 3, column 4: expected 0 to 2^56 ticks"
  "at 1 reset x"                 => "line 3, column 6: expected set, delay, crash, restart or move"
  "at 1 crash x"                 => "line 3, column 12: no worker is named x"
  "at 1 restart y\nat 2 crash y" => "line 3: y isn't down at tick 1"
  "at 5 crash y\nat 2 crash y"   => "line 3: y is already down at tick 5"
  "at 5 restart y\nat 2 crash y" => "no mistake"
  "at 1 set w = 2"               => "line 3, column 10: no cell is named w"
  "at 1 set y = 2"               => "line 3, column 10: y has a formula, and only a source can be set"
  "at 1 set x = 2 + 2"           => "line 3, column 16: expected the end"
  "delay x -> y 1"               => "line 3, column 7: no worker is named x"
  "delay here -> y 3..2"         => "line 3, column 21: the shorter delay has to come first"
  "watch x"                      => "line 3, column 7: x is a source, and only a formula can be watched"
  "watch w"                      => "line 3, column 7: no cell is named w"
  "watch y\nwatch y"             => "line 4, column 7: y is watched twice"
  "watch"                        => "line 3, column 6: expected a name"
  "watch y y"                    => "line 3, column 9: expected the end"
  "at 1 watch y"                 => "line 3, column 6: expected set, delay, crash, restart or move"
  "at 1 move x to y"             => "no mistake"
  "at 1 move w to y"             => "line 3, column 11: no cell is named w"
  "at 1 move here to y"          => "line 3, column 11: no cell is named here"
  "at 1 move y to x"             => "line 3, column 16: no worker is named x"
  "at 1 move y here"             => "line 3, column 13: expected `to`"
  "at 1 move y tohere"           => "line 3, column 13: expected `to`"
  "at 1 move y to"               => "line 3, column 15: expected a name"
  "at 1 move y to y y"           => "line 3, column 18: expected the end"
  "patience 5\npatience 5"       => "line 4, column 1: patience is given twice"
  "patience -1"                  => "line 3, column 10: expected 0 to 2^56 ticks"
  "patience 1..2"                => "line 3, column 11: expected the end"
}
