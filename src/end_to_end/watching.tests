// What a watched cell confirms, and when its sources release their edits.
import server/scenarios { run_command }
import ../main { expect_transcript, lines_with, with_tool }

test "a watched cell confirms what's new after its notices, and everything when restored"
    with scenarios {
  input = """
    source x = 1
    source y = 2
    cell chart = y + x
    cell caption = chart
    watch chart
    at 10 set y = 2
    at 20 crash chart
    at 30 restart chart
    """

  with_tool(() => {
    expect lines_with(["chart =", "chart ->"], input) == """
      1  chart = 3 [x@0 y@0] calculated
      1  chart -> caption: 3 [x@0 y@0], due at 2
      1  chart -> x: seen [x@0], due at 2
      1  chart -> y: seen [y@0], due at 2
      11  chart = 3 [x@0 y@1] unchanged
      11  chart -> caption: 3 [x@0 y@1], due at 12
      11  chart -> y: seen [y@1], due at 12
      30  chart = 3 [x@0 y@1] restored
      30  chart -> caption: 3 [x@0 y@1], due at 31
      30  chart -> x: seen [x@0], due at 31
      30  chart -> y: seen [y@1], due at 31
      30  chart -> y: please resend, due at 31
      30  chart -> x: please resend, due at 31
      chart = 3 [x@0 y@1] up to date
      """
  })
}

test "an unchanged value is confirmed, and a cell that isn't paced gets every edit" with scenarios {
  expect_transcript("watching/unchanged_value", "--messages")
}

test "a source's wait names its unconfirmed watchers, in the closing summary too" with scenarios {
  expect_transcript("watching/unconfirmed_watchers", "--until 24")
}

test "a source that's down while deferring waits for all its watchers at the end" with scenarios {
  input =
    "source x = 0\ncell p = x\ncell q = x takes 20\nwatch p\nwatch q\nat 5 set x = 1\nat 6 crash x"
  with_tool(() => {
    expect run_command("", input: input).stdout.contains("""
      Nothing more happens after tick 22:
        x = 1 [x@1] up to date; worker x is down; waits for p [x@0], q [x@0]

      """)
  })
}

test "a restarted source resends its last release, and asks for confirmations" with scenarios {
  expect_transcript("watching/restarted_source", "--messages")
}

test "a restarted watcher is resent only what has been released" with scenarios {
  expect_transcript("watching/restarted_watcher", "--messages")
}
