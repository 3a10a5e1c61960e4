// What cells calculate, and what they pass on.
import server/scenarios
import ../main { expect_transcript }

test "messages are printed on request, and an error flows downstream" with scenarios {
  expect_transcript("values/error_with_messages", "--messages")
}

test "a slow total skips ahead with its live feed, and passes on each unchanged row"
    with scenarios {
  expect_transcript("values/slow_total")
}

test "a column of cumulative shares follows an edit" with scenarios {
  expect_transcript("values/cumulative_shares")
}

test "of two errors the left one wins, and a later edit clears both" with scenarios {
  expect_transcript("values/two_errors")
}

test "a label of 65 sources follows edits to its first source and its last two" with scenarios {
  expect_transcript("values/long_label")
}
