import ./label { CellId, Version }
import ./notice { notice_of, x, y, z }

fn Inbox.values(self) -> Text {
  matched = @matched else return "no match"
  matched.map(notice => notice.value.text()).join(" ")
}

fn need(input: Size, versions: [(CellId, Version)]) -> Need {
  Need { input, lack: :versions(Map.of_pairs(versions)) }
}

test "a fast input is kept until the slow one reflects the same version" {
  var inbox = Inbox(2)
  inbox.add(0, notice_of(10, [(x, 0)]))
  expect inbox.values() == "no match" and inbox.needs() == [Need { input: 1, lack: :first_value }]
  inbox.add(0, notice_of(11, [(x, 1)]))
  inbox.add(0, notice_of(12, [(x, 2)]))
  inbox.add(1, notice_of(21, [(x, 1)]))
  expect inbox.values() == "11 21" and inbox.needs() == [need(1, [(x, 2)])]
  inbox.add(1, notice_of(22, [(x, 2)]))
  expect inbox.values() == "12 22" and inbox.needs() == []
}

test "an input that doesn't depend on the edited source isn't waited for" {
  var inbox = Inbox.resume([notice_of(10, [(x, 0)]), notice_of(20, [(y, 0)])])
  inbox.add(0, notice_of(11, [(x, 1)]))
  expect inbox.values() == "11 20" and inbox.needs() == []
}

test "a notice that's new only on its own source is matched, while others wait and overtake it" {
  var inbox = Inbox.resume([notice_of(10, [(x, 0), (y, 0)]), notice_of(20, [(x, 0)])])
  inbox.add(0, notice_of(13, [(x, 1), (y, 2)]))
  inbox.add(0, notice_of(12, [(x, 0), (y, 2)]))
  inbox.add(0, notice_of(11, [(x, 0), (y, 1)]))
  expect inbox.values() == "12 20" and inbox.needs() == [need(1, [(x, 1)])]
  inbox.add(1, notice_of(21, [(x, 1)]))
  expect inbox.values() == "13 21" and inbox.needs() == []
}

test "inputs that saw two edits in opposite orders are both waited for" {
  var inbox = Inbox.resume([notice_of(10, [(x, 0), (y, 0)]), notice_of(20, [(x, 0), (y, 0)])])
  inbox.add(0, notice_of(11, [(x, 1), (y, 0)]))
  inbox.add(1, notice_of(21, [(x, 0), (y, 1)]))
  expect inbox.values() == "10 20" and inbox.needs() == [need(0, [(y, 1)]), need(1, [(x, 1)])]
}

test "a cell with no inputs has nothing to wait for" {
  expect Inbox(0).matched == [] and Inbox(0).needs() == []
}

type Input = Size where it < 3
type Position = Size where it < 4

// Every two of these inputs share a source, so stepping one back can force back another.
const sources_of = [(x, y), (y, z), (z, x)]

// The notices that an input sends, which reflect an edit to one of its two sources at a time.
fn history(input: Size, edits_first: [Bool; 3]) -> List<Notice> {
  (first, second) = sources_of[input]
  List.filled_by(4, position => {
    count = edits_first[..position].count(it => it)
    notice_of(position, [(first, count), (second, position - count)])
  })
}

fn fit(a: Notice, b: Notice) -> Bool {
  a.label.entries().all(((source, version)) => (b.label.get(source) else version) == version)
}

test "the match is the newest of all the combinations that fit" (
  edits_first: [[Bool; 3]; 3],
  arrivals: List<(Input, Position)>,
) {
  sent = List.filled_by(3, input => history(input, edits_first[input]))
  var inbox = Inbox(3), heard = Set<(Int, Int)>()
  for (input, position) in arrivals {
    inbox.add(input, sent[input][position])
    heard.add((input, position))

    var newest = "no match"
    for combination in 0..64 {
      (a, b, c) = (combination / 16, combination / 4 % 4, combination % 4)
      if heard.has((0, a))
          and heard.has((1, b))
          and heard.has((2, c))
          and fit(sent[0][a], sent[1][b])
          and fit(sent[1][b], sent[2][c])
          and fit(sent[2][c], sent[0][a]) {
        newest = "{a} {b} {c}"
      }
    }

    expect inbox.values() == newest
  }
}

test "the mark of a wait changes just when the wait does, over any number of notices" (
  edits_first: [[Bool; 3]; 3],
  arrivals: List<(Input, Position)>,
) {
  var inbox = Inbox(3)
  var earlier: List<(NeedsMark, List<Need>)> = [(inbox.needs_mark(), inbox.needs())]
  for (input, position) in arrivals {
    inbox.add(input, history(input, edits_first[input])[position])
    expect earlier.all(((mark, needs)) => (mark == inbox.needs_mark()) == (needs == inbox.needs()))
    earlier.push((inbox.needs_mark(), inbox.needs()))
  }
}
