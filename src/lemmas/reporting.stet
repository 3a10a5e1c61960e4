// Why a node still reports what it should when one event takes it two steps.
part of node

proof fn reports_in_turn(
  before: Node,
  first: [Action],
  between: Node,
  rest: [Action],
  after: Node,
) {
  require between.reports(before, first), between.announces(first), after.reports(between, rest)
  require between.dependents == after.dependents, after.is_no_older_than(between)
  require between.source() is none, after.source() is none
  claim after.reports(before, first + rest) and after.announces(first + rest)
  claim every notice: Notice {
    tells(first + rest, notice) == (tells(first, notice) or tells(rest, notice))
  }
}
