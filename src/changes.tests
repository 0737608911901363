import ./values { row, value }

// The row with this key goes from one version to another. Version 0 means that there's no row.
fn step(key: Int, before: Int, after: Int) -> Change {
  Change { key: value("{key}"), before: version(before), after: version(after) }
}

fn version(number: Int) -> Row? {
  if number == 0 { none } else { row(`{"v":` + "{number}}") }
}

fn net(changes: List<Change>) -> List<Change> { net_effect(changes).values() }

test "repeated changes become one, from the first row to the last" {
  expect net([step(1, 1, 2), step(1, 2, 3), step(1, 3, 4)]) == [step(1, 1, 4)]
  expect net([step(1, 0, 1), step(1, 1, 2)]) == [step(1, 0, 2)]
  expect net([step(1, 1, 2), step(1, 2, 0)]) == [step(1, 1, 0)]
  expect net([step(1, 1, 0), step(1, 0, 2)]) == [step(1, 1, 2)]
  expect net([step(1, 0, 1), step(1, 1, 0)]) == [step(1, 0, 0)]
}

test "rows stay apart, in the order that they were first touched" {
  expect net([step(9, 1, 2), step(3, 0, 1), step(9, 2, 3)]) == [step(9, 1, 3), step(3, 0, 1)]
  expect net([]).is_empty()
}

test "changes that can't have followed one another are refused" {
  expect net([step(1, 0, 1), step(1, 0, 2)]) fails BrokenChain { .. }
  expect net([step(1, 1, 0), step(1, 1, 2)]) fails BrokenChain { .. }
  expect net([step(1, 1, 2), step(2, 1, 3), step(1, 3, 4)]) fails BrokenChain { .. }
}
