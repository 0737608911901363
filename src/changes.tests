import ./values { row, value }

// The row with this key goes from one version to another. Version 0 means that there's no row.
fn step(key: Int, before: Int, after: Int) -> Change {
  Change { key: value("{key}"), before: version(before), after: version(after) }
}

fn version(number: Int) -> Row? {
  if number == 0 { none } else { row(`{"v":` + "{number}}") }
}

fn net(changes: List<Change>) -> List<Change> { net_effect(changes).values() }

test "repeated changes become one, from the first row to the last" {
  expect net([step(1, 1, 2), step(1, 2, 3), step(1, 3, 4)]) == [step(1, 1, 4)]
  expect net([step(1, 0, 1), step(1, 1, 2)]) == [step(1, 0, 2)]
  expect net([step(1, 1, 2), step(1, 2, 0)]) == [step(1, 1, 0)]
  expect net([step(1, 1, 0), step(1, 0, 2)]) == [step(1, 1, 2)]
  expect net([step(1, 0, 1), step(1, 1, 0)]) == [step(1, 0, 0)]
}

test "rows stay apart, in the order that they were first touched" {
  expect net([step(9, 1, 2), step(3, 0, 1), step(9, 2, 3)]) == [step(9, 1, 3), step(3, 0, 1)]
  expect net([]).is_empty()
}

test "changes that can't have followed one another are refused" {
  expect net([step(1, 0, 1), step(1, 0, 2)]) fails BrokenChain { .. }
  expect net([step(1, 1, 0), step(1, 1, 2)]) fails BrokenChain { .. }
  expect net([step(1, 1, 2), step(2, 1, 3), step(1, 3, 4)]) fails BrokenChain { .. }
}

// A truncate comes between each run and the next.
fn effect(runs: [List<Change>]) -> Effect {
  effect_of(Runs { ended: runs[..runs.size - 1], latest: runs[runs.size - 1] })
}

test "only the changes after the last truncate take effect, and those before the first open" {
  total = effect([[step(1, 1, 2)], [step(1, 0, 3), step(2, 0, 1)], [step(1, 0, 4), step(1, 4, 5)]])
  expect total.truncates()
  expect total.opening().values() == [step(1, 1, 2)] and total.net.values() == [step(1, 0, 5)]

  plain = effect([[step(1, 1, 2)]])
  expect not plain.truncates()
  expect plain.opening().values() == [step(1, 1, 2)] and plain.net.values() == [step(1, 1, 2)]
}

test "each run is checked, even if a truncate undoes it, and starts from nothing after one" {
  twice: List<Change> = [step(1, 0, 1), step(1, 0, 2)]
  expect effect([twice, []]) fails BrokenChain { .. }
  expect effect([[], twice, []]) fails BrokenChain { .. }
  expect effect([[], [step(1, 1, 0)]]) fails BrokenChain { .. }
  expect effect([[], [step(1, 1, 2)], []]) fails BrokenChain { .. }
  expect effect([[step(1, 0, 1)], [step(1, 1, 2)]]) fails BrokenChain { .. }
}
