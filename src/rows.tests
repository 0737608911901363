import ./values { row, value }

fn entry(key: Int, version: Int) -> Frozen<Entry> {
  Frozen.of(Entry { key: value("{key}"), row: row(`{"v":` + "{version}}") })
}

// Enough keys for leaves to split at two depths.
type KeyNumber = Int where 0 <= it < 400

// Puts a version at each of a run of keys, or removes them.
data Edit { first: KeyNumber, last: KeyNumber, version: u8? }

fn Rows.equals(self, other: Rows) -> Bool { @count == other.count and @is_within(other) }

type Model = Map<Value, Row>

fn expect_same(rows: Rows, model: Model) {
  var visited = Model(), length = 0
  rows.each(found => {
    expect not visited.has(found.key)
    visited[found.key] = found.row
    length += found.length()
  })

  expect visited == model and rows.count == model.size and rows.length == length
  for number in 0..400 {
    key = value("{number}")
    expect rows.get(key)?.row == model.get(key)
  }
}

test "rows behave as a Map does, and each copy stays as it was" (edits: [Edit; 4]) {
  var rows = Rows(), model = Model(), copies = List<(Rows, Model)>()
  for step in edits {
    for key in min(step.first, step.last)..=max(step.first, step.last) {
      if step.version is some(version) {
        added = entry(key, version)
        rows.put(added)
        model[added.key] = added.row
      } else {
        rows.remove(value("{key}"))
        model.swap_remove(value("{key}"))
      }
    }

    rows.seal()
    copies.push((rows, model))
  }

  for (earlier, expected) in copies {
    expect_same(earlier, expected)
    expect earlier.equals(rows) == (expected == model)
    expect rows.equals(earlier) == (expected == model)
  }
}

test "rows are equal whatever order they were added in" {
  var forward = Rows(), backward = Rows()
  for key in 0..400 {
    forward.put(entry(key, 1))
    backward.put(entry(399 - key, 1))
  }

  expect forward.equals(backward)
}

test "keys with the same hash stay apart" {
  var node = Node.leaf([])
  for key in 0..40 { node.set(value("{key}"), 7, 0, entry(key, key)) }

  for key in 0..40 { expect node.get(value("{key}"), 7, 0) == entry(key, key) }
}
