// Reduces a batch's changes to their net effect on each row.
import ./values { Row, Value }

// `before` is none for a row that was created, and `after` is none for one that was deleted.
pub data Change { key: Value, before: Row?, after: Row? }

// One table's net changes by key, in the order that the batch first touched the rows.
pub type NetChanges = Map<Value, Change>

// A change didn't start from where the same row's previous change left it.
pub data BrokenChain { key: Value }

spec fn first_change(changes: [Change], key: Value) -> Change? {
  last = changes.last() else return none
  first_change(changes[..changes.size - 1], key) else if last.key == key { last } else { none }
}

spec fn last_change(changes: [Change], key: Value) -> Change? {
  last = changes.last() else return none
  if last.key == key { last } else { last_change(changes[..changes.size - 1], key) }
}

// Just the rows that were touched are there, each from how it was before its first change to how it
// was after its last.
spec fn is_net_of(net: NetChanges, changes: [Change]) -> Bool {
  every key: Value {
    if net.get(key) is some(total) {
      total.key == key
        and first_change(changes, key) is some(first)
        and identical(total.before, first.before)
        and last_change(changes, key) is some(last)
        and identical(total.after, last.after)
    } else {
      first_change(changes, key) is none and last_change(changes, key) is none
    }
  }
}

spec fn is_chained(changes: [Change]) -> Bool {
  every i in 0..changes.size {
    if last_change(changes[..i], changes[i].key) is some(previous) {
      previous.after == changes[i].before
    }
  }
}

// Takes the changes to one table, in the order that they happened.
pub fn net_effect(take changes: List<Change>) -> NetChanges fails BrokenChain {
  claim if succeeds { is_net_of(result, old changes) }
  claim succeeds == is_chained(old changes)

  var net = NetChanges()
  for done, change in take changes {
    invariant is_net_of(net, (old changes)[..done])

    if edit net.get(change.key) is some(so_far) {
      if so_far.after != change.before { fail BrokenChain { key: change.key } }
      so_far.after = take change.after
    } else {
      key = copy change.key
      net[key] = change
    }
  }

  net
}
