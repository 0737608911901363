// Reduces a batch's changes to their net effect on each row.
import ./values { Row, Value }

// `before` is none for a row that was created, and `after` is none for one that was deleted.
pub data Change { key: Value, before: Row?, after: Row? }

// One table's net changes by key, in the order that the batch first touched the rows.
pub type NetChanges = Map<Value, Change>

// A change didn't start from where the same row's previous change left it.
pub data BrokenChain { key: Value }

// Takes the changes to one table, in the order that they happened.
pub fn net_effect(take changes: List<Change>) -> NetChanges fails BrokenChain {
  var net = NetChanges()
  for change in take changes {
    if edit net.get(change.key) is some(so_far) {
      if so_far.after != change.before { fail BrokenChain { key: change.key } }
      so_far.after = take change.after
    } else {
      key = copy change.key
      net[key] = change
    }
  }

  net
}
