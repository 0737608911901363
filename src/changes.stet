// Reduces a batch's changes to their net effect on each row.
import ./values { Row, Value }

// `before` is none for a row that was created, and `after` is none for one that was deleted.
pub data Change { key: Value, before: Row?, after: Row? }

// One table's net changes by key, in the order that the batch first touched the rows.
pub type NetChanges = Map<Value, Change>

// What a batch does to one table. If it truncates the table, `net` has just the changes after its
// last truncate, and `before_truncate` has those before its first.
pub data Effect { net: NetChanges, before_truncate: NetChanges? = none }

pub fn Effect.truncates(self) -> Bool { @before_truncate is not none }

// The changes that start from the table as the previous batch left it.
pub fn Effect.opening(self) -> read NetChanges { @before_truncate else @net }

// A change didn't start from where the same row's previous change, or a truncate, left it.
pub data BrokenChain { key: Value }

spec fn first_change(changes: [Change], key: Value) -> Change? {
  last = changes.last() else return none
  first_change(changes[..changes.size - 1], key) else if last.key == key { last } else { none }
}

spec fn last_change(changes: [Change], key: Value) -> Change? {
  last = changes.last() else return none
  if last.key == key { last } else { last_change(changes[..changes.size - 1], key) }
}

// Just the rows that were touched are there, each from how it was before its first change to how it
// was after its last.
spec fn is_net_of(net: NetChanges, changes: [Change]) -> Bool {
  every key: Value {
    if net.get(key) is some(total) {
      total.key == key
        and first_change(changes, key) is some(first)
        and identical(total.before, first.before)
        and last_change(changes, key) is some(last)
        and identical(total.after, last.after)
    } else {
      first_change(changes, key) is none and last_change(changes, key) is none
    }
  }
}

spec fn is_chained(changes: [Change]) -> Bool {
  every i in 0..changes.size {
    if last_change(changes[..i], changes[i].key) is some(previous) {
      previous.after == changes[i].before
    }
  }
}

// Takes the changes to one table, in the order that they happened.
pub fn net_effect(take changes: List<Change>) -> NetChanges fails BrokenChain {
  claim if succeeds { is_net_of(result, old changes) }
  claim succeeds == is_chained(old changes)

  var net = NetChanges()
  for done, change in take changes {
    invariant is_net_of(net, (old changes)[..done])

    if edit net.get(change.key) is some(so_far) {
      if so_far.after != change.before { fail BrokenChain { key: change.key } }
      so_far.after = take change.after
    } else {
      key = copy change.key
      net[key] = change
    }
  }

  net
}

// One table's changes in the order that they happened, in runs. A truncate follows each of `ended`.
pub data Runs { ended: List<List<Change>> = [], latest: List<Change> = [] }

pub fn Runs.truncate(edit self) { @ended.push(replace(edit @latest, [])) }

spec fn starts_from_empty(changes: [Change]) -> Bool {
  every key: Value {
    if first_change(changes, key) is some(first) { first.before is none }
  }
}

spec fn is_valid_run(changes: [Change], follows_truncate: Bool) -> Bool {
  is_chained(changes) and (not follows_truncate or starts_from_empty(changes))
}

pub fn effect_of(take runs: Runs) -> Effect fails BrokenChain {
  spec given = old runs
  claim succeeds
    == ((every i in 0..given.ended.size { is_valid_run(given.ended[i], i > 0) })
      and is_valid_run(given.latest, given.ended.size > 0))

  claim if succeeds { is_net_of(result.net, given.latest) }
  claim if succeeds {
    if result.before_truncate is some(opening) {
      given.ended.size > 0 and is_net_of(opening, given.ended[0])
    } else {
      given.ended.size == 0
    }
  }

  Runs { ended, latest } = take runs
  var before_truncate: NetChanges? = none
  for index, run in take ended {
    if index == 0 { before_truncate = net_effect(run) } else { _ = net_from_empty(run) }
  }

  net = if before_truncate is none { net_effect(latest) } else { net_from_empty(latest) }
  Effect { net, before_truncate }
}

fn net_from_empty(take changes: List<Change>) -> NetChanges fails BrokenChain {
  claim if succeeds { is_net_of(result, old changes) }
  claim succeeds == is_valid_run(old changes, true)

  net = net_effect(changes)
  for key, change in net {
    if change.before is not none { fail BrokenChain { key } }
  }

  net
}
