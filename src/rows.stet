// All of a table's rows, by key. A copy is cheap and never changes, so it serves as a snapshot.
//
// It's a trie on the keys' hashes. Copies share its sealed nodes, and an edit takes its own copy of
// just those above its row.
import siphash
import ./changes { Effect, NetChanges }
import ./values { Row, Value }

const digit_bits = 4
const branch_size = 1 << digit_bits
const max_depth = 64 / digit_bits
const max_leaf_size = 16

// Rows that are this long as JSON are freed in some tens of milliseconds.
const max_length_to_free = 1 << 20

pub data Entry { key: Value, row: Row }

// About how long it is as JSON.
pub fn Entry.length(self) -> Size { @key.json.size + @row.length() }

// About the most memory that it takes to keep a row, with its part of the nodes above it.
pub fn memory_to_keep(key: Value, row: Row) -> Size { 200 + key.memory() + row.memory() }

pub type Rows { root: Node, pub readonly count: Size = 0, pub readonly length: Size = 0 }

pub spec fn Rows.row_at(self, key: Value) -> Row? { found(@root, key, hash_of(key), 0)?.row }

pub fn Rows.new() -> Rows {
  claim every key: Value { result.row_at(key) is none }

  Rows { root: :leaf([]) }
}

pub fn Rows.get(self, key: Value) -> Frozen<Entry>? {
  claim identical(result?.row, @row_at(key))

  @root.get(key, hash_of(key), 0)
}

// Adds a row, or replaces the one that has its key.
pub fn Rows.put(edit self, entry: Frozen<Entry>) { @set(entry.key, entry) }

pub fn Rows.remove(edit self, key: Value) { @set(key, none) }

// Call this after a run of edits, or copying the rows will copy every node that they touched.
pub fn Rows.seal(edit self) {
  claim every key: Value { identical(@row_at(key), (old self).row_at(key)) }

  @root.seal()
}

fn Rows.set(edit self, key: Value, entry: Frozen<Entry>?) {
  proved require if entry is some(added) { added.key == key }
  claim every other: Value {
    identical(@row_at(other), if other == key { entry?.row } else { (old self).row_at(other) })
  }

  hash = hash_of(key)
  if @root.get(key, hash, 0) is some(replaced) {
    @count -= 1
    @length -= replaced.length()
  }

  if entry is some(added) {
    @count += 1
    @length += added.length()
  }

  @root.set(key, hash, 0, entry)
}

pub spec fn starts_from(changes: NetChanges, rows: Rows) -> Bool {
  every key, change in changes { change.before == rows.row_at(key) }
}

// Returns the key of a change that doesn't start from these rows, if there is one.
pub fn Rows.find_wrong_before(self, changes: NetChanges) -> Value? {
  claim (result is none) == starts_from(changes, self)
  claim if result is some(key) { changes.has(key) and changes[key].before != @row_at(key) }

  for key, change in changes {
    is_right = if @get(key) is some(kept) {
      change.before is some(row) and row == kept.row
    } else {
      change.before is none
    }

    if not is_right { return key }
  }

  none
}

spec fn row_after(was: Rows, effect: Effect, key: Value) -> Row? {
  if effect.net.has(key) { return effect.net[key].after }
  if effect.before_truncate is none { was.row_at(key) } else { none }
}

pub spec fn is_applied(was: Rows, now: Rows, effect: Effect) -> Bool {
  every key: Value { identical(now.row_at(key), row_after(was, effect, key)) }
}

pub fn Rows.apply(edit self, effect: Effect) {
  claim is_applied(old self, self, effect)

  if effect.truncates() { self = Rows() }
  spec start = self
  changes = effect.net
  for key, change in changes {
    invariant every other: Value {
      is_done = changes.has(other) and not _rest.has(other)
      identical(@row_at(other), if is_done { changes[other].after } else { start.row_at(other) })
    }

    if change.after is some(row) { @put(Frozen.of(Entry { key, row })) } else { @remove(key) }
  }

  @seal()
}

// The order means nothing.
pub fn Rows.each<E>(self, visit: fn(Entry) fails E) fails E { @root.each(visit) }

pub fn Rows.is_slow_to_free(self) -> Bool { @length > max_length_to_free }

// Some of a table's rows. It only keeps them in memory, and is quick to free.
pub type Part { node: Node }

pub fn Rows.parts(self) -> List<Part> { @root.parts(@length) }

pub fn Rows.has(self, entry: Entry) -> Bool {
  @get(entry.key) is some(kept) and kept.row == entry.row
}

pub fn Rows.is_within(self, other: Rows) -> Bool { @root.is_within(other) }

// The hash is here so that a search needn't look at the other rows in its leaf.
data Slot { hash: u64, entry: Frozen<Entry> }

type Node = leaf(List<Slot>) | branch(List<Node>) | sealed(Frozen<Node>)

fn hash_of(key: Value) -> u64 { siphash.siphash([0; 16], key.json) }

fn digit(hash: u64, depth: Int) -> Int { Int((hash >> (depth * digit_bits)) % branch_size) }

fn Slot.holds(self, key: Value, hash: u64) -> Bool { @hash == hash and @entry.key == key }

spec fn found(node: Node, key: Value, hash: u64, depth: Int) -> Frozen<Entry>? {
  match node {
    :leaf(slots) => slots.first_where(slot => slot.holds(key, hash))?.entry
    :branch(children) => if 0 <= depth < max_depth and digit(hash, depth) < children.size {
      found(children[digit(hash, depth)], key, hash, depth + 1)
    } else {
      none
    }
    :sealed(inner) => found(inner.value, key, hash, depth)
  }
}

fn Node.get(self, key: Value, hash: u64, depth: Int) -> Frozen<Entry>? {
  claim identical(result, found(self, key, hash, depth))

  match self {
    :leaf(slots) => slots.first_where(slot => slot.holds(key, hash))?.entry
    :branch(children) => children[digit(hash, depth)].get(key, hash, depth + 1)
    :sealed(node) => node.get(key, hash, depth)
  }
}

fn Node.set(edit self, key: Value, hash: u64, depth: Int, entry: Frozen<Entry>?) {
  proved require if entry is some(added) { added.key == key }
  claim every other: Value, other_hash: u64 {
    before = found(old self, other, other_hash, depth)
    identical(
      found(self, other, other_hash, depth),
      if other == key and other_hash == hash { entry } else { before },
    )
  }

  match edit self {
    :leaf(slots) => {
      slots.retain(slot => not slot.holds(key, hash))
      if entry is some(added) { slots.push(Slot { hash, entry: added }) }
      if slots.size > max_leaf_size and depth < max_depth { self = split(slots, depth) }
    }
    :branch(children) => children[digit(hash, depth)].set(key, hash, depth + 1, entry)
    :sealed(node) => {
      var own = copy node.value
      own.set(key, hash, depth, entry)
      self = own
    }
  }
}

fn split(slots: [Slot], depth: Int) -> Node {
  require 0 <= depth < max_depth
  claim every key: Value, hash: u64 {
    identical(
      found(result, key, hash, depth),
      slots.first_where(slot => slot.holds(key, hash))?.entry,
    )
  }

  :branch(
    List.filled_by(
      branch_size,
      at => Node.leaf(slots.filter(slot => digit(slot.hash, depth) == at)),
    )
  )
}

// allow(may-not-terminate): each call is on a child, and there are at most max_depth levels.
fn Node.seal(edit self) {
  claim every key: Value, hash: u64, depth: Int {
    identical(found(self, key, hash, depth), found(old self, key, hash, depth))
  }

  if self is :sealed(_) | :leaf([]) { return }
  if edit self is :branch(children) {
    for edit child in children { child.seal() }
  }

  self = :sealed(Frozen.of(replace(edit self, :leaf([]))))
}

fn Node.each<E>(self, visit: fn(Entry) fails E) fails E {
  match self {
    :leaf(slots) => for slot in slots { visit(slot.entry.value) }
    :branch(children) => for child in children { child.each(visit) }
    :sealed(node) => node.each(visit)
  }
}

// `length` is an estimate, since the hash spreads rows evenly.
fn Node.parts(self, length: Size) -> List<Part> {
  match self {
    :sealed(node) if length > max_length_to_free => node.parts(length)
    :branch(children) => children.flat_map(child => child.parts(length / branch_size))
    :sealed(_) | :leaf(_) => [Part { node: self }]
  }
}

fn Node.is_within(self, rows: Rows) -> Bool {
  match self {
    :leaf(slots) => slots.all(slot => rows.has(slot.entry.value))
    :branch(children) => children.all(child => child.is_within(rows))
    :sealed(node) => node.is_within(rows)
  }
}
