// Puts a table together from the pieces that a feeder sends. Until it's whole, it belongs to that
// feeder's task, so nobody else can see it and it's discarded with the connection.
import ./inbox { BatchNumber }
import ./rows { Entry, Rows }
import ./values { Row, Value }

pub data Piece {
  table_name: Text,
  as_of: BatchNumber,
  entries: List<Frozen<Entry>>,
  has_more: Bool,
}

pub type LoadError = other_table | stale | repeated_key(Text) | no_room

pub data Load { table_name: Text, as_of: BatchNumber, rows: Rows = Rows() }

spec fn row_in(load: Load?, key: Value) -> Row? { (try load).rows.row_at(key) }

// Each entry is added as a new row, and nothing else changes.
spec fn is_extended(so_far: Load?, now: Rows, entries: [Frozen<Entry>]) -> Bool {
  (every entry in entries {
    row_in(so_far, entry.key) is none and identical(now.row_at(entry.key), some(entry.row))
  })
    and every key: Value {
      entries.any(entry => entry.key == key) or identical(now.row_at(key), row_in(so_far, key))
    }
}

// `so_far` is none for a load's first piece.
pub fn extend(so_far: Load?, piece: Piece) -> Load fails LoadError {
  claim if succeeds {
    result.table_name == piece.table_name and result.as_of == piece.as_of
  }

  claim if succeeds and so_far is some(first) {
    first.table_name == piece.table_name and first.as_of == piece.as_of
  }

  claim if succeeds { is_extended(so_far, result.rows, piece.entries) }

  var load = so_far else Load { table_name: piece.table_name, as_of: piece.as_of }
  if piece.table_name != load.table_name { fail LoadError.other_table }
  if piece.as_of != load.as_of { fail LoadError.stale }
  for done, entry in piece.entries {
    invariant is_extended(so_far, load.rows, piece.entries[..done])

    if load.rows.get(entry.key) is not none { fail LoadError.repeated_key(entry.key.json) }
    load.rows.put(entry)
  }

  load.rows.seal()
  load
}
