// Puts a table together from the pieces that a feeder sends. Until it's whole, it belongs to that
// feeder's task, so nobody else can see it and it's discarded with the connection.
import ./inbox { BatchNumber }
import ./rows { Entry, Rows }

pub data Piece {
  table_name: Text,
  as_of: BatchNumber,
  entries: List<Frozen<Entry>>,
  has_more: Bool,
}

pub type LoadError = other_table | stale | repeated_key(Text) | no_room

pub data Load { table_name: Text, as_of: BatchNumber, rows: Rows = Rows() }

// `so_far` is none for a load's first piece.
pub fn extend(so_far: Load?, piece: Piece) -> Load fails LoadError {
  var load = so_far else Load { table_name: piece.table_name, as_of: piece.as_of }
  if piece.table_name != load.table_name { fail LoadError.other_table }
  if piece.as_of != load.as_of { fail LoadError.stale }
  for entry in piece.entries {
    if load.rows.get(entry.key) is not none { fail LoadError.repeated_key(entry.key.json) }
    load.rows.put(entry)
  }

  load.rows.seal()
  load
}
