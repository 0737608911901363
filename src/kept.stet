// The tables that the broker keeps in memory. They change only through these methods, which set
// aside any rows that they let go of, for `broker.change` to pass to the trash.
import shared_state { Table, Visitor }
import ./changes { Effect }
import ./rows { Rows }

// `load_number` says which load the table came from. No two loads have the same number.
pub data KeptTable { rows: Rows, load_number: Int }

// Comparing large tables takes many seconds, so it's done a piece at a time, as they come.
// `is_within` says whether a load's rows are all in the kept table, as load `load_number` left it.
pub data Comparison { load_number: Int, is_within: Bool }

// `compared` is none if the table wasn't kept when `loaded` was to be compared with it.
pub fn KeptTable.is_same_as(self, loaded: Rows, compared: Comparison?) -> Bool {
  compared is some(given)
    and given.is_within
    and given.load_number == @load_number
    and loaded.count == @rows.count
}

pub type KeptTables {
  pub readonly tables: Table<Text, KeptTable> = Table(),
  pub readonly loads_finished: Int = 0,
  discarded: List<Rows> = [],
}

pub fn KeptTables.new() -> KeptTables { KeptTables {} }

pub fn KeptTables.visit_tables(edit self, edit visitor: Visitor) { @tables.visit(edit visitor) }

pub fn KeptTables.load(edit self, name: Str, loaded: Rows) {
  @loads_finished += 1
  @put(name, KeptTable { rows: loaded, load_number: @loads_finished })
}

fn KeptTables.put(edit self, name: Str, take table: KeptTable) {
  if @tables.get(name) is some(replaced) { @discarded.push(replaced.rows) }
  @tables.put(name, table)
}

pub spec fn is_updated(
  was: KeptTables,
  now: KeptTables,
  effects: Map<Text, Frozen<Effect>>,
  name: Text,
) -> Bool {
  if was.tables.get(name) is some(before) and effects.get(name) is some(effect) {
    now.tables.get(name) is some(after)
      and rows.is_applied(before.rows, after.rows, effect.value)
      and after.load_number == before.load_number
  } else {
    identical(now.tables.get(name), was.tables.get(name))
  }
}

// `effects` is what a batch does to each table, kept or not.
pub fn KeptTables.apply(edit self, effects: Map<Text, Frozen<Effect>>) {
  claim every name: Text { is_updated(old self, self, effects, name) }

  for table_name, effect in effects {
    invariant every name: Text {
      if _rest.has(name) {
        identical(@tables.get(name), (old @tables).get(name))
      } else {
        is_updated(old self, self, effects, name)
      }
    }

    load_number = @tables.get(table_name)?.load_number else continue
    if effect.truncates() { @put(table_name, KeptTable { rows: Rows(), load_number }) }
    @tables.at_to_edit(table_name).rows.apply(effect.value)
  }
}

pub fn KeptTables.forget_all(edit self) {
  @tables.each((_, table) => @discarded.push(table.rows))
  @tables = Table()
}

// A table that was truncated lives on in its subscribers' inboxes, and comes back here if one of
// those is dropped.
pub fn KeptTables.discard_truncated(edit self, take truncated: List<Rows>) {
  @discarded.append(truncated)
}

pub fn KeptTables.take_discarded(edit self) -> List<Rows> { replace(edit @discarded, []) }
