// Keeps a table once its load is whole.
part of broker

pub fn Broker.kept_names(self) -> List<Text> { @kept.keys().sorted() }

pub fn Broker.admit_load(edit self, now: MonotonicTime) -> Bool { @shortage.admit_load(now) }

pub fn Broker.check_load(self, load: Load) fails LoadError {
  if @last_batch != load.as_of { fail LoadError.stale }
}

pub fn Broker.kept_rows(self, table_name: Str) -> Rows? { copy (try @kept.get(table_name)) }

// Comparing large tables takes many seconds, so it's done a piece at a time, as they come.
// `is_within` says whether a load's rows are all in the kept table, as load `load_number` left it.
pub data Comparison { load_number: Int, is_within: Bool }

pub fn Broker.load_number(self, table_name: Str) -> Int? { try @load_numbers.get(table_name) }

// If the table was kept with other rows, its subscribers' views may be wrong.
pub fn Broker.finish_load(edit self, edit tx: Tx, load: Load, compared: Comparison? = none)
    fails LoadError {
  claim succeeds == (old @last_batch == load.as_of)
  claim if fails { identical(self, old self) }
  claim if succeeds { identical(@kept.get(load.table_name), some(load.rows)) }
  claim every name: Text {
    name == load.table_name or identical(@kept.get(name), (old @kept).get(name))
  }

  claim if succeeds { @loads_finished > old @loads_finished }
  claim if succeeds { @load_number(load.table_name) == @loads_finished }

  spec differs = (old @kept).get(load.table_name) is some(was)
    and if compared is some(given)
        and (old self).load_number(load.table_name) == given.load_number {
          not given.is_within or was.count != load.rows.count
        } else {
          true
        }

  claim every id: Int {
    was = (old @subscribers).get(id)
    is_reader = was is some(reader) and reader.table_name == load.table_name
    is_closed_if(succeeds and differs and is_reader, was, @subscribers.get(id), :reloaded)
  }

  @check_load(load)
  if @kept.get(load.table_name) is some(earlier) and not @is_same(earlier, load, compared) {
    readers = @ids_where(subscriber => subscriber.table_name == load.table_name)
    @close_inboxes(edit tx, readers, :reloaded)
  }

  if @kept.get(load.table_name) is some(earlier) { @discarded.push(earlier) }
  @kept.put(load.table_name, load.rows)
  @loads_finished += 1
  @load_numbers.put(load.table_name, @loads_finished)
}

fn Broker.is_same(self, earlier: Rows, load: Load, compared: Comparison?) -> Bool {
  compared is some(given)
    and given.is_within
    and @load_number(load.table_name) == given.load_number
    and earlier.count == load.rows.count
}
