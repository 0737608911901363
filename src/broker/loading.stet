// Keeps a table once its load is whole.
part of broker

pub fn Broker.kept_names(self) -> List<Text> { @kept.tables.keys().sorted() }

pub fn Broker.admit_load(edit self, now: MonotonicTime) -> Bool { @shortage.admit_load(now) }

pub fn Broker.check_load(self, load: Load) fails LoadError {
  if @last_batch != load.as_of { fail LoadError.stale }
}

pub fn Broker.kept_table(self, name: Str) -> KeptTable? { copy (try @kept.tables.get(name)) }

// If the table was kept with other rows, its subscribers' views may be wrong.
pub fn Broker.finish_load(edit self, edit tx: Tx, load: Load, compared: Comparison?)
    fails LoadError {
  claim succeeds == (old @last_batch == load.as_of)
  claim if fails { identical(self, old self) }
  claim if succeeds {
    @kept.loads_finished > (old @kept).loads_finished
      and @kept.tables.get(load.table_name) is some(now)
      and identical(now.rows, load.rows)
      and now.load_number == @kept.loads_finished
  }

  claim every name: Text {
    name == load.table_name or identical(@kept.tables.get(name), (old @kept).tables.get(name))
  }

  spec differs = (old @kept).tables.get(load.table_name) is some(was)
    and if compared is some(given) and was.load_number == given.load_number {
      not given.is_within or was.rows.count != load.rows.count
    } else {
      true
    }

  claim every id: Int {
    was = (old @subscribers).get(id)
    is_reader = was is some(reader) and reader.table_name == load.table_name
    is_closed_if(succeeds and differs and is_reader, was, @subscribers.get(id), :reloaded)
  }

  @check_load(load)
  if @kept.tables.get(load.table_name) is some(earlier)
      and not earlier.is_same_as(load.rows, compared) {
    readers = @ids_where(subscriber => subscriber.table_name == load.table_name)
    @close_inboxes(edit tx, readers, :reloaded)
  }

  @kept.load(load.table_name, load.rows)
}
