// Compares the server with a plain model, which never looks at a change. It keeps the whole
// database, queries it before and after each batch, and compares the two answers.
import json
import server/scenarios
import ../main { with_server }
import ./clients { connect_feeder, exchange, open_screen, receive }
import ./messages {
  accepted, batch, counted, entry, keyed_change, piece, share, sorted_share, truncate,
}
import ./samples { Column, Operator, Sample, condition_json, subscribe_if_valid }

with scenarios

type Small = Int where 0 <= it <= 2

data Record { a: Small?, b: Small? }

data Filter { column: Column, operator: Operator, operand: Small }

data Query { filters: [Filter?; 2], wants_a: Bool, wants_b: Bool }

// Puts a record at a key, or deletes what's there.
data Write { is_other_table: Bool, key: Small, record: Record?, commits: Bool }

// Comes just before or after one of the writes.
data Truncate { is_other_table: Bool, write_number: u8, is_after: Bool }

type Database = Map<(Text, Sample), Record>

fn cell_json(cell: Small?, base: Sample, is_normal: Bool = true) -> Text {
  if cell is some(n) { base.plus(n).spelled(is_normal) } else { "null" }
}

fn record_json(record: Record?, base: Sample, is_normal: Bool) -> Text {
  Record { a, b } = record else return "null"
  `{"a":` + cell_json(a, base, is_normal) + `,"b":` + cell_json(b, base, is_normal) + "}"
}

fn Filter.json(self, base: Sample) -> Text {
  condition_json(@column, @operator, base.plus(@operand))
}

fn Filter.keeps(self, record: Record, base: Sample) -> Bool {
  cell = if @column is :a { record.a } else { record.b }
  @operator.holds(cell.map(n => base.plus(n)), base.plus(@operand))
}

fn Query.json(self, base: Sample) -> Text {
  filters = @filters.filter_map(filter => filter.map(given => given.json(base)))
  columns = [`"a"`, `"b"`].filter(name => if name == `"a"` { @wants_a } else { @wants_b })
  `"where":[` + filters.join(",") + `],"columns":[` + columns.join(",") + "]"
}

fn Query.is_valid(self, base: Sample) -> Bool {
  @filters.all(
    filter => filter.map(given => given.operator.accepts(base.plus(given.operand))) else true
  )
}

fn Query.select(self, database: Database, key: Sample, base: Sample) -> Text? {
  record = try database.get(("tickets", key))
  if @filters.any(filter => filter is some(given) and not given.keeps(record, base)) { return none }
  var cells = List<Text>()
  if @wants_a { cells.push(`"a":` + cell_json(record.a, base)) }
  if @wants_b { cells.push(`"b":` + cell_json(record.b, base)) }
  "\{" + cells.join(",") + "}"
}

fn Query.differences(
  self,
  before: Database,
  after: Database,
  keys: [Sample],
  base: Sample,
) -> List<Text> {
  keys.filter_map(key => {
    (was, now) = (@select(before, key, base), @select(after, key, base))
    if was == now { return none }
    row = now else return `{"type":"remove","key":` + "{key.normal}}"
    kind = if was is none { "add" } else { "update" }
    `{"type":"` + kind + `","key":` + key.normal + `,"row":` + row + "}"
  })
}

fn ticket_entries(database: Database, base: Sample) -> List<Text> {
  Sample.all.filter_map(
    key => entry(key.respelled, record_json(try database.get(("tickets", key)), base, false))
  )
}

fn Query.snapshot(self, database: Database, base: Sample) -> List<Text> {
  Sample.all
    .filter_map(key => @select(database, key, base).map(row => entry(key.normal, row)))
    .sorted()
}

// One batch: the changes that the feeder sends, and the database as they leave it.
data Commit {
  database: Database,
  changes: List<Text> = [],
  touched: List<Sample> = [],  // the keys of the tickets that were written, in order
  truncates_tickets: Bool = false,
}

fn Commit.empty_tables(edit self, truncates: [Truncate]) {
  for step in truncates {
    table_name = if step.is_other_table { "users" } else { "tickets" }
    @database.retain((id, _) => id.0 != table_name)
    @changes.push(truncate(table_name))
    if not step.is_other_table { @truncates_tickets = true }
  }
}

fn Commit.write(edit self, write: Write, base: Sample, first_key: Sample, is_normal: Bool) {
  table_name = if write.is_other_table { "users" } else { "tickets" }
  key = first_key.plus(write.key)
  id: (Text, Sample) = (table_name, key)
  before = record_json(@database.get(id), base, is_normal)
  after = record_json(write.record, base, not is_normal)
  if write.record is some(record) { @database[id] = record } else { @database.swap_remove(id) }
  if before == "null" and after == "null" { return }
  @changes.push(keyed_change(key.spelled(is_normal), before, after, table_name))
  if not write.is_other_table { @touched.push_unique(key) }
}

// The first has no truncates, since the table can only be loaded after it.
fn commits_of(
  writes: [Write],
  truncates: [Truncate],
  base: Sample,
  first_key: Sample,
) -> List<Commit> {
  var commits = List<Commit>(), open = Commit { database: Database() }
  for index, write in writes {
    nearby = truncates.filter(step => commits.size > 0 and step.write_number % writes.size == index)
    open.empty_tables(nearby.filter(step => not step.is_after))
    open.write(write, base, first_key, is_normal: index % 2 == 0)
    open.empty_tables(nearby.filter(step => step.is_after))
    if write.commits or index == writes.size - 1 {
      commits.push(open)
      open = Commit { database: open.database }
    }
  }

  commits
}

// The lines that this query's subscriber should get, with a truncate's events sorted.
fn Query.shares(self, commits: [Commit], base: Sample) -> List<Text> {
  var shares = List<Text>(), before = Database()
  for number, commit in commits {
    events = if commit.truncates_tickets {
      @differences(before, commit.database, Sample.all, base).sorted()
    } else {
      @differences(before, commit.database, commit.touched, base)
    }

    if not events.is_empty() { shares.push(share(number, events.map(text => text[..]))) }
    before = commit.database
  }

  shares
}

// Sends all of the batches at once. With `is_kept`, the table is loaded after the first.
fn feed_commits(commits: [Commit], base: Sample, is_kept: Bool) {
  var lines = List.filled_by(commits.size, n => batch(n, commits[n].changes.map(text => text[..])))
  var answers = List.filled_by(commits.size, accepted)
  if is_kept {
    first_rows = ticket_entries(commits[0].database, base)
    lines.insert(1, piece(0, first_rows))
    answers.insert(1, counted("loaded", first_rows.size))
  }

  expect exchange("feeder", lines.map(line => "{line}\n").join("")) == answers
}

fn receive_shares(connection: Str, commits: [Commit]) -> List<Text> {
  receive(connection).map(line => {
    commit = commits[json.parse(line).at("batch").int()]
    if commit.truncates_tickets { sorted_share(line) } else { line }
  })
}

// With `is_kept`, each query also asks for a snapshot after the last batch.
fn check_against_model(queries: [Query; 3], commits: [Commit], base: Sample, is_kept: Bool) {
  with_server(() => {
    connect_feeder()
    for i, query in queries {
      subscribe_if_valid("screen-{i}", query.json(base), query.is_valid(base))
    }

    feed_commits(commits, base, is_kept)
    for i, query in queries {
      if not query.is_valid(base) { continue }
      expect receive_shares("screen-{i}", commits) == query.shares(commits, base)
      if is_kept {
        last = commits.size - 1
        expect open_screen("late-{i}", last, `"snapshot":true,` + query.json(base))
          == query.snapshot(commits[last].database, base)
      }
    }
  })
}

test "subscribers are sent the difference between their queries before and after each batch" (
  queries: [Query; 3],
  writes: List<Write>,
) {
  commits = commits_of(writes, truncates: [], base: :zero, first_key: :zero)
  check_against_model(queries, commits, base: :zero, is_kept: false)
}

test "the model also agrees on strings, escapes, long numbers and compound keys" (
  queries: [Query; 3],
  writes: List<Write>,
  base: Sample,
  first_key: Sample,
) {
  check_against_model(queries, commits_of(writes, [], base, first_key), base, is_kept: false)
}

test "the model also agrees on a kept table, and on its snapshots" (
  queries: [Query; 3],
  first: Write,
  writes: List<Write>,
  base: Sample,
  first_key: Sample,
) {
  commits = commits_of([first] + writes, [], base, first_key)
  check_against_model(queries, commits, base, is_kept: true)
}

test "the model also agrees on truncates, wherever they come in a batch" (
  queries: [Query; 3],
  records: [Record; 3],
  writes: List<Write>,
  truncates: List<Truncate>,
  base: Sample,
  first_key: Sample,
) {
  filling = List.filled_by(3, key => Write {
    is_other_table: false,
    key,
    record: records[key],
    commits: key == 2,
  })

  commits = commits_of(filling + writes, truncates, base, first_key)
  check_against_model(queries, commits, base, is_kept: true)
}
