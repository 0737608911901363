// A subscriber's view of a table, and what a row's change looks like through it.
import ./values { Order, Row, Value }

pub data View { table_name: Text, conditions: List<Condition>, columns: List<Text> }

pub data Condition { column: Text, test: Test }

// Unlike in SQL, null is a value like any other, so a row passes exactly one of `one_of(values)`
// and `none_of(values)`.
pub type Test = one_of(Choices) | none_of(Choices) | ordered(Inequality, Value)

pub type Choices { values: Set<Value>, longest: Size }
  claim every value in @values { value.json.size <= @longest }

pub fn Choices.new(values: [Value]) -> Choices {
  claim every value: Value { result.values.has(value) == values.has(value) }

  var longest: Size = 0
  for value in values { longest = max(longest, value.json.size) }
  Choices { values: Set.of(values), longest }
}

// A cell may be megabytes long, which is too much to hash for each condition.
fn Choices.has(self, value: Value) -> Bool { value.json.size <= @longest and @values.has(value) }

pub type Inequality = below | at_most | above | at_least

table allows(inequality: Inequality, order: Order) -> Bool {
  :below or :at_most    | :less    => true
  :at_most or :at_least | :same    => true
  :above or :at_least   | :greater => true
  _                     | _        => false
}

fn Test.passes(self, value: Value) -> Bool {
  claim result == match self {
    :one_of(choices) => any choice in choices.values { choice.json == value.json }
    :none_of(choices) => every choice in choices.values { choice.json != value.json }
    :ordered(:below, bound) => value.compare(bound) is some(:less)
    :ordered(:at_most, bound) => value.compare(bound) is some(:less | :same)
    :ordered(:above, bound) => value.compare(bound) is some(:greater)
    :ordered(:at_least, bound) => value.compare(bound) is some(:greater | :same)
  }

  match self {
    :one_of(choices) => choices.has(value)
    :none_of(choices) => not choices.has(value)
    :ordered(inequality, bound) => value.compare(bound) is some(order) and allows(inequality, order)
  }
}

fn View.matches(self, row: Row) -> Bool {
  @conditions.all(condition => condition.test.passes(row.at(condition.column)))
}

// The JSON of the columns that a view asks for, in its order. It's borrowed from the batch, so a
// large value isn't copied for each subscriber.
pub type Cells = List<Str>

pub type Event = add(Cells) | update(Cells) | remove

spec fn is_in_view(view: View, image: Row?) -> Bool {
  image is some(row)
    and every condition in view.conditions { condition.test.passes(row.at(condition.column)) }
}

spec fn touches_columns(view: View, before: Row?, after: Row?) -> Bool {
  before is some(was)
    and after is some(now)
    and any column in view.columns { was.at(column) != now.at(column) }
}

spec fn shows(view: View, image: Row?, cells: [Str]) -> Bool {
  image is some(row)
    and cells.size == view.columns.size
    and every i in 0..cells.size { cells[i] == row.at(view.columns[i]).json }
}

// Returns what the subscriber has to be told about a row's net change, if anything.
pub fn View.event(self, before: read Row?, after: read Row?) -> Event? {
  from after
  spec was_in = is_in_view(self, before)
  spec is_in = is_in_view(self, after)
  claim (result is some(:remove)) == (was_in and not is_in)
  claim (result is some(:add(_))) == (is_in and not was_in)
  claim (result is some(:update(_))) == (was_in and is_in and touches_columns(self, before, after))

  // Whatever is sent holds the wanted columns of the row as it is now, and nothing else.
  claim if result is some(:add(cells) | :update(cells)) { shows(self, after, cells) }

  if after is some(now) and @matches(now) {
    if before is some(was) and @matches(was) {
      is_same = @columns.all(column => was.at(column) == now.at(column))
      return if is_same { none } else { :update(@cells(now)) }
    }

    return :add(@cells(now))
  }

  if before is some(was) and @matches(was) { :remove } else { none }
}

// Returns what a snapshot holds of a row, if anything.
pub fn View.select(self, row: Row) -> Cells? {
  from row
  claim is_right(self, row, result)

  if @matches(row) { @cells(row) } else { none }
}

fn View.cells(self, row: Row) -> Cells {
  from row
  claim shows(self, row, result)

  var cells = Cells()
  for column in @columns { cells.push(row.at(column).json) }
  cells
}

// A subscriber's copy of a row is right if it shows the row, or is absent when the row is outside
// the view.
spec fn is_right(view: View, image: Row?, held: Cells?) -> Bool {
  if held is some(cells) {
    is_in_view(view, image) and shows(view, image, cells)
  } else {
    not is_in_view(view, image)
  }
}

// The harm to rule out is a screen that's left wrong. Each event also has to make sense for what
// the subscriber holds, and has to change it.
pub proof fn a_copy_stays_right(view: View, before: Row?, after: Row?, held: Cells?, sent: Event?) {
  require is_right(view, before, held)
  require sent == view.event(before, after)

  claim match sent {
    none => is_right(view, after, held)
    some(:add(cells)) => held is none and is_right(view, after, cells)
    some(:update(cells)) => held is some(stale) and stale != cells and is_right(view, after, cells)
    some(:remove) => held is not none and is_right(view, after, none)
  }
}
