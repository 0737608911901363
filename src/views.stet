// A subscriber's view of a table, and what a row's change looks like through it.
import ./changes { Change }
import ./values { Order, Row, Value }

pub data View { table_name: Text, conditions: List<Condition>, columns: List<Text> }

pub data Condition { column: Text, test: Test }

// Unlike in SQL, null is a value like any other, so a row passes exactly one of `one_of(values)`
// and `none_of(values)`.
pub type Test = one_of(Set<Value>) | none_of(Set<Value>) | ordered(Inequality, Value)

pub type Inequality = below | at_most | above | at_least

table allows(inequality: Inequality, order: Order) -> Bool {
  :below or :at_most    | :less    => true
  :at_most or :at_least | :same    => true
  :above or :at_least   | :greater => true
  _                     | _        => false
}

fn Test.passes(self, value: Value) -> Bool {
  match self {
    :one_of(choices) => choices.has(value)
    :none_of(choices) => not choices.has(value)
    :ordered(inequality, bound) => value.compare(bound) is some(order) and allows(inequality, order)
  }
}

fn View.matches(self, row: Row) -> Bool {
  @conditions.all(condition => condition.test.passes(row.at(condition.column)))
}

// The JSON of the columns that a view asks for, in its order. It's borrowed from the batch, so a
// large value isn't copied for each subscriber.
pub type Cells = List<Str>

pub type Event = add(Cells) | update(Cells) | remove

// Returns what the subscriber has to be told about a row's net change, if anything.
pub fn View.event(self, change: Change) -> Event? {
  from change

  if change.after is some(after) and @matches(after) {
    if change.before is some(before) and @matches(before) {
      is_same = @columns.all(column => before.at(column) == after.at(column))
      return if is_same { none } else { :update(@cells(after)) }
    }

    return :add(@cells(after))
  }

  if change.before is some(before) and @matches(before) { :remove } else { none }
}

fn View.cells(self, row: Row) -> Cells {
  from row

  var cells = Cells()
  for column in @columns { cells.push(row.at(column).json) }
  cells
}
