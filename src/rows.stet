// Rows, their keys, and how both are printed.
import json { Json }
import ./schema { Columns, Schema, Table }

pub type Value = flag(Bool) | number(Int) | text(Text)
pub Value is Json { tag = :untagged }

// A row has an item for each of its table's columns, and none stands for null.
pub type Row = List<Value?>

// `table` is a position in the schema's list of tables.
pub data RowId { table: Size, key: List<Value> }

// The values that a row holds in the columns of its table's unique constraint at this position.
pub data UniqueValue { table: Size, constraint: Size, values: List<Value> }

// Whether the row exists, and has exactly these values in these columns.
pub spec fn holds(row: Row?, columns: Columns, values: [Value]) -> Bool {
  row is some(cells)
    and values.size == columns.size
    and every index, column in columns { column < cells.size and cells[column] == values[index] }
}

// Returns what a row holds in these columns. As in SQL, a row with a null in any of them holds no
// unique value and refers to no parent.
pub fn values_in(row: Row?, columns: Columns) -> List<Value>? {
  claim every values: List<Value> { holds(row, columns, values) == (result == values) }
  claim if result is none and row is some(cells) {
    any column in columns { cells.get(column) is some(none) }
  }

  cells = try row
  var values = List<Value>()
  for column in columns { values.push(try cells[column]) }
  values
}

// Orders rows by table and then by key, with booleans first, then numbers and then texts.
pub fn RowId.comes_before(self, other: RowId) -> Bool {
  if @table != other.table { return @table < other.table }
  for index, value in @key {
    if value != other.key[index] { return value.sort_key() < other.key[index].sort_key() }
  }

  false
}

fn Value.sort_key(self) -> (Int, Int, Str) {
  match self {
    :flag(flag) => (0, Int(flag), "")
    :number(number) => (1, number, "")
    :text(text) => (2, 0, text[..])
  }
}

// Returns a text such as `users id=7`.
pub fn RowId.describe(self, schema: Schema) -> Text {
  table = schema.tables[@table]
  describe_values(table, table.key, @key)
}

pub fn UniqueValue.describe(self, schema: Schema) -> Text {
  table = schema.tables[@table]
  describe_values(table, table.unique[@constraint], @values)
}

fn describe_values(table: Table, columns: Columns, values: [Value]) -> Text {
  var text = copy table.name
  for index, column in columns {
    text.add(" {table.columns[column]}={json.encode(values[index])}")
  }

  text
}

// Returns a line of JSON with the table's name and the row.
pub fn to_json(table: Table, row: Row) -> Text {
  var text = "\{\"table\":{json.quote(table.name)},\"row\":\{"
  for index, name in table.columns {
    if index > 0 { text.push(',') }
    text.add("{json.quote(name)}:")
    if row[index] is some(value) { json.encode_to(value, edit text) } else { text.add("null") }
  }

  text + "}}"
}

test "keys are ordered by table, and then by each value in turn" {
  ids = [
    RowId { table: 0, key: [:flag(true), :number(1)] },
    RowId { table: 0, key: [:number(2), :number(9)] },
    RowId { table: 0, key: [:number(2), :number(10)] },
    RowId { table: 0, key: [:text("1"), :number(0)] },
    RowId { table: 0, key: [:text("a"), :number(0)] },
    RowId { table: 1, key: [:number(-5)] },
  ]
  first = each(0..6)
  second = each(0..6)
  expect ids[first].comes_before(ids[second]) == (first < second)
}

test "a null in any of the columns leaves no values" {
  row: Row = [:number(1), none, :text("a")]
  expect values_in(row, [2, 0]) == [:text("a"), :number(1)]
  expect values_in(row, [0, 1]) is none
}
