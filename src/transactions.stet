// Reads the lines of a log, each of which is one transaction that the source committed.
import json { Json }
import ./rows { Row, RowId, Value, holds, values_in }
import ./schema { Schema, Table }

// A transaction's place in the source's commit order.
pub type Seq = Int where it >= 1

// Whether the number is past the transaction at which a run is to stop, if there is one.
pub fn is_past(number: Int, until: Seq?) -> Bool { until is some(last) and number > last }

// The net effect of a transaction on one row. A row that doesn't exist is none.
pub data Write { before: Row?, after: Row? }

pub data Transaction { seq: Seq, writes: Map<RowId, Write> }

pub data InvalidLine { reason: Text }

data Line is Json { seq: Seq, changes: List<Change> }
data Change { table: Text, before: Image?, after: Image? }
type Image = Map<Text, Value?>

data Numbered is Json { seq: Seq }

// Returns a line's number, whatever else is wrong with its transaction.
pub fn number_of(text: [u8]) -> Seq? {
  line = json.decode<Numbered>(text) catch _ { return none }
  line.seq
}

pub fn parse(schema: Schema, text: [u8]) -> Transaction {
  claim if succeeds {
    any json.decode_strict<Line>(input) returned line {
      input == text and result.stands_for(schema, line)
    }
  }

  line = json.decode_strict<Line>(text) catch e { fail InvalidLine { reason: e.public_message() } }
  fold(schema, line)
}

// Whether the transaction fits the same rows as the line's changes do in order, and leaves the
// same.
spec fn Transaction.stands_for(self, schema: Schema, line: Line) -> Bool {
  @seq == line.seq and every id: RowId {
    every row: Row? { @fate(id, row) == fate_after(schema, line.changes, id, row) }
  }
}

// What becomes of one row. It's a misfit if a change expects the row to be something that it isn't.
spec type Fate = misfit | becomes(List<Value?>?)

spec fn Fate.then(self, before: [Value?]?, after: [Value?]?) -> Fate {
  if self == :becomes(before) { :becomes(after) } else { :misfit }
}

spec fn Transaction.fate(self, id: RowId, row: Row?) -> Fate {
  write = @writes.get(id) else return :becomes(row)
  Fate.becomes(row).then(write.before, write.after)
}

spec fn fate_after(schema: Schema, changes: [Change], id: RowId, row: Row?) -> Fate {
  last = changes.last() else return :becomes(row)
  fate_after(schema, changes[..changes.size - 1], id, row).then_change(schema, last, id)
}

// A change removes its row before, and then adds its row after.
spec fn Fate.then_change(self, schema: Schema, change: Change, id: RowId) -> Fate {
  if schema.find_table(change.table) != id.table { return self }
  table = schema.tables.get(id.table) else return self
  before = row_with_key(table, change.before, id)
  after = row_with_key(table, change.after, id)
  if before is none and after is none { self } else { @then(before, after) }
}

spec fn row_with_key(table: Table, image: Image?, id: RowId) -> [Value?]? {
  row = cells(table, try image)
  if holds(row, table.key, id.key) { row } else { none }
}

spec fn cells(table: Table, image: Image) -> [Value?] {
  table.columns.map(name => image.get(name) else none)
}

// Folds the line's changes into one write for each row, so an update that changes a key becomes a
// delete and an insert.
fn fold(schema: Schema, line: Line) -> Transaction {
  claim if succeeds { result.stands_for(schema, line) }

  // A line is refused only if a change is malformed, or no row could go through its changes.
  claim if fails and every change in line.changes { change.is_well_formed(schema) } {
    any id: RowId {
      every row: Row? { fate_after(schema, line.changes, id, row) is :misfit }
    }
  }

  var transaction = Transaction { seq: line.seq, writes: Map() }
  for index, change in line.changes {
    invariant every id: RowId {
      every row: Row? {
        transaction.fate(id, row) == fate_after(schema, line.changes[..index], id, row)
      }
    }

    proof misfit_is_final(schema, line.changes, index + 1)
    transaction.add_change(schema, change)
  }

  transaction
}

proof fn misfit_is_final(schema: Schema, changes: [Change], count: Int) {
  require 0 <= count <= changes.size

  claim every id: RowId {
    every row: Row? {
      if fate_after(schema, changes[..count], id, row) is :misfit {
        fate_after(schema, changes, id, row) is :misfit
      }
    }
  }

  if count < changes.size { misfit_is_final(schema, changes[..changes.size - 1], count) }
}

spec fn Change.is_well_formed(self, schema: Schema) -> Bool {
  table = schema.tables.first_where(table => table.name == @table) else return false
  (@before is not none or @after is not none)
    and (if @before is some(image) { is_row_of(table, image) })
    and (if @after is some(image) { is_row_of(table, image) })
}

spec fn is_row_of(table: Table, image: Image) -> Bool {
  image.size == table.columns.size
    and (every name in table.columns { image.has(name) })
    and every column in table.key { cells(table, image).get(column) is some(some(_)) }
}

fn Transaction.add_change(edit self, schema: Schema, change: Change) {
  claim if succeeds {
    every id: RowId {
      every row: Row? {
        @fate(id, row) == (old self).fate(id, row).then_change(schema, change, id)
      }
    }
  }

  claim if fails and change.is_well_formed(schema) {
    any id: RowId {
      every row: Row? {
        (old self).fate(id, row).then_change(schema, change, id) is :misfit
      }
    }
  }

  table = schema.find_table(change.table)
    else fail InvalidLine { reason: "there is no table named {change.table}" }
  if change.before is none and change.after is none {
    fail InvalidLine { reason: "a change needs a row before, a row after or both" }
  }

  if change.before is some(image) {
    (id, row) = read_row(schema, table, image)
    @add_write(schema, id, Write { before: row, after: none })
  }

  if change.after is some(image) {
    (id, row) = read_row(schema, table, image)
    @add_write(schema, id, Write { before: none, after: row })
  }
}

fn Transaction.add_write(edit self, schema: Schema, id: RowId, take write: Write) {
  claim if succeeds {
    every other: RowId {
      every row: Row? {
        was = (old self).fate(other, row)
        @fate(other, row) == if other == id { was.then(write.before, write.after) } else { was }
      }
    }
  }

  claim if fails {
    every row: Row? {
      (old self).fate(id, row).then(write.before, write.after) is :misfit
    }
  }

  if edit @writes.get(id) is some(earlier) {
    if earlier.after != write.before {
      fail InvalidLine { reason: "two changes to {id.describe(schema)} don't follow each other" }
    }

    earlier.after = write.after
  } else {
    @writes[id] = write
  }
}

fn read_row(schema: Schema, position: Size, image: Image) -> (RowId, Row) {
  claim if succeeds {
    result.0.table == position
      and result.1 == cells(schema.tables[position], image)
      and every key: List<Value> {
        holds(result.1, schema.tables[position].key, key) == (key == result.0.key)
      }
  }

  claim if fails { not is_row_of(schema.tables[position], image) }

  table = schema.tables[position]
  var row = Row()
  for name in table.columns { row.push(image.get(name) else fail wrong_columns(table)) }
  if image.size != row.size { fail wrong_columns(table) }
  key = values_in(row, table.key)
    else fail InvalidLine { reason: "a row of {table.name} has a null in its key" }
  (RowId { table: position, key }, row)
}

fn wrong_columns(table: Table) -> InvalidLine {
  InvalidLine {
    reason: "a row of {table.name} needs exactly the columns {table.columns.join(", ")}",
  }
}
