// Reads the lines of a log, each of which is one transaction that the source committed.
import json { Json }
import ./rows { Row, RowId, Value, values_in }
import ./schema { Schema, Table }

// A transaction's place in the source's commit order.
pub type Seq = Int where it >= 1

// The net effect of a transaction on one row. A row that doesn't exist is none.
pub data Write { before: Row?, after: Row? }

pub data Transaction { seq: Seq, writes: Map<RowId, Write> }

pub data InvalidLine { reason: Text }

data Line is Json { seq: Seq, changes: List<Change> }
data Change { table: Text, before: Image?, after: Image? }
type Image = Map<Text, Value?>

// Folds the line's changes into one write for each row, so an update that changes a key becomes a
// delete and an insert.
pub fn parse(schema: Schema, text: [u8]) -> Transaction {
  line = json.decode_strict<Line>(text) catch e { fail InvalidLine { reason: "{e}" } }
  var transaction = Transaction { seq: line.seq, writes: Map() }
  for change in line.changes { transaction.add_change(schema, change) }
  transaction
}

fn Transaction.add_change(edit self, schema: Schema, change: Change) {
  table = schema.find_table(change.table)
    else fail InvalidLine { reason: "there is no table named {change.table}" }
  if change.before is none and change.after is none {
    fail InvalidLine { reason: "a change needs a row before, a row after or both" }
  }

  if change.before is some(image) {
    (id, row) = read_row(schema, table, image)
    @add_write(schema, id, Write { before: row, after: none })
  }

  if change.after is some(image) {
    (id, row) = read_row(schema, table, image)
    @add_write(schema, id, Write { before: none, after: row })
  }
}

fn Transaction.add_write(edit self, schema: Schema, id: RowId, take write: Write) {
  if edit @writes.get(id) is some(earlier) {
    if earlier.after != write.before {
      fail InvalidLine { reason: "two changes to {id.describe(schema)} don't follow each other" }
    }

    earlier.after = write.after
  } else {
    @writes[id] = write
  }
}

fn read_row(schema: Schema, position: Size, image: Image) -> (RowId, Row) {
  table = schema.tables[position]
  var row = Row()
  for name in table.columns { row.push(image.get(name) else fail wrong_columns(table)) }
  if image.size != row.size { fail wrong_columns(table) }
  key = values_in(row, table.key)
    else fail InvalidLine { reason: "a row of {table.name} has a null in its key" }
  (RowId { table: position, key }, row)
}

fn wrong_columns(table: Table) -> InvalidLine {
  InvalidLine {
    reason: "a row of {table.name} needs exactly the columns {table.columns.join(", ")}",
  }
}
