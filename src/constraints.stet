// What a worker checks before it applies a transaction, and the indexes that it checks against.
import ./replica { Replica }
import ./rows { Row, RowId, UniqueValue, values_in }
import ./schema { Schema }
import ./transactions { Transaction }

// How many rows hold each unique value, and how many refer to each parent. It's used both for a
// whole replica and for the difference that one transaction makes. Counts of 0 are left out.
pub type Counts { holders: Map<UniqueValue, Int> = Map(), children: Map<RowId, Int> = Map() }

// Why a transaction can't be applied.
pub type Misfit =
  | row_exists(RowId)
  | row_missing(RowId)
  | row_differs(RowId)
  | duplicate(UniqueValue)
  | parent_missing(RowId)
  | has_children(RowId)

// Counts the rows as workers see them.
pub fn Counts.of(schema: Schema, replica: Replica) -> Counts {
  var counts = Counts {}
  for id, row in replica.rows { counts.add_row(schema, id.table, row, 1) }
  for _, transaction in replica.ahead { counts.add(difference(schema, transaction)) }
  counts
}

// Returns the difference that the transaction makes, to `add` once it has finished.
pub fn Counts.check(self, schema: Schema, replica: Replica, transaction: Transaction) -> Counts {
  for id, write in transaction.writes {
    found = replica.newest_row(id)
    if found == write.before { continue }
    if write.before is none { fail Misfit.row_exists(id) }
    if found is none { fail Misfit.row_missing(id) }
    fail Misfit.row_differs(id)
  }

  change = difference(schema, transaction)
  for value, added in change.holders {
    if (@holders.get(value) else 0) + added > 1 { fail Misfit.duplicate(value) }
  }

  for parent, added in change.children {
    if added > 0 and not exists_after(replica, transaction, parent) {
      fail Misfit.parent_missing(parent)
    }
  }

  for id, write in transaction.writes {
    if write.after is none and (@children.get(id) else 0) + (change.children.get(id) else 0) > 0 {
      fail Misfit.has_children(id)
    }
  }

  change
}

pub fn Counts.add(edit self, change: Counts) {
  for value, added in change.holders { adjust(edit @holders, value, added) }
  for parent, added in change.children { adjust(edit @children, parent, added) }
}

fn exists_after(replica: Replica, transaction: Transaction, id: RowId) -> Bool {
  if transaction.writes.get(id) is some(write) { return write.after is not none }
  replica.newest_row(id) is not none
}

fn difference(schema: Schema, transaction: Transaction) -> Counts {
  var change = Counts {}
  for id, write in transaction.writes {
    if write.before is some(row) { change.add_row(schema, id.table, row, -1) }
    if write.after is some(row) { change.add_row(schema, id.table, row, 1) }
  }

  change
}

fn Counts.add_row(edit self, schema: Schema, table: Size, row: Row, added: Int) {
  for constraint, columns in schema.tables[table].unique {
    values = values_in(row, columns) else continue
    adjust(edit @holders, UniqueValue { table, constraint, values }, added)
  }

  for reference in schema.tables[table].references {
    key = values_in(row, reference.columns) else continue
    adjust(edit @children, RowId { table: reference.parent, key }, added)
  }
}

fn adjust<K: Key + Copy>(edit counts: Map<K, Int>, key: K, added: Int) {
  from key

  edit count = counts.get_or_insert(key, 0)
  count += added
  if count == 0 { counts.swap_remove(key) }
}

pub fn Misfit.describe(self, schema: Schema) -> Text {
  match self {
    :row_exists(id) => "the row {id.describe(schema)} already exists"
    :row_missing(id) => "the row {id.describe(schema)} doesn't exist"
    :row_differs(id) => "the row {id.describe(schema)} isn't as the log says it was"
    :duplicate(value) => "two rows would have the unique value {value.describe(schema)}"
    :parent_missing(id) => "the parent {id.describe(schema)} doesn't exist"
    :has_children(id) => "the deleted row {id.describe(schema)} still has children"
  }
}
