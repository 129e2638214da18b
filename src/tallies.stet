// For proofs: how many rows hold a unique value or refer to a parent, found by looking at them all.
part proofs/tallies

import ./footprints { Resource }
import ./rows { Row, RowId, UniqueValue, holds }
import ./schema { Reference, Schema }
import ./timelines { Rows, Timeline, applied, follows, with_row }
import ./transactions { Seq, Transaction, Write }

pub spec fn tally(schema: Schema, rows: Rows, resource: Resource) -> Int {
  opaque

  claim result >= 0

  rows.entry_list().sum(entry => mentions(schema, entry.key.table, entry.value, resource))
}

// How many times one row counts. It can refer to the same parent more than once.
pub spec fn mentions(schema: Schema, table: Size, row: Row?, resource: Resource) -> Int {
  opaque

  claim result >= 0 and if row is none { result == 0 }

  match resource {
    :row(_) => 0
    :unique_value(value) => Int(has_value(schema, table, row, value))
    :parent(parent) =>
      references_of(schema, table).count(reference => points_to(reference, row, parent))
  }
}

pub spec fn has_value(schema: Schema, table: Size, row: Row?, value: UniqueValue) -> Bool {
  value.table == table
    and schema.tables.get(table) is some(found)
    and found.unique.get(value.constraint) is some(columns)
    and holds(row, columns, value.values)
}

pub spec fn references_of(schema: Schema, table: Size) -> [Reference] {
  if schema.tables.get(table) is some(found) { found.references } else { [] }
}

pub spec fn points_to(reference: Reference, row: Row?, parent: RowId) -> Bool {
  reference.parent == parent.table and holds(row, reference.columns, parent.key)
}

// The difference that a transaction makes to a tally.
pub spec fn added_by(schema: Schema, transaction: Transaction, resource: Resource) -> Int {
  opaque
  added_by_writes(schema, transaction.writes.entry_list(), resource)
}

pub spec fn added_by_writes(
  schema: Schema,
  writes: [MapEntry<RowId, Write>],
  resource: Resource,
) -> Int {
  writes.sum(
    entry => mentions(schema, entry.key.table, entry.value.after, resource)
      - mentions(schema, entry.key.table, entry.value.before, resource)
  )
}
