// For proofs: what it means for rows to keep a schema's constraints, and for a transaction to fit.
part proofs/integrity

import ./footprints { Resource, are_independent, changes, touches }
import ./rows { Row, RowId }
import ./schema { Schema }
import ./tallies { added_by, has_value, mentions, points_to, references_of, tally }
import ./timelines { Rows, Timeline, applied, follows }
import ./transactions { Transaction }

// Whether no two rows share a unique value, and no child is without its parent.
pub spec fn is_valid(schema: Schema, rows: Rows) -> Bool {
  opaque
  every resource: Resource { is_respected(schema, rows, resource) }
}

spec fn is_respected(schema: Schema, rows: Rows, resource: Resource) -> Bool {
  opaque
  match resource {
    :row(_) => true
    :unique_value(value) => every id, row in rows {
      every other_id, other in rows {
        if has_value(schema, id.table, row, value)
            and has_value(schema, other_id.table, other, value) {
          id == other_id
        }
      }
    }
    :parent(parent) => every id, row in rows {
      if refers_to(schema, id.table, row, parent) { rows.has(parent) }
    }
  }
}

spec fn refers_to(schema: Schema, table: Size, row: Row?, parent: RowId) -> Bool {
  any reference in references_of(schema, table) { points_to(reference, row, parent) }
}

pub spec fn fits(schema: Schema, rows: Rows, transaction: Transaction) -> Bool {
  follows(transaction, rows) and is_valid(schema, applied(rows, transaction))
}

// Whether the readers' rows are valid, and each finished transaction fits the rows before it.
pub spec fn is_sound(schema: Schema, timeline: Timeline) -> Bool {
  opaque
  is_valid(schema, timeline.rows) and every seq, transaction in timeline.ahead {
    seq > timeline.position and fits(schema, timeline.rows_at(seq - 1), transaction)
  }
}

// Whether no later transaction that has finished depends on this one.
pub spec fn may_come_late(schema: Schema, timeline: Timeline, transaction: Transaction) -> Bool {
  every seq, later in timeline.ahead {
    if seq > transaction.seq { are_independent(schema, transaction, later) }
  }
}

// Overlapping is harmless: if two transactions are independent, then applying one doesn't change
// whether the other fits, and either order leaves the same rows.
pub proof fn independent_transactions_commute(
  schema: Schema,
  rows: Rows,
  a: Transaction,
  b: Transaction,
) {
  require are_independent(schema, a, b) and is_valid(schema, rows) and fits(schema, rows, a)

  claim fits(schema, applied(rows, a), b) == fits(schema, rows, b)
  claim applied(applied(rows, a), b) == applied(applied(rows, b), a)

  write_different_rows(schema, a, b)
  if follows(b, rows) {
    prove every resource: Resource {
      is_respected(schema, applied(applied(rows, a), b), resource)
        == is_respected(schema, applied(rows, b), resource)
    } by {
      commute_on(schema, rows, a, b, resource)
    }
  }
}
