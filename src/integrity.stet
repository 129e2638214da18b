// For proofs: what it means for rows to keep a schema's constraints, and for a transaction to fit.
part proofs/integrity

import ./footprints { Resource }
import ./rows { Row, RowId }
import ./schema { Schema }
import ./tallies { added_by, has_value, mentions, points_to, references_of, tally }
import ./timelines { Rows, applied, follows }
import ./transactions { Transaction }

// Whether no two rows share a unique value, and no child is without its parent.
pub spec fn is_valid(schema: Schema, rows: Rows) -> Bool {
  opaque
  every resource: Resource { is_respected(schema, rows, resource) }
}

spec fn is_respected(schema: Schema, rows: Rows, resource: Resource) -> Bool {
  opaque
  match resource {
    :row(_) => true
    :unique_value(value) => every id, row in rows {
      every other_id, other in rows {
        if has_value(schema, id.table, row, value)
            and has_value(schema, other_id.table, other, value) {
          id == other_id
        }
      }
    }
    :parent(parent) => every id, row in rows {
      if refers_to(schema, id.table, row, parent) { rows.has(parent) }
    }
  }
}

spec fn refers_to(schema: Schema, table: Size, row: Row?, parent: RowId) -> Bool {
  any reference in references_of(schema, table) { points_to(reference, row, parent) }
}

pub spec fn fits(schema: Schema, rows: Rows, transaction: Transaction) -> Bool {
  follows(transaction, rows) and is_valid(schema, applied(rows, transaction))
}
