// Lemmas about which transactions fit.
part of integrity

spec fn allows(rows: Rows, resource: Resource, count: Int) -> Bool {
  match resource {
    :row(_) => true
    :unique_value(_) => count <= 1
    :parent(parent) => count <= 0 or rows.has(parent)
  }
}

proof fn respected_by_tally(schema: Schema, rows: Rows, resource: Resource) {
  claim is_respected(schema, rows, resource)
    == allows(rows, resource, tally(schema, rows, resource))

  tallies.tally_is_zero(schema, rows, resource)
  if resource is :unique_value(value) {
    prove every id, row in rows {
      mentions(schema, id.table, row, resource) == Int(has_value(schema, id.table, row, value))
    }

    if rows.entry_list()
          .first_where(entry => has_value(schema, entry.key.table, entry.value, value))
        is some(holder) {
      tallies.tally_with_row(schema, rows, holder.key, none, resource)
      tallies.tally_is_zero(schema, rows.without(holder.key), resource)
      prove tally(schema, rows, resource) == tally(schema, rows.without(holder.key), resource) + 1
    }
  }

  if resource is :parent(parent) {
    prove every id, row in rows {
      (mentions(schema, id.table, row, resource) > 0) == refers_to(schema, id.table, row, parent)
    }
  }

  unfold is_respected(schema, rows, resource)
}

pub proof fn valid_by_tallies(schema: Schema, rows: Rows) {
  claim is_valid(schema, rows)
    == every resource: Resource { allows(rows, resource, tally(schema, rows, resource)) }

  prove every resource: Resource {
    is_respected(schema, rows, resource) == allows(rows, resource, tally(schema, rows, resource))
  } by {
    respected_by_tally(schema, rows, resource)
  }

  unfold is_valid(schema, rows)
}

pub proof fn fits_by_tallies(schema: Schema, rows: Rows, transaction: Transaction) {
  require follows(transaction, rows)

  spec after = applied(rows, transaction)
  claim is_valid(schema, after) == every resource: Resource {
    allows(after, resource, tally(schema, rows, resource) + added_by(schema, transaction, resource))
  }

  valid_by_tallies(schema, after)
  prove every resource: Resource {
    tally(schema, after, resource)
      == tally(schema, rows, resource) + added_by(schema, transaction, resource)
  } by {
    tallies.tally_after(schema, rows, transaction, resource)
  }
}
