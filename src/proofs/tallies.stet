// Lemmas about how tallies change.
part of tallies

pub proof fn tally_after(schema: Schema, rows: Rows, transaction: Transaction, resource: Resource) {
  require follows(transaction, rows)

  claim tally(schema, applied(rows, transaction), resource)
    == tally(schema, rows, resource) + added_by(schema, transaction, resource)

  tally_after_writes(
    schema,
    rows,
    applied(rows, transaction),
    SpecMap.of(transaction.writes),
    resource,
  )
}

proof fn tally_after_writes(
  schema: Schema,
  before: Rows,
  after: Rows,
  writes: SpecMap<RowId, Write>,
  resource: Resource,
) {
  require every id: RowId {
    if writes.get(id) is some(write) {
      before.get(id) == write.before and after.get(id) == write.after
    } else {
      before.get(id) == after.get(id)
    }
  }

  decreases writes.size()

  claim tally(schema, after, resource)
    == tally(schema, before, resource) + added_by_writes(schema, writes.entry_list(), resource)

  if writes.entry_list().first() is some(first) {
    tally_with_row(schema, before, first.key, first.value.after, resource)
    tally_after_writes(
      schema,
      with_row(before, first.key, first.value.after),
      after,
      writes.without(first.key),
      resource,
    )
  } else {
    order_is_ignored(schema, before, after, resource)
  }
}

pub proof fn tally_is_zero(schema: Schema, rows: Rows, resource: Resource) {
  claim (tally(schema, rows, resource) == 0)
    == every id, row in rows { mentions(schema, id.table, row, resource) == 0 }
}

pub proof fn tally_with_row(schema: Schema, rows: Rows, id: RowId, row: Row?, resource: Resource) {
  claim tally(schema, with_row(rows, id, row), resource)
    == tally(schema, rows, resource)
      + mentions(schema, id.table, row, resource)
      - mentions(schema, id.table, rows.get(id), resource)

  prove tally(schema, rows.without(id), resource)
    == tally(schema, rows, resource)
      - if rows.get(id) is some(was) { mentions(schema, id.table, was, resource) } else { 0 }

  if row is some(cells) {
    prove tally(schema, rows.with_entry(id, cells), resource)
      == tally(schema, rows.without(id), resource) + mentions(schema, id.table, cells, resource)
  }
}

pub proof fn order_is_ignored(schema: Schema, a: Rows, b: Rows, resource: Resource) {
  require every id: RowId { a.get(id) == b.get(id) }
  decreases a.size()

  claim tally(schema, a, resource) == tally(schema, b, resource)

  if a.entry_list().first() is some(first) {
    order_is_ignored(schema, a.without(first.key), b.without(first.key), resource)
  }
}

// The differences of what finished past a gap can be added up in any order.
pub proof fn newest_tallies(schema: Schema, timeline: Timeline) {
  require timeline.is_unbroken()

  claim every resource: Resource {
    tally(schema, timeline.newest_rows(), resource)
      == tally(schema, timeline.rows, resource)
        + added_up_to(schema, timeline.ahead, Int.max_value(), resource)
  } by {
    tally_at(schema, timeline, Int.max_value(), resource)
  }
}

proof fn tally_at(schema: Schema, timeline: Timeline, last: Int, resource: Resource) {
  require timeline.is_unbroken()
  decreases last - timeline.position

  claim tally(schema, timeline.rows_at(last), resource)
    == tally(schema, timeline.rows, resource) + added_up_to(schema, timeline.ahead, last, resource)

  if last > timeline.position {
    tally_at(schema, timeline, last - 1, resource)
    if timeline.ahead.get(last) is some(transaction) {
      tally_after(schema, timeline.rows_at(last - 1), transaction, resource)
    }
  }
}

pub spec fn added_up_to(
  schema: Schema,
  ahead: SpecMap<Seq, Transaction>,
  last: Int,
  resource: Resource,
) -> Int {
  ahead.entry_list()
    .sum(entry => if entry.key <= last { added_by(schema, entry.value, resource) } else { 0 })
}
