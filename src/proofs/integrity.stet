// Lemmas about which transactions fit.
part of integrity

spec fn allows(rows: Rows, resource: Resource, count: Int) -> Bool {
  match resource {
    :row(_) => true
    :unique_value(_) => count <= 1
    :parent(parent) => count <= 0 or rows.has(parent)
  }
}

proof fn respected_by_tally(schema: Schema, rows: Rows, resource: Resource) {
  claim is_respected(schema, rows, resource)
    == allows(rows, resource, tally(schema, rows, resource))

  if resource is :unique_value(value) {
    prove every id, row in rows {
      mentions(schema, id.table, row, resource) == Int(has_value(schema, id.table, row, value))
    }

    if rows.entry_list()
          .first_where(entry => has_value(schema, entry.key.table, entry.value, value))
        is some(holder) {
      tallies.tally_with_row(schema, rows, holder.key, none, resource)
      tallies.tally_is_zero(schema, rows.without(holder.key), resource)
      prove tally(schema, rows, resource) == tally(schema, rows.without(holder.key), resource) + 1
    }
  }

  if resource is :parent(parent) {
    // The rows that count towards a parent's tally are exactly its children.
    prove every id, row in rows {
      (mentions(schema, id.table, row, resource) > 0) == refers_to(schema, id.table, row, parent)
    }
  }
}

pub proof fn valid_by_tallies(schema: Schema, rows: Rows) {
  claim is_valid(schema, rows)
    == every resource: Resource { allows(rows, resource, tally(schema, rows, resource)) }

  prove every resource: Resource {
    is_respected(schema, rows, resource) == allows(rows, resource, tally(schema, rows, resource))
  } by {
    respected_by_tally(schema, rows, resource)
  }
}

pub proof fn fits_by_tallies(schema: Schema, rows: Rows, transaction: Transaction) {
  require follows(transaction, rows)

  spec after = applied(rows, transaction)
  claim is_valid(schema, after) == every resource: Resource {
    allows(after, resource, tally(schema, rows, resource) + added_by(schema, transaction, resource))
  }

  valid_by_tallies(schema, after)
  prove every resource: Resource {
    tally(schema, after, resource)
      == tally(schema, rows, resource) + added_by(schema, transaction, resource)
  } by {
    tallies.tally_after(schema, rows, transaction, resource)
  }
}

proof fn write_different_rows(schema: Schema, a: Transaction, b: Transaction) {
  require are_independent(schema, a, b)

  claim every id: RowId { not (a.writes.has(id) and b.writes.has(id)) } by {
    footprints.same_row_conflicts(schema, a, b, id)
  }
}

proof fn untouched_tally_stays(schema: Schema, transaction: Transaction, resource: Resource) {
  claim touches(schema, transaction, resource) or added_by(schema, transaction, resource) == 0
}

proof fn only_parents_have_children(schema: Schema, rows: Rows, parent: RowId) {
  claim schema.is_parent(parent.table) or is_respected(schema, rows, :parent(parent))
}

// One of the two leaves the resource alone, unless it's a parent that neither creates or deletes.
proof fn commute_on(
  schema: Schema,
  rows: Rows,
  a: Transaction,
  b: Transaction,
  resource: Resource,
) {
  spec after_a = applied(rows, a)
  spec after_b = applied(rows, b)
  spec after_both = applied(after_a, b)

  require not footprints.depend_on(schema, resource, a, b)
  require follows(a, rows) and follows(b, rows) and follows(b, after_a)
  require is_respected(schema, rows, resource) and is_respected(schema, after_a, resource)

  claim is_respected(schema, after_both, resource) == is_respected(schema, after_b, resource)

  respected_by_tally(schema, rows, resource)
  respected_by_tally(schema, after_a, resource)
  respected_by_tally(schema, after_b, resource)
  respected_by_tally(schema, after_both, resource)
  tallies.tally_after(schema, rows, a, resource)
  tallies.tally_after(schema, rows, b, resource)
  tallies.tally_after(schema, after_a, b, resource)
  untouched_tally_stays(schema, a, resource)
  untouched_tally_stays(schema, b, resource)
  if resource is :parent(parent) {
    only_parents_have_children(schema, after_b, parent)
    only_parents_have_children(schema, after_both, parent)
  }
}

proof fn equal_rows_are_as_valid(schema: Schema, a: Rows, b: Rows) {
  require every id: RowId { a.get(id) == b.get(id) }

  claim is_valid(schema, a) == is_valid(schema, b)

  valid_by_tallies(schema, a)
  prove every resource: Resource { tally(schema, a, resource) == tally(schema, b, resource) } by {
    tallies.order_is_ignored(schema, a, b, resource)
  }
}

pub proof fn equal_rows_fit_alike(schema: Schema, a: Rows, b: Rows, transaction: Transaction) {
  require every id: RowId { a.get(id) == b.get(id) }

  claim fits(schema, a, transaction) == fits(schema, b, transaction)

  equal_rows_are_as_valid(schema, applied(a, transaction), applied(b, transaction))
}

pub proof fn valid_at(schema: Schema, timeline: Timeline, last: Int) {
  require is_sound(schema, timeline)
  decreases last - timeline.position

  claim is_valid(schema, timeline.rows_at(last))

  if last > timeline.position { valid_at(schema, timeline, last - 1) }
}

// Later transactions that are independent of this one make no difference to whether it fits.
pub proof fn fits_in_its_place(
  schema: Schema,
  timeline: Timeline,
  transaction: Transaction,
  last: Int,
) {
  require is_sound(schema, timeline) and may_come_late(schema, timeline, transaction)
  require last >= transaction.seq - 1 >= timeline.position
    and not timeline.ahead.has(transaction.seq)
  decreases last

  claim fits(schema, timeline.rows_at(last), transaction)
    == fits(schema, timeline.rows_at(transaction.seq - 1), transaction)

  if last >= transaction.seq {
    fits_in_its_place(schema, timeline, transaction, last - 1)
    if timeline.ahead.get(last) is some(later) {
      valid_at(schema, timeline, last - 1)
      independent_transactions_commute(schema, timeline.rows_at(last - 1), later, transaction)
    }
  }
}

proof fn rows_with_finished(
  schema: Schema,
  timeline: Timeline,
  transaction: Transaction,
  last: Int,
) {
  require may_come_late(schema, timeline, transaction)
  require transaction.seq > timeline.position and not timeline.ahead.has(transaction.seq)
  decreases last - timeline.position

  spec without = timeline.rows_at(last)
  claim every id: RowId {
    timeline.with_finished(transaction).rows_at(last).get(id)
      == if last < transaction.seq {
        without.get(id)
      } else {
        applied(without, transaction).get(id)
      }
  }

  if last > timeline.position {
    rows_with_finished(schema, timeline, transaction, last - 1)
    if last > transaction.seq and timeline.ahead.get(last) is some(later) {
      write_different_rows(schema, transaction, later)
    }
  }
}

proof fn later_still_fits(schema: Schema, timeline: Timeline, transaction: Transaction, seq: Int) {
  spec filled = timeline.with_finished(transaction)

  require is_sound(schema, timeline) and may_come_late(schema, timeline, transaction)
  require transaction.seq > timeline.position and not timeline.ahead.has(transaction.seq)
  require fits(schema, timeline.rows_at(transaction.seq - 1), transaction)

  claim if filled.ahead.get(seq) is some(other) { fits(schema, filled.rows_at(seq - 1), other) }

  rows_with_finished(schema, timeline, transaction, seq - 1)
  before = timeline.rows_at(seq - 1)
  if filled.ahead.get(seq) is some(other) {
    prove fits(schema, before, other)
    if seq > transaction.seq {
      valid_at(schema, timeline, seq - 1)
      fits_in_its_place(schema, timeline, transaction, seq - 1)
      independent_transactions_commute(schema, before, transaction, other)
      equal_rows_fit_alike(schema, filled.rows_at(seq - 1), applied(before, transaction), other)
    }
  }
}

pub proof fn advancing_keeps_sound(schema: Schema, timeline: Timeline, later: Timeline) {
  require is_sound(schema, timeline) and timeline.advances_to(later)

  claim is_sound(schema, later)

  valid_at(schema, timeline, later.position)
  equal_rows_are_as_valid(schema, later.rows, timeline.rows_at(later.position))
  prove every seq, transaction in later.ahead {
    fits(schema, later.rows_at(seq - 1), transaction)
  } by {
    timelines.advancing_keeps_rows(timeline, later, seq - 1)
    equal_rows_fit_alike(schema, later.rows_at(seq - 1), timeline.rows_at(seq - 1), transaction)
  }
}

// Finishing a transaction in a gap has the effect of applying it to the newest rows.
pub proof fn finishing_keeps_sound(
  schema: Schema,
  timeline: Timeline,
  transaction: Transaction,
  later: Timeline,
) {
  require is_sound(schema, timeline) and may_come_late(schema, timeline, transaction)
  require transaction.seq > timeline.position and not timeline.ahead.has(transaction.seq)
  require fits(schema, timeline.newest_rows(), transaction)
  require timeline.with_finished(transaction).advances_to(later)
    and later.position <= Int.max_value()

  claim is_sound(schema, later)
  claim every id: RowId {
    later.newest_rows().get(id) == applied(timeline.newest_rows(), transaction).get(id)
  }

  filled = timeline.with_finished(transaction)
  fits_in_its_place(schema, timeline, transaction, Int.max_value())
  prove every seq, other in filled.ahead { fits(schema, filled.rows_at(seq - 1), other) } by {
    later_still_fits(schema, timeline, transaction, seq)
  }

  // So the timeline is sound with the gap filled, before its position moves.
  prove is_sound(schema, filled)
  advancing_keeps_sound(schema, filled, later)
  timelines.advancing_keeps_rows(filled, later, Int.max_value())
  rows_with_finished(schema, timeline, transaction, Int.max_value())
}
