// What a worker checks before it applies a transaction, and the indexes that it checks against.
import ./footprints { Resource }
import ./integrity { fits, is_valid }
import ./replica { Replica }
import ./rows { Row, RowId, UniqueValue, values_in }
import ./schema { Schema }
import ./tallies { added_by, added_by_writes, has_value, mentions, points_to, tally }
import ./timelines { Rows, applied, follows }
import ./transactions { Transaction }

// How many rows hold each unique value, and how many refer to each parent. It's used both for a
// whole replica and for the difference that one transaction makes. Counts of 0 are left out.
pub type Counts { holders: Map<UniqueValue, Int> = Map(), children: Map<RowId, Int> = Map() }

// Why a transaction can't be applied.
pub type Misfit =
  | row_exists(RowId)
  | row_missing(RowId)
  | row_differs(RowId)
  | duplicate(UniqueValue)
  | parent_missing(RowId)
  | has_children(RowId)

pub spec fn Counts.get(self, resource: Resource) -> Int {
  match resource {
    :row(_) => 0
    :unique_value(value) => @holders.get(value) else 0
    :parent(parent) => @children.get(parent) else 0
  }
}

pub spec fn Counts.agree_with(self, schema: Schema, rows: Rows) -> Bool {
  every resource: Resource { @get(resource) == tally(schema, rows, resource) }
}

pub spec fn Counts.is_difference_of(self, schema: Schema, transaction: Transaction) -> Bool {
  every resource: Resource { @get(resource) == added_by(schema, transaction, resource) }
}

// Counts the rows as workers see them.
pub fn Counts.of(schema: Schema, replica: Replica) -> Counts {
  claim if replica.timeline().is_unbroken() {
    result.agree_with(schema, replica.timeline().newest_rows())
  }

  var counts = Counts {}
  for id, row in replica.rows {
    invariant every resource: Resource {
      counts.get(resource) + tally(schema, _rest, resource)
        == tally(schema, SpecMap.of(replica.rows), resource)
    }

    counts.add_row(schema, id.table, row, 1)
  }

  proof if replica.timeline().is_unbroken() { tallies.newest_tallies(schema, replica.timeline()) }
  for _, transaction in replica.ahead {
    invariant if replica.timeline().is_unbroken() {
      every resource: Resource {
        counts.get(resource) + tallies.added_up_to(schema, _rest, Int.max_value(), resource)
          == tally(schema, replica.timeline().newest_rows(), resource)
      }
    }

    counts.add(difference(schema, transaction))
  }

  counts
}

// Returns the difference that the transaction makes, to `add` once it has finished.
pub fn Counts.check(self, schema: Schema, replica: Replica, transaction: Transaction) -> Counts {
  // A transaction is refused if it doesn't fit the rows as workers see them, and not otherwise.
  spec newest = replica.timeline().newest_rows()
  claim if is_valid(schema, newest) and @agree_with(schema, newest) {
    succeeds == fits(schema, newest, transaction)
  }

  claim if succeeds { result.is_difference_of(schema, transaction) }

  check_rows(replica, transaction)
  proof integrity.valid_by_tallies(schema, newest)
  proof integrity.fits_by_tallies(schema, newest, transaction)
  change = difference(schema, transaction)
  @check_unique_values(change)
  @check_parents(replica, transaction, change)
  change
}

fn check_rows(replica: Replica, transaction: Transaction) {
  claim succeeds == follows(transaction, replica.timeline().newest_rows())

  for id, write in transaction.writes {
    found = replica.newest_row(id)
    if found == write.before { continue }
    if write.before is none { fail Misfit.row_exists(id) }
    if found is none { fail Misfit.row_missing(id) }
    fail Misfit.row_differs(id)
  }
}

fn Counts.check_unique_values(self, change: Counts) {
  claim if every value: UniqueValue { @get(:unique_value(value)) <= 1 } {
    succeeds == every value: UniqueValue {
      @get(:unique_value(value)) + change.get(:unique_value(value)) <= 1
    }
  }

  for value, added in change.holders {
    if (@holders.get(value) else 0) + added > 1 { fail Misfit.duplicate(value) }
  }
}

fn Counts.check_parents(self, replica: Replica, transaction: Transaction, change: Counts) {
  spec newest = replica.timeline().newest_rows()
  claim if every parent: RowId {
    @get(:parent(parent)) >= 0 and (newest.has(parent) or @get(:parent(parent)) == 0)
  } {
    succeeds == every parent: RowId {
      applied(newest, transaction).has(parent)
        or @get(:parent(parent)) + change.get(:parent(parent)) <= 0
    }
  }

  for parent, added in change.children {
    if added > 0 and not exists_after(replica, transaction, parent) {
      fail Misfit.parent_missing(parent)
    }
  }

  for id, write in transaction.writes {
    if write.after is none and (@children.get(id) else 0) + (change.children.get(id) else 0) > 0 {
      fail Misfit.has_children(id)
    }
  }
}

pub fn Counts.add(edit self, change: Counts) {
  claim every resource: Resource {
    @get(resource) == (old self).get(resource) + change.get(resource)
  }

  adjust_all(edit @holders, change.holders)
  adjust_all(edit @children, change.children)
}

fn exists_after(replica: Replica, transaction: Transaction, id: RowId) -> Bool {
  if transaction.writes.get(id) is some(write) { return write.after is not none }
  replica.newest_row(id) is not none
}

fn difference(schema: Schema, transaction: Transaction) -> Counts {
  claim result.is_difference_of(schema, transaction)

  var change = Counts {}
  for id, write in transaction.writes {
    invariant every resource: Resource {
      change.get(resource) + added_by_writes(schema, _rest.entry_list(), resource)
        == added_by(schema, transaction, resource)
    }

    if write.before is some(row) { change.add_row(schema, id.table, row, -1) }
    if write.after is some(row) { change.add_row(schema, id.table, row, 1) }
  }

  change
}

fn Counts.add_row(edit self, schema: Schema, table: Size, row: Row, added: Int) {
  claim every resource: Resource {
    @get(resource) == (old self).get(resource) + added * mentions(schema, table, row, resource)
  }

  for constraint, columns in schema.tables[table].unique {
    invariant every value: UniqueValue {
      is_done = value.constraint < constraint and has_value(schema, table, row, value)
      (@holders.get(value) else 0)
        == ((old @holders).get(value) else 0) + if is_done { added } else { 0 }
    }

    values = values_in(row, columns) else continue
    adjust(edit @holders, UniqueValue { table, constraint, values }, added)
  }

  references = schema.tables[table].references
  for index, reference in references {
    invariant every parent: RowId {
      count = references[..index].count(done => points_to(done, row, parent))
      (@children.get(parent) else 0) == ((old @children).get(parent) else 0) + added * count
    }

    key = values_in(row, reference.columns) else continue
    adjust(edit @children, RowId { table: reference.parent, key }, added)
  }
}

fn adjust_all<K: Key + Copy>(edit counts: Map<K, Int>, change: Map<K, Int>) {
  from change

  claim every key: K {
    (counts.get(key) else 0) == ((old counts).get(key) else 0) + (change.get(key) else 0)
  }

  for key, added in change {
    invariant every other: K {
      (counts.get(other) else 0) + (_rest.get(other) else 0)
        == ((old counts).get(other) else 0) + (change.get(other) else 0)
    }

    adjust(edit counts, key, added)
  }
}

fn adjust<K: Key + Copy>(edit counts: Map<K, Int>, key: K, added: Int) {
  from key

  claim every other: K {
    (counts.get(other) else 0)
      == ((old counts).get(other) else 0) + if other == key { added } else { 0 }
  }

  edit count = counts.get_or_insert(key, 0)
  count += added
  if count == 0 { counts.swap_remove(key) }
}

pub fn Misfit.describe(self, schema: Schema) -> Text {
  match self {
    :row_exists(id) => "the row {id.describe(schema)} already exists"
    :row_missing(id) => "the row {id.describe(schema)} doesn't exist"
    :row_differs(id) => "the row {id.describe(schema)} isn't as the log says it was"
    :duplicate(value) => "two rows would have the unique value {value.describe(schema)}"
    :parent_missing(id) => "the parent {id.describe(schema)} doesn't exist"
    :has_children(id) => "the deleted row {id.describe(schema)} still has children"
  }
}
