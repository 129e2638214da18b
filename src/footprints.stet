// Works out what a transaction touches, from which it follows whether two may overlap.
import ./rows { RowId, UniqueValue, Value, holds, values_in }
import ./schema { Columns, Reference, Schema }
import ./transactions { Transaction, Write }

// `parent` stands for whether a row exists. It's apart from the row's contents, so that a new child
// doesn't wait for an update of its parent.
pub type Resource = row(RowId) | unique_value(UniqueValue) | parent(RowId)

// Any number of transactions can rely on a resource at once, as long as none changes it.
pub type Access = relies_on | changes

pub type Footprint = Map<Resource, Access>

pub spec fn conflict_on(resource: Resource, a: Footprint, b: Footprint) -> Bool {
  a.has(resource) and b.has(resource) and (a[resource] is :changes or b[resource] is :changes)
}

pub fn footprint(schema: Schema, transaction: Transaction) -> Footprint {
  claim covers(result, schema, transaction)

  var touched = Footprint()
  for id, write in transaction.writes { add_write(edit touched, schema, id, write) }
  touched
}

fn add_write(edit touched: Footprint, schema: Schema, id: RowId, write: Write) {
  claim covers_write(touched, schema, id, write) and includes(touched, old touched)

  touched[:row(id)] = :changes
  if (write.before is none) != (write.after is none) and schema.is_parent(id.table) {
    touched[:parent(id)] = :changes
  }

  table = schema.tables[id.table]
  add_unique_values(edit touched, id.table, table.unique, write)
  add_parents(edit touched, table.references, write)
}

fn add_unique_values(edit touched: Footprint, table: Size, unique: [Columns], write: Write) {
  claim covers_unique_values(touched, table, unique, write) and includes(touched, old touched)

  for constraint, columns in unique {
    moved = moved_values(write, columns)
    for index, values in moved {
      invariant covers_unique_values(touched, table, unique[..constraint], write)
      invariant every done in moved[..index] {
        touched.get(:unique_value(UniqueValue { table, constraint, values: done })) == :changes
      }

      touched[:unique_value(UniqueValue { table, constraint, values })] = :changes
    }
  }
}

// Giving up a parent counts too, since the parent's delete has to wait for that.
fn add_parents(edit touched: Footprint, references: [Reference], write: Write) {
  claim covers_parents(touched, references, write) and includes(touched, old touched)

  for reference in references {
    for key in moved_values(write, reference.columns) {
      _ = touched.get_or_insert(:parent(RowId { table: reference.parent, key }), :relies_on)
    }
  }
}

// Returns the values that a write gives up or takes in these columns.
fn moved_values(write: Write, columns: Columns) -> List<List<Value>> {
  claim every values: List<Value> { result.has(values) == moves(write, columns, values) }

  var moved = List<List<Value>>()
  before = values_in(write.before, columns)
  after = values_in(write.after, columns)
  if before == after { return moved }
  if before is some(values) { moved.push(values) }
  if after is some(values) { moved.push(values) }
  moved
}

spec fn moves(write: Write, columns: Columns, values: [Value]) -> Bool {
  holds(write.before, columns, values) != holds(write.after, columns, values)
}

// Whether a footprint has all that this transaction touches.
pub spec fn covers(touched: Footprint, schema: Schema, transaction: Transaction) -> Bool {
  every id, write in transaction.writes { covers_write(touched, schema, id, write) }
}

spec fn covers_write(touched: Footprint, schema: Schema, id: RowId, write: Write) -> Bool {
  creates_or_deletes = (write.before is none) != (write.after is none)
  id.table < schema.tables.size
    and touched.get(:row(id)) == :changes
    and (if creates_or_deletes and schema.is_parent(id.table) {
      touched.get(:parent(id)) == :changes
    })
    and covers_unique_values(touched, id.table, schema.tables[id.table].unique, write)
    and covers_parents(touched, schema.tables[id.table].references, write)
}

spec fn covers_unique_values(
  touched: Footprint,
  table: Size,
  unique: [Columns],
  write: Write,
) -> Bool {
  every value: UniqueValue {
    if value.table == table
        and value.constraint < unique.size
        and moves(write, unique[value.constraint], value.values) {
      touched.get(:unique_value(value)) == :changes
    }
  }
}

spec fn covers_parents(touched: Footprint, references: [Reference], write: Write) -> Bool {
  every reference in references {
    every parent: RowId {
      if parent.table == reference.parent and moves(write, reference.columns, parent.key) {
        touched.has(:parent(parent))
      }
    }
  }
}

spec fn includes(larger: Footprint, smaller: Footprint) -> Bool {
  every resource, access in smaller {
    larger.has(resource) and (if access is :changes { larger[resource] is :changes })
  }
}

// A transaction, with any footprint that covers it.
pub spec data Covered { transaction: Transaction, touched: Footprint }

spec fn Covered.fits(self, schema: Schema) -> Bool { covers(@touched, schema, @transaction) }

// Two transactions that write the same row conflict.
pub proof fn same_row_conflicts(schema: Schema, a: Covered, b: Covered, id: RowId) {
  require a.fits(schema) and b.fits(schema)
  require a.transaction.writes.has(id) and b.transaction.writes.has(id)

  claim conflict_on(:row(id), a.touched, b.touched)
}

// If `a` frees a unique value and `b` takes it, they conflict.
pub proof fn freed_value_conflicts(
  schema: Schema,
  a: Covered,
  b: Covered,
  from: RowId,
  to: RowId,
  value: UniqueValue,
) {
  require a.fits(schema) and b.fits(schema)
  require from.table == value.table and to.table == value.table
  require schema.tables.get(value.table) is some(table)
    and table.unique.get(value.constraint) is some(columns)
    and a.transaction.writes.get(from) is some(freeing)
    and gives_up(freeing, columns, value.values)
    and b.transaction.writes.get(to) is some(taking)
    and takes(taking, columns, value.values)

  claim conflict_on(:unique_value(value), a.touched, b.touched)
}

// If `a` creates or deletes a parent, and `b` gives it a child or takes one away, they conflict.
pub proof fn parent_conflicts(
  schema: Schema,
  a: Covered,
  b: Covered,
  parent: RowId,
  child: RowId,
  reference: Reference,
) {
  require a.fits(schema) and b.fits(schema)
  require schema.tables.get(child.table) is some(table) and table.references.has(reference)
  require reference.parent == parent.table
  require a.transaction.writes.get(parent) is some(write)
    and (write.before is none) != (write.after is none)
  require b.transaction.writes.get(child) is some(write)
    and (takes(write, reference.columns, parent.key)
      or gives_up(write, reference.columns, parent.key))

  claim conflict_on(:parent(parent), a.touched, b.touched)
}

spec fn takes(write: Write, columns: Columns, values: [Value]) -> Bool {
  not holds(write.before, columns, values) and holds(write.after, columns, values)
}

spec fn gives_up(write: Write, columns: Columns, values: [Value]) -> Bool {
  holds(write.before, columns, values) and not holds(write.after, columns, values)
}

pub fn Resource.describe(self, schema: Schema) -> Text {
  match self {
    :row(id) => "row {id.describe(schema)}"
    :unique_value(value) => "unique value {value.describe(schema)}"
    :parent(id) => "parent {id.describe(schema)}"
  }
}
