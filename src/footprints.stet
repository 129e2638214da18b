// Works out what a transaction touches, from which it follows whether two may overlap.
import ./rows { RowId, UniqueValue, Value, holds, values_in }
import ./schema { Columns, Reference, Schema }
import ./transactions { Transaction, Write }

// `parent` stands for whether a row exists. It's apart from the row's contents, so that a new child
// doesn't wait for an update of its parent.
pub type Resource = row(RowId) | unique_value(UniqueValue) | parent(RowId)

// Any number of transactions can rely on a resource at once, as long as none changes it.
pub type Access = relies_on | changes

pub type Footprint = Map<Resource, Access>

pub spec fn conflict_on(resource: Resource, a: Footprint, b: Footprint) -> Bool {
  a.has(resource) and b.has(resource) and (a[resource] is :changes or b[resource] is :changes)
}

// Whether the two transactions have to be applied in the source's order because of this resource.
pub spec fn depend_on(schema: Schema, resource: Resource, a: Transaction, b: Transaction) -> Bool {
  (changes(schema, a, resource) and touches(schema, b, resource))
    or (touches(schema, a, resource) and changes(schema, b, resource))
}

pub spec fn are_independent(schema: Schema, a: Transaction, b: Transaction) -> Bool {
  every resource: Resource { not depend_on(schema, resource, a, b) }
}

pub spec fn touches(schema: Schema, transaction: Transaction, resource: Resource) -> Bool {
  changes(schema, transaction, resource) or relies_on(schema, transaction, resource)
}

pub spec fn changes(schema: Schema, transaction: Transaction, resource: Resource) -> Bool {
  opaque
  any id, write in transaction.writes { write_changes(schema, id, write, resource) }
}

spec fn relies_on(schema: Schema, transaction: Transaction, resource: Resource) -> Bool {
  opaque
  any id, write in transaction.writes { write_relies_on(schema, id, write, resource) }
}

spec fn write_changes(schema: Schema, id: RowId, write: Write, resource: Resource) -> Bool {
  match resource {
    :row(row) => row == id
    :unique_value(_) => schema.tables.get(id.table) is some(table)
      and moves_unique_value(id.table, table.unique, write, resource)
    :parent(parent) => parent == id
      and (write.before is none) != (write.after is none)
      and schema.is_parent(id.table)
  }
}

spec fn write_relies_on(schema: Schema, id: RowId, write: Write, resource: Resource) -> Bool {
  schema.tables.get(id.table) is some(table) and moves_parent(table.references, write, resource)
}

spec fn moves_unique_value(
  table: Size,
  unique: [Columns],
  write: Write,
  resource: Resource,
) -> Bool {
  resource is :unique_value(value)
    and value.table == table
    and value.constraint < unique.size
    and moves(write, unique[value.constraint], value.values)
}

spec fn moves_parent(references: [Reference], write: Write, resource: Resource) -> Bool {
  resource is :parent(parent) and any reference in references {
    reference.parent == parent.table and moves(write, reference.columns, parent.key)
  }
}

// Whether a footprint has all that this transaction touches, and nothing else.
pub spec fn is_footprint(touched: Footprint, schema: Schema, transaction: Transaction) -> Bool {
  every resource: Resource {
    touched.get(resource) == raised(
      none,
      changes(schema, transaction, resource),
      relies_on(schema, transaction, resource),
    )
  }
}

spec fn raised(access: Access?, is_changed: Bool, is_relied_on: Bool) -> Access? {
  if is_changed { :changes } else if is_relied_on and access is none { :relies_on } else { access }
}

pub fn footprint(schema: Schema, transaction: Transaction) -> Footprint {
  claim is_footprint(result, schema, transaction)

  var touched = Footprint()
  for id, write in transaction.writes {
    invariant every resource: Resource {
      touched.get(resource) == raised(
        none,
        any done, its in transaction.writes {
          not _rest.has(done) and write_changes(schema, done, its, resource)
        },
        any done, its in transaction.writes {
          not _rest.has(done) and write_relies_on(schema, done, its, resource)
        },
      )
    }

    add_write(edit touched, schema, id, write)
  }

  touched
}

fn add_write(edit touched: Footprint, schema: Schema, id: RowId, write: Write) {
  claim every resource: Resource {
    touched.get(resource) == raised(
      (old touched).get(resource),
      write_changes(schema, id, write, resource),
      write_relies_on(schema, id, write, resource),
    )
  }

  touched[:row(id)] = :changes
  if (write.before is none) != (write.after is none) and schema.is_parent(id.table) {
    touched[:parent(id)] = :changes
  }

  table = schema.tables[id.table]
  add_unique_values(edit touched, id.table, table.unique, write)
  add_parents(edit touched, table.references, write)
}

fn add_unique_values(edit touched: Footprint, table: Size, unique: [Columns], write: Write) {
  claim every resource: Resource {
    touched.get(resource) == raised(
      (old touched).get(resource),
      moves_unique_value(table, unique, write, resource),
      false,
    )
  }

  for constraint, columns in unique {
    invariant every resource: Resource {
      is_done = moves_unique_value(table, unique[..constraint], write, resource)
      touched.get(resource) == raised((old touched).get(resource), is_done, false)
    }

    spec before = touched
    moved = moved_values(write, columns)
    for index, values in moved {
      invariant every resource: Resource {
        is_done = resource is :unique_value(value)
          and value.table == table
          and value.constraint == constraint
          and moved[..index].has(value.values)
        touched.get(resource) == raised(before.get(resource), is_done, false)
      }

      touched[:unique_value(UniqueValue { table, constraint, values })] = :changes
    }
  }
}

// Giving up a parent counts too, since the parent's delete has to wait for that.
fn add_parents(edit touched: Footprint, references: [Reference], write: Write) {
  claim every resource: Resource {
    touched.get(resource)
      == raised((old touched).get(resource), false, moves_parent(references, write, resource))
  }

  for position, reference in references {
    invariant every resource: Resource {
      is_done = moves_parent(references[..position], write, resource)
      touched.get(resource) == raised((old touched).get(resource), false, is_done)
    }

    spec before = touched
    moved = moved_values(write, reference.columns)
    for index, key in moved {
      invariant every resource: Resource {
        is_done = resource is :parent(parent)
          and parent.table == reference.parent
          and moved[..index].has(parent.key)
        touched.get(resource) == raised(before.get(resource), false, is_done)
      }

      _ = touched.get_or_insert(:parent(RowId { table: reference.parent, key }), :relies_on)
    }
  }
}

// Returns the values that a write gives up or takes in these columns.
fn moved_values(write: Write, columns: Columns) -> List<List<Value>> {
  claim every values: List<Value> { result.has(values) == moves(write, columns, values) }

  var moved = List<List<Value>>()
  before = values_in(write.before, columns)
  after = values_in(write.after, columns)
  if before == after { return moved }
  if before is some(values) { moved.push(values) }
  if after is some(values) { moved.push(values) }
  moved
}

spec fn moves(write: Write, columns: Columns, values: [Value]) -> Bool {
  holds(write.before, columns, values) != holds(write.after, columns, values)
}

// Two footprints conflict exactly where their transactions depend on each other.
pub proof fn conflicts_are_dependencies(
  schema: Schema,
  a: Transaction,
  b: Transaction,
  of_a: Footprint,
  of_b: Footprint,
) {
  require is_footprint(of_a, schema, a) and is_footprint(of_b, schema, b)

  claim every resource: Resource {
    conflict_on(resource, of_a, of_b) == depend_on(schema, resource, a, b)
  }
}

// Two transactions that write the same row depend on each other.
pub proof fn same_row_conflicts(schema: Schema, a: Transaction, b: Transaction, id: RowId) {
  require a.writes.has(id) and b.writes.has(id)

  claim depend_on(schema, :row(id), a, b)
}

// So do `a` and `b` if `a` frees a unique value and `b` takes it.
pub proof fn freed_value_conflicts(
  schema: Schema,
  a: Transaction,
  b: Transaction,
  from: RowId,
  to: RowId,
  value: UniqueValue,
) {
  require from.table == value.table and to.table == value.table
  require schema.tables.get(value.table) is some(table)
    and table.unique.get(value.constraint) is some(columns)
    and a.writes.get(from) is some(freeing)
    and gives_up(freeing, columns, value.values)
    and b.writes.get(to) is some(taking)
    and takes(taking, columns, value.values)

  claim depend_on(schema, :unique_value(value), a, b)
}

// And if `a` creates or deletes a parent, and `b` gives it a child or takes one away.
pub proof fn parent_conflicts(
  schema: Schema,
  a: Transaction,
  b: Transaction,
  parent: RowId,
  child: RowId,
  reference: Reference,
) {
  require schema.tables.get(child.table) is some(table) and table.references.has(reference)
  require reference.parent == parent.table
  require a.writes.get(parent) is some(write) and (write.before is none) != (write.after is none)
  require b.writes.get(child) is some(write)
    and (takes(write, reference.columns, parent.key)
      or gives_up(write, reference.columns, parent.key))

  claim depend_on(schema, :parent(parent), a, b)
}

spec fn takes(write: Write, columns: Columns, values: [Value]) -> Bool {
  not holds(write.before, columns, values) and holds(write.after, columns, values)
}

spec fn gives_up(write: Write, columns: Columns, values: [Value]) -> Bool {
  holds(write.before, columns, values) and not holds(write.after, columns, values)
}

pub fn Resource.describe(self, schema: Schema) -> Text {
  match self {
    :row(id) => "row {id.describe(schema)}"
    :unique_value(value) => "unique value {value.describe(schema)}"
    :parent(id) => "parent {id.describe(schema)}"
  }
}
