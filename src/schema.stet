// The tables of a replica, and the constraints from which dependencies are worked out.
import json { Json }

// A schema as its author writes it, with names for tables and columns.
data Definition is Json { tables: List<TableDefinition> }

data TableDefinition {
  name: Text,
  columns: List<Text>,
  key: List<Text>,
  unique: List<List<Text>> = [],
  references: List<ReferenceDefinition> = [],
}

data ReferenceDefinition { columns: List<Text>, parent: Text }

// Positions in a table's list of columns.
pub type Columns = List<Size>

// These columns hold the key of a row in the table at position `parent`.
pub data Reference { columns: Columns, parent: Size }

pub data Table {
  name: Text,
  columns: List<Text>,
  key: Columns,
  unique: List<Columns>,
  references: List<Reference>,
}

// `source` is the JSON that the schema was read from.
pub type Schema {
  pub readonly source: Text,
  pub readonly tables: List<Table>,
  positions: Positions,
  parents: Set<Size>,
}
  claim every position, table in @tables { @positions.get(table.name) == position }
  claim every name, position in @positions {
    position < @tables.size and @tables[position].name == name
  }
  claim every parent: Size { @parents.has(parent) == refer_to(@tables, parent) }

// Where each table is in the list, by its name.
type Positions = Map<Text, Size>

spec fn refer_to(tables: [Table], parent: Size) -> Bool {
  any table in tables {
    any reference in table.references { reference.parent == parent }
  }
}

pub data InvalidSchema { reason: Text }

pub fn parse(source: Str) -> Schema {
  definition = json.decode_strict<Definition>(source) catch e {
    fail InvalidSchema { reason: e.public_message() }
  }

  positions = positions_of(definition.tables)
  tables = definition.tables.map(table => table.resolve(definition, positions))
  Schema { source, parents: parents_of(tables), tables, positions }
}

fn positions_of(tables: [TableDefinition]) -> Positions {
  claim if succeeds {
    (every position, table in tables { result.get(table.name) == position })
      and every name, position in result {
        position < tables.size and tables[position].name == name
      }
  }

  var positions = Positions()
  for position, table in tables {
    if positions.has(table.name) {
      fail InvalidSchema { reason: "there are two tables named {table.name}" }
    }

    positions[table.name] = position
  }

  positions
}

fn parents_of(tables: [Table]) -> Set<Size> {
  claim every parent: Size { result.has(parent) == refer_to(tables, parent) }

  Set.of(tables.flat_map(table => table.references.map(reference => reference.parent)))
}

pub fn Schema.find_table(self, name: Str) -> Size? {
  claim if result is some(position) {
    position < @tables.size and @tables[position].name == name
  } else {
    every table in @tables { table.name != name }
  }

  @positions.get(name)
}

// Returns true if any table refers to the rows of this one.
pub fn Schema.is_parent(self, parent: Size) -> Bool {
  claim result == refer_to(@tables, parent)

  @parents.has(parent)
}

fn TableDefinition.resolve(self, definition: Definition, positions: Positions) -> Table {
  claim if succeeds { result.name == @name }

  if first_repeat(@columns) is some(name) { fail @invalid("there are two columns named {name}") }

  Table {
    name: @name,
    columns: @columns,
    key: @find_columns(@key),
    unique: @unique.map(names => @find_columns(names)),
    references: @references.map(reference => @resolve_reference(reference, definition, positions)),
  }
}

fn TableDefinition.resolve_reference(
  self,
  reference: ReferenceDefinition,
  definition: Definition,
  positions: Positions,
) -> Reference {
  parent =
    positions.get(reference.parent) else fail @invalid("there is no table named {reference.parent}")
  if reference.columns.size != definition.tables[parent].key.size {
    fail @invalid("a reference needs one column for each in the key of {reference.parent}")
  }

  Reference { columns: @find_columns(reference.columns), parent }
}

fn TableDefinition.find_columns(self, names: [Text]) -> Columns {
  if names.is_empty() {
    fail @invalid("a key or a constraint needs at least one column")
  }

  if first_repeat(names) is some(name) { fail @invalid("a key or a constraint has {name} twice") }

  var positions = Columns()
  for name in names {
    positions.push(@columns.find(name) else fail @invalid("there is no column named {name}"))
  }

  positions
}

fn TableDefinition.invalid(self, reason: Str) -> InvalidSchema {
  InvalidSchema { reason: "table {@name}: {reason}" }
}

fn first_repeat(names: [Text]) -> Text? {
  var seen = Set<Text>()
  for name in names {
    if seen.has(name) { return name }
    seen.add(name)
  }

  none
}
