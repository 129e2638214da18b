// The tables of a replica, and the constraints from which dependencies are worked out.
import json { Json }

// A schema as its author writes it, with names for tables and columns.
data Definition is Json { tables: List<TableDefinition> }

data TableDefinition {
  name: Text,
  columns: List<Text>,
  key: List<Text>,
  unique: List<List<Text>> = [],
  references: List<ReferenceDefinition> = [],
}

data ReferenceDefinition { columns: List<Text>, parent: Text }

// Positions in a table's list of columns.
pub type Columns = List<Size>

// These columns hold the key of a row in the table at position `parent`.
pub data Reference { columns: Columns, parent: Size }

pub data Table {
  name: Text,
  columns: List<Text>,
  key: Columns,
  unique: List<Columns>,
  references: List<Reference>,
}

// `source` is the JSON that the schema was read from.
pub type Schema { pub readonly source: Text, pub readonly tables: List<Table> }

pub data InvalidSchema { reason: Text }

pub fn parse(source: Str) -> Schema {
  definition = json.decode_strict<Definition>(source) catch e {
    fail InvalidSchema { reason: e.public_message() }
  }

  if first_repeat(definition.tables.map(table => table.name)) is some(name) {
    fail InvalidSchema { reason: "there are two tables named {name}" }
  }

  Schema { source, tables: definition.tables.map(table => table.resolve(definition)) }
}

pub fn Schema.find_table(self, name: Str) -> Size? {
  claim if result is some(position) {
    position < @tables.size and @tables[position].name == name
  } else {
    every table in @tables { table.name != name }
  }

  @tables.find_where(table => table.name == name)
}

// Returns true if any table refers to the rows of this one.
pub fn Schema.is_parent(self, parent: Size) -> Bool {
  @tables.any(table => table.references.any(reference => reference.parent == parent))
}

fn TableDefinition.resolve(self, definition: Definition) -> Table {
  if first_repeat(@columns) is some(name) { fail @invalid("there are two columns named {name}") }

  Table {
    name: @name,
    columns: @columns,
    key: @find_columns(@key),
    unique: @unique.map(names => @find_columns(names)),
    references: @references.map(reference => @resolve_reference(reference, definition)),
  }
}

fn TableDefinition.resolve_reference(
  self,
  reference: ReferenceDefinition,
  definition: Definition,
) -> Reference {
  parent = definition.tables.find_where(table => table.name == reference.parent)
    else fail @invalid("there is no table named {reference.parent}")
  if reference.columns.size != definition.tables[parent].key.size {
    fail @invalid("a reference needs one column for each in the key of {reference.parent}")
  }

  Reference { columns: @find_columns(reference.columns), parent }
}

fn TableDefinition.find_columns(self, names: [Text]) -> Columns {
  if names.is_empty() {
    fail @invalid("a key or a constraint needs at least one column")
  }

  if first_repeat(names) is some(name) { fail @invalid("a key or a constraint has {name} twice") }

  var positions = Columns()
  for name in names {
    positions.push(@columns.find(name) else fail @invalid("there is no column named {name}"))
  }

  positions
}

fn TableDefinition.invalid(self, reason: Str) -> InvalidSchema {
  InvalidSchema { reason: "table {@name}: {reason}" }
}

fn first_repeat(names: [Text]) -> Text? {
  var seen = Set<Text>()
  for name in names {
    if seen.has(name) { return name }
    seen.add(name)
  }

  none
}
