fn refusal(tables: Str) -> Text {
  _ = parse(`{"tables":[` + tables + "]}") catch e { return e.reason }
  "accepted"
}

// A table `t` with the columns a and b, and these further fields.
fn table_with(fields: Str) -> Text { `{"name":"t","columns":["a","b"],` + fields + "}" }

test "names become positions, and a table may refer to a later one or to itself" {
  schema = parse(`
    {"tables":[
      {"name":"parts","columns":["maker","id","in"],"key":["id"],"unique":[["in","maker"]],
       "references":[{"columns":["maker"],"parent":"makers"},{"columns":["in"],"parent":"parts"}]},
      {"name":"makers","columns":["id"],"key":["id"]},
      {"name":"notes","columns":["id"],"key":["id"]}]}
    `)
  parts = schema.tables[0]
  expect parts.key == [1] and parts.unique == [[2, 0]]
  expect parts.references
    == [Reference { columns: [0], parent: 1 }, Reference { columns: [2], parent: 0 }]
  expect schema.find_table("makers") == 1 and schema.find_table("other") is none
  expect schema.is_parent(0) and schema.is_parent(1) and not schema.is_parent(2)
}

test "a schema that doesn't make sense is refused" {
  plain = table_with(`"key":["a"]`)
  expect refusal(plain) == "accepted"
  expect refusal("{plain},{plain}") == "there are two tables named t"
  expect refusal(plain.replace(`"b"`, `"a"`)) == "table t: there are two columns named a"
  expect refusal(table_with(`"key":["c"]`)) == "table t: there is no column named c"
  expect refusal(table_with(`"key":[]`))
    == "table t: a key or a constraint needs at least one column"
  expect refusal(table_with(`"key":["a"],"unique":[["b","b"]]`))
    == "table t: a key or a constraint has b twice"
  expect refusal(table_with(`"key":["a"],"references":[{"columns":["b"],"parent":"u"}]`))
    == "table t: there is no table named u"
  expect refusal(table_with(`"key":["a","b"],"references":[{"columns":["b"],"parent":"t"}]`))
    == "table t: a reference needs one column for each in the key of t"
}

test "a misspelled constraint is refused and not ignored" {
  expect refusal(table_with(`"key":["a"],"uniqe":[["b"]]`)).contains("uniqe")
}
