import ./shop { delete, insert, order, shop, transaction, update, user }

fn touched_by(changes: [Text]) -> List<Text> {
  footprint(shop(), transaction(1, changes))
    .map((resource, access) => { "{access.name} {resource.describe(shop())}" })
}

test "an insert or a delete touches the row, its unique values and its place as a parent" {
  expect touched_by([each(insert(user(1, "a")), delete(user(1, "a")))]) == [
    "changes row users id=1",
    "changes parent users id=1",
    `changes unique value users email="a"`,
  ]
}

test "an update touches only the values that it changes, and a null isn't one" {
  expect touched_by([update(user(1, "a", "Ann"), user(1, "a", "Anne"))])
    == ["changes row users id=1"]
  expect touched_by([update(order(1, 5, "pen"), order(1, 5, "ink"))]) == ["changes row orders id=1"]
  expect touched_by([update(user(1, "a"), user(1, none))])
    == ["changes row users id=1", `changes unique value users email="a"`]
  expect touched_by([insert(order(1, none))]) == ["changes row orders id=1"]
}

test "a child that moves relies on both of its parents" {
  expect touched_by([update(order(1, 5), order(1, 6))])
    == ["changes row orders id=1", "relies_on parent users id=5", "relies_on parent users id=6"]
}

test "creating a parent along with its child still counts as changing it" {
  var changes: List<Text> = [insert(user(5, none)), insert(order(1, 5))]
  if each(false, true) { changes.reverse() }
  expect touched_by(changes).has("changes parent users id=5")
}

test "keys and constraints may have several columns, and a table may be its own parent" {
  parts = schema.parse(
    `{"tables":[{"name":"parts","columns":["a","b","c","d"],"key":["a","b"],`
      + `"unique":[["b","c"],["d"]],"references":[{"columns":["d","c"],"parent":"parts"}]}]}`
  )

  part = shop.Image { table: "parts", json: `{"a":1,"b":2,"c":3,"d":4}` }
  touched = footprint(parts, transactions.parse(parts, shop.line(1, [insert(part)])))
  expect touched.map((resource, access) => "{access.name} {resource.describe(parts)}") == [
    "changes row parts a=1 b=2",
    "changes parent parts a=1 b=2",
    "changes unique value parts b=2 c=3",
    "changes unique value parts d=4",
    "relies_on parent parts a=4 b=3",
  ]
}
