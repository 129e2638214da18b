import ./shop { delete, insert, line, shop, transaction, update, user, user_id }

fn ann(id: Int, email: Str) -> Row { [:number(id), :text(email), :text("")] }

fn refusal(text: Str) -> Text {
  _ = parse(shop(), text) catch e { return e.reason }
  "accepted"
}

test "several changes to a row become one write" {
  changes = [update(user(1, "a"), user(1, "b")), update(user(1, "b"), user(1, "c"))]
  expect transaction(7, changes) == Transaction {
    seq: 7,
    writes: Map.of_pairs([(user_id(1), Write { before: ann(1, "a"), after: ann(1, "c") })]),
  }
}

test "a changed key is a delete and an insert" {
  writes = transaction(1, [update(user(1, "a"), user(2, "a"))]).writes
  expect writes[user_id(1)] == Write { before: ann(1, "a"), after: none }
  expect writes[user_id(2)] == Write { before: none, after: ann(2, "a") }
}

test "a row that comes and goes still has to be missing beforehand" {
  writes = transaction(1, [insert(user(1, "a")), delete(user(1, "a"))]).writes
  expect writes[user_id(1)] == Write { before: none, after: none }
}

test "a row is printed as it was read, in the order of the schema's columns" {
  change = `{"table":"users","after":{"name":null,"email":"é\n\"","id":true}}`
  for _, write in transaction(1, [change]).writes {
    expect rows.to_json(shop().tables[0], write.after else panic("it's an insert"))
      == `{"table":"users","row":{"id":true,"email":"é\n\"","name":null}}`
  }
}

test "a line that doesn't fit the schema or itself is refused" {
  good = line(1, [insert(user(1, "a"))])
  columns = "a row of users needs exactly the columns id, email, name"
  expect refusal(good) == "accepted" and refusal(line(1, [])) == "accepted"
  expect refusal(good.replace("users", "cats")) == "there is no table named cats"
  expect refusal(good.replace(`"name"`, `"age"`)) == columns
  expect refusal(good.replace(`"name"`, `"age":1,"name"`)) == columns
  expect refusal(good.replace(`"id":1`, `"id":null`)) == "a row of users has a null in its key"
  expect refusal(line(1, [`{"table":"users"}`]))
    == "a change needs a row before, a row after or both"
  expect refusal(line(1, [insert(user(1, "a")), insert(user(1, "b"))]))
    == "two changes to users id=1 don't follow each other"
  expect refusal(line(0, [])).contains("seq")
  expect refusal(good.replace(`"id":1`, `"id":1.5`)).contains("changes[0].after")
  expect refusal(good.replace("after", "aftre")).contains("aftre")
  expect refusal(good[..each(0..good.size - 1)]) != "accepted"
}

test "a refused value's column is named" {
  good = line(1, [insert(user(1, "a"))])
  bad = good.replace(`"a"`, each("9.99", "[]", "9223372036854775808", `"a","email":"b"`))
  expect refusal(bad).starts_with(`"changes[0].after.email": `)
}
