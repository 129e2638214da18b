import ./shop { delete, insert, transaction, update, user, user_id }

fn email_of(row: Row?) -> Text? {
  :text(email) = try (try row)[1] else panic("an email is a text")
  email
}

test "readers see nothing past a gap, and all of it once the gap is filled" {
  var replica = Replica()
  replica.finish(transaction(2, [insert(user(2, "b"))]))
  replica.finish(transaction(3, [update(user(2, "b"), user(2, "c"))]))
  replica.finish(transaction(5, [delete(user(2, "c"))]))
  expect replica.position == 0 and replica.rows.is_empty() and replica.highest_finished() == 5
  expect replica.newest_row(user_id(2)) is none

  replica.finish(transaction(1, [insert(user(1, "a"))]))
  expect replica.position == 3 and replica.latest?.seq == 3 and replica.ahead.keys() == [5]
  expect email_of(replica.rows.get(user_id(2))) == "c" and replica.newest_row(user_id(2)) is none
  expect email_of(replica.newest_row(user_id(1))) == "a"

  replica.finish(transaction(4, []))
  expect replica.position == 5 and replica.rows.keys() == [user_id(1)]
  expect replica.newest_writer.is_empty()
}

test "workers see the last write to a row, in whatever order the writes were loaded" {
  var replica = Replica()
  replica.finish(transaction(3, [update(user(2, "b"), user(2, "c"))]))
  replica.finish(transaction(2, [insert(user(2, "b"))]))
  expect email_of(replica.newest_row(user_id(2))) == "c"
}

test "the gaps between two numbers leave out what has finished, however far apart they are" {
  var replica = Replica()
  for seq in [9, 1, 2, 6, 5] { replica.finish(transaction(seq, [])) }
  expect spans.describe(replica.gaps(0, each(8, 9))) == "3-4, 7-8"
  expect spans.describe(replica.gaps(3, 7)) == "4, 7"
  expect replica.gaps(0, 2).is_empty() and replica.gaps(4, 6).is_empty()
  expect replica.gaps(8, Int.max_value()) == [Span { first: 10, last: Int.max_value() }]
}
