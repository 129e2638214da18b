import ./shop { delete, insert, order, shop, transaction, update, user }

fn source() -> List<Transaction> {
  [
    transaction(1, [insert(user(1, "a"))]),
    transaction(2, [insert(user(2, "b"))]),
    transaction(3, [insert(user(3, "c"))]),
    transaction(4, [insert(order(1, 1))]),
    transaction(5, [update(order(1, 1), order(1, 3))]),
  ]
}

// Returns the transactions of a log that are left to apply when 1, 2 and 4 have finished.
fn left_of(log: [Transaction]) -> List<Int> {
  var replica = Replica()
  for index in [0, 1, 3] { replica.finish(source()[index]) }
  var intake = Intake(shop(), replica), left = List<Int>()
  for next in log {
    if intake.accept(shop(), replica, next) is not none { left.push(next.seq) }
  }

  left
}

test "what has finished is skipped, or may be passed over" {
  log = source()
  expect left_of(log[each(0, 1, 2)..]) == [3, 5]
  expect left_of([log[0], log[2], log[4]]) == [3, 5]
}

test "a log has to agree with what has been applied" {
  expect left_of([transaction(2, [])]) fails Mismatch.differs_from_seen(2)
  expect left_of([source()[2], transaction(4, [])]) fails Mismatch.differs_from_ahead(4)
}

test "a gap can't be filled with something that should have come first" {
  change = each(delete(user(1, "a")), insert(order(1, none)))
  expect left_of([transaction(3, [change])]) fails Mismatch.conflicts_with_ahead(3, 4)
  expect left_of([transaction(3, [insert(order(2, 1))])]) == [3]
}
